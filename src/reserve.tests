import ./rock { Gap }

fn cut(top_mm: Int, bottom_mm: Int, width_mm: Int) -> Cut { Cut { top_mm, bottom_mm, width_mm } }

// It has 20 mm to give. Older work left 5 mm of that at 180, and broke the reserve at 190.
fn cracked_core() -> Core {
  Core {
    top_mm: 100,
    bottom_mm: 200,
    width_mm: 60,
    reserve_mm: 40,
    missing: [Gap { top_mm: 150, bottom_mm: 151 }],
    earlier_samples: [cut(180, 185, 15), cut(190, 195, 30)],
  }
}

test "a cut may touch a crack or an end of the core, but not cross it" {
  core = cracked_core()
  expect may_cut(core, [], [cut(100, 150, 20), cut(151, 180, 20), cut(195, 200, 20)])
  for bad in [cut(99, 110, 1), cut(195, 201, 1), cut(140, 151, 1), cut(150, 160, 1)] {
    expect not may_cut(core, [], [bad])
  }
}

test "cuts side by side may use up the spare width, and no more" {
  core = cracked_core()
  expect may_cut(core, [], [cut(110, 120, 10), cut(115, 125, 10)])
  expect not may_cut(core, [], [cut(110, 120, 10), cut(119, 125, 11)])
  expect may_cut(core, [], [cut(175, 190, 5)]) and not may_cut(core, [], [cut(175, 181, 6)])
  expect not may_cut(core, [], [cut(194, 196, 1)])
}

test "what earlier rounds took still counts after the core's ends are revised" {
  granted = [cut(0, 50, 20), cut(90, 105, 15), cut(198, 300, 20)]
  expect may_cut(cracked_core(), granted, [cut(100, 105, 5), cut(105, 110, 20)])
  expect not may_cut(cracked_core(), granted, [cut(100, 101, 6)])
  expect not may_cut(cracked_core(), granted, [cut(199, 200, 1)])
}
