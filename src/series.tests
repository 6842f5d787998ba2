const three = Series {
  depth_mm: 100,
  spacing_mm: 50,
  count: 3,
  minimum: 2,
  length_mm: 10,
  width_mm: 5,
  tolerance_mm: 4,
}

const refused = Outcome.refused(:no_room)

test "an award may use all of the tolerance, in either direction" {
  award = Award.of(three, [:granted(96), refused, :granted(204)]) else panic("it's on the terms")
  expect award.cuts() == [
    Cut { top_mm: 96, bottom_mm: 106, width_mm: 5 },
    Cut { top_mm: 204, bottom_mm: 214, width_mm: 5 },
  ]

  expect Award.of(three, [:granted(95), refused, :granted(200)]) is none
  expect Award.of(three, [:granted(100), refused, :granted(205)]) is none
}

test "an award reaches the minimum or takes nothing, and accounts for every sample" {
  expect Award.of(three, [refused, :granted(150), refused]) is none
  expect Award.of(three, [refused, refused, refused]) is some(award) and award.cuts().is_empty()
  expect Award.of(three, [:granted(100), :granted(150)]) is none
}

test "an award's samples may touch, but not overlap or change places" {
  loose = Series { ..three, tolerance_mm: 100 }
  expect Award.of(loose, [:granted(140), :granted(150), :granted(160)]) is not none
  expect Award.of(loose, [:granted(141), :granted(150), refused]) is none
  expect Award.of(loose, [:granted(150), refused, :granted(159)]) is none
  expect Award.of(loose, [:granted(190), refused, :granted(110)]) is none
}

test "a series suits a core that it fits, to the millimeter" {
  core = Core {
    top_mm: 100,
    bottom_mm: 210,
    width_mm: 25,
    reserve_mm: 20,
    missing: [],
    earlier_samples: [],
  }

  expect three.suits(core)
  expect not three.suits(Core { ..core, top_mm: 101 })
  expect not three.suits(Core { ..core, bottom_mm: 209 })
  expect not three.suits(Core { ..core, reserve_mm: 21 })
}
