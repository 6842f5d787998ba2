import /src/rock { Core, Gap }
import /src/series { Award }

test "the example at the top of ways.stet is right" {
  core = Core {
    top_mm: 1000,
    bottom_mm: 2000,
    width_mm: 60,
    reserve_mm: 30,
    missing: [Gap { top_mm: 1395, bottom_mm: 2000 }],
    earlier_samples: [],
  }

  series = Series {
    depth_mm: 1390,
    spacing_mm: 10,
    count: 3,
    minimum: 1,
    length_mm: 10,
    width_mm: 20,
    tolerance_mm: 50,
  }

  award = Award.of(series, [:granted(1370), :granted(1400), :granted(1410)])
    else panic("it's on the terms")
  ways = ways_from_each(FreeWidth(core, []), Progress(award), [false, true, true])
  expect ways[2] == [Way { top: 1410, moved: 0 }, Way { top: 1385, moved: 1 }]
  expect ways[1] == [Way { top: 1385, moved: 1 }, Way { top: 1375, moved: 2 }]
  expect ways[0] == [Way { top: 1370, moved: 1 }]
}
