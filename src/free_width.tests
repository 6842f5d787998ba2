import random
import ./rock { Gap }

// Stretches that are often longer than a block, some of which run off the core.
fn draw_cut(edit rng: random.Rng) -> Cut {
  top_mm = 950 + rng.below(600)
  longest = if rng.below(2) == 0 { 5 } else { 200 }
  Cut { top_mm, bottom_mm: top_mm + 1 + rng.below(longest), width_mm: 1 + rng.below(20) }
}

test "the nearest fit is the one that trying every top finds, as cuts come and go" {
  is_indexed = each(false, true)
  var rng = random.new(1), found = 0
  for _ in 0..300 {
    gaps = List.filled_by(rng.below(5), _ => draw_cut(edit rng))
    core = Core {
      top_mm: 1000,
      bottom_mm: 1400 + rng.below(130),
      width_mm: 60,
      reserve_mm: 30,
      missing: gaps.map(cut => Gap { top_mm: cut.top_mm, bottom_mm: cut.bottom_mm }),
      earlier_samples: [],
    }

    var granted = List.filled_by(12, _ => draw_cut(edit rng))
    var free = FreeWidth(core, granted)
    if is_indexed { free.index_blocks() }
    for _ in 0..10 {
      (gone, added) = (granted.remove(0), draw_cut(edit rng))
      granted.push(added)
      free.exchange([gone], [added])

      (low, wanted) = (950 + rng.below(400), 950 + rng.below(600))
      (high, length, width) = (low - 1 + rng.below(400), 1 + rng.below(80), 1 + rng.below(30))
      (missing, spare) = (reserve.missing_rock(core), reserve.spare_widths(core, granted))
      tops = List.filled_by(high + 1 - low, at => low + at).filter(top => {
        List
          .filled_by(length, at => top - 1000 + at)
          .all(at => missing.get(at) == false and spare[at] >= width)
      })

      expected = tops.sorted_by(top => (top - wanted).abs()).first()
      series = Series {
        depth_mm: wanted,
        spacing_mm: 0,
        count: 1,
        minimum: 1,
        length_mm: length,
        width_mm: width,
        tolerance_mm: 0,
      }

      expect free.nearest_fit(series, Window { low, high }, wanted) == expected
      if expected is not none { found += 1 }
    }
  }

  expect 500 < found < 2_500
}
