import random
import /src/cut_model { draw_core, draw_cuts, draw_progress, Model, saw_and_cancel }
import /src/progress { cuts_held }
import /src/rock { Gap }
import /src/series { Award, Outcome, Series }

test "the pass agrees with a slow model, through surveys, sawing and cancelling" {
  // The second shape has long rows of close neighbors in badly cracked rock.
  (most, longest, most_gaps) = each((5, 6, 3), (20, 3, 12))
  var rng = random.new(each(0..4)), moved = 0, undone = 0
  for _ in 0..500 {
    var progresses = List.filled_by(1 + rng.below(4), _ => draw_progress(edit rng, most, longest))
    others = draw_cuts(edit rng, 3)
    for _ in 0..4 {
      core = draw_core(edit rng, most_gaps)
      asked = progresses.map(progress => progress.award.series)
      var model = Model {
        core,
        others,
        asked,
        samples: progresses.map(progress => copy progress.placed),
      }

      undone += model.relocate()
      later = relocate(core, others + cuts_held(progresses), progresses)
      expect later.map(progress => copy progress.placed) == model.samples
      if later != progresses { moved += 1 }

      progresses = later.map(progress => saw_and_cancel(progress, [rng.below(12)], [rng.below(8)]))
    }
  }

  expect moved > 500 and undone > 50
}

test "it also agrees for long series that can slide far past their neighbors' depths" {
  var rng = random.new(each(0..4)), moved = 0
  for _ in 0..100 {
    length_mm = 1 + rng.below(12)
    series = Series {
      depth_mm: rng.below(200),
      spacing_mm: length_mm + rng.below(3) * rng.below(8),
      count: 10 + rng.below(30),
      minimum: 1,
      length_mm,
      width_mm: 5,
      tolerance_mm: rng.below(120),
    }

    outcomes = List.filled_by<Outcome>(series.count, index => :granted(series.requested_top(index)))
    progress = Progress(Award.of(series, outcomes) else panic("it's on the terms"))
    missing = List.filled_by(rng.below(30), _ => {
      top_mm = rng.below(600)
      Gap { top_mm, bottom_mm: top_mm + 1 + rng.below(if rng.below(5) == 0 { 150 } else { 3 }) }
    })

    core = Core {
      top_mm: 0,
      bottom_mm: 800,
      width_mm: 20,
      reserve_mm: 15,
      missing,
      earlier_samples: [],
    }

    var model = Model { core, others: [], asked: [series], samples: [progress.placed] }
    _ = model.relocate()
    later = relocate(core, progress.cuts(), [progress])[0]
    expect later.placed == model.samples[0]
    if later != progress { moved += 1 }
  }

  expect moved > 50
}
