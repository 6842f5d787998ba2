import random
import ./cut_model { draw_award, draw_core, draw_cuts, Model }
import ./progress { cuts_held }

test "the pass agrees with a slow model, through surveys, sawing and cancelling" {
  // The second shape has long rows of close neighbors in badly cracked rock.
  (most, longest, most_gaps) = each((5, 6, 3), (20, 3, 12))
  var rng = random.new(each(0..4)), moved = 0, undone = 0
  for _ in 0..500 {
    var awards = List.filled_by(1 + rng.below(4), _ => draw_award(edit rng, most, longest))
    others = draw_cuts(edit rng, 3)
    for _ in 0..4 {
      core = draw_core(edit rng, most_gaps)
      asked = awards.map(award => award.award.series)
      var model = Model { core, others, asked, samples: awards.map(award => copy award.placed) }
      undone += model.relocate()
      later = relocate(core, others + cuts_held(awards), awards)
      expect later.map(award => copy award.placed) == model.samples
      if later != awards { moved += 1 }

      awards = later.map(award => {
        sawn = award.with_sawn([rng.below(12)])
        sawn.with_cancelled([rng.below(8)]) else sawn
      })
    }
  }

  expect moved > 500 and undone > 50
}
