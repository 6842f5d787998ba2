import random
import ./access { Entry }
import ./cut_model { draw_core, draw_cuts, draw_progress, Model, saw_and_cancel }
import ./progress { cuts_held }
import ./relocation/pass

// The rank and index of about half of the cancelled cuts.
fn draw_cancelled(edit rng: random.Rng, progresses: [Progress]) -> List<(Int, Int)> {
  var chosen = List<(Int, Int)>()
  for rank, progress in progresses {
    for index, placed in progress.placed {
      if placed?.state == :cancelled and rng.below(2) == 0 { chosen.push((rank, index)) }
    }
  }

  rng.shuffle(edit chosen)
  chosen
}

test "restoring agrees with a slow model, through surveys, relocating, sawing and cancelling" {
  var rng = random.new(each(0..4)), tally = Map<Text, Int>()
  for _ in 0..500 {
    var progresses = List.filled_by(1 + rng.below(3), _ => draw_progress(edit rng))
    asked = progresses.map(progress => progress.award.series)
    entries = List.filled_by(asked.size, rank => {
      Entry { id: "{rank}", owner: "ann", researcher: "ann", series: asked[rank] }
    })

    for _ in 0..8 {
      progresses = progresses.map(progress => {
        saw_and_cancel(progress, [rng.below(30)], List.filled_by(3, _ => rng.below(8)))
      })

      others = draw_cuts(edit rng, 3)
      progresses = pass.relocate(draw_core(edit rng), others + cuts_held(progresses), progresses)
      chosen = draw_cancelled(edit rng, progresses)
      if chosen.is_empty() { continue }

      core = draw_core(edit rng)
      var model = Model {
        core,
        others,
        asked,
        samples: progresses.map(progress => copy progress.placed),
      }

      ledger = Ledger { core, granted: others + cuts_held(progresses), entries, progresses }
      named = chosen.map(((rank, index)) => {
        cut = model.samples[rank][index] else panic("it's cancelled")
        NamedCut { proposal: "{rank}", sample: index + 1, top_mm: cut.top_mm }
      })

      var outcome: Text = "restored"
      progresses = with_restored(ledger, named) catch e {
        outcome = e.client_code()
        copy ledger.progresses
      }

      expect outcome == model.restore(chosen)
      expect progresses.map(progress => copy progress.placed) == model.samples
      tally.increment(outcome)
    }
  }

  expect tally.size == 4 and tally.all((_, count) => count > 50)
}
