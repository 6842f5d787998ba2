import random
import ./access { Entry }
import ./cut_model { draw_award, draw_core, draw_cuts, Model }
import ./progress { cuts_held }

// The rank and index of about half of the cancelled cuts.
fn draw_cancelled(edit rng: random.Rng, awards: [Progress]) -> List<(Int, Int)> {
  var chosen = List<(Int, Int)>()
  for rank, award in awards {
    for index, placed in award.placed {
      if placed?.state == :cancelled and rng.below(2) == 0 { chosen.push((rank, index)) }
    }
  }

  rng.shuffle(edit chosen)
  chosen
}

test "restoring agrees with a slow model, through surveys, relocating, sawing and cancelling" {
  var rng = random.new(each(0..4)), tally = Map<Text, Int>()
  for _ in 0..500 {
    var awards = List.filled_by(1 + rng.below(3), _ => draw_award(edit rng))
    asked = awards.map(award => award.award.series)
    entries = List.filled_by(asked.size, rank => {
      Entry { id: "{rank}", owner: "ann", researcher: "ann", series: asked[rank] }
    })

    for _ in 0..8 {
      awards = awards.map(award => {
        sawn = award.with_sawn([rng.below(30)])
        sawn.with_cancelled(List.filled_by(3, _ => rng.below(8))) else sawn
      })

      others = draw_cuts(edit rng, 3)
      awards = relocation.relocate(draw_core(edit rng), others + cuts_held(awards), awards)
      chosen = draw_cancelled(edit rng, awards)
      if chosen.is_empty() { continue }

      core = draw_core(edit rng)
      var model = Model { core, others, asked, samples: awards.map(award => copy award.placed) }
      ledger = Ledger { core, granted: others + cuts_held(awards), entries, awards }
      named = chosen.map(((rank, index)) => {
        cut = model.samples[rank][index] else panic("it's cancelled")
        NamedCut { proposal: "{rank}", sample: index + 1, top_mm: cut.top_mm }
      })

      var outcome: Text = "restored"
      awards = with_restored(ledger, named) catch e {
        outcome = e.client_code()
        copy ledger.awards
      }

      expect outcome == model.restore(chosen)
      expect awards.map(award => copy award.placed) == model.samples
      tally.increment(outcome)
    }
  }

  expect tally.size == 4 and tally.all((_, count) => count > 50)
}
