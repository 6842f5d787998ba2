// The order in which a round's saved proposals are served, at closing and in relocating.
import error
import ./access { Curator, Entry }
import ./ranking { Score }
import ./state { State }

// Whether the first proposal has the better mean of saved grades, or else as good a one and the
// earlier id.
spec fn outranks(state: State, round: Str, first: Str, second: Str) -> Bool {
  (a, b) = (state.saved_grades(round, first), state.saved_grades(round, second))
  a.sum() * b.size > b.sum() * a.size or (a.sum() * b.size == b.sum() * a.size and first < second)
}

pub spec fn is_in_order(entries: [Entry], state: State, round: Str) -> Bool {
  every later in 0..entries.size {
    every earlier in 0..later {
      outranks(state, round, entries[earlier].id, entries[later].id)
    }
  }
}

// Fails if a proposal has no grade.
pub fn order_of_service(state: State, curator: Curator, round: Str) -> List<Entry> {
  proved require not state.is_at(round, :open)
  claim if succeeds { access.are_all_entries(result, state, round) }
  claim if succeeds { is_in_order(result, state, round) }

  entries = access.entries(state, curator, round)
  var scores = List<Score>()
  for done, entry in entries {
    invariant scores.size == done
    invariant every at, score in scores {
      grades = state.saved_grades(round, entries[at].id)
      score.submitted == at and score.total == grades.sum() and score.reviews == grades.size
    }

    score = Score.of(done, state.grades_of(round, entry.id))
    scores.push(score else fail error.conflict("a proposal has no grade yet", code: "ungraded"))
  }

  ranked = ranking.ranked(scores)
  proof permutation_has_same_items(ranked, scores)
  proof permutation_distinct(ranked, scores, score => score.submitted)
  prove every score in ranked {
    score.submitted < scores.size and scores[score.submitted] == score
  }

  ranked.map(score => entries[score.submitted])
}
