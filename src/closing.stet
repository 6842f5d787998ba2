// The route that closes a round. The code in planning/ places its cuts.
import error
import json { Json }
import server/http { Body, Later, Request, Response }
import server/private_rows { Private }
import server/verbs { Verbs }
import ./access { Curator, Entry }
import ./planned_change
import ./planning/fairness { is_fair, is_settled }
import ./planning/planner
import ./progress { Progress }
import ./reserve { width_taken }
import ./rock { Core, Cut }
import ./rounds
import ./series { Award, cuts_of, is_harmless, width_awarded }
import ./service_order { is_in_order, order_of_service }
import ./state { database, Granted, Round, State }

pub fn add_routes(edit router: http.Router<Text>) {
  router.with(planned_change.limits, group => {
    group.with_errors(name_reviewer, named => named.write("POST /rounds/:id/close", close))
  })
}

// An error's own message is logged, so it can't have a member's name. That comes in its sentence,
// which the server's usual errors leave out.
fn name_reviewer(_: Request, failure: error.Error) -> Response {
  some((sentence, [("reviewer", name)])) = failure.sentence() else fail failure
  message = sentence.replace(`{reviewer}`, name)
  http.json(409, json.object().put("error", failure.client_code()).put("message", message).finish())
}

// Everything that a plan depends on. `entries` has the best grade first.
data Docket { core: Core, granted: List<Cut>, entries: List<Entry> }

// Whether the docket has the round's core, earlier cuts and proposals as they're saved.
spec fn Docket.is_current(self, state: State, id: Str) -> Bool {
  state.rounds.row(id) is some(round)
    and round.stage is :reviewing
    and state.cores.row(round.core)?.survey == @core
    and (every depth: Int {
      width_taken(@granted, depth) == state.granted_width_on_core(round.core, depth)
    })
    and access.are_all_entries(@entries, state, id)
    and is_in_order(@entries, state, id)
}

// Fails unless the round is ready to close.
fn docket_for(state: State, curator: Curator, id: Str, partly_graded: Bool) -> Docket {
  claim if succeeds { result.is_current(state, id) }
  claim if succeeds { partly_graded or state.is_fully_graded(id) }

  round = state.round_at(id, :reviewing)
  entries = order_of_service(state, curator, id)
  if not partly_graded and state.still_grading(id) is some(reviewer) {
    fail error.with_sentence(
      error.conflict(code: "still_grading"),
      `{reviewer} hasn't graded every proposal`,
      [("reviewer", reviewer.name)],
    )
  }

  Docket { core: state.core_of(round), granted: state.granted_on(round.core), entries }
}

// An award for each of the docket's entries.
type Plan { docket: Docket, awards: List<Award> }
  claim @awards.size == @docket.entries.size
  claim every at, award in @awards { award.series == @docket.entries[at].series }
  claim is_harmless(@docket.core, @docket.granted, @awards)
  claim every rank, award in @awards {
    is_fair(@docket.core, @docket.granted, @awards[..rank], award)
  }
  claim every award in @awards { is_settled(@docket.core, @docket.granted, @awards, award) }

fn make_plan(docket: Docket) -> Plan {
  // The planner gets its usual effort, and not one that a worse grade could change.
  claim result.awards
    == planner.plan(docket.core, docket.granted, docket.entries.map(entry => entry.series))

  ranked = docket.entries.map(entry => entry.series)
  Plan { docket, awards: planner.plan(docket.core, docket.granted, ranked) }
}

// `partly_graded` is for a panel that divides the proposals among its reviewers.
data Waiver is Json { partly_graded: Bool = false }

// The waiver is read late, since the body may be left out.
fn close(
  curator: Curator,
  request: Request,
  id: Str,
  body: Body,
  waiver: Later<Waiver>,
) -> Response {
  partly_graded = not body.bytes.is_empty() and waiver.read().partly_graded
  planned =
    planned_change.plan(request, state => docket_for(state, curator, id, partly_graded), make_plan)
  database.write(request, curator, (state, tx) => {
    access.check_is_curator(tx)
    current = docket_for(state, curator, id, partly_graded)
    if planned is not some(plan) or plan.docket != current { fail planned_change.outdated() }
    http.json_of(200, rounds.view(id, save(edit state, id, plan, partly_graded)))
  })
}

// `partly_graded` is only for the proof that no caller saves a closing while a grade is owed,
// unless the curator has waived that.
fn save(edit state: State, id: Str, plan: Plan, partly_graded: Bool) -> Round {
  proved require plan.docket.is_current(state, id)
  proved require partly_graded or state.is_fully_graded(id)
  claim if succeeds {
    // Each researcher gets their own award, with every cut pending.
    every at, entry in plan.docket.entries {
      state.progresses.row((id, entry.id)) is some(stored)
        and stored.read(private_rows.read_as(entry.owner)) is some(progress)
        and progress.award == plan.awards[at]
        and progress.is_as_awarded()
    }
  }

  // The core loses just what the awards take.
  claim if succeeds {
    every core: Text, depth: Int {
      state.granted_width_on_core(core, depth) - (old state).granted_width_on_core(core, depth)
        == if core == result.core { width_awarded(plan.awards, depth) } else { 0 }
    }
  }

  claim if succeeds { state.spares_cores(old state) }
  claim if succeeds and (old state).answers_closed_rounds() { state.answers_closed_rounds() }
  claim if succeeds and (old state).rock_matches_cuts() { state.rock_matches_cuts() }

  entries = plan.docket.entries
  for done, entry in entries {
    invariant every at in 0..done {
      state.progresses.row((id, entries[at].id)) is some(stored)
        and stored.read(private_rows.read_as(entries[at].owner)) is some(progress)
        and progress.award == plan.awards[at]
        and progress.is_as_awarded()
    }

    invariant every key: (Text, Text) {
      (key.0 == id and state.proposals.row(key) is not none)
        or identical(state.progresses.row(key), (old state).progresses.row(key))
    }

    invariant every other: Text, depth: Int {
      state.cut_width_in_round(other, depth) - (old state).cut_width_in_round(other, depth)
        == if other == id { width_awarded(plan.awards[..done], depth) } else { 0 }
    }

    if state.progresses.has((id, entry.id)) { panic("a round closes once") }
    state.put_progress((id, entry.id), Private(entry.owner, Progress(plan.awards[done])))
  }

  round = Round { ..state.round_at(id, :reviewing), stage: :closed }
  state.rounds.put(id, round)
  state.grant(round.core, id, cuts_of(plan.awards))
  round
}
