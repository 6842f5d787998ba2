// Closing a round. Planning can take seconds, so it's done outside the change that saves it.
import error
import server/http { Request, Response }
import server/private_rows { Private }
import server/verbs { Verbs }
import ./access { Curator, Entry }
import ./planning/planner
import ./ranking { Score }
import ./rock { Core, Cut }
import ./rounds
import ./series { Award, cuts_of }
import ./state { database, Granted, Round, State }

pub fn add_routes(edit router: http.Router<Text>) {
  router.with(http.Options { time_limit: 10m, cpu: 10s, memory: 1 << 30 }, group => {
    group.write("POST /rounds/:id/close", close)
  })
}

// Everything that a plan depends on. `entries` has the best grade first.
data Docket { core: Core, granted: List<Cut>, entries: List<Entry> }

// Fails unless the round is ready to close.
fn docket_for(state: State, curator: Curator, id: Str) -> Docket {
  round = state.round_at(id, :reviewing)
  entries = access.entries(state, curator, id)
  scores = List.filled_by(entries.size, at => {
    grades = state.grades.all().under((id, entries[at].id)).values()
    Score.of(at, grades) else fail error.conflict("a proposal has no grade yet", code: "ungraded")
  })

  Docket {
    core: state.core_of(round),
    granted: state.granted_on(round.core),
    entries: ranking.ranked(scores).map(score => entries[score.submitted]),
  }
}

data Plan { docket: Docket, awards: List<Award> }

fn make_plan(docket: Docket) -> Plan {
  ranked = docket.entries.map(entry => entry.series)
  Plan { docket, awards: planner.plan(docket.core, docket.granted, ranked) }
}

fn close(curator: Curator, request: Request, id: Str) -> Response {
  // It's left to the change to refuse a round that isn't ready, so that a request that repeats an
  // idempotency key gets its first response.
  ready = database.read(request, state => some(docket_for(state, curator, id)) catch _ { none })
  planned: Plan? = if ready is some(docket) {
    request.compute(() => make_plan(docket))
  } else {
    none
  }

  database.write(request, curator, (state, tx) => {
    access.check_is_curator(tx)
    current = docket_for(state, curator, id)
    if planned is not some(plan) or plan.docket != current {
      fail error.conflict("the round changed while it was being planned", code: "round_changed")
    }

    http.json_of(200, rounds.view(id, save(edit state, id, plan)))
  })
}

fn save(edit state: State, id: Str, plan: Plan) -> Round {
  for at, entry in plan.docket.entries {
    state.awards.insert((id, entry.id), Private(entry.owner, plan.awards[at]))
  }

  round = Round { ..state.round_at(id, :reviewing), stage: :closed }
  state.rounds.put(id, round)
  state.granted.insert((round.core, id), Granted.of(cuts_of(plan.awards)))
  round
}
