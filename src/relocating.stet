// The route that relocates a closed round's spoiled cuts. The code in relocation/ moves them.
import error
import json { Json }
import server/http { Request, Response }
import server/verbs { Verbs }
import ./access { Curator }
import ./ledger { Ledger, ledger_for, record }
import ./planned_change
import ./progress { Progress }
import ./relocation/pass
import ./state { database }

pub fn add_routes(edit router: http.Router<Text>) {
  router.with(planned_change.limits, group => {
    group.write("POST /rounds/:id/cuts/relocate", relocate)
  })
}

// The ledger's progresses, once their spoiled cuts have moved.
type Plan { ledger: Ledger, progresses: List<Progress> }
  claim @ledger.may_become(@progresses)

fn make_plan(ledger: Ledger) -> Plan {
  Plan { ledger, progresses: pass.relocate(ledger.core, ledger.granted, ledger.progresses) }
}

fn Plan.count_moved(self) -> Int {
  var moved = 0
  for at, later in @progresses {
    for index, placed in later.placed {
      if placed != @ledger.progresses[at].placed[index] { moved += 1 }
    }
  }

  moved
}

data Relocated is Json { moved: Int }

// Unlike a closing, this is planned again if another request has made the plan out of date.
fn relocate(curator: Curator, request: Request, id: Str) -> Response {
  loop {
    planned = planned_change.plan(request, state => ledger_for(state, curator, id), make_plan)
    return database.write(request, curator, (state, tx) => {
      access.check_is_curator(tx)
      current = ledger_for(state, curator, id)
      if planned is not some(plan) or plan.ledger != current {
        tx.rollback()  // A request can only write again after this.
        fail planned_change.outdated()
      }

      record(edit state, id, plan.ledger, plan.progresses)
      http.json_of(200, Relocated { moved: plan.count_moved() })
    }) catch error.Error { code: "round_changed", .. } {
      continue
    }
  }
}
