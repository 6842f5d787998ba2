// The routes that saw, cancel and restore a closed round's cuts.
import error
import json { Json }
import server/http { Later, Request, Response }
import server/verbs { Verbs }
import ./access { Curator }
import ./ledger { Ledger, ledger_for, record }
import ./marks { mark_in, Today }
import ./progress { CutState, is_pending, Placed, Progress, width_held }
import ./reserve { width_taken }
import ./rock { Cut }
import ./state { database }

pub fn add_routes(edit router: http.Router<Text>) {
  router.with(http.Options { max_body: 2_000_000, cpu: 10s }, group => {
    group.write("POST /rounds/:id/cuts/saw", saw)
    group.write("POST /rounds/:id/cuts/cancel", cancel)
    group.write("POST /rounds/:id/cuts/restore", restore)
  })
}

fn saw(curator: Curator, request: Request, id: Str, batch: Later<Batch>) -> Response {
  handle(:saw, curator, request, id, batch)
}

fn cancel(curator: Curator, request: Request, id: Str, batch: Later<Batch>) -> Response {
  handle(:cancel, curator, request, id, batch)
}

fn restore(curator: Curator, request: Request, id: Str, batch: Later<Batch>) -> Response {
  handle(:restore, curator, request, id, batch)
}

// The body is read late, so that a round that isn't closed is refused whatever was sent.
fn handle(
  action: Action,
  curator: Curator,
  request: Request,
  id: Str,
  batch: Later<Batch>,
) -> Response {
  database.write(request, curator, (state, tx) => {
    access.check_is_curator(tx)
    current = ledger_for(state, curator, id)
    named = batch.read().cuts
    later = match action {
      :saw => with_sawn(current, named)
      :cancel => with_cancelled(current, named)
      :restore => with_restored(current, named)
    }

    record(edit state, id, current, later)
    http.empty(204)
  })
}

// Each cut that a request names has to have the state `from`, and is given `to`.
table Action | from: CutState | to: CutState {
  saw        | :pending       | :sawn
  cancel     | :pending       | :cancelled
  restore    | :cancelled     | :pending
}

fn Action.wrong_state(self) -> error.Error {
  match self {
    :saw | :cancel => error.conflict("a cut is already sawn or cancelled", code: "not_pending")
    :restore => error.conflict("a cut isn't cancelled", code: "not_cancelled")
  }
}

// A line of the cutting list, as the curator last read it.
data NamedCut is Json { proposal: Text, sample: Int, top_mm: Int }

data Batch is Json { cuts: List<NamedCut> where 1 <= it.size <= 1_000 }

// Returns none unless the round granted that sample.
fn find(ledger: Ledger, cut: NamedCut) -> Placed? {
  at = try ledger.entries.find_where(entry => entry.id == cut.proposal)
  try ledger.progresses[at].placed.get(try cut.sample.checked_sub(1))
}

// Each test is made of every cut before the next is made of any.
fn check_named(ledger: Ledger, named: [NamedCut], action: Action) {
  samples = Set.of(named.map(cut => (copy cut.proposal, cut.sample)))
  error.check(samples.size == named.size, "a sample is named twice")
  found = named.filter_map(cut => find(ledger, cut))
  if found.size < named.size { fail error.new(404, "the round didn't grant a sample") }
  if found.any(placed => placed.state != action.from) { fail action.wrong_state() }
  if found.map(placed => Int(placed.top_mm)) != named.map(cut => cut.top_mm) {
    fail error.conflict("a cut doesn't lie at that depth", code: "cut_moved")
  }
}

// The indexes of one proposal's samples among these cuts.
fn indexes_in(named: [NamedCut], proposal: Str) -> List<Int> {
  claim every index: Int {
    result.has(index) == any cut in named { cut.proposal == proposal and cut.sample == index + 1 }
  }

  named.filter(cut => cut.proposal == proposal).map(cut => cut.sample - 1)
}

// This looks at every series before any is changed, since a request gets `below_minimum` from any
// series before it gets `out_of_order` from an earlier one.
fn check_minimums(ledger: Ledger, named: [NamedCut], action: Action) {
  claim if succeeds {
    every at, earlier in ledger.progresses {
      not earlier.would_be_short(indexes_in(named, ledger.entries[at].id), action.from, action.to)
    }
  }

  for at, earlier in ledger.progresses {
    if earlier.would_be_short(indexes_in(named, ledger.entries[at].id), action.from, action.to) {
      fail error.conflict("a series would be left short", code: "below_minimum")
    }
  }
}

// Whether only pending cuts have changed, and they take no more rock anywhere.
spec fn frees_only(earlier: [Progress], later: [Progress]) -> Bool {
  later.size == earlier.size
    and (every at, progress in earlier {
      later[at].is_after(progress) and every index, placed in progress.placed {
        is_pending(placed) or later[at].placed[index] == placed
      }
    })
    and every depth: Int { width_held(later, depth) <= width_held(earlier, depth) }
}

// Whether every cut that the cutting list marks is just as it was.
spec fn saws_no_marked_cut(ledger: Ledger, earlier: Progress, later: Progress) -> Bool {
  every index, placed in earlier.placed {
    mark_in(ledger.core, ledger.granted, earlier, index) is none
      or later.placed.get(index) == some(placed)
  }
}

// Returns the round's progresses with these cuts sawn.
fn with_sawn(ledger: Ledger, named: [NamedCut]) -> List<Progress> {
  claim if succeeds {
    ledger.may_become(result) and frees_only(ledger.progresses, result)
  }

  claim if succeeds {
    every at, earlier in ledger.progresses { saws_no_marked_cut(ledger, earlier, result[at]) }
  }

  check_named(ledger, named, :saw)
  today = Today(ledger.core, ledger.granted)
  var later = List<Progress>()
  for done, earlier in ledger.progresses {
    invariant frees_only(ledger.progresses[..done], later)
    invariant every at in 0..done { saws_no_marked_cut(ledger, ledger.progresses[at], later[at]) }

    indexes = indexes_in(named, ledger.entries[done].id)
    if not indexes.is_empty() {
      conflicts = today.marks(earlier)
      if indexes.any(index => conflicts[index] is not none) {
        fail error.conflict("a cut has a conflict", code: "cut_in_conflict")
      }
    }

    later.push(earlier.with_sawn(indexes))
  }

  later
}

// Returns the round's progresses with these cuts cancelled.
fn with_cancelled(ledger: Ledger, named: [NamedCut]) -> List<Progress> {
  claim if succeeds {
    ledger.may_become(result) and frees_only(ledger.progresses, result)
  }

  check_named(ledger, named, :cancel)
  check_minimums(ledger, named, :cancel)
  var later = List<Progress>()
  for done, earlier in ledger.progresses {
    invariant frees_only(ledger.progresses[..done], later)

    later.push(earlier.with_cancelled(indexes_in(named, ledger.entries[done].id)))
  }

  later
}

// Whether each of a proposal's cancelled cuts that's named is pending `later` at the same depth,
// and its other samples are just as they were.
spec fn restores_just(named: [NamedCut], id: Str, earlier: Progress, later: Progress) -> Bool {
  later.placed.size == earlier.placed.size and every index, placed in earlier.placed {
    is_named = any cut in named { cut.proposal == id and cut.sample == index + 1 }
    if is_named and placed is some(Placed { top_mm, state: :cancelled }) {
      later.placed[index] == Placed { top_mm, state: :pending }
    } else {
      later.placed[index] == placed
    }
  }
}

// Returns the round's progresses with these cuts pending again. While they were cancelled, their
// width may have gone to other cuts, and the core may have been surveyed again.
fn with_restored(ledger: Ledger, named: [NamedCut]) -> List<Progress> {
  claim if succeeds { ledger.may_become(result) }
  claim if succeeds {
    every at, earlier in ledger.progresses {
      restores_just(named, ledger.entries[at].id, earlier, result[at])
    }
  }

  check_named(ledger, named, :restore)
  check_minimums(ledger, named, :restore)
  var later = List<Progress>(), regained = List<Cut>()
  for done, earlier in ledger.progresses {
    invariant later.size == done
    invariant every at in 0..done { later[at].is_after(ledger.progresses[at]) }

    invariant every depth: Int {
      width_taken(regained, depth)
        == width_held(later, depth) - width_held(ledger.progresses[..done], depth)
    }

    restored = earlier.with_restored(indexes_in(named, ledger.entries[done].id))
      else fail error.conflict("a series' cuts would overlap or cross", code: "out_of_order")
    regained += restored.cuts_regained(earlier)
    later.push(restored)
  }

  if not reserve.may_cut(ledger.core, ledger.granted, regained) {
    fail error.conflict("a cut would meet missing rock or the reserve", code: "cut_in_conflict")
  }

  later
}
