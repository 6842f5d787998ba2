// These tests break each rule in `State.rules` on purpose. The routes never do, so nothing else
// would notice if a rule were weakened or removed.
import ./rock { Depth, Gap }

// The core "c" has 20 mm of its width to give, and a crack at 500. The round "r" is on it.
fn library(stage: Stage) -> State {
  survey = Core {
    top_mm: 0,
    bottom_mm: 1000,
    width_mm: 60,
    reserve_mm: 40,
    missing: [Gap { top_mm: 500, bottom_mm: 501 }],
    earlier_samples: [],
  }

  var state = State {}
  state.cores.put("c", CatalogEntry { name: "Hole 7", revision: 1, survey })
  state.rounds.put("r", Round { core: "c", title: "Spring", stage })
  state
}

// Whether the rules let this user make the edit. "keeper" is the curator.
fn is_allowed(before: State, user_id: Str, make_edit: fn(edit State)) -> Bool {
  role = if user_id == "keeper" { access.curator_role } else { 1 }
  var after = copy before, tx = saved_state.fake_tx(user_id, Moment.epoch(), role)
  make_edit(edit after)
  saved_state.run_rules(before, after, edit tx)
  tx.broken_rule is none
}

fn set_stage(edit state: State, stage: Stage) {
  _ = state.rounds.update("r", round => { round.stage = stage })
}

test "only a curator surveys a core, and none is removed" {
  user = each("keeper", "ann")
  expect (user == "keeper") == is_allowed(library(:open), user, state => {
    _ = state.cores.update("c", entry => { entry.survey.reserve_mm = 0 })
  })

  expect not is_allowed(library(:open), user, state => state.cores.remove("c"))
}

test "a round only moves forward, by a curator, and keeps its core" {
  expect is_allowed(library(:open), "keeper", state => set_stage(edit state, :reviewing))
  expect not is_allowed(library(:open), "ann", state => set_stage(edit state, :reviewing))
  expect not is_allowed(library(:open), "keeper", state => set_stage(edit state, :closed))
  expect not is_allowed(library(:reviewing), "keeper", state => set_stage(edit state, :open))
  expect not is_allowed(library(:closed), "keeper", state => set_stage(edit state, :reviewing))
  expect not is_allowed(library(:closed), "keeper", state => state.rounds.remove("r"))
  expect not is_allowed(library(:reviewing), "keeper", state => {
    _ = state.rounds.update("r", round => { round.core = "d" })
  })
}

// Two samples of the whole spare width, at 100 and 200.
const pair = Series {
  depth_mm: 100,
  spacing_mm: 100,
  count: 2,
  minimum: 2,
  length_mm: 10,
  width_mm: 20,
  tolerance_mm: 500,
}

fn propose(edit state: State, owner: Str, title: Str = "Pollen") {
  proposal = Proposal { researcher: owner, title, purpose: "", series: pair }
  state.proposals.put(("r", "p"), Private(owner, proposal))
}

// Ann has the proposal "p".
fn with_proposal(stage: Stage) -> State {
  var state = library(stage)
  propose(edit state, "ann")
  state
}

test "a proposal is added by a researcher for themselves, while the round is open" {
  (stage, user, owner) = (each(Stage.all), each("ann", "keeper"), each("ann", "keeper"))
  expect is_allowed(library(stage), user, state => propose(edit state, owner))
    == (stage == :open and user == "ann" and owner == "ann")
}

test "a proposal is withdrawn by its author before closing, and never edited" {
  (stage, user) = (each(Stage.all), each("ann", "bo", "keeper"))
  expect is_allowed(with_proposal(stage), user, state => state.proposals.remove(("r", "p")))
    == (stage != :closed and user == "ann")
  expect not is_allowed(with_proposal(stage), user, state => propose(edit state, "ann", "Ash"))
}

fn appoint(edit state: State, id: Str) {
  _ = state.rounds.update("r", round => round.reviewers.push(Reviewer { id, name: id }))
}

test "nobody reviews a round that they compete in, or could still enter" {
  expect is_allowed(with_proposal(:reviewing), "keeper", state => appoint(edit state, "rae"))
  expect not is_allowed(with_proposal(:reviewing), "keeper", state => appoint(edit state, "ann"))
  expect not is_allowed(library(:open), "keeper", state => appoint(edit state, "rae"))
}

test "a grade is set by its reviewer during review, and isn't dropped by itself" {
  (stage, user, reviewer) = (each(:reviewing, Stage.closed), each("rae", "ann"), each("rae", "ann"))
  var before = with_proposal(stage)
  appoint(edit before, "rae")
  before.grades.put(("r", "p", "rae"), 5)
  expect is_allowed(before, user, state => state.grades.put(("r", "p", reviewer), 9))
    == (stage == :reviewing and user == "rae" and reviewer == "rae")
  expect not is_allowed(before, user, state => state.grades.put(("r", "other", "rae"), 9))
  expect not is_allowed(before, "keeper", state => state.grades.remove(("r", "p", "rae")))
}

fn award_at(first: Int, second: Int, series: Series = pair) -> Award {
  Award.of(series, [:granted(first), :granted(second)]) else panic("it's on the terms")
}

fn close_with(edit state: State, award: Award, owner: Str = "ann") {
  set_stage(edit state, :closed)
  state.progresses.put(("r", "p"), Private(owner, Progress(award)))
  state.granted.put(("c", "r"), Granted.of(award.cuts()))
}

test "a closing spares missing rock and the reserve, counting earlier rounds" {
  var before = with_proposal(:reviewing)
  before.granted.put(("c", "older"), Granted.of([Cut { top_mm: 300, bottom_mm: 310, width_mm: 1 }]))
  (second, is_safe) = each((200, true), (495, false), (309, false), (310, true))
  expect is_safe
    == is_allowed(before, "keeper", state => close_with(edit state, award_at(100, second)))
}

test "a closing counts its own awards together" {
  var before = with_proposal(:reviewing)
  rival = Proposal { researcher: "bo", title: "Ash", purpose: "", series: pair }
  before.proposals.put(("r", "q"), Private("bo", rival))
  (top, is_safe) = each((105, false), (109, false), (110, true))
  (hers, his) = (award_at(100, 200), award_at(top, 300))
  expect is_safe == is_allowed(before, "keeper", state => {
    close_with(edit state, hers)
    state.progresses.put(("r", "q"), Private("bo", Progress(his)))
    state.granted.put(("c", "r"), Granted.of(hers.cuts() + his.cuts()))
  })
}

test "a closing answers each proposal as it was written, and records what it gave" {
  (before, award) = (with_proposal(:reviewing), award_at(100, 200))
  longer = award_at(100, 200, Series { ..pair, length_mm: 11 })
  expect not is_allowed(before, "keeper", state => close_with(edit state, longer))
  expect not is_allowed(before, "keeper", state => close_with(edit state, award, owner: "bo"))
  slip = each(0..3)
  expect not is_allowed(before, "keeper", state => {
    close_with(edit state, award)
    match slip {
      0 => state.progresses.remove(("r", "p"))
      1 => state.progresses.put(("r", "extra"), Private("bo", Progress(award)))
      else => state.granted.put(("c", "r"), Granted.of(award.cuts()[..1]))
    }
  })
}

test "what closing gave is never changed, and nothing is granted outside a closing" {
  var closed = with_proposal(:reviewing)
  close_with(edit closed, award_at(100, 200))
  other = Private("ann", Progress(award_at(100, 201)))
  expect not is_allowed(closed, "keeper", state => state.granted.remove(("c", "r")))
  expect not is_allowed(closed, "keeper", state => state.progresses.put(("r", "p"), other))
  expect not is_allowed(
    library(:reviewing),
    "keeper",
    state => state.progresses.put(("r", "p"), other),
  )
}

// Ann's cuts are at 100 and 200, and the first is sawn.
fn half_sawn() -> State {
  var state = with_proposal(:reviewing)
  close_with(edit state, award_at(100, 200))
  set_progress(edit state, Progress(award_at(100, 200)).with_sawn([0]))
  state
}

fn set_progress(edit state: State, later: Progress, owner: Str = "ann") {
  state.progresses.put(("r", "p"), Private(owner, later))
}

test "only a curator saws a cut, after closing and for good" {
  fresh = Progress(award_at(100, 200))
  (user, owner) = (each("keeper", "ann"), each("ann", "bo"))
  expect (user == "keeper" and owner == "ann") == is_allowed(half_sawn(), user, state => {
    set_progress(edit state, fresh.with_sawn([0, 1]), owner)
  })

  expect not is_allowed(half_sawn(), "keeper", state => set_progress(edit state, fresh))
  expect not is_allowed(half_sawn(), "keeper", state => state.progresses.remove(("r", "p")))
  expect not is_allowed(with_proposal(:reviewing), "keeper", state => {
    close_with(edit state, fresh.award)
    set_progress(edit state, fresh.with_sawn([0]))
  })
}

test "the rock that a round has taken changes just as its cuts do" {
  sawn = Progress(award_at(100, 200)).with_sawn([0])
  cancelled = sawn.with_cancelled([1])
  (later, taken) = (each(sawn, cancelled), each(sawn.cuts(), cancelled.cuts(), []))
  expect (taken == later.cuts()) == is_allowed(half_sawn(), "keeper", state => {
    set_progress(edit state, later)
    state.granted.put(("c", "r"), Granted.of(taken))
  })
}

test "a sawn cut is never cancelled, and a cancelled one is never sawn" {
  fresh = Progress(award_at(100, 200))
  cancelled = fresh.with_cancelled([0, 1])
  var given_up = half_sawn()
  save_progress(edit given_up, cancelled)
  expect not is_allowed(half_sawn(), "keeper", state => save_progress(edit state, cancelled))
  later = fresh.with_sawn([0, 1])
  expect not is_allowed(given_up, "keeper", state => save_progress(edit state, later))
}

test "only a curator restores a cancelled cut, and only where it lay" {
  cancelled = Progress(award_at(100, 200)).with_cancelled([0, 1])
  var given_up = half_sawn()
  save_progress(edit given_up, cancelled)
  (user, top_mm) = (each("keeper", "ann"), each(200, 201))
  restored =
    cancelled.with_restored([0, 1])?.with_moved([none, top_mm]) else panic("they're in order")
  expect (user == "keeper" and top_mm == 200)
    == is_allowed(given_up, user, state => save_progress(edit state, restored))
}

fn save_progress(edit state: State, later: Progress) {
  set_progress(edit state, later)
  state.granted.put(("c", "r"), Granted.of(later.cuts()))
}

test "only a pending cut moves" {
  var tops: List<Depth?> = [none, none]
  index = each(0, 1)
  tops[index] = 150
  moved = Progress(award_at(100, 200)).with_moved(tops)
  expect (index == 1)
    == is_allowed(half_sawn(), "keeper", state => save_progress(edit state, moved.with_sawn([0])))
  expect not is_allowed(half_sawn(), "keeper", state => {
    save_progress(edit state, moved.with_sawn([0, 1]))
  })
}
