// Closing a round: when it may close, who is served first, and what races and faults can do to it.
import random
import tasks
import server/scenarios { TestClient }
import /src/main { with_server }
import /src/rock { Core, Gap }
import /src/series { Series }
import ./helpers {
  contested, cracked_core, grade, Library, log_in, one, outcome, PanelGrades, partly_graded,
  sign_up, summary, whole_core,
}

fn first_sample(author: TestClient, proposal: Str) -> Text {
  author.get("{proposal}/result").json_at("samples.0")
}

// Returns who gets the rock.
fn Library.winner(self, hers: PanelGrades, his: PanelGrades, dismissed: Str? = none) -> Text {
  (ann, bo) = @rivals()
  @review_by_panel([(ann.path, hers), (bo.path, his)])
  if dismissed is some(name) { @dismiss(name) }
  expect @close(partly_graded).status() == 200
  summary(@cutting_list(), "cuts", ["researcher"]).join(" ")
}

type Interruption = withdrawal | regrading

test "a round with no proposals can be closed, but only from review" with scenarios {
  with_server(() => {
    library = Library()
    expect library.close().text_at("error") == "round_open"
    library.start_review()
    expect library.close().status() == 200
  })
}

test "a closing is told that its body is wrong before it's told the round's stage" with scenarios {
  with_server(() => {
    library = Library(whole_core)
    bodies = [`{"partly_graded": 1}`, ""]
    expect bodies.map(body => outcome(library.close(body))) == ["400", "round_open"]
    library.review_and_close([])
    expect bodies.map(body => outcome(library.close(body))) == ["400", "round_closed"]
  })
}

test "a round doesn't close while a reviewer is still grading" with scenarios {
  with_server(() => {
    library = Library(whole_core)
    (ann, bo) = library.rivals()
    library.review_by_panel([(ann.path, [9, 7, 7])])
    for body in ["", partly_graded] { expect outcome(library.close(body)) == "ungraded" }

    expect grade(log_in("rae"), bo.path, 8).status() == 204
    for body in ["", `{}`, `{"partly_graded":false}`] {
      expect outcome(library.close(body)) == "still_grading"
    }

    for body in [`{"partly_graded":"true"}`, `{"partlygraded":true}`, "true"] {
      expect outcome(library.close(body)) == "400"
    }

    expect library.curator.get(library.round).text_at("stage") == "reviewing"
    for name in ["sam", "tom"] { expect grade(log_in(name), bo.path, 6).status() == 204 }
    expect library.close().status() == 200
    expect summary(library.cutting_list(), "cuts", ["researcher", "top_mm"]) == ["ann 1400"]
  })
}

test "a curator can close a partly graded round, or dismiss those who haven't finished"
    with scenarios {
  (body, dismissed, expected): (Str, List<Str>, Text) =
    each((partly_graded, [], "bo 1400"), ("", ["sam", "tom"], "ann 1400"))

  with_server(() => {
    library = Library(whole_core)
    (ann, bo) = library.rivals()
    library.review_by_panel([(ann.path, [9, 7, 7]), (bo.path, [8, 0, 0])])
    for name in dismissed { library.dismiss(name) }
    expect library.close(body).status() == 200
    expect summary(library.cutting_list(), "cuts", ["researcher", "top_mm"]) == [expected]
  })
}

test "closing waits for every missing grade, and names a reviewer who owes one" with scenarios {
  var rng = random.new(each(0..8))
  with_server(() => {
    library = Library()
    ann = library.researcher("ann")
    proposals = List.filled_by(1 + rng.below(3), _ => library.propose(ann, one(1100, 0)))
    library.start_review()
    reviewers = List.filled_by(2 + rng.below(3), seat => library.reviewer("reviewer{seat}"))
    var owed = List.filled_by(reviewers.size * proposals.size, number => {
      (number % reviewers.size, number / reviewers.size)
    })

    rng.shuffle(edit owed)
    for done, (seat, at) in owed {
      reply = library.close()
      if Set.of(owed[..done].map(given => given.1)).size < proposals.size {
        expect outcome(reply) == "ungraded"
      } else {
        expect outcome(reply) == "still_grading"
        expect owed[done..].any(due => reply.text_at("message").contains("reviewer{due.0}"))
      }

      expect grade(reviewers[seat], proposals[at], 5).status() == 204
    }

    expect library.close().status() == 200
  })
}

test "closing serves the better grade first, and says what moved or was refused" with scenarios {
  with_server(() => {
    library = Library()
    (ann, bo) = (library.researcher("ann"), library.researcher("bo"))
    loser = library.propose(ann, one(1100, 0))
    rigid = library.propose(bo, one(1098, 0))
    flexible = library.propose(ann, one(1100, 10))
    short = library.propose(bo, Series { ..one(1490, 0), count: 2, minimum: 2 })
    library.review([(loser, 3), (rigid, 6), (flexible, 9)])
    expect library.close().text_at("error") == "ungraded"
    expect grade(library.curator, short, 10).status() == 204
    expect ann.get("{loser}/result").text_at("error") == "round_in_review"
    expect ann.post("{library.round}/close", "").status() == 403
    expect library.close().text_at("stage") == "closed"

    expect first_sample(ann, flexible)
      == `{"sample":1,"requested_top_mm":1100,"status":"moved","top_mm":1108,"shift_mm":8,`
        + `"state":"pending"}`
    expect first_sample(bo, rigid)
      == `{"sample":1,"requested_top_mm":1098,"status":"as_requested","top_mm":1098,"shift_mm":0,`
        + `"state":"pending"}`
    expect first_sample(ann, loser)
      == `{"sample":1,"requested_top_mm":1100,"status":"refused","reason":"no_room"}`
    result = bo.get("{short}/result")
    expect result.int_at("granted") == 0 and result.text_at("samples.0.reason") == "below_minimum"
    expect result.text_at("samples.1.reason") == "missing_rock"
    expect bo.get("{flexible}/result").status() == 404

    for late in [library.close(), ann.delete(loser), grade(library.curator, loser, 10)] {
      expect late.text_at("error") == "round_closed"
    }
  })
}

test "the exact mean of every reviewer's grade decides who is served first" with scenarios {
  (his, hers, winner): (PanelGrades, PanelGrades, Str) = each(
    ([5, 5, 5], [0, 6, 0], "ann"),    // not the total
    ([10, 1, 10], [7, 8, 7], "ann"),  // nor the first, the last, the best or the median
    ([7, 7, 7], [2, 10, 10], "ann"),  // nor the worst
    ([7, 7, 8], [7, 0, 8], "ann"),    // nor a rounded mean
    ([0, 6, 0], [5, 5, 5], "bo"),
    ([7, 0, 0], [5, 7, 9], "bo"),  // A tie goes to the earlier proposal.
  )

  with_server(() => { expect Library().winner(hers, his) == winner })
}

test "a dismissed reviewer's grades don't count at closing" with scenarios {
  (dismissed, winner) = each(("rae", "bo"), ("sam", "ann"))
  with_server(() => {
    expect Library().winner([10, 5, 5], [1, 6, 6], dismissed) == winner
  })
}

test "a tie goes to the earlier proposal, and a later round gets only what's left" with scenarios {
  with_server(() => {
    var library = Library()
    (ann, bo) = (library.researcher("ann"), library.researcher("bo"))
    (first, second) = (library.propose(bo, one(1100, 0)), library.propose(ann, one(1100, 0)))
    library.review_and_close([(second, 5), (first, 5)])
    expect bo.get("{first}/result").int_at("granted") == 1

    library = library.next_round()
    again = library.propose(ann, one(1100, 9))
    library.review_and_close([(again, 10)])
    expect ann.get("{again}/result").text_at("samples.0.reason") == "archive_reserve"
  })
}

test "proposing again loses a place in a tie, and a dismissed researcher is still served"
    with scenarios {
  with_server(() => {
    library = Library(whole_core)
    (ann, bo) = (library.enter("ann", contested), library.enter("bo", contested))
    expect ann.author.delete(ann.path).status() == 204
    again = library.propose(ann.author, contested)
    expect library.curator.delete("/researchers/bo").status() == 204
    library.review_and_close([(again, 5), (bo.path, 5)])
    expect bo.standings() == "1400 pending"
    expect ann.author.get("{again}/result").text_at("samples.0.reason") == "no_room"
  })
}

test "every earlier round on a core counts, and none on another core does" with scenarios {
  with_server(() => {
    var libraries = [Library(), Library()]
    ann = libraries[0].researcher("ann")

    // Each core has 20 mm to give. These are the core, the width that's asked for and what's left.
    for (at, width_mm, status, left) in [
      (0, 7, "as_requested", 13),
      (1, 20, "as_requested", 0),
      (0, 8, "as_requested", 5),
      (0, 6, "refused", 5),
      (0, 5, "as_requested", 0),
      (0, 1, "refused", 0),
    ] {
      edit library = libraries[at]
      proposal = library.propose(ann, Series { ..one(1100, 0), width_mm })
      library.review_and_close([(proposal, 5)])
      expect ann.get("{proposal}/result").text_at("samples.0.status") == status
      expect ann.get("/cores/{library.core}/available").int_at("stretches.1.width_mm") == left
      library = library.next_round()
    }
  })
}

test "a crack that's found during review is avoided" with scenarios {
  with_server(() => {
    library = Library()
    ann = library.researcher("ann")
    proposal = library.propose(ann, one(1504, 6))
    library.review([(proposal, 5)])
    library.resurvey(Core { ..cracked_core, missing: [Gap { top_mm: 1500, bottom_mm: 1510 }] })
    expect library.close().status() == 200
    expect ann.get("{proposal}/result").int_at("samples.0.shift_mm") == 6
  })
}

test "when two requests close a round at once, only one does" with scenarios {
  with_server(() => {
    library = Library()
    (ann, bo) = library.rivals()
    library.review([(ann.path, 9), (bo.path, 4)])
    statuses = simulate(only: [], () => tasks.map_index(2, _ => library.close().status()))
    expect statuses.sorted() == [200, 409]
    expect summary(library.cutting_list(), "cuts", ["researcher"]) == ["ann"]
  })
}

test "a change that races with closing either counts or is refused" with scenarios {
  interruption = each(Interruption.all)
  with_server(() => {
    library = Library()
    (ann, bo) = library.rivals()
    library.review([(ann.path, 9), (bo.path, 4)])
    replies = simulate(only: [], () => tasks.map_index(2, task => {
      if task == 0 { return library.close() }
      match interruption {
        :withdrawal => ann.author.delete(ann.path)
        :regrading => grade(library.curator, ann.path, 1)
      }
    }))

    if replies[0].status() != 200 {
      expect replies[0].text_at("error") == "round_changed" and library.close().status() == 200
    }

    has_counted = replies[1].status() == 204
    expect has_counted or replies[1].text_at("error") == "round_closed"
    expect summary(library.cutting_list(), "cuts", ["researcher"])
      == [if has_counted { "bo" } else { "ann" }]
  })
}

test "a reviewer who's appointed during a closing either holds it up or is refused" with scenarios {
  with_server(() => {
    library = Library()
    (ann, bo) = library.rivals()
    library.review([(ann.path, 9), (bo.path, 4)])
    _ = sign_up("rae")
    replies = simulate(only: [], () => tasks.map_index(2, task => {
      outcome(if task == 0 { library.close() } else { library.appoint("rae") })
    }))

    expect replies == ["200", "round_closed"] or replies == ["still_grading", "204"]
  })
}

test "whatever fails, a round closes once, and an acknowledged closing is kept" with scenarios {
  set_time_limit(5m)
  with_server(() => {
    library = Library()
    (ann, bo) = library.rivals()
    library.review([(ann.path, 9), (bo.path, 4)])
    curator = library.curator.with_header("idempotency-key", "closing")
    reply = simulate(() => curator.post("{library.round}/close", ""))

    is_closed = ann.author.get(library.round).text_at("stage") == "closed"
    if reply.end is :status(200) { expect is_closed }
    expect ann.result().status() == if is_closed { 200 } else { 409 }

    expect curator.post("{library.round}/close", "").status() == 200
    expect summary(library.cutting_list(), "cuts", ["top_mm", "researcher"]) == ["1400 ann"]
    expect library.available_at(1400) == 0
  })
}
