// Searches of every route for a way to break a rule, or to learn what's sealed.
import json
import server/access_test { Customer }
import server/request_search
import server/scenarios { anonymous, TestClient }
import server/two_worlds
import /src/main { with_server }
import /src/rock { Core, Gap }
import /src/series { Series }
import /src/state { Stage }
import ./helpers {
  core_with, cracked_core, Entrant, grade, Library, log_in, one, partly_graded, proposal_body,
  register, revise, sign_up,
}

// One researcher, who has a proposal in a round at each stage. The next two tests find each route
// by themselves.
fn set_up_customer(name: Str) -> Customer {
  curator = log_in("keeper")
  author = sign_up(name)
  expect curator.put("/researchers/{name}", "").status() == 204
  for stage in Stage.all {
    library = Library()
    series = Series { ..one(1100, 5), spacing_mm: 100, count: 3 }
    reply = author.post("{library.round}/proposals", proposal_body(series, "{name}'s pollen"))
    proposal = "{library.round}/proposals/{reply.text_at("id")}"
    if stage != :open { library.review([(proposal, 5)]) }
    if stage == :closed {
      expect library.close().status() == 200 and author.get("{proposal}/result").status() == 200
      grant = Entrant { library, author, path: proposal }
      expect library.send("saw", [grant.at(1, 1100)]) == "204"
      expect library.send("cancel", [grant.at(2, 1200), grant.at(3, 1300)]) == "204"
      expect library.send("restore", [grant.at(3, 1300)]) == "204"
      library.resurvey(core_with([Gap { top_mm: 1300, bottom_mm: 1301 }]))
      expect library.relocate() == 1
    }
  }

  missing = [Gap { top_mm: 1600, bottom_mm: 1601 }] + cracked_core.missing
  two_cracks = json.encode(Core { ..cracked_core, missing })
  expect revise(curator, register(curator).text_at("id"), 1, two_cracks).status() == 200

  spare = log_in(name)
  Customer {
    people: [author],
    staff: [curator],
    staff_only: [
      "POST PUT /cores/*",
      "POST /rounds",
      "/researchers/*",
      "/rounds/:id/review",
      "/rounds/:id/close",
      "/rounds/:id/cutting-list",
      "/rounds/:id/cuts/*",
      "/rounds/:round/reviewers/*",
      "/rounds/:round/proposals/:id/grade",
    ],
    leavers: [(spare, spare.new_request("POST", "/logout", ""))],
  }
}

// Tries to change a proposal's first cut, as if it lay at 1100.
fn Library.try_cuts(self, client: TestClient, proposal: Str) -> List<Text> {
  grant = Entrant { library: self, author: client, path: proposal }
  ["saw", "cancel", "restore", "relocate"].map(action => {
    Library { ..self, curator: client }.send(action, [grant.at(1, 1100)])
  })
}

test "each route keeps researchers apart" with scenarios {
  set_time_limit(5m)

  // Cores and rounds are everyone's.
  access_test.run(with_server, set_up_customer, [
    :shared("GET /cores/*"),
    :shared("GET /rounds"),
    :shared("GET /rounds/:id"),
    :shared_input("GET /rounds/:round/proposals", "round"),
    :shared_input("POST /rounds/:round/proposals", "round"),
  ])
}

test "no sequence of requests breaks a rule" (seed: request_search.Seed) with scenarios {
  set_time_limit(120s)
  request_search.run(with_server, seed, set_up_customer)
}

test "until review, neither a rival nor the curator can tell what Ann asked for" with scenarios {
  set_time_limit(5m)

  // A closing is meant to tell, and an open round can't be closed.
  two_worlds.run(with_server, except: ["POST /rounds/:id/close"], worlds => {
    library = Library()
    (ann, bo) = (library.researcher("ann"), library.researcher("bo"))
    _ = library.propose(bo, one(1100, 0))
    reply = worlds.secretly_either(
      owner: ann,
      outsiders: [bo, library.curator, anonymous()],
      () => library.submit(ann, one(1100, 0)),
      () => library.submit(ann, one(1700, 9)),
    )

    hers = "{library.round}/proposals/{reply.text_at("id")}"
    for outsider in [bo, library.curator, anonymous()] { _ = library.try_cuts(outsider, hers) }
  })
}

test "a rival can't tell what Ann asked for in review, or once it's been refused" with scenarios {
  set_time_limit(5m)
  stage = each(Stage.reviewing, :closed)
  two_worlds.run(with_server, worlds => {
    library = Library()
    (ann, bo) = (library.researcher("ann"), library.researcher("bo"))
    his = library.propose(bo, one(1100, 0))

    // She loses either to Bo or to the crack, since what's granted shows in the width that's left.
    reply = worlds.secretly_either(
      owner: ann,
      outsiders: [bo, anonymous()],
      () => library.submit(ann, one(1100, 0)),
      () => ann.post("{library.round}/proposals", proposal_body(one(1498, 2), "Ash")),
    )

    hers = "{library.round}/proposals/{reply.text_at("id")}"
    library.review([(his, 9), (hers, 4)])
    if stage == :closed { expect library.close().status() == 200 }
    expect bo.delete(hers).status() == 404 and anonymous().delete(hers).status() == 401
  })
}

test "neither the author nor another reviewer can tell what grade Rae gave" with scenarios {
  set_time_limit(5m)
  two_worlds.run(with_server, worlds => {
    library = Library()
    ann = library.researcher("ann")
    proposal = library.propose(ann, one(1100, 0))
    library.start_review()
    (rae, sam) = (library.reviewer("rae"), library.reviewer("sam"))
    expect grade(sam, proposal, 5).status() == 204
    _ = worlds.secretly_either(
      owner: rae,
      outsiders: [ann, sam, anonymous()],
      () => grade(rae, proposal, 2),
      () => grade(rae, proposal, 9),
    )
  })
}

test "once a round has closed, no route treats Rae differently for having reviewed it"
    with scenarios {
  set_time_limit(5m)
  two_worlds.run(with_server, worlds => {
    library = Library()
    (ann, rae) = (library.researcher("ann"), library.researcher("rae"))
    proposal = library.propose(ann, one(1100, 0))
    library.review([(proposal, 5)])
    _ = worlds.secretly(owner: library.curator, outsiders: [rae], () => library.appoint("rae"))
    expect library.close(partly_graded).status() == 200
    expect grade(rae, proposal, 5).status() == 403
    expect rae.delete("{library.round}/reviewers/rae").status() == 403
    expect library.try_cuts(rae, proposal).all(refusal => refusal == "403")
  })
}
