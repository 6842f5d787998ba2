// Sawing and cancelling cuts.
import server/scenarios { kill, start }
import /src/main { with_server }
import /src/rock { Cut }
import /src/series { Series }
import ./helpers {
  alone, closed_rivals, core_with, Library, NamedCut, new_crack, one, squeezed, standings, summary,
  three,
}

test "only a curator changes cuts, and only those that a closed round granted" with scenarios {
  action = each("saw", "cancel", "restore")
  with_server(() => {
    var library = Library()
    hers = library.enter("ann", three(minimum: 2))
    expect hers.send(action, [1]) == "round_open"
    library.review([(hers.path, 5)])
    expect hers.send(action, [1]) == "round_in_review"
    expect hers.send(action, []) == "round_in_review"
    expect library.close().status() == 200
    expect hers.author.post("{library.round}/cuts/{action}", "").status() == 403
    expect library.curator.post("/rounds/nowhere/cuts/{action}", "").status() == 404

    // The crack refused her second sample, and the next round didn't grant her first.
    expect hers.send(action, [2]) == "404"
    library = library.next_round()
    library.start_review()
    expect library.close().status() == 200
    expect library.send(action, [hers.at(1, 1400)]) == "404"
  })
}

test "a request gets the first error that any of its cuts has, and changes none" with scenarios {
  action = each("saw", "cancel")
  with_server(() => {
    ann = alone(three(minimum: 1))
    expect ann.send("saw", [3]) == "204"
    (good, moved, sawn) = (ann.at(1, 1400), ann.at(2, 1501), ann.at(3, 1600))
    many = List.filled_by(1_001, at => ann.at(at + 1, 1400))
    refusals: List<(List<NamedCut>, Str)> = [
      ([], "400"),
      ([good, good], "400"),
      ([ann.at(4, 1700), good, ann.at(1, 1401)], "400"),
      (many, "400"),
      (many[..1_000], "404"),
      ([good, ann.at(4, 1700)], "404"),
      ([moved, sawn, ann.at(0, 1300)], "404"),
      ([good, ann.at(Int.min_value(), 1400)], "404"),
      ([good, NamedCut { ..good, proposal: "x".repeat(10_000) }], "404"),
      ([good, sawn], "not_pending"),
      ([moved, sawn], "not_pending"),
      ([good, moved], "cut_moved"),
      ([ann.at(1, -1)], "cut_moved"),
    ]

    for (named, expected) in refusals {
      expect ann.library.send(action, named) == expected
      expect ann.standings() == "1400 pending, 1500 pending, 1600 sawn"
    }
  })
}

test "a request that names two series changes both or neither" with scenarios {
  with_server(() => {
    (ann, bo) = closed_rivals(three(minimum: 3), three(minimum: 2, width_mm: 10))
    library = ann.library
    expect library.send("cancel", [bo.at(1, 1400), ann.at(1, 1400)]) == "below_minimum"
    library.resurvey(core_with([new_crack]))
    expect library.send("saw", [bo.at(1, 1400), ann.at(1, 1400)]) == "cut_in_conflict"
    expect summary(library.cutting_list(), "cuts", ["state"]) == List.filled<Text>(6, "pending")

    hers = [ann.at(1, 1400), ann.at(2, 1500), ann.at(3, 1600)]
    expect library.send("cancel", hers + [bo.at(2, 1500)]) == "204"
    expect bo.standings() == "1400 pending, 1500 cancelled, 1600 pending"
  })
}

test "a sawn cut is never marked, and counts toward its minimum" with scenarios {
  with_server(() => {
    ann = alone(three(minimum: 3, tolerance_mm: 5))
    expect ann.send("saw", [1, 2]) == "204"
    ann.library.resurvey(core_with([new_crack]))
    expect ann.standings() == "1400 sawn, 1500 sawn, 1600 pending"
    kill()
    start([])
    expect ann.standings() == "1400 sawn, 1500 sawn, 1600 pending"
    expect ann.library.relocate() == 0
    expect ann.send("saw", [2]) == "not_pending" and ann.send("cancel", [2]) == "not_pending"
    expect ann.library.available_at(1400) == 10
  })
}

test "a cut with any conflict can't be sawn" with scenarios {
  with_server(() => {
    ann = alone(three(minimum: 2))
    ann.library.resurvey(
      core_with([new_crack], [Cut { top_mm: 1600, bottom_mm: 1610, width_mm: 15 }])
    )
    for sample in 1..=3 { expect ann.send("saw", [sample]) == "cut_in_conflict" }

    ann.library.resurvey(core_with([new_crack]))
    expect ann.send("saw", [1, 2]) == "cut_in_conflict"
    expect ann.library.send("saw", [ann.at(2, 1500), ann.at(3, 1601)]) == "cut_moved"
    expect ann.standings() == "1400 pending, 1500 pending missing_rock, 1600 pending"
    expect ann.send("saw", [3, 1]) == "204"
  })
}

test "a cancelled cut leaves the list, and its rock goes to the next round" with scenarios {
  with_server(() => {
    ann = alone(three(minimum: 2))
    next = ann.library.next_round()
    bo = next.enter("bo", Series { ..one(1400, 0), width_mm: 30 })
    next.review([(bo.path, 5)])
    expect next.available_at(1400) == 10

    expect ann.send("cancel", [1]) == "204"
    expect summary(ann.library.cutting_list(), "cuts", ["sample"]) == ["2", "3"]
    expect ann.result().int_at("granted") == 2
    expect ann.result().json_at("samples.0")
      == `{"sample":1,"requested_top_mm":1400,"status":"as_requested","top_mm":1400,"shift_mm":0,`
        + `"state":"cancelled"}`
    expect next.available_at(1400) == 30
    expect ann.send("cancel", [2]) == "below_minimum"
    expect ann.send("cancel", [1]) == "not_pending" and ann.send("saw", [1]) == "not_pending"

    expect next.close().status() == 200
    expect standings(bo.result(), "samples") == "1400 pending"
    expect ann.standings() == "1400 cancelled, 1500 pending, 1600 pending"
  })
}

test "a series that's left short is cancelled whole, and keeps what was sawn" with scenarios {
  with_server(() => {
    ann = alone(three(minimum: 3))
    expect ann.send("saw", [1]) == "204"
    ann.library.resurvey(core_with([new_crack]))
    expect ann.standings() == "1400 sawn, 1500 pending missing_rock, 1600 pending below_minimum"
    expect ann.send("cancel", [2]) == "below_minimum"
    expect ann.library.send("cancel", [ann.at(2, 1501)]) == "cut_moved"
    expect ann.send("cancel", [2, 3]) == "204"
    expect ann.standings() == "1400 sawn, 1500 cancelled, 1600 cancelled"
    expect ann.result().int_at("granted") == 1
    expect ann.library.available_at(1400) == 10 and ann.library.available_at(1600) == 30
  })
}

test "a cancelled cut doesn't count toward the minimum" with scenarios {
  with_server(() => {
    ann = alone(three(minimum: 2))
    expect ann.send("cancel", [1]) == "204"
    ann.library.resurvey(core_with([new_crack]))
    expect ann.standings()
      == "1400 cancelled, 1500 pending missing_rock, 1600 pending below_minimum"
  })
}

test "cancelling one cut clears another's conflict" with scenarios {
  with_server(() => {
    (ann, bo) = squeezed()
    expect bo.library.send("cancel", [bo.at(1, 1500)]) == "204"
    expect ann.standings() == "1500 pending"
    expect standings(bo.result(), "samples") == "1500 cancelled"
  })
}
