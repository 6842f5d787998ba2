// These tests run the real server on a simulated network, disk and clock.
import tasks
import server/rules
import server/scenarios {
  fill_in_path, kill, power_loss, run_command, served_routes, start, start_command,
}
import ./rock { Gap }
import ./scenes/helpers {
  alone, closed_rivals, core_with, cuts_body, Library, log_in, new_crack, one, outcome, register,
  sign_up, squeezed, standings, summary, three, try_account, whole_core,
}
import ./series { Series }

pub fn with_server(scene: fn()) {
  scenarios.run(main, settings: ["CURATOR_NAME=keeper", "CURATOR_PASSWORD=keeper password"], scene)
}

test "only a curator relocates, and only in a closed round" with scenarios {
  with_server(() => {
    library = Library()
    (curator, path) = (library.curator, "{library.round}/cuts/relocate")
    expect outcome(curator.post(path, "")) == "round_open"
    (ann, bo) = library.rivals()
    library.review([(ann.path, 9), (bo.path, 4)])
    expect outcome(curator.post(path, "")) == "round_in_review"
    expect library.close().status() == 200
    expect ann.author.post(path, "").status() == 403
    expect curator.post("/rounds/nowhere/cuts/relocate", "").status() == 404
    expect curator.post(path, "").body == `{"moved":0}`
  })
}

test "a spoiled cut moves to the nearest free spot, and is sawn there" with scenarios {
  with_server(() => {
    ann = alone(three(minimum: 3, tolerance_mm: 5))
    library = ann.library
    library.resurvey(core_with([new_crack]))
    expect ann.send("saw", [1]) == "cut_in_conflict"
    expect library.relocate() == 1
    kill()
    start([])

    expect ann.standings() == "1400 pending, 1495 pending, 1600 pending"
    expect ann.result().json_at("samples.1")
      == `{"sample":2,"requested_top_mm":1500,"status":"moved","top_mm":1495,"shift_mm":-5,`
        + `"original_top_mm":1500,"state":"pending"}`
    list = library.cutting_list()
    expect list.int_at("cuts.1.original_top_mm") == 1500 and list.body.count("original") == 1
    expect library.available_at(1495) == 10 and library.available_at(1506) == 30
    expect ann.send("saw", [2]) == "cut_moved"
    expect library.send("saw", [ann.at(2, 1495)]) == "204"
    expect ann.result().int_at("samples.1.original_top_mm") == 1500
  })
}

test "a cut that moves again remembers closing's depth, until it's back there" with scenarios {
  with_server(() => {
    ann = alone(three(minimum: 3, tolerance_mm: 20))
    for (crack, top_mm) in [(1505, 1495), (1502, 1503), (1510, 1500)] {
      ann.library.resurvey(core_with([Gap { top_mm: crack, bottom_mm: crack + 1 }]))
      expect ann.library.relocate() == 1
      expect ann.standings() == "1400 pending, {top_mm} pending, 1600 pending"
      for reply in [ann.result(), ann.library.cutting_list()] {
        expect reply.body.count("original") == reply.body.count(`"original_top_mm":1500`)
        expect reply.body.contains("original") == (top_mm != 1500)
      }

      // A sound cut stays where it is, even if it could be nearer.
      ann.library.resurvey(whole_core)
      expect ann.library.relocate() == 0
    }

    expect ann.result().text_at("samples.1.status") == "as_requested"
  })
}

test "a series' cuts move only if it then reaches its minimum" with scenarios {
  (minimum, moved, expected): (Int, Int, Str) = each(
    (3, 0, "1400 pending below_minimum, 1500 pending missing_rock, 1600 pending missing_rock"),
    (2, 1, "1400 pending, 1495 pending, 1600 pending missing_rock"),
  )

  with_server(() => {
    ann = alone(three(minimum, tolerance_mm: 5))
    ann.library.resurvey(core_with([new_crack, Gap { top_mm: 1590, bottom_mm: 1620 }]))
    expect ann.library.relocate() == moved and ann.standings() == expected
  })
}

test "neighbors that are spoiled together move together" with scenarios {
  with_server(() => {
    ann = alone(Series { ..one(1400, 50), count: 2, minimum: 2 })
    ann.library.resurvey(core_with([Gap { top_mm: 1350, bottom_mm: 1415 }]))
    expect ann.library.relocate() == 2 and ann.standings() == "1415 pending, 1425 pending"
    expect summary(ann.result(), "samples", ["original_top_mm"]) == ["1400", "1410"]
    expect ann.library.relocate() == 0
  })
}

test "as many neighbors move as have room, if that's enough for their minimum" with scenarios {
  (minimum, moved, expected): (Int, Int, Str) = each(
    (2, 2, "1400 pending missing_rock, 1425 pending, 1435 pending"),
    (3, 0, "1400 pending missing_rock, 1410 pending missing_rock, 1420 pending missing_rock"),
  )

  with_server(() => {
    ann = alone(Series { ..one(1400, 50), count: 3, minimum })
    gaps = [Gap { top_mm: 1350, bottom_mm: 1425 }, Gap { top_mm: 1445, bottom_mm: 1500 }]
    ann.library.resurvey(core_with(gaps))
    expect ann.library.relocate() == moved and ann.standings() == expected
  })
}

test "a cut passes over its nearest spot if that would leave none for the next" with scenarios {
  with_server(() => {
    ann = alone(Series { ..one(1400, 30), spacing_mm: 20, count: 2, minimum: 2 })
    gaps = [Gap { top_mm: 1390, bottom_mm: 1402 }, Gap { top_mm: 1415, bottom_mm: 1470 }]
    ann.library.resurvey(core_with(gaps))
    expect ann.library.relocate() == 2 and ann.standings() == "1380 pending, 1405 pending"
  })
}

test "the better grade is relocated first" with scenarios {
  with_server(() => {
    (ann, bo) = closed_rivals(one(1500, 10), one(1520, 10))
    gaps = [Gap { top_mm: 1495, bottom_mm: 1510 }, Gap { top_mm: 1520, bottom_mm: 1535 }]
    ann.library.resurvey(core_with(gaps))
    expect ann.library.relocate() == 1
    expect standings(ann.result(), "samples") == "1510 pending"
    expect standings(bo.result(), "samples") == "1520 pending missing_rock"
  })
}

test "relocating one cut clears another's conflict" with scenarios {
  with_server(() => {
    (ann, bo) = squeezed()
    expect ann.library.relocate() == 1
    expect standings(bo.result(), "samples") == "1490 pending"
    expect standings(ann.library.cutting_list(), "cuts") == "1490 pending, 1500 pending"
  })
}

test "a cut moves around a later round's cuts, and a later closing goes around it" with scenarios {
  is_closed_first = each(false, true)
  with_server(() => {
    ann = alone(three(minimum: 3, tolerance_mm: 10))
    next = ann.library.next_round()
    bo = next.enter("bo", one(1490, 10))
    next.review([(bo.path, 10)])
    ann.library.resurvey(core_with([new_crack]))
    if is_closed_first { expect next.close().status() == 200 }
    expect ann.library.relocate() == 1
    if not is_closed_first { expect next.close().status() == 200 }

    tops = (ann.result().int_at("samples.1.top_mm"), bo.result().int_at("samples.0.top_mm"))
    expect tops == if is_closed_first { (1506, 1490) } else { (1495, 1485) }
  })
}

test "when a cut is sawn and cancelled at once, only one of them happens" with scenarios {
  with_server(() => {
    ann = alone(three(minimum: 1))
    actions = ["saw", "cancel"]
    replies = simulate(only: [], () => tasks.map_index(2, task => ann.send(actions[task], [1])))
    expect replies.sorted() == ["204", "not_pending"]
    (state, width) = if replies[0] == "204" { ("sawn", 10) } else { ("cancelled", 30) }
    expect ann.standings() == "1400 {state}, 1500 pending, 1600 pending"
    expect ann.library.available_at(1400) == width
  })
}

test "two cancellations at once can't leave a series short between them" with scenarios {
  with_server(() => {
    ann = alone(three(minimum: 2))
    replies = simulate(only: [], () => tasks.map_index(2, task => ann.send("cancel", [task + 1])))
    expect replies.sorted() == ["204", "below_minimum"] and ann.result().int_at("granted") == 2
  })
}

test "relocations that race with each other and a cancellation are all answered" with scenarios {
  set_time_limit(120s)
  with_server(() => {
    ann = alone(three(minimum: 2, tolerance_mm: 5))
    ann.library.resurvey(core_with([new_crack]))
    replies = simulate(only: [], () => tasks.map_index(3, task => {
      if task == 0 { ann.send("cancel", [2]) } else { "{ann.library.relocate()}" }
    }))

    (moved, second, width): (List<Text>, Str, Int) = if replies[0] == "204" {
      (["0", "0"], "1500 cancelled", 30)
    } else {
      expect replies[0] == "cut_moved"
      (["0", "1"], "1495 pending", 10)
    }

    expect replies[1..].sorted() == moved
    expect ann.standings() == "1400 pending, {second}, 1600 pending"
    expect ann.library.available_at(1495) == width
  })
}

test "a relocation and the next round's closing never take the same rock" with scenarios {
  set_time_limit(120s)
  with_server(() => {
    ann = alone(three(minimum: 3, tolerance_mm: 5))
    next = ann.library.next_round()
    next.review([(next.enter("bo", one(1490, 0)).path, 5)])
    ann.library.resurvey(core_with([new_crack]))
    replies = simulate(only: [], () => tasks.map_index(2, task => {
      if task == 0 { outcome(next.close()) } else { "{ann.library.relocate()}" }
    }))

    if replies[0] != "200" {
      expect replies[0] == "round_changed" and next.close().status() == 200
    }

    his = standings(next.cutting_list(), "cuts")
    expect (replies[1] == "1" and his == "") or (replies[1] == "0" and his == "1490 pending")
    expect ann.result().int_at("samples.1.top_mm") == if his == "" { 1495 } else { 1500 }
  })
}

test "of two restorations at once, only one gets the width that's left" with scenarios {
  with_server(() => {
    (ann, bo) = squeezed()
    both = [ann.at(1, 1500), bo.at(1, 1500)]
    expect ann.library.send("cancel", both) == "204"
    replies = simulate(only: [], () => tasks.map_index(2, task => ann.library.send("restore", [
      both[task],
    ])))
    expect replies.sorted() == ["204", "cut_in_conflict"]
    expect standings(ann.library.cutting_list(), "cuts") == "1500 pending"
    expect ann.library.available_at(1500) == if replies[0] == "204" { 5 } else { 15 }
  })
}

test "a restoration and the next round's closing never take the same rock" with scenarios {
  set_time_limit(120s)
  with_server(() => {
    ann = alone(three(minimum: 2))
    expect ann.send("cancel", [1]) == "204"
    next = ann.library.next_round()
    next.review([(next.enter("bo", one(1400, 0)).path, 5)])
    replies = simulate(only: [], () => tasks.map_index(2, task => {
      if task == 0 { outcome(next.close()) } else { ann.send("restore", [1]) }
    }))

    if replies[0] != "200" {
      expect replies[0] == "round_changed" and next.close().status() == 200
    }

    (hers, his): (Str, Str) = if replies[1] == "204" {
      ("pending", "")
    } else {
      expect replies[1] == "cut_in_conflict"
      ("cancelled", "1400 pending")
    }

    expect ann.standings() == "1400 {hers}, 1500 pending, 1600 pending"
    expect standings(next.cutting_list(), "cuts") == his and next.available_at(1400) == 10
  })
}

test "a restoration and a relocation never take the same rock" with scenarios {
  set_time_limit(120s)
  with_server(() => {
    (ann, bo) = closed_rivals(one(1500, 5), one(1490, 0))
    library = ann.library
    expect library.send("cancel", [bo.at(1, 1490)]) == "204"
    library.resurvey(core_with([new_crack]))
    replies = simulate(only: [], () => tasks.map_index(2, task => {
      if task == 0 { library.send("restore", [bo.at(1, 1490)]) } else { "{library.relocate()}" }
    }))

    listed = standings(library.cutting_list(), "cuts")
    if replies[0] == "204" {
      expect replies[1] == "0" and listed == "1490 pending, 1500 pending missing_rock"
    } else {
      expect replies == ["cut_in_conflict", "1"] and listed == "1495 pending"
    }
  })
}

test "whatever fails, a cut and its rock change together, and an acknowledged change is kept"
    with scenarios {
  set_time_limit(5m)

  // The widths are those that are available at 1400, 1495 and 1600.
  (action, later, later_widths): (Str, Str, List<Int>) = each(
    ("saw", "1400 sawn, 1500 pending missing_rock, 1600 sawn", [10, 30, 10]),
    ("cancel", "1400 cancelled, 1500 pending missing_rock, 1600 cancelled", [30, 30, 30]),
    ("restore", "1400 pending, 1500 pending missing_rock, 1600 pending", [10, 30, 10]),
    ("relocate", "1400 pending, 1495 pending, 1600 pending", [10, 10, 10]),
  )

  with_server(() => {
    ann = alone(three(minimum: 1, tolerance_mm: 5))
    library = ann.library
    library.resurvey(core_with([new_crack]))
    if action == "restore" { expect ann.send("cancel", [1, 3]) == "204" }
    earlier = ann.standings()
    earlier_widths: List<Int> = if action == "restore" { [30, 30, 30] } else { [10, 30, 10] }

    path = "{library.round}/cuts/{action}"
    body = if action == "relocate" { "" } else { cuts_body(ann.named([1, 3])) }
    curator = library.curator.with_header("idempotency-key", action)
    reply = simulate(() => curator.post(path, body))

    is_done = ann.standings() == later
    expect is_done or (ann.standings() == earlier and reply.end is not :status(200..=204))
    expect [1400, 1495, 1600].map(depth => library.available_at(depth))
      == if is_done { later_widths } else { earlier_widths }

    again = curator.post(path, body)
    expect if action == "relocate" { again.int_at("moved") == 1 } else { again.status() == 204 }
    expect ann.standings() == later
  })
}

const second_curator: List<Text> = ["CURATOR_NAME=second", "CURATOR_PASSWORD=second password"]

test "a curator who's locked out stays out, and what they did stands" with scenarios {
  with_server(() => {
    library = alone(three(minimum: 3)).library
    list = library.cutting_list().body
    starts: List<List<Text>> = [
      second_curator + ["LOCK_OUT=Keeper"],
      [],
      ["CURATOR_NAME=keeper", "CURATOR_PASSWORD=keeper password", "LOCK_OUT="],
    ]

    for changed in starts {
      power_loss()
      start(changed)
      expect library.cutting_list().status() == 401
      expect try_account("/login", "keeper").text_at("error") == "shut_out"
      expect outcome(try_account("/join", "keeper")) == "taken"
      expect log_in("second").get("{library.round}/cutting-list").body == list
    }
  })
}

test "the server doesn't start if nobody has the name that's to be locked out" with scenarios {
  with_server(() => {
    curator = log_in("keeper")
    kill()
    refused = start_command("LOCK_OUT=nobody")
    expect refused.wait_for_exit(1m) == 2 and refused.stderr().contains("LOCK_OUT")
    start([])
    expect register(curator).status() == 201
  })
}

test "whatever its role, an account that's locked out gets nothing from any route" with scenarios {
  name = each("keeper", "ann", "rae", "zed")
  with_server(() => {
    var library = Library()
    (ann, bo) = library.rivals()
    library.review_by_panel([(ann.path, [9, 7, 7]), (bo.path, [1, 8, 8])])
    _ = sign_up("zed")
    sessions = [log_in(name), log_in(name)]
    start(second_curator + ["LOCK_OUT={name}"])
    library.curator = log_in("second")

    ids = [library.round, bo.path].map(path => library.curator.get(path).text_at("id"))
    for (method, pattern) in served_routes() {
      if pattern is "/join" | "/login" | "/healthz" { continue }
      for path in fill_in_path(pattern, ids + [library.core, name]) {
        for session in sessions { expect session.call(method, path, "").status() == 401 }
      }
    }

    // Nothing that a curator does lets them back in.
    _ = (library.curator.put("/researchers/{name}", ""), library.appoint(name))
    _ = library.curator.delete("/researchers/{name}")
    expect try_account("/login", name).text_at("error") == "shut_out"
    expect sessions[0].get("/cores").status() == 401

    // Ann wins only if her proposal and Rae's grades still stand.
    if name is "keeper" | "zed" { library.dismiss(name) }
    expect library.close().status() == 200
    expect summary(library.cutting_list(), "cuts", ["researcher"]) == ["ann"]
  })
}

// Adds an account as signing up used to.
fn older_server(_: Str) -> u8 {
  {
    with saved_state.Store = database.open() {
      password = members.hash_password("ann@x.org password", database)
      database.change(rules.no_caller(), (_, tx) => {
        _ = members.add_account(edit tx, "ann@x.org", password, database)
      })
    }
  } catch _ {
    return 1
  }

  0
}

test "an older account with an @ in its name can log in, until it's locked out" with scenarios {
  scenarios.run(main, other_programs: older_server, () => {
    kill()
    expect run_command("", program: "older").exit_code == 0
    start([])
    ann = log_in("ann@x.org")
    expect ann.get("/cores").status() == 200
    start(["LOCK_OUT=Ann@x.org"])
    expect ann.get("/cores").status() == 401
  })
}
