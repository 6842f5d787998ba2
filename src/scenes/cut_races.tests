// Changes to cuts that race with each other or with a closing, or that meet a fault.
import tasks
import server/scenarios
import /src/main { with_server }
import ./helpers {
  alone, closed_rivals, core_with, cuts_body, new_crack, one, outcome, squeezed, standings, three,
}

test "when a cut is sawn and cancelled at once, only one of them happens" with scenarios {
  with_server(() => {
    ann = alone(three(minimum: 1))
    actions = ["saw", "cancel"]
    replies = simulate(only: [], () => tasks.map_index(2, task => ann.send(actions[task], [1])))
    expect replies.sorted() == ["204", "not_pending"]
    (state, width) = if replies[0] == "204" { ("sawn", 10) } else { ("cancelled", 30) }
    expect ann.standings() == "1400 {state}, 1500 pending, 1600 pending"
    expect ann.library.available_at(1400) == width
  })
}

test "two cancellations at once can't leave a series short between them" with scenarios {
  with_server(() => {
    ann = alone(three(minimum: 2))
    replies = simulate(only: [], () => tasks.map_index(2, task => ann.send("cancel", [task + 1])))
    expect replies.sorted() == ["204", "below_minimum"] and ann.result().int_at("granted") == 2
  })
}

test "relocations that race with each other and a cancellation are all answered" with scenarios {
  set_time_limit(120s)
  with_server(() => {
    ann = alone(three(minimum: 2, tolerance_mm: 5))
    ann.library.resurvey(core_with([new_crack]))
    replies = simulate(only: [], () => tasks.map_index(3, task => {
      if task == 0 { ann.send("cancel", [2]) } else { "{ann.library.relocate()}" }
    }))

    (moved, second, width): (List<Text>, Str, Int) = if replies[0] == "204" {
      (["0", "0"], "1500 cancelled", 30)
    } else {
      expect replies[0] == "cut_moved"
      (["0", "1"], "1495 pending", 10)
    }

    expect replies[1..].sorted() == moved
    expect ann.standings() == "1400 pending, {second}, 1600 pending"
    expect ann.library.available_at(1495) == width
  })
}

test "a relocation and the next round's closing never take the same rock" with scenarios {
  set_time_limit(120s)
  with_server(() => {
    ann = alone(three(minimum: 3, tolerance_mm: 5))
    next = ann.library.next_round()
    next.review([(next.enter("bo", one(1490, 0)).path, 5)])
    ann.library.resurvey(core_with([new_crack]))
    replies = simulate(only: [], () => tasks.map_index(2, task => {
      if task == 0 { outcome(next.close()) } else { "{ann.library.relocate()}" }
    }))

    if replies[0] != "200" {
      expect replies[0] == "round_changed" and next.close().status() == 200
    }

    his = standings(next.cutting_list(), "cuts")
    expect (replies[1] == "1" and his == "") or (replies[1] == "0" and his == "1490 pending")
    expect ann.result().int_at("samples.1.top_mm") == if his == "" { 1495 } else { 1500 }
  })
}

test "of two restorations at once, only one gets the width that's left" with scenarios {
  with_server(() => {
    (ann, bo) = squeezed()
    both = [ann.at(1, 1500), bo.at(1, 1500)]
    expect ann.library.send("cancel", both) == "204"
    replies = simulate(only: [], () => tasks.map_index(2, task => ann.library.send("restore", [
      both[task],
    ])))
    expect replies.sorted() == ["204", "cut_in_conflict"]
    expect standings(ann.library.cutting_list(), "cuts") == "1500 pending"
    expect ann.library.available_at(1500) == if replies[0] == "204" { 5 } else { 15 }
  })
}

test "a restoration and the next round's closing never take the same rock" with scenarios {
  set_time_limit(120s)
  with_server(() => {
    ann = alone(three(minimum: 2))
    expect ann.send("cancel", [1]) == "204"
    next = ann.library.next_round()
    next.review([(next.enter("bo", one(1400, 0)).path, 5)])
    replies = simulate(only: [], () => tasks.map_index(2, task => {
      if task == 0 { outcome(next.close()) } else { ann.send("restore", [1]) }
    }))

    if replies[0] != "200" {
      expect replies[0] == "round_changed" and next.close().status() == 200
    }

    (hers, his): (Str, Str) = if replies[1] == "204" {
      ("pending", "")
    } else {
      expect replies[1] == "cut_in_conflict"
      ("cancelled", "1400 pending")
    }

    expect ann.standings() == "1400 {hers}, 1500 pending, 1600 pending"
    expect standings(next.cutting_list(), "cuts") == his and next.available_at(1400) == 10
  })
}

test "a restoration and a relocation never take the same rock" with scenarios {
  set_time_limit(120s)
  with_server(() => {
    (ann, bo) = closed_rivals(one(1500, 5), one(1490, 0))
    library = ann.library
    expect library.send("cancel", [bo.at(1, 1490)]) == "204"
    library.resurvey(core_with([new_crack]))
    replies = simulate(only: [], () => tasks.map_index(2, task => {
      if task == 0 { library.send("restore", [bo.at(1, 1490)]) } else { "{library.relocate()}" }
    }))

    listed = standings(library.cutting_list(), "cuts")
    if replies[0] == "204" {
      expect replies[1] == "0" and listed == "1490 pending, 1500 pending missing_rock"
    } else {
      expect replies == ["cut_in_conflict", "1"] and listed == "1495 pending"
    }
  })
}

test "whatever fails, a cut and its rock change together, and an acknowledged change is kept"
    with scenarios {
  set_time_limit(5m)

  // The widths are those that are available at 1400, 1495 and 1600.
  (action, later, later_widths): (Str, Str, List<Int>) = each(
    ("saw", "1400 sawn, 1500 pending missing_rock, 1600 sawn", [10, 30, 10]),
    ("cancel", "1400 cancelled, 1500 pending missing_rock, 1600 cancelled", [30, 30, 30]),
    ("restore", "1400 pending, 1500 pending missing_rock, 1600 pending", [10, 30, 10]),
    ("relocate", "1400 pending, 1495 pending, 1600 pending", [10, 10, 10]),
  )

  with_server(() => {
    ann = alone(three(minimum: 1, tolerance_mm: 5))
    library = ann.library
    library.resurvey(core_with([new_crack]))
    if action == "restore" { expect ann.send("cancel", [1, 3]) == "204" }
    earlier = ann.standings()
    earlier_widths: List<Int> = if action == "restore" { [30, 30, 30] } else { [10, 30, 10] }

    path = "{library.round}/cuts/{action}"
    body = if action == "relocate" { "" } else { cuts_body(ann.named([1, 3])) }
    curator = library.curator.with_header("idempotency-key", action)
    reply = simulate(() => curator.post(path, body))

    is_done = ann.standings() == later
    expect is_done or (ann.standings() == earlier and reply.end is not :status(200..=204))
    expect [1400, 1495, 1600].map(depth => library.available_at(depth))
      == if is_done { later_widths } else { earlier_widths }

    again = curator.post(path, body)
    expect if action == "relocate" { again.int_at("moved") == 1 } else { again.status() == 204 }
    expect ann.standings() == later
  })
}
