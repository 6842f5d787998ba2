// Relocating spoiled cuts.
import server/scenarios { kill, start }
import /src/main { with_server }
import /src/rock { Cut, Gap }
import /src/series { Series }
import ./helpers {
  alone, closed_rivals, conflicts, core_with, Library, new_crack, one, outcome, squeezed, standings,
  summary, three, whole_core,
}

test "only a curator relocates, and only in a closed round" with scenarios {
  with_server(() => {
    library = Library()
    (curator, path) = (library.curator, "{library.round}/cuts/relocate")
    expect outcome(curator.post(path, "")) == "round_open"
    (ann, bo) = library.rivals()
    library.review([(ann.path, 9), (bo.path, 4)])
    expect outcome(curator.post(path, "")) == "round_in_review"
    expect library.close().status() == 200
    expect ann.author.post(path, "").status() == 403
    expect curator.post("/rounds/nowhere/cuts/relocate", "").status() == 404
    expect curator.post(path, "").body == `{"moved":0}`
  })
}

test "a spoiled cut moves to the nearest free spot, and is sawn there" with scenarios {
  with_server(() => {
    ann = alone(three(minimum: 3, tolerance_mm: 5))
    library = ann.library
    library.resurvey(core_with([new_crack]))
    expect ann.send("saw", [1]) == "cut_in_conflict"
    expect library.relocate() == 1
    kill()
    start([])

    expect ann.standings() == "1400 pending, 1495 pending, 1600 pending"
    expect ann.result().json_at("samples.1")
      == `{"sample":2,"requested_top_mm":1500,"status":"moved","top_mm":1495,"shift_mm":-5,`
        + `"original_top_mm":1500,"state":"pending"}`
    list = library.cutting_list()
    expect list.int_at("cuts.1.original_top_mm") == 1500 and list.body.count("original") == 1
    expect library.available_at(1495) == 10 and library.available_at(1506) == 30
    expect ann.send("saw", [2]) == "cut_moved"
    expect library.send("saw", [ann.at(2, 1495)]) == "204"
    expect ann.result().int_at("samples.1.original_top_mm") == 1500
  })
}

test "a cut that moves again remembers closing's depth, until it's back there" with scenarios {
  with_server(() => {
    ann = alone(three(minimum: 3, tolerance_mm: 20))
    for (crack, top_mm) in [(1505, 1495), (1502, 1503), (1510, 1500)] {
      ann.library.resurvey(core_with([Gap { top_mm: crack, bottom_mm: crack + 1 }]))
      expect ann.library.relocate() == 1
      expect ann.standings() == "1400 pending, {top_mm} pending, 1600 pending"
      for reply in [ann.result(), ann.library.cutting_list()] {
        expect reply.body.count("original") == reply.body.count(`"original_top_mm":1500`)
        expect reply.body.contains("original") == (top_mm != 1500)
      }

      // A sound cut stays where it is, even if it could be nearer.
      ann.library.resurvey(whole_core)
      expect ann.library.relocate() == 0
    }

    expect ann.result().text_at("samples.1.status") == "as_requested"
  })
}

test "a series' cuts move only if it then reaches its minimum" with scenarios {
  (minimum, moved, expected): (Int, Int, Str) = each(
    (3, 0, "1400 pending below_minimum, 1500 pending missing_rock, 1600 pending missing_rock"),
    (2, 1, "1400 pending, 1495 pending, 1600 pending missing_rock"),
  )

  with_server(() => {
    ann = alone(three(minimum, tolerance_mm: 5))
    ann.library.resurvey(core_with([new_crack, Gap { top_mm: 1590, bottom_mm: 1620 }]))
    expect ann.library.relocate() == moved and ann.standings() == expected
  })
}

test "neighbors that are spoiled together move together" with scenarios {
  with_server(() => {
    ann = alone(Series { ..one(1400, 50), count: 2, minimum: 2 })
    ann.library.resurvey(core_with([Gap { top_mm: 1350, bottom_mm: 1415 }]))
    expect ann.library.relocate() == 2 and ann.standings() == "1415 pending, 1425 pending"
    expect summary(ann.result(), "samples", ["original_top_mm"]) == ["1400", "1410"]
    expect ann.library.relocate() == 0
  })
}

test "as many neighbors move as have room, if that's enough for their minimum" with scenarios {
  (minimum, moved, expected): (Int, Int, Str) = each(
    (2, 2, "1400 pending missing_rock, 1425 pending, 1435 pending"),
    (3, 0, "1400 pending missing_rock, 1410 pending missing_rock, 1420 pending missing_rock"),
  )

  with_server(() => {
    ann = alone(Series { ..one(1400, 50), count: 3, minimum })
    gaps = [Gap { top_mm: 1350, bottom_mm: 1425 }, Gap { top_mm: 1445, bottom_mm: 1500 }]
    ann.library.resurvey(core_with(gaps))
    expect ann.library.relocate() == moved and ann.standings() == expected
  })
}

test "a cut passes over its nearest spot if that would leave none for the next" with scenarios {
  with_server(() => {
    ann = alone(Series { ..one(1400, 30), spacing_mm: 20, count: 2, minimum: 2 })
    gaps = [Gap { top_mm: 1390, bottom_mm: 1402 }, Gap { top_mm: 1415, bottom_mm: 1470 }]
    ann.library.resurvey(core_with(gaps))
    expect ann.library.relocate() == 2 and ann.standings() == "1380 pending, 1405 pending"
  })
}

test "the better grade is relocated first" with scenarios {
  with_server(() => {
    (ann, bo) = closed_rivals(one(1500, 10), one(1520, 10))
    gaps = [Gap { top_mm: 1495, bottom_mm: 1510 }, Gap { top_mm: 1520, bottom_mm: 1535 }]
    ann.library.resurvey(core_with(gaps))
    expect ann.library.relocate() == 1
    expect standings(ann.result(), "samples") == "1510 pending"
    expect standings(bo.result(), "samples") == "1520 pending missing_rock"
  })
}

test "relocating one cut clears another's conflict" with scenarios {
  with_server(() => {
    (ann, bo) = squeezed()
    expect ann.library.relocate() == 1
    expect standings(bo.result(), "samples") == "1490 pending"
    expect standings(ann.library.cutting_list(), "cuts") == "1490 pending, 1500 pending"
  })
}

test "where moving either of two cuts would clear both, the better grade moves" with scenarios {
  with_server(() => {
    series = Series { ..one(1400, 50), width_mm: 15 }
    (ann, bo) = closed_rivals(series, series)
    library = ann.library
    library.resurvey(core_with([], [Cut { top_mm: 1400, bottom_mm: 1410, width_mm: 5 }]))
    expect conflicts(library.cutting_list(), "cuts") == ["archive_reserve", "archive_reserve"]
    expect library.relocate() == 1
    expect standings(ann.result(), "samples") == "1390 pending"
    expect ann.result().int_at("samples.0.original_top_mm") == 1400
    expect standings(bo.result(), "samples") == "1400 pending"
  })
}

test "a cut moves around a later round's cuts, and a later closing goes around it" with scenarios {
  is_closed_first = each(false, true)
  with_server(() => {
    ann = alone(three(minimum: 3, tolerance_mm: 10))
    next = ann.library.next_round()
    bo = next.enter("bo", one(1490, 10))
    next.review([(bo.path, 10)])
    ann.library.resurvey(core_with([new_crack]))
    if is_closed_first { expect next.close().status() == 200 }
    expect ann.library.relocate() == 1
    if not is_closed_first { expect next.close().status() == 200 }

    tops = (ann.result().int_at("samples.1.top_mm"), bo.result().int_at("samples.0.top_mm"))
    expect tops == if is_closed_first { (1506, 1490) } else { (1495, 1485) }
  })
}
