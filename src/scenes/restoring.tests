// Restoring cancelled cuts.
import server/scenarios { kill, start }
import /src/main { with_server }
import /src/rock { Core, Gap }
import /src/series { Series }
import ./helpers {
  alone, closed_rivals, core_with, Library, NamedCut, new_crack, one, squeezed, standings, three,
  whole_core,
}

test "a restored cut is listed again, takes its width again, and can be sawn" with scenarios {
  with_server(() => {
    ann = alone(three(minimum: 2, tolerance_mm: 5))
    expect ann.send("cancel", [1]) == "204" and ann.library.available_at(1400) == 30
    expect ann.send("restore", [1]) == "204"
    for _ in 0..2 {
      expect ann.standings() == "1400 pending, 1500 pending, 1600 pending"
      expect ann.result().int_at("granted") == 3 and ann.library.available_at(1400) == 10
      kill()
      start([])
    }

    expect ann.send("saw", [1]) == "204"
  })
}

test "a series is restored to its minimum or not at all, and can be cancelled again"
    with scenarios {
  with_server(() => {
    ann = alone(three(minimum: 3, tolerance_mm: 5))
    expect ann.send("cancel", [1, 2, 3]) == "204"
    expect ann.send("restore", [1, 2]) == "below_minimum"
    expect ann.library.cutting_list().int_at("cuts.size") == 0
    expect ann.send("restore", [1, 2, 3]) == "204"
    expect ann.standings() == "1400 pending, 1500 pending, 1600 pending"
    expect ann.send("cancel", [1, 2, 3]) == "204"
  })
}

test "sawn cuts count toward a restored series' minimum, while the next round is open"
    with scenarios {
  with_server(() => {
    ann = alone(three(minimum: 3, tolerance_mm: 5))
    expect ann.send("saw", [1]) == "204" and ann.send("cancel", [2, 3]) == "204"
    _ = ann.library.next_round()
    expect ann.send("restore", [2]) == "below_minimum" and ann.send("restore", [2, 3]) == "204"
    expect ann.standings() == "1400 sawn, 1500 pending, 1600 pending"
  })
}

test "a cut that was relocated is restored where it last lay, and can move again" with scenarios {
  with_server(() => {
    ann = alone(three(minimum: 2, tolerance_mm: 5))
    library = ann.library
    library.resurvey(core_with([new_crack]))
    expect library.relocate() == 1 and library.send("cancel", [ann.at(2, 1495)]) == "204"
    expect ann.send("restore", [2]) == "cut_moved"
    expect library.send("restore", [ann.at(2, 1495)]) == "204"
    expect ann.result().json_at("samples.1")
      == `{"sample":2,"requested_top_mm":1500,"status":"moved","top_mm":1495,"shift_mm":-5,`
        + `"original_top_mm":1500,"state":"pending"}`

    library.resurvey(core_with([Gap { top_mm: 1495, bottom_mm: 1496 }]))
    expect library.relocate() == 1
    expect ann.standings() == "1400 pending, 1500 pending, 1600 pending"
  })
}

test "a restoration gets the first error that any of its cuts has, and restores none"
    with scenarios {
  with_server(() => {
    ann = alone(three(minimum: 1, tolerance_mm: 5))
    expect ann.send("cancel", [1]) == "204" and ann.send("saw", [3]) == "204"
    (good, moved) = (ann.at(1, 1400), ann.at(1, 1401))
    (pending, sawn) = (ann.at(2, 1500), ann.at(3, 1600))
    many = List.filled_by(1_001, at => ann.at(at + 1, 1400))
    refusals: List<(List<NamedCut>, Str)> = [
      ([], "400"),
      ([good, good], "400"),
      (many, "400"),
      (many[..1_000], "404"),
      ([good, ann.at(4, 1700)], "404"),
      ([good, pending], "not_cancelled"),
      ([good, sawn], "not_cancelled"),
      ([moved, sawn], "not_cancelled"),
      ([moved], "cut_moved"),
    ]

    for (named, expected) in refusals {
      expect ann.library.send("restore", named) == expected
      expect ann.standings() == "1400 cancelled, 1500 pending, 1600 sawn"
    }

    expect Library { ..ann.library, curator: ann.author }.send("restore", [good]) == "403"
    expect ann.standings() == "1400 cancelled, 1500 pending, 1600 sawn"
  })
}

test "a cut isn't restored into the reserve, once a later round has its width" with scenarios {
  (width_mm, expected): (Int, Str) = each((10, "204"), (11, "cut_in_conflict"))
  with_server(() => {
    ann = alone(three(minimum: 1, tolerance_mm: 5))
    expect ann.send("cancel", [1, 2]) == "204"
    library = ann.library.next_round()
    bo = library.enter("bo", Series { ..one(1409, 0), width_mm })
    library.review_and_close([(bo.path, 5)])

    expect ann.send("restore", [2, 1]) == expected and bo.standings() == "1409 pending"
    if expected != "204" {
      expect ann.standings() == "1400 cancelled, 1500 cancelled, 1600 pending"
      expect library.send("cancel", [bo.at(1, 1409)]) == "204"
      expect ann.send("restore", [2, 1]) == "204"
    }
  })
}

test "a cut isn't restored onto missing rock, or off the end of the core" with scenarios {
  later = each(core_with([new_crack]), Core { ..whole_core, bottom_mm: 1509 })
  with_server(() => {
    ann = alone(three(minimum: 2, tolerance_mm: 5))
    expect ann.send("cancel", [1, 2, 3]) == "204"
    ann.library.resurvey(later)
    expect ann.send("restore", [2]) == "below_minimum"
    expect ann.send("restore", [1, 2]) == "cut_in_conflict"
    expect ann.standings() == "1400 cancelled, 1500 cancelled, 1600 cancelled"
    ann.library.resurvey(whole_core)
    expect ann.send("restore", [1, 2]) == "204"
  })
}

test "a cut is restored even if its series has a spoiled one" with scenarios {
  with_server(() => {
    ann = alone(three(minimum: 2))
    expect ann.send("cancel", [1]) == "204"
    ann.library.resurvey(core_with([new_crack, Gap { top_mm: 1600, bottom_mm: 1601 }]))
    expect ann.send("restore", [1]) == "204"
    expect ann.standings()
      == "1400 pending below_minimum, 1500 pending missing_rock, 1600 pending missing_rock"
  })
}

test "cuts that are restored together share the width that's left" with scenarios {
  with_server(() => {
    (ann, bo) = squeezed()
    both = [ann.at(1, 1500), bo.at(1, 1500)]
    expect ann.library.send("cancel", both) == "204"
    expect ann.library.send("restore", both) == "cut_in_conflict"
    expect ann.library.send("restore", both[1..]) == "204"
    expect ann.library.send("restore", both[..1]) == "cut_in_conflict"
  })
}

test "a cut isn't restored once another of its series has moved onto it or past it" with scenarios {
  (top_mm, expected): (Int, Str) =
    each((1490, "204"), (1491, "out_of_order"), (1510, "out_of_order"))

  with_server(() => {
    (ann, bo) = closed_rivals(
      three(minimum: 1, width_mm: 10, tolerance_mm: 200),
      three(minimum: 3, width_mm: 10),
    )
    library = ann.library
    expect ann.send("cancel", [2]) == "204"
    library.resurvey(core_with([Gap { top_mm: 1000, bottom_mm: top_mm }]))
    expect library.relocate() == 1
    library.resurvey(whole_core)

    // Bo's series comes after Ann's, but its error comes first.
    expect bo.send("cancel", [1, 2, 3]) == "204"
    expect library.send("restore", [ann.at(2, 1500), bo.at(1, 1400)]) == "below_minimum"
    expect ann.send("restore", [2]) == expected
    second = if expected == "204" { "pending" } else { "cancelled" }
    expect standings(ann.result(), "samples") == "{top_mm} pending, 1500 {second}, 1600 pending"
  })
}
