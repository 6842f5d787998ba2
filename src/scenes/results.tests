// The cutting list and the results, and the conflicts that a later survey puts on them.
import random
import server/scenarios
import /src/main { with_server }
import /src/rock { Core, Cut, Gap }
import /src/series { Series }
import ./helpers {
  alone, conflicts, core_with, cracked_core, Library, new_crack, one, revise, summary, three,
  whole_core,
}

// A few cracks and earlier samples, all between 1400 and 1600.
fn damaged_core(edit rng: random.Rng) -> Core {
  stretches = List.filled_by(2, _ => List.filled_by(rng.below(4), _ => {
    top_mm = 1400 + rng.below(180)
    Cut { top_mm, bottom_mm: top_mm + 1 + rng.below(20), width_mm: 1 + rng.below(25) }
  }))

  gaps = stretches[0].map(cut => Gap { top_mm: cut.top_mm, bottom_mm: cut.bottom_mm })
  core_with(gaps, stretches[1])
}

test "the curator gets the cuts in order of depth, and everyone sees what's left" with scenarios {
  with_server(() => {
    library = Library()
    (ann, bo) = (library.researcher("ann"), library.researcher("bo"))
    wide = library.propose(ann, Series { ..one(1400, 0), spacing_mm: 100, count: 3 })
    narrow = library.propose(bo, Series { ..one(1497, 7), width_mm: 8 })
    library.review([(wide, 5), (narrow, 6)])
    expect library.cutting_list().status() == 409
    expect library.close().status() == 200

    expect ann.get("{library.round}/cutting-list").status() == 403
    list = library.cutting_list()
    expect summary(list, "cuts", ["top_mm", "bottom_mm", "width_mm", "researcher", "sample"])
      == ["1400 1410 20 ann 1", "1490 1500 8 bo 1", "1600 1610 20 ann 3"]
    expect narrow.ends_with(list.text_at("cuts.1.proposal")) and not list.contains("conflict")
    expect summary(list, "cuts", ["state"]) == ["pending", "pending", "pending"]

    available = bo.get("/cores/{library.core}/available")
    expect summary(available, "stretches", ["bottom_mm", "width_mm"]).join(", ")
      == "1400 20, 1410 0, 1490 20, 1500 12, 1504 0, 1600 20, 1610 0, 1800 20, 1850 5, 2000 20"
  })
}

test "cuts side by side are listed as they were proposed, each with its own sample" with scenarios {
  with_server(() => {
    library = Library()
    (ann, bo) = (library.researcher("ann"), library.researcher("bo"))
    his = library.propose(bo, Series { ..one(1100, 0), count: 2, width_mm: 8 })
    hers = library.propose(ann, Series { ..one(1110, 0), count: 2, width_mm: 12 })
    library.review_and_close([(his, 2), (hers, 9)])
    expect summary(library.cutting_list(), "cuts", ["top_mm", "width_mm", "researcher", "sample"])
      == ["1100 8 bo 1", "1110 8 bo 2", "1110 12 ann 1", "1120 12 ann 2"]
  })
}

test "the cutting list flags cuts that a later survey has made unsafe" with scenarios {
  with_server(() => {
    library = alone(Series { ..one(1000, 0), spacing_mm: 100, count: 4 }, cracked_core).library
    damaged = `{"top_mm":1001,"bottom_mm":2000,"width_mm":60,"reserve_mm":40,`
      + `"missing":[{"top_mm":1109,"bottom_mm":1200}],`
      + `"earlier_samples":[{"top_mm":1209,"bottom_mm":1300,"width_mm":1}]}`
    expect revise(library.curator, library.core, 1, damaged).status() == 200

    list = library.cutting_list()
    expect [0, 1, 2].map(at => list.text_at("cuts.{at}.conflict"))
      == ["missing_rock", "missing_rock", "archive_reserve"]
    expect not list.json_at("cuts.3").contains("conflict")
  })
}

test "a later crack marks the rest of a series only if it leaves it short" with scenarios {
  with_server(() => {
    library = Library(whole_core)
    (ann, bo) = (library.researcher("ann"), library.researcher("bo"))
    (hers, his) = (
      library.propose(ann, three(minimum: 3)),
      library.propose(bo, three(minimum: 2, width_mm: 10)),
    )
    library.review_and_close([(hers, 5), (his, 5)])
    library.resurvey(core_with([new_crack]))

    list = library.cutting_list()
    expect summary(list, "cuts", ["top_mm", "researcher"])
      == ["1400 ann", "1400 bo", "1500 ann", "1500 bo", "1600 ann", "1600 bo"]
    expect conflicts(list, "cuts")
      == ["below_minimum", "-", "missing_rock", "missing_rock", "below_minimum", "-"]

    results = [ann.get("{hers}/result"), bo.get("{his}/result")]
    expect conflicts(results[0], "samples") == ["below_minimum", "missing_rock", "below_minimum"]
    expect conflicts(results[1], "samples") == ["-", "missing_rock", "-"]
    for result in results {
      expect result.int_at("granted") == 3
      expect summary(result, "samples", ["status", "top_mm"])
        == ["as_requested 1400", "as_requested 1500", "as_requested 1600"]
    }

    available = ann.get("/cores/{library.core}/available")
    expect summary(available, "stretches", ["top_mm", "width_mm"]).has("1400 0")
  })
}

test "cuts keep their own conflicts, and correcting the survey clears every mark" with scenarios {
  with_server(() => {
    ann = alone(three(minimum: 2))
    library = ann.library

    library.resurvey(core_with([new_crack], [Cut { top_mm: 1600, bottom_mm: 1610, width_mm: 15 }]))
    expected: List<Text> = ["below_minimum", "missing_rock", "archive_reserve"]
    expect conflicts(library.cutting_list(), "cuts") == expected
    expect conflicts(ann.result(), "samples") == expected

    library.resurvey(whole_core)
    expect conflicts(library.cutting_list(), "cuts") == ["-", "-", "-"]
    expect conflicts(ann.result(), "samples") == ["-", "-", "-"]
  })
}

test "a refused sample doesn't count toward the minimum, and is never marked" with scenarios {
  with_server(() => {
    gap = Gap { top_mm: 1600, bottom_mm: 1610 }
    ann = alone(three(minimum: 2), core_with([gap]))
    library = ann.library
    library.resurvey(core_with([new_crack, gap]))

    expect conflicts(library.cutting_list(), "cuts") == ["below_minimum", "missing_rock"]
    result = ann.result()
    expect conflicts(result, "samples") == ["below_minimum", "missing_rock", "-"]
    expect result.json_at("samples.2")
      == `{"sample":3,"requested_top_mm":1600,"status":"refused","reason":"missing_rock"}`
  })
}

test "a result marks the cuts that a later survey puts off the end of the core" with scenarios {
  (top_mm, bottom_mm, expected): (Int, Int, Str) = each(
    (1400, 1610, "- - -"),
    (1401, 1610, "missing_rock - -"),
    (1401, 1609, "missing_rock below_minimum missing_rock"),
    (1000, 1400, "missing_rock missing_rock missing_rock"),
    (1610, 2000, "missing_rock missing_rock missing_rock"),
  )

  with_server(() => {
    ann = alone(three(minimum: 2))
    library = ann.library
    library.resurvey(Core { ..whole_core, top_mm, bottom_mm })
    expect conflicts(ann.result(), "samples").join(" ") == expected
    expect conflicts(library.cutting_list(), "cuts").join(" ") == expected
  })
}

test "under any survey, a series is sawn to its minimum or not at all, and its author is told"
    with scenarios {
  var rng = random.new(each(0..10)), short = 0
  with_server(() => {
    library = Library(damaged_core(edit rng))
    ann = library.researcher("ann")
    asked = List.filled_by(6, _ => {
      count = 1 + rng.below(6)
      Series {
        ..one(1400 + rng.below(50), rng.below(8)),
        spacing_mm: 10 + rng.below(20),
        count,
        minimum: 1 + rng.below(count),
        width_mm: 1 + rng.below(15),
      }
    })

    proposals = asked.map(series => library.propose(ann, series))
    library.review_and_close(proposals.map(proposal => (copy proposal, 5)))
    for _ in 0..10 {
      library.resurvey(damaged_core(edit rng))
      list = library.cutting_list()
      (samples, listed) = (summary(list, "cuts", ["proposal", "sample"]), conflicts(list, "cuts"))
      for at, proposal in proposals {
        (id, minimum) = (ann.get(proposal).text_at("id"), asked[at].minimum)
        lines = List.filled_by(asked[at].count, index => samples.find("{id} {index + 1}"))
        own = lines.filter_map<Text>(line => listed[try line])
        (sawn, held) = (own.count(it => it == "-"), own.count(it => it == "below_minimum"))
        expect (sawn == 0 and held < minimum) or (sawn >= minimum and held == 0)
        expect conflicts(ann.get("{proposal}/result"), "samples")
          == lines.map<Text>(line => listed[line else return "-"])
        short += held
      }
    }
  })

  expect short > 0
}
