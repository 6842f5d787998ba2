// Registering a core, and replacing its survey.
import json
import random
import server/scenarios { anonymous, kill, start }
import /src/main { with_server }
import /src/rock { Core, Cut, Gap }
import /src/series { Series }
import ./helpers {
  alone, closed_rivals, core_with, Entrant, Library, log_in, new_crack, one, outcome, register,
  revise, sign_up, standings, three, whole_core,
}

// This is `cracked_core` as a client would write it.
const survey = `{"top_mm":1000,"bottom_mm":2000,"width_mm":60,"reserve_mm":40,`
  + `"missing":[{"top_mm":1500,"bottom_mm":1504}],`
  + `"earlier_samples":[{"top_mm":1800,"bottom_mm":1850,"width_mm":15}]}`

fn piece(top_mm: Int, width_mm: Int) -> Cut { Cut { top_mm, bottom_mm: top_mm + 10, width_mm } }

test "only a curator registers a core" with scenarios {
  with_server(() => {
    expect register(anonymous()).status() == 401
    expect register(sign_up("ann")).status() == 403
    reply = register(log_in("keeper"))
    expect reply.status() == 201 and reply.json_at("survey") == survey
  })
}

test "a survey that makes no sense is refused" with scenarios {
  with_server(() => {
    curator = log_in("keeper")
    for (good, bad) in [
      (`"bottom_mm":2000`, `"bottom_mm":1000`),
      (`"bottom_mm":2000`, `"bottom_mm":2001001`),
      (`"reserve_mm":40`, `"reserve_mm":61`),
      (`"reserve_mm":40,`, ""),
      (`"top_mm":1500`, `"top_mm":1500.5`),
      (`"top_mm":1500`, `"top_mm":1504`),
      (`"top_mm":1500`, `"top_mm":150`),
      (`"bottom_mm":1850`, `"bottom_mm":2001`),
      (`"width_mm":15`, `"width_mm":61`),
    ] {
      expect register(curator, survey.replace(good, bad)).status() == 400
    }
  })
}

test "cores are listed in pages" with scenarios {
  with_server(() => {
    curator = log_in("keeper")
    ids = List.filled_by(3, _ => register(curator).text_at("id"))
    first = curator.get("/cores?limit=2")
    expect first.int_at("cores.size") == 2 and first.text_at("cores.0.id") == ids[0]
    expect curator.get("/cores?from={first.text_at("next")}").text_at("cores.0.id") == ids[2]
  })
}

test "a survey is revised only from its latest revision, and outlasts a crash" with scenarios {
  with_server(() => {
    (curator, ann) = (log_in("keeper"), sign_up("ann"))
    core = register(curator).text_at("id")
    wider_crack = survey.replace("1504", "1510")
    expect revise(ann, core, 1, wider_crack).status() == 403
    expect revise(curator, "nowhere", 1, wider_crack).status() == 404
    expect revise(curator, core, 1, survey.replace("1504", "2001")).status() == 400
    expect revise(curator, core, 1, wider_crack).int_at("revision") == 2
    expect revise(curator, core, 1, survey).text_at("error") == "stale_revision"

    kill()
    start([])
    expect ann.get("/cores/{core}").json_at("survey") == wider_crack
  })
}

test "a survey can't list a sawn cut as an earlier sample" with scenarios {
  with_server(() => {
    series = Series { ..one(1400, 0), width_mm: 15 }
    (ann, bo) = closed_rivals(series, series)
    library = ann.library
    expect ann.send("saw", [1]) == "204"
    recorded = core_with([], [piece(1400, 15)])
    reply = library.try_survey(recorded)
    expect outcome(reply) == "already_counted" and reply.contains("1400 to 1410")
    expect library.curator.get("/cores/{library.core}").int_at("revision") == 1
    expect standings(bo.result(), "samples") == "1400 pending"

    stale = revise(library.curator, library.core, 2, json.encode(recorded))
    expect outcome(stale) == "stale_revision"
    expect outcome(library.try_survey(Core { ..recorded, top_mm: 1401 })) == "400"

    library.resurvey(core_with([], [piece(1400, 5)]))
    expect standings(bo.result(), "samples") == "1400 pending archive_reserve"
  })
}

test "a survey can keep an earlier sample that's just like a sawn cut, but can't add another"
    with scenarios {
  with_server(() => {
    entry = piece(1400, 15)
    ann = alone(Series { ..one(1400, 0), width_mm: 15 }, core_with([], [entry]))
    library = ann.library
    expect ann.send("saw", [1]) == "204"
    library.resurvey(core_with([Gap { top_mm: 1700, bottom_mm: 1701 }], [entry]))
    expect outcome(library.try_survey(core_with([], [entry, entry]))) == "already_counted"
  })
}

test "a survey is refused just if it adds a cut that any round has sawn from that core"
    with scenarios {
  var rng = random.new(each(0..4))
  with_server(() => {
    var libraries = List.filled_by(2, _ => Library(whole_core))
    var tried = List<Cut>(), sawn = List<Cut>()
    author = libraries[0].researcher("ann")
    for at in [0, 1, 0, 0] {
      edit library = libraries[at]
      series = Series {
        ..three(minimum: 1, width_mm: 1 + rng.below(10), tolerance_mm: 20),
        count: 4,
      }

      grant = Entrant { library, author, path: library.propose(author, series) }
      library.review_and_close([(grant.path, 5)])
      library.resurvey(core_with([new_crack]))
      expect library.relocate() == 1
      library.resurvey(whole_core)

      var actions = ["saw", "saw", "cancel", ""]
      rng.shuffle(edit actions)
      for index, action in actions {
        cut = piece(grant.result().int_at("samples.{index}.top_mm"), series.width_mm)
        if action != "" {
          expect library.send(action, [grant.at(index + 1, cut.top_mm)]) == "204"
        }

        if action == "saw" and at == 0 { sawn.push(cut) }
        tried += [
          cut,
          piece(series.requested_top(index), series.width_mm),
          Cut { ..cut, top_mm: cut.top_mm + 1 },
          Cut { ..cut, bottom_mm: cut.bottom_mm + 1 },
          Cut { ..cut, width_mm: cut.width_mm + 1 },
        ]
      }

      library = library.next_round()
    }

    for cut in tried {
      reply = libraries[0].try_survey(core_with([], [piece(1100, 5), cut]))
      expect outcome(reply) == if sawn.has(cut) { "already_counted" } else { "200" }
      expect reply.contains("{cut.top_mm} to {cut.bottom_mm}") == sawn.has(cut)
    }
  })
}
