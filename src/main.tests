// These tests run the real server on a simulated network, disk and clock.
import json
import server/scenarios { Reply, TestClient, anonymous, as_user, kill, start }

fn with_server(scene: fn()) {
  scenarios.run(main, settings: ["CURATOR_NAME=keeper", "CURATOR_PASSWORD=keeper password"], scene)
}

fn sign_up(name: Str) -> TestClient {
  as_user(name).with_login(anonymous().post("/join", "name={name}&password={name}+password", :form))
}

fn log_in(name: Str) -> TestClient {
  as_user(name)
    .with_login(anonymous().post("/login", "name={name}&password={name}+password", :form))
}

// A meter of core with 20 mm of its width to give, a crack at 1500 and a used-up stretch at 1800.
const survey = `{"top_mm":1000,"bottom_mm":2000,"width_mm":60,"reserve_mm":40,`
  + `"missing":[{"top_mm":1500,"bottom_mm":1504}],`
  + `"earlier_samples":[{"top_mm":1800,"bottom_mm":1850,"width_mm":15}]}`

fn register(curator: TestClient, described: Str = survey) -> Reply {
  curator.post("/cores", `{"name":"Hole 7","survey":` + described + "}")
}

test "only a curator registers a core" with scenarios {
  with_server(() => {
    expect register(anonymous()).status() == 401
    expect register(sign_up("ann")).status() == 403
    reply = register(log_in("keeper"))
    expect reply.status() == 201 and reply.json_at("survey") == survey
  })
}

test "a survey that makes no sense is refused" with scenarios {
  with_server(() => {
    curator = log_in("keeper")
    for (good, bad) in [
      (`"bottom_mm":2000`, `"bottom_mm":1000`),
      (`"bottom_mm":2000`, `"bottom_mm":2001001`),
      (`"reserve_mm":40`, `"reserve_mm":61`),
      (`"reserve_mm":40,`, ""),
      (`"top_mm":1500`, `"top_mm":1500.5`),
      (`"top_mm":1500`, `"top_mm":1504`),
      (`"top_mm":1500`, `"top_mm":150`),
      (`"bottom_mm":1850`, `"bottom_mm":2001`),
      (`"width_mm":15`, `"width_mm":61`),
    ] {
      expect register(curator, survey.replace(good, bad)).status() == 400
    }
  })
}

fn revise(curator: TestClient, core: Str, revision: Int, described: Str) -> Reply {
  curator.put(
    "/cores/{core}",
    `{"name":"Hole 7","revision":` + "{revision},\"survey\":{described}}",
  )
}

test "a survey is revised only from its latest revision, and outlasts a crash" with scenarios {
  with_server(() => {
    (curator, ann) = (log_in("keeper"), sign_up("ann"))
    core = register(curator).text_at("id")
    wider_crack = survey.replace("1504", "1510")
    expect revise(ann, core, 1, wider_crack).status() == 403
    expect revise(curator, "nowhere", 1, wider_crack).status() == 404
    expect revise(curator, core, 1, survey.replace("1504", "2001")).status() == 400
    expect revise(curator, core, 1, wider_crack).int_at("revision") == 2
    expect revise(curator, core, 1, survey).text_at("error") == "stale_revision"

    kill()
    start([])
    expect ann.get("/cores/{core}").json_at("survey") == wider_crack
  })
}

test "cores are listed in pages" with scenarios {
  with_server(() => {
    curator = log_in("keeper")
    ids = List.filled_by(3, _ => register(curator).text_at("id"))
    first = curator.get("/cores?limit=2")
    expect first.int_at("cores.size") == 2 and first.text_at("cores.0.id") == ids[0]
    expect curator.get("/cores?from={first.text_at("next")}").text_at("cores.0.id") == ids[2]
  })
}

fn open_round(curator: TestClient, core: Str) -> Reply {
  curator.post("/rounds", json.object().put("core", core).put("title", "Spring").finish())
}

test "a core has one round at a time, which a curator opens and sends to review" with scenarios {
  with_server(() => {
    (curator, ann) = (log_in("keeper"), sign_up("ann"))
    core = register(curator).text_at("id")
    expect open_round(ann, core).status() == 403
    expect open_round(curator, "nowhere").status() == 404
    round = "/rounds/{open_round(curator, core).text_at("id")}"
    expect open_round(curator, core).text_at("error") == "round_under_way"
    expect ann.get("/rounds").text_at("rounds.0.stage") == "open"

    expect ann.post("{round}/review", "").status() == 403
    expect curator.post("{round}/review", "").status() == 200
    expect curator.post("{round}/review", "").text_at("error") == "round_in_review"
    expect ann.get(round).text_at("stage") == "reviewing"
    expect open_round(curator, core).status() == 409
  })
}
