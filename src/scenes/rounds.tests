// Opening a round, and ending its submissions.
import server/scenarios
import /src/main { with_server }
import ./helpers { log_in, open_round, register, sign_up, summary }

test "a core has one round at a time, which a curator opens and sends to review" with scenarios {
  with_server(() => {
    (curator, ann) = (log_in("keeper"), sign_up("ann"))
    core = register(curator).text_at("id")
    expect open_round(ann, core).status() == 403
    expect open_round(curator, "nowhere").status() == 404
    round = "/rounds/{open_round(curator, core).text_at("id")}"
    expect open_round(curator, core).text_at("error") == "round_under_way"
    expect ann.get("/rounds").text_at("rounds.0.stage") == "open"

    expect ann.post("{round}/review", "").status() == 403
    expect curator.post("{round}/review", "").status() == 200
    expect curator.post("{round}/review", "").text_at("error") == "round_in_review"
    expect ann.get(round).text_at("stage") == "reviewing"
    expect open_round(curator, core).status() == 409
  })
}

test "rounds are listed in pages, with the newest first" with scenarios {
  with_server(() => {
    curator = log_in("keeper")
    ids = List.filled_by(3, _ => open_round(curator, register(curator).text_at("id")).text_at("id"))
    first = curator.get("/rounds?limit=2")
    expect summary(first, "rounds", ["id"]) == [ids[2], ids[1]]
    last = curator.get("/rounds?limit=2&from={first.text_at("next")}")
    expect summary(last, "rounds", ["id"]) == [ids[0]] and not last.body.contains("next")
    expect [0, 200, 201].map(limit => curator.get("/rounds?limit={limit}").status())
      == [400, 200, 400]
  })
}
