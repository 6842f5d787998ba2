// Opening a round, and ending its submissions.
import server/scenarios
import /src/main { with_server }
import ./helpers { log_in, open_round, register, sign_up }

test "a core has one round at a time, which a curator opens and sends to review" with scenarios {
  with_server(() => {
    (curator, ann) = (log_in("keeper"), sign_up("ann"))
    core = register(curator).text_at("id")
    expect open_round(ann, core).status() == 403
    expect open_round(curator, "nowhere").status() == 404
    round = "/rounds/{open_round(curator, core).text_at("id")}"
    expect open_round(curator, core).text_at("error") == "round_under_way"
    expect ann.get("/rounds").text_at("rounds.0.stage") == "open"

    expect ann.post("{round}/review", "").status() == 403
    expect curator.post("{round}/review", "").status() == 200
    expect curator.post("{round}/review", "").text_at("error") == "round_in_review"
    expect ann.get(round).text_at("stage") == "reviewing"
    expect open_round(curator, core).status() == 409
  })
}
