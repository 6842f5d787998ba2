// Appointing reviewers, and grading.
import server/scenarios { kill, start }
import /src/main { with_server }
import ./helpers { grade, Library, one, three, whole_core }

test "reviewers are appointed after submissions end, and never from the competitors"
    with scenarios {
  with_server(() => {
    library = Library()
    (ann, _) = (library.researcher("ann"), library.researcher("bo"))
    _ = library.propose(ann, one(1100, 0))
    expect library.appoint("bo").text_at("error") == "round_open"
    library.start_review()
    expect library.appoint("ann").text_at("error") == "conflict_of_interest"
    expect library.appoint("bo").status() == 204 and library.appoint("bo").status() == 204
    expect library.curator.get("{library.round}/reviewers").body == `{"reviewers":["bo"]}`

    for number in 1..20 { _ = library.reviewer("reviewer{number}") }
    expect library.appoint("keeper").text_at("error") == "too_many_reviewers"
  })
}

test "reviewers grade blind, and only the curator sees every grade" with scenarios {
  with_server(() => {
    library = Library()
    (curator, ann) = (library.curator, library.researcher("ann"))
    proposal = library.propose(ann, one(1100, 0))
    library.start_review()
    (rae, sam) = (library.reviewer("rae"), library.reviewer("sam"))
    expect grade(ann, proposal, 10).status() == 403 and grade(curator, proposal, 10).status() == 403
    expect grade(rae, proposal, 11).status() == 400 and grade(rae, "{proposal}x", 5).status() == 404
    for (reviewer, value) in [(rae, 2), (rae, 7), (sam, 4)] {
      expect grade(reviewer, proposal, value).status() == 204
    }

    expect rae.get(proposal).json_at("grades") == `[{"reviewer":"rae","grade":7}]`
    expect not rae.get(proposal).body.contains("researcher")
    expect ann.get(proposal).json_at("grades") == "[]"
    expect curator.get(proposal).int_at("grades.size") == 2

    // A dismissed reviewer loses their access, and their grades don't come back with them.
    expect curator.delete("{library.round}/reviewers/rae").status() == 204
    expect rae.get(proposal).status() == 404 and grade(rae, proposal, 7).status() == 403
    expect library.appoint("rae").status() == 204
    expect curator.get(proposal).json_at("grades") == `[{"reviewer":"sam","grade":4}]`
    expect ann.delete(proposal).status() == 204
  })
}

test "a reviewer's access ends when the round closes" with scenarios {
  with_server(() => {
    library = Library(whole_core)
    (curator, ann) = (library.curator, library.researcher("ann"))
    proposal = library.propose(ann, three(minimum: 3))
    library.start_review()
    rae = library.reviewer("rae")
    expect rae.get(proposal).text_at("title") == "Pollen"
    expect grade(rae, proposal, 8).status() == 204 and library.close().status() == 200

    for is_restarted in [false, true] {
      if is_restarted {
        kill()
        start([])
      }

      expect rae.get("{library.round}/proposals").json_at("proposals") == "[]"
      expect rae.get(proposal).status() == 404 and rae.get("{proposal}/result").status() == 404
      expect grade(rae, proposal, 1).text_at("error") == "not_a_reviewer"
      expect ann.get(proposal).status() == 200 and ann.get("{proposal}/result").status() == 200
      expect curator.get("{library.round}/reviewers").json_at("reviewers") == `["rae"]`
      expect curator.get(proposal).json_at("grades") == `[{"reviewer":"rae","grade":8}]`
    }
  })
}
