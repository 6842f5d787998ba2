// Submitting, reading and withdrawing proposals.
import json
import tasks
import server/scenarios
import /src/main { with_server }
import /src/series { Series }
import ./helpers { Library, one, proposal_body, sign_up, whole_core }

test "only a researcher whom a curator has admitted may propose" with scenarios {
  with_server(() => {
    library = Library()
    (curator, ann) = (library.curator, sign_up("ann"))
    expect ann.put("/researchers/ann", "").status() == 403
    expect curator.put("/researchers/nobody", "").status() == 404
    expect curator.put("/researchers/keeper", "").status() == 403
    expect library.submit(curator, one(1100, 0)).status() == 403
    expect library.submit(ann, one(1100, 0)).text_at("error") == "not_a_researcher"
    expect curator.put("/researchers/ann", "").status() == 204
    expect library.submit(ann, one(1100, 0)).status() == 201
    expect curator.delete("/researchers/ann").status() == 204
    expect library.submit(ann, one(1100, 0)).status() == 403
  })
}

test "a series that makes no sense is refused" with scenarios {
  with_server(() => {
    library = Library()
    ann = library.researcher("ann")
    body = proposal_body(Series { ..one(1100, 5), count: 3 })
    for (good, bad) in [
      (`"depth_mm":1100`, `"depth_mm":999`),
      (`"depth_mm":1100`, `"depth_mm":1971`),
      (`"spacing_mm":10`, `"spacing_mm":9`),
      (`"minimum":1`, `"minimum":4`),
      (`"minimum":1`, `"minimum":0`),
      (`"width_mm":20`, `"width_mm":21`),
      (`"tolerance_mm":5`, `"tolerance_mm":0.5`),
      (`"tolerance_mm":5`, `"tolerance_mm":-1`),
    ] {
      expect ann.post("{library.round}/proposals", body.replace(good, bad)).status() == 400
    }
  })
}

test "a title and a purpose are limited in characters, and read back unchanged" with scenarios {
  with_server(() => {
    library = Library(whole_core)
    ann = library.enter("ann", one(1400, 0))
    expect ann.author.get(ann.path).text_at("purpose") == ""

    all = "{library.round}/proposals"
    for (title_length, purpose_length, status) in [
      (200, 4_000, 201),
      (201, 4_000, 400),
      (200, 4_001, 400),
      (0, 4_000, 400),
    ] {
      (title, purpose) = ("é".repeat(title_length), "é".repeat(purpose_length))
      body = json.object().put("title", title).put("purpose", purpose).put("series", one(1400, 0))
      reply = ann.author.post(all, body.finish())
      expect reply.status() == status
      if status == 201 {
        saved = ann.author.get("{all}/{reply.text_at("id")}")
        expect saved.text_at("title") == title and saved.text_at("purpose") == purpose
      }
    }
  })
}

test "a proposal is sealed from the curator until review, and from rivals for good" with scenarios {
  with_server(() => {
    library = Library()
    (curator, ann, bo) = (library.curator, library.researcher("ann"), library.researcher("bo"))
    proposal = library.propose(ann, one(1100, 0))
    all = "{library.round}/proposals"
    expect ann.get(all).int_at("proposals.0.series.depth_mm") == 1100
    expect curator.get(proposal).status() == 404 and curator.get(all).int_at("proposals.size") == 0

    library.start_review()
    expect library.submit(bo, one(1100, 0)).text_at("error") == "round_in_review"
    expect curator.get(proposal).text_at("researcher") == "ann"
    expect bo.get(proposal).status() == 404 and bo.get(all).int_at("proposals.size") == 0
    expect bo.delete(proposal).status() == 404 and curator.delete(proposal).status() == 404
    expect ann.delete(proposal).status() == 204 and ann.get(proposal).status() == 404
  })
}

test "a researcher's quota holds when they submit several at once" with scenarios {
  with_server(() => {
    library = Library()
    ann = library.researcher("ann")
    for _ in 0..8 { _ = library.propose(ann, one(1100, 0)) }
    statuses =
      simulate(only: [], () => tasks.map_index(3, _ => library.submit(ann, one(1100, 0)).status()))
    expect statuses.sorted() == [201, 201, 409]
  })
}

test "a full round takes another proposal only after one is withdrawn" with scenarios {
  with_server(() => {
    library = Library()
    for number in 0..19 {
      author = library.researcher("author{number}")
      for _ in 0..10 { _ = library.propose(author, one(1100, 0)) }
    }

    (ann, bo) = (library.researcher("ann"), library.researcher("bo"))
    hers = List.filled_by(10, _ => library.propose(ann, one(1100, 0)))
    expect library.submit(bo, one(1100, 0)).text_at("error") == "round_full"
    expect ann.delete(hers[0]).status() == 204 and library.submit(bo, one(1100, 0)).status() == 201
  })
}
