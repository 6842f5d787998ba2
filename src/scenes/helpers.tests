// The steps that the scenes share. A scene runs the real server on a simulated network, disk and
// clock, and each other file in this folder has the scenes of one subject.
import json
import server/scenarios { anonymous, as_user, Reply, TestClient }
import /src/rock { Core, Cut, Gap }
import /src/series { Series }

// Accounts

pub fn sign_up(name: Str) -> TestClient {
  as_user(name).with_login(anonymous().post("/join", "name={name}&password={name}+password", :form))
}

pub fn log_in(name: Str) -> TestClient {
  as_user(name)
    .with_login(anonymous().post("/login", "name={name}&password={name}+password", :form))
}

pub fn try_account(path: Str, name: Str) -> Reply {
  anonymous()
    .post(path, json.object().put("name", name).put("password", "{name} password").finish())
}

// Reading replies

// The error's code, or else the status.
pub fn outcome(reply: Reply) -> Text {
  if reply.status() == 409 { reply.text_at("error") } else { "{reply.status()}" }
}

// The objects in a list of a reply, with just these fields of each.
pub fn summary(reply: Reply, list: Str, fields: [Str]) -> List<Text> {
  List.filled_by(reply.int_at("{list}.size"), at => {
    fields.map(field => reply.text_at("{list}.{at}.{field}")).join(" ")
  })
}

// The `conflict` of each object in a list of a reply, or "-" if it has no such field.
pub fn conflicts(reply: Reply, list: Str) -> List<Text> {
  List.filled_by<Text>(reply.int_at("{list}.size"), at => {
    has_one = reply.json_at("{list}.{at}").contains("conflict")
    if has_one { reply.text_at("{list}.{at}.conflict") } else { "-" }
  })
}

// The depth, state and any conflict of each object in a list of a reply.
pub fn standings(reply: Reply, list: Str) -> Text {
  marks = conflicts(reply, list)
  lines = summary(reply, list, ["top_mm", "state"])
  List.filled_by(lines.size, at => "{lines[at]} {marks[at]}".replace(" -", "")).join(", ")
}

// Cores and series

// A meter of core with 20 mm of its width to give, a crack at 1500 and a used-up stretch at 1800.
pub const cracked_core = Core {
  top_mm: 1000,
  bottom_mm: 2000,
  width_mm: 60,
  reserve_mm: 40,
  missing: [Gap { top_mm: 1500, bottom_mm: 1504 }],
  earlier_samples: [Cut { top_mm: 1800, bottom_mm: 1850, width_mm: 15 }],
}

// A meter of core with 30 mm of its width to give.
pub fn core_with(missing: [Gap], earlier_samples: [Cut] = []) -> Core {
  Core { top_mm: 1000, bottom_mm: 2000, width_mm: 60, reserve_mm: 30, missing, earlier_samples }
}

pub const whole_core = core_with([])

pub const new_crack = Gap { top_mm: 1505, bottom_mm: 1506 }

// A sample of 10 mm that takes all of the spare width.
pub fn one(depth_mm: Int, tolerance_mm: Int) -> Series {
  Series {
    depth_mm,
    spacing_mm: 10,
    count: 1,
    minimum: 1,
    length_mm: 10,
    width_mm: 20,
    tolerance_mm,
  }
}

// Samples at 1400, 1500 and 1600.
pub fn three(minimum: Int, width_mm: Int = 20, tolerance_mm: Int = 0) -> Series {
  Series { ..one(1400, tolerance_mm), spacing_mm: 100, count: 3, minimum, width_mm }
}

pub const contested = one(1400, 0)

// Surveys and rounds

pub fn register(curator: TestClient, described: Str = json.encode(cracked_core)) -> Reply {
  curator.post("/cores", `{"name":"Hole 7","survey":` + described + "}")
}

pub fn revise(curator: TestClient, core: Str, revision: Int, described: Str) -> Reply {
  curator.put(
    "/cores/{core}",
    `{"name":"Hole 7","revision":` + "{revision},\"survey\":{described}}",
  )
}

pub fn open_round(curator: TestClient, core: Str) -> Reply {
  curator.post("/rounds", json.object().put("core", core).put("title", "Spring").finish())
}

// A curator, a core's id and the path of one of its rounds.
pub data Library { curator: TestClient, core: Text, round: Text }

pub fn Library.new(surveyed: Core = cracked_core) -> Library {
  curator = log_in("keeper")
  Library {
    curator,
    core: register(curator, json.encode(surveyed)).text_at("id"),
    round: "",
  }.next_round()
}

pub fn Library.next_round(self) -> Library {
  Library { ..self, round: "/rounds/{open_round(@curator, @core).text_at("id")}" }
}

pub fn Library.try_survey(self, core: Core) -> Reply {
  revise(@curator, @core, @curator.get("/cores/{@core}").int_at("revision"), json.encode(core))
}

pub fn Library.resurvey(self, core: Core) { expect @try_survey(core).status() == 200 }

pub fn Library.available_at(self, depth: Int) -> Int {
  reply = @curator.get("/cores/{@core}/available")
  var at = 0
  while reply.int_at("stretches.{at}.bottom_mm") <= depth { at += 1 }
  reply.int_at("stretches.{at}.width_mm")
}

// Proposals

pub fn Library.researcher(self, name: Str) -> TestClient {
  client = sign_up(name)
  expect @curator.put("/researchers/{name}", "").status() == 204
  client
}

pub fn proposal_body(series: Series, title: Str = "Pollen") -> Text {
  json.object().put("title", title).put("series", series).finish()
}

pub fn Library.submit(self, author: TestClient, series: Series) -> Reply {
  author.post("{@round}/proposals", proposal_body(series))
}

// Returns the new proposal's path.
pub fn Library.propose(self, author: TestClient, series: Series) -> Text {
  "{@round}/proposals/{@submit(author, series).text_at("id")}"
}

// A researcher, and the path of their proposal in the library's round.
pub data Entrant { library: Library, author: TestClient, path: Text }

// Admits a new researcher, who proposes this series.
pub fn Library.enter(self, name: Str, series: Series) -> Entrant {
  author = @researcher(name)
  Entrant { library: self, author, path: @propose(author, series) }
}

// Returns Ann and Bo. He proposes first, so she can only come ahead of him by her grade.
pub fn Library.rivals(
  self,
  hers: Series = contested,
  his: Series = contested,
) -> (Entrant, Entrant) {
  bo = @enter("bo", his)
  (@enter("ann", hers), bo)
}

// Review

pub fn Library.start_review(self) { expect @curator.post("{@round}/review", "").status() == 200 }

pub fn Library.appoint(self, name: Str) -> Reply { @curator.put("{@round}/reviewers/{name}", "") }

pub fn Library.reviewer(self, name: Str) -> TestClient {
  client = sign_up(name)
  expect @appoint(name).status() == 204
  client
}

pub fn Library.dismiss(self, name: Str) {
  expect @curator.delete("{@round}/reviewers/{name}").status() == 204
}

pub fn grade(reviewer: TestClient, proposal: Str, value: Int) -> Reply {
  reviewer.put("{proposal}/grade", json.object().put("grade", value).finish())
}

// Sends the round to review, and has the curator give each proposal its grade.
pub fn Library.review(self, grades: [(Text, Int)]) {
  @start_review()
  expect @appoint("keeper").status() == 204
  for (proposal, value) in grades { expect grade(@curator, proposal, value).status() == 204 }
}

// A proposal's grade from each of three reviewers, where 0 stands for none.
pub type PanelGrades = [Int; 3]

// Sends the round to review, where Rae, Sam and Tom give these grades.
pub fn Library.review_by_panel(self, grades: [(Text, PanelGrades)]) {
  @start_review()
  for seat, name in ["rae", "sam", "tom"] {
    reviewer = @reviewer(name)
    for (proposal, given) in grades {
      if given[seat] > 0 {
        expect grade(reviewer, proposal, given[seat]).status() == 204
      }
    }
  }
}

// Closing

pub const partly_graded = `{"partly_graded":true}`

pub fn Library.close(self, body: Str = "") -> Reply { @curator.post("{@round}/close", body) }

pub fn Library.review_and_close(self, grades: [(Text, Int)]) {
  @review(grades)
  expect @close().status() == 200
}

// Closes a round in which Ann is alone.
pub fn alone(series: Series, surveyed: Core = whole_core) -> Entrant {
  library = Library(surveyed)
  ann = library.enter("ann", series)
  library.review_and_close([(ann.path, 5)])
  ann
}

// Closes a round on a whole core, in which Ann has a better grade than Bo.
pub fn closed_rivals(hers: Series, his: Series) -> (Entrant, Entrant) {
  (ann, bo) = Library(whole_core).rivals(hers, his)
  ann.library.review_and_close([(bo.path, 5), (ann.path, 9)])
  (ann, bo)
}

// Ann and Bo lie side by side at 1500, where a later survey leaves too little width for both.
pub fn squeezed() -> (Entrant, Entrant) {
  (ann, bo) = closed_rivals(one(1500, 0), Series { ..one(1500, 10), width_mm: 10 })
  ann.library.resurvey(core_with([], [Cut { top_mm: 1500, bottom_mm: 1510, width_mm: 5 }]))
  expect conflicts(ann.library.cutting_list(), "cuts") == ["archive_reserve", "archive_reserve"]
  (ann, bo)
}

pub fn Library.cutting_list(self) -> Reply { @curator.get("{@round}/cutting-list") }

pub fn Entrant.result(self) -> Reply { @author.get("{@path}/result") }

// The samples of a round's only series. The cutting list has to show those that aren't cancelled in
// the same way.
pub fn Entrant.standings(self) -> Text {
  hers = standings(@result(), "samples")
  listed = hers.split_text(", ").filter(line => not line.ends_with("cancelled"))
  expect standings(@library.cutting_list(), "cuts") == listed.join(", ")
  hers
}

// Changing cuts

pub data NamedCut is json.Json { proposal: Text, sample: Int, top_mm: Int }

pub fn Entrant.at(self, sample: Int, top_mm: Int) -> NamedCut {
  NamedCut { proposal: @path.cut_last('/').1 else panic("it's a path"), sample, top_mm }
}

// Names these samples at the depths that `three` asks for.
pub fn Entrant.named(self, samples: [Int]) -> List<NamedCut> {
  samples.map(sample => @at(sample, 1300 + 100 * sample))
}

pub fn cuts_body(named: [NamedCut]) -> Text { json.object().put("cuts", named).finish() }

pub fn Library.send(self, action: Str, named: [NamedCut]) -> Text {
  outcome(@curator.post("{@round}/cuts/{action}", cuts_body(named)))
}

pub fn Entrant.send(self, action: Str, samples: [Int]) -> Text {
  @library.send(action, @named(samples))
}

// Returns how many cuts moved.
pub fn Library.relocate(self) -> Int {
  reply = @curator.post("{@round}/cuts/relocate", "")
  expect reply.status() == 200
  reply.int_at("moved")
}
