// The routes for the library's cores.
import error
import json { Json }
import server/http { Created, Reply, Request, Response, SignedIn }
import server/verbs { Verbs }
import ./access { Curator }
import ./free_width { FreeWidth }
import ./ledger { sawn_among }
import ./paging { Wanted }
import ./rock { Core }
import ./state { CatalogEntry, database, Name }

pub fn add_routes(edit router: http.Router<Text>) {
  router.read("GET /cores", list)
  router.read("GET /cores/:id", show)
  router.read("GET /cores/:id/available", show_available)

  // A survey may list thousands of cracks.
  router.with(http.Options { max_body: 2_000_000 }, group => {
    group.write("POST /cores", register)
    group.write("PUT /cores/:id", revise)
  })
}

data CoreView is Json { id: Text, name: Text, revision: Int, survey: Core }

fn view(id: Str, entry: CatalogEntry) -> CoreView {
  CoreView { id, name: entry.name, revision: entry.revision, survey: entry.survey }
}

fn check_records(survey: Core) {
  error.check(survey.holds_its_records(), "a gap or an earlier sample lies outside the core")
}

data NewCore is Json { name: Name, survey: Core }

fn register(curator: Curator, request: Request, new: NewCore) -> Response {
  check_records(new.survey)
  database.write(request, curator, (state, tx) => {
    access.check_is_curator(tx)
    id = tx.new_id()
    entry = CatalogEntry { name: new.name, revision: 1, survey: new.survey }
    state.cores.insert(id, entry)
    Created(view(id, entry)).respond()
  })
}

data RevisedCore is Json { name: Name, revision: Int, survey: Core }

// A survey is replaced whole, so one that's based on an older revision could drop a new crack.
fn revise(curator: Curator, request: Request, id: Str, revised: RevisedCore) -> Response {
  check_records(revised.survey)
  database.write(request, curator, (state, tx) => {
    access.check_is_curator(tx)
    CatalogEntry { revision, survey, .. } = error.found(state.cores.get(id))
    if revised.revision != revision {
      fail error.conflict("the core has been revised since", code: "stale_revision")
    }

    if sawn_among(state, curator, id, revised.survey.samples_added_to(survey)) is some(cut) {
      fail error.conflict(
        "the earlier sample from {cut.top_mm} to {cut.bottom_mm} is already counted as a sawn cut",
        code: "already_counted",
      )
    }

    entry = CatalogEntry { name: revised.name, revision: revision + 1, survey: revised.survey }
    state.cores.put(id, entry)
    http.json_of(200, view(id, entry))
  })
}

fn show(_: SignedIn<Text>, request: Request, id: Str) -> CoreView {
  database.read(request, state => view(id, error.found(state.cores.get(id))))
}

data CoreSummary { id: Text, name: Text, top_mm: Int, bottom_mm: Int }
data CoreList is Json { cores: List<CoreSummary>, next: Text? }

fn list(_: SignedIn<Text>, request: Request, wanted: Wanted) -> CoreList {
  database.read(request, state => {
    page = state.cores.all().page(wanted.from, wanted.limit, (id, entry) => {
      Core { top_mm, bottom_mm, .. } = entry.survey
      CoreSummary { id, name: entry.name, top_mm, bottom_mm }
    })

    CoreList { cores: page.items, next: page.next }
  })
}

data Stretch { top_mm: Int, bottom_mm: Int, width_mm: Int }
data Available is Json { stretches: List<Stretch> }

// The width that a new round could give out, down the whole core.
fn show_available(_: SignedIn<Text>, request: Request, id: Str) -> Available {
  database.read(request, state => {
    core = error.found(state.cores.get(id)).survey
    var stretches = List<Stretch>()
    for at, free in FreeWidth(core, state.granted_on(id)).free {
      (depth, width_mm) = (core.top_mm + at, max(free, 0))
      if stretches.last()?.width_mm == width_mm {
        stretches[stretches.size - 1].bottom_mm = depth + 1
      } else {
        stretches.push(Stretch { top_mm: depth, bottom_mm: depth + 1, width_mm })
      }
    }

    Available { stretches }
  })
}
