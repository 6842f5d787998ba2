// The routes for the library's cores.
import error
import json { Json }
import server/http { Created, Reply, Request, Response }
import server/verbs { Verbs }
import ./access { Curator }
import ./rock { Core }
import ./state { CatalogEntry, database, Name }

pub fn add_routes(edit router: http.Router<Text>) {
  // A survey may list thousands of cracks.
  router.with(http.Options { max_body: 2_000_000 }, group => {
    group.write("POST /cores", register)
  })
}

data CoreView is Json { id: Text, name: Text, revision: Int, survey: Core }

fn view(id: Str, entry: CatalogEntry) -> CoreView {
  CoreView { id, name: entry.name, revision: entry.revision, survey: entry.survey }
}

fn check_records(survey: Core) {
  error.check(survey.holds_its_records(), "a gap or an earlier sample lies outside the core")
}

data NewCore is Json { name: Name, survey: Core }

fn register(curator: Curator, request: Request, new: NewCore) -> Response {
  check_records(new.survey)
  database.write(request, curator, (state, tx) => {
    id = tx.new_id()
    entry = CatalogEntry { name: new.name, revision: 1, survey: new.survey }
    state.cores.insert(id, entry)
    Created(view(id, entry)).respond()
  })
}
