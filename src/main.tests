// Starting the server, and locking an account out as it starts. The tests of its routes are in
// scenes/, by subject.
import server/rules
import server/scenarios {
  fill_in_path, kill, power_loss, run_command, served_routes, start, start_command,
}
import ./scenes/helpers {
  alone, Library, log_in, one, outcome, register, sign_up, summary, three, try_account, whole_core,
}

pub fn with_server(scene: fn()) {
  scenarios.run(main, settings: ["CURATOR_NAME=keeper", "CURATOR_PASSWORD=keeper password"], scene)
}

const second_curator: List<Text> = ["CURATOR_NAME=second", "CURATOR_PASSWORD=second password"]

// Adds an account as signing up used to.
fn older_server(_: Str) -> u8 {
  {
    with saved_state.Store = database.open() {
      password = members.hash_password("ann@x.org password", database)
      database.change(rules.no_caller(), (_, tx) => {
        _ = members.add_account(edit tx, "ann@x.org", password, database)
      })
    }
  } catch _ {
    return 1
  }

  0
}

test "a curator who's locked out stays out, and what they did stands" with scenarios {
  with_server(() => {
    library = alone(three(minimum: 3)).library
    list = library.cutting_list().body
    starts: List<List<Text>> = [
      second_curator + ["LOCK_OUT=Keeper"],
      [],
      ["CURATOR_NAME=keeper", "CURATOR_PASSWORD=keeper password", "LOCK_OUT="],
    ]

    for changed in starts {
      power_loss()
      start(changed)
      expect library.cutting_list().status() == 401
      expect try_account("/login", "keeper").text_at("error") == "shut_out"
      expect outcome(try_account("/join", "keeper")) == "taken"
      expect log_in("second").get("{library.round}/cutting-list").body == list
    }
  })
}

test "the server doesn't start if nobody has the name that's to be locked out" with scenarios {
  with_server(() => {
    curator = log_in("keeper")
    kill()
    refused = start_command("LOCK_OUT=nobody")
    expect refused.wait_for_exit(1m) == 2 and refused.stderr().contains("LOCK_OUT")
    start([])
    expect register(curator).status() == 201
  })
}

test "a start that's refused adds no curator, and closing waits for a locked-out reviewer"
    with scenarios {
  with_server(() => {
    library = Library(whole_core)
    library.review([(library.enter("ann", one(1400, 0)).path, 5)])
    _ = library.reviewer("rae")
    kill()
    refused = start_command("CURATOR_NAME=third 'CURATOR_PASSWORD=third password' LOCK_OUT=third")
    expect refused.wait_for_exit(1m) == 2 and refused.stderr().contains("LOCK_OUT")

    start(["LOCK_OUT=rae"])
    expect try_account("/login", "third").status() == 401
    reply = library.close()
    expect outcome(reply) == "still_grading" and reply.text_at("message").contains("rae")
    library.dismiss("rae")
    expect library.close().status() == 200
  })
}

test "whatever its role, an account that's locked out gets nothing from any route" with scenarios {
  name = each("keeper", "ann", "rae", "zed")
  with_server(() => {
    var library = Library()
    (ann, bo) = library.rivals()
    library.review_by_panel([(ann.path, [9, 7, 7]), (bo.path, [1, 8, 8])])
    _ = sign_up("zed")
    sessions = [log_in(name), log_in(name)]
    start(second_curator + ["LOCK_OUT={name}"])
    library.curator = log_in("second")

    ids = [library.round, bo.path].map(path => library.curator.get(path).text_at("id"))
    for (method, pattern) in served_routes() {
      if pattern is "/join" | "/login" | "/healthz" { continue }
      for path in fill_in_path(pattern, ids + [library.core, name]) {
        for session in sessions { expect session.call(method, path, "").status() == 401 }
      }
    }

    // Nothing that a curator does lets them back in.
    _ = (library.curator.put("/researchers/{name}", ""), library.appoint(name))
    _ = library.curator.delete("/researchers/{name}")
    expect try_account("/login", name).text_at("error") == "shut_out"
    expect sessions[0].get("/cores").status() == 401

    // Ann wins only if her proposal and Rae's grades still stand.
    if name is "keeper" | "zed" { library.dismiss(name) }
    expect library.close().status() == 200
    expect summary(library.cutting_list(), "cuts", ["researcher"]) == ["ann"]
  })
}

test "an older account with an @ in its name can log in, until it's locked out" with scenarios {
  scenarios.run(main, other_programs: older_server, () => {
    kill()
    expect run_command("", program: "older").exit_code == 0
    start([])
    ann = log_in("ann@x.org")
    expect ann.get("/cores").status() == 200
    start(["LOCK_OUT=Ann@x.org"])
    expect ann.get("/cores").status() == 401
  })
}
