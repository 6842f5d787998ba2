// Signing up, and logging in and out. Lock-outs are tested in main.tests, since they take a
// restart.
import random
import server/scenarios { anonymous, as_user, start }
import /src/main { with_server }
import ./helpers { Library, log_in, outcome, sign_up, try_account }

test "a name with an @ can't sign up, since nobody can tell whose address it is" with scenarios {
  with_server(() => {
    for name in ["ann@x.org", "lab@mit", "@cy"] {
      reply = try_account("/join", name)
      expect reply.status() == 400 and reply.text_at("error") == "bad_name"
      expect reply.text_at("message").contains("@")
      expect try_account("/login", name).status() == 401
    }

    form = "name=ann%40x.org&password=a+long+password"
    expect anonymous().post("/join", form, :form).text_at("error") == "bad_name"

    curator = log_in("keeper")
    for name in ["O'Brien", "a b", "Zoë"] {
      expect try_account("/join", name).status() == 200
      expect curator.put("/researchers/{name.percent_encode()}", "").status() == 204
    }
  })
}

test "a curator may be named by an email address, and can review" with scenarios {
  with_server(() => {
    var library = Library()
    start(["CURATOR_NAME=k@x.org", "CURATOR_PASSWORD=k@x.org password"])
    library.curator = log_in("k@x.org")
    library.start_review()
    expect library.appoint("k@x.org").status() == 204
  })
}

test "every name that can sign up can be admitted, appointed and dismissed" with scenarios {
  pieces = "abAB12 !\"#$%&'()*+,-./:;<=>?@[\\]^_`\{|}~ßİΣë\u{301}＠\u{ff0f}😀".char_list()
  var rng = random.new(each(0..3)), accepted = 0
  with_server(() => {
    library = Library()
    library.start_review()
    for _ in 0..100 {
      var name: Text = ""
      for _ in 0..=rng.below(4) { name.push_char(pieces[rng.below(pieces.size)]) }
      reply =
        anonymous().post("/join", "name={name.percent_encode()}&password=a+long+password", :form)
      if reply.status() != 200 {
        expect reply.text_at("error") is "bad_name" | "taken"
        continue
      }

      accepted += 1
      for list in ["/researchers", "{library.round}/reviewers"] {
        path = "{list}/{name.percent_encode()}"
        expect library.curator.put(path, "").status() == 204
        expect library.curator.delete(path).status() == 204
      }
    }
  })

  expect accepted > 50
}

test "signing up, logging in and logging out take no notice of an idempotency key" with scenarios {
  with_server(() => {
    form = "name=ann&password=ann+password"
    joining = anonymous().with_header("idempotency-key", "joining")
    expect List.filled_by(2, _ => outcome(joining.post("/join", form, :form))) == ["200", "taken"]

    logging_in = anonymous().with_header("idempotency-key", "logging-in")
    logins = List.filled_by(2, _ => logging_in.post("/login", form, :form))
    expect logins[0].text_at("token") != logins[1].text_at("token")

    leaving = as_user("ann").with_login(logins[0]).with_header("idempotency-key", "leaving")
    expect List.filled_by(2, _ => leaving.post("/logout", "").status()) == [204, 401]
    expect as_user("ann").with_login(logins[1]).get("/cores").status() == 200
  })
}

test "an account keeps 20 tokens, and a further login ends the one unused longest" with scenarios {
  with_server(() => {
    first = sign_up("di")
    later = List.filled_by(20, _ => log_in("di"))
    expect first.get("/cores").status() == 401
    expect later.all(session => session.get("/cores").status() == 200)
  })
}
