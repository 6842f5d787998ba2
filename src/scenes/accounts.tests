// Signing up and logging in. Locking an account out is tested in main.tests, as it takes a restart.
import random
import server/scenarios { anonymous, start }
import /src/main { with_server }
import ./helpers { Library, log_in, try_account }

test "a name with an @ can't sign up, since nobody can tell whose address it is" with scenarios {
  with_server(() => {
    for name in ["ann@x.org", "lab@mit", "@cy"] {
      reply = try_account("/join", name)
      expect reply.status() == 400 and reply.text_at("error") == "bad_name"
      expect reply.text_at("message").contains("@")
      expect try_account("/login", name).status() == 401
    }

    form = "name=ann%40x.org&password=a+long+password"
    expect anonymous().post("/join", form, :form).text_at("error") == "bad_name"

    curator = log_in("keeper")
    for name in ["O'Brien", "a b", "Zoë"] {
      expect try_account("/join", name).status() == 200
      expect curator.put("/researchers/{name.percent_encode()}", "").status() == 204
    }
  })
}

test "a curator may be named by an email address, and can review" with scenarios {
  with_server(() => {
    var library = Library()
    start(["CURATOR_NAME=k@x.org", "CURATOR_PASSWORD=k@x.org password"])
    library.curator = log_in("k@x.org")
    library.start_review()
    expect library.appoint("k@x.org").status() == 204
  })
}

test "every name that can sign up can be admitted, appointed and dismissed" with scenarios {
  pieces = "abAB12 !\"#$%&'()*+,-./:;<=>?@[\\]^_`\{|}~ßİΣë\u{301}＠\u{ff0f}😀".char_list()
  var rng = random.new(each(0..3)), accepted = 0
  with_server(() => {
    library = Library()
    library.start_review()
    for _ in 0..100 {
      var name: Text = ""
      for _ in 0..=rng.below(4) { name.push_char(pieces[rng.below(pieces.size)]) }
      reply =
        anonymous().post("/join", "name={name.percent_encode()}&password=a+long+password", :form)
      if reply.status() != 200 {
        expect reply.text_at("error") is "bad_name" | "taken"
        continue
      }

      accepted += 1
      for list in ["/researchers", "{library.round}/reviewers"] {
        path = "{list}/{name.percent_encode()}"
        expect library.curator.put(path, "").status() == 204
        expect library.curator.delete(path).status() == 204
      }
    }
  })

  expect accepted > 50
}
