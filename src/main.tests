// These tests check who may send each request to the real server, and what they can learn from it.
import server/access_test { Customer }
import server/request_search
import server/scenarios { anonymous, day, kill, start, wait }
import server/two_worlds
import ./samples { bees, chess, comet, harbor, harbor_news }
import ./scenes {
  add_title, correct, list_boilerplate, log_in, mark_read, mute, open_newsroom, post, rule_on,
  sign_up, subscriber, with_server, withdraw,
}

with scenarios

test "only an editor adds a title, and its id stays taken after a crash" {
  with_server(() => {
    chief = log_in("chief")
    coast = `{"id":"coast","name":"Coast"}`
    expect anonymous().post("/titles", coast).status() == 401
    expect sign_up("ann").post("/titles", coast).status() == 403
    expect chief.post("/titles", `{"id":"Not a slug","name":"Coast"}`).status() == 400
    expect chief.post("/titles", coast).status() == 201

    kill()
    start([])
    expect chief.post("/titles", coast).status() == 409
  })
}

test "only the admin appoints and dismisses editors" {
  with_server(() => {
    (chief, eve) = (log_in("chief"), sign_up("eve"))
    _ = sign_up("ann")
    expect chief.put("/editors/nobody", "").status() == 404
    expect chief.delete("/editors/chief").status() == 409

    expect chief.put("/editors/eve", "").status() == 204
    add_title(eve, "coast")
    expect eve.put("/editors/ann", "").status() == 403

    expect chief.delete("/editors/eve").status() == 204
    expect eve.post("/titles", `{"id":"hill","name":"Hill"}`).status() == 403
  })
}

test "a subscriber can fetch an article only while they take its title" {
  with_server(() => {
    editor = open_newsroom()
    (ours, theirs) = (post(editor, "coast", harbor), post(editor, "hill", harbor))
    (ann, bo) = (subscriber("ann", ["coast"]), subscriber("bo", ["hill"]))
    expect ann.get("/titles").int_at("titles.size") == 3
    expect ann.put("/subscriptions/moon", "").status() == 404
    expect ann.get("/subscriptions").json_at("titles") == `["coast"]`
    expect ann.get("/articles/{ours}").status() == 200
    expect ann.get("/articles/{theirs}").status() == 404

    for title in ["coast", "hill"] { expect ann.delete("/subscriptions/{title}").status() == 204 }
    expect ann.get("/articles/{ours}").status() == 404
    expect bo.get("/articles/{theirs}").status() == 200
  })
}

test "an old session needs the password to delete the account" {
  with_server(() => {
    ann = sign_up("ann")
    wait(day)
    expect ann.delete("/me").status() == 403
    expect ann.call("DELETE", "/me", `{"password":"ann password"}`).status() == 204
  })
}

type Doing = takes_a_title | drops_a_title | reads | reads_an_update | mutes | unmutes

test "nobody else can tell what Ann takes, has read or has muted" {
  set_time_limit(5m)
  doing = each(Doing.all)
  two_worlds.run(with_server, worlds => {
    editor = open_newsroom()
    (first, update) = (post(editor, "coast", harbor), post(editor, "hill", harbor + [harbor_news]))
    brief = post(editor, "coast", [chess])
    _ = post(editor, "city", bees)
    (ann, anna) = (subscriber("ann", ["coast", "hill"]), subscriber("anna", ["coast", "hill"]))
    for reader in [ann, anna] { mark_read(reader, first) }
    if doing is :unmutes {
      for reader in [ann, anna] { mute(reader, brief) }
    }

    _ = worlds.secretly(owner: ann, outsiders: [anna, editor, anonymous()], () => match doing {
      :takes_a_title => ann.put("/subscriptions/city", "")
      :drops_a_title => ann.delete("/subscriptions/hill")
      :reads => ann.put("/reads/{brief}", "")
      :reads_an_update => ann.put("/reads/{update}", "")
      :mutes => ann.put("/mutes/{update}", "")
      :unmutes => ann.delete("/mutes/{brief}")
    })

    // An id could give away how many changes came before it.
    _ = post(editor, "coast", [comet])
    worlds.also_get(["/feed?limit=1", "/feed?limit=1&from={brief}"])
  })
}

// A customer is one subscriber. The tests below find each route by themselves.
fn set_up_customer(name: Str) -> Customer {
  (chief, title) = (log_in("chief"), "title-{access_test.names.find(name) else 9}")
  add_title(chief, title)
  (first, second) = (post(chief, title, harbor), post(chief, title, harbor[..3].list()))
  _ = rule_on(chief, "/separations", first, second)
  _ = rule_on(chief, "/joins", second, post(chief, title, bees))
  _ = list_boilerplate(chief, harbor[0])
  withdraw(chief, first)
  _ = correct(chief, correct(chief, first, harbor[1..].list()), harbor[2..].list())

  (reader, spare) = (subscriber(name, [title]), log_in(name))
  mark_read(reader, second)
  mute(reader, post(chief, title, [chess]))
  Customer {
    people: [reader],
    staff: [chief],
    staff_only: [
      "POST /titles", "POST /articles", "/editors/*", "/stories/*", "/separations", "/joins",
      "/boilerplate/*", "/withdrawals", "/corrections",
    ],
    leavers: [(spare, spare.new_request("POST", "/logout", ""))],
  }
}

test "each route keeps subscribers apart, and out of the editors' routes" {
  set_time_limit(5m)

  // Titles are the publisher's, and anyone may take any of them.
  access_test.run(with_server, set_up_customer, [
    :shared_input("/subscriptions/:title", "title"),
    :shared_reply("GET /titles"),
  ])
}

// This fails if a generated request breaks a rule in state.stet, causes a panic or gets a 500.
test "no sequence of requests breaks a rule" (seed: request_search.Seed) {
  set_time_limit(20m)
  request_search.run(with_server, seed, set_up_customer)
}
