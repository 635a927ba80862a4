// These tests run the real server on a simulated network, disk and clock.
import json
import server/access_test { Customer }
import server/request_search
import server/scenarios { anonymous, day, kill, start, wait }
import ./samples { bees, harbor }
import ./scenes { add_title, admin_settings, article_json, log_in, open_newsroom, post, sign_up }

with scenarios

fn with_server(scenario: fn()) { scenarios.run(main, settings: admin_settings, scenario) }

test "only an editor adds a title, and its id stays taken after a crash" {
  with_server(() => {
    chief = log_in("chief")
    coast = `{"id":"coast","name":"Coast"}`
    expect anonymous().post("/titles", coast).status() == 401
    expect sign_up("ann").post("/titles", coast).status() == 403
    expect chief.post("/titles", `{"id":"Not a slug","name":"Coast"}`).status() == 400
    expect chief.post("/titles", coast).status() == 201

    kill()
    start([])
    expect chief.post("/titles", coast).status() == 409
  })
}

test "only the admin appoints and dismisses editors" {
  with_server(() => {
    (chief, eve) = (log_in("chief"), sign_up("eve"))
    _ = sign_up("ann")
    expect chief.put("/editors/nobody", "").status() == 404
    expect chief.delete("/editors/chief").status() == 409

    expect chief.put("/editors/eve", "").status() == 204
    add_title(eve, "coast")
    expect eve.put("/editors/ann", "").status() == 403

    expect chief.delete("/editors/eve").status() == 204
    expect eve.post("/titles", `{"id":"hill","name":"Hill"}`).status() == 403
  })
}

test "an article is kept as it was posted" {
  with_server(() => {
    editor = open_newsroom()
    id = post(editor, "coast", harbor)

    kill()
    start([])
    article = editor.get("/articles/{id}")
    expect article.text_at("headline") == "As told in coast"
    expect article.json_at("paragraphs") == json.encode(harbor)
  })
}

test "an article needs a known title and some text" {
  with_server(() => {
    editor = open_newsroom()
    expect editor.post("/articles", article_json("moon", bees)).text_at("error") == "unknown_title"
    expect editor.post("/articles", article_json("coast", [])).status() == 400
    expect editor.post("/articles", article_json("coast", ["Hello.", " "])).status() == 400
  })
}

test "an old session needs the password to delete the account" {
  with_server(() => {
    ann = sign_up("ann")
    wait(day)
    expect ann.delete("/me").status() == 403
    expect ann.call("DELETE", "/me", `{"password":"ann password"}`).status() == 204
  })
}

// A customer is one subscriber. The tests below find each route by themselves.
fn set_up_customer(name: Str) -> Customer {
  (subscriber, chief) = (sign_up(name), log_in("chief"))
  title = "title-{access_test.names.find(name) else 9}"
  add_title(chief, title)
  _ = post(chief, title, harbor)
  Customer {
    people: [subscriber],
    staff: [chief],
    staff_only: ["POST /titles", "/editors/*", "/articles/*"],
  }
}

test "each route keeps subscribers apart, and out of the editors' routes" {
  set_time_limit(5m)
  access_test.run(with_server, set_up_customer)
}

// This fails if a generated request breaks a rule in state.stet, causes a panic or gets a 500.
test "no sequence of requests breaks a rule" (seed: request_search.Seed) {
  request_search.run(with_server, seed, set_up_customer)
}
