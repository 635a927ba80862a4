// These tests run the real server on a simulated network, disk and clock.
import server/access_test { Customer }
import server/request_search
import server/scenarios { anonymous, day, kill, start, wait }
import ./scenes { add_title, admin_settings, log_in, sign_up }

with scenarios

fn with_server(scenario: fn()) { scenarios.run(main, settings: admin_settings, scenario) }

test "only an editor adds a title, and its id stays taken after a crash" {
  with_server(() => {
    chief = log_in("chief")
    coast = `{"id":"coast","name":"Coast"}`
    expect anonymous().post("/titles", coast).status() == 401
    expect sign_up("ann").post("/titles", coast).status() == 403
    expect chief.post("/titles", `{"id":"Not a slug","name":"Coast"}`).status() == 400
    expect chief.post("/titles", coast).status() == 201

    kill()
    start([])
    expect chief.post("/titles", coast).status() == 409
  })
}

test "only the admin appoints and dismisses editors" {
  with_server(() => {
    (chief, eve) = (log_in("chief"), sign_up("eve"))
    _ = sign_up("ann")
    expect chief.put("/editors/nobody", "").status() == 404
    expect chief.delete("/editors/chief").status() == 409

    expect chief.put("/editors/eve", "").status() == 204
    add_title(eve, "coast")
    expect eve.put("/editors/ann", "").status() == 403

    expect chief.delete("/editors/eve").status() == 204
    expect eve.post("/titles", `{"id":"hill","name":"Hill"}`).status() == 403
  })
}

test "an old session needs the password to delete the account" {
  with_server(() => {
    ann = sign_up("ann")
    wait(day)
    expect ann.delete("/me").status() == 403
    expect ann.call("DELETE", "/me", `{"password":"ann password"}`).status() == 204
  })
}

// A customer is one subscriber. The tests below find each route by themselves.
fn set_up_customer(name: Str) -> Customer {
  (subscriber, chief) = (sign_up(name), log_in("chief"))
  add_title(chief, "title-{access_test.names.find(name) else 9}")
  Customer { people: [subscriber], staff: [chief], staff_only: ["POST /titles", "/editors/*"] }
}

test "each route keeps subscribers apart, and out of the editors' routes" {
  set_time_limit(5m)
  access_test.run(with_server, set_up_customer)
}

// This fails if a generated request breaks a rule in state.stet, causes a panic or gets a 500.
test "no sequence of requests breaks a rule" (seed: request_search.Seed) {
  request_search.run(with_server, seed, set_up_customer)
}
