// These find each route by themselves, including any that's added later.
import server/access_test { Customer }
import server/request_search
import server/scenarios { wait }
import ./helpers { deploy_script, log_in, register, with_key, with_server }

with scenarios

fn set_up_team(name: Str) -> Customer {
  (admin, spare_session) = (log_in(), log_in())
  script = deploy_script(admin, name)
  spare = admin.post("/teams/{name}/keys", `{"label":"spare"}`)
  revoke = admin.new_request("DELETE", "/teams/{name}/keys/{spare.text_at("id")}", "")

  _ = register(script, "{name}-root", "{name}-root", 20)
  for leaf in ["{name}-api", "{name}-old"] { _ = register(script, leaf, "{name}-root", 90) }
  _ = script.get("/chain?subject={name}-api")
  _ = script.delete("/certificates?subject={name}-old")
  _ = spare_session.post("/logout", "")
  wait(1m)  // for a notice

  Customer {
    people: [script],
    staff: [admin],
    staff_only: ["/teams/*", "/notices/retry", "/password", "/logout"],
    leavers: [(with_key("{name}-spare", spare), revoke)],
  }
}

test "teams may read each other's certificates, and nothing more" {
  set_time_limit(5m)
  access_test.run(with_server, set_up_team, [
    :shared("GET /chain"),
    :shared("GET /certificates"),
    :shared("GET /leaves.csv"),
    :shared("GET /notices"),
  ])
}

test "no sequence of requests breaks a rule" (seed: request_search.Seed) {
  set_time_limit(5m)
  request_search.run(with_server, seed, set_up_team)
}
