// These find each route by themselves, including any that's added later.
import server/access_test { Customer }
import server/request_search
import server/scenarios { anonymous, wait }
import server/two_worlds
import ./helpers { deploy_script, log_in, register, with_deploy_token, with_server }

with scenarios

fn set_up_team(name: Str) -> Customer {
  (admin, spare_session) = (log_in(), log_in())
  script = deploy_script(admin, name)
  spare = admin.post("/teams/{name}/keys", `{"label":"spare"}`)
  revoke = admin.new_request("DELETE", "/teams/{name}/keys/{spare.text_at("id")}", "")
  revoked = admin.post("/teams/{name}/keys", `{"label":"revoked"}`)
  _ = admin.delete("/teams/{name}/keys/{revoked.text_at("id")}")

  _ = register(script, "{name}-root", "{name}-root", 20)
  for leaf in ["{name}-api", "{name}-old"] { _ = register(script, leaf, "{name}-root", 90) }
  _ = script.get("/chain?subject={name}-api")
  _ = script.delete("/certificates?subject={name}-old")
  for key_id in ["01", "02"] {
    _ = register(script, "{name}-int", "{name}-root", 90, key_id: key_id)
  }

  _ = script.get("/chain?subject={name}-int&key_id=01")
  _ = script.get("/below?subject={name}-int&key_id=01")
  _ = script.delete("/certificates?subject={name}-int&key_id=02")
  _ = spare_session.post("/logout", "")
  wait(1m)  // for a notice

  Customer {
    people: [script],
    staff: [admin],
    staff_only: ["/teams/*", "/notices/retry", "/password", "/logout"],
    refused: [(with_deploy_token("{name}-revoked", revoked), "/* except /login /healthz")],
    leavers: [(with_deploy_token("{name}-spare", spare), revoke)],
  }
}

test "teams may read each other's certificates, and nothing more" {
  set_time_limit(5m)
  access_test.run(with_server, set_up_team, [
    :shared("GET /chain"),
    :shared("GET /below"),
    :shared("GET /certificates"),
    :shared("GET /leaves.csv"),
    :shared("GET /notices"),
    :shared_reply("POST /certificates"),  // It's what /chain shows, up through anyone's issuers.
  ])
}

test "a stranger or a revoked deploy token can't tell that a certificate is registered" {
  set_time_limit(5m)
  two_worlds.run(with_server, worlds => {
    admin = log_in()
    script = deploy_script(admin, "pay")
    created = admin.post("/teams/pay/keys", `{"label":"old"}`)
    revoked = with_deploy_token("revoked", created)
    expect revoked.get("/certificates").status() == 200
    expect admin.delete("/teams/pay/keys/{created.text_at("id")}").status() == 204

    _ = worlds.secretly(
      owner: script,
      outsiders: [anonymous(), revoked],
      () => register(script, "payroll", "payroll", 20),
    )
    wait(1m)  // for a notice
    worlds.also_get(["/chain?subject=payroll", "/below?subject=payroll"])
  })
}

test "no sequence of requests breaks a rule" (seed: request_search.Seed) {
  set_time_limit(5m)
  request_search.run(with_server, seed, set_up_team)
}
