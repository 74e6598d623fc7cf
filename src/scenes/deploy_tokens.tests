import tasks
import server/scenarios { day, move_clock }
import ./helpers { deploy_script, log_in, on_day, register, with_deploy_token, with_server }

with scenarios

test "a deploy token works until it's revoked, and the team's next one takes over its certificates" {
  with_server(() => {
    admin = log_in()
    created = admin.post("/teams/pay/keys", `{"label":"ci"}`)
    script = with_deploy_token("pay", created)
    expect register(script, "api", "issuing", 60).status() == 201
    expect script.get("/chain?subject=api").text_at("certificate.team") == "pay"

    listed = admin.get("/teams/pay/keys")
    expect listed.text_at("keys.0.label") == "ci" and not listed.contains(created.text_at("key"))

    expect admin.delete("/teams/pay/keys/{created.text_at("id")}").status() == 204
    expect register(script, "api", "issuing", 90).status() == 401
    expect register(deploy_script(admin, "pay"), "api", "issuing", 90).status() == 200
  })
}

test "only the admin and a certificate's own team can change it" {
  with_server(() => {
    admin = log_in()
    (pay, web) = (deploy_script(admin, "pay"), deploy_script(admin, "web"))
    _ = register(admin, "root", "root", 900)
    _ = register(pay, "api", "root", 60)

    for subject in ["root", "api"] {
      expect register(web, subject, "root", 999).status() == 403
      expect web.delete("/certificates?subject={subject}").status() == 403
    }

    // A script may send its whole chain, as long as that changes nothing of anyone else's.
    expect register(web, "root", "root", 900).status() == 200
    expect web.get("/chain?subject=root").json_at("certificate.team") == "null"
    expect web.get("/chain?subject=api").text_at("certificate.effective_expiry") == "{on_day(60)}"

    expect register(admin, "api", "root", 70).status() == 200
    expect pay.delete("/certificates?subject=api").status() == 204
  })
}

test "when two teams register one subject at once, only one gets it" {
  with_server(() => {
    admin = log_in()
    scripts = [deploy_script(admin, "pay"), deploy_script(admin, "web")]
    statuses = simulate(only: [], () => {
      tasks.map_index(2, i => register(scripts[i], "api", "root", 60 + i).status())
    })

    expect statuses.sorted() == [201, 403]
  })
}

test "a deploy token can't make others, and an old session needs the password to" {
  with_server(() => {
    admin = log_in()
    expect deploy_script(admin, "pay").post("/teams/pay/keys", `{"label":"x"}`).status() == 401

    move_clock(day)
    expect admin.post("/teams/pay/keys", `{"label":"x"}`).status() == 403
    expect admin.post("/teams/pay/keys", `{"label":"x","password":"a long password"}`).status()
      == 201
  })
}

test "the admin can change their password" {
  with_server(() => {
    admin = log_in()
    body = `{"password":"a long password","new_password":"a longer password"}`
    expect admin.post("/password", body).status() == 200
    expect admin.get("/certificates").status() == 401
    expect admin.post("/login", `{"name":"admin","password":"a longer password"}`).status() == 200
  })
}
