// Leaves that are marked as renewing themselves.
import server/scenarios { Reply, TestClient, kill, start }
import ./helpers { deploy_script, log_in, register, registration, with_server }

with scenarios

data Teams { admin: TestClient, pki: TestClient, pay: TestClient, web: TestClient }

// Pki has registered Pat's root.
fn set_up() -> Teams {
  admin = log_in()
  pki = deploy_script(admin, "pki")
  _ = register(pki, "root", "root", 3_000, "pat@example.com")
  Teams { admin, pki, pay: deploy_script(admin, "pay"), web: deploy_script(admin, "web") }
}

// Registers a leaf of Ann's.
fn leaf(
  client: TestClient,
  subject: Str,
  expiry_day: Int,
  auto_renew: Bool? = none,
  issuer: Str = "root",
) -> Reply {
  register(client, subject, issuer, expiry_day, "ann@example.com", "leaf", auto_renew: auto_renew)
}

// The same, with any JSON as its `auto_renew`.
fn leaf_with_json(client: TestClient, subject: Str, expiry_day: Int, auto_renew: Str) -> Reply {
  body = registration(subject, "root", expiry_day, "ann@example.com", "leaf", auto_renew: true)
  client.post("/certificates", body.replace("true", auto_renew))
}

// Returns a registration's status, and the `auto_renew` that it shows.
fn outcome(reply: Reply) -> Text { "{reply.status()} {reply.json_at("auto_renew")}" }

fn shown(client: TestClient, subject: Str) -> Text {
  client.get("/chain?subject={subject}").json_at("certificate.auto_renew")
}

test "auto_renew outlasts a restart and a renewal that sends none, but not a removal" {
  with_server(() => {
    pay = set_up().pay
    expect outcome(leaf(pay, "a", 300, true)) == "201 true"
    expect outcome(leaf(pay, "a", 310)) == "200 true"
    expect outcome(leaf_with_json(pay, "a", 320, "null")) == "200 true"

    kill()
    start([])
    expect shown(pay, "a") == "true" and shown(pay, "root") == "false"

    expect pay.delete("/certificates?subject=a").status() == 204
    expect outcome(leaf(pay, "a", 320)) == "201 false"
  })
}

test "any auto_renew but true or false is refused by name" {
  with_server(() => {
    pay = set_up().pay
    _ = leaf(pay, "c", 300)
    for value in [`"true"`, `""`, "1", "0", "[true]", `{}`] {
      reply = leaf_with_json(pay, "c", 300, value)
      expect reply.status() == 400 and reply.text_at("field") == "auto_renew"
    }

    expect shown(pay, "c") == "false"
  })
}

test "only the admin and a certificate's own team can mark or unmark it" {
  with_server(() => {
    Teams { admin, pay, web, .. } = set_up()
    _ = leaf(pay, "c", 300)
    expect leaf(web, "c", 300, true).status() == 403 and shown(pay, "c") == "false"
    expect outcome(leaf(web, "c", 300, false)) == "200 false"

    by_admin = leaf(admin, "c", 300, true)
    expect outcome(by_admin) == "200 true" and by_admin.text_at("team") == "pay"

    expect leaf(web, "c", 300, false).status() == 403 and shown(pay, "c") == "true"
    expect outcome(leaf(web, "c", 300)) == "200 true"
    expect outcome(leaf(web, "c", 300, true)) == "200 true"
    expect outcome(leaf(pay, "c", 300, false)) == "200 false"
  })
}
