import server/scenarios { Reply, TestClient, kill, start }
import ./helpers { deploy_script, log_in, register, registration, with_server }

with scenarios

data Teams { admin: TestClient, pki: TestClient, pay: TestClient, web: TestClient }

// Pki has registered a root, which has no kind.
fn set_up() -> Teams {
  admin = log_in()
  pki = deploy_script(admin, "pki")
  _ = register(pki, "root", "root", 3_000)
  Teams { admin, pki, pay: deploy_script(admin, "pay"), web: deploy_script(admin, "web") }
}

// Registers a certificate below the root, with any JSON as its kind.
fn post_with_kind(client: TestClient, subject: Str, expiry_day: Int, kind_json: Str) -> Reply {
  body = registration(subject, "root", expiry_day, "pki@example.com", kind: "KIND")
  client.post("/certificates", body.replace(`"KIND"`, kind_json))
}

fn kind_of(client: TestClient, subject: Str) -> Text {
  client.get("/chain?subject={subject}").json_at("certificate.kind")
}

test "any other kind is refused by name" {
  with_server(() => {
    pay = set_up().pay
    for kind in [`"Leaf"`, `""`, "1", "0", "true", `["leaf"]`, `{"leaf":null}`, `{"leaf":[]}`] {
      reply = post_with_kind(pay, "d", 90, kind)
      expect reply.status() == 400 and reply.text_at("field") == "kind"
    }

    expect pay.get("/chain?subject=d").status() == 404
  })
}

test "a kind outlasts a restart and a renewal that sends none, but not a removal" {
  with_server(() => {
    pay = set_up().pay
    expect register(pay, "d", "root", 90, kind: "leaf").json_at("kind") == `"leaf"`

    kill()
    start([])
    expect kind_of(pay, "d") == `"leaf"`
    expect register(pay, "d", "root", 100).json_at("kind") == `"leaf"`
    expect post_with_kind(pay, "d", 110, "null").json_at("kind") == `"leaf"`
    listing = pay.get("/certificates")
    expect listing.json_at("certificates.0.kind") == `"leaf"`
    expect listing.json_at("certificates.1.kind") == "null"

    expect pay.delete("/certificates?subject=d").status() == 204
    expect register(pay, "d", "root", 90).json_at("kind") == "null"
  })
}

test "only the admin and a certificate's own team can set or change its kind" {
  with_server(() => {
    Teams { admin, pki, pay, .. } = set_up()
    expect register(pki, "int", "root", 20, kind: "issuer").status() == 201
    expect register(pay, "int", "root", 20).status() == 200
    expect post_with_kind(pay, "int", 20, "null").status() == 200
    expect register(pay, "int", "root", 20, kind: "issuer").status() == 200
    expect register(pay, "int", "root", 20, kind: "leaf").status() == 403
    expect register(pay, "root", "root", 3_000, kind: "issuer").status() == 403
    expect kind_of(pay, "int") == `"issuer"` and kind_of(pay, "root") == "null"

    expect register(admin, "int", "root", 20, kind: "leaf").json_at("kind") == `"leaf"`
    expect register(pki, "int", "root", 20, kind: "issuer").json_at("kind") == `"issuer"`
  })
}
