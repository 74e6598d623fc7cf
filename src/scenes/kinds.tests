import csv
import server/scenarios { TestClient, checkpoint }
import ./helpers {
  Teams, mails, on_day, register, register_int, register_with_json, registration, restart, set_up,
  with_server,
}

with scenarios

fn kind_of(client: TestClient, subject: Str) -> Text {
  client.get("/chain?subject={subject}").json_at("certificate.kind")
}

// Returns the subject and the effective expiry in each row of the CSV.
fn exported(client: TestClient) -> List<Text> {
  csv.rows(client.get("/leaves.csv").body, ',')[1..].map(row => "{row[0]} {row[4]}")
}

test "any other kind is refused by name" {
  with_server(() => {
    pay = set_up().pay
    for kind in [`"Leaf"`, `""`, "1", "0", "true", `["leaf"]`, `{"leaf":null}`, `{"leaf":[]}`] {
      body = registration("d", "root", 90, "pat@example.com")
      reply = register_with_json(pay, body, "kind", kind)
      expect reply.status() == 400 and reply.text_at("field") == "kind"
    }

    expect pay.get("/chain?subject=d").status() == 404
  })
}

test "a kind outlasts a restart and a renewal that sends none, but not a removal" {
  with_server(() => {
    pay = set_up().pay
    expect register(pay, "d", "root", 90, kind: "leaf").json_at("kind") == `"leaf"`

    restart()
    expect kind_of(pay, "d") == `"leaf"`
    expect register(pay, "d", "root", 100).json_at("kind") == `"leaf"`
    body = registration("d", "root", 110, "pat@example.com")
    expect register_with_json(pay, body, "kind", "null").json_at("kind") == `"leaf"`
    listing = pay.get("/certificates")
    expect listing.json_at("certificates.0.kind") == `"leaf"`
    expect listing.json_at("certificates.1.kind") == "null"

    expect pay.delete("/certificates?subject=d").status() == 204
    expect register(pay, "d", "root", 90).json_at("kind") == "null"
  })
}

test "only the admin and a certificate's own team can set or change its kind" {
  with_server(() => {
    Teams { admin, pki, pay, .. } = set_up()
    expect register_int(pki, 20, "issuer").status() == 201
    expect register_int(pay, 20).status() == 200
    body = registration("int", "root", 20, "pat@example.com")
    expect register_with_json(pay, body, "kind", "null").status() == 200
    expect register_int(pay, 20, "issuer").status() == 200
    expect register_int(pay, 20, "leaf").status() == 403
    expect register(pay, "root", "root", 3_000, "pat@example.com", "issuer").status() == 403
    expect kind_of(pay, "int") == `"issuer"` and kind_of(pay, "root") == "null"

    expect register_int(admin, 20, "leaf").json_at("kind") == `"leaf"`
    expect register_int(pki, 20, "issuer").json_at("kind") == `"issuer"`
  })
}

test "a leaf stays listed and brings its mail when another team names it as an issuer" {
  with_server(() => {
    (teams, since) = (set_up(), checkpoint())
    _ = register(teams.pay, "api", "root", 900, "ann@example.com", "leaf")
    _ = register(teams.web, "stray", "api", 800, "bo@example.com")
    renewed = register(teams.pay, "api", "root", 5, "ann@example.com")
    expect mails(since)
      == ["ann: 7-day about api over 1, naming api", "bo: 7-day about api, naming stray"]
    expect exported(teams.pay) == ["api {on_day(5)}", "stray {on_day(5)}"]

    expect renewed.status() == 200 and renewed.text_at("kind") == "leaf"
    expect renewed.json_at("is_leaf") == "true"
    leaves = teams.pay.get("/certificates?only=leaves")
    expect leaves.int_at("certificates.size") == 2
    expect leaves.text_at("certificates.0.subject") == "api"
  })
}

test "a certificate that was taken for an issuer can be made a leaf, and is mailed just once" {
  with_server(() => {
    (teams, since) = (set_up(), checkpoint())
    _ = register(teams.pay, "api", "root", 900, "ann@example.com")
    _ = register(teams.web, "stray", "api", 800, "bo@example.com")
    _ = register(teams.pay, "api", "root", 5, "ann@example.com")
    expect exported(teams.pay) == ["stray {on_day(5)}"]

    // Ann is told as the owner of an issuer, so the mail lists no leaf.
    first = mails(since)
    expect first == ["ann: 7-day about api over 1", "bo: 7-day about api, naming stray"]

    for kind in ["leaf", "issuer", "leaf"] {
      expect register(teams.pay, "api", "root", 5, "ann@example.com", kind).status() == 200
      expect mails(since) == first
      expect exported(teams.pay).has("api {on_day(5)}") == (kind == "leaf")
    }
  })
}

test "an issuer is never a leaf, and a leaf is named along with one that hangs from it" {
  with_server(() => {
    (teams, since) = (set_up(), checkpoint())
    added = register_int(teams.pki, 20, "issuer")
    expect mails(since).is_empty() and exported(teams.pki).is_empty()
    expect added.status() == 201 and added.json_at("is_leaf") == "false"

    _ = register(teams.pay, "api", "int", 80, "ann@example.com", "leaf")
    _ = register(teams.pay, "sub", "api", 70, "ann@example.com")
    expect mails(since)
      == ["ann: 30-day about int, naming api and sub", "pat: 30-day about int over 2"]
  })
}
