import csv
import server/scenarios { Checkpoint, Reply, TestClient, checkpoint, kill, start, wait }
import ./helpers {
  between, deploy_script, leaves_in, log_in, on_day, register, registration, with_server,
}

with scenarios

data Teams { admin: TestClient, pki: TestClient, pay: TestClient, web: TestClient }

// Pki has registered a root, which has no kind.
fn set_up() -> Teams {
  admin = log_in()
  pki = deploy_script(admin, "pki")
  _ = register(pki, "root", "root", 3_000)
  Teams { admin, pki, pay: deploy_script(admin, "pay"), web: deploy_script(admin, "web") }
}

// Registers a certificate below the root, with any JSON as its kind.
fn post_with_kind(client: TestClient, subject: Str, expiry_day: Int, kind_json: Str) -> Reply {
  body = registration(subject, "root", expiry_day, "pki@example.com", kind: "KIND")
  client.post("/certificates", body.replace(`"KIND"`, kind_json))
}

fn kind_of(client: TestClient, subject: Str) -> Text {
  client.get("/chain?subject={subject}").json_at("certificate.kind")
}

test "any other kind is refused by name" {
  with_server(() => {
    pay = set_up().pay
    for kind in [`"Leaf"`, `""`, "1", "0", "true", `["leaf"]`, `{"leaf":null}`, `{"leaf":[]}`] {
      reply = post_with_kind(pay, "d", 90, kind)
      expect reply.status() == 400 and reply.text_at("field") == "kind"
    }

    expect pay.get("/chain?subject=d").status() == 404
  })
}

test "a kind outlasts a restart and a renewal that sends none, but not a removal" {
  with_server(() => {
    pay = set_up().pay
    expect register(pay, "d", "root", 90, kind: "leaf").json_at("kind") == `"leaf"`

    kill()
    start([])
    expect kind_of(pay, "d") == `"leaf"`
    expect register(pay, "d", "root", 100).json_at("kind") == `"leaf"`
    expect post_with_kind(pay, "d", 110, "null").json_at("kind") == `"leaf"`
    listing = pay.get("/certificates")
    expect listing.json_at("certificates.0.kind") == `"leaf"`
    expect listing.json_at("certificates.1.kind") == "null"

    expect pay.delete("/certificates?subject=d").status() == 204
    expect register(pay, "d", "root", 90).json_at("kind") == "null"
  })
}

test "only the admin and a certificate's own team can set or change its kind" {
  with_server(() => {
    Teams { admin, pki, pay, .. } = set_up()
    expect register(pki, "int", "root", 20, kind: "issuer").status() == 201
    expect register(pay, "int", "root", 20).status() == 200
    expect post_with_kind(pay, "int", 20, "null").status() == 200
    expect register(pay, "int", "root", 20, kind: "issuer").status() == 200
    expect register(pay, "int", "root", 20, kind: "leaf").status() == 403
    expect register(pay, "root", "root", 3_000, kind: "issuer").status() == 403
    expect kind_of(pay, "int") == `"issuer"` and kind_of(pay, "root") == "null"

    expect register(admin, "int", "root", 20, kind: "leaf").json_at("kind") == `"leaf"`
    expect register(pki, "int", "root", 20, kind: "issuer").json_at("kind") == `"issuer"`
  })
}

// Returns a line for each mail that this person has had.
fn inbox(since: Checkpoint, name: Str) -> List<Text> {
  since.outgoing_calls("MAIL {name}@example.com").map(mail => {
    days = between(mail.body, "your only ", "-day")
    about = between(mail.header("subject"), ": ", "\n")
    leaves = leaves_in(mail.body).join(" and ")
    "{days}-day about {about}, naming {leaves}"
  })
}

// Returns the subject and the effective expiry in each row of the CSV.
fn exported(client: TestClient) -> List<Text> {
  csv.rows(client.get("/leaves.csv").body, ',')[1..].map(row => "{row[0]} {row[4]}")
}

test "a leaf stays listed and brings its mail when another team names it as an issuer" {
  with_server(() => {
    (teams, since) = (set_up(), checkpoint())
    _ = register(teams.pay, "api", "root", 900, "ann@example.com", "leaf")
    _ = register(teams.web, "stray", "api", 800, "ed@example.com")
    renewed = register(teams.pay, "api", "root", 5, "ann@example.com")
    wait(2m)
    expect inbox(since, "ann") == ["7-day about api, naming api"]
    expect inbox(since, "ed") == ["7-day about api, naming stray"]
    expect exported(teams.pay) == ["api {on_day(5)}", "stray {on_day(5)}"]

    expect renewed.status() == 200 and renewed.text_at("kind") == "leaf"
    expect renewed.json_at("is_leaf") == "true"
    leaves = teams.pay.get("/certificates?only=leaves")
    expect leaves.int_at("certificates.size") == 2
    expect leaves.text_at("certificates.0.subject") == "api"
  })
}

test "a certificate that was taken for an issuer can be made a leaf, and is mailed just once" {
  with_server(() => {
    (teams, since) = (set_up(), checkpoint())
    _ = register(teams.pay, "api", "root", 900, "ann@example.com")
    _ = register(teams.web, "stray", "api", 800, "ed@example.com")
    _ = register(teams.pay, "api", "root", 5, "ann@example.com")
    wait(2m)
    expect inbox(since, "ed") == ["7-day about api, naming stray"]
    expect exported(teams.pay) == ["stray {on_day(5)}"]

    // Ann is told as the owner of an issuer, so the mail lists no leaf.
    expect inbox(since, "ann") == ["7-day about api, naming "]

    for kind in ["leaf", "issuer", "leaf"] {
      expect register(teams.pay, "api", "root", 5, "ann@example.com", kind).status() == 200
      wait(2m)
      expect inbox(since, "ann") == ["7-day about api, naming "]
      expect exported(teams.pay).has("api {on_day(5)}") == (kind == "leaf")
      expect since.outgoing_calls("MAIL").size == 2
    }
  })
}

test "an issuer is never a leaf, and a leaf is named along with one that hangs from it" {
  with_server(() => {
    (teams, since) = (set_up(), checkpoint())
    added = register(teams.pki, "int", "root", 20, kind: "issuer")
    wait(2m)
    expect since.outgoing_calls("MAIL").is_empty() and exported(teams.pki).is_empty()
    expect added.status() == 201 and added.json_at("is_leaf") == "false"

    _ = register(teams.pay, "api", "int", 80, "ann@example.com", "leaf")
    _ = register(teams.pay, "sub", "api", 70, "ann@example.com")
    wait(2m)
    expect inbox(since, "ann") == ["30-day about int, naming api and sub"]
    expect inbox(since, "pki") == ["30-day about int, naming "]
    expect since.outgoing_calls("MAIL").size == 2
  })
}
