// Helpers for the tests that run the real server on a simulated network, disk and clock.
import json
import server/scenarios {
  Checkpoint, Reply, TestClient, anonymous, as_user, day, kill, mail_relay_address, set_peer, start,
  wait,
}
import ../main

// ## The server and its callers

pub fn with_server(scene: fn()) {
  scenarios.run(
    main.main,
    settings: [
      "ADMIN_NAME=admin",
      "ADMIN_PASSWORD=a long password",
      "MAIL_FROM=certs@example.com",
      "SMTP={mail_relay_address("smtp")}",
    ],
    scene,
  )
}

// Kills the server and starts it again. These settings stay for later starts too.
pub fn restart(settings: [Text] = []) {
  kill()
  start(settings)
}

// The relay works again, and the admin has all unsent mail tried.
pub fn recover(admin: TestClient) {
  set_peer("smtp", :ok)
  expect admin.post("/notices/retry", "").status() == 204
}

pub fn log_in() -> TestClient {
  as_user("admin")
    .with_login(anonymous().post("/login", `{"name":"admin","password":"a long password"}`))
}

// `created` is the reply that has the token.
pub fn with_deploy_token(name: Str, created: Reply) -> TestClient {
  as_user(name).with_header("authorization", "Bearer {created.text_at("key")}")
}

pub fn deploy_script(admin: TestClient, team: Str) -> TestClient {
  with_deploy_token(team, admin.post("/teams/{team}/keys", `{"label":"deploy"}`))
}

pub data Teams { admin: TestClient, pki: TestClient, pay: TestClient, web: TestClient }

// Pki has registered Pat's `root`, which has no key and no kind.
pub fn set_up(root_day: Int = 3_000) -> Teams {
  admin = log_in()
  pki = deploy_script(admin, "pki")
  _ = register(pki, "root", "root", root_day, "pat@example.com")
  Teams { admin, pki, pay: deploy_script(admin, "pay"), web: deploy_script(admin, "web") }
}

// ## Registering

// A scene starts on day 0, nine hours after this time.
pub fn on_day(number: Int) -> Moment { Moment.from_seconds(1_803_859_200) + day * number }

pub fn registration(
  subject: Str,
  issuer: Str,
  expiry_day: Int,
  owner: Str,
  kind: Str? = none,
  key_id: Str? = none,
  issuer_key_id: Str? = none,
  auto_renew: Bool? = none,
) -> Text {
  var body = json.object()
    .put("subject", subject)
    .put("issuer", issuer)
    .put("expires_at", "{on_day(expiry_day)}")
    .put("owner", owner)
  if kind is some(name) { body = body.put("kind", name) }
  if key_id is some(key) { body = body.put("key_id", key) }
  if issuer_key_id is some(key) { body = body.put("issuer_key_id", key) }
  if auto_renew is some(is_marked) { body = body.put("auto_renew", is_marked) }
  body.finish()
}

pub fn register(
  client: TestClient,
  subject: Str,
  issuer: Str,
  expiry_day: Int,
  owner: Str = "pki@example.com",
  kind: Str? = none,
  key_id: Str? = none,
  issuer_key_id: Str? = none,
  auto_renew: Bool? = none,
) -> Reply {
  client.post(
    "/certificates",
    registration(subject, issuer, expiry_day, owner, kind, key_id, issuer_key_id, auto_renew),
  )
}

// Registers Pat's `int` below the root.
pub fn register_int(
  client: TestClient,
  expiry_day: Int,
  kind: Str? = none,
  key_id: Str? = none,
) -> Reply {
  register(client, "int", "root", expiry_day, "pat@example.com", kind, key_id)
}

// Registers a certificate of kind "leaf". An issuer such as "int/aa01" has a key.
pub fn register_leaf(
  client: TestClient,
  subject: Str,
  issuer: Str,
  expiry_day: Int,
  owner: Str = "ann@example.com",
  auto_renew: Bool? = none,
) -> Reply {
  (name, issuer_key_id) = issuer.cut('/')
  register(client, subject, name, expiry_day, owner, "leaf", none, issuer_key_id, auto_renew)
}

// Sends a `registration` with one more field, whose value may be any JSON.
pub fn register_with_json(client: TestClient, body: Str, field: Str, value: Str) -> Reply {
  client.post("/certificates", body.trim_suffix("}") + ",{json.quote(field)}:{value}}")
}

// ## Reading replies and mail

// Returns the subject and any key of each item in a reply's list, as in "int/aa01".
pub fn ids_in(reply: Reply, list: Str = "certificates") -> List<Text> {
  List.filled_by(reply.int_at("{list}.size"), i => {
    (subject, key_path) = (reply.text_at("{list}.{i}.subject"), "{list}.{i}.key_id")
    if reply.json_at(key_path) == "null" { subject } else { "{subject}/{reply.text_at(key_path)}" }
  })
}

pub fn between(text: Str, before: Str, after: Str) -> Text {
  (text.cut_text(before).1 else panic("a mail lacks {before}")).cut_text(after).0
}

// Returns the owner's leaves that a mail lists, each with the time that it's said to last until.
pub fn lifetimes_in(body: Str) -> List<(Text, Text)> {
  lists = body.cut_text("leaves of yours").1 else return []
  lines = lists.cut_text("Its chain").0.lines().filter(line => line.starts_with("  "))
  lines.map(line => {
    (subject, note) = line.trim().cut_text(" (")
    until = if note is some(own) { between(own, " at ", ")") } else { between(body, " at ", ":\n") }
    (copy subject, until)
  })
}

pub fn leaves_in(body: Str) -> List<Text> { lifetimes_in(body).map(leaf => copy leaf.0) }

// Returns the certificates that a mail is about, as in "int (key aa01) over 2", where that's the
// number of leaves below it.
pub fn about_in(body: Str) -> Text {
  lines = between(body, "Z:\n\n", "\n\n").lines().map(line => {
    if line.contains("It's yours") { "over {between(line, "has ", " ")}" } else { copy line.trim() }
  })

  lines.join(" ")
}

// Waits for a sweep, and returns a line for each mail that anyone has had.
pub fn mails(since: Checkpoint) -> List<Text> {
  wait(2m)
  var lines = List<Text>()
  for name in ["ann", "bo", "pat"] {
    for mail in since.outgoing_calls("MAIL {name}@example.com") {
      days = between(mail.body, "your only ", "-day")
      leaves = leaves_in(mail.body).join(" and ")
      naming = if leaves.is_empty() { Text() } else { ", naming {leaves}" }
      lines.push("{name}: {days}-day about {about_in(mail.body)}{naming}")

      // Its subject line names the same certificate as its text.
      first_named = between(mail.body, "Z:\n\n  ", "\n").cut_text(" (key").0
      expect between(mail.header("subject"), ": ", " (key") == first_named
    }
  }

  expect since.outgoing_calls("MAIL").size == lines.size
  lines
}

// Returns the lines of `mails` that are Ann's.
pub fn anns_mails(since: Checkpoint) -> List<Text> {
  mails(since).filter(mail => mail.starts_with("ann"))
}
