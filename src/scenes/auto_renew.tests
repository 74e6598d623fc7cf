// Leaves that are marked as renewing themselves.
import csv
import server/scenarios {
  Checkpoint, Reply, TestClient, checkpoint, day, kill, move_clock, set_peer, start, wait,
}
import ./helpers {
  between, deploy_script, log_in, mails, on_day, register, registration, with_server,
}

with scenarios

data Teams { admin: TestClient, pki: TestClient, pay: TestClient, web: TestClient }

// Pki has registered Pat's root.
fn set_up() -> Teams {
  admin = log_in()
  pki = deploy_script(admin, "pki")
  _ = register(pki, "root", "root", 3_000, "pat@example.com")
  Teams { admin, pki, pay: deploy_script(admin, "pay"), web: deploy_script(admin, "web") }
}

// Registers a leaf of Ann's.
fn leaf(
  client: TestClient,
  subject: Str,
  expiry_day: Int,
  auto_renew: Bool? = none,
  issuer: Str = "root",
) -> Reply {
  register(client, subject, issuer, expiry_day, "ann@example.com", "leaf", auto_renew: auto_renew)
}

// The same, with any JSON as its `auto_renew`.
fn leaf_with_json(client: TestClient, subject: Str, expiry_day: Int, auto_renew: Str) -> Reply {
  body = registration(subject, "root", expiry_day, "ann@example.com", "leaf", auto_renew: true)
  client.post("/certificates", body.replace("true", auto_renew))
}

// Returns a registration's status, and the `auto_renew` that it shows.
fn outcome(reply: Reply) -> Text { "{reply.status()} {reply.json_at("auto_renew")}" }

fn shown(client: TestClient, subject: Str) -> Text {
  client.get("/chain?subject={subject}").json_at("certificate.auto_renew")
}

test "auto_renew outlasts a restart and a renewal that sends none, but not a removal" {
  with_server(() => {
    pay = set_up().pay
    expect outcome(leaf(pay, "a", 300, true)) == "201 true"
    expect outcome(leaf(pay, "a", 310)) == "200 true"
    expect outcome(leaf_with_json(pay, "a", 320, "null")) == "200 true"

    kill()
    start([])
    expect shown(pay, "a") == "true" and shown(pay, "root") == "false"

    expect pay.delete("/certificates?subject=a").status() == 204
    expect outcome(leaf(pay, "a", 320)) == "201 false"
  })
}

test "any auto_renew but true or false is refused by name" {
  with_server(() => {
    pay = set_up().pay
    _ = leaf(pay, "c", 300)
    for value in [`"true"`, `""`, "1", "0", "[true]", `{}`] {
      reply = leaf_with_json(pay, "c", 300, value)
      expect reply.status() == 400 and reply.text_at("field") == "auto_renew"
    }

    expect shown(pay, "c") == "false"
  })
}

test "only the admin and a certificate's own team can mark or unmark it" {
  with_server(() => {
    Teams { admin, pay, web, .. } = set_up()
    _ = leaf(pay, "c", 300)
    expect leaf(web, "c", 300, true).status() == 403 and shown(pay, "c") == "false"
    expect outcome(leaf(web, "c", 300, false)) == "200 false"

    by_admin = leaf(admin, "c", 300, true)
    expect outcome(by_admin) == "200 true" and by_admin.text_at("team") == "pay"

    expect leaf(web, "c", 300, false).status() == 403 and shown(pay, "c") == "true"
    expect outcome(leaf(web, "c", 300)) == "200 true"
    expect outcome(leaf(web, "c", 300, true)) == "200 true"
    expect outcome(leaf(pay, "c", 300, false)) == "200 false"
  })
}

fn notice_count(client: TestClient) -> Int { client.get("/notices").int_at("notices.size") }

fn restart(settings: [Text] = []) {
  kill()
  start(settings)
}

test "renewing a marked leaf brings no mail, until it's unmarked or registered afresh" {
  with_server(() => {
    (pay, since) = (set_up().pay, checkpoint())
    added = leaf(pay, "a", 1, true)
    expect outcome(added) == "201 true" and added.text_at("limited_by") == "a"
    expect added.text_at("effective_expiry") == "{on_day(1)}" and mails(since).is_empty()
    expect outcome(leaf(pay, "a", 2)) == "200 true" and mails(since).is_empty()
    expect outcome(leaf_with_json(pay, "a", 3, "null")) == "200 true" and mails(since).is_empty()
    restart()
    expect shown(pay, "a") == "true" and mails(since).is_empty() and notice_count(pay) == 0

    expect outcome(leaf(pay, "b", 5)) == "201 false"
    expect mails(since) == ["ann: 7-day about b, naming b"]
    for listing in [pay.get("/certificates"), pay.get("/below?subject=root")] {
      expect listing.json_at("certificates.0.auto_renew") == "true"
      expect listing.json_at("certificates.1.auto_renew") == "false"
    }

    sheet = csv.rows(pay.get("/leaves.csv").body, ',')
    expect sheet.map(row => "{row[0]} {row.size}") == ["subject 8", "a 8", "b 8"]

    about_a = "ann: 7-day about a, naming a"
    expect outcome(leaf(pay, "a", 4, false)) == "200 false" and mails(since)[1..] == [about_a]
    expect outcome(leaf(pay, "a", 6, true)) == "200 true" and mails(since)[2..].is_empty()
    expect pay.delete("/certificates?subject=a").status() == 204
    expect outcome(leaf(pay, "a", 2)) == "201 false" and mails(since)[2..] == [about_a]
  })
}

test "a marked leaf that has expired brings a mail just when 0 is a threshold" {
  has_zero = each(true, false)
  with_server(() => {
    if has_zero { restart(["WARN_DAYS=30,7,0"]) }
    (pay, since) = (set_up().pay, checkpoint())
    _ = leaf(pay, "a", 1, true)
    expect mails(since).is_empty()

    body = registration("d", "root", 0, "ann@example.com", "leaf", auto_renew: true)
    expect pay.post("/certificates", body.replace("T00:", "T08:")).status() == 201  // an hour ago
    expect mails(since).join("") == if has_zero { "ann: 0-day about d, naming d" } else { "" }

    move_clock(day)
    expect mails(since).size == if has_zero { 2 } else { 0 }
  })
}

test "auto_renew has no effect on an issuer" {
  kind: Str? = each(some("issuer"), none)
  with_server(() => {
    (teams, since) = (set_up(), checkpoint())
    added = register(teams.pki, "int", "root", 20, "pat@example.com", kind, auto_renew: true)
    expect outcome(added) == "201 true" and mails(since).is_empty()

    _ = leaf(teams.pay, "e", 80, issuer: "int")
    expect mails(since) == ["ann: 30-day about int, naming e", "pat: 30-day about int over 1"]
  })
}

test "a mark has no effect on the chain of a leaf below it" {
  with_server(() => {
    (teams, since) = (set_up(), checkpoint())
    _ = leaf(teams.pay, "a", 1, true)
    _ = register(teams.web, "sub", "a", 80, "bo@example.com")
    expect mails(since) == ["ann: 7-day about a over 1", "bo: 7-day about a, naming sub"]
  })
}

test "a marked leaf doesn't hide its issuer, which is mailed about once for each threshold" {
  with_server(() => {
    (teams, since) = (set_up(), checkpoint())
    _ = register(teams.pki, "int", "root", 20, "pat@example.com", "issuer")
    for expiry_day in 1..=3 {
      _ = leaf(teams.pay, "a", expiry_day, true, "int")
      expect mails(since) == ["ann: 30-day about int, naming a", "pat: 30-day about int over 1"]
    }

    later = checkpoint()
    move_clock(day * 13)
    _ = leaf(teams.pay, "a", 14, issuer: "int")
    expect mails(later) == ["ann: 7-day about int, naming a", "pat: 7-day about int over 1"]
  })
}

test "a mail lists a leaf that expires before its issuer apart, with its own expiry" {
  cut_short = "That's when these leaves of yours stop being valid, unless it's renewed:\n\n"
  sooner = "These leaves of yours expire sooner, and no renewal of theirs can outlast it:\n\n"
  (a, d) = ("  a (expires at 2027-03-02T00:00:00Z)\n", "  d (expired at 2027-03-01T00:00:00Z)\n")
  (subjects, expected) = each(
    ("t e d a", "{cut_short}  e\n  t\n\n{sooner}{a}{d}"),
    ("a", "{sooner}{a}"),
    ("e", "{cut_short}  e\n"),
  )

  with_server(() => {
    (teams, since) = (set_up(), checkpoint())
    _ = register(teams.pki, "int", "root", 20, "pat@example.com", "issuer")
    for (subject, expiry_day) in [("t", 20), ("e", 80), ("d", 0), ("a", 1)] {
      if not subjects.contains(subject) { continue }
      _ = leaf(teams.pay, subject, expiry_day, subject != "e", "int")
    }

    expect mails(since) is [anns, _] and anns.starts_with("ann: 30-day about int")
    body = since.outgoing_calls("MAIL ann@example.com")[0].body
    expect between(body, "\n  int\n\n", "\nIts chain") == expected
  })
}

test "a marked leaf's mail names its issuer's key, when two keys expire together" {
  with_server(() => {
    (teams, since) = (set_up(), checkpoint())
    for key_id in ["aa", "bb"] {
      _ = register(teams.pki, "int", "root", 20, "pat@example.com", key_id: key_id)
    }

    _ = register(teams.pay, "a", "int", 1, "ann@example.com", issuer_key_id: "bb", auto_renew: true)
    expect mails(since)
      == ["ann: 30-day about int (key bb), naming a", "pat: 30-day about int (key bb) over 1"]
  })
}

test "a marked leaf and its issuer bring one 0-day mail, about the first to expire" {
  (leaf_day, issuer_day, first) = each((1, 2, "a"), (2, 1, "int"), (1, 1, "int"))
  with_server(() => {
    restart(["WARN_DAYS=30,7,0"])
    (pay, since) = (set_up().pay, checkpoint())
    _ = register(pay, "int", "root", issuer_day, "ann@example.com", "issuer")
    _ = leaf(pay, "a", leaf_day, true, "int")
    expect mails(since) == ["ann: 7-day about int over 1, naming a"]

    for _ in 0..2 {
      move_clock(day)
      expect mails(since)[1..] is [mail] and mail.starts_with("ann: 0-day about {first}")
    }
  })
}

test "a mail that's held up is dropped if its leaf is marked meanwhile" {
  with_server(() => {
    (pay, since) = (set_up().pay, checkpoint())
    set_peer("smtp", :down)
    _ = leaf(pay, "a", 1)
    wait(2m)
    expect notice_count(pay) == 1

    _ = leaf(pay, "a", 1, true)
    set_peer("smtp", :ok)
    wait(20m)
    expect mails(since).is_empty() and notice_count(pay) == 0
  })
}

// Returns the lines of `mails` that are Ann's.
fn anns_mails(since: Checkpoint) -> List<Text> {
  mails(since).filter(mail => mail.starts_with("ann"))
}

test "marking or unmarking a leaf brings no second notice for a threshold, until it's renewed" {
  is_marked = each(true, false)
  with_server(() => {
    (teams, since) = (set_up(), checkpoint())
    _ = register(teams.pki, "int", "root", 6, "pat@example.com", "issuer")
    (first, second) = if is_marked { ("int", "a") } else { ("a", "int") }
    for auto_renew in [is_marked, not is_marked, not is_marked, is_marked, not is_marked] {
      _ = leaf(teams.pay, "a", 1, auto_renew, "int")
      expect anns_mails(since) == ["ann: 7-day about {first}, naming a"]
      restart()
    }

    _ = leaf(teams.pay, "a", 2, issuer: "int")
    expect anns_mails(since)[1..] == ["ann: 7-day about {second}, naming a"]
  })
}

test "marking or unmarking a leaf brings the notice of a threshold that its chain hasn't had" {
  is_marked = each(true, false)
  with_server(() => {
    (teams, since) = (set_up(), checkpoint())
    _ = register(teams.pki, "int", "root", 20, "pat@example.com", "issuer")
    _ = leaf(teams.pay, "a", 1, is_marked, "int")
    expect anns_mails(since).size == 1

    _ = leaf(teams.pay, "a", 1, not is_marked, "int")
    expect anns_mails(since).sorted()
      == ["ann: 30-day about int, naming a", "ann: 7-day about a, naming a"]
  })
}

test "a mail that's held up as its leaf is marked or unmarked gives way to one other" {
  is_marked = each(true, false)
  with_server(() => {
    (teams, since) = (set_up(), checkpoint())
    set_peer("smtp", :down)
    _ = register(teams.pki, "int", "root", 6, "pat@example.com", "issuer")
    _ = leaf(teams.pay, "a", 1, is_marked, "int")
    wait(2m)

    _ = leaf(teams.pay, "a", 1, not is_marked, "int")
    set_peer("smtp", :ok)
    wait(20m)
    expect anns_mails(since) == ["ann: 7-day about {if is_marked { "a" } else { "int" }}, naming a"]
  })
}

test "a leaf whose mark has changed keeps no mail from the owner's other leaves" {
  with_server(() => {
    (teams, since) = (set_up(), checkpoint())
    _ = register(teams.pki, "int", "root", 6, "pat@example.com", "issuer")
    _ = leaf(teams.pay, "a", 1, false, "int")
    expect anns_mails(since).size == 1

    _ = leaf(teams.pay, "a", 1, true, "int")
    _ = leaf(teams.pay, "b", 80, issuer: "int")
    expect anns_mails(since)[1..] == ["ann: 7-day about int, naming b and a"]
  })
}

const about_leaf = "ann: 7-day about a, naming a"
const about_issuer = "ann: 7-day about int, naming a"

// Registers Pat's `int`.
fn intermediate(teams: Teams, expiry_day: Int, key_id: Str? = none) {
  _ = register(teams.pki, "int", "root", expiry_day, "pat@example.com", "issuer", key_id)
}

test "marking a leaf holds back no mail about an issuer that's registered later" {
  with_server(() => {
    (teams, since) = (set_up(), checkpoint())
    for auto_renew in [false, true] {
      _ = leaf(teams.pay, "a", 1, auto_renew, "int")
      expect anns_mails(since) == [about_leaf]
    }

    intermediate(teams, 5)
    expect anns_mails(since)[1..] == [about_issuer]
    intermediate(teams, 6)
    expect anns_mails(since)[2..] == [about_issuer]
  })
}

test "marking a leaf holds back mail only while its first issuer to expire is as it was" {
  with_server(() => {
    (teams, since) = (set_up(), checkpoint())
    intermediate(teams, 6)
    _ = leaf(teams.pay, "a", 5, issuer: "int")
    expect anns_mails(since) == [about_leaf]

    _ = leaf(teams.pay, "a", 5, true, "int")
    _ = register(teams.pki, "root", "root", 4_000, "pat@example.com")
    restart()
    expect anns_mails(since) == [about_leaf]

    for expiry_day in [7, 6] {
      intermediate(teams, expiry_day)
      _ = leaf(teams.pay, "a", 5, true, "int")  // This is no change of mark.
      expect anns_mails(since) == [about_leaf, about_issuer]
    }
  })
}

test "marking a leaf holds back no mail about a key that it moves to, then or later" {
  is_marked_first = each(true, false)
  with_server(() => {
    (teams, since) = (set_up(), checkpoint())
    intermediate(teams, 300, "aa")
    intermediate(teams, 5, "bb")
    _ = register(teams.pay, "a", "int", 1, "ann@example.com", "leaf", issuer_key_id: "aa")
    expect anns_mails(since) == [about_leaf]

    _ = leaf(teams.pay, "a", 1, is_marked_first, "int")
    expect anns_mails(since) == [about_leaf]

    _ = register(teams.pay, "a", "int", 1, "ann@example.com", issuer_key_id: "bb", auto_renew: true)
    expect anns_mails(since)[1..] == ["ann: 7-day about int (key bb), naming a"]
  })
}

fn recover(admin: TestClient) {
  set_peer("smtp", :ok)
  expect admin.post("/notices/retry", "").status() == 204
}

test "a leaf whose notice is held back keeps no waiting mail alive" {
  (b_stays, issuers_owner) = (each(false, true), each("pat@example.com", "ann@example.com"))
  with_server(() => {
    (teams, since) = (set_up(), checkpoint())
    _ = register(teams.pki, "int", "root", 6, issuers_owner, "issuer")
    for auto_renew in [false, true] {
      _ = leaf(teams.pay, "a", 1, auto_renew, "int")
      expect anns_mails(since) == [about_leaf]
    }

    set_peer("smtp", :status(451))
    for issuer in ["int", if b_stays { "int" } else { "root" }] {
      _ = leaf(teams.pay, "b", 80, issuer: issuer)
      wait(2m)
    }

    later = checkpoint()
    recover(teams.admin)
    if b_stays {
      expect mails(later) is [mail]
        and mail.starts_with("ann: 7-day about int")
        and mail.ends_with("naming b and a")
    } else {
      expect mails(later).is_empty() and teams.pay.get("/notices").body.count("ann@") == 1
    }
  })
}

test "a leaf that's marked while all mail is put off or refused brings one mail in the end" {
  with_server(() => {
    teams = set_up()
    set_peer("smtp", :status(each(451, 550)))
    intermediate(teams, 6)
    for auto_renew in [false, true] {
      _ = leaf(teams.pay, "a", 1, auto_renew, "int")
      wait(2m)
    }

    since = checkpoint()
    recover(teams.admin)
    expect anns_mails(since) == [about_issuer]
  })
}

// None of these changes the chain of `a`. `move_b` takes `b` below `int`, or away again.
type Step = flip_a | move_b | sweep | put_off | refuse | recover

fn expect_one_notice_for_a(starts_marked: Bool, steps: [Step]) {
  with_server(() => {
    (teams, since) = (set_up(), checkpoint())
    _ = register(teams.pki, "int", "root", 6, "ann@example.com", "issuer")
    var is_marked = starts_marked, has_b = false, is_owed = true
    _ = leaf(teams.pay, "a", 1, is_marked, "int")
    for step in steps {
      match step {
        :flip_a => {
          is_marked = not is_marked
          _ = leaf(teams.pay, "a", 1, is_marked, "int")

          // That notice now counts for `a`, even if its mail only lists `b`.
          if teams.pay.get("/notices").body.contains(`"int"`) { is_owed = false }
        }
        :move_b => {
          has_b = not has_b
          _ = leaf(teams.pay, "b", 80, issuer: if has_b { "int" } else { "root" })
        }
        :sweep => wait(70s)
        :put_off => set_peer("smtp", :status(451), optional: true)
        :refuse => set_peer("smtp", :status(550), optional: true)
        :recover => recover(teams.admin)
      }
    }

    recover(teams.admin)
    named = mails(since).map(mail => between(mail, "naming ", ","))
    expect not named.is_empty()
    if named.find_where(leaves => leaves != "b") is some(first) {
      expect not named[first + 1..].has("a")
    } else {
      expect not is_owed
    }
  })
}

test "however mail is held up, a leaf whose mark changes brings one notice, and no second" (
  starts_marked: Bool,
  drawn: [(Step, Bool); 12],
) {
  set_time_limit(5m)
  var steps = List<Step>()
  for (step, is_hurried) in drawn {
    steps.push(step)
    if not is_hurried { steps.push(:sweep) }
  }

  expect_one_notice_for_a(starts_marked, steps)
}

test "a mail about an unmarked leaf isn't dropped for a later notice that other leaves bring" {
  expect_one_notice_for_a(true, [:put_off, :flip_a, each(:put_off, :sweep), :move_b, :sweep])
}

test "a waiting mail isn't dropped for a refused one, which then doesn't follow it" {
  with_server(() => {
    teams = set_up()
    set_peer("smtp", :status(550))
    intermediate(teams, 6)
    _ = leaf(teams.pay, "a", 1, false, "int")
    wait(2m)

    set_peer("smtp", :status(451))
    _ = leaf(teams.pay, "a", 1, true, "int")
    for issuer in ["int", "root"] {
      _ = leaf(teams.pay, "b", 80, issuer: issuer)
      wait(2m)
    }

    since = checkpoint()
    set_peer("smtp", :ok)
    wait(20m)
    expect anns_mails(since) == [about_issuer]

    _ = leaf(teams.pay, "a", 1, false, "int")
    recover(teams.admin)
    expect anns_mails(since) == [about_issuer]
  })
}
