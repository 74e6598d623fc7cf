// Leaves that are marked as renewing themselves.
import csv
import server/scenarios { Reply, TestClient, checkpoint, day, move_clock, set_peer, wait }
import ./helpers {
  Teams, between, mails, on_day, register, register_int, register_leaf, register_with_json,
  registration, restart, set_up, with_server,
}

with scenarios

// Returns a registration's status, and the `auto_renew` that it shows.
fn outcome(reply: Reply) -> Text { "{reply.status()} {reply.json_at("auto_renew")}" }

fn shown(client: TestClient, subject: Str) -> Text {
  client.get("/chain?subject={subject}").json_at("certificate.auto_renew")
}

fn notice_count(client: TestClient) -> Int { client.get("/notices").int_at("notices.size") }

test "auto_renew outlasts a restart and a renewal that sends none, but not a removal" {
  with_server(() => {
    pay = set_up().pay
    expect outcome(register_leaf(pay, "a", "root", 300, auto_renew: true)) == "201 true"
    expect outcome(register_leaf(pay, "a", "root", 310)) == "200 true"
    body = registration("a", "root", 320, "ann@example.com", "leaf")
    expect outcome(register_with_json(pay, body, "auto_renew", "null")) == "200 true"

    restart()
    expect shown(pay, "a") == "true" and shown(pay, "root") == "false"

    expect pay.delete("/certificates?subject=a").status() == 204
    expect outcome(register_leaf(pay, "a", "root", 320)) == "201 false"
  })
}

test "any auto_renew but true or false is refused by name" {
  with_server(() => {
    pay = set_up().pay
    _ = register_leaf(pay, "c", "root", 300)
    for value in [`"true"`, `""`, "1", "0", "[true]", `{}`] {
      body = registration("c", "root", 300, "ann@example.com", "leaf")
      reply = register_with_json(pay, body, "auto_renew", value)
      expect reply.status() == 400 and reply.text_at("field") == "auto_renew"
    }

    expect shown(pay, "c") == "false"
  })
}

test "only the admin and a certificate's own team can mark or unmark it" {
  with_server(() => {
    Teams { admin, pay, web, .. } = set_up()
    _ = register_leaf(pay, "c", "root", 300)
    expect register_leaf(web, "c", "root", 300, auto_renew: true).status() == 403
      and shown(pay, "c") == "false"
    expect outcome(register_leaf(web, "c", "root", 300, auto_renew: false)) == "200 false"

    by_admin = register_leaf(admin, "c", "root", 300, auto_renew: true)
    expect outcome(by_admin) == "200 true" and by_admin.text_at("team") == "pay"

    expect register_leaf(web, "c", "root", 300, auto_renew: false).status() == 403
      and shown(pay, "c") == "true"
    expect outcome(register_leaf(web, "c", "root", 300)) == "200 true"
    expect outcome(register_leaf(web, "c", "root", 300, auto_renew: true)) == "200 true"
    expect outcome(register_leaf(pay, "c", "root", 300, auto_renew: false)) == "200 false"
  })
}

test "renewing a marked leaf brings no mail, until it's unmarked or registered afresh" {
  with_server(() => {
    (pay, since) = (set_up().pay, checkpoint())
    added = register_leaf(pay, "a", "root", 1, auto_renew: true)
    expect outcome(added) == "201 true" and added.text_at("limited_by") == "a"
    expect added.text_at("effective_expiry") == "{on_day(1)}" and mails(since).is_empty()
    expect outcome(register_leaf(pay, "a", "root", 2)) == "200 true" and mails(since).is_empty()
    body = registration("a", "root", 3, "ann@example.com", "leaf")
    expect outcome(register_with_json(pay, body, "auto_renew", "null")) == "200 true"
      and mails(since).is_empty()
    restart()
    expect shown(pay, "a") == "true" and mails(since).is_empty() and notice_count(pay) == 0

    expect outcome(register_leaf(pay, "b", "root", 5)) == "201 false"
    expect mails(since) == ["ann: 7-day about b, naming b"]
    for listing in [pay.get("/certificates"), pay.get("/below?subject=root")] {
      expect listing.json_at("certificates.0.auto_renew") == "true"
      expect listing.json_at("certificates.1.auto_renew") == "false"
    }

    sheet = csv.rows(pay.get("/leaves.csv").body, ',')
    expect sheet.map(row => "{row[0]} {row.size}") == ["subject 8", "a 8", "b 8"]

    about_a = "ann: 7-day about a, naming a"
    expect outcome(register_leaf(pay, "a", "root", 4, auto_renew: false)) == "200 false"
      and mails(since)[1..] == [about_a]
    expect outcome(register_leaf(pay, "a", "root", 6, auto_renew: true)) == "200 true"
      and mails(since)[2..].is_empty()
    expect pay.delete("/certificates?subject=a").status() == 204
    expect outcome(register_leaf(pay, "a", "root", 2)) == "201 false"
      and mails(since)[2..] == [about_a]
  })
}

test "a marked leaf that has expired brings a mail just when 0 is a threshold" {
  has_zero = each(true, false)
  with_server(() => {
    if has_zero { restart(["WARN_DAYS=30,7,0"]) }
    (pay, since) = (set_up().pay, checkpoint())
    _ = register_leaf(pay, "a", "root", 1, auto_renew: true)
    expect mails(since).is_empty()

    body = registration("d", "root", 0, "ann@example.com", "leaf", auto_renew: true)
    expect pay.post("/certificates", body.replace("T00:", "T08:")).status() == 201  // an hour ago
    expect mails(since).join("") == if has_zero { "ann: 0-day about d, naming d" } else { "" }

    move_clock(day)
    expect mails(since).size == if has_zero { 2 } else { 0 }
  })
}

test "auto_renew has no effect on an issuer" {
  kind: Str? = each(some("issuer"), none)
  with_server(() => {
    (teams, since) = (set_up(), checkpoint())
    added = register(teams.pki, "int", "root", 20, "pat@example.com", kind, auto_renew: true)
    expect outcome(added) == "201 true" and mails(since).is_empty()

    _ = register_leaf(teams.pay, "e", "int", 80)
    expect mails(since) == ["ann: 30-day about int, naming e", "pat: 30-day about int over 1"]
  })
}

test "a mark has no effect on the chain of a leaf below it" {
  with_server(() => {
    (teams, since) = (set_up(), checkpoint())
    _ = register_leaf(teams.pay, "a", "root", 1, auto_renew: true)
    _ = register(teams.web, "sub", "a", 80, "bo@example.com")
    expect mails(since) == ["ann: 7-day about a over 1", "bo: 7-day about a, naming sub"]
  })
}

test "a marked leaf doesn't hide its issuer, which is mailed about once for each threshold" {
  with_server(() => {
    (teams, since) = (set_up(), checkpoint())
    _ = register_int(teams.pki, 20, "issuer")
    for expiry_day in 1..=3 {
      _ = register_leaf(teams.pay, "a", "int", expiry_day, auto_renew: true)
      expect mails(since) == ["ann: 30-day about int, naming a", "pat: 30-day about int over 1"]
    }

    later = checkpoint()
    move_clock(day * 13)
    _ = register_leaf(teams.pay, "a", "int", 14)
    expect mails(later) == ["ann: 7-day about int, naming a", "pat: 7-day about int over 1"]
  })
}

test "a mail lists a leaf that expires before its issuer apart, with its own expiry" {
  cut_short = "That's when these leaves of yours stop being valid, unless it's renewed:\n\n"
  sooner = "These leaves of yours expire sooner, and no renewal of theirs can outlast it:\n\n"
  (a, d) = ("  a (expires at 2027-03-02T00:00:00Z)\n", "  d (expired at 2027-03-01T00:00:00Z)\n")
  (subjects, expected) = each(
    ("t e d a", "{cut_short}  e\n  t\n\n{sooner}{a}{d}"),
    ("a", "{sooner}{a}"),
    ("e", "{cut_short}  e\n"),
  )

  with_server(() => {
    (teams, since) = (set_up(), checkpoint())
    _ = register_int(teams.pki, 20, "issuer")
    for (subject, expiry_day) in [("t", 20), ("e", 80), ("d", 0), ("a", 1)] {
      if not subjects.contains(subject) { continue }
      _ = register_leaf(teams.pay, subject, "int", expiry_day, auto_renew: subject != "e")
    }

    expect mails(since) is [anns, _] and anns.starts_with("ann: 30-day about int")
    body = since.outgoing_calls("MAIL ann@example.com")[0].body
    expect between(body, "\n  int\n\n", "\nIts chain") == expected
  })
}

test "a marked leaf's mail names its issuer's key, when two keys expire together" {
  with_server(() => {
    (teams, since) = (set_up(), checkpoint())
    for key_id in ["aa", "bb"] { _ = register_int(teams.pki, 20, key_id: key_id) }

    _ = register(teams.pay, "a", "int", 1, "ann@example.com", issuer_key_id: "bb", auto_renew: true)
    expect mails(since)
      == ["ann: 30-day about int (key bb), naming a", "pat: 30-day about int (key bb) over 1"]
  })
}

test "a marked leaf and its issuer bring one 0-day mail, about the first to expire" {
  (leaf_day, issuer_day, first) = each((1, 2, "a"), (2, 1, "int"), (1, 1, "int"))
  with_server(() => {
    restart(["WARN_DAYS=30,7,0"])
    (pay, since) = (set_up().pay, checkpoint())
    _ = register(pay, "int", "root", issuer_day, "ann@example.com", "issuer")
    _ = register_leaf(pay, "a", "int", leaf_day, auto_renew: true)
    expect mails(since) == ["ann: 7-day about int over 1, naming a"]

    for _ in 0..2 {
      move_clock(day)
      expect mails(since)[1..] is [mail] and mail.starts_with("ann: 0-day about {first}")
    }
  })
}

test "a mail that's held up is dropped if its leaf is marked meanwhile" {
  with_server(() => {
    (pay, since) = (set_up().pay, checkpoint())
    set_peer("smtp", :down)
    _ = register_leaf(pay, "a", "root", 1)
    wait(2m)
    expect notice_count(pay) == 1

    _ = register_leaf(pay, "a", "root", 1, auto_renew: true)
    set_peer("smtp", :ok)
    wait(20m)
    expect mails(since).is_empty() and notice_count(pay) == 0
  })
}
