import json
import sim { FaultKind }
import server/scenarios {
  Checkpoint, TestClient, checkpoint, close, day, kill, listen_at, move_clock, set_peer, start,
  wait, write, write_bytes_until,
}
import ./helpers { log_in, mails, recover, register, register_leaf, restart, set_up, with_server }

with scenarios

// Ann has api and jobs, and Bo has www, below an intermediate that expires on this day.
fn register_fleet(admin: TestClient, expiry_day: Int) {
  _ = register(admin, "root", "root", 900)
  _ = register(admin, "issuing", "root", expiry_day)
  _ = register(admin, "api", "issuing", 90, "ann@example.com")
  _ = register(admin, "jobs", "issuing", 90, "ann@example.com")
  _ = register(admin, "www", "issuing", 90, "bo@example.com")
}

// Returns the subject line of each mail that this person has had.
fn subject_lines(since: Checkpoint, name: Str) -> List<Text> {
  since.outgoing_calls("MAIL {name}@example.com").map(mail => mail.header("subject"))
}

fn last_text(since: Checkpoint, name: Str) -> Text {
  since.outgoing_calls("MAIL {name}@example.com").last()?.body else panic("there's no mail")
}

test "each owner gets one mail at each threshold, which names just their leaves" {
  with_server(() => {
    (admin, since) = (log_in(), checkpoint())
    register_fleet(admin, 31)
    _ = register(admin, "elsewhere", "root", 90, "cy@example.com")
    wait(2m)
    expect since.outgoing_calls("MAIL").is_empty()

    move_clock(day)
    wait(5m)
    expect subject_lines(since, "ann") == ["Certificate expires on 2027-04-01: issuing"]
    expect ["api", "jobs", "www"].filter(leaf => last_text(since, "ann").contains(leaf))
      == ["api", "jobs"]
    expect ["api", "jobs", "www"].filter(leaf => last_text(since, "bo").contains(leaf)) == ["www"]
    expect admin.get("/notices?status=sent").int_at("notices.size") == 3

    // None of these makes it news again.
    register_fleet(admin, 31)
    _ = register(admin, "api", "issuing", 120, "ann@example.com")
    _ = admin.delete("/certificates?subject=issuing")
    wait(2m)
    register_fleet(admin, 31)
    restart()
    wait(2m)
    expect since.outgoing_calls("MAIL").size == 3

    move_clock(day * 23)
    wait(2m)
    expect last_text(since, "bo").contains("7-day notice")

    move_clock(day * 30)
    wait(2m)
    expect ["ann", "bo", "pki"].all(name => subject_lines(since, name).size == 2)
    expect since.outgoing_calls("MAIL").size == 6
  })
}

test "a chain's next certificate is warned about once the first is renewed" {
  with_server(() => {
    (admin, since) = (log_in(), checkpoint())
    _ = register(admin, "root", "root", 25)
    _ = register(admin, "api", "root", 20, "ann@example.com")
    wait(2m)
    expect subject_lines(since, "ann") == ["Certificate expires on 2027-03-21: api"]
    expect last_text(since, "ann").contains("root (2027-03-26")

    _ = register(admin, "api", "root", 110, "ann@example.com")
    wait(2m)
    expect subject_lines(since, "ann")[1..] == ["Certificate expires on 2027-03-26: root"]

    _ = register(admin, "root", "root", 100)
    move_clock(day * 70)
    wait(2m)
    expect subject_lines(since, "ann")[2..] == ["Certificate expires on 2027-06-09: root"]
  })
}

test "an issuer that's registered late brings a second mail just when it expires no later" {
  issuer_day = each(20, 25, 26)
  with_server(() => {
    (admin, since) = (log_in(), checkpoint())
    _ = register(admin, "api", "root", 25, "ann@example.com")
    wait(2m)
    expect subject_lines(since, "ann") == ["Certificate expires on 2027-03-26: api"]

    _ = register(admin, "root", "root", issuer_day)
    wait(2m)
    again = subject_lines(since, "ann")[1..]
    match issuer_day {
      20 => expect again == ["Certificate expires on 2027-03-21: root"]
      25 => expect again == ["Certificate expires on 2027-03-26: root"]
      else => expect again.is_empty()
    }

    // Each of these brings back a warning that Ann has had.
    _ = admin.delete("/certificates?subject=root")
    wait(2m)
    _ = register(admin, "root", "root", issuer_day)
    wait(2m)
    expect subject_lines(since, "ann")[1..] == again
  })
}

test "a leaf that's renewed past its issuer is first named at the issuer's next threshold" {
  with_server(() => {
    (admin, since) = (log_in(), checkpoint())
    _ = register(admin, "root", "root", 25)
    _ = register(admin, "api", "root", 20, "ann@example.com")
    _ = register(admin, "jobs", "root", 90, "ann@example.com")
    wait(2m)
    _ = register(admin, "api", "root", 90, "ann@example.com")
    wait(2m)
    expect subject_lines(since, "ann").sorted()
      == ["Certificate expires on 2027-03-21: api", "Certificate expires on 2027-03-26: root"]

    move_clock(day * 18)
    wait(2m)
    expect subject_lines(since, "ann").size == 3
    expect ["api", "jobs"].all(leaf => last_text(since, "ann").contains(leaf))
  })
}

test "a broken chain that has already expired gets one mail, which says both" {
  with_server(() => {
    (admin, since) = (log_in(), checkpoint())
    _ = register(admin, "issuing", "gone", -1)
    _ = register(admin, "api", "issuing", 90, "ann@example.com")
    wait(5m)
    expect subject_lines(since, "ann") == ["Certificate expired on 2027-02-28: issuing"]
    expect last_text(since, "ann").contains("The chain is broken")
  })
}

test "mail outlasts a long outage, and leaves out what has changed meanwhile" {
  with_server(() => {
    (admin, since) = (log_in(), checkpoint())
    set_peer("smtp", :down)
    register_fleet(admin, 20)
    wait(2m)
    move_clock(day * 5)
    wait(2m)
    expect admin.get("/notices?status=waiting").int_at("notices.size") == 3

    _ = admin.delete("/certificates?subject=jobs")
    _ = register(admin, "www", "root", 90, "bo@example.com")
    set_peer("smtp", :ok)
    wait(20m)
    expect since.outgoing_calls("MAIL").size == 2
    expect last_text(since, "pki").contains("has 1 leaf below it")
    expect last_text(since, "ann").contains("api") and not last_text(since, "ann").contains("jobs")
    expect admin.get("/notices").int_at("notices.size") == 2
  })
}

test "a mail to an issuer's owner is dropped if its last leaf moves while it's held up" {
  with_server(() => {
    (admin, since) = (log_in(), checkpoint())
    set_peer("smtp", :down)
    register_fleet(admin, 20)
    wait(2m)

    for leaf in ["api", "jobs", "www"] { _ = register(admin, leaf, "root", 90, "ann@example.com") }
    _ = register(admin, "issuing", "root", 20, kind: "issuer")
    set_peer("smtp", :ok)
    wait(20m)
    expect since.outgoing_calls("MAIL").is_empty()
    expect admin.get("/notices").int_at("notices.size") == 0
  })
}

test "a mail that's held up names the leaves that have joined meanwhile" {
  with_server(() => {
    (admin, since) = (log_in(), checkpoint())
    set_peer("smtp", :down)
    register_fleet(admin, 5)
    wait(2m)

    _ = register(admin, "shop", "issuing", 90, "ann@example.com")
    set_peer("smtp", :ok)
    wait(20m)
    expect subject_lines(since, "ann").size == 1
    expect last_text(since, "ann").contains("\n  api\n  jobs\n  shop\n")
  })
}

test "an expiry with an offset and microseconds, or a long foreign name, is mailed like any other" {
  with_server(() => {
    (admin, since) = (log_in(), checkpoint())
    name = "é".repeat(256)
    body = json.object()
      .put("subject", name)
      .put("issuer", name)
      .put("expires_at", "2027-03-10T01:00:00.123456+02:00")
      .put("owner", "ann@example.com")
    expect admin.post("/certificates", body.finish()).status() == 201
    wait(5m)
    expect subject_lines(since, "ann") == ["Certificate expires on 2027-03-09: {name}"]
  })
}

fn register_expiring_leaf(admin: TestClient) {
  _ = register(admin, "api", "api", 20, "ann@example.com")
}

fn status(admin: TestClient) -> Text { admin.get("/notices").text_at("notices.0.status") }

test "a mail that the relay puts off is tried again" {
  with_server(() => {
    admin = log_in()
    set_peer("smtp", :status(451))
    register_expiring_leaf(admin)
    wait(2m)
    expect status(admin) == "waiting"

    set_peer("smtp", :ok)
    since = checkpoint()
    wait(20m)
    expect status(admin) == "sent" and subject_lines(since, "ann").size == 1
  })
}

test "a mail that the relay refuses waits for the admin" {
  with_server(() => {
    admin = log_in()
    set_peer("smtp", :status(550))
    register_expiring_leaf(admin)
    wait(2m)

    set_peer("smtp", :ok)
    since = checkpoint()
    wait(20m)
    expect status(admin) == "refused" and subject_lines(since, "ann").is_empty()

    expect admin.post("/notices/retry", "").status() == 204
    wait(1m)
    expect status(admin) == "sent" and subject_lines(since, "ann").size == 1
  })
}

test "a mail whose recipient is rejected with 554 stays waiting, and goes once it's retried" {
  with_server(() => {
    teams = set_up()
    set_peer("smtp", :status(554))
    _ = register_leaf(teams.pay, "a", "root", 5)
    wait(2m)
    expect status(teams.admin) == "waiting"

    since = checkpoint()
    recover(teams.admin)
    expect mails(since) == ["ann: 7-day about a, naming a"] and status(teams.admin) == "sent"
  })
}

test "a mail that the relay takes without answering is never sent again" {
  with_server(() => {
    (admin, since) = (log_in(), checkpoint())
    set_peer("smtp", each(:drop, :stall))
    register_expiring_leaf(admin)
    wait(2m)

    kill()
    set_peer("smtp", :ok)
    start([])
    _ = admin.post("/notices/retry", "")
    wait(20m)
    expect status(admin) == "unconfirmed" and subject_lines(since, "ann").size == 1
  })
}

// The owner gets one mail, or at most one if it's listed as unconfirmed.
fn expect_one_mail_despite(only: [FaultKind] = FaultKind.all, except: [FaultKind] = []) {
  with_server(() => {
    (admin, since) = (log_in(), checkpoint())
    wait(55s)
    simulate(only, except, () => {
      register_expiring_leaf(admin)
      wait(10s)  // The sweep and the mail happen in this time.
    })

    register_expiring_leaf(admin)
    wait(1h, jumps: 20)
    mails = subject_lines(since, "ann").size
    expect if status(admin) == "unconfirmed" {
      mails <= 1
    } else {
      status(admin) == "sent" and mails == 1
    }
  })
}

// One test only gets a sample of the faults, so those below share them out, and try every one.
test "whatever fails, an owner gets one mail, or at most one if it's listed as unconfirmed" {
  set_time_limit(5m)
  expect_one_mail_despite()
}

test "one mail, despite any crash" {
  set_time_limit(5m)
  expect_one_mail_despite([:crash])
}

test "one mail, despite any power loss" {
  set_time_limit(5m)
  expect_one_mail_despite([:power_loss])
}

test "one mail, despite any failing disk" {
  set_time_limit(5m)
  expect_one_mail_despite([:error])
}

test "one mail, despite any jump of the clock" {
  set_time_limit(5m)
  expect_one_mail_despite([:clock_jump])
}

test "one mail, despite any other fault" {
  set_time_limit(5m)
  expect_one_mail_despite(except: [:crash, :power_loss, :error, :clock_jump])
}

// Plays a relay that reads one mail to its end, and then gives this answer. It waits for `pause`
// before each of its earlier lines but the greeting.
fn answer_after_last_line(connection: Str, answer: Str, pause: Duration = 0s) {
  listen_at(connection, 465)
  for (line, expected) in [
    ("220 ready", "EHLO"),
    ("250 hello", "MAIL FROM"),
    ("250 ok", "RCPT TO"),
    ("250 ok", "DATA"),
    ("354 go on", "\r\n.\r\n"),
  ] {
    heard = write_bytes_until(connection, "{line}\r\n", 10m, reply => reply.body.contains(expected))
    expect heard.body.contains(expected)
    if expected != "\r\n.\r\n" { wait(pause) }
  }

  _ = write(connection, "{answer}\r\n", 1s)
  close(connection)
}

test "a mail that's put off only after its last line is tried again too" {
  with_server(() => {
    restart(["SMTP=127.0.0.1:465"])
    admin = log_in()
    register_expiring_leaf(admin)

    answer_after_last_line("first", "451 try later")
    expect status(admin) == "waiting"
    answer_after_last_line("second", "250 queued")
    expect status(admin) == "sent"
  })
}

test "a refused mail counts as waiting while it's tried again" {
  with_server(() => {
    admin = log_in()
    set_peer("smtp", :status(550))
    register_expiring_leaf(admin)
    wait(2m)

    restart(["SMTP=127.0.0.1:465"])
    listen_at("slow", 465)
    expect status(admin) == "refused"
    _ = admin.post("/notices/retry", "")
    heard = write_bytes_until("slow", "220 ready\r\n", 5s, reply => reply.body.contains("EHLO"))
    expect heard.body.contains("EHLO") and status(admin) == "waiting"
  })
}

test "a relay that's slow at every step still gets the mail" {
  pause = each(5s, 16s, 19s)
  with_server(() => {
    restart(["SMTP=127.0.0.1:465"])
    admin = log_in()
    register_expiring_leaf(admin)

    answer_after_last_line("slow", "250 queued", pause)
    expect status(admin) == "sent"
  })
}
