import tasks
import server/scenarios { anonymous, checkpoint, last_as_reply, wait }
import ./helpers { deploy_script, log_in, on_day, register, registration, restart, with_server }

with scenarios

test "a certificate is added once, survives a crash, and is replaced after that" {
  with_server(() => {
    admin = log_in()
    added = register(admin, "api", "issuing", 60, "Ann@Example.com")
    expect added.status() == 201
    expect added.text_at("owner") == "ann@example.com"
    expect added.text_at("expires_at") == "2027-04-30T00:00:00.000Z"

    restart()
    expect register(admin, "api", "issuing", 90).status() == 200
  })
}

test "a stranger can't register a certificate" {
  with_server(() => {
    expect register(anonymous(), "api", "issuing", 60).status() == 401
  })
}

test "a bad field is refused by name" {
  with_server(() => {
    admin = log_in()
    bodies = [
      ("subject", registration("", "root", 1, "ann@example.com")),
      ("subject", registration("a\nBcc: x", "root", 1, "ann@example.com")),
      ("subject", registration("a".repeat(513), "root", 1, "ann@example.com")),
      ("issuer", registration("api", "root ", 1, "ann@example.com")),
      ("owner", registration("api", "root", 1, "ann")),
      ("owner", registration("api", "root", 1, "ann@example.com, bo@example.com")),
      ("owner", registration("api", "root", 1, "ann@[IPv6:::1]")),
      ("expires_at", `{"subject":"a","issuer":"b","expires_at":"soon","owner":"a@example.com"}`),
    ]

    for (field, body) in bodies {
      reply = admin.post("/certificates", body)
      expect reply.status() == 400 and reply.text_at("field") == field
    }
  })
}

test "removing an intermediate breaks the chains below it" {
  with_server(() => {
    admin = log_in()
    _ = register(admin, "root", "root", 900)
    _ = register(admin, "issuing", "root", 400)
    _ = register(admin, "api", "issuing", 90)

    expect admin.delete("/certificates?subject=issuing").status() == 204
    expect admin.delete("/certificates?subject=issuing").status() == 404
    expect admin.get("/chain?subject=api").text_at("certificate.missing_issuer") == "issuing"
  })
}

test "a subject that's too long to be registered is not found" {
  with_server(() => {
    admin = log_in()
    expect admin.delete("/certificates?subject={"a".repeat(9_000)}").status() == 404
    expect admin.get("/chain?subject={"a".repeat(9_000)}").status() == 404
  })
}

test "a late leaf brings no second mail, and its reply says what cuts it short" {
  with_server(() => {
    (admin, since) = (log_in(), checkpoint())
    (pki, pay) = (deploy_script(admin, "pki"), deploy_script(admin, "pay"))
    _ = register(pki, "root", "root", 3_000)
    _ = register(pki, "int", "root", 5)
    _ = register(pay, "a", "int", 80, "fay@example.com")
    wait(2m)
    expect last_as_reply(since.outgoing_calls("MAIL fay@example.com")).contains("7-day notice")

    late = register(pay, "b", "int", 80, "fay@example.com")
    expect late.status() == 201
    expect late.text_at("limited_by") == "int" and late.text_at("effective_expiry") == "{on_day(5)}"
    expect late.body == pay.get("/chain?subject=b").json_at("certificate")

    // So does a repeat that changes nothing, even from another team.
    repeat = register(pki, "b", "int", 80, "fay@example.com")
    expect repeat.status() == 200 and repeat.body == late.body

    wait(2m)
    expect since.outgoing_calls("MAIL fay@example.com").size == 1
    expect since.outgoing_calls("MAIL").size == 2  // The other is to the issuer's owner.
  })
}

test "the reply to a registration says that its chain is broken" {
  with_server(() => {
    admin = log_in()
    _ = register(deploy_script(admin, "pki"), "root", "root", 3_000)
    pay = deploy_script(admin, "pay")

    lost = register(pay, "c", "Typo CA", 300)
    expect lost.status() == 201 and lost.text_at("broken") == "missing_issuer"
    expect lost.text_at("missing_issuer") == "Typo CA"
    expect lost.json_at("effective_expiry") == "null" and lost.json_at("limited_by") == "null"

    looped = register(pay, "Typo CA", "c", 300)
    expect looped.status() == 201 and looped.text_at("broken") == "issuer_loop"
    expect looped.json_at("effective_expiry") == "null"
  })
}

test "when a leaf is renewed twice at once, each reply is about its own renewal" {
  with_server(() => {
    admin = log_in()
    _ = register(admin, "root", "root", 60)
    replies = simulate(only: [], () => {
      tasks.map_index(2, i => register(admin, "api", "root", 50 + 20 * i))
    })

    expect replies.map(reply => reply.text_at("limited_by")) == ["api", "root"]
    expect replies.map(reply => reply.text_at("effective_expiry"))
      == ["{on_day(50)}", "{on_day(60)}"]
  })
}
