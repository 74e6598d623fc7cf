import server/scenarios { anonymous, kill, start }
import ./helpers { log_in, register, registration, with_server }

with scenarios

test "a certificate is added once, survives a crash, and is replaced after that" {
  with_server(() => {
    admin = log_in()
    added = register(admin, "api", "issuing", 60, "Ann@Example.com")
    expect added.status() == 201
    expect added.text_at("owner") == "ann@example.com"
    expect added.text_at("expires_at") == "2027-04-30T00:00:00.000Z"

    kill()
    start([])
    expect register(admin, "api", "issuing", 90).status() == 200
  })
}

test "a stranger can't register a certificate" {
  with_server(() => {
    expect register(anonymous(), "api", "issuing", 60).status() == 401
  })
}

test "a bad field is refused by name" {
  with_server(() => {
    admin = log_in()
    bodies = [
      ("subject", registration("", "root", 1, "ann@example.com")),
      ("subject", registration("a\nBcc: x", "root", 1, "ann@example.com")),
      ("subject", registration("a".repeat(513), "root", 1, "ann@example.com")),
      ("issuer", registration("api", "root ", 1, "ann@example.com")),
      ("owner", registration("api", "root", 1, "ann")),
      ("owner", registration("api", "root", 1, "ann@example.com, bo@example.com")),
      ("owner", registration("api", "root", 1, "ann@[IPv6:::1]")),
      ("expires_at", `{"subject":"a","issuer":"b","expires_at":"soon","owner":"a@example.com"}`),
    ]

    for (field, body) in bodies {
      reply = admin.post("/certificates", body)
      expect reply.status() == 400 and reply.text_at("field") == field
    }
  })
}

test "removing an intermediate breaks the chains below it" {
  with_server(() => {
    admin = log_in()
    _ = register(admin, "root", "root", 900)
    _ = register(admin, "issuing", "root", 400)
    _ = register(admin, "api", "issuing", 90)

    expect admin.delete("/certificates?subject=issuing").status() == 204
    expect admin.delete("/certificates?subject=issuing").status() == 404
    expect admin.get("/chain?subject=api").text_at("certificate.missing_issuer") == "issuing"
  })
}

test "a subject that's too long to be registered is not found" {
  with_server(() => {
    admin = log_in()
    expect admin.delete("/certificates?subject={"a".repeat(9_000)}").status() == 404
    expect admin.get("/chain?subject={"a".repeat(9_000)}").status() == 404
  })
}
