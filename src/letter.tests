import ./certificate { Certificate }

fn on_day(number: Int) -> Moment { Moment.epoch() + 24h * number }

fn leaf_below(issuer: Str) -> Certificate {
  Certificate { issuer, expires_at: on_day(90), owner: "ann@example.com" }
}

fn letter_on(day: Int, top_issuer: Str) -> Letter {
  issuing = Certificate { issuer: "root", expires_at: on_day(30), owner: "pki@example.com" }
  root = Certificate { issuer: top_issuer, expires_at: on_day(365), owner: "ca@example.com" }
  var certificates = Certificates.new()
  certificates.put(Id("issuing", none), issuing)
  certificates.put(Id("root", none), root)
  for subject in ["api", "jobs"] { certificates.put(Id(subject, none), leaf_below("issuing")) }
  warning = Warning {
    expires_at: on_day(30),
    subject: "issuing",
    owner: "ann@example.com",
    days: 30,
  }

  leaves = [Id("api", none), Id("jobs", none)]
  write(
    warning,
    leaves,
    [Expiring { id: Id("issuing", none), leaves_below: 0 }],
    certificates,
    on_day(day),
  )
}

test "a letter names the certificate, each leaf and the rest of the chain" {
  letter = letter_on(0, "root")
  expect letter.subject == "Certificate expires on 1970-01-31: issuing"
  expect letter.text == """
    This certificate expires at 1970-01-31T00:00:00Z:

      issuing

    That's when these leaves of yours stop being valid, unless it's renewed:

      api
      jobs

    Its chain, with each certificate's expiry and owner:

      issuing (1970-01-31T00:00:00Z, pki@example.com)
      root (1971-01-01T00:00:00Z, ca@example.com)

    This is your only 30-day notice about this expiry. It also goes for any leaf that you add below this certificate.

    """
}

expect letter_on(30, "root").subject == "Certificate expired on 1970-01-31: issuing"

test "a letter says why a chain is broken" {
  expect letter_on(0, "gone").text.contains("This issuer isn't registered: gone")
  expect letter_on(0, "issuing").text.contains("Its issuers form a loop.")
}

test "a letter gives keys beside subjects, and what two chains share once" {
  var certificates = Certificates.new()
  issuing = Certificate { issuer: "root", expires_at: on_day(30), owner: "pki@example.com" }
  both = ["aa", "bb"].map(key => Expiring { id: Id("int", key), leaves_below: 0 })
  for each in both { certificates.put(each.id, issuing) }
  certificates.put(Id("root", "01"), issuing)
  certificates.put(Id("api", none), leaf_below("int"))
  warning = Warning { expires_at: on_day(30), subject: "int", owner: "ann@example.com", days: 30 }

  one = write(warning, [Id("api", none)], both[..1], certificates, on_day(0))
  expect one.subject == "Certificate expires on 1970-01-31: int (key aa)"

  two = write(warning, [Id("api", none)], both, certificates, on_day(0))
  expect two.subject == "Certificate expires on 1970-01-31: int"
  expect two.text.contains("\n\n  int (key aa)\n  int (key bb)\n\n")
  expect two.text.count("  root (key 01) (1970-01-31T00:00:00Z, pki@example.com)\n") == 1
}

test "a letter to an issuer's owner counts the leaves below it, and may list none" {
  var certificates = Certificates.new()
  root = Certificate { issuer: "root", expires_at: on_day(30), owner: "pat@example.com" }
  certificates.put(Id("root", "01"), root)
  warning = Warning { expires_at: on_day(30), subject: "root", owner: "pat@example.com", days: 30 }

  expiring = Expiring { id: Id("root", "01"), leaves_below: 2 }
  expect write(warning, [], [expiring], certificates, on_day(0)).text == """
    This certificate expires at 1970-01-31T00:00:00Z:

      root (key 01)
        It's yours, and has 2 leaves below it.

    Its chain, with each certificate's expiry and owner:

      root (key 01) (1970-01-31T00:00:00Z, pat@example.com)

    This is your only 30-day notice about this expiry. It also goes for any leaf that you add below this certificate.

    """
}
