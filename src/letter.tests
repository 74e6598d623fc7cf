import ./certificate { Certificate }
import ./chains { End, Link }

fn on_day(number: Int) -> Moment { Moment.epoch() + 24h * number }

fn letter_on(day: Int, top_issuer: Str, end: End) -> Letter {
  issuing = Certificate { issuer: "root", expires_at: on_day(30), owner: "pki@example.com" }
  root = Certificate { issuer: top_issuer, expires_at: on_day(365), owner: "ca@example.com" }
  links: List<Link> = [
    Link { id: Id { subject: "issuing" }, certificate: issuing },
    Link { id: Id { subject: "root" }, certificate: root },
  ]
  warning = Warning {
    expires_at: on_day(30),
    subject: "issuing",
    owner: "ann@example.com",
    days: 30,
  }

  write(warning, [Id { subject: "api" }, Id { subject: "jobs" }], Chain { links, end }, on_day(day))
}

test "a letter names the certificate, each leaf and the rest of the chain" {
  letter = letter_on(0, "root", :root)
  expect letter.subject == "Certificate expires on 1970-01-31: issuing"
  expect letter.text == """
    This certificate expires at 1970-01-31T00:00:00Z:

      issuing

    That's when these leaves of yours stop being valid, unless it's renewed:

      api
      jobs

    Its chain, with each certificate's expiry and owner:

      issuing (1970-01-31T00:00:00Z, pki@example.com)
      root (1971-01-01T00:00:00Z, ca@example.com)

    This is your only 30-day notice about this expiry. It also goes for any leaf that you add below this certificate.

    """
}

expect letter_on(30, "root", :root).subject == "Certificate expired on 1970-01-31: issuing"

test "a letter says why a chain is broken" {
  expect letter_on(0, "gone", :missing_issuer).text.contains("This issuer isn't registered: gone")
  expect letter_on(0, "issuing", :issuer_loop).text.contains("Its issuers form a loop.")
}
