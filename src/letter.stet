// The words of a notice.
import time
import ./certificate { Id }
import ./chains { Chain }
import ./warnings { Warning }

pub data Letter { subject: Text, text: Text }

// `chain` begins at the certificate that's expiring.
pub fn write(warning: Warning, leaves: [Id], chain: Chain, now: Moment) -> Letter {
  claim result.subject.contains(warning.subject)
  claim every leaf in leaves { result.text.contains("  {leaf.subject}\n") }

  verb = if warning.expires_at <= now { "expired" } else { "expires" }
  var text = """
    This certificate {verb} at {time.Timestamp.of(warning.expires_at)}:

      {warning.subject}

    That's when these leaves of yours stop being valid, unless it's renewed:


    """
  for leaf in leaves { text.add("  {leaf.subject}\n") }

  text.add("\nIts chain, with each certificate's expiry and owner:\n\n")
  for link in chain.links {
    expiry = time.Timestamp.of(link.certificate.expires_at)
    text.add("  {link.id.subject} ({expiry}, {link.certificate.owner})\n")
  }

  if why_broken(chain) is some(reason) {
    text.add("\nThe chain is broken, so your leaves may fail sooner. {reason}\n")
  }

  text.add("\nThis is your only {warning.days}-day notice about this expiry.")
  text.add(" It also goes for any leaf that you add below this certificate.\n")
  Letter {
    subject: "Certificate {verb} on {time.date(warning.expires_at)}: {warning.subject}",
    text,
  }
}

fn why_broken(chain: Chain) -> Text? {
  if chain.missing_issuer() is some(issuer) {
    return "This issuer isn't registered: {issuer.subject}"
  }

  if chain.end is :issuer_loop { "Its issuers form a loop." } else { none }
}
