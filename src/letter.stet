// The words of a notice.
import time
import ./certificate { Certificates, Id }
import ./chains { Chain, chain_of_row }
import ./mail_contents { Expiring }
import ./warnings { Warning }

pub data Letter { subject: Text, text: Text }

// `expiring` is one certificate, unless several keys of the warning's subject expire together.
pub fn write(
  warning: Warning,
  leaves: [Id],
  expiring: [Expiring],
  certificates: Certificates,
  now: Moment,
) -> Letter {
  claim result.subject.contains(warning.subject)
  claim every leaf in leaves {
    if expiry_of(certificates, leaf) < warning.expires_at {
      result.text.contains(dated_line(certificates, leaf, now))
    } else {
      result.text.contains("  {leaf.subject}\n")
    }
  }

  // No leaf is said to last until a time that's past its own expiry.
  claim before list_cut_short(listed) {
    every leaf in listed {
      certificates.row(leaf) is some(own) and warning.expires_at <= own.expires_at
    }
  }

  verb = verb_for(warning.expires_at, now)
  var text = "This certificate {verb} at {time.Timestamp.of(warning.expires_at)}:\n\n"
  for each in expiring {
    text.add("  {each.id.subject}{key_note(each.id)}\n")
    if each.leaves_below > 0 {
      text.add(
        "    It's yours, and has {each.leaves_below.with_noun("leaf", "leaves")} below it.\n"
      )
    }
  }

  cut_short = leaves.filter(leaf => expiry_of(certificates, leaf) >= warning.expires_at)
  sooner = leaves.filter(leaf => expiry_of(certificates, leaf) < warning.expires_at)
  text.add(list_cut_short(cut_short))
  text.add(list_sooner(certificates, sooner, now))
  text.add(describe_chains(certificates, expiring))
  text.add("\nThis is your only {warning.days}-day notice about this expiry.")
  text.add(" It also goes for any leaf that you add below this certificate.\n")

  key = if expiring is [only] { key_note(only.id) } else { Text() }
  Letter { subject: headline(verb, "{time.date(warning.expires_at)}", warning.subject, key), text }
}

fn verb_for(expires_at: Moment, now: Moment) -> Str {
  if expires_at <= now { "expired" } else { "expires" }
}

fn expiry_of(certificates: Certificates, leaf: Id) -> Moment {
  claim certificates.row(leaf)?.expires_at == result

  certificates.get(leaf)?.expires_at else panic("a mail lists only stored leaves")
}

fn list_cut_short(leaves: [Id]) -> Text {
  claim every leaf in leaves { result.contains("  {leaf.subject}\n") }

  if leaves.is_empty() { return "" }
  var text: Text = "\nThat's when these leaves of yours stop being valid, unless it's renewed:\n\n"
  for leaf in leaves { text.add("  {leaf.subject}\n") }

  text
}

fn list_sooner(certificates: Certificates, leaves: [Id], now: Moment) -> Text {
  claim every leaf in leaves { result.contains(dated_line(certificates, leaf, now)) }

  if leaves.is_empty() { return "" }
  var text: Text =
    "\nThese leaves of yours expire sooner, and no renewal of theirs can outlast it:\n\n"
  for leaf in leaves { text.add(dated_line(certificates, leaf, now)) }

  text
}

fn dated_line(certificates: Certificates, leaf: Id, now: Moment) -> Text {
  claim result.contains(leaf.subject)

  expires_at = expiry_of(certificates, leaf)
  noted_line(leaf.subject, "{verb_for(expires_at, now)} at {time.Timestamp.of(expires_at)}")
}

fn noted_line(subject: Str, note: Str) -> Text {
  claim result.contains(subject)

  "  {subject} ({note})\n"
}

fn headline(verb: Str, date: Str, subject: Str, key: Str) -> Text {
  claim result.contains(subject)

  "Certificate {verb} on {date}: {subject}{key}"
}

// This goes beside a subject.
fn key_note(id: Id) -> Text {
  if id.key_id() is some(key) { " (key {key})" } else { "" }
}

// What several chains share is said once, so the mail never has more lines than there are rows.
fn describe_chains(certificates: Certificates, expiring: [Expiring]) -> Text {
  var text: Text = "\nIts chain, with each certificate's expiry and owner:\n\n"
  var listed = Set<Id>(), reasons = Set<Text>()
  for each in expiring {
    chain = chain_of_row(certificates, each.id)
    if why_broken(chain) is some(reason) { reasons.add(reason) }
    for link in chain.links {
      if listed.has(link.id) { break }
      listed.add(link.id)
      expiry = time.Timestamp.of(link.certificate.expires_at)
      text.add("  {link.id.subject}{key_note(link.id)} ({expiry}, {link.certificate.owner})\n")
    }
  }

  for reason in reasons {
    text.add("\nThe chain is broken, so your leaves may fail sooner. {reason}\n")
  }

  text
}

fn why_broken(chain: Chain) -> Text? {
  if chain.missing_issuer() is some(issuer) {
    return "This issuer isn't registered: {issuer.subject}{key_note(issuer)}"
  }

  if chain.broken is some(:issuer_loop) { "Its issuers form a loop." } else { none }
}
