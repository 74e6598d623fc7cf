// Judges many chains at once, without following the part that they share again for each.
import ./certificate { Certificates, Id }
import ./chains { Chain, Link, Problem, chain_of_row, is_chain_of, issuer_of }

// What a chain comes to: the certificate that gives it its effective expiry, or why it's broken.
pub type Outlook = limited_by(Id, Moment) | broken(problem: Problem, missing_issuer: Id?)

pub fn outlook_of(chain: Chain) -> Outlook {
  if chain.broken is some(problem) { return :broken(problem, chain.missing_issuer()) }
  first = chain.links[chain.first_to_expire()]
  :limited_by(first.id, first.certificate.expires_at)
}

// Returns the outlook of a certificate whose issuer has this one.
fn Outlook.passed_to(self, link: Link) -> Outlook {
  own = link.certificate.expires_at
  if self is :limited_by(_, expiry) and own < expiry { :limited_by(link.id, own) } else { self }
}

// The outlook of each issuer that's been met. It's none while it's being worked out.
pub type Known = Map<Id, Outlook?>

// Returns a stored certificate's outlook.
pub fn find(certificates: Certificates, edit known: Known, link: Link) -> Outlook {
  proved require certificates.row(link.id) == link.certificate and is_right(known, certificates)

  claim is_outlook_of(certificates, link.id, result) and is_right(known, certificates)

  issuer = issuer_of(certificates, link.id, link.certificate)
  if issuer != link.id {
    if not known.has(issuer) and certificates.get(issuer) is some(certificate) {
      known[issuer] = none

      // allow(may-not-terminate): it meets each issuer once, and a chain has at most 100.
      found = find(certificates, edit known, Link { id: issuer, certificate })
      known[issuer] = found
    }

    if known.get(issuer) is some(some(above)) {
      proof passes_down(certificates, link, issuer, above)
      return above.passed_to(link)
    }
  }

  // It's at the top of its chain, or it closes a loop.
  chain = chain_of_row(certificates, link.id)
  proof chains.is_only_chain(certificates, link.id, chain)
  outlook_of(chain)
}

// ## What's proved

pub spec fn is_outlook_of(certificates: Certificates, id: Id, outlook: Outlook) -> Bool {
  certificates.row(id) is not none and every chain: Chain {
    if is_chain_of(certificates, id, chain) { outlook == outlook_of(chain) }
  }
}

pub spec fn is_right(known: Known, certificates: Certificates) -> Bool {
  every id: Id {
    if known.get(id) is some(some(outlook)) { is_outlook_of(certificates, id, outlook) }
  }
}

proof fn passes_down(certificates: Certificates, link: Link, issuer: Id, above: Outlook) {
  require certificates.row(link.id) == link.certificate and issuer != link.id
  require issuer == chains.hangs_from(certificates, link.id, link.certificate)
  require is_outlook_of(certificates, issuer, above)

  claim is_outlook_of(certificates, link.id, above.passed_to(link))

  prove every chain: Chain {
    if is_chain_of(certificates, link.id, chain) { above.passed_to(link) == outlook_of(chain) }
  } by {
    passes_down_chain(certificates, link, issuer, chain, above)
  }
}

proof fn passes_down_chain(
  certificates: Certificates,
  link: Link,
  issuer: Id,
  chain: Chain,
  above: Outlook,
) {
  require is_chain_of(certificates, link.id, chain) and chain.links[0] == link
  require chain.links.size > 1 and chain.links[1].id == issuer
  require is_outlook_of(certificates, issuer, above)

  claim above.passed_to(link) == outlook_of(chain)

  // The issuer's chain is the rest of this one, and comes round to its start if that's in a loop.
  top = chain.links[chain.links.size - 1]
  if chains.hangs_from(certificates, top.id, top.certificate) == link.id {
    upper = Chain { links: chain.links[1..] + [link], broken: :issuer_loop }
    prove is_chain_of(certificates, issuer, upper)
  } else {
    upper = Chain { links: chain.links[1..], broken: chain.broken }
    prove is_chain_of(certificates, issuer, upper)
  }
}
