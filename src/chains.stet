// Links certificates into chains. A chain is worked out whenever it's needed and never stored, so
// it can't be out of date, and certificates can be registered in any order.
import ./certificate { Certificate, Certificates }

pub data Link { subject: Text, certificate: Certificate }

// Why a chain goes no higher. Any end but a root makes it broken.
pub type End = root | missing_issuer | issuer_loop

// A certificate, then its issuer, and so on upward.
pub data Chain { links: List<Link>, end: End } where links.size > 0

// Returns none if no certificate has this subject.
pub fn chain_of(certificates: Certificates, subject: Str) -> Chain? {
  var links = List<Link>(), seen = Set<Text>()
  var link = Link { subject, certificate: try certificates.get(subject) }
  loop {
    links.push(link)
    seen.add(link.subject)

    issuer = link.certificate.issuer
    if issuer == link.subject { return Chain { links, end: :root } }
    if seen.has(issuer) { return Chain { links, end: :issuer_loop } }
    certificate = certificates.get(issuer) else return Chain { links, end: :missing_issuer }
    link = Link { subject: issuer, certificate }
  }
}

// Returns the position of the certificate that expires first. Of several, it's the one nearest the
// root, since issuers often cut a certificate's life short to match their own.
pub fn Chain.first_to_expire(self) -> Size {
  var first = 0
  for at, link in @links {
    if link.certificate.expires_at <= @links[first].certificate.expires_at { first = at }
  }

  first
}

// Returns none if the chain is broken.
pub fn Chain.effective_expiry(self) -> Moment? {
  if @end is not :root { return none }
  @links[@first_to_expire()].certificate.expires_at
}

pub fn Chain.missing_issuer(self) -> Text? {
  if @end is not :missing_issuer { return none }
  @links[@links.size - 1].certificate.issuer
}
