// Links certificates into chains. A chain is worked out whenever it's needed and never stored, so
// it can't be out of date, and certificates can be registered in any order.
import ./certificate { Certificate, Certificates }

pub data Link { subject: Text, certificate: Certificate }

// Why a chain goes no higher. Any end but a root makes it broken.
pub type End = root | missing_issuer | issuer_loop

// A certificate, then its issuer, and so on upward.
pub data Chain { links: List<Link>, end: End } where links.size > 0

// Returns none if no certificate has this subject.
pub fn chain_of(certificates: Certificates, subject: Str) -> Chain? {
  claim (result is none) == (certificates.row(subject) is none)
  claim if result is some(chain) { is_chain_of(certificates, subject, chain) }

  var links = List<Link>(), seen = Set<Text>()
  var link = Link { subject, certificate: try certificates.get(subject) }
  loop {
    invariant follows_issuers(certificates, subject, links + [link])
    invariant has_no_repeats(links + [link])
    invariant every name: Text {
      seen.has(name) == any each in links { each.subject == name }
    }

    links.push(link)
    seen.add(link.subject)

    issuer = link.certificate.issuer
    if issuer == link.subject { return Chain { links, end: :root } }
    if seen.has(issuer) { return Chain { links, end: :issuer_loop } }
    certificate = certificates.get(issuer) else return Chain { links, end: :missing_issuer }
    link = Link { subject: issuer, certificate }
  }
}

// Like `chain_of`, for a subject that was just read from the table.
pub fn chain_of_row(certificates: Certificates, subject: Str) -> Chain {
  chain_of(certificates, subject) else panic("a stored certificate has a chain")
}

// Returns the number of certificates in the longest chain that has this stored one in it.
pub fn longest_chain_through(certificates: Certificates, subject: Str) -> Size {
  chain = chain_of_row(certificates, subject)
  in_chain = Set.of(chain.links.map(link => copy link.subject))

  // In a loop, a chain that comes in at any member goes through them all.
  var level: List<Text> = if chain.top().certificate.issuer == subject {
    in_chain.keys()
  } else {
    [subject]
  }

  var length = chain.links.size
  loop {
    level = level
      .flat_map(issuer => certificates.all_with_key(it => it.issuer, issuer).keys())
      .filter(issued => not in_chain.has(issued))
    if level.is_empty() { return length }
    length += 1
  }
}

// Returns this subject and every one below it, or none if that may be more than `most`.
pub fn at_or_below(certificates: Certificates, subject: Text, most: Int) -> Set<Text>? {
  claim if result is some(found) { found.has(subject) and has_all_issued(certificates, found) }

  var found = Set<Text>(), to_visit: List<Text> = [subject]
  while to_visit.pop() is some(issuer) {
    invariant found.has(subject) or to_visit.has(subject)
    invariant every name: Text {
      if certificates.row(name) is some(issued) and found.has(issued.issuer) {
        found.has(name) or to_visit.has(name)
      }
    }

    if found.has(issuer) { continue }  // in a loop
    if certificates.count_by(it => it.issuer, issuer) >= most - found.size - to_visit.size {
      return none
    }

    found.add(issuer)
    to_visit.append(certificates.all_with_key(it => it.issuer, issuer).keys())
  }

  found
}

fn Chain.top(self) -> read Link { @links[@links.size - 1] }

// Returns the position of the certificate that expires first. Of several, it's the one nearest the
// root, since issuers often cut a certificate's life short to match their own.
pub fn Chain.first_to_expire(self) -> Size {
  claim result < @links.size
  claim every link in @links {
    @links[result].certificate.expires_at <= link.certificate.expires_at
  }

  claim every later in result + 1..@links.size {
    @links[result].certificate.expires_at < @links[later].certificate.expires_at
  }

  var first = 0
  for at, link in @links {
    if link.certificate.expires_at <= @links[first].certificate.expires_at { first = at }
  }

  first
}

// Returns none if the chain is broken.
pub fn Chain.effective_expiry(self) -> Moment? {
  claim (result is not none) == (@end is :root)
  claim if result is some(expiry) {
    @links.all(link => expiry <= link.certificate.expires_at)
      and @links.any(link => expiry == link.certificate.expires_at)
  }

  if @end is not :root { return none }
  @links[@first_to_expire()].certificate.expires_at
}

pub fn Chain.missing_issuer(self) -> Text? {
  if @end is not :missing_issuer { return none }
  @top().certificate.issuer
}

// ## What's proved

// The links are stored certificates. They start at the subject, and each is issued by the next.
spec fn follows_issuers(certificates: Certificates, subject: Str, links: [Link]) -> Bool {
  links.size > 0
    and links[0].subject == subject
    and every link in links { certificates.row(link.subject) == some(link.certificate) }
    and every i in 1..links.size {
      links[i].subject == links[i - 1].certificate.issuer
        and links[i].subject != links[i - 1].subject
    }
}

spec fn has_no_repeats(links: [Link]) -> Bool {
  every i in 0..links.size {
    every j in 0..i { links[i].subject != links[j].subject }
  }
}

spec fn is_chain_of(certificates: Certificates, subject: Str, chain: Chain) -> Bool {
  top = chain.links[chain.links.size - 1]
  issuer = top.certificate.issuer
  follows_issuers(certificates, subject, chain.links)
    and has_no_repeats(chain.links)
    and match chain.end {
      :root => issuer == top.subject
      :missing_issuer => certificates.row(issuer) is none
      :issuer_loop => issuer != top.subject and any link in chain.links { link.subject == issuer }
    }
}

// The name that's reached by going from a certificate to its issuer this many times. This knows
// nothing of Chain, so the two claims below hold that to the stored rows alone.
pub spec fn name_above(certificates: Certificates, subject: Str, steps: Int) -> Text? {
  require subject.size <= Size.max_items()

  claim if result is some(name) { name.size <= Size.max_items() }

  if steps <= 0 { return some(subject) }
  below = try name_above(certificates, subject, steps - 1)
  certificates.row(below)?.issuer
}

pub spec fn is_root(certificates: Certificates, name: Str) -> Bool {
  certificates.row(name) is some(certificate) and certificate.issuer == name
}

// However far above a leaf a certificate is, it's registered and doesn't expire before the leaf's
// effective expiry.
pub proof fn nothing_above_expires_sooner(certificates: Certificates, leaf: Str, steps: Size) {
  claim if chain_of(certificates, leaf) is some(chain)
      and chain.effective_expiry() is some(expiry) {
    name_above(certificates, leaf, steps) is some(name)
      and certificates.row(name) is some(certificate)
      and expiry <= certificate.expires_at
  }

  if chain_of(certificates, leaf) is some(chain) { climb(certificates, leaf, chain, steps) }
}

// A leaf has an effective expiry just when its issuers lead to a root, which they never do past a
// missing issuer or in a loop.
pub proof fn only_broken_chains_have_no_expiry(certificates: Certificates, leaf: Str, steps: Size) {
  claim if chain_of(certificates, leaf) is some(chain) {
    if chain.effective_expiry() is none {
      not (name_above(certificates, leaf, steps) is some(name) and is_root(certificates, name))
    } else {
      name_above(certificates, leaf, chain.links.size - 1) is some(name)
        and is_root(certificates, name)
    }
  }

  if chain_of(certificates, leaf) is some(chain) {
    climb(certificates, leaf, chain, steps)
    climb(certificates, leaf, chain, chain.links.size - 1)
  }
}

// Going up follows the links, and never leaves them except for a missing issuer.
proof fn climb(certificates: Certificates, subject: Str, chain: Chain, steps: Size) {
  require is_chain_of(certificates, subject, chain)

  claim if steps < chain.links.size {
    name_above(certificates, subject, steps) == some(chain.links[steps].subject)
  }

  claim if name_above(certificates, subject, steps) is some(name) {
    (any link in chain.links { link.subject == name })
      or (chain.end is :missing_issuer and certificates.row(name) is none)
  } else {
    chain.end is :missing_issuer
  }

  if steps > 0 { climb(certificates, subject, chain, steps - 1) }
}

pub spec fn has_all_issued(certificates: Certificates, subjects: Set<Text>) -> Bool {
  every name: Text {
    if certificates.row(name) is some(issued) and subjects.has(issued.issuer) { subjects.has(name) }
  }
}

// Such a set has each certificate whose chain goes through one of its members.
pub proof fn has_all_below(
  certificates: Certificates,
  subjects: Set<Text>,
  subject: Text,
  chain: Chain,
  at: Size,
) {
  require has_all_issued(certificates, subjects) and chain_of(certificates, subject) == chain
  require at < chain.links.size and subjects.has(chain.links[at].subject)

  claim subjects.has(subject)

  if at > 0 {
    has_all_below(certificates, subjects, subject, chain, at - 1)
  }
}

// A change of kind isn't a renewal.
pub spec fn Link.is_unrenewed(self, was: Link) -> Bool {
  @subject == was.subject
    and @certificate.issuer == was.certificate.issuer
    and @certificate.expires_at == was.certificate.expires_at
    and @certificate.owner == was.certificate.owner
}

// None of the chain's certificates has been renewed or removed, though their kinds may have
// changed.
pub spec fn Chain.is_still_in(self, certificates: Certificates) -> Bool {
  every link in @links {
    certificates.row(link.subject) is some(certificate)
      and Link { subject: link.subject, certificate }.is_unrenewed(link)
  }
}

// Whatever else changes, such a chain stays as it is, or grows because its missing issuer came.
pub proof fn only_grows(
  before: Certificates,
  after: Certificates,
  leaf: Str,
  was: Chain,
  now: Chain,
) {
  require chain_of(before, leaf) == was and chain_of(after, leaf) == now and was.is_still_in(after)

  claim was.links.size <= now.links.size
  claim every i in 0..was.links.size { now.links[i].is_unrenewed(was.links[i]) }
  claim now.links.size == was.links.size
    or (was.missing_issuer() is some(issuer) and after.row(issuer) is not none)

  start_alike(before, after, leaf, was, now, was.links.size - 1)
}

proof fn start_alike(
  before: Certificates,
  after: Certificates,
  leaf: Str,
  was: Chain,
  now: Chain,
  last: Size,
) {
  require is_chain_of(before, leaf, was) and is_chain_of(after, leaf, now)
  require was.is_still_in(after) and last < was.links.size

  claim last < now.links.size and every i in 0..=last { now.links[i].is_unrenewed(was.links[i]) }

  if last > 0 { start_alike(before, after, leaf, was, now, last - 1) }
}
