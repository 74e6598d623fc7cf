// Links certificates into chains. A chain is worked out whenever it's needed and never stored, so
// it can't be out of date, and certificates can be registered in any order.
import ./certificate { Certificate, Certificates, Expiry, Id, first_by_search, first_of, is_leaf }

pub data Link { id: Id, certificate: Certificate }

// Why a chain is broken.
pub type Problem = missing_issuer | issuer_loop

// A certificate, then its issuer, and so on upward. `broken` is none if it ends at a root.
pub data Chain { links: List<Link>, broken: Problem? } where links.size > 0

// Returns the id of the certificate that this one hangs from, whether or not that's registered. A
// root hangs from itself.
pub fn issuer_of(certificates: Certificates, id: Id, certificate: Certificate) -> Id {
  claim result == hangs_from(certificates, id, certificate)

  if certificate.issuer_key_id is not none { return certificate.named_issuer() }
  if certificate.issuer == id.subject { id } else { first_of(certificates, certificate.issuer) }
}

// Returns the other certificates that hang from this one.
fn issued_by(certificates: Certificates, issuer: Id) -> List<Id> {
  claim every id: Id {
    result.has(id)
      == (id != issuer
        and certificates.row(id) is some(issued)
        and hangs_from(certificates, id, issued) == issuer)
  }

  // This runs for every leaf below an issuer, so it reads no rows, and no index that it needn't.
  var found = List<Id>()
  if issuer.key != "" {
    found = certificates.all_with_key(it => it.issuer_key, (issuer.subject, issuer.key)).keys()
    found.retain(id => id != issuer)
  }

  prove every id: Id {
    found.has(id)
      == (id != issuer
        and certificates.row(id) is some(issued)
        and issued.issuer == issuer.subject
        and issued.issuer_key_id == issuer.key)
  }

  if certificates.count_by(it => it.issuer, issuer.subject) == 0 { return found }
  if first_of(certificates, issuer.subject) != issuer { return found }

  by_key = Set.of(certificates.all_by(it => it.issuer_key).under(issuer.subject).keys())
  by_subject = certificates.all_with_key(it => it.issuer, issuer.subject).keys()
  prove first_by_search(certificates, issuer.subject) == issuer
  prove every id: Id {
    if certificates.row(id) is some(issued) and issued.issuer == issuer.subject {
      by_key.has(id) == (issued.issuer_key_id is not none)
    }
  }

  prove every id: Id {
    by_subject.has(id)
      == (id != Id { subject: issuer.subject } and certificates.row(id)?.issuer == issuer.subject)
  }

  found + by_subject.filter(id => id.subject != issuer.subject and not by_key.has(id))
}

// Returns about how many ids `issued_by` would look at. Only the first of a subject's keys to
// expire has any below it that don't name it.
fn most_issued_by(certificates: Certificates, issuer: Id) -> Int {
  by_subject = certificates.count_by(it => it.issuer, issuer.subject)
  if by_subject == 0 or first_of(certificates, issuer.subject) == issuer { return by_subject }
  certificates.count_by(it => it.issuer_key, (issuer.subject, issuer.key))
}

// Returns none if no certificate has this id.
pub fn chain_of(certificates: Certificates, id: Id) -> Chain? {
  claim (result is none) == (certificates.row(id) is none)
  claim if result is some(chain) { is_chain_of(certificates, id, chain) }

  // If I name my issuer's key, I never hang from another.
  claim if result is some(chain) {
    every i in 1..chain.links.size {
      issued = chain.links[i - 1].certificate
      chain.links[i].id.subject == issued.issuer
        and (issued.issuer_key_id is none or issued.issuer_key_id == chain.links[i].id.key)
    }
  }

  var links = List<Link>(), seen = Set<Id>()
  var link = Link { id, certificate: try certificates.get(id) }
  loop {
    invariant follows_issuers(certificates, id, links + [link])
    invariant has_no_repeats(links + [link])
    invariant every name: Id {
      seen.has(name) == any each in links { each.id == name }
    }

    links.push(link)
    seen.add(link.id)

    issuer = issuer_of(certificates, link.id, link.certificate)
    if issuer == link.id { return Chain { links, broken: none } }
    if seen.has(issuer) { return Chain { links, broken: :issuer_loop } }
    certificate = certificates.get(issuer) else return Chain { links, broken: :missing_issuer }
    link = Link { id: issuer, certificate }
  }
}

// Like `chain_of`, for an id that was just read from the table.
pub fn chain_of_row(certificates: Certificates, id: Id) -> Chain {
  chain_of(certificates, id) else panic("a stored certificate has a chain")
}

// Any chain that a change to this certificate made longer goes through one of those returned.
pub fn relinked_by(before: Certificates, after: Certificates, changed: Id) -> List<Id> {
  var found = List<Id>()
  if after.get(changed) is some(later)
      and before.get(changed)?.named_issuer() != later.named_issuer() {
    found.push(changed)
  }

  // A renewal or a removal can move all that hangs from the subject to another of its keys.
  first = first_of(after, changed.subject)
  if first != first_of(before, changed.subject) and after.has(first) { found.push_unique(first) }
  found
}

// Returns the number of certificates in the longest chain that has this stored one in it.
pub fn longest_chain_through(certificates: Certificates, id: Id) -> Size {
  chain = chain_of_row(certificates, id)
  in_chain = Set.of(chain.links.map(link => copy link.id))

  // In a loop, a chain that comes in at any member goes through them all.
  top = chain.top()
  var level: List<Id> = if issuer_of(certificates, top.id, top.certificate) == id {
    in_chain.keys()
  } else {
    [id]
  }

  var length = chain.links.size
  loop {
    level = level
      .flat_map(issuer => issued_by(certificates, issuer))
      .filter(issued => not in_chain.has(issued))
    if level.is_empty() { return length }
    length += 1
  }
}

// Returns these ids and every one below them, or none if that may be more than `most`.
pub fn at_or_below(certificates: Certificates, tops: [Id], most: Int) -> Set<Id>? {
  claim if result is some(found) { is_all_under(certificates, tops, found) }

  prove every top in tops { is_under(certificates, top, tops) } by {
    prove reaches(certificates, top, Steps { count: 0 }, tops)
  }

  var found = Set<Id>(), to_visit: List<Id> = copy tops
  while to_visit.pop() is some(issuer) {
    invariant every id in tops { found.has(id) or to_visit.has(id) }
    invariant every name: Id {
      if found.has(name) or to_visit.has(name) { is_under(certificates, name, tops) }
    }

    invariant every name: Id {
      if certificates.row(name) is some(issued)
          and found.has(hangs_from(certificates, name, issued)) {
        found.has(name) or to_visit.has(name)
      }
    }

    if found.has(issuer) { continue }  // in a loop
    if most_issued_by(certificates, issuer) >= most - found.size - to_visit.size { return none }

    prove every name: Id {
      if certificates.row(name) is some(issued)
          and hangs_from(certificates, name, issued) == issuer {
        is_under(certificates, name, tops)
      }
    } by {
      is_under_too(certificates, name, issuer, tops)
    }

    found.add(issuer)
    to_visit.append(issued_by(certificates, issuer))
  }

  found
}

pub fn all_at_or_below(certificates: Certificates, tops: [Id]) -> Set<Id> {
  claim is_all_under(certificates, tops, result)

  at_or_below(certificates, tops, most: Int.max_value()) else panic("no table has that many rows")
}

// Returns each leaf whose chain goes through this stored certificate, other than itself.
pub fn leaves_below(certificates: Certificates, top: Id) -> Set<Id> {
  claim every id: Id {
    result.has(id)
      == (id != top and is_under(certificates, id, [top]) and is_leaf(certificates, id))
  }

  var found = all_at_or_below(certificates, [top])
  prove every id: Id {
    if is_under(certificates, id, [top]) { found.has(id) }
  } by {
    has_all_under(certificates, [top], found, id)
  }

  found.retain(id => id != top and is_leaf(certificates, id))
  found
}

fn Chain.top(self) -> read Link { @links[@links.size - 1] }

// Returns the position of the certificate that expires first, among the positions that count. Of
// several, it's the one nearest the root, since issuers often cut a certificate's life short to
// match their own.
fn Chain.first_to_expire_where(self, counts: fn(Size) -> Bool) -> Size? {
  claim if result is some(first) { first < @links.size and counts(first) }
  claim every at, link in @links {
    if counts(at) {
      result is some(first)
        and @links[first].certificate.expires_at <= link.certificate.expires_at
        and (at <= first or @links[first].certificate.expires_at < link.certificate.expires_at)
    }
  }

  var found: Size? = none
  for at, link in @links {
    if found is some(first) and @links[first].certificate.expires_at < link.certificate.expires_at {
      continue
    }

    if counts(at) { found = at }
  }

  found
}

pub fn Chain.first_to_expire(self) -> Size {
  claim result < @links.size
  claim every link in @links {
    @links[result].certificate.expires_at <= link.certificate.expires_at
  }

  claim every later in result + 1..@links.size {
    @links[result].certificate.expires_at < @links[later].certificate.expires_at
  }

  @first_to_expire_where(_ => true) else panic("a chain has a link")
}

// Like `first_to_expire`, above the first link. Returns none if there's no other.
pub fn Chain.first_issuer_to_expire(self) -> Size? {
  claim (result is none) == (@links.size == 1)
  claim if result is some(first) {
    0 < first < @links.size and every at in 1..@links.size {
      @links[first].certificate.expires_at <= @links[at].certificate.expires_at
        and (at <= first
          or @links[first].certificate.expires_at < @links[at].certificate.expires_at)
    }
  }

  @first_to_expire_where(at => at > 0)
}

pub fn Chain.first_issuer_expiry(self) -> Expiry? {
  first = @links[try @first_issuer_to_expire()]
  Expiry { subject: first.id.subject, expires_at: first.certificate.expires_at }
}

// Like `first_to_expire`, among one owner's certificates. Returns none if the chain has none.
pub fn Chain.first_owned_to_expire(self, owner: Str) -> Size? {
  claim if result is some(first) {
    first < @links.size and @links[first].certificate.owner == owner
  }

  claim every at, link in @links {
    if link.certificate.owner == owner {
      result is some(first)
        and @links[first].certificate.expires_at <= link.certificate.expires_at
        and (at <= first or @links[first].certificate.expires_at < link.certificate.expires_at)
    }
  }

  @first_to_expire_where(at => @links[at].certificate.owner == owner)
}

pub fn Chain.missing_issuer(self) -> Id? {
  if @broken is not some(:missing_issuer) { return none }
  @top().certificate.named_issuer()
}

// ## What's proved

pub spec fn hangs_from(certificates: Certificates, id: Id, certificate: Certificate) -> Id {
  if certificate.issuer_key_id is some(key) { return Id { subject: certificate.issuer, key } }
  if certificate.issuer == id.subject {
    id
  } else {
    first_by_search(certificates, certificate.issuer)
  }
}

// The links are stored certificates. They start at the id, and each is issued by the next.
spec fn follows_issuers(certificates: Certificates, id: Id, links: [Link]) -> Bool {
  links.size > 0
    and links[0].id == id
    and every link in links { certificates.row(link.id) == some(link.certificate) }
    and every i in 1..links.size {
      links[i].id == hangs_from(certificates, links[i - 1].id, links[i - 1].certificate)
        and links[i].id != links[i - 1].id
    }
}

spec fn has_no_repeats(links: [Link]) -> Bool {
  every i in 0..links.size {
    every j in 0..i { links[i].id != links[j].id }
  }
}

pub spec fn is_chain_of(certificates: Certificates, id: Id, chain: Chain) -> Bool {
  top = chain.links[chain.links.size - 1]
  issuer = hangs_from(certificates, top.id, top.certificate)
  follows_issuers(certificates, id, chain.links)
    and has_no_repeats(chain.links)
    and match chain.broken {
      none => issuer == top.id
      some(:missing_issuer) => certificates.row(issuer) is none
      some(:issuer_loop) => issuer != top.id and any link in chain.links { link.id == issuer }
    }
}

// A certificate has only one chain.
pub proof fn is_only_chain(certificates: Certificates, id: Id, chain: Chain) {
  require is_chain_of(certificates, id, chain)

  claim every other: Chain {
    if is_chain_of(certificates, id, other) { other == chain }
  } by {
    are_alike(
      certificates,
      id,
      chain.links,
      other.links,
      min(chain.links.size, other.links.size) - 1,
    )
  }
}

proof fn are_alike(certificates: Certificates, id: Id, links: [Link], others: [Link], last: Size) {
  require follows_issuers(certificates, id, links) and follows_issuers(certificates, id, others)
  require last < links.size and last < others.size

  claim every i in 0..=last { links[i] == others[i] }

  if last > 0 { are_alike(certificates, id, links, others, last - 1) }
}

// The id that's reached by going from a certificate to its issuer this many times. This knows
// nothing of Chain, so the two claims below hold that to the stored rows alone.
pub spec fn name_above(certificates: Certificates, id: Id, steps: Int) -> Id? {
  if steps <= 0 { return some(id) }
  below = try name_above(certificates, id, steps - 1)
  hangs_from(certificates, below, try certificates.row(below))
}

pub spec fn is_root(certificates: Certificates, name: Id) -> Bool {
  certificates.row(name) is some(certificate)
    and hangs_from(certificates, name, certificate) == name
}

// Returns none if the chain is broken.
pub spec fn Chain.effective_expiry(self) -> Moment? {
  claim (result is not none) == (@broken is none)
  claim if result is some(expiry) {
    @links.all(link => expiry <= link.certificate.expires_at)
      and @links.any(link => expiry == link.certificate.expires_at)
  }

  if @broken is not none { return none }
  @links[@first_to_expire()].certificate.expires_at
}

// However far above a leaf a certificate is, it's registered and doesn't expire before the leaf's
// effective expiry.
pub proof fn nothing_above_expires_sooner(certificates: Certificates, leaf: Id, steps: Size) {
  claim if chain_of(certificates, leaf) is some(chain)
      and chain.effective_expiry() is some(expiry) {
    name_above(certificates, leaf, steps) is some(name)
      and certificates.row(name) is some(certificate)
      and expiry <= certificate.expires_at
  }

  if chain_of(certificates, leaf) is some(chain) { climb(certificates, leaf, chain, steps) }
}

// A leaf has an effective expiry just when its issuers lead to a root, which they never do past a
// missing issuer or in a loop.
pub proof fn only_broken_chains_have_no_expiry(certificates: Certificates, leaf: Id, steps: Size) {
  claim if chain_of(certificates, leaf) is some(chain) {
    if chain.effective_expiry() is none {
      not (name_above(certificates, leaf, steps) is some(name) and is_root(certificates, name))
    } else {
      name_above(certificates, leaf, chain.links.size - 1) is some(name)
        and is_root(certificates, name)
    }
  }

  if chain_of(certificates, leaf) is some(chain) {
    climb(certificates, leaf, chain, steps)
    climb(certificates, leaf, chain, chain.links.size - 1)
  }
}

// Going up follows the links, and never leaves them except for a missing issuer.
pub proof fn climb(certificates: Certificates, id: Id, chain: Chain, steps: Size) {
  require is_chain_of(certificates, id, chain)

  claim if steps < chain.links.size {
    name_above(certificates, id, steps) == some(chain.links[steps].id)
  }

  claim if name_above(certificates, id, steps) is some(name) {
    (any link in chain.links { link.id == name })
      or (chain.broken is some(:missing_issuer) and certificates.row(name) is none)
  } else {
    chain.broken is some(:missing_issuer)
  }

  if steps > 0 { climb(certificates, id, chain, steps - 1) }
}

// Whether going up from this id ever reaches one of `tops`.
pub spec fn is_under(certificates: Certificates, id: Id, tops: [Id]) -> Bool {
  any steps: Steps { reaches(certificates, id, steps, tops) }
}

spec data Steps { count: Int }

spec fn reaches(certificates: Certificates, id: Id, steps: Steps, tops: [Id]) -> Bool {
  steps.count >= 0 and name_above(certificates, id, steps.count) is some(name) and tops.has(name)
}

spec fn is_all_under(certificates: Certificates, tops: [Id], ids: Set<Id>) -> Bool {
  every top in tops { ids.has(top) } and has_all_issued(certificates, ids) and every id: Id {
    if ids.has(id) { is_under(certificates, id, tops) }
  }
}

proof fn is_under_too(certificates: Certificates, id: Id, issuer: Id, tops: [Id]) {
  require certificates.row(id) is some(issued) and hangs_from(certificates, id, issued) == issuer
  require is_under(certificates, issuer, tops)

  claim is_under(certificates, id, tops)

  prove every steps: Steps {
    if reaches(certificates, issuer, steps, tops) { is_under(certificates, id, tops) }
  } by {
    one_step_more(certificates, id, issuer, steps.count)

    // The same top is one step further away.
    prove reaches(certificates, id, Steps { count: steps.count + 1 }, tops)
  }
}

proof fn one_step_more(certificates: Certificates, id: Id, issuer: Id, steps: Int) {
  require certificates.row(id) is some(issued) and hangs_from(certificates, id, issued) == issuer
  require steps >= 0

  claim name_above(certificates, id, steps + 1) == name_above(certificates, issuer, steps)

  if steps > 0 { one_step_more(certificates, id, issuer, steps - 1) }
}

proof fn has_all_under(certificates: Certificates, tops: [Id], ids: Set<Id>, id: Id) {
  require is_all_under(certificates, tops, ids) and is_under(certificates, id, tops)

  claim ids.has(id)

  prove every steps: Steps {
    if reaches(certificates, id, steps, tops) { ids.has(id) }
  } by {
    come_down(certificates, ids, id, steps.count)
  }
}

proof fn come_down(certificates: Certificates, ids: Set<Id>, id: Id, steps: Int) {
  require has_all_issued(certificates, ids)

  claim if name_above(certificates, id, steps) is some(name) and ids.has(name) { ids.has(id) }

  if steps > 0 { come_down(certificates, ids, id, steps - 1) }
}

pub spec fn has_all_issued(certificates: Certificates, ids: Set<Id>) -> Bool {
  every name: Id {
    if certificates.row(name) is some(issued) and ids.has(hangs_from(certificates, name, issued)) {
      ids.has(name)
    }
  }
}

// Such a set has each certificate whose chain goes through one of its members.
pub proof fn has_all_below(
  certificates: Certificates,
  ids: Set<Id>,
  id: Id,
  chain: Chain,
  at: Size,
) {
  require has_all_issued(certificates, ids) and chain_of(certificates, id) == chain
  require at < chain.links.size and ids.has(chain.links[at].id)

  claim ids.has(id)

  if at > 0 { has_all_below(certificates, ids, id, chain, at - 1) }
}

// Whether it's the same certificate, not renewed, and with the same owner and `issuer_key_id` too.
// Its kind and its mark may have changed.
pub spec fn Link.has_same_terms(self, was: Link) -> Bool {
  @id == was.id
    and @certificate.issuer == was.certificate.issuer
    and @certificate.issuer_key_id == was.certificate.issuer_key_id
    and @certificate.expires_at == was.certificate.expires_at
    and @certificate.owner == was.certificate.owner
}

// None of the chain's certificates has been renewed, removed, given a new owner or moved to another
// key, though their kinds and marks may have changed.
pub spec fn Chain.is_still_in(self, before: Certificates, after: Certificates) -> Bool {
  every link in @links {
    issuer = hangs_from(before, link.id, link.certificate)
    after.row(link.id) is some(certificate)
      and Link { id: link.id, certificate }.has_same_terms(link)
      and (before.row(issuer) is none or hangs_from(after, link.id, certificate) == issuer)
  }
}

// Whatever else changes, such a chain stays as it is, or grows because its missing issuer came.
pub proof fn only_grows(
  before: Certificates,
  after: Certificates,
  leaf: Id,
  was: Chain,
  now: Chain,
) {
  require chain_of(before, leaf) == was
    and chain_of(after, leaf) == now
    and was.is_still_in(before, after)

  claim was.links.size <= now.links.size
  claim every i in 0..was.links.size { now.links[i].has_same_terms(was.links[i]) }
  claim now.links.size == was.links.size
    or (was.missing_issuer() is some(issuer)
      and now.links[was.links.size].id.subject == issuer.subject)

  start_alike(before, after, leaf, was, now, was.links.size - 1)
}

proof fn start_alike(
  before: Certificates,
  after: Certificates,
  leaf: Id,
  was: Chain,
  now: Chain,
  last: Size,
) {
  require is_chain_of(before, leaf, was) and is_chain_of(after, leaf, now)
  require was.is_still_in(before, after) and last < was.links.size

  claim last < now.links.size and every i in 0..=last { now.links[i].has_same_terms(was.links[i]) }

  if last > 0 { start_alike(before, after, leaf, was, now, last - 1) }
}

// Adding a key that expires after the subject's others changes no unbroken chain.
pub proof fn a_later_key_moves_nothing(
  before: Certificates,
  after: Certificates,
  added: Id,
  leaf: Id,
  was: Chain,
  now: Chain,
) {
  require after.differs_only_at(before, added) and before.row(added) is none
  require every other: Id {
    if other.subject == added.subject and before.row(other) is some(older) {
      after.row(added) is some(newer) and older.expires_at < newer.expires_at
    }
  }

  require chain_of(before, leaf) == was and was.broken is none and chain_of(after, leaf) == now

  claim now.broken is none and now.links.size == was.links.size
  claim every i in 0..was.links.size { now.links[i] == was.links[i] }

  prove every link in was.links {
    before.row(hangs_from(before, link.id, link.certificate)) is not none
  }

  prove every link in was.links {
    hangs_from(after, link.id, link.certificate) == hangs_from(before, link.id, link.certificate)
  }

  only_grows(before, after, leaf, was, now)
}
