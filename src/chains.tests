import ./certificate { KeyId, is_leaf }
import ./outlooks { outlook_of }

fn at(second: Int) -> Moment { Moment.from_seconds(second) }

// Each row is a subject, its issuer and its expiry.
fn table_of(rows: [(Str, Str, Int)]) -> Certificates {
  var certificates = Certificates.new()
  for (subject, issuer, expiry) in rows {
    certificates.put(
      Id { subject },
      Certificate { issuer, expires_at: at(expiry), owner: "a@example.com" },
    )
  }

  certificates
}

fn chain_in(rows: [(Str, Str, Int)], subject: Str) -> Chain {
  chain_of_row(table_of(rows), Id { subject })
}

fn expiry_of(chain: Chain) -> Moment? {
  if outlook_of(chain) is :limited_by(_, expiry) { expiry } else { none }
}

test "the effective expiry is the earliest, wherever it is in the chain" {
  (leaf, middle, root) = (each(1..=3), each(1..=3), each(1..=3))
  chain = chain_in([("a", "b", leaf), ("b", "c", middle), ("c", "c", root), ("d", "b", 0)], "a")
  expect chain.links.map(link => link.id.subject) == ["a", "b", "c"]
  expect expiry_of(chain) == at(min(leaf, min(middle, root)))
}

test "a tie goes to the certificate nearest the root" {
  expect chain_in([("a", "b", 5), ("b", "c", 5), ("c", "c", 9)], "a").first_to_expire() == 1
}

test "a certificate that signs itself is a whole chain, and a leaf" {
  expect expiry_of(chain_in([("a", "a", 5)], "a")) == at(5)
  expect is_leaf(table_of([("a", "a", 5)]), Id { subject: "a" })
  expect not is_leaf(table_of([("a", "a", 5), ("b", "a", 5)]), Id { subject: "a" })
}

test "a missing issuer breaks the chain, and is named" {
  chain = chain_in([("a", "b", 5), ("b", "c", 5)], "a")
  expect chain.broken is some(:missing_issuer) and chain.missing_issuer() == Id { subject: "c" }
  expect expiry_of(chain) is none
}

test "a loop breaks the chains in it and below it" {
  chain = chain_in([("a", "b", 5), ("b", "c", 5), ("c", "b", 5)], each("a", "b", "c"))
  expect chain.broken is some(:issuer_loop) and chain.missing_issuer() is none
  expect expiry_of(chain) is none
}

expect chain_of(table_of([("a", "b", 5)]), Id { subject: "b" }) is none

// With so few values, rows often link up, loop, tie and share a subject.
type Few = Int where 0 <= it < 5
type Key = Int where 0 <= it < 3
data Row { subject: Few, key: Key, issuer: Few, issuer_key: Key, expiry: Key }

fn Row.id(self) -> Id { Id { subject: "{@subject}", key: "a".repeat(@key) } }

fn Row.certificate(self) -> Certificate {
  Certificate {
    issuer: "{@issuer}",
    issuer_key_id: KeyId.of("a".repeat(@issuer_key)),
    expires_at: at(@expiry),
    owner: "a@example.com",
  }
}

fn table_with(rows: [Row]) -> Certificates {
  var certificates = Certificates.new()
  for row in rows { certificates.put(row.id(), row.certificate()) }

  certificates
}

fn all_chains(certificates: Certificates) -> List<Chain> {
  certificates.all().keys().map(id => chain_of_row(certificates, id))
}

test "the longest chain through a certificate is the longest that lists it" (rows: List<Row>) {
  certificates = table_with(rows)
  for id in certificates.all().keys() {
    through = all_chains(certificates).filter(chain => chain.links.any(link => link.id == id))
    expect through.map(chain => chain.links.size).max() == longest_chain_through(certificates, id)
  }
}

test "the leaves below a certificate are the others whose chains list it" (rows: List<Row>) {
  certificates = table_with(rows)
  for id in certificates.all().keys() {
    through = all_chains(certificates).filter(chain => chain.links[1..].any(link => link.id == id))
    leaves = through.map(chain => copy chain.links[0].id).filter(low => is_leaf(certificates, low))
    expect leaves_below(certificates, id) == Set.of(leaves)
  }
}

test "a chain that any change makes longer goes through a certificate that's measured" (
  rows: List<Row>,
  changed: Row,
) {
  before = table_with(rows)
  var after = copy before
  if each(false, true) {
    after.put(changed.id(), changed.certificate())
  } else {
    after.remove(changed.id())
  }

  measured = relinked_by(before, after, changed.id())
  for chain in all_chains(after) {
    was = chain_of(before, chain.links[0].id)?.links.size else 0
    expect chain.links.size <= was or chain.links.any(link => measured.has(link.id))
  }
}

test "adding a key that expires after the subject's others changes no unbroken chain" (
  rows: List<Row>,
  added: Row,
) {
  before = table_with(rows.filter(row => row.id() != added.id()))
  var after = copy before
  after.put(added.id(), Certificate { ..added.certificate(), expires_at: at(3) })
  for chain in all_chains(before) {
    if chain.broken is none { expect chain_of(after, chain.links[0].id) == chain }
  }
}
