import ./certificate { is_leaf }

fn at(second: Int) -> Moment { Moment.from_seconds(second) }

// Each row is a subject, its issuer and its expiry.
fn table_of(rows: [(Str, Str, Int)]) -> Certificates {
  var certificates = Certificates.new()
  for (subject, issuer, expiry) in rows {
    certificates.put(
      Id { subject },
      Certificate { issuer, expires_at: at(expiry), owner: "a@example.com" },
    )
  }

  certificates
}

fn chain_in(rows: [(Str, Str, Int)], subject: Str) -> Chain {
  chain_of_row(table_of(rows), Id { subject })
}

test "the effective expiry is the earliest, wherever it is in the chain" {
  (leaf, middle, root) = (each(1..=3), each(1..=3), each(1..=3))
  chain = chain_in([("a", "b", leaf), ("b", "c", middle), ("c", "c", root), ("d", "b", 0)], "a")
  expect chain.links.map(link => link.id.subject) == ["a", "b", "c"]
  expect chain.effective_expiry() == at(min(leaf, min(middle, root)))
}

test "a tie goes to the certificate nearest the root" {
  expect chain_in([("a", "b", 5), ("b", "c", 5), ("c", "c", 9)], "a").first_to_expire() == 1
}

test "a certificate that signs itself is a whole chain, and a leaf" {
  expect chain_in([("a", "a", 5)], "a").effective_expiry() == at(5)
  expect is_leaf(table_of([("a", "a", 5)]), Id { subject: "a" })
  expect not is_leaf(table_of([("a", "a", 5), ("b", "a", 5)]), Id { subject: "a" })
}

test "a missing issuer breaks the chain, and is named" {
  chain = chain_in([("a", "b", 5), ("b", "c", 5)], "a")
  expect chain.end == :missing_issuer and chain.missing_issuer() == Id { subject: "c" }
  expect chain.effective_expiry() is none
}

test "a loop breaks the chains in it and below it" {
  chain = chain_in([("a", "b", 5), ("b", "c", 5), ("c", "b", 5)], each("a", "b", "c"))
  expect chain.end == :issuer_loop and chain.missing_issuer() is none
  expect chain.effective_expiry() is none
}

expect chain_of(table_of([("a", "b", 5)]), Id { subject: "b" }) is none

type Few = Int where 0 <= it < 6

test "the longest chain through a certificate is the longest that lists it" (
  rows: List<(Few, Few)>,
) {
  var certificates = Certificates.new()
  for (subject, issuer) in rows {
    certificates.put(
      Id { subject: "{subject}" },
      Certificate { issuer: "{issuer}", expires_at: at(0), owner: "a@example.com" },
    )
  }

  ids = certificates.all().keys()
  all_chains = ids.map(id => chain_of_row(certificates, id))
  for id in ids {
    through = all_chains.filter(chain => chain.links.any(link => link.id == id))
    expect through.map(chain => chain.links.size).max() == longest_chain_through(certificates, id)
  }
}
