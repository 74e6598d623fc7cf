// What's known of one certificate.
import smtp
import server/store

// A subject or an issuer. Names go into mail as they are, so they can't hold a line break.
pub type Name = Text
  where 1 <= it.size <= 512 and is_plain(it),
    "must be 1 to 512 bytes, with no control characters or spaces at its ends"

fn is_plain(text: Str) -> Bool {
  text.trim() == text and not text.chars.any(c => c.is_unsafe_to_print())
}

pub type Address = Text where smtp.Address.parse(it) is not none, "must be an email address"

// What a certificate was registered as.
pub type Kind = leaf | issuer

// What a certificate is known by. `key` is "" if it has no key id, so that one is listed first.
pub data Id { subject: Text, key: Text = "" }
pub Id is Ordered

// A certificate is stored under its Id. A root is its own issuer. `team` is the team whose key
// first registered it, or none if the admin did.
pub data Certificate {
  issuer: Name,
  expires_at: Moment,
  owner: Address,
  team: Text? = none,
  kind: Kind? = none,
}

pub data CertificateIndexes { issuer: store.Index<Text>, owner: store.Index<Text> }

pub CertificateIndexes is store.Indexes<Id, Certificate> {
  fn add_keys(edit self, id: Id, certificate: Certificate) {
    if certificate.issuer != id.subject { @issuer.add(certificate.issuer) }
    @owner.add(certificate.owner)
  }
}

pub type Certificates = store.Table<Id, Certificate, store.InMemory, CertificateIndexes>

// A certificate's kind says whether it's a leaf. One that has no kind is a leaf if it has issued no
// other.
pub fn is_leaf(certificates: Certificates, id: Id) -> Bool {
  claim match certificates.row(id)?.kind {
    some(:leaf) => result
    some(:issuer) => not result
    none => result == every other: Id { not has_issued(certificates, id, other) }
  }

  if certificates.get(id)?.kind is some(kind) { return kind is :leaf }
  certificates.count_by(it => it.issuer, id.subject) == 0
}

spec fn has_issued(certificates: Certificates, issuer: Id, other: Id) -> Bool {
  other != issuer and certificates.row(other) is some(issued) and issued.issuer == issuer.subject
}
