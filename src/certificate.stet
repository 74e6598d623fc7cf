// What's known of one certificate.
import error
import smtp
import server/store
import ./upgrade { CertificateV1 }

// A subject or an issuer. Names go into mail as they are, so they can't hold a line break.
pub type Name = Text
  where 1 <= it.size <= 512 and is_plain(it),
    "must be 1 to 512 bytes, with no control characters or spaces at its ends"

fn is_plain(text: Str) -> Bool {
  text.trim() == text and not text.chars.any(c => c.is_unsafe_to_print())
}

pub type Address = Text where smtp.Address.parse(it) is not none, "must be an email address"

// A key identifier, in the one spelling that's stored and shown.
pub type KeyId = Text where 1 <= it.size <= 128 and it.bytes.all(b => b is '0'..='9' | 'a'..='f')

pub fn plain_key(sent: Str) -> Text { sent.replace(":", "").lower_ascii() }

// Reads a key identifier that was sent in this field, or fails with 400.
pub fn read_key_id(field: Str, sent: Text?) -> KeyId? {
  key_id = KeyId.of(plain_key(try sent))
  error.check_field(field, key_id, "must be 1 to 128 hex digits, apart from any colons")
}

// What a certificate was registered as.
pub type Kind = leaf | issuer

// What a certificate is known by. `key` is "" if it has no key id, so that one is listed first.
pub data Id { subject: Text, key: Text = "" }
pub Id is Ordered

pub fn Id.new(subject: Str, key_id: Text?) -> Id { Id { subject, key: key_id else "" } }

pub fn Id.key_id(self) -> Text? {
  if @key == "" { none } else { @key }
}

// What a notice tells of a certificate.
pub data Expiry { subject: Text, expires_at: Moment }

// A change of `auto_renew` that came with no renewal. src/holding_back.stet says what it does.
pub type MarkChange =
  // `issuer` is the first of the certificate's issuers to expire, just before the change. `at` is
  // none if an older release saved it.
  | recorded(issuer: Expiry?, at: Moment?)
  // An older release saved only that there was one. src/upgrade.stet records it at the next start.
  | needs_upgrade

// A certificate is stored under its Id. A root is its own issuer. `team` is the team that
// first registered its subject, or none if the admin did.
pub data Certificate {
  issuer: Name,
  expires_at: Moment,
  owner: Address,
  team: Text? = none,
  kind: Kind? = none,
  issuer_key_id: KeyId? = none,
  auto_renew: Bool = false,
  mark_change: MarkChange? = none,  // the latest, until the next renewal
}

pub Certificate is store.Row {
  version = 2
  fn upgrade(take old: CertificateV1) -> Certificate { old.upgraded() }
}

pub fn Certificate.named_issuer(self) -> Id { Id(@issuer, @issuer_key_id) }

pub fn Certificate.issuer_at_mark(self) -> Expiry? {
  if @mark_change is some(:recorded(issuer, _)) { issuer } else { none }
}

// Whether any change of mark since `earlier` is on record, as one that was made below this issuer.
// `State.register` keeps that so between renewals, while that issuer is the first to expire.
pub spec fn Certificate.records_mark_since(self, earlier: Certificate, issuer: Expiry?) -> Bool {
  @auto_renew == earlier.auto_renew or @issuer_at_mark() == issuer
}

// What a deploy script says of a certificate. A field is none if it was left out.
pub data Registration {
  issuer: Name,
  expires_at: Moment,
  owner: Address,
  kind: Kind?,
  issuer_key_id: KeyId?,
  auto_renew: Bool?,
}

pub fn Registration.renews(self, stored: Certificate) -> Bool {
  @issuer != stored.issuer or @expires_at != stored.expires_at
}

pub data CertificateIndexes {
  issuer: store.Index<Text>,
  issuer_key: store.Index<(Text, Text)>,
  owner: store.Index<Text>,
  // The subject, expiry and key of each that has a key. Most have none, and would only take room.
  keyed: store.Index<(Text, Moment, Text)>,
}

pub CertificateIndexes is store.Indexes<Id, Certificate> {
  fn add_keys(edit self, id: Id, certificate: Certificate) {
    if id != Id { subject: certificate.issuer } { @issuer.add(certificate.issuer) }
    if certificate.issuer_key_id is some(key) { @issuer_key.add((certificate.issuer, key)) }
    @owner.add(certificate.owner)
    if id.key != "" { @keyed.add((id.subject, certificate.expires_at, id.key)) }
  }
}

pub type Certificates = store.Table<Id, Certificate, store.InMemory, CertificateIndexes>

// Returns the subject's certificate that expires first, or on a tie is listed first. If it has
// none, this is the id with no key, which isn't registered.
pub fn first_of(certificates: Certificates, subject: Str) -> Id {
  claim is_first_of(certificates, subject, result)

  keyless = Id { subject }
  keyed =
    certificates.all_by(it => it.keyed).under(subject).limit(1).keys().first() else return keyless
  keyless_expiry = certificates.get(keyless)?.expires_at else return keyed
  keyed_expiry = certificates.get(keyed)?.expires_at else panic("an index has only stored rows")
  if keyless_expiry <= keyed_expiry { keyless } else { keyed }
}

// The same for proofs, by looking at every row.
pub spec fn first_by_search(certificates: Certificates, subject: Text) -> Id {
  opaque

  claim is_first_of(certificates, subject, result)

  soonest(certificates.entries(), subject)?.0 else Id { subject }
}

spec fn soonest(rows: [(Id, Certificate)], subject: Str) -> (Id, Certificate)? {
  claim if result is some(first) {
    first.0.subject == subject and any row in rows { identical(row, first) }
  }

  claim every row in rows {
    if row.0.subject == subject {
      result is some(first)
        and first.1.expires_at <= row.1.expires_at
        and (first.1.expires_at < row.1.expires_at or first.0.key <= row.0.key)
    }
  }

  last = try rows.last()
  found = soonest(rows[..rows.size - 1], subject)
  if last.0.subject != subject { return found }
  first = found else return last
  is_sooner = last.1.expires_at < first.1.expires_at
    or (last.1.expires_at == first.1.expires_at and last.0.key < first.0.key)
  if is_sooner { last } else { first }
}

pub spec fn is_first_of(certificates: Certificates, subject: Str, first: Id) -> Bool {
  first.subject == subject
    and (certificates.row(first) is not none or first.key == "")
    and every other: Id {
      if other.subject == subject and certificates.row(other) is some(rival) {
        certificates.row(first) is some(chosen)
          and chosen.expires_at <= rival.expires_at
          and (chosen.expires_at < rival.expires_at or first.key <= other.key)
      }
    }
}

// Returns the subject's certificates that expire at this moment, in the order they're listed.
pub fn expiring_at(certificates: Certificates, subject: Str, expires_at: Moment) -> List<Id> {
  claim every id: Id {
    result.has(id) == (id.subject == subject and certificates.row(id)?.expires_at == expires_at)
  }

  var found = certificates.all_by(it => it.keyed).under((subject, expires_at)).keys()
  keyless = Id { subject }
  if certificates.get(keyless)?.expires_at == expires_at { found.insert(0, keyless) }
  found
}

// Returns how many `expiring_at` would find, without listing them.
pub fn count_expiring_at(certificates: Certificates, subject: Str, expires_at: Moment) -> Int {
  keyed = certificates.all_by(it => it.keyed).under((subject, expires_at)).count()
  if certificates.get(Id { subject })?.expires_at == expires_at { keyed + 1 } else { keyed }
}

// A certificate's kind says whether it's a leaf. One that has no kind has no key either, and is a
// leaf unless another names its subject as issuer.
pub fn is_leaf(certificates: Certificates, id: Id) -> Bool {
  claim match certificates.row(id)?.kind {
    some(:leaf) => result
    some(:issuer) => not result
    none => result == every other: Id { not is_named_by(certificates, id.subject, other) }
  }

  if certificates.get(id)?.kind is some(kind) { return kind is :leaf }
  certificates.count_by(it => it.issuer, id.subject) == 0
}

spec fn is_named_by(certificates: Certificates, subject: Str, other: Id) -> Bool {
  other != Id { subject } and certificates.row(other) is some(issued) and issued.issuer == subject
}
