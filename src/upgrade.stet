// Brings an older release's data up to date, before anything else reads it.
import server/rules
import server/store
import ./certificate { Address, Certificate, Expiry, Id, KeyId, Kind, MarkChange, Name }
import ./state { database }

// A Certificate as it was stored before it had a MarkChange.
pub data CertificateV1 {
  issuer: Name,
  expires_at: Moment,
  owner: Address,
  team: Text? = none,
  kind: Kind? = none,
  issuer_key_id: KeyId? = none,
  auto_renew: Bool = false,
  issuer_at_mark: Expiry? = none,
  mark_changed_at: Moment? = none,
  has_mark_changed: Bool = false,  // from before the two fields above
}

pub CertificateV1 is store.Row

pub fn CertificateV1.upgraded(take self) -> Certificate {
  mark_change: MarkChange? = if @has_mark_changed {
    :needs_upgrade
  } else if @issuer_at_mark is none and @mark_changed_at is none {
    none
  } else {
    :recorded(@issuer_at_mark, @mark_changed_at)
  }

  Certificate {
    issuer: @issuer,
    expires_at: @expires_at,
    owner: @owner,
    team: @team,
    kind: @kind,
    issuer_key_id: @issuer_key_id,
    auto_renew: @auto_renew,
    mark_change,
  }
}

// All of the largest rows would be more than one change may write.
const rows_per_change = 1_000

// Without this, the mail that each old change of mark holds back would go. If it's cut short, the
// next start does the rest.
pub fn upgrade_marks() {
  var ids = List<Id>()
  for row in database.state().certificates.all() {
    if row.value().mark_change is some(:needs_upgrade) { ids.push(row.key()) }
  }

  for batch in ids.chunks(rows_per_change) {
    database.change(rules.no_caller(), (state, _) => {
      for id in batch { state.upgrade_mark(id) }
    })
  }
}
