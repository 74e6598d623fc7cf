test "an old row loses nothing as it's upgraded" (
  issuer_at_mark: Expiry?,
  mark_changed_at: Moment?,
  auto_renew: Bool,
) {
  saved = CertificateV1 {
    issuer: "int",
    expires_at: Moment.epoch(),
    owner: "ann@example.com",
    team: "pay",
    kind: :leaf,
    issuer_key_id: "aa",
    auto_renew,
  }

  expected = Certificate {
    issuer: "int",
    expires_at: Moment.epoch(),
    owner: "ann@example.com",
    team: "pay",
    kind: :leaf,
    issuer_key_id: "aa",
    auto_renew,
  }

  expect saved.upgraded() == expected
  expect CertificateV1 { ..saved, has_mark_changed: true }.upgraded()
    == Certificate { ..expected, mark_change: :needs_upgrade }
  if issuer_at_mark is not none or mark_changed_at is not none {
    expect CertificateV1 { ..saved, issuer_at_mark, mark_changed_at }.upgraded()
      == Certificate { ..expected, mark_change: :recorded(issuer_at_mark, mark_changed_at) }
  }
}
