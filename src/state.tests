// These tests break each rule in `State.rules` on purpose, since nothing else would notice if one
// were weakened.
import ./certificate { Certificate, Expiry }
import ./warnings { Warning }

fn id_of(subject: Str) -> Id { Id { subject } }

fn is_allowed(before: State, make_edit: fn(edit State)) -> Bool {
  is_allowed_in(saved_state.fake_tx("admin", Moment.epoch(), access.admin_role), before, make_edit)
}

fn is_allowed_in(take tx: Tx, before: State, make_edit: fn(edit State)) -> Bool {
  var after = copy before
  make_edit(edit after)
  saved_state.run_rules(before, after, edit tx)
  tx.broken_rule is none
}

test "there are at most 50,000 certificates" {
  certificate = Certificate { issuer: "root", expires_at: Moment.epoch(), owner: "a@example.com" }
  var nearly_full = State {}
  for i in 0..49_999 { nearly_full.certificates.put(id_of("{i}"), certificate) }

  expect is_allowed(nearly_full, state => state.certificates.put(id_of("a"), certificate))
  expect not is_allowed(nearly_full, state => {
    for subject in ["a", "b"] { state.certificates.put(id_of(subject), certificate) }
  })
}

fn link(edit state: State, subject: Int, issuer: Int) {
  state.certificates.put(id_of("{subject}"), Certificate {
    issuer: "{issuer}",
    expires_at: Moment.epoch(),
    owner: "a@example.com",
  })
}

test "a chain has at most 100 certificates, whichever of them comes last" {
  (length, last) = (each(100, 101), each(0, 50, 99))
  var state = State {}
  for i in 0..length {
    if i != last { link(edit state, i, i + 1) }
  }

  expect is_allowed(state, after => link(edit after, last, last + 1)) == (length == 100)
}

test "a chain can't pass 100 by moving to another key, even on a removal" {
  length = each(100, 101)
  var state = State {}
  for i in 2..length { link(edit state, i, i + 1) }

  // 0 hangs from the key of 1 that expires first, which is a root.
  link(edit state, 0, 1)
  (short, long) = (Id("1", "aa"), Id("1", "bb"))
  root = Certificate { issuer: "1", expires_at: Moment.epoch(), owner: "a@example.com" }
  deep = Certificate { ..root, issuer: "2", expires_at: Moment.epoch() + 1h }
  state.certificates.put(short, root)
  state.certificates.put(long, deep)

  is_allowed_now = is_allowed(state, after => match each(0..4) {
    0 => after.certificates.remove(short)
    1 => after.certificates.put(short, Certificate { ..root, expires_at: Moment.epoch() + 2h })
    2 => after.certificates.put(long, Certificate { ..deep, expires_at: Moment.epoch() - 1h })
    else => after.certificates.put(id_of("1"), Certificate { ..deep, expires_at: Moment.epoch() })
  })

  expect is_allowed_now == (length == 100)
}

test "no job, and no other team's script, adds, changes or removes a certificate" {
  tx = saved_state.fake_tx(each("", "key:other"), Moment.epoch())
  team: Text? = each(some("pay"), none)
  held = Certificate { issuer: "a", expires_at: Moment.epoch(), owner: "a@example.com", team }
  var state = State {}
  state.certificates.put(id_of("a"), held)

  changed = each(
    Certificate { ..held, issuer: "b" },
    Certificate { ..held, kind: :issuer },
    Certificate { ..held, auto_renew: true },
  )

  expect not is_allowed_in(copy tx, state, after => after.certificates.put(id_of("b"), held))
  expect not is_allowed_in(copy tx, state, after => after.certificates.put(id_of("a"), changed))
  expect not is_allowed_in(copy tx, state, after => after.certificates.remove(id_of("a")))
  expect is_allowed_in(tx, state, after => after.certificates.put(id_of("a"), held))
}

test "an upgrade may fill in an old change of mark, and do nothing else" {
  tx = saved_state.fake_tx("", Moment.epoch())
  (is_old, auto_renew) = (each(false, true), each(false, true))
  held = Certificate { issuer: "b", expires_at: Moment.epoch(), owner: "a@example.com" }
  var state = State {}
  mark_change: MarkChange? = if is_old { :needs_upgrade } else { none }
  state.certificates.put(id_of("a"), Certificate { ..held, mark_change })

  issuer = Expiry { subject: "b", expires_at: Moment.epoch() }
  changed = Certificate { ..held, mark_change: :recorded(issuer, at: none), auto_renew }
  expect is_allowed_in(tx, state, after => after.certificates.put(id_of("a"), changed))
    == (is_old and not auto_renew)
}

test "a certificate keeps its team, and another of its subject has the same" {
  ours = Certificate {
    issuer: "a",
    expires_at: Moment.epoch(),
    owner: "a@example.com",
    team: "pay",
  }

  var state = State {}
  state.certificates.put(id_of("a"), ours)

  team: Text? = each(some("pay"), some("web"), none)
  renewed = Certificate { ..ours, issuer: "b", team }
  id = each(id_of("a"), Id("a", "01"))
  expect is_allowed(state, after => after.certificates.put(id, renewed)) == (team == "pay")
}

test "a notice that may have been sent is never forgotten" {
  warning = Warning { expires_at: Moment.epoch(), subject: "a", owner: "a@example.com", days: 7 }
  var state = State {}
  _ = state.notices.issue(warning, Moment.epoch())
  waiting = copy state.notices
  expect is_allowed(state, after => { after.notices = Notices() })

  _ = state.notices.begin_attempt(warning, "first")
  expect not is_allowed(state, after => { after.notices = Notices() })

  state.notices.confirm(warning)
  expect not is_allowed(state, after => { after.notices = Notices() })
  expect not is_allowed(state, after => { after.notices = copy waiting })
}

test "only the failure of its own attempt makes an unconfirmed notice unsent" {
  warning = Warning { expires_at: Moment.epoch(), subject: "a", owner: "a@example.com", days: 7 }
  is_refused = each(false, true)
  var state = State {}
  _ = state.notices.issue(warning, Moment.epoch())
  never_tried = copy state.notices
  _ = state.notices.begin_attempt(warning, "first")
  first_begun = copy state.notices
  expect not is_allowed(state, after => { after.notices = copy never_tried })
  expect is_allowed(state, after => after.notices.fail_attempt(warning, "first", is_refused))

  state.notices.fail_attempt(warning, "first", is_refused)
  first_failed = copy state.notices
  expect state.notices.begin_attempt(warning, "second")
  for earlier in [never_tried, first_begun, first_failed] {
    expect not is_allowed(state, after => { after.notices = copy earlier })
  }

  state.notices.fail_attempt(warning, "first", is_refused)
  expect not state.notices.is_unsent(warning)
  expect is_allowed(state, after => after.notices.confirm(warning))
}
