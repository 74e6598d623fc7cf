// A change of mark holds back a second notice, whether a sweep finds it or its mail is waiting.
import server/scenarios { checkpoint, set_peer, wait }
import ./helpers {
  anns_mails, between, mails, recover, register, register_int, register_leaf, restart, set_up,
  with_server,
}

with scenarios

const about_leaf = "ann: 7-day about a, naming a"
const about_issuer = "ann: 7-day about int, naming a"

// None of these changes the chain of `a`. `move_b` takes `b` below `int`, or away again.
type Step = flip_a | move_b | sweep | put_off | refuse | recover

fn expect_one_notice_for_a(starts_marked: Bool, steps: [Step]) {
  with_server(() => {
    (teams, since) = (set_up(), checkpoint())
    _ = register(teams.pki, "int", "root", 6, "ann@example.com", "issuer")
    var is_marked = starts_marked, has_b = false, is_owed = true
    _ = register_leaf(teams.pay, "a", "int", 1, auto_renew: is_marked)
    for step in steps {
      match step {
        :flip_a => {
          is_marked = not is_marked
          _ = register_leaf(teams.pay, "a", "int", 1, auto_renew: is_marked)

          // That notice now counts for `a`, even if its mail only lists `b`.
          if teams.pay.get("/notices").body.contains(`"int"`) { is_owed = false }
        }
        :move_b => {
          has_b = not has_b
          _ = register_leaf(teams.pay, "b", if has_b { "int" } else { "root" }, 80)
        }
        :sweep => wait(70s)
        :put_off => set_peer("smtp", :status(451), optional: true)
        :refuse => set_peer("smtp", :status(550), optional: true)
        :recover => recover(teams.admin)
      }
    }

    recover(teams.admin)
    named = mails(since).map(mail => between(mail, "naming ", ","))
    expect not named.is_empty()
    if named.find_where(leaves => leaves != "b") is some(first) {
      expect not named[first + 1..].has("a")
    } else {
      expect not is_owed
    }
  })
}

test "marking or unmarking a leaf brings no second notice for a threshold, until it's renewed" {
  is_marked = each(true, false)
  with_server(() => {
    (teams, since) = (set_up(), checkpoint())
    _ = register_int(teams.pki, 6, "issuer")
    (first, second) = if is_marked { ("int", "a") } else { ("a", "int") }
    for auto_renew in [is_marked, not is_marked, not is_marked, is_marked, not is_marked] {
      _ = register_leaf(teams.pay, "a", "int", 1, auto_renew: auto_renew)
      expect anns_mails(since) == ["ann: 7-day about {first}, naming a"]
      restart()
    }

    _ = register_leaf(teams.pay, "a", "int", 2)
    expect anns_mails(since)[1..] == ["ann: 7-day about {second}, naming a"]
  })
}

test "marking or unmarking a leaf brings the notice of a threshold that its chain hasn't had" {
  is_marked = each(true, false)
  with_server(() => {
    (teams, since) = (set_up(), checkpoint())
    _ = register_int(teams.pki, 20, "issuer")
    _ = register_leaf(teams.pay, "a", "int", 1, auto_renew: is_marked)
    expect anns_mails(since).size == 1

    _ = register_leaf(teams.pay, "a", "int", 1, auto_renew: not is_marked)
    expect anns_mails(since).sorted()
      == ["ann: 30-day about int, naming a", "ann: 7-day about a, naming a"]
  })
}

test "a mail that's held up as its leaf is marked or unmarked gives way to one other" {
  is_marked = each(true, false)
  with_server(() => {
    (teams, since) = (set_up(), checkpoint())
    set_peer("smtp", :down)
    _ = register_int(teams.pki, 6, "issuer")
    _ = register_leaf(teams.pay, "a", "int", 1, auto_renew: is_marked)
    wait(2m)

    _ = register_leaf(teams.pay, "a", "int", 1, auto_renew: not is_marked)
    set_peer("smtp", :ok)
    wait(20m)
    expect anns_mails(since) == ["ann: 7-day about {if is_marked { "a" } else { "int" }}, naming a"]
  })
}

test "a leaf whose mark has changed keeps no mail from the owner's other leaves" {
  with_server(() => {
    (teams, since) = (set_up(), checkpoint())
    _ = register_int(teams.pki, 6, "issuer")
    _ = register_leaf(teams.pay, "a", "int", 1, auto_renew: false)
    expect anns_mails(since).size == 1

    _ = register_leaf(teams.pay, "a", "int", 1, auto_renew: true)
    _ = register_leaf(teams.pay, "b", "int", 80)
    expect anns_mails(since)[1..] == ["ann: 7-day about int, naming b and a"]
  })
}

test "marking a leaf holds back no mail about an issuer that's registered later" {
  with_server(() => {
    (teams, since) = (set_up(), checkpoint())
    for auto_renew in [false, true] {
      _ = register_leaf(teams.pay, "a", "int", 1, auto_renew: auto_renew)
      expect anns_mails(since) == [about_leaf]
    }

    _ = register_int(teams.pki, 5, "issuer")
    expect anns_mails(since)[1..] == [about_issuer]
    _ = register_int(teams.pki, 6, "issuer")
    expect anns_mails(since)[2..] == [about_issuer]
  })
}

test "marking a leaf holds back mail only while its first issuer to expire is as it was" {
  with_server(() => {
    (teams, since) = (set_up(), checkpoint())
    _ = register_int(teams.pki, 6, "issuer")
    _ = register_leaf(teams.pay, "a", "int", 5)
    expect anns_mails(since) == [about_leaf]

    _ = register_leaf(teams.pay, "a", "int", 5, auto_renew: true)
    _ = register(teams.pki, "root", "root", 4_000, "pat@example.com")
    restart()
    expect anns_mails(since) == [about_leaf]

    for expiry_day in [7, 6] {
      _ = register_int(teams.pki, expiry_day, "issuer")
      _ = register_leaf(teams.pay, "a", "int", 5, auto_renew: true)  // This is no change of mark.
      expect anns_mails(since) == [about_leaf, about_issuer]
    }
  })
}

test "marking a leaf holds back no mail about a key that it moves to, then or later" {
  is_marked_first = each(true, false)
  with_server(() => {
    (teams, since) = (set_up(), checkpoint())
    _ = register_int(teams.pki, 300, "issuer", "aa")
    _ = register_int(teams.pki, 5, "issuer", "bb")
    _ = register(teams.pay, "a", "int", 1, "ann@example.com", "leaf", issuer_key_id: "aa")
    expect anns_mails(since) == [about_leaf]

    _ = register_leaf(teams.pay, "a", "int", 1, auto_renew: is_marked_first)
    expect anns_mails(since) == [about_leaf]

    _ = register(teams.pay, "a", "int", 1, "ann@example.com", issuer_key_id: "bb", auto_renew: true)
    expect anns_mails(since)[1..] == ["ann: 7-day about int (key bb), naming a"]
  })
}

test "a leaf whose notice is held back keeps no waiting mail alive" {
  (b_stays, issuers_owner) = (each(false, true), each("pat@example.com", "ann@example.com"))
  with_server(() => {
    (teams, since) = (set_up(), checkpoint())
    _ = register(teams.pki, "int", "root", 6, issuers_owner, "issuer")
    for auto_renew in [false, true] {
      _ = register_leaf(teams.pay, "a", "int", 1, auto_renew: auto_renew)
      expect anns_mails(since) == [about_leaf]
    }

    set_peer("smtp", :status(451))
    for issuer in ["int", if b_stays { "int" } else { "root" }] {
      _ = register_leaf(teams.pay, "b", issuer, 80)
      wait(2m)
    }

    later = checkpoint()
    recover(teams.admin)
    if b_stays {
      expect mails(later) is [mail]
        and mail.starts_with("ann: 7-day about int")
        and mail.ends_with("naming b and a")
    } else {
      expect mails(later).is_empty() and teams.pay.get("/notices").body.count("ann@") == 1
    }
  })
}

test "a leaf that's marked while all mail is put off or refused brings one mail in the end" {
  with_server(() => {
    teams = set_up()
    set_peer("smtp", :status(each(451, 550)))
    _ = register_int(teams.pki, 6, "issuer")
    for auto_renew in [false, true] {
      _ = register_leaf(teams.pay, "a", "int", 1, auto_renew: auto_renew)
      wait(2m)
    }

    since = checkpoint()
    recover(teams.admin)
    expect anns_mails(since) == [about_issuer]
  })
}

test "however mail is held up, a leaf whose mark changes brings one notice, and no second" (
  starts_marked: Bool,
  drawn: [(Step, Bool); 12],
) {
  set_time_limit(5m)
  var steps = List<Step>()
  for (step, is_hurried) in drawn {
    steps.push(step)
    if not is_hurried { steps.push(:sweep) }
  }

  expect_one_notice_for_a(starts_marked, steps)
}

test "a mail about an unmarked leaf isn't dropped for a later notice that other leaves bring" {
  expect_one_notice_for_a(true, [:put_off, :flip_a, each(:put_off, :sweep), :move_b, :sweep])
}

test "a waiting mail isn't dropped for a refused one, which then doesn't follow it" {
  with_server(() => {
    teams = set_up()
    set_peer("smtp", :status(550))
    _ = register_int(teams.pki, 6, "issuer")
    _ = register_leaf(teams.pay, "a", "int", 1, auto_renew: false)
    wait(2m)

    set_peer("smtp", :status(451))
    _ = register_leaf(teams.pay, "a", "int", 1, auto_renew: true)
    for issuer in ["int", "root"] {
      _ = register_leaf(teams.pay, "b", issuer, 80)
      wait(2m)
    }

    since = checkpoint()
    set_peer("smtp", :ok)
    wait(20m)
    expect anns_mails(since) == [about_issuer]

    _ = register_leaf(teams.pay, "a", "int", 1, auto_renew: false)
    recover(teams.admin)
    expect anns_mails(since) == [about_issuer]
  })
}

test "a refused notice holds back a new one until the admin has it tried again" {
  with_server(() => {
    teams = set_up()
    set_peer("smtp", :status(550))
    _ = register_int(teams.pki, 6, "issuer")
    _ = register_leaf(teams.pay, "a", "int", 1)
    wait(2m)

    since = checkpoint()
    set_peer("smtp", :ok)
    _ = register_leaf(teams.pay, "a", "int", 1, auto_renew: true)
    expect anns_mails(since).is_empty()
    refused = teams.pay.get("/notices?status=refused")
    expect refused.text_at("notices.1.subject") == "a"
    expect refused.text_at("notices.1.owner") == "ann@example.com"

    recover(teams.admin)
    expect anns_mails(since) == [about_issuer]
  })
}
