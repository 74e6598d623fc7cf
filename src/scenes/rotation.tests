// An intermediate is replaced by one that has the same subject and another key.
import tasks
import server/scenarios { anonymous, checkpoint }
import ./helpers {
  Teams, ids_in, mails, on_day, register, register_int, register_leaf, register_with_json,
  registration, restart, set_up, with_server,
}

with scenarios

fn Teams.chain(self, subject: Str) -> List<Text> {
  ids_in(@pay.get("/chain?subject={subject}"), "chain")
}

// Returns the leaves that `/below` gives, which have to fit on one page.
fn Teams.below(self, query: Str) -> List<Text> {
  reply = @pay.get("/below?{query}")
  expect reply.int_at("total") == reply.int_at("certificates.size")
  ids_in(reply)
}

// Returns these fields of a certificate, as JSON with no quotes.
fn Teams.shown(self, subject: Str, fields: Str) -> Text {
  reply = @pay.get("/chain?subject={subject}")
  fields.words().map(field => reply.json_at("certificate.{field}")).join(" ").replace(`"`, "")
}

fn Teams.expect_limit(self, subject: Str, expiry_day: Int, limit: Str) {
  expect @shown(subject, "effective_expiry limited_by limited_by_key_id")
    == "{on_day(expiry_day)} {limit}"
}

test "a subject's keys stand side by side, and each is found and removed by its own" {
  with_server(() => {
    pki = set_up().pki
    added = register_int(pki, 900, key_id: "BB:02")
    expect added.status() == 201 and added.text_at("key_id") == "bb02"
    expect added.text_at("kind") == "issuer" and added.json_at("is_leaf") == "false"
    expect register_int(pki, 950, key_id: "b:B02").status() == 200
    expect pki.get("/chain?subject=int").status() == 404

    for key_id in [some("aa01"), none, some("a")] {
      expect register_int(pki, 900, key_id: key_id).status() == 201
    }

    first = pki.get("/certificates?limit=2")
    expect ids_in(first) == ["int", "int/a"]
    expect ids_in(pki.get("/certificates?from={first.text_at("next")}"))
      == ["int/aa01", "int/bb02", "root"]
    expect ids_in(pki.get("/chain?subject=int&key_id=AA:01"), "chain") == ["int/aa01", "root"]

    for bad in ["", "::", "xyz"] {
      path = "?subject=int&key_id={bad}"
      for reply in [
        pki.get("/chain{path}"),
        pki.get("/below{path}"),
        pki.delete("/certificates{path}"),
      ] {
        expect reply.status() == 400 and reply.text_at("field") == "key_id"
      }
    }

    expect pki.delete("/certificates?subject=int&key_id=cc").status() == 404
    expect pki.delete("/certificates?subject=int&key_id=BB02").status() == 204
    expect pki.delete("/certificates?subject=int").status() == 204
    expect ids_in(pki.get("/certificates")) == ["int/a", "int/aa01", "root"]
  })
}

test "a bad key is refused by name, and null is none" {
  field = each("key_id", "issuer_key_id")
  with_server(() => {
    pki = set_up().pki
    body = registration("int", "root", 90, "pat@example.com")
    for bad in [`""`, `"::"`, `"xyz"`, `"aa 01"`, "\"{"a".repeat(129)}\"", "1"] {
      reply = register_with_json(pki, body, field, bad)
      expect reply.status() == 400 and reply.text_at("field") == field
    }

    as_leaf = register(pki, "int", "root", 90, kind: "leaf", key_id: "aa")
    expect as_leaf.status() == 400 and as_leaf.text_at("field") == "key_id"

    expect register_with_json(pki, body, field, "null").json_at(field) == "null"
    longest = register_with_json(pki, body, field, "\"{"A:".repeat(128)}\"")
    expect longest.text_at(field) == "a".repeat(128)
  })
}

test "a leaf that names no key hangs from the one that expires first, or is listed first" {
  with_server(() => {
    teams = set_up()
    _ = register_int(teams.pki, 1_800, key_id: "bb02")
    _ = register_int(teams.pki, 100, key_id: "aa01")
    _ = register_leaf(teams.pay, "c", "int", 300)
    teams.expect_limit("c", 100, "int aa01")

    _ = register_int(teams.pki, 2_000, key_id: "aa01")
    expect teams.chain("c") == ["c", "int/bb02", "root"]
    teams.expect_limit("c", 300, "c null")

    _ = register_int(teams.pki, 1_800, key_id: "aa01")
    expect teams.chain("c") == ["c", "int/aa01", "root"]
    _ = register_int(teams.pki, 1_800)
    expect teams.chain("c") == ["c", "int", "root"]
    _ = register_int(teams.pki, 1_801)
    expect teams.chain("c") == ["c", "int/aa01", "root"]
  })
}

test "all of a subject's certificates belong to one team" {
  with_server(() => {
    Teams { admin, pki, pay, .. } = set_up()
    _ = register_int(pki, 1_800, key_id: "bb02")
    expect register_int(pay, 1_800, key_id: "cc03").status() == 403
    expect register_int(pay, 1_800).status() == 403
    expect register_int(pay, 1_800, key_id: "bb02").status() == 200
    expect pay.delete("/certificates?subject=int&key_id=bb02").status() == 403

    by_admin = register_int(admin, 1_800, key_id: "cc03")
    expect by_admin.status() == 201 and by_admin.text_at("team") == "pki"

    for key_id in ["bb02", "cc03"] { _ = pki.delete("/certificates?subject=int&key_id={key_id}") }
    expect register_int(admin, 1_800, key_id: "aa01").json_at("team") == "null"
    expect register_int(pki, 1_800, key_id: "bb02").status() == 403
  })
}

test "when two teams race to add keys of a new subject, just one gets it" {
  with_server(() => {
    teams = set_up()
    scripts = [teams.pki, teams.pay]
    replies = simulate(
      only: [],
      () => tasks.map_index(2, i => register_int(scripts[i], 90, key_id: "0{i}")),
    )
    expect replies.map(reply => reply.status()).sorted() == [201, 403]
  })
}

test "a certificate with no kind is no leaf while another names its subject, whichever it hangs from" {
  with_server(() => {
    teams = set_up()
    expect register_int(teams.pki, 900).json_at("is_leaf") == "true"
    _ = register_int(teams.pki, 100, key_id: "aa01")
    _ = register_leaf(teams.pay, "a", "int", 80)
    expect teams.shown("int", "is_leaf") == "false"

    expect register(teams.pki, "R", "R", 900).json_at("is_leaf") == "true"
    _ = register(teams.pki, "R", "R", 900, key_id: "02")
    expect teams.shown("R", "is_leaf") == "false"
  })
}

test "moving to a key that expires at the same time brings no second mail" {
  with_server(() => {
    (teams, since) = (set_up(), checkpoint())
    _ = register_int(teams.pki, 20, key_id: "aa01")
    _ = register_int(teams.pki, 20, key_id: "bb02")
    _ = register_leaf(teams.pay, "a", "int", 80)
    first = mails(since)
    expect first
      == ["ann: 30-day about int (key aa01), naming a", "pat: 30-day about int (key aa01) over 1"]

    _ = teams.pki.delete("/certificates?subject=int&key_id=aa01")
    expect mails(since) == first

    _ = register_int(teams.pki, 19, key_id: "cc03")
    expect mails(since).filter(line => not first.has(line))
      == ["ann: 30-day about int (key cc03), naming a", "pat: 30-day about int (key cc03) over 1"]
  })
}

test "a rotation moves each leaf only once it's reissued" {
  with_server(() => {
    (teams, since) = (set_up(), checkpoint())
    added = register_int(teams.pki, 20, key_id: "AA:01")
    expect added.status() == 201 and added.text_at("key_id") == "aa01"
    expect mails(since).is_empty()

    _ = register_leaf(teams.pay, "a", "int/aa01", 80)
    _ = register_leaf(teams.pay, "b", "int/AA:01", 80, "bo@example.com")
    first = mails(since)
    expect first == [
      "ann: 30-day about int (key aa01), naming a",
      "bo: 30-day about int (key aa01), naming b",
      "pat: 30-day about int (key aa01) over 2",
    ]

    expect register_int(teams.pki, 1_800, key_id: "bb02").status() == 201
    for leaf in ["a", "b"] { teams.expect_limit(leaf, 20, "int aa01") }

    expect register_leaf(teams.pay, "a", "int/bb02", 90).status() == 200
    teams.expect_limit("a", 90, "a null")
    expect teams.below("subject=int&key_id=aa01") == ["b"]
    expect teams.below("subject=int&key_id=BB:02") == ["a"]
    expect mails(since) == first

    // The old key is removed before `b` has moved.
    expect teams.pki.delete("/certificates?subject=int").status() == 404
    expect teams.pki.delete("/certificates?subject=int&key_id=aa01").status() == 204
    fields = "issuer_key_id broken missing_issuer missing_key_id effective_expiry"
    expect teams.shown("b", fields) == "aa01 missing_issuer int aa01 null"

    for script in [teams.pay, teams.pki] {
      expect register(script, "b", "int", 80, "bo@example.com").status() == 200
      expect teams.shown("b", fields) == "aa01 missing_issuer int aa01 null"
    }

    _ = register(teams.pay, "b", "int", 85, "bo@example.com")
    expect teams.shown("b", fields) == "null null null null {on_day(85)}"
    expect teams.chain("b") == ["b", "int/bb02", "root"]
  })
}

test "an issuer's key outlasts a restart and a new owner, but not a new issuer" {
  with_server(() => {
    teams = set_up()
    _ = register_leaf(teams.pay, "a", "int/aa01", 80)
    restart()
    expect register_leaf(teams.pay, "a", "int", 80, "bo@example.com").text_at("issuer_key_id")
      == "aa01"

    moved = register(teams.pki, "a", "int", 80, "bo@example.com", issuer_key_id: "bb02")
    expect moved.status() == 403
    expect register_leaf(teams.pay, "a", "root", 80, "bo@example.com").json_at("issuer_key_id")
      == "null"
  })
}

test "a root's new key can hang from its old one" {
  with_server(() => {
    teams = set_up()
    _ = register(teams.pki, "R", "R", 100, key_id: "01")
    _ = register(teams.pki, "R", "R", 900, key_id: "02", issuer_key_id: "01")
    _ = register_leaf(teams.pay, "a", "R/02", 300)
    expect teams.chain("a") == ["a", "R/02", "R/01"]
    teams.expect_limit("a", 100, "R 01")

    _ = register(teams.pki, "R", "R", 100, key_id: "01", issuer_key_id: "02")
    expect teams.shown("a", "broken missing_key_id") == "issuer_loop null"

    _ = register(teams.pki, "R", "R", 900, key_id: "02", issuer_key_id: "02")
    expect teams.chain("a") == ["a", "R/02"]
    teams.expect_limit("a", 300, "a null")
  })
}

test "a mail names the key that's missing" {
  with_server(() => {
    (teams, since) = (set_up(), checkpoint())
    _ = register_leaf(teams.pay, "a", "root/01", 20)
    expect mails(since) == ["ann: 30-day about a, naming a"]
    expect since.outgoing_calls("MAIL")[0].body.contains("isn't registered: root (key 01)")
  })
}

test "a removal that would make a chain of more than 100 is refused" {
  with_server(() => {
    teams = set_up()
    for i in 1..99 {
      _ = register(teams.pki, "{i}", if i < 98 { "{i + 1}" } else { "root" }, 900)
    }

    _ = register_int(teams.pki, 100, key_id: "aa01")
    expect register(teams.pki, "int", "1", 900, key_id: "bb02").status() == 201
    expect register_leaf(teams.pay, "a", "int/bb02", 80).status() == 409
    expect register_leaf(teams.pay, "a", "int", 80).status() == 201

    expect teams.pki.delete("/certificates?subject=int&key_id=aa01").status() == 409
    expect register_int(teams.pki, 901, key_id: "aa01").status() == 409
    expect teams.chain("a") == ["a", "int/aa01", "root"]

    _ = register_leaf(teams.pay, "a", "int/aa01", 80)
    expect teams.pki.delete("/certificates?subject=int&key_id=aa01").status() == 204
  })
}

test "the leaves below a certificate come in pages, each with their total" {
  with_server(() => {
    teams = set_up()
    _ = register_int(teams.pki, 900)
    for (leaf, issuer) in [("c", "int"), ("b", "int"), ("a", "root"), ("lost", "gone")] {
      _ = register_leaf(teams.pay, leaf, issuer, 80)
    }

    first = teams.pay.get("/below?subject=root&limit=2")
    expect ids_in(first) == ["a", "b"] and first.int_at("total") == 3
    expect first.json_at("certificates")
      == teams.pay.get("/certificates?limit=2").json_at("certificates")

    second = teams.pay.get("/below?subject=root&limit=2&from={first.text_at("next")}")
    expect ids_in(second) == ["c"] and second.int_at("total") == 3
    expect second.json_at("next") == "null"

    expect teams.below("subject=a").is_empty()
    for query in ["subject=gone", "subject=root&key_id=01", "subject={"a".repeat(9_000)}"] {
      expect teams.pay.get("/below?{query}").status() == 404
    }

    expect teams.pay.get("/below?subject=root&limit=0").status() == 400
    expect anonymous().get("/below?subject=root").status() == 401
  })
}

test "an issuer's owner is warned about the first of their own to expire in each chain" {
  with_server(() => {
    (teams, since) = (set_up(root_day: 25), checkpoint())
    _ = register_int(teams.pki, 20)
    _ = register_leaf(teams.pay, "a", "int", 1)
    first = mails(since)
    expect first == ["ann: 7-day about a, naming a", "pat: 30-day about int over 1"]

    _ = register_leaf(teams.pay, "b", "root", 80)
    expect mails(since)
      == [first[0], "ann: 30-day about root, naming b", first[1], "pat: 30-day about root over 2"]
  })
}

test "an owner of both a leaf and its issuer gets one mail, and none when the issuer gains a key" {
  with_server(() => {
    (teams, since) = (set_up(), checkpoint())
    _ = register_int(teams.pki, 20)
    _ = register_leaf(teams.pay, "p", "int", 80, "pat@example.com")
    _ = register_leaf(teams.pay, "a", "int", 80)
    first = mails(since)
    expect first == ["ann: 30-day about int, naming a", "pat: 30-day about int over 2, naming p"]

    expect register_int(teams.pki, 20, key_id: "aa01").status() == 201
    expect teams.below("subject=int&key_id=aa01").is_empty()
    expect teams.pki.delete("/certificates?subject=int").status() == 204
    expect teams.below("subject=int&key_id=aa01") == ["a", "p"]
    expect mails(since) == first
  })
}

test "one mail names each of the keys that expire together, if it matters to its owner" {
  with_server(() => {
    (teams, since) = (set_up(), checkpoint())
    for key_id in ["aa", "bb", "cc"] { _ = register_int(teams.pki, 20, key_id: key_id) }
    for (leaf, issuer) in [("a", "int/bb"), ("b", "int/cc")] {
      _ = register_leaf(teams.pay, leaf, issuer, 80)
    }

    _ = register_leaf(teams.pay, "c", "int/cc", 80, "bo@example.com")
    expect mails(since) == [
      "ann: 30-day about int (key bb) int (key cc), naming a and b",
      "bo: 30-day about int (key cc), naming c",
      "pat: 30-day about int (key bb) over 1 int (key cc) over 2",
    ]
  })
}

test "a broken chain warns its issuers' owners too" {
  with_server(() => {
    (teams, since) = (set_up(), checkpoint())
    _ = register(teams.pki, "int", each("gone", "a"), 20, "pat@example.com")
    _ = register_leaf(teams.pay, "a", "int", 80)
    expect mails(since) == ["ann: 30-day about int, naming a", "pat: 30-day about int over 1"]
    expect since.outgoing_calls("MAIL").all(mail => mail.body.contains("The chain is broken"))
  })
}
