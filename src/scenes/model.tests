// Runs generated changes on the server and on a plain model, and compares the reply, the mail,
// the export and what's below each certificate after each. The model is written from SPEC.md and
// NOTES.md, and shares no code with the server.
import csv
import json
import time
import server/scenarios { Checkpoint, Reply, TestClient, checkpoint, day, move_clock, wait }
import ./helpers {
  about_in, between, deploy_script, lifetimes_in, log_in, on_day, register, restart, with_server,
}

with scenarios

// With so few values, certificates often link up, loop, tie and share an owner or a subject.
type Subject = a | b | c | d
type Key = aa | bb
type Owner = ann | bo
type Kind = leaf | issuer
type Weeks = Int where 0 <= it <= 6

data Id { subject: Subject, key: Key? }
data Row { id: Id, issuer: Id, weeks: Weeks, owner: Owner, kind: Kind?, auto_renew: Bool? }

// `resend` sends a stored row again with no issuer's key, and perhaps with a kind. `flip` sends one
// again with the opposite `auto_renew`.
type Action = put(Row) | resend(Id, Kind?) | flip(Int) | remove(Id) | skip_week | crash
type Actions = List<Action> where it.size <= 16

fn Id.key_text(self) -> Text { @key?.name else "" }
fn Id.order(self) -> Text { "{@subject.name} {@key_text()}" }

fn Id.query(self) -> Text {
  "subject={@subject.name}" + (@key.map(key => "&key_id={key.name}") else "")
}

fn Id.label(self) -> Text {
  "{@subject.name}" + (@key.map(key => " (key {key.name})") else "")
}

fn Row.expiry(self) -> Moment { on_day(@weeks * 7) }

fn Row.is_root(self) -> Bool {
  @issuer.subject == @id.subject and (@issuer.key is none or @issuer.key == @id.key)
}

fn soonest(path: [Row]) -> Row { path.reversed().sorted_by(link => link.weeks)[0] }

// `flipped` has each row that's been marked or unmarked since it was renewed, with the
// `first_issuer` that it had just before that last happened.
data Model {
  has_zero: Bool,
  rows: Map<Id, Row> = Map(),
  flipped: Map<Id, (Subject, Weeks)> = Map(),
  week: Int = 0,
  told: Set<Text> = Set(),
}

// Returns the narrowest threshold that a row has crossed.
fn Model.days(self, row: Row) -> Int? {
  days_left = (row.weeks - @week) * 7
  if days_left > 30 { return none }
  if days_left > 7 { 30 } else if days_left > 0 or not @has_zero { 7 } else { 0 }
}

fn Model.listed(self) -> List<Row> { @rows.values().sorted_by(row => row.id.order()) }

fn Model.parent(self, row: Row) -> Row? {
  if row.is_root() { return none }
  if row.issuer.key is not none { return @rows.get(row.issuer) }
  named = @listed().filter(other => other.id.subject == row.issuer.subject)
  named.sorted_by(other => other.weeks).first()
}

fn Model.path(self, row: Row) -> List<Row> {
  var path: List<Row> = [row]
  while @parent(path[path.size - 1]) is some(issuer) and not path.has(issuer) { path.push(issuer) }

  path
}

fn Model.first_issuer(self, row: Row) -> (Subject, Weeks)? {
  path = @path(row)
  if path.size == 1 { return none }
  first = soonest(path[1..])
  (first.id.subject, first.weeks)
}

fn Model.is_leaf(self, row: Row) -> Bool {
  if row.kind is some(kind) { return kind is :leaf }
  not @rows.any((_, other) => other.issuer.subject == row.id.subject and other != row)
}

fn Model.leaves(self) -> List<Row> { @listed().filter(row => @is_leaf(row)) }

fn Model.below(self, top: Row) -> List<Row> {
  @leaves().filter(leaf => leaf != top and @path(leaf).has(top))
}

// Returns the certificate in a leaf's chain that an owner would be mailed about.
fn Model.about(self, leaf: Row, owner: Owner) -> Row? {
  is_quiet = leaf.auto_renew == true and @days(leaf) != 0
  theirs = @path(leaf).filter(row => {
    (owner == leaf.owner or owner == row.owner) and not (row == leaf and is_quiet)
  })

  if theirs.is_empty() { none } else { soonest(theirs) }
}

fn news_of(owner: Owner, about: Row, days: Int) -> Text {
  "{owner.name} {about.id.subject.name} {"{about.expiry()}"[..10]} {days}"
}

// Whether a change of mark is all that would bring the leaf's owner this threshold's notice again.
fn Model.would_repeat(self, leaf: Row, about: Row, days: Int) -> Bool {
  (path, was) = (@path(leaf), @flipped.get(leaf.id) else return false)
  @first_issuer(leaf) == was and days > 0 and soonest(path) == leaf and path.any(row => {
    (row == leaf) != (about == leaf) and @told.has(news_of(leaf.owner, row, days))
  })
}

data Mail { owner: Owner, about: Row, leaves: List<Row> = [] }

// Returns the certificates that a mail names, and the leaves that it lists. Each of those is said
// to last until the first expiry in its chain.
fn Model.words(self, mail: Mail) -> Text {
  var named = List<Text>()
  for row in @listed() {
    if row.id.subject != mail.about.id.subject or row.weeks != mail.about.weeks { continue }
    count = if row.owner == mail.owner { @below(row).size } else { 0 }
    if count > 0 {
      named.push("{row.id.label()} over {count}")
    } else if mail.leaves.any(leaf => @about(leaf, mail.owner) == row) {
      named.push(row.id.label())
    }
  }

  leaves = mail.leaves.map(leaf => {
    (leaf.id.label(), "{time.Timestamp.of(soonest(@path(leaf)).expiry())}")
  })

  "{named.join(" ")}: {leaves}"
}

// Returns a line for each mail that a sweep should send now.
fn Model.sweep(edit self) -> List<Text> {
  var mails = Map<Text, Mail>(), called_for = Set<Text>()
  for leaf in @leaves() {
    for owner in Owner.all {
      about = @about(leaf, owner) else continue
      days = @days(about) else continue
      news = news_of(owner, about, days)
      if @told.has(news) { continue }
      if owner != leaf.owner or not @would_repeat(leaf, about, days) { called_for.add(news) }
      edit mail = mails.get_or_insert(news, Mail { owner, about })
      if owner == leaf.owner { mail.leaves.push(leaf) }
    }
  }

  mails.retain((news, _) => called_for.has(news))
  @told.extend(mails.keys())
  mails.map((news, mail) => "{news} {@words(mail)}").sorted()
}

// Returns what's said of a certificate: the export's columns, and then the keys.
fn Model.cells(self, row: Row) -> List<Text> {
  path = @path(row)
  (first, top) = (soonest(path), path[path.size - 1])
  (verdict, keys): (Text, Text) = if top.is_root() {
    ("{first.expiry()}|{first.id.subject.name}||", "{first.id.key_text()}|")
  } else if @parent(top) is not none {
    ("||issuer_loop|", "|")
  } else {
    ("||missing_issuer|{top.issuer.subject.name}", "|{top.issuer.key_text()}")
  }

  own =
    "{row.id.subject.name}|{row.issuer.subject.name}|{row.owner.name}@example.com|{row.expiry()}"
  ["{own}|{verdict}", "{row.id.key_text()}|{row.issuer.key_text()}|{keys}"]
}

// Returns the same as `Model.cells`, for the certificate at this path in a reply.
fn cells_of(reply: Reply, path: Str = "") -> List<Text> {
  groups: List<Text> = [
    "subject issuer owner expires_at effective_expiry limited_by broken missing_issuer",
    "key_id issuer_key_id limited_by_key_id missing_key_id",
  ]

  groups.map(fields => {
    fields.words()
      .map(field => reply.json_at("{path}{field}"))
      .join("|")
      .replace("null", "")
      .replace(`"`, "")
  })
}

// Returns the same line as `Model.sweep`, for each mail that arrived.
fn mails_since(since: Checkpoint) -> List<Text> {
  var lines = List<Text>()
  for owner in Owner.all {
    for mail in since.outgoing_calls("MAIL {owner.name}@example.com") {
      header = mail.header("subject")
      (date, subject) = (between(header, " on ", ":"), between(header, ": ", " ("))
      days = between(mail.body, "your only ", "-day")
      leaves = lifetimes_in(mail.body).sorted()
      lines.push("{owner.name} {subject} {date} {days} {about_in(mail.body)}: {leaves}")
    }
  }

  expect since.outgoing_calls("MAIL").size == lines.size
  lines.sorted()
}

fn put(script: TestClient, edit model: Model, sent: Row) {
  reply = register(
    script,
    sent.id.subject.name,
    sent.issuer.subject.name,
    sent.weeks * 7,
    "{sent.owner.name}@example.com",
    sent.kind?.name,
    sent.id.key?.name,
    sent.issuer.key?.name,
    sent.auto_renew,
  )

  if sent.id.key is not none and sent.kind is some(:leaf) {
    expect reply.status() == 400
    return
  }

  expect reply.status() == if model.rows.has(sent.id) { 200 } else { 201 }

  var row = sent
  if row.id.key is not none { row.kind = :issuer }
  row.auto_renew = row.auto_renew else model.rows.get(row.id)?.auto_renew else false
  var flipped_under: (Subject, Weeks)? = none
  if model.rows.get(row.id) is some(stored) {
    row.kind = row.kind else stored.kind
    if stored.issuer.subject == row.issuer.subject and stored.weeks == row.weeks {
      row.issuer.key = row.issuer.key else stored.issuer.key
      is_flip = row.auto_renew != stored.auto_renew
      flipped_under = if is_flip { model.first_issuer(stored) } else { model.flipped.get(row.id) }
    }
  }

  model.flipped.retain((id, _) => id != row.id)
  if flipped_under is some(issuer) { model.flipped[row.id] = issuer }
  model.rows[row.id] = row
  expect cells_of(reply) == model.cells(row)
  expect reply.json_at("is_leaf") == "{model.is_leaf(row)}"
  expect reply.json_at("kind") == json.encode(row.kind?.name)
  expect reply.json_at("auto_renew") == json.encode(row.auto_renew)
}

fn act(script: TestClient, edit model: Model, action: Action) {
  match action {
    :put(row) => put(script, edit model, row)
    :resend(id, kind) => if model.rows.get(id) is some(row) {
      put(script, edit model, Row { ..row, issuer: Id { ..row.issuer, key: none }, kind })
    }
    :flip(position) => if not model.rows.is_empty() {
      row = model.listed()[position.floor_mod(model.rows.size)]
      put(script, edit model, Row { ..row, auto_renew: row.auto_renew != true })
    }
    :remove(id) => {
      reply = script.delete("/certificates?{id.query()}")
      expect reply.status() == if model.rows.swap_remove(id) is none { 404 } else { 204 }
    }
    :skip_week => {
      move_clock(day * 7)
      model.week += 1
    }
    :crash => { restart() }
  }
}

fn expect_same_reports(script: TestClient, model: Model) {
  sheet = csv.rows(script.get("/leaves.csv").body, ',')
  expect sheet[1..].map(row => row.join("|"))
    == model.leaves().map(leaf => copy model.cells(leaf)[0])

  for row in model.listed() {
    reply = script.get("/below?{row.id.query()}")
    listed = List.filled_by(reply.int_at("total"), i => cells_of(reply, "certificates.{i}."))
    expect listed == model.below(row).map(leaf => model.cells(leaf))
    expect reply.int_at("certificates.size") == listed.size
  }
}

fn expect_agreement(actions: [Action], has_zero: Bool) {
  with_server(() => {
    if has_zero { restart(["WARN_DAYS=30,7,0"]) }

    script = deploy_script(log_in(), "pay")
    var model = Model { has_zero }
    for action in actions {
      since = checkpoint()
      act(script, edit model, action)
      wait(70s)
      expect mails_since(since) == model.sweep()
      expect_same_reports(script, model)
    }
  })
}

test "as certificates are added, renewed and removed, the server agrees with a plain model" (
  first_rows: [Row; 5],
  actions: Actions,
  has_zero: Bool,
) {
  set_time_limit(5m)
  expect_agreement(first_rows.map(row => Action.put(row)) + actions, has_zero)
}

// A mark only matters to a leaf that expires before its issuers, which the test above seldom draws.
// These steps keep to Ann's leaves a and b, Bo's issuer c above them, and his root d.
type MarkStep =
  | flip_a
  | flip_b
  | move_a(Key?, Bool?)
  | put_b(Weeks)
  | put_c(Key, Weeks)
  | put_d(Weeks)
  | remove_c(Key)
  | skip_week

fn leaf_row(subject: Subject, weeks: Weeks, key: Key? = none, auto_renew: Bool? = none) -> Row {
  id = Id { subject, key: none }
  Row { id, issuer: Id { subject: :c, key }, weeks, owner: :ann, kind: :leaf, auto_renew }
}

fn issuer_row(subject: Subject, key: Key?, weeks: Weeks) -> Row {
  issuer = Id { subject: :d, key: none }
  Row { id: Id { subject, key }, issuer, weeks, owner: :bo, kind: :issuer, auto_renew: none }
}

fn MarkStep.action(self) -> Action {
  match self {
    :flip_a => :flip(0)
    :flip_b => :flip(1)
    :move_a(key, auto_renew) => :put(leaf_row(:a, 2, key, auto_renew))
    :put_b(weeks) => :put(leaf_row(:b, weeks))
    :put_c(key, weeks) => :put(issuer_row(:c, key, weeks))
    :put_d(weeks) => :put(issuer_row(:d, none, weeks))
    :remove_c(key) => :remove(Id { subject: :c, key })
    :skip_week => :skip_week
  }
}

test "as a leaf's mark and its issuers change, the server agrees with a plain model" (
  has_issuer: Bool,
  is_marked: Bool,
  steps: [MarkStep; 10],
  has_zero: Bool,
) {
  set_time_limit(5m)
  var first: List<MarkStep> = [:move_a(none, is_marked), :flip_a]
  if has_issuer { first.insert(0, :put_c(:aa, 3)) }
  expect_agreement((first + steps).map(step => step.action()), has_zero)
}
