// Runs generated changes on the server and on a plain model, and compares the reply, the mail and
// the export after each. The model is written from SPEC.md and NOTES.md, and shares no code with
// the server.
import csv
import json
import server/scenarios {
  Checkpoint, Reply, TestClient, checkpoint, day, kill, move_clock, start, wait,
}
import ./helpers { between, deploy_script, leaves_in, log_in, on_day, register, with_server }

with scenarios

// With so few values, certificates often link up, loop, tie and share an owner.
type Subject = a | b | c | d
type Owner = ann | bo
type Kind = leaf | issuer
type Weeks = Int where 0 <= it <= 6

data Row { subject: Subject, issuer: Subject, weeks: Weeks, owner: Owner, kind: Kind? }

type Action = put(Row) | set_kind(Subject, Kind) | remove(Subject) | skip_week | crash
type Actions = List<Action> where it.size <= 16

fn Row.expiry(self) -> Moment { on_day(@weeks * 7) }

// A certificate, the one in its chain that expires first, the top of that chain, and all of it.
data Traced { row: Row, first: Row, top: Row, path: List<Row> }

fn soonest(path: [Row]) -> Row { path.reversed().sorted_by(link => link.weeks)[0] }

data Model { rows: Map<Subject, Row> = Map(), week: Int = 0, told: Set<Text> = Set() }

fn Model.trace_up(self, row: Row) -> Traced {
  var path: List<Row> = [row]
  while @rows.get(path[path.size - 1].issuer) is some(issuer) and not path.has(issuer) {
    path.push(issuer)
  }

  Traced { row, first: soonest(path), top: path[path.size - 1], path }
}

fn Model.is_leaf(self, row: Row) -> Bool {
  if row.kind is some(kind) { return kind is :leaf }
  not @rows.any((_, other) => other.issuer == row.subject and other != row)
}

fn Model.leaves(self) -> List<Traced> {
  rows = @rows.values().sorted_by(row => row.subject.name)
  rows.filter(row => @is_leaf(row)).map(row => @trace_up(row))
}

// Returns a line for each mail that a sweep should send now.
fn Model.sweep(edit self) -> List<Text> {
  var mails = Map<Text, List<Text>>()
  for leaf in @leaves() {
    for owner in Set.of(leaf.path.map(row => row.owner)) {
      is_own = owner == leaf.row.owner
      first = soonest(leaf.path.filter(row => is_own or row.owner == owner))
      days_left = (first.weeks - @week) * 7
      if days_left > 30 { continue }
      days = if days_left > 7 { 30 } else { 7 }
      news = "{owner.name} {first.subject.name} {"{first.expiry()}"[..10]} {days}"
      if @told.has(news) { continue }
      edit named = mails.get_or_insert(news, [])
      if is_own { named.push(leaf.row.subject.name) }
    }
  }

  @told.extend(mails.keys())
  mails.map((news, leaves) => "{news} {leaves.join(",")}").sorted()
}

// Returns what's said of a certificate, in the order of the export's columns.
fn Model.line(self, traced: Traced) -> Text {
  Traced { row, first, top, .. } = traced
  verdict = if top.issuer == top.subject {
    "{first.expiry()}|{first.subject.name}||"
  } else if @rows.has(top.issuer) {
    "||issuer_loop|"
  } else {
    "||missing_issuer|{top.issuer.name}"
  }

  "{row.subject.name}|{row.issuer.name}|{row.owner.name}@example.com|{row.expiry()}|{verdict}"
}

fn Model.export(self) -> List<Text> { @leaves().map(leaf => @line(leaf)) }

// Returns the same line as `Model.line`.
fn line_of(reply: Reply) -> Text {
  fields = "subject issuer owner expires_at effective_expiry limited_by broken missing_issuer"
  fields.words()
    .map(field => if reply.json_at(field) == "null" { Text() } else { reply.text_at(field) })
    .join("|")
}

// Returns the same line as `Model.sweep`, for each mail that arrived.
fn mails_since(since: Checkpoint) -> List<Text> {
  var lines = List<Text>()
  for owner in Owner.all {
    for mail in since.outgoing_calls("MAIL {owner.name}@example.com") {
      (date, subject) = between(mail.header("subject"), " on ", "\n").cut_text(": ")
      days = between(mail.body, "your only ", "-day")
      leaves = leaves_in(mail.body).join(",")
      lines.push("{owner.name} {subject else ""} {date} {days} {leaves}")
    }
  }

  expect since.outgoing_calls("MAIL").size == lines.size
  lines.sorted()
}

fn put(script: TestClient, edit model: Model, sent: Row) {
  owner = "{sent.owner.name}@example.com"
  reply =
    register(script, sent.subject.name, sent.issuer.name, sent.weeks * 7, owner, sent.kind?.name)
  expect reply.status() == if model.rows.has(sent.subject) { 200 } else { 201 }

  row = Row { ..sent, kind: sent.kind else model.rows.get(sent.subject)?.kind }
  model.rows[row.subject] = row
  expect line_of(reply) == model.line(model.trace_up(row))
  expect reply.json_at("is_leaf") == "{model.is_leaf(row)}"
  expect reply.json_at("kind") == json.encode(row.kind?.name)
}

fn act(script: TestClient, edit model: Model, action: Action) {
  match action {
    :put(row) => put(script, edit model, row)
    :set_kind(subject, kind) => if model.rows.get(subject) is some(row) {
      put(script, edit model, Row { ..row, kind })
    }
    :remove(subject) => {
      reply = script.delete("/certificates?subject={subject.name}")
      expect reply.status() == if model.rows.swap_remove(subject) is none { 404 } else { 204 }
    }
    :skip_week => {
      move_clock(day * 7)
      model.week += 1
    }
    :crash => {
      kill()
      start([])
    }
  }
}

test "as certificates are added, renewed and removed, the server agrees with a plain model" (
  first_rows: [Row; 3],
  actions: Actions,
) {
  set_time_limit(5m)
  with_server(() => {
    script = deploy_script(log_in(), "pay")
    var model = Model {}
    for action in first_rows.map(row => Action.put(row)) + actions {
      since = checkpoint()
      act(script, edit model, action)
      wait(70s)
      expect mails_since(since) == model.sweep()

      sheet = csv.rows(script.get("/leaves.csv").body, ',')
      expect sheet[1..].map(row => row.join("|")) == model.export()
    }
  })
}
