import ./certificate { Certificate, Kind }
import ./holding_back { all_due_at_sweep }
import ./mail_contents { listed_leaves }
import ./notices { Notices }

fn on_day(number: Int) -> Moment { Moment.epoch() + 24h * number }

test "a threshold is crossed at its very moment, in whatever order they're listed" {
  thresholds: List<Days> = each([30, 7], [7, 30], [7, 30, 7])
  expiry = on_day(100)
  expect latest_crossed(thresholds, expiry, on_day(70) - 1us) is none
  expect latest_crossed(thresholds, expiry, on_day(70)) == 30
  expect latest_crossed(thresholds, expiry, on_day(93) - 1us) == 30
  expect latest_crossed(thresholds, expiry, on_day(93)) == 7
  expect latest_crossed(thresholds, expiry, on_day(9_000)) == 7
}

expect latest_crossed([], on_day(1), on_day(1)) is none
expect latest_crossed([0], on_day(1), on_day(1)) == 0
expect latest_crossed([36_500], on_day(2_932_896), on_day(0)) is none  // the year 9999

// With so few values, rows often link up, loop, tie and share an owner.
type Few = Int where 0 <= it < 6
type Owner = ann | bo | pat
data Row { subject: Few, issuer: Few, weeks: Few, owner: Owner, kind: Kind?, auto_renew: Bool }

fn Row.address(self) -> Text { "{@owner.name}@example.com" }

// Lists each warning that's owed on day 0, and each leaf that its mail names. It's written from the
// spec, and shares no code with what it checks.
fn modeled(rows: Map<Int, Row>) -> Set<Text> {
  var lines = Set<Text>()
  for _, leaf in rows {
    is_named = rows.any((_, row) => row.issuer == leaf.subject and row != leaf)
    if leaf.kind is some(:issuer) or (leaf.kind is none and is_named) { continue }

    var path: List<Row> = [leaf]
    while rows.get(path[path.size - 1].issuer) is some(issuer) and not path.has(issuer) {
      path.push(issuer)
    }

    for member in path {
      theirs = path
        .filter(row => member.owner == leaf.owner or row.owner == member.owner)
        .filter(row => row != leaf or not leaf.auto_renew)
      first = theirs.reversed().sorted_by(row => row.weeks).first() else continue
      if first.weeks * 7 > 30 { continue }
      days = if first.weeks * 7 <= 7 { 7 } else { 30 }
      news = "{member.address()} {first.subject} {on_day(first.weeks * 7)} {days}"
      lines.add(news)
      if member.owner == leaf.owner { lines.add("{news} {leaf.subject}") }
    }
  }

  lines
}

test "the warnings in force agree with a plain model" (registered: List<Row>) {
  var certificates = Certificates.new(), rows = Map<Int, Row>()
  for row in registered {
    rows[row.subject] = row
    expires_at = on_day(row.weeks * 7)
    certificates.put(
      Id { subject: "{row.subject}" },
      Certificate {
        issuer: "{row.issuer}",
        expires_at,
        owner: row.address(),
        kind: row.kind,
        auto_renew: row.auto_renew,
      },
    )
  }

  var lines = List<Text>()
  for warning in all_due_at_sweep(certificates, Notices(), [30, 7], on_day(0)) {
    news = "{warning.owner} {warning.subject} {warning.expires_at} {warning.days}"
    lines.push(news)
    for leaf in listed_leaves(certificates, warning, [30, 7], on_day(0)) {
      lines.push("{news} {leaf.subject}")
    }
  }

  expect lines.sorted() == modeled(rows).keys().sorted()
}
