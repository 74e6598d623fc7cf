import ./certificate { Certificate, Kind }

fn on_day(number: Int) -> Moment { Moment.epoch() + 24h * number }

test "a threshold is crossed at its very moment, in whatever order they're listed" {
  thresholds: List<Days> = each([30, 7], [7, 30], [7, 30, 7])
  expiry = on_day(100)
  expect latest_crossed(thresholds, expiry, on_day(70) - 1us) is none
  expect latest_crossed(thresholds, expiry, on_day(70)) == 30
  expect latest_crossed(thresholds, expiry, on_day(93) - 1us) == 30
  expect latest_crossed(thresholds, expiry, on_day(93)) == 7
  expect latest_crossed(thresholds, expiry, on_day(9_000)) == 7
}

expect latest_crossed([], on_day(1), on_day(1)) is none
expect latest_crossed([0], on_day(1), on_day(1)) == 0
expect latest_crossed([36_500], on_day(2_932_896), on_day(0)) is none  // the year 9999

// With so few values, rows often link up, loop, tie and share an owner.
type Few = Int where 0 <= it < 6
data Row { subject: Few, issuer: Few, weeks: Few, is_anns: Bool, kind: Kind? }

fn Row.owner(self) -> Text {
  if @is_anns { "ann@example.com" } else { "bo@example.com" }
}

// Lists each leaf that's owed a warning on day 0. It's written from the spec, and shares no code
// with what it checks.
fn modeled(rows: Map<Int, Row>) -> List<Text> {
  var lines = List<Text>()
  for _, leaf in rows {
    is_named = rows.any((_, row) => row.issuer == leaf.subject and row != leaf)
    if leaf.kind is some(:issuer) or (leaf.kind is none and is_named) { continue }

    var path: List<Row> = [leaf]
    while rows.get(path[path.size - 1].issuer) is some(issuer) and not path.has(issuer) {
      path.push(issuer)
    }

    first = path.reversed().sorted_by(row => row.weeks)[0]
    if first.weeks * 7 > 30 { continue }
    days = if first.weeks * 7 <= 7 { 7 } else { 30 }
    lines.push("{leaf.owner()} {leaf.subject} {first.subject} {on_day(first.weeks * 7)} {days}")
  }

  lines.sorted()
}

test "the warnings in force agree with a plain model" (registered: List<Row>) {
  var certificates = Certificates.new(), rows = Map<Int, Row>()
  for row in registered {
    rows[row.subject] = row
    expires_at = on_day(row.weeks * 7)
    certificates.put(
      Id { subject: "{row.subject}" },
      Certificate { issuer: "{row.issuer}", expires_at, owner: row.owner(), kind: row.kind },
    )
  }

  var lines = List<Text>()
  for warning in in_force(certificates, [30, 7], on_day(0)) {
    for leaf in affected_leaves(certificates, warning, [30, 7], on_day(0)) {
      lines.push(
        "{warning.owner} {leaf.subject} {warning.subject} {warning.expires_at} {warning.days}"
      )
    }
  }

  expect lines.sorted() == modeled(rows)
}
