// Brings an older release's data up to date, before anything else reads it.
import server/rules
import ./certificate { Id }
import ./state { database }

// All of the largest rows would be more than one change may write.
const rows_per_change = 1_000

// Without this, the mail that each old change of mark holds back would go. If it's cut short, the
// next start does the rest.
pub fn upgrade_marks() {
  var ids = List<Id>()
  for row in database.state().certificates.all() {
    if row.value().needs_issuer_at_mark { ids.push(row.key()) }
  }

  for batch in ids.chunks(rows_per_change) {
    database.change(rules.no_caller(), (state, _) => {
      for id in batch { state.upgrade_mark(id) }
    })
  }
}
