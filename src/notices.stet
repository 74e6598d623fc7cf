// The record of every warning that's been issued, which is what keeps one from being sent twice.
import server/store
import ./warnings { Warning }

pub type Status = waiting | sent

pub data Notice { issued_at: Moment, status: Status = :waiting }

// Other modules can only edit the rows through the methods below.
pub type Notices { pub readonly rows: store.Table<Warning, Notice> = store.Table() }
pub Notices is store.Tables

pub fn Notices.new() -> Notices { Notices {} }

// Returns false if the warning already has a notice.
pub fn Notices.issue(edit self, warning: Warning, now: Moment) -> Bool {
  claim result == ((old @rows).row(warning) is none)

  if @rows.has(warning) { return false }
  @rows.insert(warning, Notice { issued_at: now })
  true
}
