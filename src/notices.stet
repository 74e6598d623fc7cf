// The record of every warning that's been issued, which is what keeps one from being sent twice.
import server/store
import ./warnings { Warning }

// A notice is `unconfirmed` from just before the relay gets the end of its mail until the relay
// answers. If no answer is saved it stays so, because the mail may have gone.
pub type Status = waiting | refused | unconfirmed | sent

pub fn Status.is_unsent(self) -> Bool { self is :waiting | :refused }

// `attempt` is the id of the last attempt that made it unconfirmed.
pub data Notice { issued_at: Moment, status: Status = :waiting, attempt: Text = "" }

// Other modules can only edit the rows through the methods below.
pub type Notices { pub readonly rows: store.Table<Warning, Notice> = store.Table() }
pub Notices is store.Tables

pub fn Notices.new() -> Notices { Notices {} }

pub fn Notices.is_unsent(self, warning: Warning) -> Bool {
  @rows.get(warning) is some(notice) and notice.status.is_unsent()
}

// Returns false if the warning already has a notice.
pub fn Notices.issue(edit self, warning: Warning, now: Moment) -> Bool {
  claim result == ((old @rows).row(warning) is none)
  claim @rows.differs_only_at(old @rows, warning)
  claim if not result { @rows.row(warning) == (old @rows).row(warning) }

  if @rows.has(warning) { return false }
  @rows.insert(warning, Notice { issued_at: now })
  true
}

// Forgets a notice that's no longer wanted, unless it may have been sent.
pub fn Notices.withdraw(edit self, warning: Warning) {
  if @is_unsent(warning) { @rows.remove(warning) }
}

// Returns whether this attempt may complete the mail. No other may after that, unless this one is
// recorded as failed.
pub fn Notices.begin_attempt(edit self, warning: Warning, attempt: Str) -> Bool {
  claim result == ((old @rows).row(warning)?.status is some(:waiting | :refused))
  claim if result { @rows.row(warning)?.status == some(:unconfirmed) }

  @is_unsent(warning) and @rows.update(warning, notice => {
    notice.status = :unconfirmed
    notice.attempt = attempt
  })
}

// Records that the relay certainly didn't take this attempt's mail.
pub fn Notices.fail_attempt(edit self, warning: Warning, attempt: Str, is_refused: Bool) {
  // That says nothing of another attempt's mail.
  claim if (old @rows).row(warning) is some(notice)
      and notice.status is :unconfirmed
      and notice.attempt != attempt {
    @rows.row(warning) == some(notice)
  }

  notice = @rows.get(warning) else return
  if notice.status.is_unsent() or (notice.status is :unconfirmed and notice.attempt == attempt) {
    status: Status = if is_refused { :refused } else { :waiting }
    if status != notice.status { @rows.put(warning, Notice { ..notice, status }) }
  }
}

pub fn Notices.confirm(edit self, warning: Warning) {
  _ = @rows.update(warning, notice => { notice.status = :sent })
}
