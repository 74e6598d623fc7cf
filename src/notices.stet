// The record of every warning that's been issued, which is what keeps one from being sent twice.
import server/store
import ./warnings { Warning }

// A notice is `unconfirmed` from just before the relay gets the end of its mail until the relay
// answers. If no answer is saved it stays so, because the mail may have gone.
pub type Status = waiting | refused | unconfirmed | sent

pub fn Status.is_unsent(self) -> Bool { self is :waiting | :refused }

// `attempt` is the id of the last attempt that made it unconfirmed. `failed_attempt` is the last
// such attempt whose mail the relay certainly didn't take. `may_become` trusts that, so only
// `Notices.fail_attempt` may set it.
pub data Notice {
  issued_at: Moment,
  status: Status = :waiting,
  attempt: Text = "",
  failed_attempt: Text? = none,
}

// Whether one change may take a warning's notice from `earlier` to `later`. One that's unsent can
// be mailed or forgotten, so there's only one way back to that.
pub fn may_become(earlier: Notice?, later: Notice?) -> Bool {
  was = earlier else return true
  if was.status.is_unsent() { return true }

  notice = later else return false
  match (was.status, notice.status) {
    (_, :sent) => true
    (:unconfirmed, :unconfirmed) => notice.attempt == was.attempt
    (:unconfirmed, :waiting | :refused) => notice.failed_attempt == was.attempt
    else => false
  }
}

// Other modules can only edit the rows through the methods below.
pub type Notices { pub readonly rows: store.Table<Warning, Notice> = store.Table() }
pub Notices is store.Tables

pub fn Notices.new() -> Notices { Notices {} }

pub fn Notices.is_unsent(self, warning: Warning) -> Bool {
  claim result == (@rows.row(warning)?.status is some(:waiting | :refused))

  @rows.get(warning) is some(notice) and notice.status.is_unsent()
}

pub fn Notices.is_refused(self, warning: Warning) -> Bool {
  @rows.get(warning)?.status is some(:refused)
}

// Returns false if the warning already has a notice.
pub fn Notices.issue(edit self, warning: Warning, now: Moment) -> Bool {
  claim result == ((old @rows).row(warning) is none)
  claim @rows.differs_only_at(old @rows, warning)
  claim if result { @rows.row(warning)?.status == some(:waiting) }
  claim if not result { @rows.row(warning) == (old @rows).row(warning) }

  if @rows.has(warning) { return false }
  @rows.insert(warning, Notice { issued_at: now })
  true
}

// Forgets a notice that's no longer wanted, unless it may have been sent.
pub fn Notices.withdraw(edit self, warning: Warning) {
  if @is_unsent(warning) { @rows.remove(warning) }
}

// Lists a refused notice as waiting, as its mail is tried again.
pub fn Notices.reopen(edit self, warning: Warning) {
  if @is_refused(warning) {
    _ = @rows.update(warning, notice => { notice.status = :waiting })
  }
}

// Returns whether this attempt may complete the mail. No other may after that, unless this one is
// recorded as failed.
pub fn Notices.begin_attempt(edit self, warning: Warning, attempt: Str) -> Bool {
  claim result == ((old @rows).row(warning)?.status is some(:waiting | :refused))
  claim if result {
    @rows.row(warning) is some(begun) and begun.status is :unconfirmed and begun.attempt == attempt
  }

  @is_unsent(warning) and @rows.update(warning, notice => {
    notice.status = :unconfirmed
    notice.attempt = attempt
  })
}

// Records that the relay certainly didn't take this attempt's mail.
pub fn Notices.fail_attempt(edit self, warning: Warning, attempt: Str, is_refused: Bool) {
  claim @rows.differs_only_at(old @rows, warning)

  // The notice can be tried again.
  claim if (old @rows).row(warning) is some(notice)
      and notice.status is :unconfirmed
      and notice.attempt == attempt {
    @rows.row(warning)?.status == if is_refused { some(:refused) } else { some(:waiting) }
  }

  // That says nothing of another attempt's mail.
  claim if (old @rows).row(warning) is some(notice)
      and notice.status is :unconfirmed
      and notice.attempt != attempt {
    @rows.row(warning) == some(notice)
  }

  notice = @rows.get(warning) else return
  status: Status = if is_refused { :refused } else { :waiting }
  if notice.status is :unconfirmed and notice.attempt == attempt {
    @rows.put(warning, Notice { ..notice, status, failed_attempt: attempt })
  } else if notice.status.is_unsent() and notice.status != status {
    @rows.put(warning, Notice { ..notice, status })
  }
}

pub fn Notices.confirm(edit self, warning: Warning) {
  _ = @rows.update(warning, notice => { notice.status = :sent })
}

// ## What's proved

// Whether the relay has, or may have, the notice's mail.
spec fn is_handed_over(notice: Notice?) -> Bool { notice?.status is some(:unconfirmed | :sent) }

// `history` is one warning's notice after each change. These are the changes that hand its mail
// over, as `begin_attempt` does when it returns true.
spec fn hand_overs(history: [Notice?]) -> Int {
  if history.size < 2 { return 0 }
  (earlier, later) = (history[history.size - 2], history[history.size - 1])
  is_one = not is_handed_over(earlier) and is_handed_over(later)
  hand_overs(history[..history.size - 1]) + if is_one { 1 } else { 0 }
}

// These are the changes that record that the attempt which was under way failed.
spec fn failed_hand_overs(history: [Notice?]) -> Int {
  if history.size < 2 { return 0 }
  is_one = history[history.size - 2] is some(earlier)
    and history[history.size - 1] is some(later)
    and earlier.status is :unconfirmed
    and later.status is :waiting | :refused
    and later.failed_attempt == earlier.attempt
  failed_hand_overs(history[..history.size - 1]) + if is_one { 1 } else { 0 }
}

// However many changes are made, every hand-over of a warning's mail but the last is known to have
// failed. So no series of steps leads to a second copy.
pub proof fn at_most_one_mail_is_taken(history: [Notice?]) {
  require history.size > 0 and history[0] is none
  require every i in 1..history.size { may_become(history[i - 1], history[i]) }

  claim hand_overs(history) - failed_hand_overs(history)
    == if is_handed_over(history[history.size - 1]) { 1 } else { 0 }

  if history.size > 1 { at_most_one_mail_is_taken(history[..history.size - 1]) }
}
