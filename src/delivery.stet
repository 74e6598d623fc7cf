// Mails each notice, at most once.
import codec
import json { Json }
import smtp
import tasks
import server/http { Request, Response, Staff }
import server/jobs
import server/mail
import server/rules
import server/saved_state { Tx }
import server/store
import server/verbs { Verbs }
import ./certificate { Id }
import ./holding_back { keeps_mail_alive }
import ./letter { Letter }
import ./mail_contents { is_mail_kept_alive_below_own, listed_leaves, named_certificates }
import ./notices { Notices }
import ./state { database, State }
import ./warnings { Days, Warning }

data Order { warning: Warning }

Order is Json {
  is_saved = true
  removed = ["leaves"]
}

data Mails {}

Mails is jobs.Queue {
  name = "mails"
  Value = Order
}

// A sweep or a mail may follow every leaf's chain. That takes half a minute at the largest size,
// and one that's stopped for it would fail at every try.
pub const search_limits = tasks.Limits { cpu: :total(5m) }

// However long the relay is down, a notice is worth sending for as long as it's true. A busy relay
// can take longer than a job's usual minute, at every try.
const options = jobs.Options {
  give_up: :not_ever,
  try_timeout: mail.try_timeout,
  limits: search_limits,
}

// Does nothing if the warning already has a notice.
pub fn issue(edit state: State, edit tx: Tx, warning: Warning) {
  // A new notice gets one job, and an old one gets none.
  claim jobs.Queue.add<Mails>.calls.size
    == if (old state).notices.rows.row(warning) is none { 1 } else { 0 }

  if state.notices.issue(warning, tx.now) {
    Mails {}.add(edit tx, warning.owner, Order { warning })
  }
}

pub fn add_routes(edit router: http.Router<Text>) { router.write("POST /notices/retry", retry) }

// Some relays word a spent quota as a refusal, so the admin can have refused mail tried again.
fn retry(admin: Staff<Text>, request: Request) -> Response {
  database.write(request, admin, (_, tx) => {
    Mails {}.retry_all_now(edit tx)
    http.empty(204)
  })
}

pub fn run(relay: mail.Relay, sender: smtp.Address, thresholds: [Days]) {
  // allow(mass-assignment): the jobs are our own.
  Mails {}.run(
    database,
    :one_peer,
    job => send(relay, sender, thresholds, job.value),
    save,
    options,
  )
}

type Outcome = sent | out_of_date | unknown

fn send(relay: mail.Relay, sender: smtp.Address, thresholds: [Days], order: Order) -> Outcome {
  // The mail goes to the warning's owner alone, so a refusal means that nobody got it.
  claim before hand_over(_, email, warning) {
    warning == order.warning
      and email.to is [owner]
      and smtp.Address.parse(warning.owner) == owner.address
      and email.cc.is_empty()
      and email.bcc.is_empty()
  }

  // It has the words that were composed for this warning.
  claim before hand_over(_, email) {
    any compose(_, composed) returned some(written) {
      composed == order.warning and email.subject == written.subject and email.text == written.text
    }
  }

  // It's only skipped if no leaf is affected any more, or if the notice isn't waiting to be sent.
  claim if succeeds {
    (any hand_over returned outcome { outcome == result })
      or (result is :out_of_date and compose returned none)
      or (result is :unknown and Notices.is_unsent(_, order.warning) returned false)
  }

  warning = order.warning
  if not database.state().notices.is_unsent(warning) { return :unknown }

  // While this mail is on its way, one that it holds back mustn't take it for refused.
  if database.state().notices.is_refused(warning) {
    database.change(rules.no_caller(), (state, _) => state.notices.reopen(warning))
  }

  now = Clock.now()
  written = store.read_state(database.state(), state => compose(state, warning, thresholds, now))
  Letter { subject, text } = written else return :out_of_date
  address = smtp.Address.parse(warning.owner) else panic("an Address can be parsed")
  email = smtp.Mail {
    sender: smtp.Mailbox { name: "", address: sender },
    to: [smtp.Mailbox { name: "", address }],
    subject,
    text,
  }

  hand_over(relay, email, warning, attempt: codec.hex(Random.bytes(16)))
}

// Makes one attempt at a notice's mail. It fails, to be tried again, if the relay didn't take it.
fn hand_over(relay: mail.Relay, take email: smtp.Mail, warning: Warning, attempt: Str) -> Outcome {
  claim mail.try_send_smtp_if.calls.size == 1
  claim before mail.try_send_smtp_if(_, _, sent) { identical(sent, old email) }
  claim if fails {
    record_failure called
  } else if result is :sent {
    mail.try_send_smtp_if returned :done(_)
  } else {
    result is :unknown and mail.try_send_smtp_if returned :outcome_unknown(_)
  }

  // An attempt only says that it failed itself, and only on the relay's word.
  claim before record_failure(failed, failed_attempt) {
    failed == warning
      and failed_attempt == attempt
      and last mail.try_send_smtp_if returned :give_up(_, _) | :retry(_) | :busy(_)
  }

  verdict = mail.try_send_smtp_if(relay, "", email, confirm: () => {
    // The relay gets the end of the mail only once the notice is saved as unconfirmed.
    claim if succeeds and result {
      saved_state.Database<State>.change<Bool> returned true
        and any Notices.begin_attempt(_, begun, begun_attempt) returned true {
          begun == warning and begun_attempt == attempt
        }
    }

    database.change(rules.no_caller(), (state, _) => state.notices.begin_attempt(warning, attempt))
  })

  match verdict {
    :done(_) => return :sent
    :outcome_unknown(_) => return :unknown
    :give_up(_, _) => record_failure(warning, attempt, is_refused: true)
    :retry(_) | :busy(_) => record_failure(warning, attempt, is_refused: false)
  }

  jobs.require_sent(verdict)
  panic("require_sent fails unless the mail was sent")
}

// A job may have waited for days, so this names the owner's leaves that the warning is in force for
// now. Returns none if nobody's leaf keeps the mail alive, as after a renewal.
fn compose(state: State, warning: Warning, thresholds: [Days], now: Moment) -> Letter? {
  claim (result is not none) == any leaf: Id {
    keeps_mail_alive(state.certificates, state.notices, leaf, warning, thresholds, now)
  }

  claim if result is some(written) { last letter.write returned words and words == written }
  claim before letter.write(about, named) {
    about == warning and every leaf: Id {
      found = warnings.warning_for_leaf(state.certificates, leaf, warning.owner, thresholds, now)
      is_own = state.certificates.row(leaf)?.owner == warning.owner
      named.has(leaf) == (is_own and found == warning)
    }
  }

  State { certificates, notices } = state
  leaves = listed_leaves(certificates, warning, thresholds, now)
  if not leaves.any(leaf => keeps_mail_alive(certificates, notices, leaf, warning, thresholds, now))
      and not is_mail_kept_alive_below_own(certificates, notices, warning, thresholds, now) {
    return none
  }

  expiring = named_certificates(certificates, warning, leaves, thresholds, now)
  letter.write(warning, leaves, expiring, certificates, now)
}

// This has to be saved even in a shutdown, or the notice would never be tried again.
fn record_failure(warning: Warning, attempt: Str, is_refused: Bool) {
  claim before Notices.fail_attempt(_, failed, failed_attempt) {
    failed == warning and failed_attempt == attempt
  }

  as_cleanup(() => database.change(rules.no_caller(), (state, _) => {
    state.notices.fail_attempt(warning, attempt, is_refused)
  }))
}

fn save(edit state: State, edit tx: Tx, order: Order, outcome: Outcome) {
  // The job ends here, so a notice that was left unsent would stay so for good. One that's
  // withdrawn is issued again by the next sweep, if its warning is in force.
  claim not state.notices.is_unsent(order.warning)

  // A notice is listed as sent just when the relay took its mail.
  claim if (old state).notices.rows.row(order.warning) is some(notice) and notice.status != :sent {
    (state.notices.rows.row(order.warning)?.status == some(:sent)) == (outcome is :sent)
  }

  match outcome {
    :sent => state.notices.confirm(order.warning)
    :out_of_date => state.notices.withdraw(order.warning)
    :unknown => {
      state.notices.withdraw(order.warning)
      tx.log_after_commit("a notice may not have been sent: see /notices?status=unconfirmed")
    }
  }
}
