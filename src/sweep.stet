// Looks over every leaf at intervals, and issues a notice for each warning that's new. So nothing
// has to work out which leaves a registration affects, and a missed turn is made up by the next.
import tasks
import server/http
import server/jobs
import server/saved_state { Tx }
import server/store
import ./certificate { Id }
import ./delivery
import ./holding_back { all_due_at_sweep, is_due_at_sweep }
import ./state { database, State }
import ./warnings { Days, Warning }

pub data Schedule { thresholds: List<Days>, period: Duration } where period >= 1s

// The search is a job and not a step, so that writers don't wait for it.
data Sweeps {}
Sweeps is jobs.Queue { name = "sweeps" }

const options = jobs.Options { waits: [1m], try_timeout: 15m, limits: delivery.search_limits }

// Other writers do wait while the results are saved.
const max_notices_per_change = 1_000

pub fn add_work(edit router: http.Router<Text>, schedule: Schedule) {
  router.background(() => jobs.every(database, "sweep", schedule.period, (_, tx) => {
    if Sweeps {}.count_for(tx, "") == 0 { Sweeps {}.add(edit tx, "", "") }
  }))

  router.background(() => {
    Sweeps {}.run(database, :exact, _ => find_new(schedule.thresholds), issue, options)
  })
}

fn find_new(thresholds: [Days]) -> List<Warning> {
  now = Clock.now()
  store.read_state(database.state(), state => new_warnings(state, thresholds, now))
}

// Returns the warnings that are due and have no notice, or as many as one change may save.
fn new_warnings(state: State, thresholds: [Days], now: Moment) -> List<Warning> {
  claim result.size <= max_notices_per_change
  claim every warning in result {
    state.notices.rows.row(warning) is none and any leaf: Id {
      is_due_at_sweep(state.certificates, state.notices, leaf, warning, thresholds, now)
    }
  }

  claim result.size == max_notices_per_change or every leaf: Id {
    every warning: Warning {
      if is_due_at_sweep(state.certificates, state.notices, leaf, warning, thresholds, now) {
        state.notices.rows.row(warning) is not none or result.has(warning)
      }
    }
  }

  due = all_due_at_sweep(state.certificates, state.notices, thresholds, now)
  var found = due.keys().filter(warning => not state.notices.rows.has(warning))
  found.truncate(max_notices_per_change)
  found
}

fn issue(edit state: State, edit tx: Tx, _job: Text, found: List<Warning>) {
  claim every warning in found { state.notices.rows.row(warning) is not none }

  // No other notice is added, and none that was there is changed.
  claim every warning: Warning {
    if (old state).notices.rows.row(warning) is not none or not found.has(warning) {
      state.notices.rows.row(warning) == (old state).notices.rows.row(warning)
    }
  }

  claim if found.size == max_notices_per_change { jobs.Queue.add<Sweeps> called }

  for warning in found { delivery.issue(edit state, edit tx, warning) }

  // There may be more.
  if found.size == max_notices_per_change { Sweeps {}.add(edit tx, "", "") }
}

// ## What's proved

// After a sweep, each warning that any leaf's chain had due has a notice, unless the sweep was full
// and another follows.
//
// Nothing calls this. It's only here for its claim, which joins the two halves of a sweep. It isn't
// a `proof fn`, because those can't call a function that edits the state.
pub fn sweep_misses_nobody(
  edit state: State,
  edit tx: Tx,
  thresholds: [Days],
  now: Moment,
  leaf: Id,
  warning: Warning,
) -> Bool {
  claim if is_due_at_sweep(
    old state.certificates,
    old state.notices,
    leaf,
    warning,
    thresholds,
    now,
  ) {
    result
  }

  found = new_warnings(state, thresholds, now)
  issue(edit state, edit tx, "", found)
  state.notices.rows.has(warning) or found.size == max_notices_per_change
}
