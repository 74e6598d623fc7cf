// Looks over every leaf at intervals, and issues a notice for each warning that's new. So nothing
// has to work out which leaves a registration affects, and a missed turn is made up by the next.
import tasks
import server/http
import server/jobs
import server/saved_state { Tx }
import server/store
import ./delivery { Order }
import ./state { database, State }
import ./warnings { Days, Warning, warning_for_leaf }

pub data Schedule { thresholds: List<Days>, period: Duration } where period >= 1s

// The search is a job and not a step, so that writers don't wait for it.
data Sweeps {}
Sweeps is jobs.Queue { name = "sweeps" }

const options = jobs.Options { waits: [1m], limits: tasks.Limits { cpu: :total(60s) } }

// Other writers do wait while the results are saved.
const max_notices_per_change = 1_000

pub fn add_work(edit router: http.Router<Text>, schedule: Schedule) {
  router.background(() => jobs.every(database, "sweep", schedule.period, (_, tx) => {
    if Sweeps {}.count_for(tx, "") == 0 { Sweeps {}.add(edit tx, "", "") }
  }))

  router.background(() => {
    Sweeps {}.run(database, :exact, _ => find_new(schedule.thresholds), issue, options)
  })
}

fn find_new(thresholds: [Days]) -> List<Order> {
  now = Clock.now()
  store.read_state(database.state(), state => new_orders(state, thresholds, now))
}

// Returns the warnings that are in force and have no notice, or as many as one change may save.
fn new_orders(state: State, thresholds: [Days], now: Moment) -> List<Order> {
  claim result.size <= max_notices_per_change
  claim every order in result {
    state.notices.rows.row(order.warning) is none and is_exact(order, state, thresholds, now)
  }

  claim result.size == max_notices_per_change or every leaf: Text {
    if warning_for_leaf(state.certificates, leaf, thresholds, now) is some(warning) {
      state.notices.rows.row(warning) is not none or result.any(order => order.warning == warning)
    }
  }

  var found = List<Order>()
  in_force = warnings.in_force(state.certificates, thresholds, now)
  for warning, leaves in in_force {
    invariant every seen: Warning {
      if in_force.has(seen) and not _rest.has(seen) and state.notices.rows.row(seen) is none {
        any order in found { order.warning == seen }
      }
    }

    if found.size == max_notices_per_change { break }
    if not state.notices.rows.has(warning) { found.push(Order { warning, leaves }) }
  }

  found
}

// The order lists all the leaves that its warning is in force for, and no others.
spec fn is_exact(order: Order, state: State, thresholds: [Days], now: Moment) -> Bool {
  order.leaves.size > 0 and every leaf: Text {
    order.leaves.has(leaf)
      == (warning_for_leaf(state.certificates, leaf, thresholds, now) == order.warning)
  }
}

fn issue(edit state: State, edit tx: Tx, _job: Text, found: List<Order>) {
  claim every order in found { state.notices.rows.row(order.warning) is not none }

  // No other notice is added, and none that was there is changed.
  claim every warning: Warning {
    if (old state).notices.rows.row(warning) is not none
        or not found.any(order => order.warning == warning) {
      state.notices.rows.row(warning) == (old state).notices.rows.row(warning)
    }
  }

  claim if found.size == max_notices_per_change { jobs.Queue.add<Sweeps> called }

  for done, order in found {
    invariant every earlier in found[..done] { state.notices.rows.row(earlier.warning) is not none }

    delivery.issue(edit state, edit tx, order)
  }

  // There may be more.
  if found.size == max_notices_per_change { Sweeps {}.add(edit tx, "", "") }
}

// After a sweep, every leaf's warning has a notice, unless the sweep was full and another follows.
pub fn sweep_misses_nobody(
  edit state: State,
  edit tx: Tx,
  thresholds: [Days],
  now: Moment,
  leaf: Text,
) -> Bool {
  claim result

  warning = warning_for_leaf(state.certificates, leaf, thresholds, now) else return true
  found = new_orders(state, thresholds, now)
  issue(edit state, edit tx, "", found)
  state.notices.rows.has(warning) or found.size == max_notices_per_change
}
