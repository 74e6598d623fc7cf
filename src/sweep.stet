// Looks over every leaf at intervals, and issues a notice for each warning that's new. So nothing
// has to work out which leaves a registration affects, and a missed turn is made up by the next.
import tasks
import server/http
import server/jobs
import server/saved_state { Tx }
import server/store
import ./delivery { Order }
import ./state { database, State }
import ./warnings { Days, Warning }

pub data Schedule { thresholds: List<Days>, period: Duration } where period >= 1s

// The search is a job and not a step, so that writers don't wait for it.
data Sweeps {}
Sweeps is jobs.Queue { name = "sweeps" }

const options = jobs.Options { waits: [1m], limits: tasks.Limits { cpu: :total(60s) } }

// Other writers do wait while the results are saved.
const max_notices_per_change = 1_000

pub fn add_work(edit router: http.Router<Text>, schedule: Schedule) {
  router.background(() => jobs.every(database, "sweep", schedule.period, (_, tx) => {
    if Sweeps {}.count_for(tx, "") == 0 { Sweeps {}.add(edit tx, "", "") }
  }))

  router.background(() => {
    Sweeps {}.run(database, :exact, _ => find_new(schedule.thresholds), issue, options)
  })
}

fn find_new(thresholds: [Days]) -> List<Order> {
  now = Clock.now()
  store.read_state(database.state(), state => {
    var found = List<Order>()
    for warning, leaves in warnings.in_force(state.certificates, thresholds, now) {
      if found.size == max_notices_per_change { break }
      if not state.notices.rows.has(warning) { found.push(Order { warning, leaves }) }
    }

    found
  })
}

fn issue(edit state: State, edit tx: Tx, _job: Text, found: List<Order>) {
  for order in found {
    invariant every warning: Warning {
      if (old state).notices.rows.row(warning) is some(notice) {
        state.notices.rows.row(warning) == some(notice)
      }
    }

    delivery.issue(edit state, edit tx, order)
  }

  // There may be more.
  if found.size == max_notices_per_change { Sweeps {}.add(edit tx, "", "") }
}
