// The stored data, and the rules that every change to it has to follow.
import server/saved_state { Tx }
import server/store
import ./certificate { Certificates }

const max_certificates = 50_000

pub type State { pub certificates: Certificates = store.Table() }
pub State is store.Tables

pub const database = saved_state.Database<State>.new()

pub State is saved_state.Stored {
  keeps_members = true

  fn rules(_before: State, after: State, edit tx: Tx) {
    State { certificates } = after

    tx.guard_rule(
      "there are at most 50,000 certificates",
      certificates.size() <= max_certificates,
      message: "There are too many certificates. Remove some that are out of use.",
    )
  }
}
