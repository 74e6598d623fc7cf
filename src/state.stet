// The stored data, and the rules that every change to it has to follow.
import error
import server/saved_state { Tx }
import server/store
import ./access { Registrar }
import ./certificate { Certificate, Certificates, Name }

const max_certificates = 50_000

// Other modules can only edit a table through the methods below.
pub type State { pub readonly certificates: Certificates = store.Table() }
pub State is store.Tables

pub const database = saved_state.Database<State>.new()

pub State is saved_state.Stored {
  keeps_members = true

  fn rules(_before: State, after: State, edit tx: Tx) {
    State { certificates } = after

    tx.guard_rule(
      "there are at most 50,000 certificates",
      certificates.size() <= max_certificates,
      message: "There are too many certificates. Remove some that are out of use.",
    )
  }
}

// Adds a certificate for the registrar's team, or replaces the one that has its subject. That keeps
// its team, even if the admin replaces it.
pub fn State.register(edit self, by: Registrar, subject: Name, take certificate: Certificate) {
  claim @certificates.differs_only_at(old @certificates, subject)
  claim if is_held_against(old self, by, subject) {
    @certificates.row(subject) == (old @certificates).row(subject)
  }

  certificate.team = by.own_team()
  if @certificates.get(subject) is some(earlier) {
    certificate.team = earlier.team
    if certificate == earlier { return }
    if not by.may_change(earlier.team) { fail not_yours() }
  }

  @certificates.put(subject, certificate)
}

// Whatever the certificate issued stays registered, in a broken chain.
pub fn State.unregister(edit self, by: Registrar, subject: Name) {
  claim @certificates.differs_only_at(old @certificates, subject)
  claim if is_held_against(old self, by, subject) {
    @certificates.row(subject) == (old @certificates).row(subject)
  }

  certificate = error.found(@certificates.get(subject))
  if not by.may_change(certificate.team) { fail not_yours() }
  @certificates.remove(subject)
}

fn not_yours() -> error.Error {
  error.forbidden("That certificate belongs to another team, or to the admin.", code: "not_yours")
}

spec fn is_held_against(state: State, by: Registrar, subject: Name) -> Bool {
  by is :team(name) and state.certificates.row(subject) is some(held) and held.team != some(name)
}
