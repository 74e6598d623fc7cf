// The stored data, and the rules that every change to it has to follow.
import error
import server/saved_state { Tx }
import server/store
import ./access { Registrar }
import ./certificate { Certificate, Certificates, Id, MarkChange, Registration, first_of }
import ./chains
import ./notices { Notices, may_become }

const max_certificates = 50_000

// Real chains have a handful. Without a limit, the work of reading every chain could grow with the
// square of their number, and one runaway script could stop everyone's warnings.
const max_chain_length = 100

pub type State {
  pub readonly certificates: Certificates = store.Table(),  // edited only by the methods below
  pub notices: Notices = Notices(),
}

pub State is store.Tables { certificates as store.key_version(2, by: without_key) }

// Certificates were first stored under their subjects alone.
fn without_key(subject: Text) -> Id? { Id { subject } }

pub const database = saved_state.Database<State>.new()

pub State is saved_state.Stored {
  keeps_members = true
  keeps_jobs = true

  fn rules(before: State, after: State, edit tx: Tx) {
    State { certificates, notices } = after

    tx.guard_rule(
      "there are at most 50,000 certificates",
      certificates.size() <= max_certificates,
      message: "There are too many certificates. Remove some that are out of use.",
    )

    chains_are_short = certificates.all_changes(before.certificates, (id, _, _) => {
      relinked = chains.relinked_by(before.certificates, certificates, id)
      relinked.all(each => chains.longest_chain_through(certificates, each) <= max_chain_length)
    })

    tx.guard_rule(
      "a chain has at most 100 certificates",
      chains_are_short,
      message: "That would make a chain of more than 100 certificates.",
    )

    // The methods below refuse such a change first. This covers a route that tells them the wrong
    // registrar, and a method that's added later.
    is_by_holder = certificates.all_changes(before.certificates, (_, earlier, later) => {
      access.is_admin_or_script_of(tx, (earlier else later)?.team) or is_upgrade(earlier, later)
    })

    tx.guard_rule("only its own team or the admin changes a certificate", is_by_holder)

    keeps_team = certificates.all_changes(before.certificates, (_, earlier, later) => {
      earlier is none or later is none or earlier?.team == later?.team
    })

    kept_team = tx.keeps_rule("a certificate keeps its team", keeps_team)
    proved require kept_team

    has_one_team = certificates.all_changes(before.certificates, (id, _, later) => {
      later is none
        or holder(before.certificates, id) is none
        or later?.team == holder(before.certificates, id)?.team
    })

    tx.guard_rule("all of a subject's certificates belong to one team", has_one_team)

    // If one were forgotten, the next sweep would issue it again.
    remembers_mail = notices.rows.all_changes(before.notices.rows, (_, earlier, later) => {
      may_become(earlier, later)
    })

    kept_mail = tx.keeps_rule(
      "a notice that may have been sent is never forgotten, or sent again",
      remembers_mail,
    )

    proved require kept_mail

    if not tx.skips_proof {
      proved require if before.has_one_team_per_subject() { after.has_one_team_per_subject() }
    }
  }
}

// Whether a change only fills in what an older release didn't save.
fn is_upgrade(earlier: Certificate?, later: Certificate?) -> Bool {
  earlier is some(was)
    and was.mark_change is some(:needs_upgrade)
    and later?.mark_change is some(:recorded(_, none))
    and later == Certificate { ..was, mark_change: later?.mark_change }
}

// Returns the certificate that has this id, or else another of its subject. Its team is the one
// that the id belongs to.
fn holder(certificates: Certificates, id: Id) -> Certificate? {
  claim certificates.row(id) is none or result == certificates.row(id)
  claim if result is some(held) {
    any other: Id {
      other.subject == id.subject and certificates.row(other) == held
    }
  } else {
    every other: Id {
      other.subject != id.subject or certificates.row(other) is none
    }
  }

  certificates.get(id) else certificates.get(first_of(certificates, id.subject))
}

// Adds a certificate, or replaces the one that has its id. That keeps its kind and `auto_renew`,
// unless it's given others. A new subject is the registrar's, and an old one keeps its team, even
// if the admin acts.
pub fn State.register(edit self, by: Registrar, id: Id, sent: Registration, now: Moment) {
  claim @certificates.differs_only_at(old @certificates, id)
  claim if fails or is_held_against(old self, by, id) {
    @certificates.row(id) == (old @certificates).row(id)
  }

  // It's refused just when it would change a certificate that isn't the registrar's to change.
  claim fails == (is_held_against(old self, by, id) and not is_stored(old self, id, sent))
  claim if succeeds { is_stored(self, id, sent) }

  // A script that knows nothing of kinds never changes one.
  claim if sent.kind is none {
    @certificates.row(id)?.kind == (old @certificates).row(id)?.kind
  }

  // Nor does one that knows nothing of `auto_renew` ever mark or unmark a certificate.
  claim if sent.auto_renew is none {
    (@certificates.row(id)?.auto_renew == true) == ((old @certificates).row(id)?.auto_renew == true)
  }

  // One that knows nothing of keys leaves the issuer's key alone, unless it sends a renewal.
  claim if succeeds and sent.issuer_key_id is none {
    @certificates.row(id)?.issuer_key_id
      == if (old @certificates).row(id) is some(earlier)
          and earlier.issuer == sent.issuer
          and earlier.expires_at == sent.expires_at {
            earlier.issuer_key_id
          } else {
            none
          }
  }

  // A change of mark with no renewal records the first issuer to expire, in the chain as it was.
  // That's kept until the next change of mark, or the next renewal.
  claim if succeeds {
    @certificates.row(id) is some(stored)
      and if (old @certificates).row(id) is some(earlier)
          and earlier.issuer == stored.issuer
          and earlier.expires_at == stored.expires_at {
            if earlier.auto_renew == stored.auto_renew {
              stored.mark_change == earlier.mark_change
            } else {
              chains.chain_of(old @certificates, id) is some(was)
                and stored.mark_change == MarkChange.recorded(was.first_issuer_expiry(), now)
            }
          } else {
            stored.mark_change is none
          }
  }

  // A new subject is the registrar's.
  claim if succeeds and holder(old @certificates, id) is none {
    @certificates.row(id) is some(added) and match by {
      :admin => added.team is none
      :team(name) => added.team == some(name)
    }
  }

  stored = @certificates.get(id)
  var certificate = Certificate {
    issuer: sent.issuer,
    expires_at: sent.expires_at,
    owner: sent.owner,
    team: if holder(@certificates, id) is some(held) { held.team } else { by.own_team() },
    kind: sent.kind else stored?.kind,
    issuer_key_id: sent.issuer_key_id,
    auto_renew: sent.auto_renew else stored?.auto_renew else false,
  }

  // The issuer's key and a change of mark only last until a renewal.
  if stored is some(earlier) and not sent.renews(earlier) {
    certificate.issuer_key_id = sent.issuer_key_id else earlier.issuer_key_id
    certificate.mark_change = if certificate.auto_renew == earlier.auto_renew {
      earlier.mark_change
    } else {
      :recorded(chains.chain_of_row(@certificates, id).first_issuer_expiry(), now)
    }
  }

  // Any team may send what's already there, so that a script can register its whole chain.
  if certificate == stored { return }
  if not by.may_change(certificate.team) { fail not_yours() }
  @certificates.put(id, certificate)
}

// Whatever the certificate issued stays registered, in a broken chain or below another key.
pub fn State.unregister(edit self, by: Registrar, id: Id) {
  claim @certificates.differs_only_at(old @certificates, id)
  claim fails == ((old @certificates).row(id) is none or is_held_against(old self, by, id))
  claim @certificates.row(id) == if fails { (old @certificates).row(id) } else { none }

  certificate = error.found(@certificates.get(id))
  if not by.may_change(certificate.team) { fail not_yours() }
  @certificates.remove(id)
}

// Has a change of mark that an older release saved count as made in today's chain.
pub fn State.upgrade_mark(edit self, id: Id) {
  issuer = chains.chain_of_row(@certificates, id).first_issuer_expiry()
  _ = @certificates.update(id, certificate => {
    certificate.mark_change = :recorded(issuer, at: none)
  })
}

fn not_yours() -> error.Error {
  error.forbidden("That certificate belongs to another team, or to the admin.", code: "not_yours")
}

spec fn is_held_against(state: State, by: Registrar, id: Id) -> Bool {
  by is :team(name) and holder(state.certificates, id) is some(held) and held.team != some(name)
}

spec fn is_stored(state: State, id: Id, sent: Registration) -> Bool {
  state.certificates.row(id) is some(stored)
    and stored.issuer == sent.issuer
    and stored.expires_at == sent.expires_at
    and stored.owner == sent.owner
    and (sent.kind is none or stored.kind == sent.kind)
    and (sent.issuer_key_id is none or stored.issuer_key_id == sent.issuer_key_id)
    and (sent.auto_renew is none or stored.auto_renew == sent.auto_renew)
}

spec fn State.has_one_team_per_subject(self) -> Bool {
  every one: Id {
    every other: Id {
      if one.subject == other.subject
          and @certificates.row(one) is some(first)
          and @certificates.row(other) is some(second) {
        first.team == second.team
      }
    }
  }
}

pub proof fn a_new_state_has_one_team_per_subject() { claim State {}.has_one_team_per_subject() }
