// Decides which of the warnings in force are held back, at a sweep and while their mail waits.
//
// Marking or unmarking a leaf that expires first moves its owner's warning between it and an
// issuer. That doesn't make a new chain, so it mustn't bring a second notice for a threshold.
import ./certificate { Address, Certificates, Expiry, Id, is_leaf }
import ./chains { Chain, Link, chain_of, chain_of_row }
import ./notices { Notices }
import ./warnings {
  Days, Warning, latest_crossed, warning_for, warning_for_leaf, warnings_for, watched,
}

// Whether a sweep skips this warning of a leaf's chain. It does if the leaf's mark has changed, its
// owner has this threshold's notice about what the other mark would warn of, and the first of its
// issuers to expire is as it was then.
fn holds_back_notice(chain: Chain, warning: Warning, notices: Notices) -> Bool {
  // Nobody goes without a notice that they haven't had for this chain, or without one at 0.
  claim if result {
    warning.days > 0 and any link in chain.links {
      expires_at = link.certificate.expires_at
      notices.rows.row(Warning { ..warning, subject: link.id.subject, expires_at }) is not none
    }
  }

  // Nor without one once the first issuer to expire is new or renewed.
  claim if result {
    chain.links[0].certificate.issuer_at_mark() is some(was)
      and chain.first_issuer_to_expire() is some(at)
      and chain.links[at].id.subject == was.subject
      and chain.links[at].certificate.expires_at == was.expires_at
  }

  leaf = chain.links[0].certificate
  some(:recorded(some(issuer), _)) = leaf.mark_change else return false
  if warning.owner != leaf.owner or chain.first_issuer_expiry() != issuer { return false }
  if warning.days == 0 or chain.first_to_expire() != 0 { return false }

  watched_with_other_mark(chain).any(link => notices.rows.has(warning.about(link)))
}

// Like `holds_back_notice`, for a warning whose mail is already waiting. Two kinds of notice can't
// take its place. One that's refused has told nobody anything. One about an issuer, if it was
// issued after the leaf was unmarked, is for other leaves.
fn holds_back_waiting_mail(chain: Chain, warning: Warning, notices: Notices) -> Bool {
  leaf = chain.links[0].certificate
  holds_back_notice(chain, warning, notices) and watched_with_other_mark(chain).any(link => {
    notices.rows.get(warning.about(link)) is some(had)
      and had.status is not :refused
      and (leaf.auto_renew
        or (leaf.mark_change is some(:recorded(_, some(unmarked))) and had.issued_at <= unmarked))
  })
}

// Returns what the leaf's owner would be warned about, if it expires first and had the other mark.
fn watched_with_other_mark(chain: Chain) -> [Link] {
  if chain.links[0].certificate.auto_renew { chain.links[..1] } else { chain.links[1..] }
}

// Returns each warning that some leaf's chain has in force, unless it's held back in that chain.
pub fn all_due_at_sweep(
  certificates: Certificates,
  notices: Notices,
  thresholds: [Days],
  now: Moment,
) -> Set<Warning> {
  // No leaf's warning is left out, whoever it's for.
  claim every id: Id {
    every warning: Warning {
      if is_due_at_sweep(certificates, notices, id, warning, thresholds, now) {
        result.has(warning)
      }
    }
  }

  // Each warning is some leaf's, so it isn't early.
  claim every warning: Warning {
    if result.has(warning) {
      any id: Id {
        is_due_at_sweep(certificates, notices, id, warning, thresholds, now)
      }
    }
  }

  var found = Set<Warning>()
  ids = certificates.all().keys()
  for done, id in ids {
    invariant every earlier in ids[..done] {
      every warning: Warning {
        if is_due_at_sweep(certificates, notices, earlier, warning, thresholds, now) {
          found.has(warning)
        }
      }
    }

    if not is_leaf(certificates, id) { continue }
    chain = chain_of_row(certificates, id)
    var due = warnings_for(chain, thresholds, now)
    due.retain(warning => not holds_back_notice(chain, warning, notices))
    found.add_all(due)
  }

  found
}

// Whether a leaf keeps this warning's waiting mail alive. One that no leaf does is dropped.
pub fn keeps_mail_alive(
  certificates: Certificates,
  notices: Notices,
  leaf: Id,
  warning: Warning,
  thresholds: [Days],
  now: Moment,
) -> Bool {
  claim if result {
    warning_for_leaf(certificates, leaf, warning.owner, thresholds, now) == warning
  }

  claim if is_due_at_sweep(certificates, notices, leaf, warning, thresholds, now) { result }

  // It doesn't if the leaf has been marked below that issuer, and may have had that threshold's
  // mail.
  claim if certificates.row(leaf) is some(own)
      and own.auto_renew
      and own.owner == warning.owner
      and own.issuer_at_mark()
        == Expiry { subject: warning.subject, expires_at: warning.expires_at }
      and own.expires_at < warning.expires_at
      and warning.days > 0
      and notices.rows.row(Warning {
        ..warning,
        subject: leaf.subject,
        expires_at: own.expires_at,
      })?.status is some(:sent | :unconfirmed) {
    not result
  }

  is_leaf(certificates, leaf)
    and chain_of(certificates, leaf) is some(chain)
    and warning_for(chain, warning.owner, thresholds, now) == warning
    and not holds_back_waiting_mail(chain, warning, notices)
}

// ## What's proved

// Whether a sweep owes this warning a notice, on account of a leaf's chain.
pub spec fn is_due_at_sweep(
  certificates: Certificates,
  notices: Notices,
  leaf: Id,
  warning: Warning,
  thresholds: [Days],
  now: Moment,
) -> Bool {
  warning_for_leaf(certificates, leaf, warning.owner, thresholds, now) == warning
    and chain_of(certificates, leaf) is some(chain)
    and not holds_back_notice(chain, warning, notices)
}

// If nothing in a leaf's chain is renewed, removed, moved or given a new owner, no change makes it
// warn an owner twice for a threshold, except the arrival of a missing issuer. So a change of kind
// or mark never does. That warning is about a certificate that wasn't in the chain, and that
// expires no later, unless the arrival frees one that a change of mark held back.
pub proof fn only_a_new_issuer_warns_again(
  before: Certificates,
  after: Certificates,
  notices: Notices,
  leaf: Id,
  owner: Address,
  thresholds: [Days],
  earlier: Moment,
  now: Moment,
) {
  claim if chain_of(before, leaf) is some(was)
      and chain_of(after, leaf) is some(grown)
      and was.is_still_in(before, after)
      and (is_mark_recorded(was, grown, made_in: was)
        or is_mark_recorded(was, grown, made_in: grown))
      and warning_for_leaf(before, leaf, owner, thresholds, earlier) is some(first)
      and notices.rows.row(first) is not none
      and warning_for_leaf(after, leaf, owner, thresholds, now) is some(second)
      and is_due_at_sweep(after, notices, leaf, second, thresholds, now)
      and first.days == second.days
      and first != second {
    was.missing_issuer() is some(issuer)
      and grown.links.size > was.links.size
      and grown.links[was.links.size].id.subject == issuer.subject
      and if is_mark_recorded(was, grown, made_in: grown) {
        second.expires_at <= first.expires_at
          and watched(grown, owner, thresholds, now) is some(at)
          and was.links.all(link => link.id != grown.links[at].id)
      }
  }

  if chain_of(before, leaf) is some(was)
      and chain_of(after, leaf) is some(grown)
      and was.is_still_in(before, after) {
    chains.only_grows(before, after, leaf, was, grown)
    only_a_new_link_warns_again(was, grown, notices, owner, thresholds, earlier, now)
  }
}

spec fn is_mark_recorded(was: Chain, grown: Chain, made_in: Chain) -> Bool {
  leaf = grown.links[0].certificate
  leaf.records_mark_since(was.links[0].certificate, made_in.first_issuer_expiry())
}

proof fn only_a_new_link_warns_again(
  was: Chain,
  grown: Chain,
  notices: Notices,
  owner: Address,
  thresholds: [Days],
  earlier: Moment,
  now: Moment,
) {
  require was.links.size <= grown.links.size
  require every i in 0..was.links.size { grown.links[i].has_same_terms(was.links[i]) }

  claim grown.links.size > was.links.size
    or grown.first_issuer_expiry() == was.first_issuer_expiry()
  claim if is_mark_recorded(was, grown, made_in: grown)
      and warning_for(was, owner, thresholds, earlier) is some(first)
      and notices.rows.row(first) is not none
      and warning_for(grown, owner, thresholds, now) is some(second)
      and not holds_back_notice(grown, second, notices)
      and first.days == second.days
      and first != second {
    watched(grown, owner, thresholds, now) is some(at)
      and at >= was.links.size
      and second.expires_at <= first.expires_at
  }
}

// No mark in a chain counts but its leaf's, and that only for the leaf's owner. So where nothing
// has ever been marked, the warnings that are due go by the expiries and the owners alone.
pub proof fn no_other_mark_counts(
  certificates: Certificates,
  notices: Notices,
  id: Id,
  warning: Warning,
  thresholds: [Days],
  now: Moment,
) {
  claim if is_leaf(certificates, id)
      and certificates.row(id) is some(leaf)
      and chain_of(certificates, id) is some(chain)
      and (warning.owner != leaf.owner or (not leaf.auto_renew and leaf.issuer_at_mark() is none)) {
    first = if warning.owner == leaf.owner {
      some(chain.first_to_expire())
    } else {
      chain.first_owned_to_expire(warning.owner)
    }

    is_due_at_sweep(certificates, notices, id, warning, thresholds, now)
      == (first is some(at)
        and warning.subject == chain.links[at].id.subject
        and warning.expires_at == chain.links[at].certificate.expires_at
        and latest_crossed(thresholds, warning.expires_at, now) == warning.days)
  }
}
