// Finds the leaves and certificates that one mail is about. A sweep can bring thousands of mails,
// so each of these searches looks at as few rows as it can.
import ./certificate { Certificates, Id, count_expiring_at, expiring_at }
import ./chains { chain_of, chain_of_row }
import ./holding_back { keeps_mail_alive }
import ./notices { Notices }
import ./warnings { Days, Warning, warning_for_leaf, watched }

// A mail lists each leaf of its owner's that its warning is in force for, even if it's held back
// for that leaf.
pub fn is_listed_in_mail(
  certificates: Certificates,
  leaf: Id,
  warning: Warning,
  thresholds: [Days],
  now: Moment,
) -> Bool {
  certificates.get(leaf)?.owner == warning.owner
    and warning_for_leaf(certificates, leaf, warning.owner, thresholds, now) == warning
}

// Returns the leaves that a warning's mail lists.
pub fn listed_leaves(
  certificates: Certificates,
  warning: Warning,
  thresholds: [Days],
  now: Moment,
) -> List<Id> {
  claim every leaf: Id {
    result.has(leaf) == is_listed_in_mail(certificates, leaf, warning, thresholds, now)
  }

  // Nobody is told about another owner's leaf.
  claim every leaf in result { certificates.row(leaf)?.owner == warning.owner }

  // They're all the owner's, and all below those that expire. Either of those can be huge and have
  // thousands of mails, so this searches the smaller.
  owned = certificates.count_by(it => it.owner, warning.owner)
  candidates = if few_expiring(certificates, warning, most: owned) is some(expiring)
      and chains.at_or_below(certificates, expiring, most: owned) is some(below) {
    prove every leaf: Id {
      if is_listed_in_mail(certificates, leaf, warning, thresholds, now) { below.has(leaf) }
    } by {
      if chain_of(certificates, leaf) is some(chain)
          and watched(chain, warning.owner, thresholds, now) is some(at) {
        prove expiring.has(chain.links[at].id)
        chains.has_all_below(certificates, below, leaf, chain, at)
      }
    }

    below.keys().sorted()
  } else {
    certificates.all_with_key(it => it.owner, warning.owner).keys()
  }

  prove every leaf: Id {
    if is_listed_in_mail(certificates, leaf, warning, thresholds, now) { candidates.has(leaf) }
  }

  candidates.filter(leaf => is_listed_in_mail(certificates, leaf, warning, thresholds, now))
}

// Whether some leaf at or below a certificate of the warning's owner keeps its mail alive.
pub fn is_mail_kept_alive_below_own(
  certificates: Certificates,
  notices: Notices,
  warning: Warning,
  thresholds: [Days],
  now: Moment,
) -> Bool {
  claim if result {
    any leaf: Id {
      keeps_mail_alive(certificates, notices, leaf, warning, thresholds, now)
    }
  }

  // That's so whenever it's in force for somebody else's leaf.
  claim result or every leaf: Id {
    if warning_for_leaf(certificates, leaf, warning.owner, thresholds, now) == warning {
      certificates.row(leaf)?.owner == warning.owner
    }
  }

  below = chains.all_at_or_below(certificates, own_expiring(certificates, warning))
  prove every leaf: Id {
    if warning_for_leaf(certificates, leaf, warning.owner, thresholds, now) == warning
        and certificates.row(leaf)?.owner != warning.owner {
      below.has(leaf)
    }
  } by {
    if chain_of(certificates, leaf) is some(chain)
        and watched(chain, warning.owner, thresholds, now) is some(at) {
      chains.has_all_below(certificates, below, leaf, chain, at)
    }
  }

  below.any(leaf => keeps_mail_alive(certificates, notices, leaf, warning, thresholds, now))
}

// A certificate that a mail names. `leaves_below` is 0 unless it's the owner's own.
pub data Expiring { id: Id, leaves_below: Size }

// Several keys of a warning's subject may expire together. This returns each that cuts one of
// `leaves` short, or that's the owner's and has a leaf below it.
pub fn named_certificates(
  certificates: Certificates,
  warning: Warning,
  leaves: [Id],
  thresholds: [Days],
  now: Moment,
) -> List<Expiring> {
  var counts = Map<Id, Size>()
  for id in own_expiring(certificates, warning) {
    count = chains.leaves_below(certificates, id).size
    if count > 0 { counts[id] = count }
  }

  // If there's only one, that saves following each chain again.
  limits = few_expiring(certificates, warning, most: 1) else leaves.map(leaf => {
    chain = chain_of_row(certificates, leaf)
    at = watched(chain, warning.owner, thresholds, now) else panic("an affected leaf has a warning")
    copy chain.links[at].id
  })

  for id in limits { _ = counts.get_or_insert(id, 0) }

  counts.map((id, leaves_below) => Expiring { id, leaves_below }).sorted_by(each => each.id)
}

// Returns the certificates that have a warning's subject and expiry, unless there are over `most`.
fn few_expiring(certificates: Certificates, warning: Warning, most: Int) -> List<Id>? {
  if count_expiring_at(certificates, warning.subject, warning.expires_at) > most { return none }
  expiring_at(certificates, warning.subject, warning.expires_at)
}

// Returns the owner's certificates that have a warning's subject and expiry.
fn own_expiring(certificates: Certificates, warning: Warning) -> List<Id> {
  claim every id: Id { result.has(id) == is_own_expiring(certificates, id, warning) }

  owned = certificates.count_by(it => it.owner, warning.owner)
  candidates = few_expiring(certificates, warning, most: owned)
    else certificates.all_with_key(it => it.owner, warning.owner).keys()
  candidates.filter(id => is_own_expiring(certificates, id, warning))
}

fn is_own_expiring(certificates: Certificates, id: Id, warning: Warning) -> Bool {
  id.subject == warning.subject
    and certificates.get(id) is some(own)
    and own.expires_at == warning.expires_at
    and own.owner == warning.owner
}
