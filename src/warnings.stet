// Decides who has to be warned about what.
import json { Json }
import ./certificate { Address, Certificates, Id, expiring_at, is_leaf }
import ./chains { Chain, chain_of, chain_of_row }

// A threshold, in days before an expiry. 0 is the expiry itself.
pub type Days = Int where 0 <= it <= 36_500

// What one notice is about. It leaves out the leaves, so that an owner gets one mail for all of
// theirs, and renewing a leaf doesn't repeat a warning about its issuer. It leaves out the key too.
// It has the expiry, so that a renewed certificate is warned about afresh.
pub data Warning { expires_at: Moment, subject: Text, owner: Address, days: Days }
pub Warning is Ordered
pub Warning is Json  // for the mail queue

// Returns the narrowest threshold that's been crossed. A wider one that was missed, as when a
// certificate is registered late, would only be a second mail with older news.
pub fn latest_crossed(thresholds: [Days], expires_at: Moment, now: Moment) -> Days? {
  claim (result is not none) == thresholds.any(days => has_crossed(expires_at, days, now))
  claim if result is some(latest) {
    thresholds.has(latest)
      and has_crossed(expires_at, latest, now)
      and thresholds.all(days => latest <= days or not has_crossed(expires_at, days, now))
  }

  thresholds.filter(days => expires_at - now <= 24h * days).min()
}

spec fn has_crossed(expires_at: Moment, days: Int, now: Moment) -> Bool {
  expires_at.micros() - now.micros() <= days * 86_400_000_000
}

// Returns the warning that's in force for a leaf's chain, whether or not that's broken.
pub fn warning_for(chain: Chain, thresholds: [Days], now: Moment) -> Warning? {
  // Once any certificate in the chain has crossed a threshold, there's a warning at least that
  // urgent.
  claim every link in chain.links {
    every days in thresholds {
      if has_crossed(link.certificate.expires_at, days, now) {
        result is some(warning) and warning.days <= days
      }
    }
  }

  // It's for the leaf's owner, is never early, and names the certificate that expires first.
  claim if result is some(warning) {
    warning.owner == chain.links[0].certificate.owner
      and thresholds.has(warning.days)
      and has_crossed(warning.expires_at, warning.days, now)
      and chain.links.all(link => warning.expires_at <= link.certificate.expires_at)
      and chain.links.any(link => {
        link.id.subject == warning.subject and link.certificate.expires_at == warning.expires_at
      })
  }

  first = chain.links[chain.first_to_expire()]
  expires_at = first.certificate.expires_at
  days = try latest_crossed(thresholds, expires_at, now)
  Warning { expires_at, subject: first.id.subject, owner: chain.links[0].certificate.owner, days }
}

// Whenever it's asked, a chain has only one warning for each threshold.
pub proof fn one_warning_per_threshold(
  chain: Chain,
  thresholds: [Days],
  now: Moment,
  later: Moment,
) {
  claim if warning_for(chain, thresholds, now) is some(first)
      and warning_for(chain, thresholds, later) is some(second)
      and first.days == second.days {
    first == second
  }
}

// Certificates may be added, renewed and removed between two sweeps. At one threshold, the second
// finds a new warning just when the leaf's owner, the certificate that expires first or that
// certificate's expiry is different. That goes for the chains of two leaves as well.
pub proof fn warning_is_new_just_when_its_news_is(
  was: Chain,
  is_now: Chain,
  thresholds: [Days],
  earlier: Moment,
  now: Moment,
) {
  claim if warning_for(was, thresholds, earlier) is some(first)
      and warning_for(is_now, thresholds, now) is some(second)
      and first.days == second.days {
    old_limit = was.links[was.first_to_expire()]
    new_limit = is_now.links[is_now.first_to_expire()]
    (first == second)
      == (was.links[0].certificate.owner == is_now.links[0].certificate.owner
        and old_limit.id.subject == new_limit.id.subject
        and old_limit.certificate.expires_at == new_limit.certificate.expires_at)
  }
}

// If nothing in a leaf's chain is renewed, removed or moved, no change gives it a second warning
// for a threshold, except the arrival of a missing issuer. That warning is about a certificate that
// wasn't in the chain, and that expires no later. So a change of kind never does.
pub proof fn only_a_new_issuer_warns_again(
  before: Certificates,
  after: Certificates,
  leaf: Id,
  thresholds: [Days],
  earlier: Moment,
  now: Moment,
) {
  claim if chain_of(before, leaf) is some(was)
      and was.is_still_in(after)
      and warning_for_leaf(before, leaf, thresholds, earlier) is some(first)
      and warning_for_leaf(after, leaf, thresholds, now) is some(second)
      and first.days == second.days
      and first != second {
    was.missing_issuer() is some(issuer)
      and after.row(issuer) is not none
      and second.expires_at <= first.expires_at
      and was.links.all(link => link.id.subject != second.subject)
  }

  if chain_of(before, leaf) is some(was)
      and chain_of(after, leaf) is some(grown)
      and was.is_still_in(after) {
    chains.only_grows(before, after, leaf, was, grown)
  }
}

// Whatever else is registered, once anything in the chain of a certificate that's registered as a
// leaf has crossed a threshold, there's a warning for its owner that's at least that urgent.
pub proof fn nobody_can_silence_a_leaf(
  certificates: Certificates,
  id: Id,
  thresholds: [Days],
  now: Moment,
) {
  claim if certificates.row(id) is some(mine)
      and mine.kind is some(:leaf)
      and chain_of(certificates, id) is some(chain) {
    every link in chain.links {
      every days in thresholds {
        if has_crossed(link.certificate.expires_at, days, now) {
          warning_for_leaf(certificates, id, thresholds, now) is some(warning)
            and warning.owner == mine.owner
            and warning.days <= days
        }
      }
    }
  }
}

// Returns none unless this is a registered leaf with a warning in force.
pub fn warning_for_leaf(
  certificates: Certificates,
  id: Id,
  thresholds: [Days],
  now: Moment,
) -> Warning? {
  claim if is_leaf(certificates, id) and chain_of(certificates, id) is some(chain) {
    result == warning_for(chain, thresholds, now)
  } else {
    result is none
  }

  claim if result is some(warning) { certificates.row(id)?.owner == warning.owner }

  if not is_leaf(certificates, id) { return none }
  warning_for(try chain_of(certificates, id), thresholds, now)
}

// Returns each warning that's in force for some leaf.
pub fn in_force(certificates: Certificates, thresholds: [Days], now: Moment) -> Set<Warning> {
  // No leaf's warning is left out.
  claim every id: Id {
    if warning_for_leaf(certificates, id, thresholds, now) is some(warning) { result.has(warning) }
  }

  // Each warning is some leaf's, so it isn't early.
  claim every warning: Warning {
    if result.has(warning) { is_in_force(certificates, warning, thresholds, now) }
  }

  var found = Set<Warning>()
  ids = certificates.all().keys()
  for done, id in ids {
    invariant every earlier in ids[..done] {
      if warning_for_leaf(certificates, earlier, thresholds, now) is some(warning) {
        found.has(warning)
      }
    }

    found.add(warning_for_leaf(certificates, id, thresholds, now) else continue)
  }

  found
}

pub spec fn is_in_force(
  certificates: Certificates,
  warning: Warning,
  thresholds: [Days],
  now: Moment,
) -> Bool {
  any leaf: Id {
    warning_for_leaf(certificates, leaf, thresholds, now) == warning
  }
}

// Returns the leaves that a warning is in force for.
pub fn affected_leaves(
  certificates: Certificates,
  warning: Warning,
  thresholds: [Days],
  now: Moment,
) -> List<Id> {
  claim every leaf: Id {
    result.has(leaf) == (warning_for_leaf(certificates, leaf, thresholds, now) == warning)
  }

  // Nobody is told about another owner's leaf.
  claim every leaf in result { certificates.row(leaf)?.owner == warning.owner }

  // They're all the owner's, and all below those that expire. Either of those can be huge and have
  // thousands of mails, so this searches the smaller.
  owned = certificates.count_by(it => it.owner, warning.owner)
  expiring = expiring_at(certificates, warning.subject, warning.expires_at)
  candidates = if chains.at_or_below(certificates, expiring, most: owned) is some(below) {
    prove every leaf: Id {
      if warning_for_leaf(certificates, leaf, thresholds, now) == warning { below.has(leaf) }
    } by {
      if chain_of(certificates, leaf) is some(chain) {
        chains.has_all_below(certificates, below, leaf, chain, chain.first_to_expire())
      }
    }

    below.keys().sorted()
  } else {
    certificates.all_with_key(it => it.owner, warning.owner).keys()
  }

  prove every leaf: Id {
    if warning_for_leaf(certificates, leaf, thresholds, now) == warning { candidates.has(leaf) }
  }

  candidates.filter(leaf => warning_for_leaf(certificates, leaf, thresholds, now) == warning)
}

// Returns the certificates that a warning's mail names. Several keys of its subject may expire
// together, so these are the ones that cut one of `leaves` short.
pub fn named_certificates(certificates: Certificates, warning: Warning, leaves: [Id]) -> List<Id> {
  expiring = expiring_at(certificates, warning.subject, warning.expires_at)
  if expiring.size == 1 { return expiring }  // This saves following each chain again.

  limits = Set.of(leaves.map(leaf => {
    chain = chain_of_row(certificates, leaf)
    copy chain.links[chain.first_to_expire()].id
  }))

  expiring.filter(id => limits.has(id))
}
