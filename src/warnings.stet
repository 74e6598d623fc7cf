// Decides what a leaf's chain warns each owner about. Such a warning is *in force*.
// src/holding_back.stet decides whether it's mailed, and src/mail_contents.stet finds its leaves.
import json { Json }
import ./certificate { Address, Certificates, Id, is_leaf }
import ./chains { Chain, Link, chain_of }

// A threshold, in days before an expiry. 0 is the expiry itself.
pub type Days = Int where 0 <= it <= 36_500

// What one notice is about. It leaves out the leaves, so that an owner gets one mail for all of
// theirs, and renewing a leaf doesn't repeat a warning about its issuer. It leaves out the key too.
// It has the expiry, so that a renewed certificate is warned about afresh.
pub data Warning { expires_at: Moment, subject: Text, owner: Address, days: Days }
pub Warning is Ordered
pub Warning is Json  // for the mail queue

// Returns the warning for the same owner and threshold about another certificate.
pub fn Warning.about(self, link: Link) -> Warning {
  Warning { ..self, subject: link.id.subject, expires_at: link.certificate.expires_at }
}

// Returns the narrowest threshold that's been crossed. A wider one that was missed, as when a
// certificate is registered late, would only be a second mail with older news.
pub fn latest_crossed(thresholds: [Days], expires_at: Moment, now: Moment) -> Days? {
  claim (result is not none) == thresholds.any(days => has_crossed(expires_at, days, now))
  claim if result is some(latest) {
    thresholds.has(latest)
      and has_crossed(expires_at, latest, now)
      and thresholds.all(days => latest <= days or not has_crossed(expires_at, days, now))
  }

  thresholds.filter(days => expires_at - now <= 24h * days).min()
}

// Returns the position of the certificate that a leaf's chain warns this owner about. For the
// leaf's owner that's the first to expire, and for any other it's the first of their own. A marked
// leaf is passed over, since it would nearly always be first, and hide an issuer that's expiring.
pub fn watched(chain: Chain, owner: Str, thresholds: [Days], now: Moment) -> Size? {
  leaf = chain.links[0].certificate
  if owner != leaf.owner { return chain.first_owned_to_expire(owner) }
  if leaf.auto_renew and latest_crossed(thresholds, leaf.expires_at, now) != 0 {
    return chain.first_issuer_to_expire()
  }

  chain.first_to_expire()
}

// Returns the warning that a leaf's chain has in force for an owner, whether or not it's broken.
pub fn warning_for(chain: Chain, owner: Address, thresholds: [Days], now: Moment) -> Warning? {
  // Once any certificate in the chain has crossed a threshold, its owner and the leaf's each have a
  // warning at least that urgent. A marked leaf only counts once it has crossed a threshold of 0.
  claim every at, link in chain.links {
    every days in thresholds {
      if concerns(chain, at, owner, thresholds, now)
          and has_crossed(link.certificate.expires_at, days, now) {
        result is some(warning) and warning.days <= days
      }
    }
  }

  // It's never early, and names the first to expire of the certificates that concern the owner.
  claim if result is some(warning) {
    warning.owner == owner
      and thresholds.has(warning.days)
      and has_crossed(warning.expires_at, warning.days, now)
      and every at, link in chain.links {
        if concerns(chain, at, owner, thresholds, now) {
          warning.expires_at <= link.certificate.expires_at
        }
      }
      and any at, link in chain.links {
        concerns(chain, at, owner, thresholds, now)
          and link.id.subject == warning.subject
          and link.certificate.expires_at == warning.expires_at
      }
  }

  first = chain.links[try watched(chain, owner, thresholds, now)]
  expires_at = first.certificate.expires_at
  days = try latest_crossed(thresholds, expires_at, now)
  Warning { expires_at, subject: first.id.subject, owner, days }
}

// Returns none unless this is a registered leaf, whose chain has a warning in force for the owner.
pub fn warning_for_leaf(
  certificates: Certificates,
  id: Id,
  owner: Address,
  thresholds: [Days],
  now: Moment,
) -> Warning? {
  claim if is_leaf(certificates, id) and chain_of(certificates, id) is some(chain) {
    result == warning_for(chain, owner, thresholds, now)
  } else {
    result is none
  }

  claim if result is some(warning) { warning.owner == owner }

  if not is_leaf(certificates, id) { return none }
  warning_for(try chain_of(certificates, id), owner, thresholds, now)
}

// Returns the warnings that a leaf's chain has in force, for all of its owners.
pub fn warnings_for(chain: Chain, thresholds: [Days], now: Moment) -> Set<Warning> {
  claim every warning: Warning {
    result.has(warning) == (warning_for(chain, warning.owner, thresholds, now) == warning)
  }

  var found = Set<Warning>()
  for at, link in chain.links {
    invariant every warning: Warning {
      if found.has(warning) {
        warning_for(chain, warning.owner, thresholds, now) == warning
      }
    }

    invariant every i in 0..at {
      earlier = chain.links[i].certificate
      if (i == 0 or latest_crossed(thresholds, earlier.expires_at, now) is not none)
          and warning_for(chain, earlier.owner, thresholds, now) is some(warning) {
        found.has(warning)
      }
    }

    // Most issuers are far from expiry, and this saves searching the chain for their owners.
    if at > 0 and latest_crossed(thresholds, link.certificate.expires_at, now) is none { continue }
    found.add(warning_for(chain, link.certificate.owner, thresholds, now) else continue)
  }

  found
}

// ## What's proved

spec fn has_crossed(expires_at: Moment, days: Int, now: Moment) -> Bool {
  expires_at.micros() - now.micros() <= days * 86_400_000_000
}

// Whether the owner should hear about the certificate at this position in a leaf's chain.
spec fn concerns(chain: Chain, at: Size, owner: Str, thresholds: [Days], now: Moment) -> Bool {
  leaf = chain.links[0].certificate
  has_failed_to_renew = thresholds.has(0) and has_crossed(leaf.expires_at, 0, now)
  (owner == leaf.owner or owner == chain.links[at].certificate.owner)
    and (at > 0 or not leaf.auto_renew or has_failed_to_renew)
}

// Whenever it's asked, a chain has only one warning for each owner and threshold, however much of
// it they own.
pub proof fn one_warning_per_threshold(
  chain: Chain,
  owner: Address,
  thresholds: [Days],
  now: Moment,
  later: Moment,
) {
  claim if warning_for(chain, owner, thresholds, now) is some(first)
      and warning_for(chain, owner, thresholds, later) is some(second)
      and first.days == second.days {
    first == second
  }
}

// Certificates may be added, renewed and removed between two sweeps. At one threshold, the second
// finds a new warning just when the owner, or the subject or the expiry that they're warned about,
// is different, whatever the keys. That goes for the chains of two leaves as well.
pub proof fn warning_is_new_just_when_its_news_is(
  was: Chain,
  is_now: Chain,
  old_owner: Address,
  new_owner: Address,
  thresholds: [Days],
  earlier: Moment,
  now: Moment,
) {
  claim if warning_for(was, old_owner, thresholds, earlier) is some(first)
      and warning_for(is_now, new_owner, thresholds, now) is some(second)
      and first.days == second.days {
    watched(was, old_owner, thresholds, earlier) is some(old_at)
      and watched(is_now, new_owner, thresholds, now) is some(new_at)
      and (first == second)
        == (old_owner == new_owner
          and was.links[old_at].id.subject == is_now.links[new_at].id.subject
          and was.links[old_at].certificate.expires_at
            == is_now.links[new_at].certificate.expires_at)
  }
}

// Whatever else is registered, once anything in the chain of a certificate that's registered as a
// leaf has crossed a threshold, there's a warning for its owner that's at least that urgent. Its
// mark only silences its own expiry, and only above 0.
pub proof fn nobody_can_silence_a_leaf(
  certificates: Certificates,
  id: Id,
  thresholds: [Days],
  now: Moment,
) {
  claim if certificates.row(id) is some(mine)
      and mine.kind is some(:leaf)
      and chain_of(certificates, id) is some(chain) {
    every at, link in chain.links {
      every days in thresholds {
        if has_crossed(link.certificate.expires_at, days, now)
            and (at > 0 or days == 0 or not mine.auto_renew) {
          warning_for_leaf(certificates, id, mine.owner, thresholds, now) is some(warning)
            and warning.owner == mine.owner
            and warning.days <= days
        }
      }
    }
  }
}

// While a leaf hangs below my certificate, however far, I'm warned as it nears expiry, about it or
// one in that chain that expires no later.
pub proof fn an_issuers_owner_is_warned(
  certificates: Certificates,
  leaf: Id,
  steps: Size,
  thresholds: [Days],
  now: Moment,
) {
  claim if is_leaf(certificates, leaf)
      and chain_of(certificates, leaf) is some(chain)
      and chains.name_above(certificates, leaf, steps) is some(issuer)
      and certificates.row(issuer) is some(mine)
      and (issuer != leaf or not mine.auto_renew) {
    every days in thresholds {
      if has_crossed(mine.expires_at, days, now) {
        warning_for_leaf(certificates, leaf, mine.owner, thresholds, now) is some(warning)
          and warning.owner == mine.owner
          and warning.days <= days
          and warning.expires_at <= mine.expires_at
          and any link in chain.links {
            link.id.subject == warning.subject and link.certificate.expires_at == warning.expires_at
          }
      }
    }
  }

  if chain_of(certificates, leaf) is some(chain) { chains.climb(certificates, leaf, chain, steps) }
}

// However it's been renewed, my marked leaf's chain only warns me about the leaf itself at the
// threshold of 0, once it has expired.
pub proof fn a_marked_leaf_is_quiet_until_it_expires(
  certificates: Certificates,
  id: Id,
  thresholds: [Days],
  now: Moment,
) {
  claim if certificates.row(id) is some(mine)
      and mine.auto_renew
      and chain_of(certificates, id) is some(chain)
      and warning_for_leaf(certificates, id, mine.owner, thresholds, now) is some(warning) {
    (warning.days == 0 and mine.expires_at <= now) or any link in chain.links {
      link.id != id
        and link.id.subject == warning.subject
        and link.certificate.expires_at == warning.expires_at
    }
  }
}
