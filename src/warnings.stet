// Decides who has to be warned about what.
import json { Json }
import ./certificate { Address, Certificates, Expiry, Id, count_expiring_at, expiring_at, is_leaf }
import ./chains { Chain, Link, chain_of, chain_of_row }
import ./notices { Notices }

// A threshold, in days before an expiry. 0 is the expiry itself.
pub type Days = Int where 0 <= it <= 36_500

// What one notice is about. It leaves out the leaves, so that an owner gets one mail for all of
// theirs, and renewing a leaf doesn't repeat a warning about its issuer. It leaves out the key too.
// It has the expiry, so that a renewed certificate is warned about afresh.
pub data Warning { expires_at: Moment, subject: Text, owner: Address, days: Days }
pub Warning is Ordered
pub Warning is Json  // for the mail queue

// Returns the narrowest threshold that's been crossed. A wider one that was missed, as when a
// certificate is registered late, would only be a second mail with older news.
pub fn latest_crossed(thresholds: [Days], expires_at: Moment, now: Moment) -> Days? {
  claim (result is not none) == thresholds.any(days => has_crossed(expires_at, days, now))
  claim if result is some(latest) {
    thresholds.has(latest)
      and has_crossed(expires_at, latest, now)
      and thresholds.all(days => latest <= days or not has_crossed(expires_at, days, now))
  }

  thresholds.filter(days => expires_at - now <= 24h * days).min()
}

spec fn has_crossed(expires_at: Moment, days: Int, now: Moment) -> Bool {
  expires_at.micros() - now.micros() <= days * 86_400_000_000
}

// Returns the position of the certificate that a leaf's chain warns this owner about. For the
// leaf's owner that's the first to expire, and for any other it's the first of their own. A marked
// leaf is passed over, since it would nearly always be first, and hide an issuer that's expiring.
fn watched(chain: Chain, owner: Str, thresholds: [Days], now: Moment) -> Size? {
  leaf = chain.links[0].certificate
  if owner != leaf.owner { return chain.first_owned_to_expire(owner) }
  if leaf.auto_renew and latest_crossed(thresholds, leaf.expires_at, now) != 0 {
    return chain.first_issuer_to_expire()
  }

  chain.first_to_expire()
}

// Whether the owner should hear about the certificate at this position in a leaf's chain.
spec fn concerns(chain: Chain, at: Size, owner: Str, thresholds: [Days], now: Moment) -> Bool {
  leaf = chain.links[0].certificate
  has_failed_to_renew = thresholds.has(0) and has_crossed(leaf.expires_at, 0, now)
  (owner == leaf.owner or owner == chain.links[at].certificate.owner)
    and (at > 0 or not leaf.auto_renew or has_failed_to_renew)
}

// Returns the warning that a leaf's chain has in force for an owner, whether or not it's broken.
pub fn warning_for(chain: Chain, owner: Address, thresholds: [Days], now: Moment) -> Warning? {
  // Once any certificate in the chain has crossed a threshold, its owner and the leaf's each have a
  // warning at least that urgent. A marked leaf only counts once it has crossed a threshold of 0.
  claim every at, link in chain.links {
    every days in thresholds {
      if concerns(chain, at, owner, thresholds, now)
          and has_crossed(link.certificate.expires_at, days, now) {
        result is some(warning) and warning.days <= days
      }
    }
  }

  // It's never early, and names the first to expire of the certificates that concern the owner.
  claim if result is some(warning) {
    warning.owner == owner
      and thresholds.has(warning.days)
      and has_crossed(warning.expires_at, warning.days, now)
      and every at, link in chain.links {
        if concerns(chain, at, owner, thresholds, now) {
          warning.expires_at <= link.certificate.expires_at
        }
      }
      and any at, link in chain.links {
        concerns(chain, at, owner, thresholds, now)
          and link.id.subject == warning.subject
          and link.certificate.expires_at == warning.expires_at
      }
  }

  first = chain.links[try watched(chain, owner, thresholds, now)]
  expires_at = first.certificate.expires_at
  days = try latest_crossed(thresholds, expires_at, now)
  Warning { expires_at, subject: first.id.subject, owner, days }
}

// Whenever it's asked, a chain has only one warning for each owner and threshold, however much of
// it they own.
pub proof fn one_warning_per_threshold(
  chain: Chain,
  owner: Address,
  thresholds: [Days],
  now: Moment,
  later: Moment,
) {
  claim if warning_for(chain, owner, thresholds, now) is some(first)
      and warning_for(chain, owner, thresholds, later) is some(second)
      and first.days == second.days {
    first == second
  }
}

// Certificates may be added, renewed and removed between two sweeps. At one threshold, the second
// finds a new warning just when the owner, or the subject or the expiry that they're warned about,
// is different, whatever the keys. That goes for the chains of two leaves as well.
pub proof fn warning_is_new_just_when_its_news_is(
  was: Chain,
  is_now: Chain,
  old_owner: Address,
  new_owner: Address,
  thresholds: [Days],
  earlier: Moment,
  now: Moment,
) {
  claim if warning_for(was, old_owner, thresholds, earlier) is some(first)
      and warning_for(is_now, new_owner, thresholds, now) is some(second)
      and first.days == second.days {
    watched(was, old_owner, thresholds, earlier) is some(old_at)
      and watched(is_now, new_owner, thresholds, now) is some(new_at)
      and (first == second)
        == (old_owner == new_owner
          and was.links[old_at].id.subject == is_now.links[new_at].id.subject
          and was.links[old_at].certificate.expires_at
            == is_now.links[new_at].certificate.expires_at)
  }
}

// If nothing in a leaf's chain is renewed, removed or moved, no change makes it warn an owner twice
// for a threshold, except the arrival of a missing issuer. So a change of kind or mark never does.
// That warning is about a certificate that wasn't in the chain, and that expires no later, unless
// the arrival frees one that a change of mark held back.
pub proof fn only_a_new_issuer_warns_again(
  before: Certificates,
  after: Certificates,
  notices: Notices,
  leaf: Id,
  owner: Address,
  thresholds: [Days],
  earlier: Moment,
  now: Moment,
) {
  claim if chain_of(before, leaf) is some(was)
      and chain_of(after, leaf) is some(grown)
      and was.is_still_in(before, after)
      and (is_mark_recorded(was, grown, made_in: was)
        or is_mark_recorded(was, grown, made_in: grown))
      and warning_for_leaf(before, leaf, owner, thresholds, earlier) is some(first)
      and notices.rows.row(first) is not none
      and warning_for_leaf(after, leaf, owner, thresholds, now) is some(second)
      and is_due_at_sweep(after, notices, leaf, second, thresholds, now)
      and first.days == second.days
      and first != second {
    was.missing_issuer() is some(issuer)
      and grown.links.size > was.links.size
      and grown.links[was.links.size].id.subject == issuer.subject
      and if is_mark_recorded(was, grown, made_in: grown) {
        second.expires_at <= first.expires_at
          and watched(grown, owner, thresholds, now) is some(at)
          and was.links.all(link => link.id != grown.links[at].id)
      }
  }

  if chain_of(before, leaf) is some(was)
      and chain_of(after, leaf) is some(grown)
      and was.is_still_in(before, after) {
    chains.only_grows(before, after, leaf, was, grown)
    only_a_new_link_warns_again(was, grown, notices, owner, thresholds, earlier, now)
  }
}

spec fn is_mark_recorded(was: Chain, grown: Chain, made_in: Chain) -> Bool {
  leaf = grown.links[0].certificate
  leaf.records_mark_since(was.links[0].certificate, made_in.first_issuer_expiry())
}

proof fn only_a_new_link_warns_again(
  was: Chain,
  grown: Chain,
  notices: Notices,
  owner: Address,
  thresholds: [Days],
  earlier: Moment,
  now: Moment,
) {
  require was.links.size <= grown.links.size
  require every i in 0..was.links.size { grown.links[i].is_unrenewed(was.links[i]) }

  claim grown.links.size > was.links.size
    or grown.first_issuer_expiry() == was.first_issuer_expiry()
  claim if is_mark_recorded(was, grown, made_in: grown)
      and warning_for(was, owner, thresholds, earlier) is some(first)
      and notices.rows.row(first) is not none
      and warning_for(grown, owner, thresholds, now) is some(second)
      and not holds_back_notice(grown, second, notices)
      and first.days == second.days
      and first != second {
    watched(grown, owner, thresholds, now) is some(at)
      and at >= was.links.size
      and second.expires_at <= first.expires_at
  }
}

// Whatever else is registered, once anything in the chain of a certificate that's registered as a
// leaf has crossed a threshold, there's a warning for its owner that's at least that urgent. Its
// mark only silences its own expiry, and only above 0.
pub proof fn nobody_can_silence_a_leaf(
  certificates: Certificates,
  id: Id,
  thresholds: [Days],
  now: Moment,
) {
  claim if certificates.row(id) is some(mine)
      and mine.kind is some(:leaf)
      and chain_of(certificates, id) is some(chain) {
    every at, link in chain.links {
      every days in thresholds {
        if has_crossed(link.certificate.expires_at, days, now)
            and (at > 0 or days == 0 or not mine.auto_renew) {
          warning_for_leaf(certificates, id, mine.owner, thresholds, now) is some(warning)
            and warning.owner == mine.owner
            and warning.days <= days
        }
      }
    }
  }
}

// While a leaf hangs below my certificate, however far, I'm warned as it nears expiry, about it or
// one in that chain that expires no later.
pub proof fn an_issuers_owner_is_warned(
  certificates: Certificates,
  leaf: Id,
  steps: Size,
  thresholds: [Days],
  now: Moment,
) {
  claim if is_leaf(certificates, leaf)
      and chain_of(certificates, leaf) is some(chain)
      and chains.name_above(certificates, leaf, steps) is some(issuer)
      and certificates.row(issuer) is some(mine)
      and (issuer != leaf or not mine.auto_renew) {
    every days in thresholds {
      if has_crossed(mine.expires_at, days, now) {
        warning_for_leaf(certificates, leaf, mine.owner, thresholds, now) is some(warning)
          and warning.owner == mine.owner
          and warning.days <= days
          and warning.expires_at <= mine.expires_at
          and any link in chain.links {
            link.id.subject == warning.subject and link.certificate.expires_at == warning.expires_at
          }
      }
    }
  }

  if chain_of(certificates, leaf) is some(chain) { chains.climb(certificates, leaf, chain, steps) }
}

// However it's been renewed, my marked leaf's chain only warns me about the leaf itself at the
// threshold of 0, once it has expired.
pub proof fn a_marked_leaf_is_quiet_until_it_expires(
  certificates: Certificates,
  id: Id,
  thresholds: [Days],
  now: Moment,
) {
  claim if certificates.row(id) is some(mine)
      and mine.auto_renew
      and chain_of(certificates, id) is some(chain)
      and warning_for_leaf(certificates, id, mine.owner, thresholds, now) is some(warning) {
    (warning.days == 0 and mine.expires_at <= now) or any link in chain.links {
      link.id != id
        and link.id.subject == warning.subject
        and link.certificate.expires_at == warning.expires_at
    }
  }
}

// No mark in a chain counts but its leaf's, and that only for the leaf's owner. So where nothing
// has ever been marked, the warnings that are due go by the expiries and the owners alone.
pub proof fn no_other_mark_counts(
  certificates: Certificates,
  notices: Notices,
  id: Id,
  warning: Warning,
  thresholds: [Days],
  now: Moment,
) {
  claim if is_leaf(certificates, id)
      and certificates.row(id) is some(leaf)
      and chain_of(certificates, id) is some(chain)
      and (warning.owner != leaf.owner or (not leaf.auto_renew and leaf.issuer_at_mark is none)) {
    first = if warning.owner == leaf.owner {
      some(chain.first_to_expire())
    } else {
      chain.first_owned_to_expire(warning.owner)
    }

    is_due_at_sweep(certificates, notices, id, warning, thresholds, now)
      == (first is some(at)
        and warning.subject == chain.links[at].id.subject
        and warning.expires_at == chain.links[at].certificate.expires_at
        and latest_crossed(thresholds, warning.expires_at, now) == warning.days)
  }
}

// Returns none unless this is a registered leaf, whose chain has a warning in force for the owner.
pub fn warning_for_leaf(
  certificates: Certificates,
  id: Id,
  owner: Address,
  thresholds: [Days],
  now: Moment,
) -> Warning? {
  claim if is_leaf(certificates, id) and chain_of(certificates, id) is some(chain) {
    result == warning_for(chain, owner, thresholds, now)
  } else {
    result is none
  }

  claim if result is some(warning) { warning.owner == owner }

  if not is_leaf(certificates, id) { return none }
  warning_for(try chain_of(certificates, id), owner, thresholds, now)
}

// Returns the warnings that a leaf's chain has in force, for all of its owners.
fn warnings_for(chain: Chain, thresholds: [Days], now: Moment) -> Set<Warning> {
  claim every warning: Warning {
    result.has(warning) == (warning_for(chain, warning.owner, thresholds, now) == warning)
  }

  var found = Set<Warning>()
  for at, link in chain.links {
    invariant every warning: Warning {
      if found.has(warning) {
        warning_for(chain, warning.owner, thresholds, now) == warning
      }
    }

    invariant every i in 0..at {
      earlier = chain.links[i].certificate
      if (i == 0 or latest_crossed(thresholds, earlier.expires_at, now) is not none)
          and warning_for(chain, earlier.owner, thresholds, now) is some(warning) {
        found.has(warning)
      }
    }

    // Most issuers are far from expiry, and this saves searching the chain for their owners.
    if at > 0 and latest_crossed(thresholds, link.certificate.expires_at, now) is none { continue }
    found.add(warning_for(chain, link.certificate.owner, thresholds, now) else continue)
  }

  found
}

// Whether a sweep skips this warning of a leaf's chain. It does if the leaf's mark has changed, its
// owner has this threshold's notice about what the other mark would warn of, and the first of its
// issuers to expire is as it was then.
fn holds_back_notice(chain: Chain, warning: Warning, notices: Notices) -> Bool {
  // Nobody goes without a notice that they haven't had for this chain, or without one at 0.
  claim if result {
    warning.days > 0 and any link in chain.links {
      expires_at = link.certificate.expires_at
      notices.rows.row(Warning { ..warning, subject: link.id.subject, expires_at }) is not none
    }
  }

  // Nor without one once the first issuer to expire is new or renewed.
  claim if result {
    chain.links[0].certificate.issuer_at_mark is some(was)
      and chain.first_issuer_to_expire() is some(at)
      and chain.links[at].id.subject == was.subject
      and chain.links[at].certificate.expires_at == was.expires_at
  }

  leaf = chain.links[0].certificate
  if leaf.issuer_at_mark is none or warning.owner != leaf.owner { return false }
  if leaf.issuer_at_mark != chain.first_issuer_expiry() { return false }
  if warning.days == 0 or chain.first_to_expire() != 0 { return false }

  watched_with_other_mark(chain).any(link => notices.rows.has(warning.about(link)))
}

// Returns what the leaf's owner would be warned about, if it expires first and had the other mark.
fn watched_with_other_mark(chain: Chain) -> [Link] {
  if chain.links[0].certificate.auto_renew { chain.links[..1] } else { chain.links[1..] }
}

fn Warning.about(self, link: Link) -> Warning {
  Warning { ..self, subject: link.id.subject, expires_at: link.certificate.expires_at }
}

// Like `holds_back_notice`, for a warning whose mail is already waiting. Two kinds of notice can't
// take its place. One that's refused has told nobody anything. One about an issuer, if it was
// issued after the leaf was unmarked, is for other leaves.
fn holds_back_waiting_mail(chain: Chain, warning: Warning, notices: Notices) -> Bool {
  leaf = chain.links[0].certificate
  holds_back_notice(chain, warning, notices) and watched_with_other_mark(chain).any(link => {
    notices.rows.get(warning.about(link)) is some(had)
      and had.status is not :refused
      and (leaf.auto_renew
        or (leaf.mark_changed_at is some(unmarked) and had.issued_at <= unmarked))
  })
}

// Whether a leaf keeps this warning's waiting mail alive. One that no leaf does is dropped.
pub fn keeps_mail_alive(
  certificates: Certificates,
  notices: Notices,
  leaf: Id,
  warning: Warning,
  thresholds: [Days],
  now: Moment,
) -> Bool {
  claim if result {
    warning_for_leaf(certificates, leaf, warning.owner, thresholds, now) == warning
  }

  claim if is_due_at_sweep(certificates, notices, leaf, warning, thresholds, now) { result }

  // It doesn't if the leaf has been marked below that issuer, and may have had that threshold's
  // mail.
  claim if certificates.row(leaf) is some(own)
      and own.auto_renew
      and own.owner == warning.owner
      and own.issuer_at_mark == Expiry { subject: warning.subject, expires_at: warning.expires_at }
      and own.expires_at < warning.expires_at
      and warning.days > 0
      and notices.rows.row(Warning {
        ..warning,
        subject: leaf.subject,
        expires_at: own.expires_at,
      })?.status is some(:sent | :unconfirmed) {
    not result
  }

  is_leaf(certificates, leaf)
    and chain_of(certificates, leaf) is some(chain)
    and warning_for(chain, warning.owner, thresholds, now) == warning
    and not holds_back_waiting_mail(chain, warning, notices)
}

// Whether a sweep owes this warning a notice, on account of a leaf's chain.
pub spec fn is_due_at_sweep(
  certificates: Certificates,
  notices: Notices,
  leaf: Id,
  warning: Warning,
  thresholds: [Days],
  now: Moment,
) -> Bool {
  warning_for_leaf(certificates, leaf, warning.owner, thresholds, now) == warning
    and chain_of(certificates, leaf) is some(chain)
    and not holds_back_notice(chain, warning, notices)
}

// Returns each warning that some leaf's chain has in force, unless it's held back in that chain.
pub fn all_due_at_sweep(
  certificates: Certificates,
  notices: Notices,
  thresholds: [Days],
  now: Moment,
) -> Set<Warning> {
  // No leaf's warning is left out, whoever it's for.
  claim every id: Id {
    every warning: Warning {
      if is_due_at_sweep(certificates, notices, id, warning, thresholds, now) {
        result.has(warning)
      }
    }
  }

  // Each warning is some leaf's, so it isn't early.
  claim every warning: Warning {
    if result.has(warning) {
      any id: Id {
        is_due_at_sweep(certificates, notices, id, warning, thresholds, now)
      }
    }
  }

  var found = Set<Warning>()
  ids = certificates.all().keys()
  for done, id in ids {
    invariant every earlier in ids[..done] {
      every warning: Warning {
        if is_due_at_sweep(certificates, notices, earlier, warning, thresholds, now) {
          found.has(warning)
        }
      }
    }

    if not is_leaf(certificates, id) { continue }
    chain = chain_of_row(certificates, id)
    var due = warnings_for(chain, thresholds, now)
    due.retain(warning => not holds_back_notice(chain, warning, notices))
    found.add_all(due)
  }

  found
}

pub spec fn is_in_force(
  certificates: Certificates,
  warning: Warning,
  thresholds: [Days],
  now: Moment,
) -> Bool {
  any leaf: Id {
    warning_for_leaf(certificates, leaf, warning.owner, thresholds, now) == warning
  }
}

// A mail lists each leaf of its owner's that its warning is in force for, even if it's held back
// for that leaf.
pub fn is_listed_in_mail(
  certificates: Certificates,
  leaf: Id,
  warning: Warning,
  thresholds: [Days],
  now: Moment,
) -> Bool {
  certificates.get(leaf)?.owner == warning.owner
    and warning_for_leaf(certificates, leaf, warning.owner, thresholds, now) == warning
}

// Returns the certificates that have a warning's subject and expiry, unless there are over `most`.
fn few_expiring(certificates: Certificates, warning: Warning, most: Int) -> List<Id>? {
  if count_expiring_at(certificates, warning.subject, warning.expires_at) > most { return none }
  expiring_at(certificates, warning.subject, warning.expires_at)
}

// Returns the owner's certificates that have a warning's subject and expiry.
fn own_expiring(certificates: Certificates, warning: Warning) -> List<Id> {
  claim every id: Id { result.has(id) == is_own_expiring(certificates, id, warning) }

  owned = certificates.count_by(it => it.owner, warning.owner)
  candidates = few_expiring(certificates, warning, most: owned)
    else certificates.all_with_key(it => it.owner, warning.owner).keys()
  candidates.filter(id => is_own_expiring(certificates, id, warning))
}

fn is_own_expiring(certificates: Certificates, id: Id, warning: Warning) -> Bool {
  id.subject == warning.subject
    and certificates.get(id) is some(own)
    and own.expires_at == warning.expires_at
    and own.owner == warning.owner
}

// Returns the leaves that a warning's mail lists.
pub fn listed_leaves(
  certificates: Certificates,
  warning: Warning,
  thresholds: [Days],
  now: Moment,
) -> List<Id> {
  claim every leaf: Id {
    result.has(leaf) == is_listed_in_mail(certificates, leaf, warning, thresholds, now)
  }

  // Nobody is told about another owner's leaf.
  claim every leaf in result { certificates.row(leaf)?.owner == warning.owner }

  // They're all the owner's, and all below those that expire. Either of those can be huge and have
  // thousands of mails, so this searches the smaller.
  owned = certificates.count_by(it => it.owner, warning.owner)
  candidates = if few_expiring(certificates, warning, most: owned) is some(expiring)
      and chains.at_or_below(certificates, expiring, most: owned) is some(below) {
    prove every leaf: Id {
      if is_listed_in_mail(certificates, leaf, warning, thresholds, now) { below.has(leaf) }
    } by {
      if chain_of(certificates, leaf) is some(chain)
          and watched(chain, warning.owner, thresholds, now) is some(at) {
        prove expiring.has(chain.links[at].id)
        chains.has_all_below(certificates, below, leaf, chain, at)
      }
    }

    below.keys().sorted()
  } else {
    certificates.all_with_key(it => it.owner, warning.owner).keys()
  }

  prove every leaf: Id {
    if is_listed_in_mail(certificates, leaf, warning, thresholds, now) { candidates.has(leaf) }
  }

  candidates.filter(leaf => is_listed_in_mail(certificates, leaf, warning, thresholds, now))
}

// Whether some leaf at or below a certificate of the warning's owner keeps its mail alive.
pub fn is_mail_kept_alive_below_own(
  certificates: Certificates,
  notices: Notices,
  warning: Warning,
  thresholds: [Days],
  now: Moment,
) -> Bool {
  claim if result {
    any leaf: Id {
      keeps_mail_alive(certificates, notices, leaf, warning, thresholds, now)
    }
  }

  // That's so whenever it's in force for somebody else's leaf.
  claim result or every leaf: Id {
    if warning_for_leaf(certificates, leaf, warning.owner, thresholds, now) == warning {
      certificates.row(leaf)?.owner == warning.owner
    }
  }

  below = chains.all_at_or_below(certificates, own_expiring(certificates, warning))
  prove every leaf: Id {
    if warning_for_leaf(certificates, leaf, warning.owner, thresholds, now) == warning
        and certificates.row(leaf)?.owner != warning.owner {
      below.has(leaf)
    }
  } by {
    if chain_of(certificates, leaf) is some(chain)
        and watched(chain, warning.owner, thresholds, now) is some(at) {
      chains.has_all_below(certificates, below, leaf, chain, at)
    }
  }

  below.any(leaf => keeps_mail_alive(certificates, notices, leaf, warning, thresholds, now))
}

// A certificate that a mail names. `leaves_below` is 0 unless it's the owner's own.
pub data Expiring { id: Id, leaves_below: Size }

// Several keys of a warning's subject may expire together. This returns each that cuts one of
// `leaves` short, or that's the owner's and has a leaf below it.
pub fn named_certificates(
  certificates: Certificates,
  warning: Warning,
  leaves: [Id],
  thresholds: [Days],
  now: Moment,
) -> List<Expiring> {
  var counts = Map<Id, Size>()
  for id in own_expiring(certificates, warning) {
    count = chains.leaves_below(certificates, id).size
    if count > 0 { counts[id] = count }
  }

  // If there's only one, that saves following each chain again.
  limits = few_expiring(certificates, warning, most: 1) else leaves.map(leaf => {
    chain = chain_of_row(certificates, leaf)
    at = watched(chain, warning.owner, thresholds, now) else panic("an affected leaf has a warning")
    copy chain.links[at].id
  })

  for id in limits { _ = counts.get_or_insert(id, 0) }

  counts.map((id, leaves_below) => Expiring { id, leaves_below }).sorted_by(each => each.id)
}
