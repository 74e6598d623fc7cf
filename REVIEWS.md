# Reviews

## 2027-01-07, at c60b4c9

I ran the built server against a small relay with STARTTLS, and a sweep each second. I tried marks
with renewals, new issuers, keys and a threshold of 0; loops and the limit of 100; dates from year 0
to 9999; odd subjects, addresses and JSON; paging; strangers, other teams and two teams at once; a
relay that's slow, or defers or refuses some addresses among good ones; and five kills during 601
mails, which sent none twice. I also ran slow/largest.py, which passed, and 49,000 leaves below 365
keys of one intermediate.

Below, the thresholds are the default unless it says otherwise, `root` has 3,000 days left, `int` is
Pat's issuer below it, and the leaves are Ann's, with kind `leaf`. A sweep passes after each step.

### Bugs

**1. A mail says that a marked leaf lasts longer than it does, even one that has already expired.**

- Input: register `int` with 20 days. Before the next sweep, register two leaves below it with
  `auto_renew` true: `a` with 1 day, and `d`, which expired an hour ago.
- Right answer: Ann is warned about `int`, and isn't told that either leaf is good until then. Rule 1
  in NOTES.md is "My leaf is never said to last longer than any certificate in its chain", and SPEC.md
  says the same of an effective expiry. The reply to `a`'s registration rightly gives 2027-01-08.
- What it did: Ann's mail gives neither leaf's own date, and says this. By default it's the only mail
  that she gets about `d`, whose renewal has failed.

      This certificate expires at 2027-01-27T17:36:54Z:

        int

      That's when these leaves of yours stop being valid, unless it's renewed:

        a
        d

**2. Once a leaf has been marked without a renewal, its owner isn't told of a new or renewed issuer
that's about to expire.**

- Input: register `a` with 1 day, naming `int`, which isn't registered yet. Ann gets a 7-day mail about
  `a`. Send `a` again with the same expiry and `auto_renew` true. Register `int` with 5 days, and then
  renew it to 6 days.
- Right answer: Ann gets a 7-day mail about `int` each time, as she does if `a` is marked from the
  start. By rule 4 in NOTES.md, a chain that gains its missing issuer, moves to another key or has a
  certificate renewed is a new chain. NOTES.md says that she's then told of a subject and expiry that
  she hasn't had that threshold's notice about. Its exception is for a repeat that a change of mark
  brings, and here the issuer brings it.
- What it did: only Pat was mailed, both times, and a restart changed nothing. Ann was first told of
  `int` once `a` itself was renewed.
- She also got nothing when, after the marking, `int` went from 300 days to 5, or `a` moved by its
  `issuer_key_id` from a key with 300 days to one with 5.

### For the owner to decide

Each of these could hurt a user, and I saw each happen. All but the first two are in README.md or
NOTES.md already.

1. **A misspelled `key_id` removes another certificate.** With `int` registered both with no key and
   with key `aa`, `DELETE /certificates?subject=int&keyid=aa` got 204, and removed the one with no key.
   An empty `key_id` gets 400, as does an unknown field in a registration.
2. **A refused mail counts as the owner's notice when a mark changes.** `int` has 6 days and `a` has 1.
   The relay refuses Ann's mail about `a`, and then recovers. `a` is marked with no renewal. Ann got no
   mail at all until the admin called `/notices/retry`.
3. **Unmarking a leaf can leave it to expire with no mail that names it.** Ann has had her 7-day mail
   about `int`, for another leaf. She registers a marked `a` with 1 day below it, and then unmarks it.
   No mail came until `int` was renewed. This is the open question in NOTES.md.
4. **By default, nobody is told that a marked leaf has expired,** since 0 isn't a threshold.
5. **With 0 as a threshold, a marked leaf that has expired hides its issuer.** Ann got the 0-day mail
   about the leaf, and no 30-day mail about `int`, which had 20 days.
6. **Any team can bring back the mail about a marked leaf.** Web registered a leaf below Ann's marked
   `a`, and she was mailed about `a` then and at its next renewal.
7. **Any team can silence a leaf that has no kind.** Web registered an `issuer` below one that had 3
   days left, and nobody was mailed.
8. **A leaf that's added after its issuer's last mail is never named.** Ann added one below an `int`
   with 5 days, after her 7-day mail, and got no other.
9. **Removing an old key can make a leaf look safe.** A leaf with 80 days and no `issuer_key_id` hung
   from a key with 20. Once that was removed, the CSV gave it 80 days and an unbroken chain.
10. **A crash can lose mail.** After the five kills, 24 notices were `unconfirmed`, and one of those
    mails had never arrived. Only the admin's watching `/notices` would catch it.

README.md says that the largest export can get 504 on a slow machine. It didn't in this run.
