# Reviews

## 2027-01-07, at c60b4c9

I ran the built server against a small relay with STARTTLS, and a sweep each second. I tried marks
with renewals, new issuers, keys and a threshold of 0; loops and the limit of 100; dates from year 0
to 9999; odd subjects, addresses and JSON; paging; strangers, other teams and two teams at once; a
relay that's slow, or defers or refuses some addresses among good ones; and five kills during 601
mails, which sent none twice. I also ran slow/largest.py, which passed, and 49,000 leaves below 365
keys of one intermediate.

Below, the thresholds are the default unless it says otherwise, `root` has 3,000 days left, `int` is
Pat's issuer below it, and the leaves are Ann's, with kind `leaf`. A sweep passes after each step.

### Bugs

**1. A mail says that a marked leaf lasts longer than it does, even one that has already expired.**

- Input: register `int` with 20 days. Before the next sweep, register two leaves below it with
  `auto_renew` true: `a` with 1 day, and `d`, which expired an hour ago.
- Right answer: Ann is warned about `int`, and isn't told that either leaf is good until then. Rule 1
  in NOTES.md is "My leaf is never said to last longer than any certificate in its chain", and SPEC.md
  says the same of an effective expiry. The reply to `a`'s registration rightly gives 2027-01-08.
- What it did: Ann's mail gives neither leaf's own date, and says this. By default it's the only mail
  that she gets about `d`, whose renewal has failed.

      This certificate expires at 2027-01-27T17:36:54Z:

        int

      That's when these leaves of yours stop being valid, unless it's renewed:

        a
        d

**2. Once a leaf has been marked without a renewal, its owner isn't told of a new or renewed issuer
that's about to expire.**

- Input: register `a` with 1 day, naming `int`, which isn't registered yet. Ann gets a 7-day mail about
  `a`. Send `a` again with the same expiry and `auto_renew` true. Register `int` with 5 days, and then
  renew it to 6 days.
- Right answer: Ann gets a 7-day mail about `int` each time, as she does if `a` is marked from the
  start. By rule 4 in NOTES.md, a chain that gains its missing issuer, moves to another key or has a
  certificate renewed is a new chain. NOTES.md says that she's then told of a subject and expiry that
  she hasn't had that threshold's notice about. Its exception is for a repeat that a change of mark
  brings, and here the issuer brings it.
- What it did: only Pat was mailed, both times, and a restart changed nothing. Ann was first told of
  `int` once `a` itself was renewed.
- She also got nothing when, after the marking, `int` went from 300 days to 5, or `a` moved by its
  `issuer_key_id` from a key with 300 days to one with 5.

### For the owner to decide

Each of these could hurt a user, and I saw each happen. All but the first two are in README.md or
NOTES.md already.

1. **A misspelled `key_id` removes another certificate.** With `int` registered both with no key and
   with key `aa`, `DELETE /certificates?subject=int&keyid=aa` got 204, and removed the one with no key.
   An empty `key_id` gets 400, as does an unknown field in a registration.
2. **A refused mail counts as the owner's notice when a mark changes.** `int` has 6 days and `a` has 1.
   The relay refuses Ann's mail about `a`, and then recovers. `a` is marked with no renewal. Ann got no
   mail at all until the admin called `/notices/retry`.
3. **Unmarking a leaf can leave it to expire with no mail that names it.** Ann has had her 7-day mail
   about `int`, for another leaf. She registers a marked `a` with 1 day below it, and then unmarks it.
   No mail came until `int` was renewed. This is the open question in NOTES.md.
4. **By default, nobody is told that a marked leaf has expired,** since 0 isn't a threshold.
5. **With 0 as a threshold, a marked leaf that has expired hides its issuer.** Ann got the 0-day mail
   about the leaf, and no 30-day mail about `int`, which had 20 days.
6. **Any team can bring back the mail about a marked leaf.** Web registered a leaf below Ann's marked
   `a`, and she was mailed about `a` then and at its next renewal.
7. **Any team can silence a leaf that has no kind.** Web registered an `issuer` below one that had 3
   days left, and nobody was mailed.
8. **A leaf that's added after its issuer's last mail is never named.** Ann added one below an `int`
   with 5 days, after her 7-day mail, and got no other.
9. **Removing an old key can make a leaf look safe.** A leaf with 80 days and no `issuer_key_id` hung
   from a key with 20. Once that was removed, the CSV gave it 80 days and an unbroken chain.
10. **A crash can lose mail.** After the five kills, 24 notices were `unconfirmed`, and one of those
    mails had never arrived. Only the admin's watching `/notices` would catch it.

README.md says that the largest export can get 504 on a slow machine. It didn't in this run.

## 2027-01-07, a second review, at abd9989

The code is as it was above, so those two bugs stand. I ran the built server against a STARTTLS relay
again, and looked elsewhere. These gave nothing wrong: SIGTERM at four steps of a mail; each data file
cut short or missing, a limit on file size, and two servers on one folder; thresholds crossed as the
server ran; a relay that refuses the login or the sender, or hangs up at each step; retrying 49,000
refused mails; dates with offsets, fractions and leap seconds; form bodies, repeated fields and
idempotency keys; and 452 random subjects through the mail and `/chain`. I didn't move the clock, so
the 30 days for which a refused mail can be retried are untried.

The setup is as above.

### Bugs

**1. A held-up mail gives a marked leaf's owner a second notice for the same chain and threshold.**

- Input: register `int` with 6 days, and `a` below it with 1 day. Ann gets a 7-day mail about `a`. Send
  `a` again with the same expiry and `auto_renew` true, which rightly brings no mail. Have the relay
  defer mail with 451. Register `b` below `int` with 80 days, and then again below `root`. Let the relay
  recover, and call `/notices/retry`.
- Right answer: no more mail. Only `b` called for one about `int`, and it has moved. NOTES.md says that
  a held-up mail "is dropped if no leaf's chain calls for it any more", and that once an owner has had
  a notice about a leaf that's then marked, "none follows about an issuer that outlasts it". Nothing in
  `a`'s chain was renewed, so SPEC.md's one notice for each chain and threshold rules it out too.
- What it did: Ann got a second 7-day mail, about `int`, which lists only `a`. Without `b`, she got none.

**2. Mail takes minutes, and not seconds, when one subject has thousands of keys.** That takes a large
fleet, such as one whose clusters each have an intermediate of the same name.

- Input: with `CHECK_EVERY=24h`, register 4,000 keys of `int`, with expiries spread evenly from 10 to 25
  days. Register 45,000 leaves of Ann's with 300 days, spread evenly over those keys by
  `issuer_key_id`. Restart with `CHECK_EVERY=1m`.
- Right answer: the 8,000 mails go about as fast as when each intermediate has a subject of its own,
  since they're the same mails. That took 8 seconds of CPU time, and the last had come 34 seconds after
  the restart.
- What it did: it took 451 seconds of CPU time, and the last came after 476. `/chain` stayed fast.
- With 365 keys, 49,000 leaves and 20 owners, it was 59 seconds against 11.

### For the owner to decide

I saw each of these happen, and none is in the list above. The first five follow from README.md or
NOTES.md.

1. **A leaf that's sent with its `key_id` and no `kind` is never warned about.** One with 3 days got 201
   and became an issuer, and nobody was mailed.
2. **Two live leaves with one subject hide each other,** as for staging and production. Bob's `api` with
   300 days replaced Ann's with 20, from the same team, and the CSV had only Bob's.
3. **A guessed issuer can be the safer one.** `int` had a key with 300 days below `root`, and one with
   400 below a root that had 5. A leaf with no `issuer_key_id` was given its own 80 days, and no mail.
4. **A forgotten leaf hides its issuer from an owner of both.** The only leaf below Pat's `int`, which
   had 5 days, was Pat's and had expired 100 days before. Pat was mailed only about the leaf.
5. **Changing `ADMIN_PASSWORD` or `ADMIN_NAME` shuts nobody out.** The old name, password and session
   still worked. `POST /password` does end the other sessions, but no route removes an admin.
6. **Trying real data with `SMTP=log` uses up its notices.** They're listed as `sent`, and after a
   restart with a real relay, neither a sweep nor `/notices/retry` mailed them.
7. **Changing `WARN_DAYS` can mail old news again.** Going from `30,7` to `30,14` sent a 14-day mail
   after the 7-day one, even about a leaf that had expired 400 days before.
8. **One slow domain holds up everyone's mail.** The relay took 25 seconds over each of 100 addresses,
   and answered at once for Ann. Her mail waited 379 seconds. With 12 such addresses, it took one.
9. **Some mail that the relay rejects is never listed as `refused`.** After `554 5.7.1` for a recipient,
   or `553` for the sender, the notices stayed `waiting`.
10. **A mail can go just after it stops being true.** While the relay took 8 seconds to greet, one leaf
    was marked and another renewed to 300 days. Both mails still went, with the old dates.
11. **The CSV can put a `'` inside a subject,** and not just at its start, as NOTES.md has it.
    `CN=api,-prod` came out as `CN=api,'-prod`, so a script that matches subjects would miss it.
