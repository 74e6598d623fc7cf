# Notes

No question about the spec is open.

## Rules that must always hold

A *renewal* is a registration that gives a stored certificate a new issuer or a new expiry. One that
changes only its owner, its kind, its mark or its `issuer_key_id` isn't a renewal.

1. No reply or mail says that my leaf lasts longer than it does, or than any certificate in its chain.
2. A chain with a missing issuer or a loop is reported as broken, and has no effective expiry.
3. When my leaf's chain nears expiry, I get a mail that names the certificate and my affected leaves.
   One that I registered as a leaf brings that mail and stays in the CSV, whatever anyone registers
   below it.
4. My marked leaf's own expiry only counts at a threshold of 0. However often it's renewed, its chain
   never mails me about that leaf before it has expired.
5. While a leaf hangs below my certificate, I'm warned as it nears expiry, about it or one in that
   chain that expires no later.
6. No chain brings me two notices for one threshold, however much of it I own, and however long mail
   waits. A chain is a new one once it gains its missing issuer, moves to another key, or has a
   certificate renewed, removed or given a new owner. A change of kind or mark doesn't make a new
   chain, and never holds back a notice about an issuer that's new or renewed since.
7. If I name my issuer's key, I never hang from another. Adding a key that expires after the subject's
   others changes no unbroken chain.
8. Only my team or the admin can change or remove my certificate, and that includes its kind and its
   mark. A stranger can't see it.
9. A request with a misspelled name changes no certificate.

## Other rules

### Teams

- Nobody can sign up. Every deploy token can read every certificate and notice.
- Deploy tokens are trusted, have no quotas, and are revoked if they misbehave. One can take all 50,000
  places, have any address mailed, or mail every owner below an expiring issuer again by changing its
  expiry.
- All of a subject's certificates belong to the team that registered the first, or else to the admin.
  Another team gets 403, unless it sends just what's already there. The admin may add or change any,
  and it stays that team's. To hand a subject over, remove them all and have the other team register
  them.

### Registering

- A certificate is known by its subject and its `key_id`, or lack of one. Registering that pair again
  replaces it, and all that it issued now hang from the new one.
- Subjects and issuers are compared exactly. They're 1 to 512 bytes, with no control characters and no
  spaces at their ends. An owner's address is ASCII, and is kept in lower case. One at an IPv6
  literal gets 400.
- A `key_id` or an `issuer_key_id` is 1 to 128 hex digits. Case and colons are ignored, and it's shown
  in lower case without colons. Anything else gets 400, as does an empty `key_id` in a query.
- A `kind` that isn't "leaf" or "issuer" gets 400. So does a "leaf" with a `key_id`, and an `auto_renew`
  that isn't true or false.
- Null means that a field is left out. A registration that leaves out `kind` or `auto_renew` keeps the
  stored value, and only a removal forgets it. A new certificate starts unmarked. Leaving out
  `issuer_key_id` keeps the stored one too, except in a renewal.
- A registration gets 409 if it would make more than 50,000 certificates. So does any change that would
  make a chain of more than 100, even a removal.

### Chains

- A certificate with an `issuer_key_id` has a missing issuer if just that key isn't registered. For one
  without, a tie between its issuer's keys goes to the one that's listed first. A root names its own
  subject, and its own key or none.
- A certificate of kind "issuer" is never a leaf. One that has no kind is a leaf unless another
  registered certificate names its subject as issuer, with any key.
- What hangs from a leaf is cut short by it, as by any issuer.
- If certificates in a chain expire together, the one nearest the root is named.
- Lists of certificates go by subject and then key, with no key first. Notices about the latest expiry
  come first.
- `/below` includes the leaves of broken chains, and leaves out the certificate that's asked about.

### Who is warned

- Only a leaf's chain brings mail, so an issuer with no leaf below it brings none. A broken chain gets
  notices about the part of it that's registered, and the mail says that it's broken.
- Only what a sweep finds is mailed, so a change that's undone before the next one brings no notice.
- If several certificates in a chain cross a threshold, a leaf's owner is warned about the one that
  expires first, and that mail gives the dates of those above it. Once it's renewed, the next one is
  warned about.
- Every other owner in a leaf's chain is warned about the first to expire of their own certificates
  there. A mail about the owner's own certificate gives the number of leaves below it, if any.
- If several thresholds have passed, as for a late registration or after downtime, only the narrowest
  is mailed. That goes for a certificate that has already expired too.
- An owner gets one notice for each subject, expiry and threshold, whatever the keys, however the chains
  change, and whether they own leaves, the issuer or both. So a new chain tells them again just when it
  warns about a subject or an expiry that they haven't had that threshold's notice about. Undoing a
  change repeats nothing. A new address is a new owner, who is told afresh.
- So a leaf that joins its owner's others after their mail has gone is first named at the next
  threshold, and after the last one it never is.
- A mail lists the leaves that expire before the certificate that it names apart, after the others. A
  heading that has no leaves is left out.
- If several keys of a subject expire together, an owner's one mail names each key that cuts a leaf of
  theirs short, and each of their own that has a leaf below it.
- The arrival of a missing issuer can bring a second notice for a threshold. That's about a certificate
  that's new to the chain, and expires no later, unless the leaf's mark has changed. Registering a
  chain from its root down avoids it.

### Marks, and holding back

- A marked leaf's owner is warned about the first to expire of the certificates above it. If 0 is a
  threshold, a marked leaf that has expired is treated like any other. `auto_renew` has no effect on a
  certificate that isn't a leaf.
- Marking or unmarking a leaf, with no renewal, *holds back* its owner's second notice for a threshold
  above 0. Once they've had one about the leaf, none follows about an issuer that outlasts it, and the
  other way round. A mail that another of their leaves brings still goes. If it's about an issuer, it
  lists this leaf only while that's marked.
- A notice is held back only until the leaf is renewed, and only while the first of its issuers to
  expire has the subject and expiry that it had just before the mark last changed, whatever its key. If
  the leaf had no registered issuer then, nothing is held back.
- A leaf whose notice is held back doesn't keep a waiting mail alive. It still does if the other notice
  was refused, or is one about an issuer that other leaves brought after this one was unmarked.
- A limit: even a notice that never named the leaf holds back a new one. If it was refused, the owner
  hears nothing until the admin calls `/notices/retry`. If it's about an issuer and is still waiting
  when the leaf is unmarked, it may go without that leaf.
- A limit: if an older release saved a change of mark without the leaf's issuer, it counts as made when
  that data is upgraded. An owner who wasn't told of an issuer that was added or renewed before then is
  told once it or the leaf is next renewed.

### Sending

- While the relay is down, mail waits without limit. A relay that takes more than 20 seconds over a step
  before the mail's text counts as down.
- A mail that has waited names the leaves that are affected when it's sent, and is dropped if no leaf
  keeps it alive, as after a renewal. Its notice goes with it, and a later sweep issues another if one
  is owed.
- A refused mail can be retried for 30 days, and is listed as waiting during that try.
- The notice of a mail that the relay may have taken is kept for good.
