# Notes

## Open questions

- Older data says that a leaf's mark changed, but not what its issuers were then. So that no mail is
  repeated, the change counts as made at the first start of this release. An owner who wasn't told of an
  issuer that was added or renewed before that is told once it or the leaf is next renewed. Should they
  be told at once, though some others would then get a second notice?
- Should a notice that never named a leaf hold back a new one when the leaf's mark changes? It does, as
  before. If its mail was refused, the owner hears nothing until the admin calls `/notices/retry`. If
  it's about an issuer and is still waiting when the leaf is unmarked, it may go for other leaves, and
  leave this one out.

## Rules that must always hold

1. No reply or mail says that my leaf lasts longer than it does, or than any certificate in its chain.
2. A chain with a missing issuer or a loop is reported as broken, and has no effective expiry.
3. When my leaf's chain nears expiry, I get a mail that names the certificate and my affected leaves.
   A marked leaf's own expiry only counts at a threshold of 0.
4. I never get two notices for the same chain and threshold. A chain that gains its missing issuer,
   moves to another key, or has a certificate renewed or removed, is a new chain. A change of mark
   alone doesn't make one.
5. Another team's deploy script can't change or remove my certificate, and a stranger can't see it.
6. Only my team or the admin can change my certificate's kind.
7. A certificate that I registered as a leaf stays in the CSV and brings me its mail, whatever anyone
   registers below it.
8. The reply to my registration never gives an effective expiry later than any certificate in its
   chain, and gives none for a broken chain.
9. If I name my issuer's key, I never hang from another. Adding a key that expires after the subject's
   others changes no unbroken chain.
10. While a leaf hangs below my certificate, I'm warned as it nears expiry, about it or one in that
    chain that expires no later.
11. No chain brings me two notices for one threshold, however much of it I own.
12. However often my marked leaf is renewed, its chain never mails me about that leaf before it has
    expired.
13. Only my team or the admin can mark or unmark my certificate.
14. Where nothing has ever been marked, marks make no difference to any mail.
15. Marking or unmarking my leaf never brings me a second notice for an unchanged chain, however long
    mail is held up, and never holds back one about an issuer that's new or renewed since.
16. A request with a misspelled name changes no certificate.

## Other rules

- Nobody can sign up. The admin makes the keys, and every key can read every certificate and notice.
- Keys are trusted, have no quotas, and are revoked if they misbehave. One can take all 50,000 places,
  have any address mailed, or mail every owner below an expiring issuer again by changing its expiry.
- A certificate is known by its subject and its `key_id`, or lack of one. Registering that pair again is
  a renewal, and all that it issued now hang from the new one. Lists go by subject and then key, with
  no key first.
- A `key_id` or an `issuer_key_id` is 1 to 128 hex digits. Case and colons are ignored, and it's shown
  in lower case without colons. Null means left out. Anything else gets 400, as does an empty or
  malformed `key_id` in a query. A query with no `key_id` means the certificate that has none.
- A certificate with an `issuer_key_id` hangs from just that key of its issuer, and has a missing issuer
  if that isn't registered. One without hangs from whichever of that subject expires first, or on a
  tie is listed first. A root names its own subject, and its own key or none.
- A registration that leaves `issuer_key_id` out keeps the stored one if the issuer and the expiry are
  unchanged, and otherwise clears it.
- All of a subject's certificates belong to the team whose key registered the first, or else to the
  admin. Another team gets 403, unless it sends just what's already there. The admin may add or change
  any, and it stays that team's. To hand a subject over, remove them all and have the other team
  register them.
- A certificate of kind "leaf" is always a leaf, and one of kind "issuer" never is. One that has no kind
  is a leaf unless another registered certificate names its subject as issuer, with any key. Only a
  leaf's chain brings mail, so an issuer with no leaf below it brings none.
- A certificate with a `key_id` has kind "issuer", and gets 400 if it's sent as a "leaf".
- Kind doesn't affect how chains link, so what hangs from a leaf is still cut short by it. A change of
  kind never repeats a notice that was sent.
- A registration that leaves `kind` out, or sends null, keeps the stored kind. Any value but "leaf" or
  "issuer" gets 400. Only removing a certificate forgets its kind.
- A leaf whose `auto_renew` is true is *marked*. A new certificate's is false unless it says otherwise.
  A registration that leaves it out, or sends null, keeps the stored value, even in a renewal. Any value
  but true or false gets 400. Only removing a certificate forgets it.
- A marked leaf's owner is warned about the first to expire of the certificates above it, and that mail
  lists the leaf. If 0 is a threshold, a marked leaf that has expired is treated like any other.
- A mail lists the leaves that expire before the certificate that it names apart, after the others, each
  with its own expiry. A heading that has no leaves is left out.
- `auto_renew` has no effect on a certificate that isn't a leaf, or on the chain of one below it. So while
  another leaf hangs from a marked leaf, that chain still warns both owners about the marked one.
- Marking or unmarking a leaf, with no renewal, brings its owner no second notice for a threshold. Once
  they've had one about the leaf, none follows about an issuer that outlasts it, and the other way round.
  A mail that another of their leaves brings still goes. If it's about an issuer, it lists this leaf
  only while that's marked.
- That *holds back* a notice only while the first of the leaf's issuers to expire has the subject and
  expiry that it had just before the mark last changed, whatever its key. If the leaf had no registered
  issuer then, nothing is held back.
- Subjects and issuers are compared exactly. They're 1 to 512 bytes, with no control characters and no
  spaces at their ends. An owner's address is ASCII, and is kept in lower case. One at an IPv6
  literal gets 400.
- A registration gets 409 if it would make more than 50,000 certificates. So does any change that would
  make a chain of more than 100, even a removal.
- If several certificates in a chain cross a threshold, a leaf's owner is warned about the one that
  expires first, and that mail gives the dates of those above it. Once it's renewed, the next one is
  warned about.
- Every other owner in a leaf's chain is warned too, about the first to expire of their own certificates
  there. A mail about the owner's own certificate gives the number of leaves below it, if any.
- One mail to an owner names all of their leaves that the certificate cuts short. A leaf that joins
  them after that mail has gone is first named at the next threshold, and after the last one it never
  is. The reply to its registration shows where it stands.
- A broken chain gets notices about the part of it that's registered. The mail says that it's broken.
- An owner gets one notice for each subject, expiry and threshold, whatever the keys, however the chains
  change, and whether they own leaves, the issuer or both. So after a certificate is added, renewed or
  removed, they're told again just when the subject or the expiry that they're now warned about is one
  they haven't had that threshold's notice about. Undoing a change repeats nothing. A new address is a
  new owner, who is told afresh.
- If several keys of a subject expire together, an owner's one mail names each key that cuts a leaf of
  theirs short, and each of their own that has a leaf below it.
- If nothing in a leaf's chain is renewed, removed or moved to another key, only the arrival of its
  missing issuer can bring a second notice for a threshold. That's about a certificate that's new to
  the chain, and expires no later, unless the leaf's mark has changed. Registering a chain from its root
  down avoids it.
- If certificates in a chain expire together, the one nearest the root is named.
- Only what a sweep finds is mailed, so a change that's undone before the next one brings no notice.
- If several thresholds have passed, as for a late registration or after downtime, only the narrowest
  is mailed. That goes for a certificate that has already expired too.
- A mail that's held up names the leaves that are affected when it's sent, and is dropped if no leaf's
  chain calls for it any more. Its notice goes with it, and a later sweep issues another if one is owed.
- A leaf whose notice is held back doesn't keep a waiting mail alive. It still does if the other notice
  was refused, or is one about an issuer that other leaves brought after this one was unmarked.
- While the relay is down, mail waits without limit. A refused mail can be retried for 30 days, and is
  listed as waiting during that try.
- A relay that takes more than 20 seconds over a step before the mail's text counts as down.
- A mail that the relay may have taken is never sent again, even though it may be lost. Its notice is
  kept for good.
- `/below` gives every leaf whose chain goes through a certificate, broken or not, except that
  certificate itself.
- In the CSV, a cell that a spreadsheet would run as a formula begins with a `'`.
