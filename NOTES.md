# Notes

## Open questions

1. **What if two certificates in one chain cross the same threshold?** The spec wants mail when
   *any* certificate crosses one, but *at most one* notice per chain for each threshold. The limit
   wins: a leaf's owner is warned about the certificate in its chain that expires first, and that
   mail gives the dates of those above it. Once it's renewed, the next one is warned about.
2. **Is "once per chain" once per leaf, or once for all the leaves that share the certificate?** It's
   taken the stricter way: one mail to an owner names all of their leaves that the certificate cuts
   short. So a leaf that joins them after that mail has gone, by being registered or by a change
   to its chain, is first named at the next threshold, and after the last one it never is. The
   alternative is another mail to that owner about the same certificate and threshold.
3. **Does a broken chain get notices?** Yes, about the part of it that's registered, since a
   forgotten root shouldn't silence a warning. The mail says that the chain is broken.
4. **Which is worse, a lost mail or a second copy?** SMTP can't rule out both, and the spec says
   "at most one". So a mail that the relay may have taken is never sent again.
5. **Can two certificates have the same subject?** No. The spec gives nothing else to link by, so
   registering a subject again is a renewal, and all that it issued now hang from the new one.
6. **What's a leaf?** A certificate that no other registered certificate names as its issuer. So an
   intermediate is a leaf until something is registered below it, and after that its own owner gets
   no mail about it. The same happens to a real leaf that's wrongly named as an issuer, so **any
   team can stop another's mail, and drop its leaf from the CSV**, despite rule 3. The four fields
   that are registered can't tell that from the first use of a shared intermediate. The alternatives
   are a fifth field that says which a certificate is, or mailing the owners of issuers too.
7. **Is a chain still the same chain once a certificate is added, renewed or removed?** No. So the
   owner of a leaf with 25 days left gets a 30-day notice, and a second if its issuer is then
   registered with 20 days left. Without that, the only date they'd have is five days too late.
   Registering a chain from its root down avoids it. "Other rules" says just when it happens. If
   "at most one" should win here too, the alternative is to send nothing about a broken chain, or to
   let its notice stand for the whole chain. Either can leave an owner unwarned.
8. **How far are deploy scripts trusted?** They have no quotas. One key can take all 50,000 places,
   or have any address mailed. Each change to the expiry of an expiring issuer mails every owner
   below it again, and those notices are kept for good. The alternative is a limit for each team.

## Rules that must always hold

1. My leaf is never said to last longer than any certificate in its chain.
2. A chain with a missing issuer or a loop is reported as broken, and has no effective expiry.
3. When my leaf's chain nears expiry, I get a mail that names the certificate and my affected leaves.
4. I never get two notices for the same chain and threshold. Question 7 says what's the same chain.
5. Another team's deploy script can't change or remove my certificate, and a stranger can't see it.

## Other rules

- Nobody can sign up. The admin makes the keys, and every key can read every certificate and notice.
- A certificate belongs to the team whose key first registered it, or else to the admin. Another team
  gets 403, unless it sends just what's already there. The admin may change any, and it keeps its
  team. To hand one over, remove it and have the other team register it.
- Subjects and issuers are compared exactly. They're 1 to 512 bytes, with no control characters and no
  spaces at their ends. An owner's address is ASCII, and is kept in lower case. One at an IPv6
  literal gets 400.
- A registration gets 409 if it would make more than 50,000 certificates, or a chain of more than 100.
- An owner gets one notice for each certificate, expiry and threshold, however the chains change. So
  after a certificate is added, renewed or removed, they're told again just when the one that now
  expires first, or its expiry, is one they haven't had that threshold's notice about. Undoing a
  change repeats nothing. A new address is a new owner, who is told afresh.
- If nothing in a leaf's chain is renewed or removed, only the arrival of its missing issuer can bring
  a second notice for a threshold. That's about a certificate that's new to the chain, and expires no
  later.
- If certificates in a chain expire together, the one nearest the root is named.
- Only what a sweep finds is mailed, so a change that's undone before the next one brings no notice.
- If several thresholds have passed, as for a late registration or after downtime, only the narrowest
  is mailed. That goes for a certificate that has already expired too.
- A mail that's held up names the leaves that are affected when it's sent, and is dropped if none are.
- While the relay is down, mail waits without limit. A refused mail can be retried for 30 days.
- A relay that takes more than 20 seconds over a step before the mail's text counts as down.
- A notice that may have been sent is kept for good.
- In the CSV, a cell that a spreadsheet would run as a formula begins with a `'`.
