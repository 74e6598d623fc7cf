# Notes

## Open questions

1. **What if two certificates in one chain cross the same threshold?** The spec wants mail when
   *any* certificate crosses one, but *at most one* notice per chain for each threshold. The limit
   wins: a leaf's owner is warned about the certificate in its chain that expires first, and that
   mail gives the dates of those above it. Once it's renewed, the next one gets its own notices.
2. **Is "once per chain" once per leaf, or once for all the leaves that share the certificate?** It's
   taken the stricter way: one mail to an owner names all of their leaves. So a leaf that they
   register after that mail is first named at the next threshold, if there is one.
3. **Does a broken chain get notices?** Yes, about the part of it that's registered, since a
   forgotten root shouldn't silence a warning. The mail says that the chain is broken.
4. **Which is worse, a lost mail or a second copy?** SMTP can't rule out both, and the spec says
   "at most one". So a mail that the relay may have taken is never sent again.
5. **Can two certificates have the same subject?** No. The spec gives nothing else to link by, so
   registering a subject again is a renewal, and all that it issued now hang from the new one.
6. **What's a leaf?** A certificate that no other registered certificate names as its issuer. So an
   intermediate is a leaf until something is registered below it, and after that its own owner gets
   no mail about it. The same happens to a real leaf that's wrongly named as an issuer.

## Rules that must always hold

1. My leaf is never said to last longer than any certificate in its chain.
2. A chain with a missing issuer or a loop is reported as broken, and has no effective expiry.
3. When my leaf's chain nears expiry, I get a mail that names the certificate and my affected leaves.
4. I never get two notices for the same chain and threshold.
5. Another team's deploy script can't change or remove my certificate, and a stranger can't see it.
