# Notes

## Open questions
- **What should a drifting strip line up with?** We steer it back to the design's boundaries, and
  not towards its neighbours, because those aren't known until the strips are put in order.
- **May a measured length be outside the master's range?** We take the range to limit the targets.
  A measurement is a fact about the cloth, so it's recorded as it is, and the seams show the result.
- **Who says which patterns a weaver knows?** We let only the master say.
- **Is a better order enough, or must it be the best?** We take "reduce mismatch" to mean better.
  The widest cloths can get doubtful seams that another order would avoid. A longer search would
  find fewer, but each draft would take longer.
- **What if a password is lost or stolen?** Nobody can change one. A weaver can be dismissed and
  join under a new name, but can't then finish their old strips. A master can't be dismissed at all,
  even by a second master. The alternative is a way to change passwords and to replace a master.
- **May anyone join?** We let them, and they see nothing until they're let in. But a stranger can
  take a weaver's name, or one that looks just like it, so the master should ask a weaver for their
  id. Accounts are never removed, and have no cap. The alternative is to join by invitation.
- **May a second weaver finish a strip, or the master correct it?** We let neither, so that a strip
  has one weaver. If its weaver has left, it has to be set aside and woven afresh.
- **Should a strip with no measurements go on record when it's set aside?** We record it, with no
  blocks, since its first block may be on the loom. The alternative is to treat that as a release.

## Rules that must always hold
1. My sequence of patterns is never altered: every place in the cloth gets a strip with the
   patterns that I drew for that place, in that order.
2. No weaver is asked for a length outside the range that I allow, or for one that takes the strip
   further out of line.
3. A seam is approved only if every block boundary along it matches within my tolerance.
4. The plan uses each strip exactly once.
5. A strip is credited to the weaver who wove it, even once I've set it aside. Nobody else can take
   it or report on it, only they or I can free it, and nobody claims a strip without knowing its
   patterns. Once I've dismissed someone, they can't change even their own strips.
6. A measurement that the service has acknowledged isn't lost.
7. A plan that I issue is for the strips as they're measured, all of them woven. It doesn't change
   under the sewer's hands unless I withdraw it.
8. Nobody sees the workshop's orders unless I've let them in.

## Other rules
- Pattern names that differ only in case, in outer spaces or in how an accent was typed are one
  pattern. They're shown as typed. A name has up to 120 bytes, and an order's title up to 400.
- A weaver may hold any number of strips at once.
- A seam is judged with both strips' starting ends level, and their far ends count as a boundary.
- A strip is never turned end for end, even if its patterns read the same both ways.
- Fewer doubtful seams come first, even at the price of larger offsets. After that, the order with
  the smallest total of the seams' worst offsets wins. If nothing is better, no strip moves.
- A weaver keeps a strip that they've claimed, even if the master later takes its patterns off
  their list.
- Dismissing someone clears their patterns.
- Starting the server with a new `MASTER_NAME` adds another master, and the first one stays.
