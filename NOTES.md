# Notes

## Open questions
None.

## Rules that must always hold
1. My sequence of patterns is never altered: every place in the cloth gets a strip with the
   patterns that I drew for that place, in that order.
2. No weaver is asked for a length outside the range that I allow, or for one that takes the strip
   further out of line.
3. A seam is approved just if, with the strips laid as the plan says, every boundary along it
   matches within my tolerance.
4. The plan uses each strip exactly once.
5. A strip is credited to the weaver who wove it, even once I've set it aside or brought another
   back in its place. Nobody else can take it or report on it, only they or I can free it, and
   nobody claims a strip without knowing its patterns. Once I've dismissed someone, they can't
   change even their own strips.
6. A measurement that the service has acknowledged is lost only if its own weaver corrects it or
   takes it back, and never while its plan is issued.
7. A plan that I issue is for the strips as they're measured, all of them woven. Neither it nor its
   stagger changes under the sewer's hands unless I withdraw it.
8. Nobody sees the workshop's orders unless I've let them in.
9. Once a password is changed or set, neither the old password nor any earlier token gets anyone in,
   even after a crash.
10. Only its owner, or a master who outranks them, changes a password. No request makes anyone a
    master, or leaves the workshop without one.
11. A new password changes nobody's role, patterns, strips or credit.
12. No strip is shifted beyond the stagger that a master set, and no step exceeds my tolerance.
13. Allowing a stagger never gives more doubtful seams than allowing none.
14. A piece comes back as the same strip, with just the weaver and the measurements that it had when
    I set it aside.
15. Only a master brings a piece back.
16. A piece keeps its own number, which no other piece of that strip has, and a plan names the piece
    that it judged.
17. Once a piece has been brought back, its measurements change only by a request that names it.
18. Only a master closes or reopens an order, and nobody claims a strip of a closed one.

## Other rules
- Pattern names that differ only in case, in outer spaces or in how an accent was typed are one
  pattern. They're shown as typed. A name has up to 120 bytes, and an order's title up to 400.
- A weaver may hold any number of strips at once.
- A seam is judged with its strips as shifted, and both of their ends count as boundaries.
- A strip is never turned end for end, even if its patterns read the same both ways.
- Fewer doubtful seams come first, even at the price of larger offsets. After that, the order with
  the smallest total of steps wins, and then the one with the smallest total of the seams' worst
  offsets. If nothing is better, no strip moves.
- A plan's shifts are exactly the best for its order of strips, by those same three. A tie goes to
  the smaller shift at the leftmost place that differs.
- A stagger that saves no doubtful seam leaves the places and seams as they are with none.
- The same measurements and stagger always give the same plan. The largest order gets its draft, and
  is issued, within two seconds each.
- A stagger stays as it was set when a plan is withdrawn or a strip is set aside. While a plan is
  issued, even setting the same stagger is refused.
- If a strip or the stagger changes just as a plan is being issued, issuing gets 409 `changed`.
- A weaver keeps a strip that they've claimed, even if the master later takes its patterns off
  their list.
- A piece comes back even if its weaver has been dismissed, or no longer has its patterns. If it's
  unfinished, they carry on with it, though someone who was dismissed has to be let in again first.
- A piece that's released is gone, even if it had been brought back, so a later claim may start one
  with the same number. Releasing needs no `piece`.
- Asking to bring back an unknown piece gets 404, even while the plan is issued.
- A `piece` of 2^63 or more gets 400, and so does one that's empty or given twice.
- A claim on a closed order gets 409 `closed` even if the strip is taken, the plan is issued or the
  caller doesn't know its patterns. Bringing a piece back isn't a claim, even if it's unfinished.
- Dismissing someone clears their patterns.
- Starting the server with a new `MASTER_NAME` adds a master who outranks all of the earlier ones,
  and they stay. A name that has been used before changes nobody's role, rank or password.
- Masters who were saved before there were ranks are each other's equals.
- A master dismisses, or sets the password of, only someone whom they outrank, so never themselves.
  In all else masters are alike.
- A dismissed master is a newcomer, and can be let in again only as a worker. Their orders and
  issued plans stay.
- A new password has to be one that joining would accept, so it can't be its owner's name.

Settled by the owner:
- Targets steer a strip to the design's boundaries, and not towards its neighbours.
- A measurement outside the master's range is recorded as it is.
- Only a master says who knows a pattern.
- A better order of strips is enough. It needn't be the best.
- Anyone may join. Accounts are never removed, and have no cap.
- A strip has one weaver, and only that weaver reports on it or corrects it.
- A strip with no measurements goes on record when it's set aside.
- A master who sets someone's password could sign in as them until they change it.
- A new password may be the same as the old one. It then still works, though earlier tokens end.
- A piece that's brought back has whatever was at that strip set aside, even a claim with no
  measurements.
- No piece comes back while the plan is issued.
