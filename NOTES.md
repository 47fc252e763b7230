# Notes

## Open questions
- **May a new password be the same as the old one?** We let it, since joining would accept it.
  Earlier tokens end, but whoever knows that password can log in again. Refusing it would tell a
  master who sets a password when they've guessed the owner's.

## Rules that must always hold
1. My sequence of patterns is never altered: every place in the cloth gets a strip with the
   patterns that I drew for that place, in that order.
2. No weaver is asked for a length outside the range that I allow, or for one that takes the strip
   further out of line.
3. A seam is approved only if every block boundary along it matches within my tolerance.
4. The plan uses each strip exactly once.
5. A strip is credited to the weaver who wove it, even once I've set it aside. Nobody else can take
   it or report on it, only they or I can free it, and nobody claims a strip without knowing its
   patterns. Once I've dismissed someone, they can't change even their own strips.
6. A measurement that the service has acknowledged isn't lost.
7. A plan that I issue is for the strips as they're measured, all of them woven. It doesn't change
   under the sewer's hands unless I withdraw it.
8. Nobody sees the workshop's orders unless I've let them in.
9. Once a password is changed or set, neither the old password nor any earlier token gets anyone in,
   even after a crash.
10. Only its owner, or a master who outranks them, changes a password. No request makes anyone a
    master, or leaves the workshop without one.
11. A new password changes nobody's role, patterns, strips or credit.

## Other rules
- Pattern names that differ only in case, in outer spaces or in how an accent was typed are one
  pattern. They're shown as typed. A name has up to 120 bytes, and an order's title up to 400.
- A weaver may hold any number of strips at once.
- A seam is judged with both strips' starting ends level, and their far ends count as a boundary.
- A strip is never turned end for end, even if its patterns read the same both ways.
- Fewer doubtful seams come first, even at the price of larger offsets. After that, the order with
  the smallest total of the seams' worst offsets wins. If nothing is better, no strip moves.
- A weaver keeps a strip that they've claimed, even if the master later takes its patterns off
  their list.
- Dismissing someone clears their patterns.
- Starting the server with a new `MASTER_NAME` adds a master who outranks all of the earlier ones,
  and they stay. A name that has been used before changes nobody's role, rank or password.
- Masters who were saved before there were ranks are each other's equals.
- A master dismisses, or sets the password of, only someone whom they outrank, so never themselves.
  In all else masters are alike.
- A dismissed master is a newcomer, and can be let in again only as a worker. Their orders and
  issued plans stay.
- A new password has to be one that joining would accept, so it can't be its owner's name.

Settled by the owner:
- Targets steer a strip to the design's boundaries, and not towards its neighbours.
- A measurement outside the master's range is recorded as it is.
- Only a master says who knows a pattern.
- A better order of strips is enough. It needn't be the best.
- Anyone may join. Accounts are never removed, and have no cap.
- A strip has one weaver, and only that weaver reports on it or corrects it.
- A strip with no measurements goes on record when it's set aside.
- A master who sets someone's password could sign in as them until they change it.
