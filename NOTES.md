# Notes

## Open questions
None.

## Rules that must always hold
1. My sequence of patterns is never altered: the plan uses each strip exactly once, and every place
   in the cloth gets a strip with the patterns that I drew for that place, in that order.
2. No weaver is asked for a length outside the range that I allow, or for one that takes the strip
   further out of line.
3. A seam is approved just if, with the strips laid as the plan says, every boundary along it
   matches within my tolerance.
4. No strip is shifted beyond the stagger that a master set, and no step exceeds my tolerance.
   Allowing a stagger never gives more doubtful seams than allowing none.
5. A plan that I issue is for the strips as they're measured, all of them woven, and names the
   pieces that it judged. Neither it, those pieces nor its stagger changes unless I withdraw it.
6. Nobody claims a strip without knowing its patterns, or a strip of a closed order. Only a master
   says who knows a pattern, and closes or reopens an order.
7. A piece is credited to the weaver who wove it, even once I've set it aside. Nobody else can take
   it or report on it, and only they or I can free its strip. It keeps its own number, which no
   other piece of that strip has.
8. A measurement that the service has acknowledged is lost only if its own weaver corrects it or
   takes it back.
9. Only a master brings a piece back. It comes back as the same strip, with just the weaver and the
   measurements that it had, and from then on those change only by a request that names it.
10. Nobody sees the workshop's orders unless I've let them in. Once I've dismissed someone, they
    can't change even their own strips.
11. Only its owner, or a master who outranks them, changes a password. Neither the old password nor
    any earlier token then gets anyone in, even after a crash, and nobody's role, patterns, strips
    or credit changes.
12. No request makes anyone a master, or leaves the workshop without one.

## Other rules
Weaving:
- Pattern names that differ only in case, in outer spaces or in how an accent was typed are one
  pattern. They're shown as typed. A name has up to 120 bytes, and an order's title up to 400.
- A weaver may hold any number of strips. A piece stays hers, and can be brought back, even if she's
  dismissed or its patterns are taken off her list. She can go on with it while she's let in.
- A measurement outside the master's range is recorded as it is.
- Taking back any block but the last that was measured gets 409 `not_last`.
- In a closed order nothing is `claimable`, and a claim gets 409 `closed` even if the strip is
  taken, the plan is issued or the caller doesn't know its patterns. Bringing a piece back isn't a
  claim, even if it's unfinished.

Pieces:
- A claim starts a piece numbered one above that strip's highest in `set_aside`, or else 1. A piece
  that's released is gone, even if it had been brought back, so its number may be used again.
- A piece that's set aside or displaced goes at the end of its strip's entries in `set_aside`, even
  if it has no measurements.
- Asking to bring back an unknown piece gets 404, and asking for the one in the cloth gets 409
  `in_cloth`, even while the plan is issued.
- A `piece` of 2^63 or more gets 400, and so does one that's empty or given twice.
- Pieces that an earlier version saved are numbered as the server starts: from 1 in the order shown,
  with the one in the cloth last. That's refused if it would change anything but piece numbers.

Plans:
- Both ends of the strips count as boundaries of a seam.
- A strip is never turned end for end, even if its patterns read the same both ways.
- Between equally good shifts, the smaller at the leftmost place that differs wins.
- `reweave` judges how far a strip strays with no shift counted. Ties go to the lower number.
- The same measurements and stagger always give the same plan.
- A stagger is 0 until it's set, and outlasts withdrawing a plan or setting a piece aside. While a
  plan is issued, even setting the same stagger is refused.
- If a strip or the stagger changes just as a plan is being issued, issuing gets 409 `changed`.

People:
- Accounts are never removed, and have no cap.
- Dismissing someone clears their patterns. A dismissed master can be let in again only as a worker,
  and their orders and issued plans stay.
- Masters who were saved before there were ranks are equals, so none can dismiss another or set
  their password.
- A new password may be the same as the old one. It then still works, though earlier tokens end.
- Setting a password again with the same `idempotency-key` gets 409 `already_done`.
