# Notes

## Open questions
- **What should a drifting strip line up with?** We steer it back to the design's boundaries, and
  not towards its neighbours, because those aren't known until the strips are put in order.
- **May a measured length be outside the master's range?** We take the range to limit the targets.
  A measurement is a fact about the cloth, so it's recorded as it is, and the seams show the result.
- **Who says which patterns a weaver knows?** We let only the master say.

## Rules that must always hold
1. My sequence of patterns is never altered: every place in the cloth gets a strip with the
   patterns that I drew for that place, in that order.
2. No weaver is asked for a length outside the range that I allow, or for one that takes the strip
   further out of line.
3. A seam is approved only if every block boundary along it matches within my tolerance.
4. The plan uses each strip exactly once.
5. A strip is credited to the weaver who wove it, even once I've set it aside. Nobody else can take
   it or report on it, only they or I can free it, and nobody claims a strip without knowing its
   patterns.
6. A measurement that the service has acknowledged isn't lost.
7. A plan that I issue is for the strips as they're measured, all of them woven. It doesn't change
   under the sewer's hands unless I withdraw it.
8. Nobody sees the workshop's orders unless I've let them in.

## Other rules
- Pattern names that differ only in case or outer spaces are one pattern. They're shown as typed.
- A weaver may hold any number of strips at once.
- A seam is judged with both strips' starting ends level, and their far ends count as a boundary.
- A strip is never turned end for end, even if its patterns read the same both ways.
- Fewer doubtful seams come first, even at the price of larger offsets. After that, the order with
  the smallest total of the seams' worst offsets wins. If nothing is better, no strip moves.
- A weaver keeps a strip that they've claimed, even if the master later takes its patterns off
  their list.
- A strip that's set aside before its first block is measured goes on record too, with no blocks.
