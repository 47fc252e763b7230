# Reviews

## 2027-01-08, at 532cdb7

**No bug found.** The cases below could still hurt someone, and are for the owner to decide.

Tried, on the built server:
- 25,000 random requests on 250 small orders, compared with a model written for this review. It
  checked statuses, targets, pieces, `reweave`, and the shifts against trying every choice.
- Odd bodies, numbers and pages; Twi letters, accents and look-alikes in names, patterns and
  passwords; and README.md's examples.
- Strangers, dismissed people, masters of two ranks, guessed passwords, and repeats with and
  without an `idempotency-key`.
- Eight callers at once bringing back, setting aside and issuing, and kills while six weavers report.
- The largest order, with nine kinds of long pattern name. A draft or an issue took up to 1 s, even
  while weavers reported. Twelve drafts at once took up to 3.2 s.
- Shuffled cloths of 24 to 64 strips that have an order with no doubtful seam. It was always found.
- Data from the first version, a linked data folder, two servers on one folder, and damaged files.

### For the owner to decide, worst first
The first three use the ticket's order: two unlike strips, two rows of 100 mm (90 to 110), and a
tolerance of 3. Ama has woven strip 1 as (100, 100).

1. **A report on a second try can overwrite the first try, and get a bad seam approved.** Ama weaves
   strip 2 as (100, 106), and the master sets it aside. She claims it again, and reports 101 for
   block 1. The master brings back piece 1. Ama, still at her loom, reports 99 for block 2, and gets
   200. That's taken as a correction: the first piece now shows (100, 99), and its 106 is gone. The
   plan is issued with the seam `approved` at 1 mm, though the strips that will be sewn are 6 mm
   apart. README.md tells the master to warn her, and nothing else guards rules 3 and 6 here.
   Should such a report be refused?
2. **Pieces can't always be told apart.** Ama weaves strip 2 as (108, 92) and then as (104, 96), and
   both are set aside. Their entries in `set_aside` are identical, with a drift of 0, though one is
   8 mm out at block 1 and the other 4. The master sees a piece's measurements only by bringing it
   back, which renumbers the pieces. The plan then says only "strip 2, Ama", which fits both pieces
   on the shelf. Should a piece have a lasting number, and show its measurements?
3. **Bringing back twice undoes it.** Ama's (105, 100) is set aside, and Kofi's (108, 100) is strip
   2. The master sends `{"piece":1}` twice with no `idempotency-key`, as after a lost reply. Both get
   204, and strip 2 is Kofi's again. README.md says so, and with a key it's done once. Is that enough?
4. **A data file that's cut short opens without its latest work.** With the server stopped, I cut
   about 2,000 bytes of records off its journal, as a broken copy might. It started, and a woven
   strip of 50 blocks showed 37. The only sign was a line in the log, that 109 bytes had been
   removed. That's the store's way, and no kill caused it. An empty or missing file, or a changed
   byte, does stop the start. Should README.md say how to keep backups?

Also noticed, and harmless in itself:
- Restarting with README.md's command logs "WARNING: no working admin has the admin's name", and
  advises a new name, though nana is still a working master.
- After a thief has used up the tries, `POST /me/password` still got 429 for 10 s after the master
  set a new password, and worked at 40 s. README.md's steps don't mention the wait.
