# Reviews

## 2027-01-08, at 532cdb7

**No bug found.** The cases below could still hurt someone, and are for the owner to decide.

Tried, on the built server:
- 25,000 random requests on 250 small orders, compared with a model written for this review. It
  checked statuses, targets, pieces, `reweave`, and the shifts against trying every choice.
- Odd bodies, numbers and pages; Twi letters, accents and look-alikes in names, patterns and
  passwords; and README.md's examples.
- Strangers, dismissed people, masters of two ranks, guessed passwords, and repeats with and
  without an `idempotency-key`.
- Eight callers at once bringing back, setting aside and issuing, and kills while six weavers report.
- The largest order, with nine kinds of long pattern name. A draft or an issue took up to 1 s, even
  while weavers reported. Twelve drafts at once took up to 3.2 s.
- Shuffled cloths of 24 to 64 strips that have an order with no doubtful seam. It was always found.
- Data from the first version, a linked data folder, two servers on one folder, and damaged files.

### For the owner to decide, worst first
The first three use the ticket's order: two unlike strips, two rows of 100 mm (90 to 110), and a
tolerance of 3. Ama has woven strip 1 as (100, 100).

1. **A report on a second try can overwrite the first try, and get a bad seam approved.** Ama weaves
   strip 2 as (100, 106), and the master sets it aside. She claims it again, and reports 101 for
   block 1. The master brings back piece 1. Ama, still at her loom, reports 99 for block 2, and gets
   200. That's taken as a correction: the first piece now shows (100, 99), and its 106 is gone. The
   plan is issued with the seam `approved` at 1 mm, though the strips that will be sewn are 6 mm
   apart. README.md tells the master to warn her, and nothing else guards rules 3 and 6 here.
   Should such a report be refused?
2. **Pieces can't always be told apart.** Ama weaves strip 2 as (108, 92) and then as (104, 96), and
   both are set aside. Their entries in `set_aside` are identical, with a drift of 0, though one is
   8 mm out at block 1 and the other 4. The master sees a piece's measurements only by bringing it
   back, which renumbers the pieces. The plan then says only "strip 2, Ama", which fits both pieces
   on the shelf. Should a piece have a lasting number, and show its measurements?
3. **Bringing back twice undoes it.** Ama's (105, 100) is set aside, and Kofi's (108, 100) is strip
   2. The master sends `{"piece":1}` twice with no `idempotency-key`, as after a lost reply. Both get
   204, and strip 2 is Kofi's again. README.md says so, and with a key it's done once. Is that enough?
4. **A data file that's cut short opens without its latest work.** With the server stopped, I cut
   about 2,000 bytes of records off its journal, as a broken copy might. It started, and a woven
   strip of 50 blocks showed 37. The only sign was a line in the log, that 109 bytes had been
   removed. That's the store's way, and no kill caused it. An empty or missing file, or a changed
   byte, does stop the start. Should README.md say how to keep backups?

Also noticed, and harmless in itself:
- Restarting with README.md's command logs "WARNING: no working admin has the admin's name", and
  advises a new name, though nana is still a working master.
- After a thief has used up the tries, `POST /me/password` still got 429 for 10 s after the master
  set a new password, and worked at 40 s. README.md's steps don't mention the wait.

## 2027-01-08, a second look, at 6315138

**No bug found.** Three more cases are for the owner to decide, and the four above still stand.

Tried, on the built server, where the first review hadn't looked:
- 1,000 cloths of 3 to 9 strips with a stagger, against the best of every order and shift. Every
  plan was the best. Also 1,030 cloths of 12 to 24 strips, each with several staggers (case 2).
- The largest order with its strips alike, all different, paired, mirrored and alternating. A draft
  or an issue took up to 1.2 s. With the slowest accents in its names, or on one core beside 24 busy
  callers, it took up to 1.9 s.
- Requests held half sent while their caller was dismissed or given a new password, logins that
  race a new password, and a thief's change that races the master's. No old token got in.
- An `idempotency-key` on every report of the largest order, also with 256 MB of memory and a kill.
  Keys repeated by another weaver, after a dismissal, and after a new password.
- Paging through 231 orders and 349 people, the ranks of masters added after all of those, and
  starting with a missing, refused or used name or password.
- The data folder or its files replaced or removed while in use, and a disk that refuses writes.
  Writes were refused from then on, so nothing was acknowledged without being saved.

### For the owner to decide, worst first
Each order has two rows of 100 mm (90 to 110), and a tolerance of 3.

1. **A report on a block that isn't woven can't be taken back.** Ama holds two strips, and has
   reported 100 for strip 1's first block and 102 for strip 2's. She sends strip 1's second block,
   100, to strip 2 by mistake, and then to strip 1. Strip 2 now shows `woven`, and its target of 98
   is gone. The plan is issued with the seam `approved` at 2 mm, on a block that doesn't exist yet.
   She can overwrite the length, but 0 and null get 400, and `DELETE` gets 405. Otherwise the
   master has to set the strip aside, and she claims it and enters every block again. The same goes
   for blocks that a thief adds, which README.md tells her to correct. Should a weaver be able to
   take back her last report?
2. **A larger stagger can give a worse plan, and advise needless weaving.** Take 24 strips that
   alternate between two patterns, measured as:

       (105,104) (95,105) (94,103) (106,101) (106,101) (103,97) (104,96)  (93,102)
       (97,97)   (104,100) (101,101) (99,101) (100,99) (103,101) (105,98) (95,101)
       (99,105)  (96,96)  (100,93) (96,101)  (103,105) (95,100) (99,100)  (100,104)

   With a stagger of 5, no seam is doubtful. With 10, one is, and `reweave` is [19], though the
   first plan is still allowed. With 20, none is again. Raising the stagger added a doubtful seam on
   3 of 30 simulated men's cloths (24 by 35, with a tolerance of 5), and on none of 800 two-row
   cloths of up to 20 strips. Rule 13 compares only with no stagger, and you've settled that the
   order needn't be the best. Should README.md say to try other staggers before weaving again?
3. **A mistaken order can't be closed.** The master enters "Stole", and then enters it again with
   the lengths corrected. `GET /orders` shows the two alike but for their ids, and Ama's claim on
   the wrong one gets 201, so she could weave it all. README.md says that an order can't be removed
   or retitled. Should a master be able to close one to new claims?

Also noticed: README.md says that an `idempotency-key` makes a write safe to retry. Nothing was done
twice, but a repeat of `POST /join` gets 409 `taken`, and not its token. A repeat of issuing, after
the plan was withdrawn and a strip corrected, gets the old plan, still marked `issued`.
