# Strips for One Cloth

An HTTP service that shares a kente order among a workshop's weavers, strip by strip. The master
enters a design, and weavers claim strips and report each block's length. The service adjusts their
remaining targets, puts interchangeable strips in an order that lines up, and gives the sewer a plan
with the doubtful seams marked. If the master allows, it slides strips to close their seams. For the
seams that stay doubtful, it says which strips to weave again.

## Running it

    stet build
    MASTER_NAME=nana MASTER_PASSWORD='a long password' tmp/main

A server holds one workshop, and makes the master's account when it first starts. It listens on
`HOST` and `PORT` (127.0.0.1:8080), and saves its data in the folder `DATA` (data/).

## A first cloth

    api() { curl -s -X "$2" "127.0.0.1:8080$3" ${1:+--oauth2-bearer "$1"} ${4:+--json "$4"}; echo; }
    field() { sed -E "s/.*\"$1\":\"([^\"]*)\".*/\1/"; }

Ama joins, and the master lets her in with the patterns that she knows:

    nana=$(api '' POST /login '{"name":"nana","password":"a long password"}' | field token)
    ama=$(api '' POST /join '{"name":"ama","password":"another long one"}' | field token)
    api "$nana" PUT "/people/$(api "$ama" GET /me | field id)" '{"patterns":["Babadua","Nkyimkyim"]}'

The master enters a design. Each row has a pattern for each strip, from left to right, so this is
three strips of two blocks. Strips 1 and 3 have the same patterns, which makes them interchangeable.

    order=/orders/$(api "$nana" POST /orders '{"title":"Stole","design":{"tolerance_mm":3,"rows":[
      {"length_mm":{"ideal":100,"min":95,"max":105},"patterns":["Babadua","Nkyimkyim","Babadua"]},
      {"length_mm":{"ideal":120,"min":115,"max":125},"patterns":["Nkyimkyim","Babadua","Nkyimkyim"]}
    ]}}' | field id)

Her first block comes out 7 mm long, so the second one's target drops as far as it may, to 115:

    report() { api "$ama" PUT "$order/strips/$1/blocks/$2" "{\"measured_mm\":$3}"; }
    for strip in 1 2 3; do api "$ama" POST "$order/strips/$strip/claim"; done
    report 1 1 107

When every strip is woven, the master issues the plan:

    report 1 2 115; report 2 1 101; report 2 2 119; report 3 1 99; report 3 2 121
    api "$nana" POST "$order/plan"

It lists the `places` from left to right, each with its strip, piece and weaver, and the `seams`
between them. In this seam, block 1 ends 6 mm earlier on the right than on the left:

```json
{"left_strip":1,"right_strip":2,"fit":{"verdict":"doubtful","worst_offset_mm":6,"mismatches":[{"block":1,"offset_mm":-6}]}}
```

## Mending mistakes

**A wrong length** is corrected by reporting that block again. **A block that was never woven** is
taken back with `DELETE /orders/:id/strips/:n/blocks/:b`, which answers with the sheet. Only the
strip's last measurement can be taken back, and any other block gets 409 `not_last`. Its weaver may
go on until none is left, and can then release the strip. An issued plan has to be withdrawn first.

**A mistaken order** is closed by sending `{"closed":true}` to `PUT /orders/:id/closed`, and
reopened with `false`. Every order shows `closed`. In a closed one, `claimable` is empty and a claim
gets 409 `closed`. All else works as before, so tell anyone who's already weaving it.

## Sliding strips

A plan lays all of the strips' starting ends level, until the master sets a **stagger**. That's how
uneven the cloth's starting edge may be, from 0 to 50 mm. It can be set before or after the weaving,
but an issued plan has to be withdrawn first:

    api "$nana" DELETE "$order/plan"
    api "$nana" PUT "$order/stagger" '{"stagger_mm":10}'
    api "$nana" GET "$order/plan"

The three places now have a `shift_mm` of 0, 3 and 3, and both seams are approved.

**To lay out the cloth,** the sewer marks one straight starting line. Each strip's starting end goes
`shift_mm` beyond that line, towards the far end. A shift is measured from the line, and not from
the strip beside it. So here strip 1 starts on the line, and strips 2 and 3 both start 3 mm past it.
A seam's verdict and offsets are for the strips as they then lie, and its `worst_offset_mm` counts
their starting ends too.

A seam's **step** is the size of the difference between its two shifts, and never exceeds the
tolerance. The plan wants the fewest doubtful seams, then the smallest total of steps, and then the
smallest total of worst offsets. If sliding saves no seam, it stays as it is with a stagger of 0.

## Weaving a strip again

A plan's `reweave` lists, from each doubtful seam, the strip that strays further from the design's
boundaries, with no shift counted. The furthest astray comes first, and ties go to the lower number.
With no stagger, the first cloth's is `[1]`.

**Try other staggers before weaving again,** smaller ones too. The search may miss the best order of
strips, so a larger stagger can give a worse plan. If a seam is still doubtful:
1. If the plan is issued, the master tells the sewer, and withdraws it with `DELETE /orders/:id/plan`.
2. The master sets the first strip on the list aside, with `POST /orders/:id/strips/:n/set-aside`.
3. A weaver claims that strip, and weaves it afresh.
4. The master looks at the new draft. Its order and shifts may have changed, and so may its list.

It's only advice. The master can issue the plan as it is, or set aside any other strip.

Each try at a strip is a **piece**, with a lasting number, so write that on the cloth. A claim
starts a piece numbered one above that strip's highest in `set_aside`, or else 1. It's shown as
`piece` on each claimed strip, each place in a plan, and each entry in `set_aside`, which also lists
its lengths as `measured_mm`. Pieces that an earlier version saved are numbered as the server
starts: from 1 in the order shown, with the one in the cloth last.

**If the first piece was better,** the master brings it back. Here strip 1 is set aside, comes out
worse, and is replaced by the first try:

    api "$nana" POST "$order/strips/1/set-aside"
    api "$ama" POST "$order/strips/1/claim"; report 1 1 112; report 1 2 115
    api "$nana" GET "$order/strips"
    api "$nana" POST "$order/strips/1/bring-back" '{"piece":1}'

The piece leaves the list, and is that strip again, with its weaver and measurements, even if
they've since been dismissed. If it's unfinished, its weaver carries on from the next block. An
issued plan has to be withdrawn first. Whatever was in the cloth is set aside in turn, at the end of
that strip's entries, so tell anyone who's still weaving it. Asking for the piece that's in the
cloth gets 409 `in_cloth` and changes nothing, so the request is safe to repeat.

**A weaver may name her piece** when she reports a block or takes one back. On a piece that has been
brought back, she has to:

    api "$ama" PUT "$order/strips/1/blocks/1?piece=1" '{"measured_mm":106}'

If she names another, or none when she has to, she gets 409 `wrong_piece`, whose message says which
piece is in the cloth. **The piece that she names is taken on trust.** The service can't tell which
one she really measured.

## People and passwords

Anyone may join, and names can look alike. So let a weaver in by the `id` that they read out to you
from `GET /me`, and not by finding their name in the list.

Starting the server with a new `MASTER_NAME` adds a master, who outranks all of the earlier ones, and
so may dismiss them or set their passwords. In all else masters are alike. Those who were saved
before there were ranks are equals, and can't do that to each other. A name that anyone has used
before changes nobody's role, rank or password.

A password has from 8 characters to 4,096 bytes, and can't be a common one or its owner's name.
Changing or setting one ends all of its owner's tokens. **A master who sets someone's password could
sign in as them until they change it.**

**If a weaver forgets theirs:**
1. The master finds their id in `GET /people`, sets a password with `PUT /people/:id/password`, and
   tells them what it is.
2. The weaver logs in with it, and chooses their own with `POST /me/password`. They keep their role,
   patterns and strips.

**If a weaver's is stolen:**
1. The weaver changes it with `POST /me/password`. If the thief has changed it first, or has used up
   the tries so that it gets 429, follow the steps for a forgotten one. Don't reuse the stolen one.
2. The weaver checks their strips, and corrects any false measurements.

**If a master forgets theirs:**
1. Unless a later master can help, start the server again with a name that nobody has used:
   `MASTER_NAME=kwaku MASTER_PASSWORD='yet another long one' tmp/main`.
2. That master logs in, and the two follow the steps for a weaver. Both are still masters, so keep
   the new one's password safe too.

**If a master's is stolen:**
1. The master changes it with `POST /me/password`. If they can't, add a new master as above.
2. The new master sets the old one's password. To retire that account, also dismiss it with
   `DELETE /people/:id`. Its orders and plans stay, but it can be let in again only as a worker.
3. Go through `GET /people`. Dismiss anyone whom the thief let in, and put back anyone's place or
   patterns that they took. Set a password for anyone who can't log in, since the thief may have
   set theirs. Then check the orders, strips and plans.

## Routes

A worker is a master, or anyone whom a master has let in. A sewer needs no patterns.

| Route | Who | What it does |
|-|-|-|
| `POST /join`, `POST /login` | anyone | Takes a `name` and a `password`, and gives a bearer `token` |
| `GET /me`, `POST /logout` | signed in | Shows your role and patterns, or ends your session |
| `POST /me/password` | signed in | Takes `old_password` and `new_password`, ends all your tokens, and gives a fresh `token` |
| `GET /people` | master | Lists everyone who has joined |
| `PUT /people/:id` | master | Lets someone in, and sets the `patterns` that they know |
| `DELETE /people/:id` | master | Dismisses someone whom you outrank. Their strips stay in their name |
| `PUT /people/:id/password` | master | Sets the `password` of someone whom you outrank, and ends all their tokens |
| `POST /orders` | master | Enters an order, which can't be removed afterward, nor its title or design edited |
| `GET /orders`, `GET /orders/:id` | worker | Lists the orders, newest first, or shows one's design and `stagger_mm`. Both show `closed` |
| `PUT /orders/:id/stagger` | master | Sets `stagger_mm`, from 0 to 50, unless the plan is issued |
| `PUT /orders/:id/closed` | master | Sets `closed`, true or false. Nobody claims a strip of a closed order |
| `GET /orders/:id/strips` | worker | Shows progress, what you could claim, and what was set aside |
| `GET /orders/:id/strips/:n` | worker | Shows a strip's patterns, measurements and targets |
| `POST /orders/:id/strips/:n/claim` | worker | Claims a strip |
| `DELETE /orders/:id/strips/:n/claim` | its weaver, master | Releases a strip that isn't begun |
| `PUT /orders/:id/strips/:n/blocks/:b` | its weaver | Reports the next block's `measured_mm`, or corrects an earlier one. Takes `?piece=` |
| `DELETE /orders/:id/strips/:n/blocks/:b` | its weaver | Takes back the strip's last measurement. Takes `?piece=` |
| `POST /orders/:id/strips/:n/set-aside` | master | Frees a strip to be woven afresh, and keeps the old one on record |
| `POST /orders/:id/strips/:n/bring-back` | master | Makes a set-aside `piece` that strip again, and sets aside any that was there |
| `GET /orders/:id/plan` | worker | Shows the issued plan, or a draft once every strip is woven |
| `POST /orders/:id/plan` | master | Issues the plan. Sew only from one whose `status` is `issued` |
| `DELETE /orders/:id/plan` | master | Withdraws it, so that the strips and stagger can change again. Tell the sewer first |
| `GET /healthz` | anyone | Says whether the server is ready |

Strips and blocks count from 1. Lengths are whole millimeters, up to 10,000. A design has up to 64
strips of 200 blocks, and a weaver knows up to 500 patterns. The lists of people and orders take
`limit`, and the last page's `next` as `from`. A refusal has an `error` code and a `message`. Send
an `idempotency-key` header with a write to make it safe to retry. A repeat of setting a password
gets 409 `already_done`. If the reply to changing your own is lost, log in with the new one.

## What's proved, and what isn't

Proved of how a plan and a weaver's sheet are worked out from a design, its strips and a stagger:
- Each place in a plan has a strip with the master's sequence of patterns for that place.
- A plan uses each strip exactly once, and names that strip's weaver and piece.
- No strip is shifted beyond the stagger, and no step exceeds the tolerance.
- A seam is approved if, with its strips as shifted, all of its boundaries match within the
  tolerance, and only then.
- A seam shows its exact worst offset, and lists just the blocks that end out of tolerance, each
  with its offset. `doubtful_seams` counts the seams that aren't approved.
- The shifts are exactly the best for the plan's order of strips: the fewest doubtful seams, then the
  smallest total of steps, then of worst offsets, and then the smaller shift at the leftmost place
  that differs.
- A plan has no more doubtful seams than the design's own order has with any allowed shifts. Strips
  change places only for fewer doubtful seams, or else smaller steps, or else smaller offsets.
- A stagger either saves a doubtful seam, or leaves the places and seams as they'd be without it.
- `reweave` has just the strip that strays further at each doubtful seam. Each is there once, with the
  furthest astray first, and ties go to the lower number.
- A sheet shows the strip's piece, patterns and measurements, and its drift, which is how far it has
  run long or short. Each block that isn't measured yet has a target.
- Each target is in the master's range, and ends its block as near the design's boundary as that
  range allows. Following one never takes a strip further out of line.

Proved of every route, trusting the library's store and its record of who is calling, and checked
again at each change:
- Nobody who has joined or been dismissed is promoted to master.
- Only a master enters, closes or reopens orders, records patterns, sets staggers, sets strips
  aside, brings pieces back, and issues or withdraws plans.
- Nobody claims a strip of a closed order.
- An order's title and design are never altered.
- Only someone who's in the workshop changes a strip. That dismissing a weaver takes them out of it
  is only tested.
- A strip is claimed only by someone who's on record as knowing its patterns, and in their own name.
  Unless a master brings a piece back in its place, it stays in their name and only they can change
  its measurements. Only they or a master can free it.
- A claim starts a piece numbered one above the strip's highest that's set aside, or else 1. The
  piece keeps that number, and it's marked as brought back just if it has been.
- A piece gets shorter only by its last measurement, and only at its own weaver's request.
- A strip has no more measurements than its design has blocks. For a piece that's brought back,
  that's checked on every call.
- A begun strip is never discarded. If it's set aside, or a piece takes its place, it joins the
  `set_aside` list just as it was. Nothing else joins that list.
- A piece leaves that list only to be the same strip again, with just the number, weaver and
  measurements that it had.
- A plan is issued only once every strip is woven. It uses each of its order's strips once, keeps
  the master's patterns, names the right weavers and pieces, and marks the seams by the latest
  measurements and its own shifts. Those are within the order's stagger, and its steps are within
  the tolerance.
- While a plan is issued, it, its strips and its stagger don't change.

Also proved of every route: if a strip's pieces all have different numbers, they still do afterward.

Proved of recording a measurement, and of taking one back: each accepts just the weaver's own strip,
while no plan is issued, and only if she names its piece, or names none and it wasn't brought back.
Recording accepts just the next block or an earlier one, and sets that length and no other. Taking
back accepts just the last block that was measured, and removes that length and no other. The sheet
shows the result.

Proved of bringing a piece back: it accepts just the number of a piece that the strip has set aside,
while no plan is issued. That piece becomes the strip, the others keep their order, and whatever was
there follows them. No piece is lost, doubled or moved to another strip, or has its number, weaver
or lengths altered. Asking again straight afterward is refused.

Proved of passwords and ranks: changing or setting a password changes nobody's role. Given the list
of people, the rank that's chosen for a new master is above all of theirs.

Checked at each change, but not proved: only a master sets a role, and never their own, so the
workshop always has a master left. The compiler keeps every route from removing an account.

The proofs stop in these places:
- They say nothing of a request that panics or runs out of time.
- They don't tie what's saved to what was sent. It's only tested that a design, a stagger, `closed`
  and a weaver's patterns are saved as the master entered them, that a plan uses that stagger, and
  that a request reaches the strip, block or piece that it names.
- They end at a reply's values. Writing its JSON is only tested.
- They take on trust which piece a weaver names. If she names the one in the cloth but measured
  another, its seams are judged by the wrong length.
- The rules on routes can't see a request's `piece`. It's only tested that a piece's measurements
  change by no route but reporting and taking back.
- They take the library's word for which pattern names are the same.
- The rules on routes cover changes, and don't look back at rows that were saved before them. Nor do
  they cover the numbering of an earlier version's pieces as the server starts.

Only tested:
- That the routes accept valid requests, and that the ones that read show the right order's latest
  state, including the draft plan and what you could claim. A plain model of the workshop is
  compared with the server over generated requests.
- How much better the strips' order is than the design's own. The search matches trying every order
  on the small cloths in the tests, but it may miss the best one, and often does at 64 strips.
  With a stagger, it tries fewer orders on cloths of over 32 strips.
- That the largest order, with the largest stagger, is drafted and issued within two seconds each.
  Each took from 0.5 to 1 s when measured.
- That a plan issued before there were staggers still opens, with shifts of 0 and a `reweave`.
- That an earlier version's pieces get the right numbers, in issued plans too, and change in no
  other way, even if that start is cut short. They can be brought back.
- Which refusal a request gets, and that `set_aside` shows each piece's own lengths.
- Who may use each route, and that nobody outside the workshop can tell what it's weaving. The
  compiler does make every route ask for a role, outside the modules for accounts and people, but
  not for the right one. It also keeps a route from giving a role without the master.
- That the largest order and list of patterns are accepted, even if their JSON is indented and
  escaped, and that the rules check each change to them in time.
- That an acknowledged measurement, taking one back, or bringing back a piece survives a crash, a
  power loss or a full disk, and that closing an order survives a kill.
- That a new password ends the old one and every earlier token, through those same failures, and
  leaves everyone's patterns, strips and credit alone.
- That only its owner, or a master who outranks them, changes a password, that guesses are slowed,
  and that a new one is held to the rules for joining.
- That starting the server gives a new master their rank, and changes nothing for a used name.
