# Strips for One Cloth

Kente cloth is woven in narrow strips, which are then sewn edge to edge. This HTTP service shares
an order among a workshop's weavers, and helps their strips to line up.

The **master** enters a design, which is a grid of named pattern **blocks**. Each column is a
**strip**. A weaver claims a strip and reports each block's length, and the service adjusts her
targets for the rest. What she weaves is a **piece**. A strip may take several tries, so each piece
has a lasting number, which she should write on it. When every strip is woven, the sewer gets a
**plan**. It puts interchangeable strips in an order that lines up, and marks a seam as **doubtful**
if any block boundary along it is further out than the master's tolerance.

## Running it

    stet build
    MASTER_NAME=nana MASTER_PASSWORD='a long password' tmp/main

A server holds one workshop. It listens on `HOST` and `PORT` (127.0.0.1:8080), and saves its data in
the folder `DATA` (data/). The first start makes the master's account, and after that `MASTER_NAME`
can be left unset. Restarting with a used name logs a warning of "no working admin", which is
harmless.

**Copy the data folder only after a clean stop.** If a copy of a killed server's data is cut short,
it opens without its latest work.

## A first cloth

In another shell, define two helpers:

    api() { curl -s -X "$2" "127.0.0.1:8080$3" ${1:+--oauth2-bearer "$1"} ${4:+--json "$4"}; echo; }
    field() { sed -E "s/.*\"$1\":\"([^\"]*)\".*/\1/"; }

Ama joins, and the master lets her in with the patterns that she knows:

    nana=$(api '' POST /login '{"name":"nana","password":"a long password"}' | field token)
    ama=$(api '' POST /join '{"name":"ama","password":"another long one"}' | field token)
    api "$nana" PUT "/people/$(api "$ama" GET /me | field id)" '{"patterns":["Babadua","Nkyimkyim"]}'

The master enters three strips of two blocks. Each row has a pattern for each strip, from left to
right. Strips 1 and 3 have the same patterns, which makes them interchangeable.

    order=/orders/$(api "$nana" POST /orders '{"title":"Stole","design":{"tolerance_mm":3,"rows":[
      {"length_mm":{"ideal":100,"min":95,"max":105},"patterns":["Babadua","Nkyimkyim","Babadua"]},
      {"length_mm":{"ideal":120,"min":115,"max":125},"patterns":["Nkyimkyim","Babadua","Nkyimkyim"]}
    ]}}' | field id)

Ama's first block comes out 7 mm long, so the second one's target drops as far as it may, to 115:

    report() { api "$ama" PUT "$order/strips/$1/blocks/$2" "{\"measured_mm\":$3}"; }
    for strip in 1 2 3; do api "$ama" POST "$order/strips/$strip/claim"; done
    report 1 1 107

When every strip is woven, the master issues the plan:

    report 1 2 115; report 2 1 101; report 2 2 119; report 3 1 99; report 3 2 121
    api "$nana" POST "$order/plan"

It lists the `places` from left to right, each with its strip, piece and weaver, and the `seams`
between them. In this seam, block 1 ends 6 mm earlier on the right than on the left:

```json
{"left_strip":1,"right_strip":2,"fit":{"verdict":"doubtful","worst_offset_mm":6,"mismatches":[{"block":1,"offset_mm":-6}]}}
```

While a plan is issued, its strips can't change or be slid. The master first tells the sewer, and
withdraws it.

## When a seam is doubtful

**Try sliding the strips.** A **stagger** says how uneven the cloth's starting edge may be:

    api "$nana" DELETE "$order/plan"
    api "$nana" PUT "$order/stagger" '{"stagger_mm":10}'
    api "$nana" GET "$order/plan"

The places now have a `shift_mm` of 0, 3 and 3, and both seams are approved. The sewer marks one
straight line, and starts each strip that far past it. The difference between two neighbours' shifts
is their seam's **step**. Try smaller staggers too, since a larger one can give a worse plan.

**Or weave a strip again.** The plan's `reweave` advises which, with the worst first. The master
sets that strip's piece aside, and someone claims it afresh. If the new piece is worse, the master
brings the first one back, and the new one is set aside in turn, so tell anyone who's weaving it:

    api "$nana" POST "$order/strips/1/set-aside"
    api "$ama" POST "$order/strips/1/claim"; report 1 1 112; report 1 2 115
    api "$nana" POST "$order/strips/1/bring-back" '{"piece":1}'

A weaver may name her piece when she changes a measurement, and has to if it was brought back. If
she names another, or none when she has to, she gets 409 `wrong_piece`.

    api "$ama" PUT "$order/strips/1/blocks/1?piece=1" '{"measured_mm":106}'

## People and passwords

Anyone may join, and names can look alike. So let a weaver in by the `id` that she reads out from
`GET /me`. A password has from 8 characters to 4,096 bytes, and can't be a common one or its owner's
name. Changing or setting one ends all of its owner's tokens.

**If a password is stolen,** its owner changes it. **If they can't, or it's forgotten,** a master
sets a new one, and could sign in as them until they change it. Once a thief has used up the tries,
changing that password gets 429 for a while, even after the master has set a new one. Afterward,
check the measurements, and if it was a master's, the people, orders and plans too.

**If it's the master who's locked out,** start the server with a `MASTER_NAME` that nobody has used.
That adds a master who outranks the earlier ones, and so may set their passwords or dismiss them.
In all else masters are alike. A used name changes nobody's role, rank or password.

## Routes

A worker is a master, or anyone whom a master has let in. A sewer needs no patterns.

| Route | Who | What it does |
|-|-|-|
| `POST /join`, `POST /login` | anyone | Takes a `name` and a `password`, and gives a bearer `token` |
| `GET /me`, `POST /logout` | signed in | Shows your role and patterns, or ends your session |
| `POST /me/password` | signed in | Takes `old_password` and `new_password`, and gives a fresh `token` |
| `GET /people` | master | Lists everyone who has joined |
| `PUT /people/:id` | master | Lets someone in, and sets their `patterns` |
| `DELETE /people/:id` | master | Dismisses someone whom you outrank |
| `PUT /people/:id/password` | master | Sets the `password` of someone whom you outrank |
| `POST /orders` | master | Enters an order, which can't be edited or removed |
| `GET /orders`, `GET /orders/:id` | worker | Lists the orders, newest first, or shows one |
| `PUT /orders/:id/stagger` | master | Sets `stagger_mm`, from 0 to 50 |
| `PUT /orders/:id/closed` | master | Sets `closed`, which stops new claims on a mistaken order, and nothing else |
| `GET /orders/:id/strips` | worker | Shows progress, what's `claimable`, and the pieces in `set_aside` |
| `GET /orders/:id/strips/:n` | worker | Shows a strip's sheet of patterns, measurements and targets |
| `POST /orders/:id/strips/:n/claim` | worker | Claims a strip |
| `DELETE /orders/:id/strips/:n/claim` | its weaver, master | Releases a strip that has no measurements |
| `PUT /orders/:id/strips/:n/blocks/:b` | its weaver | Reports the next block's `measured_mm`, or corrects an earlier one |
| `DELETE /orders/:id/strips/:n/blocks/:b` | its weaver | Takes back the last measurement |
| `POST /orders/:id/strips/:n/set-aside` | master | Frees a strip, and keeps its piece on record |
| `POST /orders/:id/strips/:n/bring-back` | master | Puts a set-aside `piece` back in the cloth |
| `GET /orders/:id/plan` | worker | Shows the issued plan, or a draft once every strip is woven |
| `POST /orders/:id/plan` | master | Issues the plan. Sew only from one that's `issued` |
| `DELETE /orders/:id/plan` | master | Withdraws it |
| `GET /healthz` | anyone | Says whether the server is ready |

Strips and blocks count from 1. Lengths are whole millimeters, up to 10,000. A design has up to 64
strips of 200 blocks, and a weaver knows up to 500 patterns. The lists of people and orders take a
`limit` of up to 100, and the last page's `next` as `from`. A refusal has an `error` code and a
`message`.

**To retry a write safely,** send it with an `idempotency-key` header. A repeat gives the first
reply, so it can show a withdrawn plan as `issued`. A repeated join gets 409. Setting aside and
releasing name no piece, so a repeat without a key can act on a newer claim.

## What's proved, and what's only tested

**These are proved of how sheets and plans are worked out:**
- Each target is in the master's range, and ends its block as near the design's boundary as that
  allows. Following it never takes a strip further out of line.
- A plan uses each strip once, at a place with its patterns, and names its weaver and piece.
- A seam is approved just if all of its boundaries match within the tolerance, with its strips as
  shifted. The offsets that it shows are exact.
- No shift exceeds the stagger, and no step exceeds the tolerance. The shifts are the best for the
  plan's order of strips, by the fewest doubtful seams, then the smallest total of steps, and then
  of worst offsets. Strips change places only if that beats the design's own order.
- A stagger either saves a doubtful seam, or leaves the places and seams as they'd be without it.
- `reweave` has just the strip that strays further from the design at each doubtful seam.

**These are proved of every change that a route saves:**
- An order's title and design never change. Only a master enters or closes an order, records
  patterns, sets a stagger, sets aside, brings back, or issues or withdraws a plan. Nobody is
  promoted to master.
- Only a worker changes a strip. She claims one only in her own name, in an open order, and if she
  knows its patterns. Only she changes her piece's measurements, and only she or a master frees it.
- A piece keeps its number and its weaver, and no change gives two of a strip's pieces the same
  number. A begun piece is never discarded, and gets shorter only by its last measurement. One
  that's set aside or brought back keeps its lengths, and stays with its strip.
- An issued plan is true to its strips' latest measurements, with all of them woven. Neither it,
  they nor the stagger changes until it's withdrawn.

It's also proved that reporting and taking back change just the one block, and only on the piece
that the weaver names, or on one that she needn't name. Bringing back restores just the piece that's
asked for. A new password changes nobody's role, and numbering an earlier version's pieces changes
nothing else about an order.

**Two rules are checked on every call instead:** a piece that's brought back has no more blocks than
its design, and only a master sets a role, never their own, so the workshop always has a master.

The proofs trust the libraries for storing data, knowing who's calling and comparing pattern names.
They say nothing of a request that panics or runs out of time, or of rows that were saved before a
rule. They can't tell whether a weaver really measured the piece that she names.

**The rest is only tested,** partly by comparing the server with a plain model. That includes:
- That a valid request is accepted, reaches what it names and is saved as it was sent, that replies
  show the latest state, and which refusal a request gets.
- That measurements change by no route but reporting and taking back.
- Who may use each route, that outsiders can't tell what's being woven, and the rules on dismissal,
  passwords and ranks.
- That acknowledged measurements, pieces and passwords survive a crash, a power loss or a full disk,
  and that an earlier version's data opens, with its pieces rightly numbered.
- How good the order of strips is. The search may miss the best one, and often does at 64 strips.
- That the largest order is drafted and issued within two seconds each.
