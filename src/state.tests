// These tests break each rule in `State.rules` on purpose. The routes never do, so nothing else
// would notice if a rule were weakened or removed.
import tasks
import server/members
import ./design { Length, max_blocks, max_strips }
import ./plan { Seam }
import ./seams
import ./samples { design_of }
import ./piece { Weaver }

// Nana is the master, and Abena has been dismissed.
table role_of(user: Str) -> Int {
  "nana"  => access.master_role
  "abena" => access.newcomer_role
  else    => access.worker_role
}

// Returns the first rule that `user` would break by this edit.
fn broken_rule(before: State, user: Str, make_edit: fn(edit State)) -> Text? {
  var after = copy before, tx = saved_state.fake_tx(user, Moment.epoch(), role_of(user))
  make_edit(edit after)
  saved_state.run_rules(before, after, edit tx)
  tx.broken_rule.map(broken => "{broken.text()}")
}

fn allows(before: State, user: Str, make_edit: fn(edit State)) -> Bool {
  broken_rule(before, user, make_edit) is none
}

// A test names the rule, so that it can't pass because some other rule refuses its edit.
fn breaks(rule: Str, before: State, user: Str, make_edit: fn(edit State)) -> Bool {
  broken_rule(before, user, make_edit) == rule
}

fn order_of(strips: [Str]) -> Order { Order { title: "Cloth", design: design_of(strips) } }

fn entered() -> State {
  var state = State {}
  state.orders.insert("cloth", order_of(["ab", "ba"]))
  for name in ["ama", "kofi"] { state.skills.insert(name, Skills { patterns: ["a", "b"] }) }
  state
}

fn piece_by(name: Str, measured: List<Length>, number: PieceNumber = 1) -> Piece {
  Piece { weaver: Weaver { id: name, name }, measured, number }
}

const first_strip: StripKey = ("cloth", 0)

// Ama has woven one block of the first strip.
fn begun() -> State {
  var state = entered()
  state.strips.insert(first_strip, piece_by("ama", [100]))
  state
}

// Returns the first rule that a caller would break by giving a role, to themselves or to another.
fn rule_broken_by_giving(
  role: Int,
  caller_role: Int,
  is_own: Bool = false,
  after: State = State {},
) -> Text? {
  var joining = saved_state.fake_tx("", Moment.epoch())
  id = members.add_account(edit joining, "esi", members.no_password(), database).id
  var tx = saved_state.fake_tx(if is_own { id } else { "another" }, Moment.epoch(), caller_role)
  tx.members = joining.members
  members.set_role(edit tx, id, role, members.allowed_by_app(), database)
  saved_state.run_rules(State {}, after, edit tx)
  tx.broken_rule.map(broken => "{broken.text()}")
}

test "nobody is promoted to master" {
  master = access.master_role + each(0, 1)
  expect rule_broken_by_giving(access.worker_role, master) is none
  expect rule_broken_by_giving(each(access.master_role, master), master)
    == "nobody is promoted to master"
}

test "only a master sets a role, and never their own" {
  rule = "only a master sets a role, and never their own"
  role = each(access.newcomer_role, access.worker_role)
  expect rule_broken_by_giving(role, access.master_role) is none
  expect rule_broken_by_giving(role, access.master_role, is_own: true) == rule
  expect rule_broken_by_giving(role, access.worker_role) == rule
}

test "only the master enters an order" {
  rule = "only the master enters an order"
  expect allows(entered(), "nana", state => state.orders.put("stole", order_of(["a"])))
  expect breaks(rule, entered(), "ama", state => state.orders.put("stole", order_of(["a"])))
}

test "an order is never altered" {
  rule = "an order is never altered"
  expect breaks(rule, entered(), "nana", state => state.orders.put("cloth", order_of(["ba", "ab"])))
  expect breaks(rule, entered(), "nana", state => state.orders.remove("cloth"))
}

test "only the master says who knows a pattern" {
  rule = "only the master says who knows a pattern"
  skills = Skills { patterns: ["c"] }
  expect allows(entered(), "nana", state => state.skills.put("ama", skills))
  expect breaks(rule, entered(), "ama", state => state.skills.put("ama", skills))
}

test "only someone in the workshop changes a strip, even their own" {
  rule = "only someone in the workshop changes a strip"
  (unbegun, measured) = (piece_by("abena", []), piece_by("abena", [100]))
  var before = entered()
  before.skills.insert("abena", Skills { patterns: ["a", "b"] })
  expect breaks(rule, before, "abena", state => state.strips.put(first_strip, unbegun))

  before.strips.insert(first_strip, unbegun)
  expect breaks(rule, before, "abena", state => state.strips.put(first_strip, measured))
  expect breaks(rule, before, "abena", state => state.strips.remove(first_strip))
  expect allows(before, "nana", state => state.strips.remove(first_strip))
}

test "a weaver claims only what they know" {
  rule = "a weaver claims only what they know"
  expect allows(entered(), "ama", state => state.strips.put(first_strip, piece_by("ama", [])))
  expect breaks(rule, entered(), "yaw", state => state.strips.put(first_strip, piece_by("yaw", [])))
  missing: StripKey = each(("cloth", -1), ("cloth", 2), ("stole", 0))
  expect breaks(rule, entered(), "ama", state => state.strips.put(missing, piece_by("ama", [])))
}

test "a piece is the work of one weaver" {
  rule = "a piece is the work of one weaver"
  (longer, taken) = (piece_by("ama", [100, 99]), piece_by("kofi", [100]))
  expect allows(begun(), "ama", state => state.strips.put(first_strip, longer))
  expect breaks(rule, begun(), each("kofi", "nana"), state => state.strips.put(first_strip, longer))
  expect breaks(rule, begun(), each("kofi", "ama"), state => state.strips.put(first_strip, taken))
}

test "a strip is claimed under its weaver's own id" {
  rule = "a strip is claimed in its weaver's own name"
  expect breaks(rule, entered(), "ama", state => state.strips.put(first_strip, piece_by("kofi", [
    100,
  ])))
}

test "a strip is claimed in its weaver's own name" {
  var joining = saved_state.fake_tx("", Moment.epoch())
  id = members.add_account(edit joining, "esi", members.no_password(), database).id
  var before = entered(), tx = saved_state.fake_tx(id, Moment.epoch(), access.worker_role)
  tx.members = joining.members
  before.skills.put(id, Skills { patterns: ["a", "b"] })

  name = each("esi", "kofi")
  var after = copy before
  after.strips.put(first_strip, Piece { weaver: Weaver { id, name } })
  saved_state.run_rules(before, after, edit tx)
  expect tx.broken_rule.map(broken => "{broken.text()}")
    == if name == "esi" { none } else { "a strip is claimed in its weaver's own name" }
}

test "only its weaver or the master frees a strip" {
  rule = "only its weaver or the master frees a strip"
  var claimed = entered()
  claimed.strips.insert(first_strip, piece_by("ama", []))
  expect allows(claimed, each("ama", "nana"), state => state.strips.remove(first_strip))
  expect breaks(rule, claimed, "kofi", state => state.strips.remove(first_strip))
  expect breaks(rule, begun(), "kofi", state => set_aside(edit state, [amas_piece]))
}

const amas_piece = piece_by("ama", [100])

// Frees the first strip, and leaves these pieces on its record.
fn set_aside(edit state: State, pieces: List<Piece>) {
  state.strips.remove(first_strip)
  state.set_aside.put(first_strip, pieces)
}

const amas_second_piece = piece_by("ama", [100], 2)

// Ama's first try was set aside, and her second has the same length so far.
fn begun_again() -> State {
  var state = entered()
  state.set_aside.put(first_strip, [amas_piece])
  state.strips.put(first_strip, amas_second_piece)
  state
}

test "woven work stays on record" {
  rule = "woven work stays on record"
  expect breaks(rule, begun(), each("ama", "nana"), state => state.strips.remove(first_strip))
  expect allows(begun(), "nana", state => set_aside(edit state, [amas_piece]))
  expect breaks(rule, begun(), "nana", state => set_aside(edit state, [piece_by("kofi", [100])]))

  // An earlier piece with the same weaver and lengths doesn't stand in for this one.
  expect breaks(rule, begun_again(), "nana", state => state.strips.remove(first_strip))
  expect allows(begun_again(), "nana", state => set_aside(edit state, [
    amas_piece,
    amas_second_piece,
  ]))
}

test "a piece leaves the record only to come back" {
  rule = "a piece leaves the record only to come back"
  var restarted = entered()
  restarted.set_aside.put(first_strip, [amas_piece])
  expect breaks(rule, restarted, "nana", state => state.set_aside.remove(first_strip))
}

test "only its weaver takes a measurement back, and only the last, and not from a plan" {
  var before = entered()
  before.strips.put(first_strip, piece_by("ama", [101, 102]))
  shorter = piece_by("ama", [101])
  expect allows(before, "ama", state => state.strips.put(first_strip, shorter))
  expect allows(begun(), "ama", state => state.strips.put(first_strip, piece_by("ama", [])))
  other = each("kofi", "nana")
  expect breaks(
    "a piece is the work of one weaver",
    before,
    other,
    state => state.strips.put(first_strip, shorter),
  )
  wrong = piece_by("ama", each([], [102]))
  expect breaks(
    "a piece gets shorter only by its last measurement",
    before,
    "ama",
    state => state.strips.put(first_strip, wrong),
  )
  expect breaks("an issued plan and its strips don't change", issued(), "ama", state => {
    state.strips.put(("stole", 0), piece_by("ama", []))
  })
}

test "a set-aside piece is the one that was there" {
  rule = "a set-aside piece is the one that was there"
  before = each(entered(), begun())
  expect breaks(rule, before, "nana", state => state.set_aside.put(first_strip, [amas_piece]))

  // An unbegun strip may go without a record, but not with a false one.
  var claimed = entered()
  claimed.strips.insert(first_strip, piece_by("ama", []))
  expect allows(claimed, "nana", state => set_aside(edit state, [piece_by("ama", [])]))
  false_piece = each(amas_piece, piece_by("kofi", []))
  expect breaks(rule, claimed, "nana", state => set_aside(edit state, [false_piece]))
}

test "only the master sets a strip aside" {
  rule = "only the master sets aside or brings back"
  expect breaks(rule, begun(), "ama", state => set_aside(edit state, [amas_piece]))
}

const kofis_piece = piece_by("kofi", [102], 2)
const yaws_piece = piece_by("yaw", [104, 98], 3)

// The first strip's record has three pieces, and it may be claimed again.
fn shelved(current: Piece? = none) -> State {
  var state = entered()
  state.set_aside.put(first_strip, [amas_piece, kofis_piece, yaws_piece])
  if current is some(piece) { state.strips.put(first_strip, piece) }
  state
}

// Makes `piece` the first strip, and leaves these pieces on its record.
fn bring_back(edit state: State, piece: Piece, pieces: List<Piece>) {
  state.strips.put(first_strip, piece.brought_back())
  state.set_aside.put(first_strip, pieces)
}

test "only the master brings a piece back" {
  rule = "only the master sets aside or brings back"
  rest: List<Piece> = [kofis_piece, yaws_piece]
  expect allows(shelved(), "nana", state => bring_back(edit state, amas_piece, rest))
  expect breaks(
    rule,
    shelved(),
    each("ama", "kofi"),
    state => bring_back(edit state, amas_piece, rest),
  )
}

const comes_back_unaltered = "a piece comes back unaltered, and no other is lost"

test "a piece comes back as the same strip, with just the weaver, lengths and number that it had" {
  rule = comes_back_unaltered
  rest: List<Piece> = [amas_piece, yaws_piece]
  expect allows(shelved(), "nana", state => bring_back(edit state, kofis_piece, rest))
  for altered in [
    piece_by("kofi", [103], 2),
    piece_by("kofi", [102, 98], 2),
    piece_by("ama", [102], 2),
    piece_by("kofi", [102], 4),
  ] {
    expect breaks(rule, shelved(), "nana", state => bring_back(edit state, altered, rest))
  }

  elsewhere: StripKey = ("cloth", 1)
  expect breaks(rule, shelved(), "nana", state => {
    state.strips.put(elsewhere, kofis_piece.brought_back())
    state.set_aside.put(first_strip, rest)
  })
}

test "a piece that comes back leaves the record, and the others stay as they were" {
  rule = comes_back_unaltered
  wrong: List<Piece> = each(
    [amas_piece, kofis_piece, yaws_piece],
    [amas_piece, kofis_piece],
    [yaws_piece, amas_piece],
    [amas_piece, amas_piece],
    [amas_piece],
  )

  expect breaks(rule, shelved(), "nana", state => bring_back(edit state, kofis_piece, wrong))
}

test "a piece that's displaced goes on record, just as it was" {
  rule = comes_back_unaltered
  displaced = piece_by(each("ama", "kofi"), each([], [101, 99]), 4)
  before = shelved(displaced)
  rest: List<Piece> = [amas_piece, yaws_piece]
  expect allows(before, "nana", state => bring_back(edit state, kofis_piece, rest + [displaced]))
  for wrong in [rest, rest + [piece_by("ama", [101], 4)]] {
    expect breaks(rule, before, "nana", state => bring_back(edit state, kofis_piece, wrong))
  }
}

const keeps_labels = "a piece keeps its number and its mark"

test "a piece gets the next number, and keeps it" {
  starts_anew = "a claim starts a piece with the next number"
  var restarted = entered()
  restarted.set_aside.put(first_strip, [piece_by("ama", [100], 4), piece_by("kofi", [], 2)])
  (before, right, rule) =
    each((entered(), 1, starts_anew), (restarted, 5, starts_anew), (begun(), 1, keeps_labels))
  for number in 1..=6 {
    piece = piece_by("ama", [100], number)
    expect broken_rule(before, "ama", state => state.strips.put(first_strip, piece))
      == if number == right { none } else { rule }
  }
}

test "a piece is marked just if it was brought back" {
  marked = amas_piece.brought_back()
  expect breaks(
    comes_back_unaltered,
    entered(),
    "ama",
    state => state.strips.put(first_strip, marked),
  )
  expect breaks(keeps_labels, begun(), "ama", state => state.strips.put(first_strip, marked))

  var before = entered()
  before.strips.put(first_strip, marked)
  expect breaks(keeps_labels, before, "ama", state => state.strips.put(first_strip, amas_piece))

  // Without its mark, it's taken for a claim.
  expect breaks("a weaver claims only what they know", shelved(), "nana", state => {
    state.strips.put(first_strip, kofis_piece)
    state.set_aside.put(first_strip, [amas_piece, yaws_piece])
  })
}

test "numbering a strip's old pieces changes their numbers, and nothing else" (
  lengths: List<Length>,
  is_claimed: Bool,
) {
  var state = woven()
  state.plans.put("cloth", plan_of(state, [3, 2, 1]))
  if not is_claimed {
    state.plans.remove("cloth")
    state.strips.remove(first_strip)
  }

  state.set_aside.put(first_strip, lengths.map(length => piece_by("yaw", [length])))
  expect allows(state, "", after => after.number_pieces(first_strip))
  state.number_pieces(first_strip)
  expect state.set_aside_for(first_strip)
    == List.filled_by(lengths.size, at => piece_by("yaw", [lengths[at]], at + 1))
  last = piece_by("ama", [100, 100], lengths.size + 1)
  expect state.strips.get(first_strip) == if is_claimed { some(last) } else { none }
  for index in 1..3 {
    expect state.strips.get(("cloth", index)) == woven().strips.get(("cloth", index))
  }

  expect state.plans.get("cloth") == if is_claimed { some(plan_of(state, [3, 2, 1])) } else { none }
}

type Extra =
  | skills
  | order
  | stagger
  | closed
  | piece_weaver
  | piece_length
  | piece_mark
  | piece_lost
  | piece_added
  | record_length
  | record_reversed
  | record_shorter
  | record_longer
  | record_lost
  | place_shift
  | place_strip
  | place_lost
  | seam
  | plan_lost

test "numbering old pieces is refused if it changes anything but their numbers" {
  rule = "numbering old pieces changes nothing but their numbers"
  var before = woven()
  before.plans.put("cloth", plan_of(before, [1, 2, 3]))
  before.set_aside.put(first_strip, [amas_piece, piece_by("kofi", [102])])
  extra = each(Extra.all)
  expect breaks(rule, before, each("", "nana"), state => {
    state.number_pieces(first_strip)
    edit piece = state.strips.get_to_edit(first_strip) else panic("it's claimed")
    edit record = state.set_aside.get_to_edit(first_strip) else panic("it has a record")
    edit made = state.plans.get_to_edit("cloth") else panic("it's issued")
    match extra {
      :skills => state.skills.put("ama", Skills { patterns: [] })
      :order => state.orders.put("stole", order_of(["a"]))
      :stagger => state.staggers.put("cloth", 5)
      :closed => state.closed.put("cloth", true)
      :piece_weaver => piece.weaver.name = "kofi"
      :piece_length => piece.measured[0] = 101
      :piece_mark => piece.was_brought_back = true
      :piece_lost => state.strips.remove(first_strip)
      :piece_added => state.strips.put(("cloth", 3), amas_piece)
      :record_length => record[1].measured[0] = 101
      :record_reversed => record.reverse()
      :record_shorter => record.truncate(1)
      :record_longer => record.push(yaws_piece)
      :record_lost => state.set_aside.remove(first_strip)
      :place_shift => made.places[2].shift_mm = 1
      :place_strip => made.places[0].strip = 3
      :place_lost => made.places.truncate(2)
      :seam => made.seams[1].fit.verdict = :approved
      :plan_lost => state.plans.remove("cloth")
    }
  })
}

test "numbering old pieces sets no role" {
  expect rule_broken_by_giving(access.worker_role, access.master_role, after: State { repairs: 1 })
    == "numbering old pieces sets no role"
}

test "only the master closes or reopens an order" {
  rule = "only the master closes or reopens an order"
  var before = entered()
  expect allows(before, "nana", state => state.closed.put("cloth", true))
  expect breaks(rule, before, "ama", state => state.closed.put("cloth", true))
  before.closed.put("cloth", true)
  expect breaks(rule, before, "ama", state => state.closed.put("cloth", false))
  expect breaks(rule, before, "ama", state => state.closed.remove("cloth"))
}

test "nobody claims a strip of a closed order, though a piece may come back" {
  rule = "nobody claims a strip of a closed order"
  var before = shelved()
  unbegun = piece_by("ama", [], 4)
  before.closed.put("cloth", false)
  expect allows(before, "ama", state => state.strips.put(first_strip, unbegun))
  before.closed.put("cloth", true)
  expect breaks(rule, before, "ama", state => state.strips.put(first_strip, unbegun))
  expect allows(before, "nana", state => bring_back(edit state, amas_piece, [
    kofis_piece,
    yaws_piece,
  ]))
}

test "a strip has no more blocks than its design" {
  rule = "a strip has no more blocks than its design"
  (before, too_long) = (each(entered(), begun()), piece_by("ama", [100, 100, 100]))
  expect allows(before, "ama", state => state.strips.put(first_strip, piece_by("ama", [100, 100])))
  expect breaks(rule, before, "ama", state => state.strips.put(first_strip, too_long))
}

fn plan_crediting(name: Str) -> Plan { plan.make(design_of(["a"]), [piece_by(name, [100])], 0) }

fn issued() -> State {
  var state = entered()
  state.orders.insert("stole", order_of(["a"]))
  state.strips.insert(("stole", 0), piece_by("ama", [100]))
  state.plans.insert("stole", plan_crediting("ama"))
  state
}

test "only the master issues or withdraws a plan" {
  rule = "only the master issues or withdraws a plan"
  var state = issued()
  expect allows(state, "nana", after => after.plans.remove("stole"))
  expect breaks(rule, state, "ama", after => after.plans.remove("stole"))
  state.plans.remove("stole")
  expect allows(state, "nana", after => after.plans.put("stole", plan_crediting("ama")))
  expect breaks(rule, state, "ama", after => after.plans.put("stole", plan_crediting("ama")))
}

test "an issued plan and its strips don't change" {
  rule = "an issued plan and its strips don't change"
  expect breaks(rule, issued(), "nana", state => state.plans.put("stole", plan_crediting("kofi")))
  expect breaks(rule, issued(), "ama", state => state.strips.put(("stole", 0), piece_by("ama", [
    99,
  ])))
  expect allows(issued(), "ama", state => state.strips.put(first_strip, piece_by("ama", [])))
}

test "only the master sets a stagger" {
  rule = "only the master sets a stagger"
  expect allows(entered(), "nana", state => state.staggers.put("cloth", 5))
  expect breaks(rule, entered(), "ama", state => state.staggers.put("cloth", 5))
}

test "an issued plan's stagger doesn't change" {
  rule = "an issued plan's stagger doesn't change"
  var before = issued()
  expect allows(before, "nana", state => state.staggers.put("cloth", 5))
  expect breaks(rule, before, "nana", state => state.staggers.put("stole", 5))
  before.staggers.put("stole", 5)
  expect breaks(rule, before, "nana", state => state.staggers.put("stole", 4))
  expect breaks(rule, before, "nana", state => state.staggers.remove("stole"))
}

// Ama and Kofi have woven a cloth of three strips. The first and last are interchangeable.
// Its stagger is 4.
fn woven() -> State {
  var state = State {}
  state.orders.insert("cloth", order_of(["ab", "ba", "ab"]))
  state.staggers.insert("cloth", 4)
  state.strips.insert(("cloth", 0), piece_by("ama", [100, 100]))
  state.strips.insert(("cloth", 1), piece_by("kofi", [101, 100]))
  state.strips.insert(("cloth", 2), piece_by("ama", [106, 95]))
  state
}

// A plan that has the strips in this order, with true seams and the right weavers.
fn plan_of(state: State, order: [Int], shifts: [Int] = [0; max_strips]) -> Plan {
  pieces = order.map(number => state.strips.get(("cloth", number - 1)) else panic("it's woven"))
  places = List.filled_by(order.size, at => Place {
    strip: order[at],
    weaver: pieces[at].weaver,
    shift_mm: shifts[at],
    piece: pieces[at].number,
  })

  judged = List.filled_by(order.size - 1, at => Seam {
    left_strip: order[at],
    right_strip: order[at + 1],
    fit: seams.fit(pieces[at].measured, pieces[at + 1].measured, 3, shifts[at + 1] - shifts[at]),
  })

  Plan { places, seams: judged }
}

fn is_untrue(state: State, made: Plan, order_id: Str = "cloth") -> Bool {
  rule = "an issued plan is true to its order's strips"
  breaks(rule, state, "nana", after => after.plans.put(order_id, made))
}

test "an issued plan has each strip once, in a place that has its patterns" {
  for order in [[1, 2, 3], [3, 2, 1]] {
    expect allows(woven(), "nana", state => state.plans.put("cloth", plan_of(state, order)))
  }

  wrong: List<Int> = each([1, 2, 1], [2, 1, 3], [1, 2], [1, 2, 3, 1])
  expect is_untrue(woven(), plan_of(woven(), wrong))
}

type Slip =
  | wrong_weaver
  | wrong_name
  | wrong_piece
  | no_such_strip
  | approved
  | smaller_offset
  | unmarked
  | wrong_left
  | wrong_right
  | missing_seam
  | shifted_after_judging

test "an issued plan has the right weavers, pieces and marks" {
  var made = plan_of(woven(), [1, 2, 3])
  match each(Slip.all) {
    :wrong_weaver => made.places[1].weaver.id = "ama"
    :wrong_name => made.places[1].weaver.name = "ama"
    :wrong_piece => made.places[1].piece = 2
    :no_such_strip => made.places[0].strip = each(Int.min_value(), 0, 4)
    :approved => made.seams[1].fit.verdict = :approved
    :smaller_offset => made.seams[1].fit.worst_offset_mm = 4
    :unmarked => made.seams[1].fit.mismatches = []
    :wrong_left => made.seams[1].left_strip = 1
    :wrong_right => made.seams[0].right_strip = 3
    :missing_seam => made.seams.truncate(1)
    :shifted_after_judging => made.places[0].shift_mm = 2
  }

  expect is_untrue(woven(), made)
}

test "an issued plan shifts no strip beyond the stagger" {
  expect allows(
    woven(),
    "nana",
    state => state.plans.put("cloth", plan_of(state, [1, 2, 3], [4, 3, 0])),
  )
  for shifts in [[5, 3, 0], [0, 0, -1]] {
    expect is_untrue(woven(), plan_of(woven(), [1, 2, 3], shifts))
  }

  var unset = woven()
  unset.staggers.remove("cloth")
  expect is_untrue(unset, plan_of(unset, [1, 2, 3], [1, 0, 0]))
}

test "an issued plan has no step beyond the tolerance, even at a seam that it calls doubtful" {
  var made = plan_of(woven(), [1, 2, 3])
  made.places[0].shift_mm = 4
  made.seams[0].fit = seams.Fit { verdict: :doubtful, worst_offset_mm: 4, mismatches: [] }
  expect is_untrue(woven(), made)
}

test "an issued plan is for strips that are all woven, as they're measured now" {
  made = plan_of(woven(), [1, 2, 3])
  last: StripKey = ("cloth", 2)
  expect is_untrue(woven(), made, "no such order")

  var state = woven()
  state.strips.put(last, piece_by("ama", [107, 95]))
  expect is_untrue(state, made)
  state.strips.remove(last)
  expect is_untrue(state, made)

  for index in 0..3 { state.strips.put(("cloth", index), piece_by("ama", [100])) }
  expect is_untrue(state, plan_of(state, [1, 2, 3]))
}

// Every other writer waits while the rules run, and the store gives a change about a second.
fn is_allowed_in_time(before: State, user: Str, make_edit: fn(edit State)) -> Bool {
  tasks.isolated(limits: tasks.Limits { cpu: :total(1s) }, () => allows(before, user, make_edit))
}

fn change_in_time(edit state: State, user: Str, make_edit: fn(edit State)) {
  expect is_allowed_in_time(state, user, make_edit)
  make_edit(edit state)
}

// Its pieces differ only in their numbers.
fn long_record() -> List<Piece> { List.filled_by(20_000, at => piece_by("ama", [100], at + 1)) }

test "a strip can be set aside again, however long its record is" {
  latest = piece_by("ama", [100], 20_001)
  var before = entered()
  before.set_aside.put(first_strip, long_record())
  before.strips.put(first_strip, latest)
  expect is_allowed_in_time(
    before,
    "nana",
    state => set_aside(edit state, long_record() + [latest]),
  )
}

test "a piece can be brought back from either end of a long record" {
  var before = entered(), rest = long_record()
  before.set_aside.put(first_strip, rest)
  chosen = rest.remove(each(0, rest.size - 1))
  expect is_allowed_in_time(before, "nana", state => bring_back(edit state, chosen, rest))
}

test "every kind of change is checked in time, for the largest order and a long record" {
  column = "a".repeat(max_blocks)
  order = order_of(List.filled(max_strips, column[..]))
  skills = Skills { patterns: List.filled(max_known_patterns, "a") }
  unbegun = piece_by("ama", [], 20_001)
  finished = Piece { ..unbegun, measured: List.filled(max_blocks, 100) }
  var state = State {}
  state.set_aside.put(first_strip, long_record())
  for index in 1..max_strips { state.strips.put(("cloth", index), finished) }

  change_in_time(edit state, "nana", after => after.orders.put("cloth", order))
  change_in_time(edit state, "nana", after => after.staggers.put("cloth", 50))
  change_in_time(edit state, "nana", after => after.skills.put("ama", skills))
  change_in_time(edit state, "ama", after => after.strips.put(first_strip, unbegun))
  change_in_time(edit state, "ama", after => after.strips.remove(first_strip))
  change_in_time(edit state, "ama", after => after.strips.put(first_strip, finished))

  made = plan_of(state, List.filled_by(max_strips, index => index + 1))
  change_in_time(edit state, "nana", after => after.plans.put("cloth", made))
  change_in_time(edit state, "nana", after => after.plans.remove("cloth"))
  change_in_time(edit state, "nana", after => set_aside(edit after, long_record() + [finished]))
  change_in_time(edit state, "nana", after => bring_back(edit after, finished, long_record()))
}
