// The stored data, and the rules that every change to it has to pass.
import error
import unicode
import server/rules
import server/saved_state { Tx }
import server/store
import ./access
import ./design { can_weave, Design, Pattern, Stagger }
import ./plan { Plan }
import ./piece { Piece, PieceNumber }

pub type Title = Text
  where it.size <= 400 and not unicode.trim(it).is_empty(), "must be a title of up to 400 bytes"

pub data Order { title: Title, design: Design }

pub const max_known_patterns = 500

pub type KnownPatterns = List<Pattern> where it.size <= max_known_patterns

// A sewer needn't know any patterns.
pub data Skills { patterns: KnownPatterns }

// An order's id, and the strip's column in its design.
pub type StripKey = (Text, Int)

pub type State {
  pub skills: store.Table<Text, Skills> = store.Table(),  // by member
  pub orders: store.Table<Text, Order> = store.Table(),
  pub strips: store.Table<StripKey, Piece> = store.Table(),           // the piece in the cloth
  pub set_aside: store.Table<StripKey, List<Piece>> = store.Table(),  // earlier tries at a strip
  pub plans: store.Table<Text, Plan> = store.Table(),                 // by order, once issued
  pub staggers: store.Table<Text, Stagger> = store.Table(),           // by order, once set
  pub closed: store.Table<Text, Bool> = store.Table(),                // by order, once set

  // Only `number_pieces` adds to this, and the rules let that change through.
  repairs: Int = 0,
}

pub State is store.Tables

pub const database = saved_state.Database<State>.new()

pub fn State.skills_of(self, member_id: Str) -> Skills {
  @skills.get(member_id) else Skills { patterns: [] }
}

pub fn State.set_aside_for(self, key: StripKey) -> List<Piece> { @set_aside.get(key) else [] }

// The number of the piece that a claim on this strip would start.
pub fn State.next_piece_number(self, key: StripKey) -> PieceNumber {
  claim every earlier in @set_aside_for(key) { earlier.number < result }
  claim result == 1 or any earlier in @set_aside_for(key) { earlier.number + 1 == result }

  var highest = 0
  for earlier in @set_aside_for(key) { highest = max(highest, earlier.number) }
  highest + 1
}

pub fn State.stagger_of(self, order_id: Str) -> Stagger { @staggers.get(order_id) else 0 }

pub fn State.is_closed(self, order_id: Str) -> Bool { @closed.get(order_id) else false }

pub fn State.check_not_issued(self, order_id: Str) {
  if @plans.has(order_id) {
    fail error.conflict("That order's plan has been issued to the sewer.", code: "plan_issued")
  }
}

fn State.is_qualified(self, member_id: Str, key: StripKey) -> Bool {
  (order_id, index) = key
  order = @orders.get(order_id) else return false
  skills = @skills.get(member_id) else return false
  0 <= index < order.design.strip_count() and can_weave(skills.patterns, order.design, index)
}

// The piece at each of an order's strips, from left to right, as far as the first that's unclaimed.
pub fn State.pieces_in_cloth(self, order_id: Str, design: Design) -> List<Piece> {
  claim result.size <= design.strip_count()
  claim every index, piece in result { @strips.row((order_id, index)) == piece }
  claim result.size == design.strip_count() or @strips.row((order_id, result.size)) is none

  var found = List<Piece>()
  for index in 0..design.strip_count() { found.push(@strips.get((order_id, index)) else break) }
  found
}

// Call this before serving. Pieces that were saved before they had numbers all read as piece 1, so
// a strip that has several such pieces hasn't been numbered yet.
pub fn number_old_pieces() {
  saved = database.state()
  for key in saved.set_aside.all().keys() {
    var pieces = saved.set_aside_for(key)
    if saved.strips.get(key) is some(piece) { pieces.push(piece) }
    if pieces.count(each => each.number == 1) > 1 {
      database.change(rules.no_caller(), (state, _) => state.number_pieces(key))
    }
  }
}

// Numbers a strip's pieces from 1, with the one in the cloth last, and has any plan name that one.
fn State.number_pieces(edit self, key: StripKey) {
  var pieces = @set_aside_for(key)
  for at in 0..pieces.size { pieces[at].number = at + 1 }
  last = pieces.size + 1
  @set_aside.put(key, pieces)
  _ = @strips.update(key, piece => { piece.number = last })
  _ = @plans.update(key.0, issued => {
    for edit place in issued.places {
      if place.strip == key.1 + 1 { place.piece = last }
    }
  })

  @repairs += 1
}

// Whether a piece has moved, just as it was, from the cloth to the end of its strip's record.
fn State.has_set_aside(self, before: State, key: StripKey) -> Bool {
  was = before.strips.get(key) else return false
  not @strips.has(key) and @set_aside_for(key) == before.set_aside_for(key) + [was]
}

// Whether `rest` is `pieces` without one that has been brought back as `piece`.
fn is_taken_from(pieces: [Piece], piece: Piece, rest: [Piece]) -> Bool {
  claim result == any at in 0..pieces.size {
    pieces[at].brought_back() == piece and rest == pieces[..at] + pieces[at + 1..]
  }

  if rest.size + 1 != pieces.size { return false }

  // Trying every position would take too long on a record of many pieces that are alike.
  var at = 0
  while at < rest.size and rest[at] == pieces[at] { at += 1 }
  pieces[at].brought_back() == piece and rest[at..] == pieces[at + 1..]
}

// Whether a piece has moved, just as it was, from a strip's set-aside record to the cloth, and any
// piece that was there has moved to the end of that record.
fn State.has_brought_back(self, before: State, key: StripKey) -> Bool {
  // So it takes a master.
  claim if result { @set_aside_for(key) != before.set_aside_for(key) }

  piece = @strips.get(key) else return false
  var rest = @set_aside_for(key)
  if before.strips.get(key) is some(displaced) {
    if displaced.number == piece.number or rest.pop() != displaced { return false }
  }

  is_taken_from(before.set_aside_for(key), piece, rest)
}

spec fn State.tells_pieces_apart(self, key: StripKey) -> Bool {
  pieces: [Piece] = @set_aside.row(key) else []
  every at, one in pieces {
    @strips.row(key)?.number != one.number
      and every earlier in 0..at { pieces[earlier].number != one.number }
  }
}

pub State is saved_state.Stored {
  keeps_members = true

  fn rules(before: State, after: State, edit tx: Tx) {
    if after.repairs > before.repairs { return }

    State { skills, orders, strips, set_aside, plans, staggers, closed, .. } = after

    // The rules read roles and skills for themselves, so a slip in a route's helper fails a proof.
    is_master = tx.role >= access.master_role

    // These two are only guarded, since the prover couldn't show them even of a change that sets no
    // role. The second means that the workshop always has a master left.
    no_new_master = tx.members.new_roles().all(given => given.role < access.master_role)
    tx.guard_rule("nobody is promoted to master", no_new_master)

    master_stays = tx.members.new_roles().all(given => is_master and given.id != tx.user_id)
    tx.guard_rule("only a master sets a role, and never their own", master_stays)

    master_vouches = skills.all_changes(before.skills, (_, _, _) => is_master)
    kept_vouching = tx.keeps_rule("only the master says who knows a pattern", master_vouches)
    proved require kept_vouching

    orders_are_fixed = orders.all_old_rows(before.orders, _ => false)
    kept_orders_fixed = tx.keeps_rule("an order is never altered", orders_are_fixed)
    proved require kept_orders_fixed

    master_enters = orders.all_changes(before.orders, (_, _, _) => is_master)
    kept_entering = tx.keeps_rule("only the master enters an order", master_enters)
    proved require kept_entering

    master_closes = closed.all_changes(before.closed, (_, _, _) => is_master)
    kept_closing = tx.keeps_rule("only the master closes or reopens an order", master_closes)
    proved require kept_closing

    workers_only = strips.all_changes(before.strips, (_, _, _) => tx.role >= access.worker_role)
    kept_workers = tx.keeps_rule("only someone in the workshop changes a strip", workers_only)
    proved require kept_workers

    // The rules on claims and credit make an exception for a piece that's brought back, since it's
    // the master who acts, and not its weaver.
    claims_are_qualified = strips.all_changes(before.strips, (key, earlier, _) => {
      earlier is not none
        or before.is_qualified(tx.user_id, key)
        or after.has_brought_back(before, key)
    })

    kept_qualified = tx.keeps_rule("a weaver claims only what they know", claims_are_qualified)
    proved require kept_qualified

    claims_are_open = strips.all_changes(before.strips, (key, earlier, _) => {
      earlier is not none or before.closed.get(key.0) != true or after.has_brought_back(before, key)
    })

    kept_open = tx.keeps_rule("nobody claims a strip of a closed order", claims_are_open)
    proved require kept_open

    weaver_acts = strips.all_changes(before.strips, (key, earlier, later) => {
      is_own_work = match (earlier, later) {
        (none, some(piece)) => piece.weaver.id == tx.user_id
        (some(was), some(piece)) => piece.weaver.id == tx.user_id and piece.weaver == was.weaver
        (_, none) => true
      }

      is_own_work or after.has_brought_back(before, key)
    })

    kept_weaver_acts = tx.keeps_rule("a strip is the work of one weaver", weaver_acts)
    proved require kept_weaver_acts

    // The name is what a plan shows, so the right id isn't enough. Only a test can have a worker's
    // role without an account.
    own_name = tx.members.get(tx.user_id)?.name
    names_are_true = strips.all_changes(before.strips, (key, earlier, later) => {
      earlier is not none
        or own_name is none
        or later?.weaver.name == own_name
        or after.has_brought_back(before, key)
    })

    kept_names = tx.keeps_rule("a strip is claimed in its weaver's own name", names_are_true)
    proved require kept_names

    numbers_last = strips.all_changes(before.strips, (key, earlier, later) => {
      piece = later else return true
      piece.number == (earlier?.number else before.next_piece_number(key))
        or after.has_brought_back(before, key)
    })

    kept_numbers = tx.keeps_rule("a piece gets the next number, and keeps it", numbers_last)
    proved require kept_numbers

    // So no change leaves two of a strip's pieces with the same number.
    if not tx.skips_proof {
      proved require every key: StripKey {
        if before.tells_pieces_apart(key) { after.tells_pieces_apart(key) }
      }
    }

    // `has_brought_back` holds only if the piece is marked.
    marks_are_true = strips.all_changes(before.strips, (key, earlier, later) => {
      piece = later else return true
      piece.was_brought_back == (earlier?.was_brought_back else false)
        or after.has_brought_back(before, key)
    })

    kept_marks = tx.keeps_rule("a piece is marked just if it was brought back", marks_are_true)
    proved require kept_marks

    holder_lets_go = strips.all_changes(before.strips, (_, earlier, later) => {
      later is not none or is_master or earlier?.weaver.id == tx.user_id
    })

    kept_holder = tx.keeps_rule("only its weaver or the master frees a strip", holder_lets_go)
    proved require kept_holder

    // A weaver may take back her last measurement.
    work_is_credited = strips.all_changes(before.strips, (key, earlier, later) => {
      match (earlier, later) {
        (some(was), some(piece)) => piece.measured.size >= was.measured.size
          or piece.measured == was.measured[..was.measured.size - 1]
          or after.has_brought_back(before, key)
        (some(was), none) => was.measured.is_empty() or after.has_set_aside(before, key)
        (none, _) => true
      }
    })

    credit_lasts = set_aside.all_changes(before.set_aside, (key, _, _) => {
      pieces = before.set_aside_for(key)
      after.set_aside_for(key).first_items(pieces.size) == pieces
        or after.has_brought_back(before, key)
    })

    kept_credit = tx.keeps_rule("woven work stays on record", work_is_credited and credit_lasts)
    proved require kept_credit

    pieces_are_real = set_aside.all_changes(before.set_aside, (key, _, _) => {
      after.has_set_aside(before, key) or after.has_brought_back(before, key)
    })

    kept_pieces = tx.keeps_rule("a set-aside piece is the strip that was there", pieces_are_real)
    proved require kept_pieces

    master_moves_pieces = set_aside.all_changes(before.set_aside, (_, _, _) => is_master)
    kept_setter = tx.keeps_rule("only the master sets aside or brings back", master_moves_pieces)
    proved require kept_setter

    strips_fit = strips.all_changes(before.strips, ((order_id, _), _, later) => {
      piece = later else return true
      orders.read(order_id, order => piece.measured.size <= order.design.rows.size) else false
    })

    kept_fit = tx.keeps_rule("a strip has no more blocks than its design", strips_fit)
    proved require kept_fit

    master_issues = plans.all_changes(before.plans, (_, _, _) => is_master)
    kept_issuing = tx.keeps_rule("only the master issues or withdraws a plan", master_issues)
    proved require kept_issuing

    plans_are_fixed =
      plans.all_changes(before.plans, (_, earlier, later) => earlier is none or later is none)
    strips_are_fixed =
      strips.all_changes(before.strips, ((order_id, _), _, _) => not plans.has(order_id))
    kept_plan = tx.keeps_rule(
      "an issued plan and its strips don't change",
      plans_are_fixed and strips_are_fixed,
    )
    proved require kept_plan

    master_staggers = staggers.all_changes(before.staggers, (_, _, _) => is_master)
    kept_staggering = tx.keeps_rule("only the master sets a stagger", master_staggers)
    proved require kept_staggering

    staggers_are_fixed =
      staggers.all_changes(before.staggers, (order_id, _, _) => not plans.has(order_id))
    kept_stagger = tx.keeps_rule("an issued plan's stagger doesn't change", staggers_are_fixed)
    proved require kept_stagger

    // It stays true, since the order, its strips and its stagger can't change while it's issued.
    plans_are_true = plans.all_changes(before.plans, (order_id, _, later) => {
      issued = later else return true
      order = orders.get(order_id) else return false
      issued.is_true_to(
        order.design,
        after.pieces_in_cloth(order_id, order.design),
        after.stagger_of(order_id),
      )
    })

    kept_true = tx.keeps_rule("an issued plan is true to its order's strips", plans_are_true)
    proved require kept_true
  }
}
