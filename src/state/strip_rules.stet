// The rules on strips and their pieces. Each kind of change has a group of its own:
// - Bringing back puts a marked piece in the cloth, where there was none with its number.
// - Claiming puts any other piece at a strip that had none.
// - Measuring is any other edit of the piece in the cloth.
// - Freeing leaves a strip with no piece in the cloth.
// - Setting aside is any change to a strip's record of earlier pieces, other than bringing back.
part of state

fn strip_rules(before: State, after: State, edit tx: Tx) {
  State { orders, strips, set_aside, .. } = after

  workers_only = strips.all_changes(before.strips, (_, _, _) => tx.role >= access.worker_role)
  kept_workers = tx.keeps_rule("only someone in the workshop changes a strip", workers_only)
  proved require kept_workers

  bringing_back_rules(before, after, edit tx)
  claiming_rules(before, after, edit tx)
  measuring_rules(before, after, edit tx)
  freeing_rules(before, after, edit tx)
  setting_aside_rules(before, after, edit tx)

  master_moves_pieces =
    set_aside.all_changes(before.set_aside, (_, _, _) => tx.role >= access.master_role)
  kept_setter = tx.keeps_rule("only the master sets aside or brings back", master_moves_pieces)
  proved require kept_setter

  strips_fit = strips.all_changes(before.strips, ((order_id, _), _, later) => {
    piece = later else return true
    orders.read(order_id, order => piece.measured.size <= order.design.rows.size) else false
  })

  kept_fit = tx.keeps_rule("a strip has no more blocks than its design", strips_fit)
  proved require kept_fit
}

spec fn State.tells_pieces_apart(self, key: StripKey) -> Bool {
  pieces: [Piece] = @set_aside.row(key) else []
  every at, one in pieces {
    @strips.row(key)?.number != one.number
      and every earlier in 0..at { pieces[earlier].number != one.number }
  }
}

fn is_bringing_back(earlier: Piece?, later: Piece?) -> Bool {
  later is some(piece) and piece.was_brought_back and earlier?.number != piece.number
}

fn bringing_back_rules(before: State, after: State, edit tx: Tx) {
  are_swapped = after.strips.all_changes(before.strips, (key, earlier, later) => {
    not is_bringing_back(earlier, later) or after.has_brought_back(before, key)
  })

  kept_swap = tx.keeps_rule("a piece comes back unaltered, and no other is lost", are_swapped)
  proved require kept_swap
}

// Whether a piece has moved from a strip's set-aside record to the cloth, marked but otherwise just
// as it was, and any piece that was there has moved to the end of that record.
fn State.has_brought_back(self, before: State, key: StripKey) -> Bool {
  // So it takes a master.
  claim if result { @set_aside_for(key) != before.set_aside_for(key) }

  piece = @strips.get(key) else return false
  var rest = @set_aside_for(key)
  if before.strips.get(key) is some(displaced) {
    if displaced.number == piece.number or rest.pop() != displaced { return false }
  }

  is_taken_from(before.set_aside_for(key), piece, rest)
}

// Whether `rest` is `pieces` without one that has been brought back as `piece`.
fn is_taken_from(pieces: [Piece], piece: Piece, rest: [Piece]) -> Bool {
  claim result == any at in 0..pieces.size {
    pieces[at].brought_back() == piece and rest == pieces[..at] + pieces[at + 1..]
  }

  if rest.size + 1 != pieces.size { return false }

  // The piece was where the two lists first differ.
  var at = 0
  while at < rest.size and rest[at] == pieces[at] { at += 1 }
  pieces[at].brought_back() == piece and rest[at..] == pieces[at + 1..]
}

inline fn all_claims(before: State, after: State, rule: fn(StripKey, Piece) -> Bool) -> Bool {
  after.strips.all_changes(before.strips, (key, earlier, later) => match (earlier, later) {
    (none, some(piece)) if not is_bringing_back(earlier, later) => rule(key, piece)
    else => true
  })
}

fn claiming_rules(before: State, after: State, edit tx: Tx) {
  are_qualified = all_claims(before, after, (key, _) => before.is_qualified(tx.user_id, key))
  kept_qualified = tx.keeps_rule("a weaver claims only what they know", are_qualified)
  proved require kept_qualified

  are_open = all_claims(before, after, (key, _) => before.closed.get(key.0) != true)
  kept_open = tx.keeps_rule("nobody claims a strip of a closed order", are_open)
  proved require kept_open

  // The name is what a plan shows, so the right id isn't enough. Only a test can have a worker's
  // role without an account.
  own_name = tx.members.get(tx.user_id)?.name
  are_own = all_claims(before, after, (_, piece) => {
    piece.weaver.id == tx.user_id and (own_name is none or piece.weaver.name == own_name)
  })

  kept_names = tx.keeps_rule("a strip is claimed in its weaver's own name", are_own)
  proved require kept_names

  are_next =
    all_claims(before, after, (key, piece) => piece.number == before.next_piece_number(key))
  kept_next = tx.keeps_rule("a claim starts a piece with the next number", are_next)
  proved require kept_next
}

fn State.is_qualified(self, member_id: Str, key: StripKey) -> Bool {
  (order_id, index) = key
  order = @orders.get(order_id) else return false
  skills = @skills.get(member_id) else return false
  0 <= index < order.design.strip_count() and can_weave(skills.patterns, order.design, index)
}

// `rule` is given each piece as it was, and as it is now.
inline fn all_measurings(before: State, after: State, rule: fn(Piece, Piece) -> Bool) -> Bool {
  after.strips.all_changes(before.strips, (_, earlier, later) => match (earlier, later) {
    (some(was), some(now)) if not is_bringing_back(earlier, later) => rule(was, now)
    else => true
  })
}

fn measuring_rules(before: State, after: State, edit tx: Tx) {
  weaver_acts = all_measurings(before, after, (was, now) => {
    now.weaver.id == tx.user_id and now.weaver == was.weaver
  })

  kept_weaver = tx.keeps_rule("a piece is the work of one weaver", weaver_acts)
  proved require kept_weaver

  labels_last = all_measurings(before, after, (was, now) => {
    now.number == was.number and now.was_brought_back == was.was_brought_back
  })

  kept_labels = tx.keeps_rule("a piece keeps its number and its mark", labels_last)
  proved require kept_labels

  work_lasts = all_measurings(before, after, (was, now) => {
    now.measured.size >= was.measured.size or now.measured == was.measured[..was.measured.size - 1]
  })

  kept_work = tx.keeps_rule("a piece gets shorter only by its last measurement", work_lasts)
  proved require kept_work
}

inline fn all_freeings(before: State, after: State, rule: fn(StripKey, Piece) -> Bool) -> Bool {
  after.strips.all_changes(before.strips, (key, earlier, later) => match (earlier, later) {
    (some(was), none) => rule(key, was)
    else => true
  })
}

fn freeing_rules(before: State, after: State, edit tx: Tx) {
  holder_lets_go = all_freeings(before, after, (_, was) => {
    tx.role >= access.master_role or was.weaver.id == tx.user_id
  })

  kept_holder = tx.keeps_rule("only its weaver or the master frees a strip", holder_lets_go)
  proved require kept_holder

  work_is_credited = all_freeings(before, after, (key, was) => {
    was.measured.is_empty() or after.has_set_aside(before, key)
  })

  kept_credit = tx.keeps_rule("woven work stays on record", work_is_credited)
  proved require kept_credit
}

inline fn all_settings_aside(before: State, after: State, rule: fn(StripKey) -> Bool) -> Bool {
  after.set_aside.all_changes(
    before.set_aside,
    (key, _, _) => is_bringing_back(before.strips.get(key), after.strips.get(key)) or rule(key),
  )
}

fn setting_aside_rules(before: State, after: State, edit tx: Tx) {
  record_lasts = all_settings_aside(before, after, key => {
    pieces = before.set_aside_for(key)
    after.set_aside_for(key).first_items(pieces.size) == pieces
  })

  kept_record = tx.keeps_rule("a piece leaves the record only to come back", record_lasts)
  proved require kept_record

  pieces_are_real = all_settings_aside(before, after, key => after.has_set_aside(before, key))
  kept_pieces = tx.keeps_rule("a set-aside piece is the one that was there", pieces_are_real)
  proved require kept_pieces
}

// Whether a piece has moved, just as it was, from the cloth to the end of its strip's record.
fn State.has_set_aside(self, before: State, key: StripKey) -> Bool {
  was = before.strips.get(key) else return false
  not @strips.has(key) and @set_aside_for(key) == before.set_aside_for(key) + [was]
}
