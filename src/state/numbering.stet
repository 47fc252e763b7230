// Numbers the pieces that an earlier version saved. It's done once, as the server starts.
part of state

// Call this before serving. Pieces that were saved before they had numbers all read as number 1, so
// a strip that has several such pieces hasn't been numbered yet.
pub fn number_old_pieces() {
  saved = database.state()
  for key in saved.set_aside.all().keys() {
    var pieces = saved.set_aside_for(key)
    if saved.strips.get(key) is some(piece) { pieces.push(piece) }
    if pieces.count(each => each.number == 1) > 1 {
      database.change(rules.no_caller(), (state, _) => state.number_pieces(key))
    }
  }
}

// Numbers a strip's pieces from 1, with the one in the cloth last, and has any plan name that one.
fn State.number_pieces(edit self, key: StripKey) {
  last = @set_aside_for(key).size + 1
  _ = @set_aside.update(key, pieces => {
    for at in 0..pieces.size { pieces[at].number = at + 1 }
  })

  _ = @strips.update(key, piece => { piece.number = last })
  _ = @plans.update(key.0, issued => {
    for edit place in issued.places {
      if place.strip == key.1 + 1 { place.piece = last }
    }
  })

  @repairs += 1
}

// This takes the place of the other rules, which let no piece's number change.
fn numbering_rules(before: State, after: State, edit tx: Tx) {
  // Every field is named, so that a new table can't be left out.
  State { skills, orders, strips, set_aside, plans, staggers, closed, repairs: _ } = after
  only_numbers = skills.all_changes(before.skills, (_, _, _) => false)
    and orders.all_changes(before.orders, (_, _, _) => false)
    and staggers.all_changes(before.staggers, (_, _, _) => false)
    and closed.all_changes(before.closed, (_, _, _) => false)
    and strips.all_changes(before.strips, (_, earlier, later) => {
      (earlier, later) is (some(was), some(now)) and is_same_piece(was, now)
    })
    and set_aside.all_changes(before.set_aside, (_, earlier, later) => {
      (earlier, later) is (some(was), some(now)) and is_same_record(was, now)
    })
    and plans.all_changes(before.plans, (_, earlier, later) => {
      (earlier, later) is (some(was), some(now)) and is_same_plan(was, now)
    })

  kept_all_else =
    tx.keeps_rule("numbering old pieces changes nothing but their numbers", only_numbers)
  proved require kept_all_else

  tx.guard_rule("numbering old pieces sets no role", tx.members.new_roles().is_empty())
}

// These three compare everything except piece numbers.
fn is_same_piece(was: Piece, now: Piece) -> Bool { Piece { ..was, number: now.number } == now }

fn is_same_record(was: [Piece], now: [Piece]) -> Bool {
  was.size == now.size and every at, piece in was { is_same_piece(piece, now[at]) }
}

fn is_same_plan(was: Plan, now: Plan) -> Bool {
  Plan { places, seams } = was
  seams == now.seams and places.size == now.places.size and every at, place in places {
    Place { ..place, piece: now.places[at].piece } == now.places[at]
  }
}
