// Numbers the pieces that an earlier version saved. It's done once, as the server starts.
part of state

// Call this before serving. Pieces that were saved before they had numbers all read as piece 1, so
// a strip that has several such pieces hasn't been numbered yet.
pub fn number_old_pieces() {
  saved = database.state()
  for key in saved.set_aside.all().keys() {
    var pieces = saved.set_aside_for(key)
    if saved.strips.get(key) is some(piece) { pieces.push(piece) }
    if pieces.count(each => each.number == 1) > 1 {
      database.change(rules.no_caller(), (state, _) => state.number_pieces(key))
    }
  }
}

// Numbers a strip's pieces from 1, with the one in the cloth last, and has any plan name that one.
fn State.number_pieces(edit self, key: StripKey) {
  var pieces = @set_aside_for(key)
  for at in 0..pieces.size { pieces[at].number = at + 1 }
  last = pieces.size + 1
  @set_aside.put(key, pieces)
  _ = @strips.update(key, piece => { piece.number = last })
  _ = @plans.update(key.0, issued => {
    for edit place in issued.places {
      if place.strip == key.1 + 1 { place.piece = last }
    }
  })

  @repairs += 1
}
