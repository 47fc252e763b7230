// The stored data, and the rules that every change to it has to pass.
part state/rules, state/strip_rules, state/numbering

import error
import unicode
import server/rules
import server/saved_state { Tx }
import server/store
import ./access
import ./design { can_weave, Design, Pattern, Stagger }
import ./plan { Place, Plan }
import ./piece { Piece, PieceNumber }

pub type Title = Text
  where it.size <= 400 and not unicode.trim(it).is_empty(), "must be a title of up to 400 bytes"

pub data Order { title: Title, design: Design }

pub const max_known_patterns = 500

pub type KnownPatterns = List<Pattern> where it.size <= max_known_patterns

// A sewer needn't know any patterns.
pub data Skills { patterns: KnownPatterns }

// An order's id, and the strip's column in its design.
pub type StripKey = (Text, Int)

pub type State {
  pub skills: store.Table<Text, Skills> = store.Table(),  // by member
  pub orders: store.Table<Text, Order> = store.Table(),
  pub strips: store.Table<StripKey, Piece> = store.Table(),           // the piece in the cloth
  pub set_aside: store.Table<StripKey, List<Piece>> = store.Table(),  // earlier tries at a strip
  pub plans: store.Table<Text, Plan> = store.Table(),                 // by order, once issued
  pub staggers: store.Table<Text, Stagger> = store.Table(),           // by order, once set
  pub closed: store.Table<Text, Bool> = store.Table(),                // by order, once set

  // Only `number_pieces` adds to this, and that change has `numbering_rules` in place of the rest.
  repairs: Int = 0,
}

pub State is store.Tables

pub const database = saved_state.Database<State>.new()

pub fn State.skills_of(self, member_id: Str) -> Skills {
  @skills.get(member_id) else Skills { patterns: [] }
}

pub fn State.set_aside_for(self, key: StripKey) -> List<Piece> { @set_aside.get(key) else [] }

// The number of the piece that a claim on this strip would start.
pub fn State.next_piece_number(self, key: StripKey) -> PieceNumber {
  claim every earlier in @set_aside_for(key) { earlier.number < result }
  claim result == 1 or any earlier in @set_aside_for(key) { earlier.number + 1 == result }

  var highest = 0
  for earlier in @set_aside_for(key) { highest = max(highest, earlier.number) }
  highest + 1
}

pub fn State.stagger_of(self, order_id: Str) -> Stagger { @staggers.get(order_id) else 0 }

pub fn State.is_closed(self, order_id: Str) -> Bool { @closed.get(order_id) else false }

pub fn State.check_not_issued(self, order_id: Str) {
  if @plans.has(order_id) {
    fail error.conflict("That order's plan has been issued to the sewer.", code: "plan_issued")
  }
}

// The piece at each of an order's strips, from left to right, as far as the first that's unclaimed.
pub fn State.pieces_in_cloth(self, order_id: Str, design: Design) -> List<Piece> {
  claim result.size <= design.strip_count()
  claim every index, piece in result { @strips.row((order_id, index)) == piece }
  claim result.size == design.strip_count() or @strips.row((order_id, result.size)) is none

  var found = List<Piece>()
  for index in 0..design.strip_count() { found.push(@strips.get((order_id, index)) else break) }
  found
}

pub State is saved_state.Stored {
  keeps_members = true

  // The rules read roles and skills for themselves, so a slip in a route's helper fails a proof.
  fn rules(before: State, after: State, edit tx: Tx) {
    if after.repairs > before.repairs { return numbering_rules(before, after, edit tx) }

    people_rules(before, after, edit tx)
    order_rules(before, after, edit tx)
    strip_rules(before, after, edit tx)
    plan_rules(before, after, edit tx)

    // No change leaves two of a strip's pieces with the same number. It's because this function has
    // a `proved require` of its own that those in the groups above are proved of each route.
    if not tx.skips_proof {
      proved require every key: StripKey {
        if before.tells_pieces_apart(key) { after.tells_pieces_apart(key) }
      }
    }
  }
}
