// A strip is a column of the design, and a piece is one weaver's try at it. A claimed strip has one
// piece in the cloth, and any strip may have earlier ones that are set aside.
//
// In the code, `piece` is a Piece. Only the API's fields of that name hold its number.
import server/store
import ./design { Design, Length }

pub data Weaver { id: Text, name: Text }

// Tells a piece from the other tries at its strip, for as long as it's in the cloth or set aside.
pub type PieceNumber = Int where it >= 1

// `measured` has the length of each block so far. Pieces that were saved before they had numbers
// read as number 1, until `state.number_old_pieces` has run. A piece that `was_brought_back` is
// said to be marked, and a request has to name it to change its measurements.
pub data Piece {
  weaver: Weaver,
  measured: List<Length> = [],
  number: PieceNumber = 1,
  was_brought_back: Bool = false,
}

pub Piece is store.Row { number as "piece" }

pub fn Piece.brought_back(self) -> Piece { Piece { ..self, was_brought_back: true } }

pub fn Piece.is_woven(self, design: Design) -> Bool { @measured.size == design.rows.size }

// Records the next block's length, or corrects an earlier one. Returns false if that would skip a
// block, since every boundary after it would be unknown.
pub fn Piece.report(edit self, block: Size, length: Length) -> Bool {
  claim result == (block <= (old @measured).size)
  claim @weaver == old @weaver
  claim every at: Int {
    @measured.get(at) == if result and at == block { some(length) } else { (old @measured).get(at) }
  }

  if block > @measured.size { return false }
  if block == @measured.size { @measured.push(length) } else { @measured[block] = length }
  true
}

// Removes the last measurement. Returns false if that isn't this block's.
pub fn Piece.take_back(edit self, block: Size) -> Bool {
  if block != @measured.size - 1 { return false }
  @measured.truncate(block)
  true
}
