// A plain model of the workshop, written from README.md, for against_model.tests to compare the
// server with. It shares no logic with the server.
import json { Json }
import ../design { Length }
import ../sliding_model

// Nana is the master.
pub type Person = nana | ama | kofi

// Both cloths are two strips of two blocks, as `samples.design_of` makes them, so a plan never
// gains by moving a strip.
pub table Cloth | first: Str | second: Str {
  plain         | "ab"       | "ab"
  mixed         | "ba"       | "ac"
}

pub type Number = Int where 1 <= it <= 2
pub type Measurement = Int where 85 <= it <= 115
pub type Stagger = Int where -1 <= it <= 51
pub type PieceNumber = Int where 0 <= it <= 4
pub data Slot { cloth: Cloth, number: Number }

// Each is taken at a slot, which names the strip or the order that it's about, if any. A report and
// a take-back may name a piece.
pub type Action =
  | claim_strip
  | report(PieceNumber?, Number, Measurement)
  | take_back(PieceNumber?, Number)
  | release
  | set_aside
  | bring_back(PieceNumber)
  | set_stagger(Stagger)
  | set_closed(Bool)
  | issue
  | withdraw
  | admit_kofi(knows_c: Bool)
  | dismiss_kofi
  | change_password
  | set_password(Person)

data Piece { number: Int, weaver: Person, measured: List<Int> = [], came_back: Bool = false }

pub type Workshop {
  known: Map<Person, Text> = Map.of_pairs([(:nana, ""), (:ama, "ab")]),  // just those let in
  strips: Map<Slot, Piece> = Map(),
  set_aside: List<(Slot, Piece)> = [],
  issued: Set<Cloth> = Set(),
  closed: Set<Cloth> = Set(),
  staggers: Map<Cloth, Int> = Map(),
}

pub fn Workshop.new() -> Workshop { Workshop {} }

pub fn slots(cloth: Cloth) -> List<Slot> { [Slot { cloth, number: 1 }, Slot { cloth, number: 2 }] }

fn Slot.patterns(self) -> Str {
  if @number == 1 { @cloth.first } else { @cloth.second }
}

fn Workshop.knows(self, person: Person, slot: Slot) -> Bool {
  slot.patterns().bytes.all(pattern => (@known.get(person) else "").bytes.has(pattern))
}

fn Workshop.measured(self, slot: Slot) -> List<Int> { @strips.get(slot)?.measured else [] }

fn Workshop.pieces_of(self, slot: Slot) -> List<Piece> {
  @set_aside.filter(entry => entry.0 == slot).map(entry => entry.1)
}

pub fn Workshop.is_closed(self, cloth: Cloth) -> Bool { @closed.has(cloth) }

pub fn Workshop.is_woven(self, cloth: Cloth) -> Bool {
  slots(cloth).all(slot => @measured(slot).size == 2)
}

fn Workshop.refusal_to_measure(self, person: Person, slot: Slot, named: Int?) -> Int? {
  if named == 0 { return 400 }
  if @issued.has(slot.cloth) { return 409 }
  piece = @strips.get(slot) else return 409
  if piece.weaver != person { return 403 }
  if named is none and piece.came_back { return 409 }
  if named is some(number) and number != piece.number { return 409 }
  none
}

// Returns the status that the server should reply with.
pub fn Workshop.act(edit self, person: Person, slot: Slot, action: Action) -> Int {
  is_open_to_workers = action is :claim_strip | :report(_, _, _) | :take_back(_, _) | :release
  has_role = @known.has(person) and (is_open_to_workers or person == :nana)
  if not has_role and action is not :change_password { return 403 }

  cloth = slot.cloth
  match action {
    :claim_strip => {
      if @is_closed(cloth) or @strips.has(slot) { return 409 }
      if not @knows(person, slot) { return 403 }
      highest = @pieces_of(slot).map(piece => piece.number).max() else 0
      @strips[slot] = Piece { number: highest + 1, weaver: person }
      201
    }
    :report(named, block, length) => {
      if @refusal_to_measure(person, slot, named) is some(status) { return status }
      edit piece = @strips.get(slot) else panic("it's claimed")
      if block > piece.measured.size + 1 { return 409 }
      piece.measured.grow_to(block, 0)
      piece.measured[block - 1] = length
      200
    }
    :take_back(named, block) => {
      if @refusal_to_measure(person, slot, named) is some(status) { return status }
      edit piece = @strips.get(slot) else panic("it's claimed")
      if block != piece.measured.size { return 409 }
      piece.measured.truncate(block - 1)
      200
    }
    :release => {
      if @issued.has(cloth) { return 409 }
      piece = @strips.get(slot) else return 409
      if person != piece.weaver and person != :nana { return 403 }
      if not piece.measured.is_empty() { return 409 }
      _ = @strips.swap_remove(slot)
      204
    }
    :set_aside => {
      if @issued.has(cloth) { return 409 }
      @set_aside.push((slot, @strips.swap_remove(slot) else return 409))
      204
    }
    :bring_back(number) => {
      if number < 1 { return 400 }
      if @strips.get(slot)?.number == number { return 409 }
      chosen =
        @set_aside.find_where(entry => entry.0 == slot and entry.1.number == number) else return 404
      if @issued.has(cloth) { return 409 }
      if @strips.swap_remove(slot) is some(displaced) { @set_aside.push((slot, displaced)) }
      @strips[slot] = Piece { ..@set_aside.remove(chosen).1, came_back: true }
      204
    }
    :set_stagger(stagger) => {
      if not (0 <= stagger <= 50) { return 400 }
      if @issued.has(cloth) { return 409 }
      @staggers[cloth] = stagger
      204
    }
    :set_closed(is_closed) => {
      _ = if is_closed { @closed.add(cloth) } else { @closed.swap_remove(cloth) }
      204
    }
    :issue => if @is_woven(cloth) and @issued.add(cloth) { 201 } else { 409 }
    :withdraw => if @issued.swap_remove(cloth) { 204 } else { 404 }
    :admit_kofi(knows_c) => {
      @known[:kofi] = if knows_c { "abc" } else { "ab" }
      200
    }
    :dismiss_kofi => {
      _ = @known.swap_remove(:kofi)
      204
    }
    :change_password => 200
    :set_password(owner) => if owner == person { 403 } else { 204 }
  }
}

// What the server should show. Only a weaver's id is left out.
pub data Progress {
  number: Int,
  status: Text,
  piece: Int?,
  weaver: Text?,
  blocks_measured: Int,
  drift_mm: Int,
  measured_mm: List<Int>? = none,  // only if it's set aside
}

pub data Listing { strips: List<Progress>, claimable: List<Int>, set_aside: List<Progress> }
pub data Block { number: Int, pattern: Text, measured_mm: Int?, target_mm: Int? }
pub data Sheet { strip: Progress, blocks: List<Block> }
pub data Weaver { name: Text }
pub data Place { strip: Int, piece: Int, weaver: Weaver, shift_mm: Int }
pub data Mismatch { block: Int, offset_mm: Int }
pub data Fit { verdict: Text, worst_offset_mm: Int, mismatches: List<Mismatch> }
pub data Seam { left_strip: Int, right_strip: Int, fit: Fit }

pub data Plan {
  status: Text,
  stagger_mm: Int,
  doubtful_seams: Int,
  places: List<Place>,
  seams: List<Seam>,
  reweave: List<Int>,
}

pub Listing is Json
pub Sheet is Json
pub Plan is Json

fn progress(slot: Slot, piece: Piece?) -> Progress {
  measured: List<Int> = piece?.measured else []
  Progress {
    number: slot.number,
    status: if piece is none {
      "unclaimed"
    } else if measured.size < 2 {
      "weaving"
    } else {
      "woven"
    },
    piece: piece?.number,
    weaver: piece.map(held => "{held.weaver.name}"),
    blocks_measured: measured.size,
    drift_mm: measured.sum() - 100 * measured.size,
  }
}

pub fn Workshop.listing(self, cloth: Cloth, viewer: Person) -> Listing {
  var listing = Listing { strips: [], claimable: [], set_aside: [] }
  for slot in slots(cloth) {
    listing.strips.push(progress(slot, @strips.get(slot)))
    is_free = not @is_closed(cloth) and not @strips.has(slot)
    if is_free and @knows(viewer, slot) { listing.claimable.push(slot.number) }
    for piece in @pieces_of(slot) {
      listing.set_aside.push(Progress { ..progress(slot, piece), measured_mm: piece.measured })
    }
  }

  listing
}

pub fn Workshop.sheet(self, slot: Slot) -> Sheet {
  var blocks = List<Block>(), woven = 0
  for at in 0..2 {
    measured_mm = @measured(slot).get(at)
    length = measured_mm else (100 * (at + 1) - woven).clamp(90, 110)
    target_mm = if measured_mm is none { some(length) } else { none }
    blocks.push(Block {
      number: at + 1,
      pattern: slot.patterns()[at..at + 1],
      measured_mm,
      target_mm,
    })

    woven += length
  }

  Sheet { strip: progress(slot, @strips.get(slot)), blocks }
}

fn Piece.stray(self) -> Int {
  max((@measured[0] - 100).abs(), (@measured.sum() - 200).abs())
}

fn Piece.placed(self, strip: Int, shift_mm: Int) -> Place {
  Place { strip, piece: @number, weaver: Weaver { name: @weaver.name }, shift_mm }
}

pub fn Workshop.plan(self, cloth: Cloth) -> Plan {
  [left, right] = slots(cloth).filter_map(slot => @strips.get(slot)) else panic("it's woven")
  stagger_mm = @staggers.get(cloth) else 0
  lengths = [left, right].map(piece => piece.measured.map(length => Length(length)))
  shifts = sliding_model.best(lengths, 3, stagger_mm).shifts
  start = shifts[1] - shifts[0]
  boundaries = [
    Mismatch { block: 1, offset_mm: start + right.measured[0] - left.measured[0] },
    Mismatch { block: 2, offset_mm: start + right.measured.sum() - left.measured.sum() },
  ]
  mismatches = boundaries.filter(boundary => boundary.offset_mm.abs() > 3)
  fit = Fit {
    verdict: if mismatches.is_empty() { "approved" } else { "doubtful" },
    worst_offset_mm: max(
      start.abs(),
      max(boundaries[0].offset_mm.abs(), boundaries[1].offset_mm.abs()),
    ),
    mismatches,
  }

  further_astray = if right.stray() > left.stray() { 2 } else { 1 }
  Plan {
    status: if @issued.has(cloth) { "issued" } else { "draft" },
    stagger_mm,
    doubtful_seams: if fit.verdict == "doubtful" { 1 } else { 0 },
    places: [left.placed(1, shifts[0]), right.placed(2, shifts[1])],
    seams: [Seam { left_strip: 1, right_strip: 2, fit }],
    reweave: if fit.verdict == "doubtful" { [further_astray] } else { [] },
  }
}
