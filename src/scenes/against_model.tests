// Compares the server with the plain model in model.tests, over generated requests.
import json
import server/scenarios { Reply, TestClient, power_loss, start }
import ./model { Action, Cloth, Person, Slot, Workshop }
import ./steps {
  admit, bring_back, change_password, enter, hire, is_conflict, join, log_in, path_of, report,
  set_closed, set_password, set_stagger, take_back, with_server,
}

with scenarios

// The clients are in the order of `Person`, and the orders' paths in that of `Cloth`.
data Stage { clients: List<TestClient>, orders: List<Text> }

fn Stage.new() -> Stage {
  master = log_in("nana")
  Stage {
    clients: [master, hire(master, "ama", ["a", "b"]), join("kofi")],
    orders: Cloth.all.map(cloth => enter(master, [cloth.first, cloth.second])),
  }
}

fn Stage.order(self, cloth: Cloth) -> Str { @orders[Int(cloth)] }
fn Stage.strip(self, slot: Slot) -> Text { "{@order(slot.cloth)}/strips/{slot.number}" }

fn Stage.act(self, person: Person, action: Action) -> Reply {
  (client, kofi) = (@clients[Int(person)], @clients[Int(Person.kofi)])
  match action {
    :claim_strip(slot) => client.post("{@strip(slot)}/claim", "")
    :report(slot, block, length) => report(client, @strip(slot), block, length)
    :report_on(slot, piece, block, length) => report(client, @strip(slot), block, length, piece)
    :take_back(slot, piece, block) => take_back(client, @strip(slot), block, piece)
    :release(slot) => client.delete("{@strip(slot)}/claim")
    :set_aside(slot) => client.post("{@strip(slot)}/set-aside", "")
    :bring_back(slot, piece) => bring_back(client, @strip(slot), piece)
    :set_stagger(cloth, stagger) => set_stagger(client, @order(cloth), stagger)
    :set_closed(cloth, closed) => set_closed(client, @order(cloth), closed)
    :issue(cloth) => client.post("{@order(cloth)}/plan", "")
    :withdraw(cloth) => client.delete("{@order(cloth)}/plan")
    :admit_kofi(true) => admit(client, kofi, ["a", "b", "c"])
    :admit_kofi(false) => admit(client, kofi, ["a", "b"])
    :dismiss_kofi => client.delete(path_of(kofi))
    // These keep the password that `log_in` uses, but still replace its hash and end its tokens.
    :change_password => change_password(client, "{person.name} password", "{person.name} password")
    :set_password(owner) =>
      set_password(client, path_of(@clients[Int(owner)]), "{owner.name} password")
  }
}

// Takes one step on both the server and the model, and compares their replies.
fn Stage.step(edit self, edit workshop: Workshop, person: Person, action: Action) {
  reply = @act(person, action)
  expect reply.status() == workshop.act(person, action)
  if reply.status() >= 400 { return }
  match action {
    :claim_strip(slot) | :report(slot, _, _) | :report_on(slot, _, _, _) | :take_back(slot, _, _) =>
      expect json.decode<model.Sheet>(reply.body) == workshop.sheet(slot)
    :issue(cloth) => expect json.decode<model.Plan>(reply.body) == workshop.plan(cloth)
    :change_password => @log_in_again(person)
    :set_password(owner) => @log_in_again(owner)
    else => {}
  }
}

fn Stage.log_in_again(edit self, person: Person) {
  expect @clients[Int(person)].get("/me").status() == 401
  @clients[Int(person)] = log_in(person.name)
}

fn Stage.expect_to_show(self, workshop: Workshop) {
  ama = @clients[Int(Person.ama)]
  for cloth in Cloth.all {
    expect ama.get(@order(cloth)).json_at("closed") == "{workshop.is_closed(cloth)}"
    listing = ama.get("{@order(cloth)}/strips")
    expect json.decode<model.Listing>(listing.body) == workshop.listing(cloth, :ama)
    for slot in model.slots(cloth) {
      expect json.decode<model.Sheet>(ama.get(@strip(slot)).body) == workshop.sheet(slot)
    }

    plan = ama.get("{@order(cloth)}/plan")
    if workshop.is_woven(cloth) {
      expect json.decode<model.Plan>(plan.body) == workshop.plan(cloth)
    } else {
      expect is_conflict(plan, "not_woven")
    }
  }
}

type Actions = List<Action> where it.size <= 12

// An action on one strip. Actions on any strip seldom give one of them a long history.
type Move =
  | claim_strip
  | report(model.Number, model.Measurement)
  | report_on(model.PieceNumber, model.Number, model.Measurement)
  | take_back(model.Number)
  | take_back_from(model.PieceNumber, model.Number)
  | release
  | set_aside
  | bring_back(model.PieceNumber)
  | set_closed(Bool)
  | issue
  | withdraw

type Moves = List<Move> where it.size <= 16

fn Move.on(self, slot: Slot) -> Action {
  match self {
    :claim_strip => :claim_strip(slot)
    :report(block, length) => :report(slot, block, length)
    :report_on(piece, block, length) => :report_on(slot, piece, block, length)
    :take_back(block) => :take_back(slot, none, block)
    :take_back_from(piece, block) => :take_back(slot, piece, block)
    :release => :release(slot)
    :set_aside => :set_aside(slot)
    :bring_back(piece) => :bring_back(slot, piece)
    :set_closed(closed) => :set_closed(slot.cloth, closed)
    :issue => :issue(slot.cloth)
    :withdraw => :withdraw(slot.cloth)
  }
}

test "the server agrees with a plain model, before and after a power loss" (
  actions: Actions,
  first_to_try: Person,
  needs_sliding: Bool,
  has_pieces: Bool,
) {
  set_time_limit(5m)
  with_server(() => {
    var stage = Stage.new(), workshop = Workshop.new()
    stage.step(edit workshop, :nana, :admit_kofi(true))

    // Random steps would seldom find a piece to bring back.
    if has_pieces {
      for slot in model.slots(:plain) + [Slot { cloth: :mixed, number: 1 }] {
        for (weaver, blocks) in [(Person.kofi, 2), (Person.ama, 1)] {
          stage.step(edit workshop, weaver, :claim_strip(slot))
          for block in 1..=blocks { stage.step(edit workshop, weaver, :report(slot, block, 97)) }
          stage.step(edit workshop, :nana, :set_aside(slot))
        }
      }
    }

    // They'd seldom finish a cloth either, so one starts out woven and the other is begun.
    for slot in model.slots(:plain) + [Slot { cloth: :mixed, number: 2 }] {
      weaver: Person = if slot.number == 1 { :ama } else { :kofi }
      stage.step(edit workshop, weaver, :claim_strip(slot))
      stage.step(edit workshop, weaver, :report(slot, 1, 100 + slot.number))
      if slot.cloth == :plain { stage.step(edit workshop, weaver, :report(slot, 2, 99)) }
    }

    if needs_sliding {
      stage.step(edit workshop, :kofi, :report(Slot { cloth: :plain, number: 2 }, 1, 106))
    }

    // Everyone tries each action, so that it's both refused and allowed.
    for action in actions {
      for turn in 0..3 {
        stage.step(edit workshop, Person.all[(Int(first_to_try) + turn) % 3], action)
      }

      stage.expect_to_show(workshop)
    }

    power_loss()
    start([])
    stage.expect_to_show(workshop)
  })
}

test "the server agrees with the model about a strip's pieces, even if requests are repeated" (
  moves: Moves,
) {
  set_time_limit(5m)
  with_server(() => {
    var stage = Stage.new(), workshop = Workshop.new()
    stage.step(edit workshop, :nana, :admit_kofi(true))
    (first, second) = (Slot { cloth: :plain, number: 1 }, Slot { cloth: :plain, number: 2 })
    tries: List<(Slot, Person)> = [(first, :ama), (second, :kofi), (second, :ama), (second, :ama)]
    for at, (slot, weaver) in tries {
      if at > 1 { stage.step(edit workshop, :nana, :set_aside(slot)) }
      stage.step(edit workshop, weaver, :claim_strip(slot))
      for block in 1..=2 {
        stage.step(edit workshop, weaver, :report(slot, block, 100 + at))
      }
    }

    for move in moves {
      for person in Person.all {
        for _ in 0..2 { stage.step(edit workshop, person, move.on(second)) }
      }

      stage.expect_to_show(workshop)
    }
  })
}
