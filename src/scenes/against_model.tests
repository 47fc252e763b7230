// Compares the server with the plain model in model.tests, over generated requests.
import json
import server/scenarios { Reply, TestClient, power_loss, start }
import ./model { Action, Cloth, Person, Slot, Workshop }
import ./steps {
  admit, bring_back, change_password, enter, hire, is_conflict, join, log_in, path_of, report,
  set_closed, set_password, set_stagger, take_back, with_server,
}

with scenarios

// The server's clients and the model. The clients are in the order of `Person`, and the orders'
// paths in that of `Cloth`.
data Stage { clients: List<TestClient>, orders: List<Text>, workshop: Workshop }

const plain_first = Slot { cloth: :plain, number: 1 }
const plain_second = Slot { cloth: :plain, number: 2 }

fn Stage.new() -> Stage {
  master = log_in("nana")
  var stage = Stage {
    clients: [master, hire(master, "ama", ["a", "b"]), join("kofi")],
    orders: Cloth.all.map(cloth => enter(master, [cloth.first, cloth.second])),
    workshop: Workshop.new(),
  }

  stage.step(:nana, plain_first, :admit_kofi(true))
  stage
}

fn Stage.order(self, cloth: Cloth) -> Str { @orders[Int(cloth)] }
fn Stage.strip(self, slot: Slot) -> Text { "{@order(slot.cloth)}/strips/{slot.number}" }

fn Stage.act(self, person: Person, slot: Slot, action: Action) -> Reply {
  (client, kofi) = (@clients[Int(person)], @clients[Int(Person.kofi)])
  (order, strip) = (@order(slot.cloth), @strip(slot))
  match action {
    :claim_strip => client.post("{strip}/claim", "")
    :report(named, block, length) => report(client, strip, block, length, named)
    :take_back(named, block) => take_back(client, strip, block, named)
    :release => client.delete("{strip}/claim")
    :set_aside => client.post("{strip}/set-aside", "")
    :bring_back(named) => bring_back(client, strip, named)
    :set_stagger(stagger) => set_stagger(client, order, stagger)
    :set_closed(closed) => set_closed(client, order, closed)
    :issue => client.post("{order}/plan", "")
    :withdraw => client.delete("{order}/plan")
    :admit_kofi(true) => admit(client, kofi, ["a", "b", "c"])
    :admit_kofi(false) => admit(client, kofi, ["a", "b"])
    :dismiss_kofi => client.delete(path_of(kofi))
    // These keep the password that `log_in` uses, but still replace its hash and end its tokens.
    :change_password => change_password(client, "{person.name} password", "{person.name} password")
    :set_password(owner) =>
      set_password(client, path_of(@clients[Int(owner)]), "{owner.name} password")
  }
}

// Takes one step on both the server and the model, and compares their replies.
fn Stage.step(edit self, person: Person, slot: Slot, action: Action) {
  reply = @act(person, slot, action)
  expect reply.status() == @workshop.act(person, slot, action)
  if reply.status() >= 400 { return }
  match action {
    :claim_strip | :report(_, _, _) | :take_back(_, _) =>
      expect json.decode<model.Sheet>(reply.body) == @workshop.sheet(slot)
    :issue => expect json.decode<model.Plan>(reply.body) == @workshop.plan(slot.cloth)
    :change_password => @log_in_again(person)
    :set_password(owner) => @log_in_again(owner)
    else => {}
  }
}

fn Stage.weave(edit self, weaver: Person, slot: Slot, lengths: [Int]) {
  @step(weaver, slot, :claim_strip)
  for at, length in lengths { @step(weaver, slot, :report(none, at + 1, length)) }
}

fn Stage.log_in_again(edit self, person: Person) {
  expect @clients[Int(person)].get("/me").status() == 401
  @clients[Int(person)] = log_in(person.name)
}

fn Stage.expect_to_agree(self) {
  ama = @clients[Int(Person.ama)]
  for cloth in Cloth.all {
    expect ama.get(@order(cloth)).json_at("closed") == "{@workshop.is_closed(cloth)}"
    listing = ama.get("{@order(cloth)}/strips")
    expect json.decode<model.Listing>(listing.body) == @workshop.listing(cloth, :ama)
    for slot in model.slots(cloth) {
      expect json.decode<model.Sheet>(ama.get(@strip(slot)).body) == @workshop.sheet(slot)
    }

    plan = ama.get("{@order(cloth)}/plan")
    if @workshop.is_woven(cloth) {
      expect json.decode<model.Plan>(plan.body) == @workshop.plan(cloth)
    } else {
      expect is_conflict(plan, "not_woven")
    }
  }
}

type Actions = List<(Slot, Action)> where it.size <= 24

test "the server agrees with a plain model, before and after a power loss" (
  actions: Actions,
  first_to_try: Person,
  needs_sliding: Bool,
  has_pieces: Bool,
) {
  set_time_limit(5m)
  with_server(() => {
    var stage = Stage.new()

    // Random steps would seldom find a piece to bring back.
    if has_pieces {
      for slot in [plain_first, plain_second, Slot { cloth: :mixed, number: 1 }] {
        for (weaver, blocks) in [(Person.kofi, 2), (Person.ama, 1)] {
          stage.weave(weaver, slot, List.filled(blocks, 97))
          stage.step(:nana, slot, :set_aside)
        }
      }
    }

    // They'd seldom finish a cloth either, so one starts out woven and the other is begun.
    stage.weave(:ama, plain_first, [101, 99])
    stage.weave(:kofi, plain_second, [102, 99])
    stage.weave(:kofi, Slot { cloth: :mixed, number: 2 }, [102])
    if needs_sliding { stage.step(:kofi, plain_second, :report(none, 1, 106)) }

    // Everyone tries each action, so that it's both refused and allowed.
    for (slot, action) in actions {
      for turn in 0..3 {
        stage.step(Person.all[(Int(first_to_try) + turn) % 3], slot, action)
      }

      stage.expect_to_agree()
    }

    power_loss()
    start([])
    stage.expect_to_agree()
  })
}

// Actions on any strip seldom give one of them a long history, so these are all taken at one. They
// leave the people and the stagger alone.
type StripAction = Action
  where it is not :set_stagger(_)
    | :admit_kofi(_)
    | :dismiss_kofi
    | :change_password
    | :set_password(_)

type StripActions = List<StripAction> where it.size <= 28

test "the server agrees with the model about a strip's pieces, even if requests are repeated" (
  actions: StripActions,
) {
  set_time_limit(5m)
  with_server(() => {
    var stage = Stage.new()
    stage.weave(:ama, plain_first, [100, 100])
    stage.weave(:kofi, plain_second, [101, 101])
    for length in [102, 103] {
      stage.step(:nana, plain_second, :set_aside)
      stage.weave(:ama, plain_second, [length, length])
    }

    for action in actions {
      for person in Person.all {
        for _ in 0..2 { stage.step(person, plain_second, action) }
      }

      stage.expect_to_agree()
    }
  })
}
