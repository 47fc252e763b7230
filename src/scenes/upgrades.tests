// Starting on the data that an earlier version saved.
import server/auth
import server/http
import server/members
import server/saved_state
import server/scenarios { kill, start }
import ../main
import ../state { database }
import ./old_data
import ./steps {
  add_master, bring_back, expect_not_to_outrank, expect_woven, five_out, log_in, numbers_in,
  numbers_set_aside, path_of, pieces_of, report, set_stagger, shifts_in,
}

with scenarios

fn main_on_an_old_plan() -> u8 {
  old_data.save_issued_order("old") catch _ { return 1 }
  main.main()
}

fn main_on_an_old_piece() -> u8 {
  old_data.save_order_with_a_piece("old") catch _ { return 1 }
  main.main()
}

// While AMA_NAME is set, this stands for the earlier version.
fn main_on_old_pieces() -> u8 {
  if Env.get("AMA_NAME") != "ama" { return main.main() }
  old_data.save_issued_order_with_pieces("old") catch _ { return 1 }
  http.serve(
    "127.0.0.1",
    8090,
    http.Config {},
    auth.no_sign_in,
    http.coded_errors,
    _ => {},
  ) catch _ {
    return 1
  }

  0
}

// This is what the server did before there were ranks.
fn save_unranked_master() {
  with saved_state.Store = database.open() {
    members.add_admin_from_env("MASTER_NAME", "MASTER_PASSWORD", database, 2)
  }
}

fn main_on_old_data() -> u8 {
  if Env.get("RANKS") is none {
    save_unranked_master() catch _ { return 1 }
  }

  main.main()
}

test "a plan from before there were staggers is level, and says what to weave again" {
  scenarios.run(
    main_on_an_old_plan,
    settings: ["MASTER_NAME=nana", "MASTER_PASSWORD=nana password"],
    () => {
      (master, plan) = (log_in("nana"), "/orders/old/plan")
      issued = master.get(plan)
      expect issued.text_at("status") == "issued" and issued.json_at("seams.0.fit") == five_out
      expect issued.int_at("stagger_mm") == 0 and shifts_in(issued) == [0, 0]
      expect issued.json_at("reweave") == "[2]"
      expect master.delete(plan).status() == 204
      expect set_stagger(master, "/orders/old", 10).status() == 204
      expect shifts_in(master.get(plan)) == [2, 0]
    },
  )
}

test "a piece that an earlier version set aside can be brought back" {
  scenarios.run(
    main_on_an_old_piece,
    settings: ["MASTER_NAME=nana", "MASTER_PASSWORD=nana password"],
    () => {
      (master, second) = (log_in("nana"), "/orders/old/strips/2")
      expect bring_back(master, second, 1).status() == 204
      expect_woven(master, second, "ama", [105, 100])
      expect pieces_of(master, "/orders/old") == []
      draft = master.get("/orders/old/plan")
      expect draft.json_at("seams.0.fit") == five_out and draft.json_at("reweave") == "[2]"
    },
  )
}

test "whatever fails, an earlier version's pieces are numbered, even in an issued plan" {
  set_time_limit(5m)
  logins: List<Text> = [
    "AMA_NAME=ama",
    "AMA_PASSWORD=ama password",
    "MASTER_NAME=nana",
    "MASTER_PASSWORD=nana password",
  ]
  scenarios.run(main_on_old_pieces, settings: logins, () => {
    simulate(() => start(["AMA_NAME="]))
    (master, ama) = (log_in("nana"), log_in("ama"))
    (order, second) = ("/orders/old", "/orders/old/strips/2")
    expect pieces_of(master, order) == [(2, "ama", 5), (2, "kofi", 8)]
    expect master.get(order).json_at("closed") == "false"
    expect numbers_set_aside(master, order) == [1, 2]
    issued = master.get("{order}/plan")
    expect issued.text_at("status") == "issued" and numbers_in(issued, "places") == [1, 3]

    expect master.delete("{order}/plan").status() == 204
    expect report(ama, second, 1, 102).status() == 200
    expect bring_back(master, second, 2).status() == 204
    for _ in 0..2 {
      expect_woven(master, second, "kofi", [108, 100])
      expect numbers_set_aside(master, order) == [1, 3]
      kill()
      start([])
    }
  })
}

test "masters from before there were ranks are equals, and a new one outranks them all" {
  scenarios.run(main_on_old_data, () => {
    (nana, kwaku) = (add_master("nana"), add_master("kwaku"))
    start(["RANKS=yes"])
    expect_not_to_outrank(nana, kwaku)
    expect_not_to_outrank(kwaku, nana)
    yaa = add_master("yaa")
    for earlier in [nana, kwaku] { expect yaa.delete(path_of(earlier)).status() == 204 }
  })
}
