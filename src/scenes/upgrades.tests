// Starting on the data that an earlier version saved.
import server/scenarios { anonymous, becomes_true, kill, run_command, start }
import ../main
import ../seams { Fit, Mismatch }
import ./old_data { OldStole }
import ./steps {
  add_master, bring_back, expect_not_to_outrank, expect_woven, five_out, log_in, numbers_in,
  numbers_set_aside, path_of, report, set_aside_in, set_stagger, shifts_in,
}

with scenarios

const order = "/orders/old"
const second = "/orders/old/strips/2"

// Runs the earlier version once for each master. It's then up to the scene to start the server.
fn with_old_data(stole: OldStole, masters: [Str], scene: fn()) {
  scenarios.run(
    main.main,
    autostart: false,
    settings: ["MASTER_NAME=nana", "MASTER_PASSWORD=nana password"],
    other_programs: _ => {
      old_data.run(stole) catch _ { return 1 }
      0
    },
    () => {
      for name in masters {
        login = "MASTER_NAME={name} MASTER_PASSWORD='{name} password'"
        expect run_command(login, program: "earlier-version").exit_code == 0
      }

      scene()
    },
  )
}

test "a plan from before there were staggers is level, and says what to weave again" {
  mismatches = [1, 2].map(block => Mismatch { block, offset_mm: 5 })
  issued_seam = Fit { verdict: :doubtful, worst_offset_mm: 5, mismatches }
  with_old_data(OldStole { second: [105, 100], issued_seam }, ["nana"], () => {
    start([])
    (master, plan) = (log_in("nana"), "{order}/plan")
    issued = master.get(plan)
    expect issued.text_at("status") == "issued" and issued.json_at("seams.0.fit") == five_out
    expect issued.int_at("stagger_mm") == 0 and shifts_in(issued) == [0, 0]
    expect issued.json_at("reweave") == "[2]"
    expect master.delete(plan).status() == 204
    expect set_stagger(master, order, 10).status() == 204
    expect shifts_in(master.get(plan)) == [2, 0]
  })
}

test "a piece that an earlier version set aside can be brought back" {
  with_old_data(OldStole { set_aside: [("ama", [105, 100])] }, ["nana"], () => {
    start([])
    master = log_in("nana")
    expect bring_back(master, second, 1).status() == 204
    expect_woven(master, second, "ama", [105, 100])
    expect set_aside_in(master, order) == []
    draft = master.get("{order}/plan")
    expect draft.json_at("seams.0.fit") == five_out and draft.json_at("reweave") == "[2]"
  })
}

test "whatever fails, an earlier version's pieces are numbered, even in an issued plan" {
  set_time_limit(5m)
  stole = OldStole {
    second: [101, 100],
    set_aside: [("ama", [105, 100]), ("kofi", [108, 100])],
    issued_seam: Fit { verdict: :approved, worst_offset_mm: 1, mismatches: [] },
  }

  with_old_data(stole, ["nana"], () => {
    simulate(() => start([]))

    // A simulation resumes tasks late, so a first start may return before the server listens.
    expect becomes_true(1m, () => anonymous().get("/healthz").end is :status(200))
    (master, ama) = (log_in("nana"), log_in("ama"))
    expect set_aside_in(master, order) == [(2, "ama", 5), (2, "kofi", 8)]
    expect master.get(order).json_at("closed") == "false"
    expect numbers_set_aside(master, order) == [1, 2]
    issued = master.get("{order}/plan")
    expect issued.text_at("status") == "issued" and numbers_in(issued, "places") == [1, 3]

    expect master.delete("{order}/plan").status() == 204
    expect report(ama, second, 1, 102).status() == 200
    expect bring_back(master, second, 2).status() == 204
    for _ in 0..2 {
      expect_woven(master, second, "kofi", [108, 100])
      expect numbers_set_aside(master, order) == [1, 3]
      kill()
      start([])
    }
  })
}

test "masters from before there were ranks are equals, and a new one outranks them all" {
  with_old_data(OldStole {}, ["nana", "kwaku"], () => {
    for name in ["nana", "kwaku"] { start(["MASTER_NAME={name}"]) }
    (nana, kwaku) = (log_in("nana"), log_in("kwaku"))
    expect_not_to_outrank(nana, kwaku)
    expect_not_to_outrank(kwaku, nana)
    yaa = add_master("yaa")
    for earlier in [nana, kwaku] { expect yaa.delete(path_of(earlier)).status() == 204 }
  })
}
