// Reporting a block, and taking a measurement back.
import tasks
import server/scenarios { kill, power_loss, start }
import ./steps {
  enter, expect_woven, hire, is_conflict, log_in, race, report, set_aside, Stole, take_back, weave,
  with_server, woven_stole,
}

with scenarios

test "each measurement or correction adjusts the remaining targets" {
  with_server(() => {
    master = log_in("nana")
    ama = hire(master, "ama", ["a"])
    strip = weave(ama, enter(master, ["aaa"]), 1, [])

    too_long = report(ama, strip, 1, 114)
    expect too_long.json_at("blocks.0") == `{"number":1,"pattern":"a","measured_mm":114}`
    expect too_long.int_at("strip.drift_mm") == 14
    expect too_long.int_at("blocks.1.target_mm") == 90
    expect too_long.int_at("blocks.2.target_mm") == 96

    expect report(ama, strip, 2, 91).int_at("blocks.2.target_mm") == 95
    expect report(ama, strip, 1, 104).int_at("blocks.2.target_mm") == 105
    expect report(ama, strip, 3, 105).text_at("strip.status") == "woven"
  })
}

test "only a strip's weaver reports its blocks, in order and in whole millimeters" {
  with_server(() => {
    master = log_in("nana")
    (ama, kofi) = (hire(master, "ama", ["a"]), hire(master, "kofi", ["a"]))
    order = enter(master, ["aa", "aa"])
    strip = weave(ama, order, 1, [])
    for other in [kofi, master] { expect report(other, strip, 1, 100).status() == 403 }
    expect is_conflict(report(ama, "{order}/strips/2", 1, 100), "unclaimed")
    expect report(ama, strip, 2, 100).text_at("message") == "Report block 1 first."
    for block in [Int.min_value(), 0, 3] { expect report(ama, strip, block, 100).status() == 404 }
    for length in [-1, 0, 10_001] { expect report(ama, strip, 1, length).status() == 400 }
    expect ama.put("{strip}/blocks/1", `{"measured_mm":99.5}`).status() == 400
    expect ama.get(strip).int_at("strip.blocks_measured") == 0
  })
}

test "a report's piece is a whole number from 1 up, and is checked last but for a skipped block" {
  with_server(() => {
    Stole { master, ama, kofi, order, second } = woven_stole([])
    for wrong in ["0", "-1", "1.5", "one", "", "1,2", "1&piece=2", "9223372036854775808"] {
      expect ama.put("{second}/blocks/1?piece={wrong}", `{"measured_mm":100}`).status() == 400
    }

    expect report(ama, second, 1, 0, piece_number: 2).status() == 400
    expect report(ama, second, 3, 100, piece_number: 2).status() == 404
    expect report(kofi, second, 1, 100, piece_number: 2).text_at("error") == "not_your_strip"
    expect is_conflict(report(ama, second, 2, 100, piece_number: 2), "wrong_piece")
    expect is_conflict(report(ama, second, 2, 100, piece_number: 1), "block_skipped")
    for block in 1..=2 {
      expect report(ama, second, block, 100, piece_number: 1).status() == 200
    }

    expect master.post("{order}/plan", "").status() == 201
    expect is_conflict(report(ama, second, 1, 100, piece_number: 2), "plan_issued")
    expect master.delete("{order}/plan").status() == 204
    set_aside(master, second)
    expect is_conflict(report(ama, second, 1, 100, piece_number: 2), "unclaimed")
  })
}

test "whatever fails, an acknowledged measurement is kept, and a retry doesn't add a block" {
  set_time_limit(5m)
  with_server(() => {
    master = log_in("nana")
    order = enter(master, ["aa", "aa"])
    weavers = [hire(master, "ama", ["a"]), hire(master, "kofi", ["a"])]
    strips = List.filled_by(2, at => weave(weavers[at], order, at + 1, []))
    replies = simulate(() => tasks.map_index(2, at => report(weavers[at], strips[at], 1, 101 + at)))
    power_loss()
    start([])

    for at, reply in replies {
      if reply.end is :status(200) {
        expect master.get(strips[at]).int_at("blocks.0.measured_mm") == 101 + at
      }

      expect report(weavers[at], strips[at], 1, 101 + at).int_at("strip.blocks_measured") == 1
    }
  })
}

test "a weaver takes back her last measurement, until none is left" {
  with_server(() => {
    Stole { master, ama, kofi, order, second } = woven_stole([102, 100])
    expect is_conflict(take_back(ama, second, 1), "not_last")
    expect take_back(ama, second, 3).status() == 404
    for other in [kofi, master] { expect take_back(other, second, 2).status() == 403 }
    sheet = take_back(ama, second, 2)
    expect sheet.status() == 200 and sheet.text_at("strip.status") == "weaving"
    expect sheet.int_at("strip.drift_mm") == 2 and sheet.int_at("blocks.1.target_mm") == 98
    expect is_conflict(take_back(ama, second, 2), "not_last")
    expect is_conflict(master.get("{order}/plan"), "not_woven")
    kill()
    start([])
    expect ama.get(second).body == sheet.body

    blank = take_back(ama, second, 1)
    for at in 0..2 { expect blank.int_at("blocks.{at}.target_mm") == 100 }
    expect is_conflict(take_back(ama, second, 1), "not_last")
    expect ama.delete("{second}/claim").status() == 204
    expect kofi.post("{second}/claim", "").int_at("strip.piece") == 1
  })
}

test "no measurement is taken back until an issued plan is withdrawn" {
  with_server(() => {
    Stole { master, ama, order, second, .. } = woven_stole([102, 100])
    issued = master.post("{order}/plan", "")
    expect is_conflict(take_back(ama, second, 2), "plan_issued")
    expect_woven(master, second, "ama", [102, 100])
    expect master.get("{order}/plan").body == issued.body
    expect master.delete("{order}/plan").status() == 204
    expect take_back(ama, second, 2).status() == 200
  })
}

test "taking back races with issuing the plan, and just one of them succeeds" {
  with_server(() => {
    Stole { master, ama, order, second, .. } = woven_stole()
    (issued, taken) = race(() => master.post("{order}/plan", ""), () => take_back(ama, second, 2))

    expect (issued.status(), taken.status()) is (201, 409) | (409, 200)
    expect ama.get(second).int_at("strip.blocks_measured")
      == if taken.status() == 200 { 1 } else { 2 }
  })
}

test "whatever fails, a measurement that's taken back stays so, and a retry takes no other" {
  set_time_limit(5m)
  with_server(() => {
    Stole { ama, second, .. } = woven_stole()
    reply = simulate(() => take_back(ama, second, 2))
    power_loss()
    start([])

    is_gone = ama.get(second).int_at("strip.blocks_measured") == 1
    if reply.end is :status(200) { expect is_gone }
    expect take_back(ama, second, 2).status() == if is_gone { 409 } else { 200 }
    sheet = ama.get(second)
    expect sheet.int_at("strip.blocks_measured") == 1
      and sheet.int_at("blocks.0.measured_mm") == 105
  })
}
