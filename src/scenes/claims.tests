// Claiming a strip, and releasing it.
import json
import tasks
import server/scenarios
import ./steps {
  admit, enter, grid_json, hire, is_conflict, log_in, new_stole, Stole, weave, with_server,
}

with scenarios

test "a weaver claims a free strip whose patterns they know" {
  with_server(() => {
    master = log_in("nana")
    (ama, order) = (hire(master, "ama", ["a", "b"]), enter(master, ["ab", "ac", "ba"]))
    expect ama.get("{order}/strips").json_at("claimable") == "[1,3]"
    expect ama.post("{order}/strips/2/claim", "").text_at("error") == "unknown_pattern"
    for number in [0, 4] {
      expect ama.post("{order}/strips/{number}/claim", "").status() == 404
    }

    sheet = ama.post("{order}/strips/3/claim", "")
    expect sheet.json_at("blocks.0") == `{"number":1,"pattern":"b","target_mm":100}`
    expect ama.get("{order}/strips").json_at("claimable") == "[1]"
    expect master.get("{order}/strips/3").text_at("strip.weaver") == "ama"
    expect master.get("{order}/strips").text_at("strips.2.status") == "weaving"
    expect master.get("{order}/strips/1").text_at("strip.status") == "unclaimed"
  })
}

test "a pattern is the same however its accent was typed, and is shown as it was typed" {
  with_server(() => {
    Stole { master, kofi, .. } = new_stole()
    (composed, decomposed) = ("Oyok\u{F3}", " OYOKO\u{301}")
    design = grid_json(List.filled(2, [composed, decomposed, "Oyoko"]))
    order = "/orders/{master.post("/orders", design).text_at("id")}"
    expect admit(master, kofi, [composed]).status() == 200

    expect kofi.get("{order}/strips").json_at("claimable") == "[1,2]"
    expect kofi.post("{order}/strips/2/claim", "").text_at("blocks.0.pattern") == decomposed
    refusal = kofi.post("{order}/strips/3/claim", "")
    expect refusal.status() == 403 and refusal.text_at("error") == "unknown_pattern"
  })
}

test "when several weavers claim a strip at once, just one of them gets it" {
  with_server(() => {
    (master, names) = (log_in("nana"), ["ama", "kofi", "yaw"])
    weavers = names.map(name => hire(master, name, ["a"]))
    strip = "{enter(master, ["a"])}/strips/1"
    statuses = simulate(only: [], () => {
      tasks.map_index(3, at => weavers[at].post("{strip}/claim", "").status())
    })

    expect statuses.sorted() == [201, 409, 409]
    winner = statuses.find(201) else panic("one claim succeeded")
    expect master.get(strip).text_at("strip.weaver") == names[winner]
  })
}

test "a strip that isn't begun can be released by its weaver or the master" {
  with_server(() => {
    master = log_in("nana")
    (ama, kofi) = (hire(master, "ama", ["a"]), hire(master, "kofi", ["a"]))
    order = enter(master, ["aa"])
    for releaser in [ama, master] {
      strip = weave(ama, order, 1, [])
      expect kofi.delete("{strip}/claim").status() == 403
      expect releaser.delete("{strip}/claim").status() == 204
    }

    begun = weave(kofi, order, 1, [100])
    expect is_conflict(kofi.delete("{begun}/claim"), "begun")
  })
}
