// These tests run the real server on a simulated network, disk and clock.
import json
import server/scenarios { TestClient, anonymous, as_user }
import ./samples { design_of }

with scenarios

fn with_server(scenario: fn()) {
  scenarios.run(main, settings: ["MASTER_NAME=nana", "MASTER_PASSWORD=nana password"], scenario)
}

fn log_in(name: Str) -> TestClient {
  as_user(name)
    .with_login(anonymous().post("/login", "name={name}&password={name}+password", :form))
}

fn order_json(strips: [Str], title: Str = "Wedding cloth") -> Text {
  json.object().put("title", title).put("design", design_of(strips)).finish()
}

test "the master enters a design" {
  with_server(() => {
    order = order_json(["ab", "ba", "ab"])
    expect anonymous().post("/orders", order).status() == 401
    entered = log_in("nana").post("/orders", order)
    expect entered.status() == 201 and entered.int_at("strips") == 3
  })
}

test "a design that can't be woven is refused, with the reason" {
  with_server(() => {
    master = log_in("nana")
    mistakes: [(Str, Str, Str)] = [
      (`["b","a"]`, `["b"]`, "same number of patterns"),
      (`["b","a"]`, `[]`, "patterns"),
      (`"a"`, `" "`, "must be a name"),
      (`"min":90`, `"min":101`, "min <= ideal <= max"),
      (`"max":110`, `"max":99`, "min <= ideal <= max"),
      (`"min":90`, `"min":0`, "min"),
      (`"ideal":100`, `"ideal":100.5`, "ideal"),
      (`"tolerance_mm":3`, `"tolerance_mm":-1`, "tolerance_mm"),
      ("Wedding cloth", "", "must be a title"),
    ]

    for (right, wrong, reason) in mistakes {
      reply = master.post("/orders", order_json(["ab", "ba"]).replace(right, wrong))
      expect reply.status() == 400 and reply.contains(reason)
    }

    empty = `{"title":"Nothing","design":{"tolerance_mm":3,"rows":[]}}`
    expect master.post("/orders", empty).status() == 400
  })
}
