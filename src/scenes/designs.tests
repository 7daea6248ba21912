// Scenes about entering and reading designs.
import json
import server/scenarios
import ./plant { hire, with_server }
import /src/notation { groups }
import /src/samples/big_door

with scenarios

test "an engineer enters a design once, and everyone in the plant can read it" {
  with_server(() => {
    (eva, wen) = (hire("eva", :engineer), hire("wen", :worker))
    door = json.encode(big_door.design())
    expect wen.put("/designs/door", door).status() == 403
    expect eva.put("/designs/door", door).status() == 201
    expect eva.put("/designs/door", json.encode(big_door.design(9))).status() == 409
    expect wen.get("/designs/door").body == door
    expect wen.get("/designs").int_at("items.0.groups") == 5
    expect wen.get("/designs/roof").status() == 404
  })
}

test "a design that makes no sense is refused, with the reason" {
  with_server(() => {
    eva = hire("eva", :engineer)
    sound = `{"connectors":{"A":2,"B":2},"groups":[["A.1","B.1"]],"reinsertion_limit":1}`
    for (right, wrong, reason) in [
      (`"B.1"`, `"B.3"`, "isn't in a connector"),
      (`"B.1"`, `"C.1"`, "isn't in a connector"),
      (`"B.1"`, `"B1"`, "as in J1.4"),
      (`"B.1"`, `"A.1"`, "a pin twice"),
      (`"B.1"`, `"B.1"],["A.2","B.1"`, "a pin twice"),
      (`,"B.1"`, "", "at least two pins"),
      (`["A.1","B.1"]`, "", "at least one group"),
      (`:1}`, `:-1}`, "reinsertion_limit"),
      (`,"reinsertion_limit":1`, "", "reinsertion_limit"),
    ] {
      reply = eva.put("/designs/door", sound.replace(right, wrong))
      expect reply.status() == 400 and reply.contains(reason)
    }

    expect eva.put("/designs/door", sound).status() == 201
  })
}

test "a design's replacement limits are whole numbers from 0, for its own connectors" {
  with_server(() => {
    eva = hire("eva", :engineer)
    plain = `{"connectors":{"A":4,"B":2,"C":2},"groups":[["A.1","B.1"]],"reinsertion_limit":1}`
    limited = plain.replace(`:1}`, `:1,"replacement_limits":LIMITS}`)
    for wrong in [
      `{"Z":1}`,
      `{"a":0}`,
      `{"A":-1}`,
      `{"A":1.5}`,
      `{"A":"1"}`,
      `{"A":null}`,
      "null",
    ] {
      expect eva.put("/designs/door", limited.replace("LIMITS", wrong)).status() == 400
    }

    for index, sound in [plain, limited.replace("LIMITS", `{"A":1,"B":0}`)] {
      expect eva.put("/designs/door-{index}", sound).status() == 201
      expect eva.get("/designs/door-{index}").body == sound
    }
  })
}

fn with_one_wire(connectors: Map<Text, Int>) -> Text {
  json.object()
    .put("connectors", connectors)
    .put("groups", groups("J0.1 J1.1"))
    .put("reinsertion_limit", 1)
    .finish()
}

test "a design has up to 5,000 pins" {
  with_server(() => {
    eva = hire("eva", :engineer)
    var connectors = Map.of_pairs(List.filled_by(20, i => ("J{i}", 250)))
    expect eva.put("/designs/largest", with_one_wire(connectors)).status() == 201
    connectors["K"] = 1
    expect eva.put("/designs/larger", with_one_wire(connectors)).status() == 400
  })
}

test "a list's limit is from 1 to 200" {
  with_server(() => {
    eva = hire("eva", :engineer)
    expect [0, 1, 200, 201].map(limit => eva.get("/designs?limit={limit}").status())
      == [400, 200, 200, 400]
  })
}
