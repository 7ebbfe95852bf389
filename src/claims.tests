import keys
import server/scenarios
import ./scenes { add_person, corner_shop, with_server }

with scenarios
with Keys, keys.KeyChecks = scenes.test_keys()

test "a claim needs a past fire, and departments that can be told apart" {
  with_server(() => {
    ann = add_person("ann").client
    for (good, bad) in [
      ("2027-02-06", "2027-03-03"),
      ("2027-02-06", "2027-02-30"),
      ("Hardware", " grocery"),
      ("Hardware", " "),
      (`"Grocery", "Hardware"`, ""),
    ] {
      expect ann.post("/claims", corner_shop.replace(good, bad)).status() == 400
    }

    expect ann.post("/claims", corner_shop).status() == 201
  })
}
