import keys
import server/scenarios
import ./scenes { add_person, corner_shop, open_case, with_server }

with scenarios
with Keys, keys.KeyChecks = scenes.test_keys()

test "a claim needs a past fire, and departments that can be told apart" {
  with_server(() => {
    ann = add_person("ann").client
    for (good, bad) in [
      ("2027-02-06", "2027-03-03"),
      ("2027-02-06", "2027-02-30"),
      ("Hardware", " grocery"),
      (`"Grocery", "Hardware"`, `"Fırın", "FIRIN"`),
      ("Hardware", " "),
      (`"Grocery", "Hardware"`, ""),
    ] {
      expect ann.post("/claims", corner_shop.replace(good, bad)).status() == 400
    }

    expect ann.post("/claims", corner_shop).status() == 201
  })
}

test "the family adds a department, and both sides see it" {
  with_server(() => {
    case = open_case()
    path = "{case.path}/departments"
    expect case.adjuster.post(path, `{"name": "Toys"}`).status() == 403
    expect case.family.post(path, `{"name": "Toys"}`).status() == 204
    expect case.family.post(path, `{"name": "TOYS"}`).status() == 400
    expect case.adjuster.get(case.path).json_at("departments") == `["Grocery","Hardware","Toys"]`
    expect case.adjuster.get("/claims").text_at("items.0.shop") == "ann Stores"
  })
}

test "an account can't open claims without end" {
  with_server(() => {
    ann = add_person("ann").client
    for _ in 0..100 { expect ann.post("/claims", corner_shop).status() == 201 }
    expect ann.post("/claims", corner_shop).text_at("code") == "quota"
  })
}
