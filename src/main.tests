import json
import sql
import server/access_test { Customer }
import server/request_search
import server/scenarios { Call, TestClient, anonymous }
import server/test_db
import server/two_worlds
import ./records { Goods }
import ./samples
import ./scenes { add_person, admin, corner_shop, open_case, with_server }

with scenarios
with Keys, KeyChecks = scenes.test_keys()

test "only staff hand out tokens, and a new token ends the last one" {
  with_server(() => {
    ann = add_person("ann")
    expect anonymous().post("/claims", corner_shop).status() == 401
    expect ann.client.post("/claims", corner_shop).status() == 201
    expect ann.client.post("/accounts/{ann.id}/token", "").status() == 403
    expect admin().post("/accounts/{ann.id}/token", "").status() == 201
    expect ann.client.post("/claims", corner_shop).status() == 401
  })
}

fn set_up_customer(name: Str) -> Customer {
  case = open_case(name)
  _ = case.file(samples.salvage("{name}'s lot", 10))
  _ = case.file(samples.delivery("{name}'s note", 2, samples.tea(10, 2)))
  _ = case.file(samples.total(2, 3, 10, ["Grocery", "Hardware"]))
  _ = case.file(samples.salvage_sale("{name}'s sold lot", 10, 2))
  _ = case.family.get(
    "{case.path}/records?after={case.family.get("{case.path}/records?limit=1").text_at("next")}"
  )
  _ = case.family.get("{case.path}/book?department=Grocery")
  _ = case.exclude(json.object().int("record", 2).text("reason", "{name} never signed").finish())
  _ = case.exclude(`{"department": "Grocery", "amount": 1, "reason": "Out of date"}`)
  _ = case.family.post("/claims", corner_shop)
  _ = case.family.get("/claims?after={case.family.get("/claims?limit=1").text_at("next")}")

  id = case.path.trim_prefix("/claims/")
  var leavers = List<(TestClient, Call)>()
  for side in ["family", "adjuster"] {
    spare = add_person("{name}'s spare {side}")
    seat = "{case.path}/parties/{spare.id}"
    _ = admin().put(seat, json.object().text("side", side).finish())
    leavers.push((spare.client, admin().new_request("DELETE", seat, "")))
  }

  Customer {
    people: [case.family, case.adjuster],
    staff: [admin()],
    staff_only: ["/accounts/*", "/claims/:claim_id/parties/:account"],
    refused: [
      (case.adjuster, "POST /claims/:claim_id/* except /claims/:claim_id/exclusions/*"),
      (case.family, "POST /claims/:claim_id/exclusions/*"),
    ],
    never_changes: [
      ([case.adjuster], "select record::text from record"),
      ([case.adjuster], "select claim::text from claim where id = {id}"),
      ([case.family], "select exclusion::text from exclusion"),
      ([case.family, case.adjuster], "select account::text from account"),
    ],
    leavers,
  }
}

// The access test sends a count again with one word changed, as a control, and can't judge a route
// that then refuses it as a duplicate. So in its database no count is ever found to have a twin.
// It sends a total again too, so each of those is voided as it's filed.
const repeats_have_no_twins: Sql = """
  create function forget_identity() returns trigger language plpgsql as $$
    begin new.identity = int8send(new.id); return new; end $$;
  create trigger forget_identity before insert on record
    for each row when (new.body->>'kind' = 'count') execute function forget_identity();
  create function void_at_once() returns trigger language plpgsql as $$
    begin new.voided_by = 1; new.voided_at = now(); new.void_reason = 'Sent again'; return new; end $$;
  create trigger void_at_once before insert on record
    for each row when (new.body->>'kind' = 'takings_total') execute function void_at_once()
  """

fn with_repeatable_records(scene: fn()) {
  scenes.with_prepared_server([repeats_have_no_twins], scene)
}

// This finds each route by itself, and fails if one claim's people can see or change another's.
test "each route keeps claims apart" {
  set_time_limit(5m)
  access_test.run(with_repeatable_records, set_up_customer, read_rows: test_db.rows)
}

test "another claim's id is only a word in a count, and the next count that day is a duplicate" {
  with_server(() => {
    (ann, bo) = (open_case("ann"), open_case("bo"))
    before = ann.report().body
    named = Goods { item: ann.path.trim_prefix("/claims/"), quantity: 73, unit_cost: 73 }
    expect bo.file(samples.count(5, [named])).status() == 201
    expect bo.file(samples.count(5, [Goods { ..named, item: "tenant:0" }])).text_at("code")
      == "duplicate"
    expect ann.report().body == before
    expect ann.file(samples.count(5, [named])).int_at("id") == 1
  })
}

// The access test wouldn't notice a 409 or an id that gives away another claim's paper.
test "nobody outside a claim can tell what's been filed or excluded in it" {
  set_time_limit(5m)
  two_worlds.run(with_server, worlds => {
    (ann, bo) = (open_case("ann"), open_case("bo"))
    _ = bo.file(samples.missing_note("16", 2, 50))
    _ = bo.file(samples.salvage("B", 10))
    _ = worlds.secretly(
      owner: ann.family,
      outsiders: [bo.family, bo.adjuster, admin(), anonymous()],
      () => {
        _ = ann.file(samples.missing_note("17", 2, 50))
        _ = ann.file(samples.delivery("16", 2, samples.tea(10, 2)))
        _ = ann.file(samples.salvage("A", 10))
        _ = ann.exclude(`{"department": "Grocery", "amount": 1, "reason": "Out of date"}`)
        ann.exclude(`{"record": 1, "reason": "No paper"}`)
      },
    )

    _ = bo.file(samples.missing_note("17", 2, 50))
    _ = bo.file(samples.salvage("A", 10))
    _ = bo.exclude(`{"record": 1, "reason": "No paper"}`)
    worlds.also_get([
      "{bo.path}/book?department=Grocery",
      "{ann.path}/loss",
      "{ann.path}/records/1",
    ])
  })
}

test "no run of requests breaks a rule or gets a 500" (seed: request_search.Seed) {
  set_time_limit(5m)
  request_search.run(with_server, seed, set_up_customer, requests: 150)
}
