// What the tests of the routes share. They run the real server beside an empty database, on a
// simulated network and clock. The clock starts on Monday 2027-03-01.
import json
import keys { FakeKeys }
import sql
import server/db { Schema }
import server/scenarios { Reply, TestClient, as_user }
import server/test_db
import ./database
import ./main
import ./records { Record }

const admin_token: Str = "the admin's token for tests"

// The test database accepts any client, so its password is empty.
pub fn test_keys() -> FakeKeys {
  FakeKeys.with_keys([("DATABASE_URL", "".bytes), ("ADMIN_TOKEN", admin_token.bytes)])
}

pub fn with_server(scene: fn()) { test_db.run(main.main, database.Migrations.steps, scene) }

// Runs `inserts` on the database first.
pub fn with_prepared_server(inserts: [Sql], scene: fn()) {
  test_db.run(main.main, database.Migrations.steps, inserts: inserts, scene)
}

fn with_token(name: Str, token: Str) -> TestClient {
  as_user(name).with_header("authorization", "Bearer {token}")
}

pub fn admin() -> TestClient { with_token("admin", admin_token) }

pub data Person { id: Int, client: TestClient }

pub fn add_person(name: Str) -> Person {
  body = json.object().text("name", name).text("role", "member").finish()
  id = admin().post("/accounts", body).int_at("id")
  Person { id, client: with_token(name, admin().post("/accounts/{id}/token", "").text_at("token")) }
}

// The fire was on a Saturday night.
pub const corner_shop: Str = """
  \{"shop": "Corner Stores", "fire": \{"day": "2027-02-06", "time": "22:30"},
   "closed_on": ["sunday"], "departments": ["Grocery", "Hardware"]}
  """

// A claim, with a client for each side.
pub data Case { path: Text, family: TestClient, adjuster: TestClient }

pub fn open_case(name: Str = "ann", shop: Str = corner_shop) -> Case {
  (family, adjuster) = (add_person(name), add_person("{name}'s adjuster"))
  id = family.client.post("/claims", shop.replace("Corner", name)).text_at("id")
  expect admin().put("/claims/{id}/parties/{adjuster.id}", `{"side": "adjuster"}`).status() == 204
  Case { path: "/claims/{id}", family: family.client, adjuster: adjuster.client }
}

pub fn Case.file(self, record: Record) -> Reply {
  @family.post("{@path}/records", json.encode(record))
}

pub fn Case.void(self, id: Int) -> Reply {
  @family.post("{@path}/records/{id}/void", `{"reason": "Mistyped"}`)
}

pub fn Case.exclude(self, body: Str) -> Reply { @adjuster.post("{@path}/exclusions", body) }

pub fn Case.lift(self, id: Int) -> Reply {
  @adjuster.post("{@path}/exclusions/{id}/lift", `{"reason": "Satisfied"}`)
}

pub fn Case.report(self) -> Reply { @family.get("{@path}/loss") }

pub fn Case.book(self, department: Str = "Grocery") -> Reply {
  @family.get("{@path}/book?department={department}")
}

// Sends a statement straight to the scene's database, as no route would.
pub fn tamper(statement: sql.Statement) {
  with db.Pool = db.new_pool(), db.Db = test_db.of_scene() {
    db.transaction(tx => tx.execute(statement))
  }
}
