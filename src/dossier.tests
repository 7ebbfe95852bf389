// Generated runs of both sides' requests, against plain lists of what they've been granted. The
// proofs stop at the database and at the JSON, so this goes through both.
import keys
import server/scenarios { Reply, kill, start }
import ./records { Delivered, Delivery, Takings }
import ./samples { count, delivery, missing_note, note, salvage, salvage_sale, takings, tea }
import ./scenes { Case, open_case, with_server }

with scenarios
with Keys, keys.KeyChecks = scenes.test_keys()

// Copies of one paper have the same `label`. The others are what each adds to the figures.
table Paper     | label: Str | grocery_low: Int | grocery_high: Int | hardware: Int | saved: Int {
  estimate      | "17"       | 0                | 50                | 0             | 0
  found_note    | "17"       | 20               | 20                | 0             | 0
  retyped_note  | "17"       | 22               | 22                | 0             | 0
  mixed_note    | "18"       | 4                | 4                 | 70            | 0
  lot           | "A"        | 0                | 0                 | 0             | 8
  relabeled_lot | "A"        | 0                | 0                 | 0             | 9
  sold_lot      | "A"        | 0                | 0                 | 0             | 5
  costly_lot    | "B"        | 0                | 0                 | 0             | 0
}

fn Paper.record(self) -> Record {
  nails = Delivered { department: "Hardware", item: "Nails", quantity: 70, unit_cost: 1 }
  two_teas = note("18", 6, tea(2, 2))
  match self {
    :estimate => missing_note("DN 17", 6, 50)
    :found_note => delivery("DN 17", 6, tea(10, 2))
    :retyped_note => delivery("dn17", 6, tea(11, 2))
    :mixed_note => :delivery(Delivery { ..two_teas, lines: two_teas.lines + [nails] })
    :lot => salvage("A", 8)
    :relabeled_lot => salvage(" a", 9, "Hardware")
    :sold_lot => salvage_sale("#A", 12, 7)
    :costly_lot => salvage_sale("B", 4, 6)
  }
}

type Department = grocery | hardware
type Back = Int where 0 <= it <= 2  // How far back from the newest, so that steps often meet.

type Action =
  | file(Paper)
  | void(Back)
  | exclude(Back)
  | exclude_amount(Department)
  | lift(Back)
  | restart

type Actions = List<Action> where it.size <= 24

data Entered { id: Int, paper: Paper, is_voided: Bool = false }
data Made { record: Int?, department: Department?, reason: Text, is_lifted: Bool = false }
data Model { entered: List<Entered> = [], made: List<Made> = [] }

const set_up_records = 3
const amount = 60  // of each exclusion, so that two are more than either department has

fn Model.is_excluded(self, id: Int) -> Bool {
  @made.any(made => made.record == id and not made.is_lifted)
}

// Returns the code that a request is refused with, if it needs this record to stand.
fn Model.refusal(self, entered: Entered) -> Text? {
  if entered.is_voided { "voided" } else if @is_excluded(entered.id) { "excluded" } else { none }
}

// Returns whether the request was granted.
fn expect_reply(reply: Reply, refusal: Text?, success: Int) -> Bool {
  expect reply.status() == if refusal is none { success } else { 409 }
  if refusal is some(code) { expect reply.text_at("code") == code }
  refusal is none
}

fn Model.file(edit self, case: Case, paper: Paper) {
  copies = @entered.filter(each => each.paper.label == paper.label)
  refusal: Text? = if copies.any(
    each => not each.is_voided and (each.paper != :estimate or paper == :estimate)
  ) {
    "duplicate"
  } else if paper == :estimate and copies.any(each => @is_excluded(each.id)) {
    "excluded"
  } else {
    none
  }

  if not expect_reply(case.file(paper.record()), refusal, 201) { return }
  for edit each in @entered {
    if each.paper.label == paper.label { each.is_voided = true }
  }

  @entered.push(Entered { id: set_up_records + @entered.size + 1, paper })
}

fn Model.take_step(edit self, case: Case, action: Action) {
  reason = "Reason {@made.size + 1}"
  body = json.object().text("reason", reason)
  match action {
    :file(paper) => @file(case, paper)
    :void(back) => if @entered.get(@entered.size - 1 - back) is some(entered) {
      if expect_reply(case.void(entered.id), @refusal(entered), 204) {
        @entered[@entered.size - 1 - back].is_voided = true
      }
    }
    :exclude(back) => if @entered.get(@entered.size - 1 - back) is some(entered) {
      reply = case.exclude(body.int("record", entered.id).finish())
      if expect_reply(reply, @refusal(entered), 201) {
        @made.push(Made { record: entered.id, department: none, reason })
      }
    }
    :exclude_amount(department) => {
      name = if department is :grocery { "Grocery" } else { "Hardware" }
      reply = case.exclude(body.text("department", name).int("amount", amount).finish())
      expect reply.status() == 201
      @made.push(Made { record: none, department, reason })
    }
    :lift(back) => if @made.size > back {
      id = @made.size - back
      _ = expect_reply(case.lift(id), if @made[id - 1].is_lifted { "lifted" } else { none }, 204)
      @made[id - 1].is_lifted = true
    }
    :restart => {
      kill()
      start([])
    }
  }
}

fn Model.claimable(self, department: Department, stock: Int) -> Int {
  max(stock - amount * @made.count(made => made.department == department and not made.is_lifted), 0)
}

fn Model.expect_report(self, report: Reply) {
  papers = @entered.filter(each => @refusal(each) is none).map(each => each.paper)
  rest = @claimable(:hardware, papers.sum(each => each.hardware)) - papers.sum(each => each.saved)
  low = max(@claimable(:grocery, 100 + papers.sum(each => each.grocery_low)) + rest, 0)
  high = max(@claimable(:grocery, 100 + papers.sum(each => each.grocery_high)) + rest, 0)
  expect report.json_at("loss") == "\{\"low\":{low}.00,\"high\":{high}.00}"

  left_out = @entered.filter_map(
    each => json.object().int("record", each.id).text("because", try @refusal(each)).finish()
  )
  expect report.json_at("left_out") == "[{left_out.join(",")}]"

  expect report.int_at("exclusions.size") == @made.size
  for at, made in @made {
    expect report.text_at("exclusions.{at}.reason") == made.reason
    expect report.json_at("exclusions.{at}").contains("Satisfied") == made.is_lifted
    if made.record is some(id) { expect report.int_at("exclusions.{at}.record") == id }
    if made.record is none {
      expect report.json_at("exclusions.{at}.amount") == "{amount}.00"
    }
  }
}

fn play(actions: [Action]) {
  with_server(() => {
    case = open_case()
    no_hardware_sold = Takings {
      department: "Hardware",
      day: samples.day(6),
      time: samples.at(18),
      amount: 0,
    }

    set_up: List<Record> = [count(5, [tea(50, 2)]), takings(6, 0), :takings(no_hardware_sold)]
    for record in set_up { expect case.file(record).status() == 201 }

    var model = Model {}
    for action in actions {
      model.take_step(case, action)
      model.expect_report(case.report())
    }

    expect case.adjuster.get("{case.path}/loss").body == case.report().body
  })
}

test "the report agrees with plain lists of records and exclusions" (actions: Actions) {
  set_time_limit(120s)
  play(actions)
}

test "a record that's excluded, freed and excluded again shows both reasons" {
  play([
    :file(:mixed_note),
    :exclude(0),
    :lift(0),
    :exclude(0),
    :lift(1),
    :void(0),
    :lift(0),
    :void(0),
  ])
}

test "an estimate can come back once its exclusion is lifted" {
  play([
    :file(:estimate),
    :exclude(0),
    :file(:found_note),
    :void(0),
    :file(:estimate),
    :lift(0),
    :file(:estimate),
  ])
}
