// Takes generated steps on the service and on a plain model of SPEC.md and NOTES.md, and compares
// them after each one. A service that refused everything would keep every proved rule, but not pass
// this.
import json
import server/scenarios { Peers, Reply, TestClient, becomes_true, wait }
import /test/drafts { paying }
import ./contents { Money }
import ./office {
  Stop, add_person, bank_caller, log_in, restart_after, send_approval, send_cancel, send_retry,
  send_seal, send_take_over, with_server,
}
import ./test_bank { Habit, TestBank }

with scenarios, Peers = TestBank {}

table Person | duties: List<Text> {
  ann        | ["clerk"]
  bo         | ["approver"]
  di         | ["clerk", "approver", "operator"]
  ed         | []
  flo        | ["clerk", "approver"]
}

type Cents = Int where 1 <= it <= 1_000_000

type Step =
  | revise(Person, Cents)
  | take_over(Person)
  | approve(Person)
  | approve_first_revision(Person)
  | seal(Person, Habit)
  | retry(Person, Habit)
  | cancel(Person)
  | acknowledge
  | acknowledge_another_total

// A batch of one payment, once the service has had time to do all that it can for it.
data Model {
  starter: Person,
  drafter: Person,
  earlier_drafters: List<Person> = [],
  cents: Int = 100,
  status: Text = "draft",
  revision: Int = 1,
  sends: Int = 0,
  is_paid: Bool = false,
}

fn Model.send_to(edit self, habit: Habit) {
  @sends += if habit is :loses | :is_busy { 2 } else { 1 }
  @is_paid = habit is not :refuses
  @status = if @is_paid { "transmitted" } else { "sealed" }
}

// Returns the code of the refusal, or none if the step is taken.
fn Model.apply(edit self, step: Step) -> Text? {
  match step {
    :revise(person, cents) => {
      if not person.duties.has("clerk") { return "not_your_duty" }
      if @status != "draft" { return "wrong_status" }
      if person != @drafter { return "not_the_drafter" }
      @cents = cents
      @revision += 1
    }
    :take_over(person) => {
      if not person.duties.has("clerk") { return "not_your_duty" }
      if @status != "draft" { return "wrong_status" }
      @earlier_drafters.push(@drafter)
      @drafter = person
    }
    :approve(person) | :approve_first_revision(person) => {
      if not person.duties.has("approver") { return "not_your_duty" }
      if @status != "draft" { return "wrong_status" }
      if person == @drafter or @earlier_drafters.has(person) { return "own_batch" }
      if step is :approve_first_revision(_) and @revision > 1 { return "stale_revision" }
      @status = "approved"
    }
    :seal(person, habit) => {
      if not person.duties.has("clerk") { return "not_your_duty" }
      if @status != "approved" { return "wrong_status" }
      @send_to(habit)
    }
    :retry(person, habit) => {
      if not person.duties.has("operator") { return "not_your_duty" }
      if @status != "sealed" { return "wrong_status" }
      @send_to(habit)
    }
    :cancel(person) => {
      if person.duties.is_empty() { return "not_your_duty" }
      if @status is "transmitted" | "acknowledged" | "canceled" { return "wrong_status" }

      // A batch that has stayed sealed this long was refused.
      if @status == "sealed" and not person.duties.has("operator") { return "not_your_duty" }
      @status = "canceled"
    }
    :acknowledge | :acknowledge_another_total => {
      if @status == "canceled" { return "canceled" }
      if @sends == 0 { return "not_sent" }
      if step is :acknowledge_another_total { return "wrong_total" }
      @status = "acknowledged"
    }
  }

  none
}

data Office { ids: List<Text>, people: List<TestClient>, bank: TestClient }

fn Office.client(self, person: Person) -> TestClient { @people[Int(person)] }

fn Office.acknowledge(self, reference: Str, cents: Int) -> Reply {
  receipt = json.object().put("reference", reference).put("total", Money.units(cents))
  @bank.post("/acknowledgments", receipt.finish())
}

fn Office.send(self, step: Step, reference: Str, model: Model) -> Reply {
  match step {
    :revise(person, cents) =>
      @client(person).put("/batches/{reference}", paying(Money.units(cents).text()))
    :take_over(person) => send_take_over(@client(person), reference)
    :approve(person) => send_approval(@client(person), reference, model.revision)
    :approve_first_revision(person) => send_approval(@client(person), reference, 1)
    :seal(person, _) => send_seal(@client(person), reference)
    :retry(person, _) => send_retry(@client(person), reference)
    :cancel(person) => send_cancel(@client(person), reference)
    :acknowledge => @acknowledge(reference, model.cents)
    :acknowledge_another_total => @acknowledge(reference, model.cents + 1)
  }
}

// The bank keeps a step's habit for one send. If there's a stop, it comes just after that send.
fn Office.take_step(self, step: Step, stop: Stop?, reference: Str, edit model: Model) {
  if step is :seal(_, habit) | :retry(_, habit) { Peers.set_habit(habit) }
  received = Peers.received
  reply = @send(step, reference, model)
  refusal = model.apply(step)
  if refusal is some(code) {
    expect reply.text_at("error") == code
  } else {
    expect reply.status() is 200 | 202
  }

  if refusal is none and step is :seal(_, _) | :retry(_, _) {
    expect becomes_true(70s, () => Peers.received == received + 1)
    wait(1s)
  }

  Peers.set_habit(:prompt)
  if stop is some(how) { restart_after(how) }
  wait(2m)
}

fn Office.compare(self, reference: Str, model: Model) {
  shown = @client(:bo).get("/batches/{reference}")
  expect shown.text_at("status") == model.status and shown.int_at("revision") == model.revision
  expect shown.json_at("total") == "{Money.units(model.cents)}"
  expect shown.text_at("drafter") == @ids[Int(model.drafter)]
  expect shown.text_at("drafted.by") == @ids[Int(model.starter)]
  if model.sends > 0 { expect shown.int_at("transmission.sends") == model.sends }
  for status in ["draft", "approved", "sealed", "transmitted", "acknowledged", "canceled"] {
    is_listed = @client(:bo).get("/batches?status={status}").contains(reference)
    expect is_listed == (status == model.status)
  }

  paid = Peers.accepted.get(reference)?.total.units
  expect paid == if model.is_paid { some(model.cents) } else { none }
}

// Few generated runs would get a batch far, so the three start out at different stages.
type Slot = Int where 0 <= it < 3
data Action { slot: Slot, step: Step, stop: Stop? = none }
type Actions = List<Action> where it.size <= 16

const opening: List<Action> = [
  Action { slot: 1, step: :approve(:bo) },
  Action { slot: 2, step: :approve(:di) },
  Action { slot: 2, step: :seal(:ann, :refuses) },
]

test "the service agrees with a plain model of its batches" (actions: Actions) {
  set_time_limit(5m)
  with_server(() => {
    office = Office {
      ids: Person.all.map(person => add_person(person.name, person.duties)),
      people: Person.all.map(person => log_in(person.name)),
      bank: bank_caller(),
    }

    var models = [Person.di, :ann, :ann].map(starter => Model { starter, drafter: starter })
    references = models.map(model => {
      office.client(model.drafter)
        .post("/batches", paying(Money.units(model.cents).text()))
        .text_at("reference")
    })

    for action in opening + actions {
      office.take_step(action.step, action.stop, references[action.slot], edit models[action.slot])
      for slot, model in models { office.compare(references[slot], model) }
      expect Peers.received == models.sum(model => model.sends)
    }
  })
}
