// Takes generated steps on the service and on a plain model of the rules for invoices, and compares
// them after each one. The model keeps no index, and goes through every payment every time.
import json { Json }
import server/scenarios { Peers, Reply, TestClient, becomes_true, wait }
import /test/drafts { batch_of, pay }
import ./contents { Money }
import ./office {
  Stop, Team, bank_caller, hire, hire_team, restart_after, send_approval, send_cancel, send_receipt,
  send_seal, send_take_over, with_server,
}
import ./test_bank { TestBank }

with scenarios, Peers = TestBank {}

// The spellings that have the same `which` are one invoice.
table Spelling | account: Str | number: Str  | which: Int {
  plain        | "GB1"        | "INV-007"    | 1
  lower        | "GB1"        | "inv 007"    | 1
  spread       | "GB1"        | "#I.nv/0_07" | 1
  no_zeros     | "GB1"        | "INV-7"      | 2
  elsewhere    | "GB2"        | "INV-007"    | 3
}

// These are small, so that payments often come to just an invoice's total, or a cent more.
type Cents = Int where 1 <= it <= 3

table Whole | cents: Int? {
  left_out  | none
  three     | 3
  six       | 6
}

data Line { cents: Cents, invoice: Spelling?, whole: Whole }
type Lines = List<Line> where 1 <= it.size <= 4

fn Line.total(self) -> Int { @whole.cents else @cents }

fn Line.is_for(self, invoice: Spelling) -> Bool { @invoice?.which == invoice.which }

fn Line.json(self) -> Text {
  amount = Money.units(@cents).text()
  spelling = @invoice else return pay(amount, to: "GB1")
  total = @whole.cents.map(cents => Money.units(cents).text())
  pay(amount, spelling.number, of: total, to: spelling.account)
}

fn body_of(lines: Lines) -> Text { batch_of(lines.map(line => line.json())) }

// The model is a list of these, oldest first. `drafter` is a position among the clerks.
data Saved { reference: Text, status: Text = "draft", lines: Lines, drafter: Int = 0 }

fn Saved.lines_toward(self, invoice: Spelling) -> List<Line> {
  @lines.filter(line => @status != "canceled" and line.is_for(invoice))
}

data Clash is Json { payment: Int, problem: Text, batches: List<Text> }

fn clashes_of(lines: Lines, others: [Saved]) -> List<Clash> {
  var found = List<Clash>()
  for at, line in lines {
    invoice = line.invoice else continue
    if lines[..at].any(earlier => earlier.is_for(invoice)) { continue }
    all = lines.filter(it => it.is_for(invoice)) + others.flat_map(it => it.lines_toward(invoice))
    batches = others.filter(it => not it.lines_toward(invoice).is_empty()).map(it => it.reference)
    if all.any(it => it.total() != line.total()) {
      found.push(Clash { payment: at + 1, problem: "other_total", batches })
    } else if all.sum(it => Int(it.cents)) > line.total() {
      found.push(Clash { payment: at + 1, problem: "overpaid", batches })
    }
  }

  found
}

// Returns whether a draft or a revision was saved, once its reply has been compared.
fn was_saved(reply: Reply, lines: Lines, others: [Saved]) -> Bool {
  expected = clashes_of(lines, others)
  if expected.is_empty() {
    expect reply.int_at("without_invoice") == lines.count(line => line.invoice is none)
  } else {
    expect reply.status() == 409 and reply.int_at("clash_count") == expected.size
    expect reply.json_at("clashes") == json.encode(expected)
  }

  expected.is_empty()
}

data Part is Json { reference: Text, status: Text, payment: Int, amount: Money }

fn compare_lookup(reader: TestClient, model: [Saved], invoice: Spelling) {
  var parts = List<Part>(), total = 0, paid = 0, pending = 0
  for Saved { reference, status, lines, .. } in model {
    for at, line in lines {
      if status == "canceled" or not line.is_for(invoice) { continue }
      parts.push(Part { reference, status, payment: at + 1, amount: Money.units(line.cents) })
      total = line.total()
      if status is "transmitted" | "acknowledged" { paid += line.cents }
      if status is "draft" | "approved" | "sealed" { pending += line.cents }
    }
  }

  reply =
    reader.get("/invoices?account={invoice.account}&invoice={invoice.number.percent_encode()}")
  if parts.is_empty() {
    expect reply.text_at("error") == "unknown_invoice"
    return
  }

  expect paid + pending <= total
  expect reply.json_at("payments") == json.encode(parts)
  expect ["total", "paid", "pending", "remaining"].map(name => reply.json_at(name))
    == [total, paid, pending, total - paid - pending].map(cents => "{Money.units(cents)}")
}

// Takes a batch one step further, if there is one. A sealed batch is one that the bank refused.
fn advance(team: Team, bank: TestClient, edit saved: Saved, is_refused: Bool) {
  shown = team.look_at(saved.reference)
  if saved.status == "draft" {
    _ = send_approval(team.bo, saved.reference, shown.int_at("revision"))
    saved.status = "approved"
  } else if saved.status == "approved" {
    Peers.set_habit(if is_refused { :refuses } else { :prompt })
    received = Peers.received
    _ = send_seal(team.ann, saved.reference)
    expect becomes_true(62s, () => Peers.received == received + 1)  // A restart holds it.
    wait(2s)
    saved.status = if is_refused { "sealed" } else { "transmitted" }
  } else if saved.status is "sealed" | "transmitted" {
    _ = send_receipt(bank, saved.reference, shown.json_at("total"))
    saved.status = "acknowledged"
  }
}

type Step =
  | draft(Lines)
  | revise(u8, Lines)
  | take_over(u8)
  | advance(u8, is_refused: Bool)
  | cancel(u8)
  | restart(Stop)

type Steps = List<Step> where it.size <= 24

fn take_step(
  team: Team,
  clerks: [TestClient],
  bank: TestClient,
  step: Step,
  edit model: List<Saved>,
) {
  match step {
    :draft(lines) => {
      reply = team.ann.post("/batches", body_of(lines))
      if was_saved(reply, lines, model) {
        model.push(Saved { reference: reply.text_at("reference"), lines })
      }
    }
    :revise(pick, lines) => {
      at = pick % model.size
      reply = clerks[model[at].drafter].put("/batches/{model[at].reference}", body_of(lines))
      if model[at].status != "draft" {
        expect reply.text_at("error") == "wrong_status"
      } else if was_saved(reply, lines, model[..at] + model[at + 1..]) {
        model[at].lines = lines
      }
    }
    :take_over(pick) => {
      edit saved = model[pick % model.size]
      other = 1 - saved.drafter
      reply = send_take_over(clerks[other], saved.reference)
      expect reply.status() == if saved.status == "draft" { 200 } else { 409 }
      if saved.status == "draft" { saved.drafter = other }
    }
    :advance(pick, is_refused) => advance(team, bank, edit model[pick % model.size], is_refused)
    :cancel(pick) => {
      edit saved = model[pick % model.size]
      _ = send_cancel(team.cy, saved.reference)
      if saved.status is "draft" | "approved" | "sealed" { saved.status = "canceled" }
    }
    :restart(stop) => restart_after(stop)
  }
}

const sixth: Lines = [Line { cents: 1, invoice: :plain, whole: :six }]

// Few generated runs would get a batch far, so these leave one transmitted and one approved.
const opening: List<Step> = [
  :draft(sixth),
  :draft(sixth),
  :draft(sixth),
  :advance(0, is_refused: false),
  :advance(0, is_refused: false),
  :advance(1, is_refused: false),
]

test "the service agrees with a plain model of its invoices" (steps: Steps) {
  set_time_limit(5m)
  with_server(() => {
    (team, bank) = (hire_team(), bank_caller())
    clerks = [team.ann, hire("di", ["clerk"])]
    var model = List<Saved>()
    for step in opening + steps {
      take_step(team, clerks, bank, step, edit model)
      expect team.cy.get("/batches").int_at("batches.size") == model.size
      for invoice in Spelling.all { compare_lookup(team.cy, model, invoice) }
    }
  })
}
