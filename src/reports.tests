import server/scenarios { Reply, anonymous, kill, start }
import ./office { bank_caller, hire_team, march, refusal, send_approval, send_seal, with_server }

with scenarios

fn references(page: Reply) -> List<Text> {
  List.filled_by(page.int_at("batches.size"), i => page.text_at("batches.{i}.reference"))
}

test "batches are listed by status, oldest first, and outlast a crash" {
  with_server(() => {
    team = hire_team()
    (first, approved, second) = (team.drafted(), team.approved(), team.drafted())
    kill()
    start([])
    expect references(team.cy.get("/batches")) == [first, approved, second]
    expect references(team.cy.get("/batches?status=draft")) == [first, second]
    expect references(team.cy.get("/batches?status=approved")) == [approved]
    expect references(team.cy.get("/batches?status=acknowledged")).is_empty()
    expect team.cy.get("/batches?status=lost").status() == 400

    page = team.cy.get("/batches?status=draft&limit=1")
    last_page = team.cy.get("/batches?status=draft&limit=1&from={page.text_at("next")}")
    expect references(page) == [first] and references(last_page) == [second]
    expect last_page.json_at("next") == "null"
  })
}

fn is_refused_for(reply: Reply, parameter: Str) -> Bool {
  reply.status() == 400
    and reply.text_at("field") == parameter
    and reply.text_at("message").contains(parameter)
}

test "a mistyped list is refused, but a real `next` outlasts a restart and its batches' status" {
  with_server(() => {
    team = hire_team()
    (p, q, r) = (team.drafted(), team.drafted(), team.drafted())
    expect is_refused_for(team.cy.get("/batches?state=sealed"), "state")
    for from in ["nonsense", "%00", "%ff", "+", "0".repeat(9000)] {
      expect is_refused_for(team.cy.get("/batches?from={from}"), "from")
    }

    for query in ["from=", "", "&%6cimit=3&"] {
      expect references(team.cy.get("/batches?{query}")) == [p, q, r]
    }

    page = team.cy.get("/batches?status=draft&limit=2")
    expect references(page) == [p, q]
    for reference in [p, q] { expect send_approval(team.bo, reference).status() == 200 }
    start([])
    expect references(team.cy.get("/batches?status=draft&from={page.text_at("next")}")) == [r]
  })
}

test "a page has 50 batches, unless `limit` asks for 1 to 200" {
  with_server(() => {
    team = hire_team()
    all = List.filled_by(51, _ => team.drafted())
    page = team.ann.get("/batches")
    expect references(page) == all[..50] and page.text_at("next") == all[49]
    last_page = team.ann.get("/batches?from={page.text_at("next")}")
    expect references(last_page) == all[50..] and last_page.json_at("next") == "null"
    for limit in [51, 200] {
      whole = team.ann.get("/batches?limit={limit}")
      expect references(whole) == all and whole.json_at("next") == "null"
    }

    for limit in [0, 201] {
      expect is_refused_for(team.ann.get("/batches?limit={limit}"), "limit")
    }
  })
}

type Letter = u8 where 'a' <= it <= 'z'
type Slip = drops | cuts_short | adds(Letter) | changes_to(Letter)

fn mistyped(text: Str, slip: Slip, position: u8) -> Text {
  at = position % text.size
  match slip {
    :drops => text[..at] + text[at + 1..]
    :cuts_short => text[..max(at, 1)]
    :adds(letter) => "{text[..at]}{Char(letter)}{text[at..]}"
    :changes_to(letter) => "{text[..at]}{Char(letter)}{text[at + 1..]}"
  }
}

test "any slip in a parameter's name or in `next` is refused" (slip: Slip, at: u8) {
  with_server(() => {
    team = hire_team()
    (_, second) = (team.drafted(), team.drafted())
    path = each("/batches?", "/batches?status=draft&")
    next = team.cy.get("{path}limit=1").text_at("next")
    expect references(team.cy.get("{path}from={next}")) == [second]
    from = mistyped(next, slip, at)
    expect from == next or is_refused_for(team.cy.get("{path}from={from}"), "from")

    for name in ["status", "limit", "from"] {
      typed = mistyped(name, slip, at)
      for value in ["", "=", "=1"] {
        expect typed == name or is_refused_for(team.cy.get("{path}{typed}{value}"), typed)
      }
    }
  })
}

test "a batch is shown with its payments" {
  with_server(() => {
    team = hire_team()
    batch = team.bo.get("/batches/{team.drafted()}")
    expect batch.int_at("revision") == 1 and batch.int_at("payments.size") == 2
    expect batch.json_at("payments.0")
      == `{"payee":"Acme Ltd","account":"GB29NWBK60161331926819","amount":1200.50,"memo":"Invoice 7"}`
    expect team.bo.get("/batches/nothing").status() == 404
  })
}

test "an unknown batch is `not_found` to a read, and `unknown_reference` to a step" {
  with_server(() => {
    team = hire_team()
    for path in ["/batches/nothing", "/batches/nothing/payments.csv"] {
      expect refusal(team.ann.get(path)) == "404 not_found"
    }

    expect refusal(send_seal(team.ann, "nothing")) == "404 unknown_reference"
  })
}

test "neither a stranger nor the bank reads a batch" {
  with_server(() => {
    reference = hire_team().drafted()
    for client in [anonymous(), bank_caller()] {
      for path in ["", "/{reference}", "/{reference}/payments.csv"] {
        expect client.get("/batches{path}").status() == 401
      }
    }
  })
}
