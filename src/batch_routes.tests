import json
import tasks
import server/scenarios { TestClient, anonymous, wait }
import /test/drafts { batch_of, pay, paying }
import ./office { hire, hire_team, key_for, march, send_approval, send_seal, with_server }

with scenarios

test "a draft's total is the sum of its payments" {
  with_server(() => {
    reply = hire("ann", ["clerk"]).post("/batches", march)
    expect reply.status() == 201
    expect reply.json_at("total") == "1250.75" and reply.int_at("payment_count") == 2
    expect anonymous().post("/batches", march).status() == 401
  })
}

test "an idempotency-key lasts a day" {
  with_server(() => {
    ann = hire_team().ann.with_header("idempotency-key", "march")
    first = ann.post("/batches", march)
    wait(23h)
    expect ann.post("/batches", march).body == first.body
    wait(2h)
    expect ann.post("/batches", march).text_at("reference") != first.text_at("reference")
  })
}

test "a draft with no payments, or a bad one, is refused" {
  with_server(() => {
    ann = hire("ann", ["clerk"])
    expect ann.post("/batches", batch_of([])).status() == 400
    for payment in [
      pay("0"),
      pay("-1"),
      pay("0.001"),
      pay("92233720368547758.08"),
      pay("1", payee: " "),
      pay("1", payee: "a".repeat(141)),
      pay("1", payee: "Ac\nme"),
      pay("1", payee: "Ac\u{202e}me"),
      pay("1", to: "gb 1"),
    ] {
      expect ann.post("/batches", batch_of([payment])).status() == 400
    }
  })
}

test "a payee that shows as nothing, or hides text from the approver, is refused" {
  with_server(() => {
    ann = hire("ann", ["clerk"])

    // A Hangul filler, a soft hyphen, and "Acme" with "Evil" after it in tag characters.
    payee = each("\u{3164}", "\u{ad}", "Acme\u{e0045}\u{e0076}\u{e0069}\u{e006c}")
    expect ann.post("/batches", batch_of([pay("1", payee: payee)])).status() == 400
  })
}

// Whether a draft and a revision are taken with this text, in each place that takes one.
fn verdicts_on(text: Str, clerk: TestClient) -> List<Bool> {
  reference = clerk.post("/batches", march).text_at("reference")
  ["March", "Acme Ltd", "Invoice 7"].flat_map(place => {
    body = march.replace(json.quote(place), json.quote(text))
    [clerk.post("/batches", body), clerk.put("/batches/{reference}", body)].map(
      reply => reply.status() != 400
    )
  })
}

// These are from Unicode's list of characters that draw nothing, with a blank Braille cell and some
// that are no characters at all. It leaves out those that only shape the letters beside them.
const unseen: [(Int, Int)] = [
  (0xad, 0xad),
  (0x34f, 0x34f),
  (0x115f, 0x1160),
  (0x17b4, 0x17b5),
  (0x180e, 0x180e),
  (0x200b, 0x200b),
  (0x200e, 0x200f),
  (0x2060, 0x206f),
  (0x2800, 0x2800),
  (0x3164, 0x3164),
  (0xe000, 0xf8ff),
  (0xfdd0, 0xfdef),
  (0xfeff, 0xfeff),
  (0xffa0, 0xffa0),
  (0xfff0, 0xfffb),
  (0x1d173, 0x1d17a),
  (0xe0000, 0xe00ff),
]

test "no text in a draft has a character that an approver can't see" (pick: u16) {
  set_time_limit(5m)
  with_server(() => {
    ann = hire("ann", ["clerk"])
    for (first, last) in unseen {
      char = Char.of(u32(first + pick % (last - first + 1))) else panic("that's a character")
      expect not verdicts_on("Ac{char}me", ann).has(true)
    }
  })
}

test "a title or a payee has something to see, in any script" {
  with_server(() => {
    ann = hire("ann", ["clerk"])
    for blank in ["\u{fe0f}", "\u{200d} \u{a0}", "\u{e0100}"] {
      expect verdicts_on(blank, ann) == [false, false, false, false, true, true]
    }

    // These have a no-break space, an accent, a non-joiner, a variant of a kanji, and an emoji.
    for name in [
      "A\u{a0}B",
      "Cafe\u{301}",
      "می\u{200c}خواهم",
      "葛\u{e0100}",
      "❤\u{fe0f}\u{200d}🔥",
    ] {
      expect not verdicts_on(name, ann).has(false)
    }
  })
}

test "a draft whose total would overflow is refused" {
  with_server(() => {
    ann = hire("ann", ["clerk"])
    most = pay("92233720368547758.07")
    expect ann.post("/batches", batch_of([most])).json_at("total") == "92233720368547758.07"
    refusal = ann.post("/batches", batch_of([most, pay("0.01")]))
    expect refusal.status() == 400 and refusal.text_at("error") == "total_too_large"
  })
}

test "a batch is approved and then sealed, each once and by the right duty" {
  with_server(() => {
    team = hire_team()
    reference = team.drafted()
    expect send_seal(team.ann, reference).text_at("error") == "wrong_status"
    expect send_approval(team.cy, reference).text_at("error") == "not_your_duty"
    expect send_approval(team.bo, "nothing").status() == 404
    expect send_approval(team.bo, reference).text_at("status") == "approved"
    expect send_approval(team.bo, reference).status() == 409
    expect send_seal(team.cy, reference).text_at("error") == "not_your_duty"
    expect send_seal(team.ann, reference).text_at("status") == "sealed"
    expect send_seal(team.ann, reference).status() == 409
    expect send_approval(team.bo, reference).status() == 409
  })
}

test "nobody approves their own batch, even with another key" {
  with_server(() => {
    ann = hire("ann", ["clerk", "approver"])
    reference = key_for("ann").post("/batches", march).text_at("reference")
    for client in [ann, key_for("ann")] {
      refusal = send_approval(client, reference)
      expect refusal.status() == 403 and refusal.text_at("error") == "own_batch"
    }
  })
}

test "only its drafter revises a batch, and only until it's approved" {
  with_server(() => {
    team = hire_team()
    reference = team.drafted()
    april = paying("9.99")
    other_clerk = hire("di", ["clerk", "approver"])
    expect other_clerk.put("/batches/{reference}", april).text_at("error") == "not_the_drafter"

    revised = team.ann.put("/batches/{reference}", april)
    expect revised.json_at("total") == "9.99" and revised.int_at("revision") == 2
    expect send_approval(team.bo, reference, 1).text_at("error") == "stale_revision"
    expect send_approval(team.bo, reference, 2).status() == 200
    expect team.ann.put("/batches/{reference}", march).text_at("error") == "wrong_status"
    expect send_seal(team.ann, reference).json_at("total") == "9.99"
    expect team.ann.put("/batches/{reference}", march).text_at("error") == "wrong_status"
  })
}

test "when a revision races an approval, only one of them happens" {
  with_server(() => {
    team = hire_team()
    reference = team.drafted()
    (revised, approved) = simulate(
      only: [],
      () => tasks.all(
        () => team.ann.put("/batches/{reference}", paying("1000000")),
        () => send_approval(team.bo, reference),
      ),
    )

    expect [revised.status(), approved.status()].sorted() == [200, 409]
    if approved.status() == 200 {
      expect send_seal(team.ann, reference).json_at("total") == "1250.75"
    }
  })
}
