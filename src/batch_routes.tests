import server/scenarios { anonymous }
import ./office { hire, march, with_server }

with scenarios

fn batch_of(payments: Str) -> Text { `{"title":"April","payments":[` + payments + "]}" }

fn payment_of(amount: Str) -> Text { `{"payee":"Acme","account":"GB1","amount":` + amount + "}" }

test "a draft's total is the sum of its payments" {
  with_server(() => {
    reply = hire("ann", ["clerk"]).post("/batches", march)
    expect reply.status() == 201
    expect reply.json_at("total") == "1250.75" and reply.int_at("payment_count") == 2
    expect anonymous().post("/batches", march).status() == 401
  })
}

test "a draft with no payments, or a bad one, is refused" {
  with_server(() => {
    ann = hire("ann", ["clerk"])
    for payments in [
      "",
      payment_of("0"),
      payment_of("-1"),
      payment_of("0.001"),
      payment_of("92233720368547758.08"),
      payment_of("1").replace("Acme", " "),
      payment_of("1").replace("GB1", "gb 1"),
    ] {
      expect ann.post("/batches", batch_of(payments)).status() == 400
    }
  })
}

test "a draft whose total would overflow is refused" {
  with_server(() => {
    ann = hire("ann", ["clerk"])
    most = payment_of("92233720368547758.07")
    expect ann.post("/batches", batch_of(most)).json_at("total") == "92233720368547758.07"
    refusal = ann.post("/batches", batch_of("{most},{payment_of("0.01")}"))
    expect refusal.status() == 400 and refusal.text_at("error") == "total_too_large"
  })
}
