import server/scenarios
import ./office { add_person, admin, bank_caller, hire, key_for, march, refusal, with_server }

with scenarios

test "a key acts as its owner until they revoke it" {
  with_server(() => {
    (ann, bo) = (hire("ann", ["clerk"]), hire("bo", ["approver"]))
    anns_key = key_for("ann")
    expect anns_key.post("/batches", march).status() == 201
    expect key_for("bo").post("/batches", march).status() == 403

    id = ann.get("/keys").text_at("keys.0.id")
    expect bo.delete("/keys/{id}").status() == 404
    expect ann.delete("/keys/{id}").status() == 204
    expect anns_key.post("/batches", march).status() == 401
  })
}

test "a key ends when its owner is dismissed" {
  with_server(() => {
    id = add_person("ann", ["clerk"])
    anns_key = key_for("ann")
    expect anns_key.get("/batches").status() == 200
    expect admin().delete("/people/{id}").status() == 204
    expect anns_key.get("/batches").status() == 401
  })
}

test "making a key takes a session and the password" {
  with_server(() => {
    ann = hire("ann", ["clerk"])
    expect ann.post("/keys", `{"label":"x","password":"a wrong guess"}`).status() == 403
    expect key_for("ann").post("/keys", `{"label":"x","password":"ann password"}`).status() == 401
  })
}

test "only an admin manages the bank's keys, and those can't draft" {
  with_server(() => {
    ann = hire("ann", ["clerk", "approver", "operator"])
    expect bank_caller().post("/batches", march).status() == 401

    id = admin().get("/bank-keys").text_at("keys.0.id")
    expect ann.post("/bank-keys", `{"label":"x","password":"ann password"}`).status() == 403
    expect ann.get("/bank-keys").status() == 403
    expect ann.delete("/bank-keys/{id}").status() == 403
    expect admin().delete("/bank-keys/{id}").status() == 204
    expect admin().get("/bank-keys").int_at("keys.size") == 0
  })
}

test "a repeat doesn't make a second key" {
  with_server(() => {
    for (client, path, wanted) in [
      (hire("ann", ["clerk"]), "/keys", `{"label":"x","password":"ann password"}`),
      (admin(), "/bank-keys", `{"label":"x","password":"boss password"}`),
    ] {
      repeating = client.with_header("idempotency-key", "new{path}")
      expect repeating.post(path, wanted).status() == 201
      expect refusal(repeating.post(path, wanted)) == "409 already_done"
      expect client.get(path).int_at("keys.size") == 1
    }
  })
}
