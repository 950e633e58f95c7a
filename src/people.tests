import tasks
import server/scenarios { Peers, anonymous, as_user, wait }
import /test/drafts { paying }
import ./office {
  add_person, admin, bank_caller, hire, hire_team, key_for, log_in, march, refusal,
  restart_with_admin, send_approval, send_login, send_login_with, send_password, send_receipt,
  send_seal, with_server, with_settle_time,
}
import ./test_bank { TestBank }

with scenarios, Peers = TestBank {}

test "only an admin manages the team" {
  with_server(() => {
    id = add_person("ann", ["operator", "clerk", "approver", "clerk"])
    ann = log_in("ann")
    expect ann.get("/people").status() == 403
    expect ann.post("/people", `{"name":"x","password":"x password","duties":[]}`).status() == 403
    expect ann.put("/people/{id}/duties", `{"duties":[]}`).status() == 403
    expect ann.delete("/people/{id}").status() == 403

    team = admin().get("/people")
    expect team.int_at("people.size") == 2 and team.text_at("people.1.name") == "ann"
    expect team.json_at("people.1.duties") == `["clerk","approver","operator"]`
  })
}

test "a duty counts from when it's given until it's taken away" {
  with_server(() => {
    id = add_person("ann", ["approver"])
    ann = log_in("ann")
    expect ann.post("/batches", march).text_at("error") == "not_your_duty"
    expect admin().put("/people/{id}/duties", `{"duties":["clerk"]}`).status() == 204
    expect ann.post("/batches", march).status() == 201
    expect admin().put("/people/{id}/duties", `{"duties":[]}`).status() == 204
    expect ann.post("/batches", march).status() == 403
  })
}

test "an admin has no duties, and can't take any" {
  with_server(() => {
    id = anonymous().post("/login", "name=boss&password=boss+password", :form).text_at("id")
    expect admin().put("/people/{id}/duties", `{"duties":["clerk"]}`).status() == 404
    expect admin().delete("/people/{id}").status() == 403
    expect admin().post("/batches", march).status() == 403
  })
}

test "someone who is dismissed is shut out" {
  with_server(() => {
    id = add_person("ann", ["clerk"])
    ann = log_in("ann")
    expect admin().delete("/people/{id}").status() == 204
    expect ann.post("/batches", march).status() == 401
    expect anonymous().post("/login", "name=ann&password=ann+password", :form).status() == 403
    expect admin().get("/people").json_at("people.1.is_dismissed") == "true"
  })
}

test "an approval outlasts its approver's dismissal" {
  with_settle_time(1s, () => {
    (ann, bos_id) = (hire("ann", ["clerk"]), add_person("bo", ["approver"]))
    reference = ann.post("/batches", paying("100.00")).text_at("reference")
    expect send_approval(log_in("bo"), reference).status() == 200
    expect admin().delete("/people/{bos_id}").status() == 204

    sealed = send_seal(ann, reference)
    expect sealed.status() == 200 and sealed.text_at("approved.by") == bos_id
    wait(1s)
    shown = ann.get("/batches/{reference}")
    expect shown.text_at("status") == "transmitted" and shown.int_at("transmission.sends") == 1
  })
}

test "logging out ends that session alone" {
  with_server(() => {
    (first, second, key) = (hire("ann", ["clerk"]), log_in("ann"), key_for("ann"))
    expect first.post("/logout", "").status() == 204
    expect [first, second, key].map(client => client.get("/batches").status()) == [401, 200, 200]
  })
}

test "a repeat doesn't add a person or set a password again" {
  with_server(() => {
    hiring = admin().with_header("idempotency-key", "hire-ed")
    ed = `{"name":"ed","password":"ed password","duties":["clerk"]}`
    expect hiring.post("/people", ed).status() == 201
    expect refusal(hiring.post("/people", ed)) == "409 already_done"
    expect admin().get("/people").body.count(`"name":"ed"`) == 1

    bos_id = add_person("bo", ["approver"])
    setting = admin().with_header("idempotency-key", "reset-bo")
    expect send_password(setting, bos_id).status() == 204
    expect refusal(send_password(setting, bos_id)) == "409 already_done"
  })
}

test "once a password is changed, the one that the admin chose no longer works" {
  with_server(() => {
    ann = hire("ann", ["clerk"])
    changed = ann.post("/password", `{"password":"ann password","new_password":"only ann knows"}`)
    expect as_user("ann").with_login(changed).post("/batches", march).status() == 201
    expect ann.post("/batches", march).status() == 401
    expect anonymous().post("/login", "name=ann&password=ann+password", :form).status() == 401
  })
}

test "a new admin dismisses the old one for good, and the bank's key still works" {
  with_server(() => {
    (team, bank, boss) = (hire_team(), bank_caller(), admin())
    reference = team.sealed()
    wait(1s)
    restart_with_admin("chief")
    chief = log_in("chief")
    listed = chief.get("/people")
    rows = List.filled_by(listed.int_at("people.size"), i => {
      "{listed.text_at("people.{i}.name")} {listed.json_at("people.{i}.is_admin")}"
    })

    expect rows == ["boss true", "ann false", "bo false", "cy false", "chief true"]
    (boss_id, chief_id) = (listed.text_at("people.0.id"), listed.text_at("people.4.id"))
    for client in [boss, chief] { expect client.delete("/people/{chief_id}").status() == 403 }
    expect chief.delete("/people/nobody").status() == 404
    expect chief.delete("/people/{boss_id}").status() == 204
    expect boss.get("/people").status() == 401 and send_login("boss").status() == 403

    restart_with_admin("boss")
    expect boss.get("/people").status() == 401 and send_login("boss").status() == 403
    expect send_receipt(bank, reference).status() == 200

    key_id = chief.get("/bank-keys").text_at("keys.0.id")
    expect chief.delete("/bank-keys/{key_id}").status() == 204
    expect send_receipt(bank, reference).status() == 401
  })
}

test "an admin sets a lost password, and its owner carries on with their drafts" {
  with_server(() => {
    id = add_person("ann", ["clerk"])
    (session, key, bo) = (log_in("ann"), key_for("ann"), hire("bo", ["approver"]))
    reference = session.post("/batches", march).text_at("reference")
    expect send_password(admin(), id).status() == 204
    for client in [session, key] { expect client.get("/batches").status() == 401 }
    expect send_login("ann").status() == 401

    login = send_login_with("ann", "a fresh password")
    expect login.text_at("id") == id
    expect as_user("ann").with_login(login).put("/batches/{reference}", march).status() == 200
    expect send_password(bo, id).status() == 403
  })
}

test "a password is set only by the usual rules, and only for someone on the team" {
  with_server(() => {
    (id, leaver_id) = (add_person("ann", ["clerk"]), add_person("bo", []))
    ann = log_in("ann")
    for weak in ["short", "password", "a".repeat(4097)] {
      expect send_password(admin(), id, weak).text_at("error") == "bad_password"
    }

    expect ann.get("/batches").status() == 200
    expect admin().delete("/people/{leaver_id}").status() == 204
    for other_id in ["nobody", leaver_id, send_login("boss").text_at("id")] {
      expect send_password(admin(), other_id).status() == 404
    }
  })
}

test "a login or a new key that races the setting of a password doesn't outlast it" {
  set_time_limit(5m)
  with_server(() => {
    id = add_person("ann", ["clerk"])
    (ann, boss) = (log_in("ann"), admin())
    (set, login, key) = simulate(
      only: [],
      () => tasks.all(
        () => send_password(boss, id),
        () => send_login("ann"),
        () => ann.post("/keys", `{"label":"x","password":"ann password"}`),
      ),
    )

    expect set.status() == 204
    for (reply, field) in [(login, "token"), (key, "key")] {
      if reply.status() >= 400 { continue }
      client = as_user("thief").with_header("authorization", "Bearer {reply.text_at(field)}")
      expect client.get("/batches").status() == 401
    }
  })
}
