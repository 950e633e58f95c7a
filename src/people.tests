import server/scenarios { anonymous, as_user }
import ./office { add_person, admin, hire, log_in, march, with_server }

with scenarios

test "only an admin manages the team" {
  with_server(() => {
    id = add_person("ann", ["operator", "clerk", "approver", "clerk"])
    ann = log_in("ann")
    expect ann.get("/people").status() == 403
    expect ann.post("/people", `{"name":"x","password":"x password","duties":[]}`).status() == 403
    expect ann.put("/people/{id}/duties", `{"duties":[]}`).status() == 403
    expect ann.delete("/people/{id}").status() == 403

    team = admin().get("/people")
    expect team.int_at("people.size") == 1 and team.text_at("people.0.name") == "ann"
    expect team.json_at("people.0.duties") == `["clerk","approver","operator"]`
  })
}

test "a duty counts from when it's given until it's taken away" {
  with_server(() => {
    id = add_person("ann", ["approver"])
    ann = log_in("ann")
    expect ann.post("/batches", march).text_at("error") == "not_your_duty"
    expect admin().put("/people/{id}/duties", `{"duties":["clerk"]}`).status() == 204
    expect ann.post("/batches", march).status() == 201
    expect admin().put("/people/{id}/duties", `{"duties":[]}`).status() == 204
    expect ann.post("/batches", march).status() == 403
  })
}

test "an admin has no duties, and can't take any" {
  with_server(() => {
    id = anonymous().post("/login", "name=boss&password=boss+password", :form).text_at("id")
    expect admin().put("/people/{id}/duties", `{"duties":["clerk"]}`).status() == 404
    expect admin().delete("/people/{id}").status() == 404
    expect admin().post("/batches", march).status() == 403
  })
}

test "someone who is dismissed is shut out" {
  with_server(() => {
    id = add_person("ann", ["clerk"])
    ann = log_in("ann")
    expect admin().delete("/people/{id}").status() == 204
    expect ann.post("/batches", march).status() == 401
    expect anonymous().post("/login", "name=ann&password=ann+password", :form).status() == 403
    expect admin().get("/people").json_at("people.0.is_dismissed") == "true"
  })
}

test "once a password is changed, the one that the admin chose no longer works" {
  with_server(() => {
    ann = hire("ann", ["clerk"])
    changed = ann.post("/password", `{"password":"ann password","new_password":"only ann knows"}`)
    expect as_user("ann").with_login(changed).post("/batches", march).status() == 201
    expect ann.post("/batches", march).status() == 401
    expect anonymous().post("/login", "name=ann&password=ann+password", :form).status() == 401
  })
}
