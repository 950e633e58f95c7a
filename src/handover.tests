// Draws admins who come and go, and checks that nobody ever has access that the others can't see.
import server/scenarios { TestClient }
import ./office { add_person, log_in, restart_with_admin, send_login, with_server }

with scenarios

// Ann is a clerk. Each of the others is an admin, once the service has been started with that name.
type Name = ann | boss | chief | dean
type Step = restart_with(Name) | dismiss(by: Name, whom: Name)
type Steps = List<Step> where it.size <= 10

data Account { name: Name, id: Text, session: TestClient, is_dismissed: Bool = false }

fn account_of(name: Name) -> Account {
  Account { name, id: send_login(name.name).text_at("id"), session: log_in(name.name) }
}

// `accounts` is in the order that they were added.
fn take_step(step: Step, edit accounts: List<Account>) {
  match step {
    :restart_with(name) => {
      restart_with_admin(name.name)
      if not accounts.any(account => account.name == name) { accounts.push(account_of(name)) }
    }
    :dismiss(by, whom) => {
      caller = accounts.find_where(account => account.name == by) else return
      leaver = accounts.find_where(account => account.name == whom) else return
      is_allowed = by is not :ann and (whom is :ann or leaver < caller)
      expected = if accounts[caller].is_dismissed { 401 } else if is_allowed { 204 } else { 403 }
      expect accounts[caller].session.delete("/people/{accounts[leaver].id}").status() == expected
      if expected == 204 { accounts[leaver].is_dismissed = true }
    }
  }
}

fn compare(accounts: [Account]) {
  newest = accounts.last_where(account => account.name is not :ann) else panic("there's an admin")
  listed = newest.session.get("/people")
  expect listed.int_at("people.size") == accounts.size
  for i, account in accounts {
    expect listed.text_at("people.{i}.id") == account.id
    expect listed.json_at("people.{i}.is_admin") == "{account.name is not :ann}"
    expect listed.json_at("people.{i}.is_dismissed") == "{account.is_dismissed}"

    is_in = not account.is_dismissed
    expect send_login(account.name.name).status() == if is_in { 200 } else { 403 }
    expect account.session.get("/batches").status() == if is_in { 200 } else { 401 }
    expect (account.session.get("/people").status() == 200) == (is_in and account.name is not :ann)
  }
}

test "everyone with access is listed, and only a later admin dismisses an admin" (steps: Steps) {
  set_time_limit(5m)
  with_server(() => {
    _ = add_person("ann", ["clerk"])
    var accounts = [Name.boss, :ann].map(account_of)
    for step in [Step.restart_with(:chief)] + steps {
      take_step(step, edit accounts)
      compare(accounts)
    }
  })
}
