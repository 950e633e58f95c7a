// The admin's routes, which say who is on the finance team and what each of them may do.
import error
import json { Json }
import server/http { Created, Reply, Request, Response, Staff }
import server/members
import server/verbs { Verbs }
import ./duty { Duty }
import ./state { admin_role, database }

pub fn add_routes(edit router: http.Router<Text>) {
  router.read("GET /people", list)
  router.with(members.slow, group => {
    group.write("POST /people", add)
    group.write("PUT /people/:id/password", set_password)
  })

  router.write("PUT /people/:id/duties", set_duties)
  router.write("DELETE /people/:id", dismiss)
}

// Adds the admin whom the settings name, unless that name has been used before. Each admin gets a
// higher role than all before them, and so can dismiss just those.
pub fn add_admin_from_settings() {
  highest_role = database.members().list().items.map(member => member.role).max() else 0
  role = max(highest_role + 1, admin_role)
  members.add_admin_from_env("ADMIN_NAME", "ADMIN_PASSWORD", database, role)
}

data Person is Json {
  id: Text,
  name: Text,
  duties: List<Duty>,
  is_admin: Bool = false,
  is_dismissed: Bool = false,
}

data People is Json { people: List<Person> }

fn list(_: Staff<Text>, request: Request) -> People {
  everyone = database.members().list().items
  database.read(request, state => {
    people = everyone.map(member => Person {
      id: member.id,
      name: member.name,
      duties: state.duties.get(member.id) else [],
      is_admin: member.role >= admin_role,
      is_dismissed: member.disabled,
    })

    People { people }
  })
}

fn without_repeats(duties: [Duty]) -> List<Duty> { Duty.all.filter(duty => duties.has(duty)) }

data NewPerson is Json { name: Text, password: Text, duties: List<Duty> }

fn add(admin: Staff<Text>, request: Request, new: NewPerson) -> Response {
  password = members.hash_password(new.password, database)
  duties = without_repeats(new.duties)
  database.write(request, admin, (state, tx) => {
    member = members.add_account(edit tx, new.name, password, database)
    state.duties.put(member.id, duties)
    Created(Person { id: member.id, name: member.name, duties }).respond()
  })
}

data Duties is Json { duties: List<Duty> }

// An admin has no row of duties, and so can't be given any.
fn set_duties(admin: Staff<Text>, request: Request, id: Str, wanted: Duties) -> Response {
  database.write(request, admin, (state, _) => {
    if not state.duties.has(id) { fail error.not_found() }
    state.duties.put(id, without_repeats(wanted.duties))
    http.empty(204)
  })
}

data NewPassword is Json { password: Text }

// This ends the person's sessions and keys. An admin who loses a password hands over instead.
fn set_password(admin: Staff<Text>, request: Request, id: Str, new: NewPassword) -> Response {
  password = members.hash_password(new.password, database)
  database.write(request, admin, (_, tx) => {
    member = error.found(tx.members.get(id))
    if member.role >= admin_role or member.disabled { fail error.not_found() }
    members.set_password(edit tx, id, password, members.as_staff(admin), database)
    http.empty(204)
  })
}

// The account is disabled and not removed, since batches name who drafted and approved them.
// `as_staff` refuses with 403 unless the caller's role is the higher.
fn dismiss(admin: Staff<Text>, request: Request, id: Str) -> Response {
  database.write(request, admin, (_, tx) => {
    if tx.members.get(id) is none { fail error.not_found() }
    members.disable(edit tx, id, members.as_staff(admin), database)
    http.empty(204)
  })
}
