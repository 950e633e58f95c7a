// API keys. A person's key acts as that person, so a second key doesn't make them a second person.
// The bank's keys belong to nobody on the team, and an admin manages them.
import json { Json }
import server/account { Password }
import server/api_keys
import server/http { Request, Response, SignedIn, Staff }
import server/members
import server/verbs { Verbs }
import ./access { bank_team }
import ./state { database }

// Routes under this take a person's session or their key.
pub const for_people = http.Options { caller_kinds: ["_", "key"] }

// Routes under this take no person's session or key.
pub const for_bank = http.Options { caller_kinds: ["team_key"] }

pub fn add_routes(edit router: http.Router<Text>) {
  router.read("GET /keys", list_own)
  router.write("DELETE /keys/:id", revoke_own)
  router.read("GET /bank-keys", list_for_bank)
  router.write("DELETE /bank-keys/:id", revoke_for_bank)
  router.with(members.slow, group => {
    group.write("POST /keys", create_own)
    group.write("POST /bank-keys", create_for_bank)
  })
}

// The password is asked for again, so that a stolen session can't be turned into a key.
data NewKey is Json { label: Text, password: Password }

fn create(
  caller: SignedIn<Text>,
  request: Request,
  new: NewKey,
  rights: api_keys.Rights,
) -> Response {
  api_keys.create(
    request,
    caller,
    new.password,
    new.label,
    database,
    password_grace: 0s,
    (_, _, key) => http.json_of(201, key),
    rights: rights,
  )
}

fn create_own(caller: SignedIn<Text>, request: Request, new: NewKey) -> Response {
  create(caller, request, new, :member)
}

fn create_for_bank(admin: Staff<Text>, request: Request, new: NewKey) -> Response {
  create(http.caller_of_staff(admin), request, new, :team(bank_team))
}

data KeyList is Json { keys: List<api_keys.Key> }

fn list_own(caller: SignedIn<Text>) -> KeyList {
  KeyList { keys: api_keys.list(database.members(), :member(caller.id)) }
}

fn list_for_bank(_: Staff<Text>) -> KeyList {
  KeyList { keys: api_keys.list(database.members(), :team(bank_team)) }
}

fn revoke_own(caller: SignedIn<Text>, request: Request, id: Str) -> Response {
  database.write(request, caller, (_, tx) => {
    api_keys.revoke(edit tx, :member(tx.caller_id), id)
    http.empty(204)
  })
}

fn revoke_for_bank(admin: Staff<Text>, request: Request, id: Str) -> Response {
  database.write(request, admin, (_, tx) => {
    api_keys.revoke(edit tx, :team(bank_team), id)
    http.empty(204)
  })
}
