// The admin's routes for deploy tokens, which scripts sign in with. The routes and the library call
// one a key, but in the rest of this program a key is a certificate's.
//
// A team is just a name that some tokens share, so that it keeps its certificates when it changes
// tokens.
import error
import json { Json }
import server/account
import server/api_keys
import server/http { MaybeStaff, Request, Response, Staff }
import server/members
import server/verbs { Verbs }
import ./state { database }

pub fn add_routes(edit router: http.Router<Text>) {
  router.read("GET /teams/:team/keys", list)
  router.write("DELETE /teams/:team/keys/:id", revoke)
  router.with(members.slow, group => group.write("POST /teams/:team/keys", create))
}

const team_letters = ascii_set("abcdefghijklmnopqrstuvwxyz0123456789-_")

type Team = Text where 1 <= it.size <= 64 and it.bytes.all(byte => team_letters.has(byte))

data NewToken is Json { label: Text, password: account.Password? }

// A deploy token outlasts the session that made it, so an old session has to send the password.
fn create(by: MaybeStaff<Text>, request: Request, team: Team, new: NewToken) -> Response {
  if by.staff is none { fail error.forbidden() }
  api_keys.create(
    request,
    by.caller,
    new.password,
    new.label,
    database,
    password_grace: 10m,
    (_, _, token) => http.json_of(201, token),
    rights: :team(team),
  )
}

data Listing is Json { keys: List<api_keys.Key> }

fn list(_: Staff<Text>, team: Team) -> Listing {
  Listing { keys: api_keys.list(database.members(), :team(team)) }
}

fn revoke(admin: Staff<Text>, request: Request, team: Team, id: Str) -> Response {
  database.write(request, admin, (_, tx) => {
    api_keys.revoke(edit tx, :team(team), id)
    http.empty(204)
  })
}
