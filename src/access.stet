// Who may change which certificate. Everyone who is signed in may read them all, since teams share
// their chains.
import error
import server/api_keys
import server/http { SignedIn }
import server/saved_state { Tx }

pub const admin_role = 1

// The options for routes that a deploy script may call, as well as the admin.
pub const open_to_scripts: http.Options = http.Options { caller_kinds: ["_", "team_key"] }

pub type Registrar = admin | team(Text)

pub fn registrar(tx: Tx, caller: SignedIn<Text>) -> Registrar {
  // A deploy token acts for its own team alone, and nobody else acts unless they're an admin.
  claim match api_keys.team_of(tx.members, caller) {
    some(team) => succeeds and result == :team(team)
    none => if tx.role >= admin_role { succeeds and result is :admin } else { fails }
  }

  if api_keys.team_of(tx.members, caller) is some(team) { return :team(team) }
  if tx.role < admin_role { fail error.forbidden() }
  :admin
}

pub fn Registrar.own_team(self) -> Text? {
  match self {
    :admin => none
    :team(name) => name
  }
}

// `holder` is the team that a certificate belongs to, or none if it's the admin's.
pub fn Registrar.may_change(self, holder: Text?) -> Bool { self is :admin or @own_team() == holder }

// Whether the change is made by the admin, or with one of this team's deploy tokens. It shares no
// code with `registrar` and `may_change`, since `State.rules` uses it to check them.
pub fn is_admin_or_script_of(tx: Tx, holder: Text?) -> Bool {
  if tx.role >= admin_role { return true }
  team = holder else return false
  api_keys.list(tx.members, :team(team)).any(token => tx.caller_id == "key:{token.id}")
}
