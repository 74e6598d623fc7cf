// The routes that change which certificates are registered.
import error
import json { Json }
import server/http { Request, Response, SignedIn }
import server/verbs { Verbs }
import ./access
import ./certificate { Address, Id, Kind, Name, Registration, plain_key, read_key_id }
import ./query { NoBody, NoNames, Only }
import ./reports { Named, Standing, is_true_of }
import ./state { database, State }

pub fn add_routes(edit router: http.Router<Text>) {
  router.write("POST /certificates", register)
  router.write("DELETE /certificates", remove)
}

// A registration as it arrives, before its address and its key ids have their one spelling.
data Posted is Json {
  subject: Name,
  issuer: Name,
  expires_at: Moment,
  owner: Address,
  kind: Kind?,
  key_id: Text?,
  issuer_key_id: Text?,
  auto_renew: Bool?,
}

fn register(caller: SignedIn<Text>, request: Request, _: Only<NoNames>, sent: Posted) -> Response {
  claim before State.register(_, _, stored_id, stored) {
    stored_id == Id(sent.subject, sent.key_id.map(key => plain_key(key)))
      and stored.issuer == sent.issuer
      and stored.issuer_key_id == sent.issuer_key_id.map(key => plain_key(key))
      and stored.expires_at == sent.expires_at
      and stored.owner == sent.owner.lower_ascii()
      and stored.kind == if sent.key_id is none { sent.kind } else { some(:issuer) }
      and stored.auto_renew == sent.auto_renew
  }

  // With one spelling for each mailbox, an owner can't be taken for two people and mailed twice.
  // An IPv6 literal is only an address while it has its capitals, so that's refused.
  owner =
    error.check_field("owner", Address.of(sent.owner.lower_ascii()), "must be an email address")
  key_id = read_key_id("key_id", sent.key_id)
  if key_id is not none and sent.kind is some(:leaf) {
    fail error.with_field(error.bad_request("must be left out for a leaf"), "key_id")
  }

  id = Id(sent.subject, key_id)
  registration = Registration {
    issuer: sent.issuer,
    expires_at: sent.expires_at,
    owner,
    kind: if key_id is none { sent.kind } else { :issuer },
    issuer_key_id: read_key_id("issuer_key_id", sent.issuer_key_id),
    auto_renew: sent.auto_renew,
  }

  database.write(request, caller, (state, tx) => {
    claim if succeeds { State.register returned _ }

    // The reply is true of the certificate and its chain, as this change leaves them.
    claim if succeeds {
      any http.json_of<Standing>(_, shown) returned reply {
        identical(reply, result) and shown.id() == id and is_true_of(state.certificates, shown)
      }
    }

    is_new = not state.certificates.has(id)
    state.register(access.registrar(tx, caller), id, registration, tx.now)
    standing = reports.standing_of_row(state.certificates, id)
    http.json_of(if is_new { 201 } else { 200 }, standing)
  })
}

fn remove(
  caller: SignedIn<Text>,
  request: Request,
  _: Only<Named>,
  _: NoBody,
  named: Named,
) -> Response {
  claim before State.unregister(_, _, removed) {
    removed == Id(named.subject, named.key_id.map(key => plain_key(key)))
  }

  id = named.id()
  database.write(request, caller, (state, tx) => {
    claim if succeeds { State.unregister returned _ }

    state.unregister(access.registrar(tx, caller), id)
    http.empty(204)
  })
}
