// Officials, and the tokens that they sign in with.
import codec
import error
import json { Json }
import keys
import server/auth
import server/http { Created, Reply, Request, Response, SignedIn, Staff }
import server/verbs { Verbs }
import ./access
import ./paging { Listed, Wanted }
import ./state { database, Name, Official, organizer_role }

pub fn add_routes(edit router: http.Router<Text>) {
  router.write("POST /officials", add)
  router.read("GET /officials", list)
  router.write("DELETE /officials/:official/token", revoke_token)
  router.write("POST /me/token", renew_token)
}

pub fn sign_in(request: http.SignInRequest, organizer_token: keys.Key) -> auth.SignIn<Text> {
  organizer = auth.verify_key("organizer", request.bearer(), organizer_token) catch e {
    return auth.key_unavailable(e)
  }

  if organizer is not none { return auth.by_proof(organizer, organizer_role) }

  auth.by_hash(request.bearer(), hash => {
    (id, _) =
      database.state().officials.find(it => it.token_hash, codec.hex(hash)) else return :unknown
    :found(id, 0)
  })
}

data NewOfficial is Json { name: Name }
data OfficialView is Json { id: Text, name: Text, is_revoked: Bool, is_renewed: Bool }

fn view(id: Str, official: Official) -> OfficialView {
  Official { name, token_hash, is_renewed, .. } = official
  OfficialView { id, name, is_revoked: token_hash is none, is_renewed }
}

// The reply is the only place where the new token is ever shown.
fn add(organizer: Staff<Text>, request: Request, new: NewOfficial) -> Response {
  token = auth.new_token()
  database.write(request, organizer, (state, tx) => {
    access.check_organizer(tx)
    id = tx.new_id()
    official = Official { name: new.name, token_hash: codec.hex(token.hash) }
    state.officials.insert(id, official)
    Created(view(id, official)).respond().with_token("token", token)
  })
}

fn list(_: Staff<Text>, request: Request, wanted: Wanted) -> Listed<OfficialView> {
  database.read(request, state => {
    page = state.officials.all().page(wanted.from, wanted.limit, (id, row) => view(id, row))
    Listed { items: page.items, next: page.next }
  })
}

fn revoke_token(organizer: Staff<Text>, request: Request, official: Str) -> Response {
  database.write(request, organizer, (state, tx) => {
    access.check_organizer(tx)
    if not state.officials.update(official, row => { row.token_hash = none }) {
      fail error.not_found()
    }

    http.empty(204)
  })
}

// The organizer has seen an official's first token, so this swaps it for one that nobody else has.
fn renew_token(caller: SignedIn<Text>, request: Request) -> Response {
  token = auth.new_token()
  database.write(request, caller, (state, tx) => {
    official = state.officials.get(tx.user_id) else fail error.forbidden(
      "The organizer's token is a setting of the server.",
      code: "not_allowed",
    )
    if official.token_hash is none { fail error.new(401, code: "token_revoked") }

    state.officials.put(tx.user_id, Official {
      ..official,
      token_hash: codec.hex(token.hash),
      is_renewed: true,
    })

    http.empty(204).with_token("token", token)
  })
}
