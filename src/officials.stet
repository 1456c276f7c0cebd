// Officials, and the tokens that they sign in with.
import codec
import error
import json { Json }
import keys
import server/auth
import server/http { Created, Reply, Request, Response, SignedIn, Staff }
import server/rules
import server/saved_state { Tx }
import server/verbs { Verbs }
import ./access { User }
import ./paging { Listed, Wanted }
import ./state { database, Name, Official, official_role, organizer_role, State }

pub fn add_routes(edit router: http.Router<Text>) {
  router.write("POST /officials", add)
  router.read("GET /officials", list)
  router.write("DELETE /officials/:official/token", revoke_token)
  router.write("POST /me/token", issue_pending_token)

  // This is the only route that a pending token can sign in to. `sign_in` gives such a user the
  // kind "pending", and "_" is the library's word for everyone else, who has no kind.
  router.with(http.Options { caller_kinds: ["_", "pending"] }, group => {
    group.write("POST /me/token/confirm", confirm_token)
  })
}

pub fn sign_in(request: http.SignInRequest, organizer_token: keys.Key) -> auth.SignIn<Text> {
  organizer = auth.verify_key("organizer", request.bearer(), organizer_token) catch e {
    return auth.key_unavailable(e)
  }

  if organizer is not none { return auth.by_proof(organizer, organizer_role) }

  var is_pending = false
  outcome = auth.by_hash(request.bearer(), bytes => {
    hash = codec.hex(bytes)
    (id, official) = database.state().officials.find(it => it.token_hash, hash) else return :unknown
    is_pending = official.pending_hash == hash
    :found(id, official_role)
  })

  if is_pending { auth.restrict_to_routes_of_kind("pending", outcome) } else { outcome }
}

data NewOfficial is Json { name: Name }
data OfficialView is Json { id: Text, name: Text, is_revoked: Bool, is_renewed: Bool }

fn view(id: Str, official: Official) -> OfficialView {
  Official { name, token_hash, is_renewed, .. } = official
  OfficialView { id, name, is_revoked: token_hash is none, is_renewed }
}

// The reply is the only place where the new token is ever shown.
fn add(organizer: Staff<Text>, request: Request, new: NewOfficial) -> Response {
  token = auth.new_token()
  database.write(request, organizer, (state, tx) => {
    access.check_organizer(tx)
    id = tx.new_id()
    official = Official { name: new.name, token_hash: codec.hex(token.hash) }
    state.officials.insert(id, official)
    Created(view(id, official)).respond().with_token("token", token)
  })
}

fn list(_: Staff<Text>, request: Request, wanted: Wanted) -> Listed<OfficialView> {
  database.read(request, state => {
    page = state.officials.all().page(wanted.from, wanted.limit, (id, row) => view(id, row))
    Listed { items: page.items, next: page.next }
  })
}

fn revoke_token(organizer: Staff<Text>, request: Request, official: Str) -> Response {
  database.write(request, organizer, (state, tx) => {
    access.check_organizer(tx)
    row = error.found(state.officials.get(official))
    state.officials.put(official, Official { ..row, token_hash: none, pending_hash: none })
    http.empty(204)
  })
}

fn signed_in_official(state: State, tx: Tx) -> Official {
  official = state.officials.get(tx.user_id) else fail error.forbidden(
    "The organizer's token is a setting of the server.",
    code: "not_allowed",
  )
  if official.token_hash is none { fail error.new(401, code: "token_revoked") }
  official
}

// The first step of a renewal. A token is never stored, so a retry has to be given another, even if
// it has the same idempotency key.
fn issue_pending_token(user: SignedIn<Text>, request: Request) -> Response {
  token = auth.new_token()
  database.write(request, rules.caller(user).ignore_idempotency_key(), (state, tx) => {
    official = signed_in_official(state, tx)
    state.officials.put(tx.user_id, Official { ..official, pending_hash: codec.hex(token.hash) })
    http.empty(204).with_token("token", token)
  })
}

// The second step. Its answer depends on the token that's sent, which an idempotency key would
// hide.
fn confirm_token(user: SignedIn<Text>, request: Request) -> Response {
  sender = rules.caller(user).ignore_idempotency_key()
  database.write(request, sender, (state, tx) => {
    official = signed_in_official(state, tx)
    if official.pending_hash is some(pending)
        and sender.is_key_valid(hash => codec.hex(hash) == pending) {
      renewed = Official { ..official, token_hash: pending, is_renewed: true, pending_hash: none }
      state.officials.put(tx.user_id, renewed)
    } else {
      access.check_renewed(state, User.writing(tx))
    }

    http.empty(204)
  })
}
