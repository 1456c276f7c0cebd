// Officials, and the tokens that they sign in with.
import codec
import json { Json }
import keys
import server/auth
import server/http { Created, Reply, Request, Response, Staff }
import server/verbs { Verbs }
import ./state { database, Name, Official, organizer_role }

pub fn add_routes(edit router: http.Router<Text>) { router.write("POST /officials", add) }

pub fn sign_in(request: http.SignInRequest, organizer_token: keys.Key) -> auth.SignIn<Text> {
  organizer = auth.verify_key("organizer", request.bearer(), organizer_token) catch e {
    return auth.key_unavailable(e)
  }

  if organizer is not none { return auth.by_proof(organizer, organizer_role) }

  auth.by_hash(request.bearer(), hash => {
    (id, _) =
      database.state().officials.find(it => it.token_hash, codec.hex(hash)) else return :unknown
    :found(id, 0)
  })
}

data NewOfficial is Json { name: Name }
data OfficialView is Json { id: Text, name: Text }

// The reply is the only place where the new token is ever shown.
fn add(organizer: Staff<Text>, request: Request, new: NewOfficial) -> Response {
  token = auth.new_token()
  database.write(request, organizer, (state, tx) => {
    id = tx.new_id()
    state.officials.insert(id, Official { name: new.name, token_hash: codec.hex(token.hash) })
    Created(OfficialView { id, name: new.name }).respond().with_token("token", token)
  })
}
