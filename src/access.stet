// Who may do what in a competition. An official's role comes from its current assignments alone.
import codec
import error
import server/http { SignedIn }
import server/private_rows { Reader }
import server/rules
import server/saved_state { Tx }
import ./program { Program }
import ./state { Competition, organizer_role, State }

pub type Role = organizer | caller | judge

pub type Action = read | call | grade

table may(role: Role, action: Action) -> Bool {
  _       | :read  => true
  :caller | :call  => true
  :judge  | :grade => true
  _       | _      => false
}

// Who is asking. Only a signed-in request or a change can say.
pub check User { pub readonly id: Text, pub readonly role: Int }

// Sign-in may have been long ago, so the token has to work in the very state that's being read.
pub fn User.reading(state: State, user: SignedIn<Text>) -> User {
  claim if succeeds { result.id == user.id and result.role == user.role }

  if not rules.caller(user).is_key_valid(hash => state.has_token(user.id, codec.hex(hash))) {
    fail error.new(401, code: "token_revoked")
  }

  User { id: user.id, role: user.role }
}

// A change goes by `tx`, as the stored rules do, so that they can be proved of it.
pub fn User.writing(tx: Tx) -> User {
  claim result.id == tx.user_id and result.role == tx.role

  User { id: tx.user_id, role: tx.role }
}

pub fn is_organizer(user: User) -> Bool { user.role == organizer_role }

// A `Staff` route has already refused anyone else, but a proof of the stored rules can't see that.
pub fn check_organizer(tx: Tx) {
  if tx.role != organizer_role { fail error.forbidden(code: "not_allowed") }
}

// Someone who has a role in this competition. `reader` lets them read and give their own grades.
pub check Viewer {
  pub competition_id: Text,
  pub competition: Competition,
  pub reader: Reader,
  role: Role,
}

// To an official who has no role in it, a competition doesn't exist.
pub fn enter(state: State, user: User, competition_id: Str) -> Viewer {
  claim succeeds
    == (state.competitions.row(competition_id) is some(stored)
      and (user.role == organizer_role or stored.caller == user.id or stored.judges.has(user.id)))
  claim if succeeds { result.reader.owner == user.id }
  claim if succeeds {
    result.competition_id == competition_id
      and state.competitions.row(competition_id) == result.competition
  }

  competition = error.found(state.competitions.get(competition_id))
  role = error.found(role_in(competition, user))
  Viewer { competition_id, competition, reader: private_rows.read_as(user.id), role }
}

fn role_in(competition: Competition, user: User) -> Role? {
  if is_organizer(user) { return :organizer }
  if competition.caller == user.id { return :caller }
  if competition.judges.has(user.id) { return :judge }
  none
}

// Returns a copy of the program, if the user may do this with it.
pub fn open_program(state: State, user: User, id: Str, action: Action) -> (Viewer, Program) {
  claim succeeds
    == (state.programs.row(id) is some(stored)
      and state.competitions.row(stored.competition) is some(competition)
      and match action {
        :read => user.role == organizer_role
          or competition.caller == user.id
          or competition.judges.has(user.id)
        :call => user.role != organizer_role and competition.caller == user.id
        :grade => user.role != organizer_role and competition.judges.has(user.id)
      }
      and (action is :read or state.officials.row(user.id)?.is_renewed == true))

  claim if succeeds { state.programs.row(id) == result.1 }

  program = error.found(state.programs.get(id))
  viewer = enter(state, user, program.competition)
  if not may(viewer.role, action) {
    fail error.forbidden("Your role in this competition doesn't allow that.", code: "not_allowed")
  }

  if action is not :read { check_renewed(state, user) }

  (viewer, program)
}

// The organizer was handed an official's first token, so it may only read and renew.
pub fn check_renewed(state: State, user: User) {
  if not state.has_renewed(user.id) {
    fail error.forbidden("A first token may only read and renew.", code: "token_not_renewed")
  }
}
