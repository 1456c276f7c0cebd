// Who may do what in a competition. An official's role comes from its current assignments alone.
import error
import server/http { SignedIn }
import ./state { Competition, organizer_role, State }

pub type Role = organizer | caller | judge

pub fn is_organizer(user: SignedIn<Text>) -> Bool { user.role == organizer_role }

// Someone who has a role in this competition.
pub check Viewer { pub competition: Competition, role: Role }

// To an official who has no role in it, a competition doesn't exist.
pub fn enter(state: State, user: SignedIn<Text>, competition_id: Str) -> Viewer {
  competition = error.found(state.competitions.get(competition_id))
  role = error.found(role_in(competition, user))
  Viewer { competition, role }
}

fn role_in(competition: Competition, user: SignedIn<Text>) -> Role? {
  if is_organizer(user) { return :organizer }
  if competition.caller == user.id { return :caller }
  if competition.judges.has(user.id) { return :judge }
  none
}
