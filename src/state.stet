// The stored data, and the rules that every change to it follows.
import error
import server/saved_state { Tx }
import server/store
import ./panel { Panel }
import ./scoring { Values }

pub type Name = Text
  where 1 <= it.char_count() <= 200 and not it.is_blank(),
    "must have 1 to 200 characters, and not be blank"

// The role that sign-in gives the organizer. Every other official has role 0.
pub const organizer_role = 1

// `token_hash` is none once the token has been revoked.
pub data Official { name: Name, token_hash: Text? }

pub data OfficialIndexes { token_hash: store.Index<Text> }

pub OfficialIndexes is store.Indexes<Text, Official> {
  fn add_keys(edit self, _id: Text, official: Official) {
    if official.token_hash is some(hash) { @token_hash.add_unique(hash) }
  }
}

// `caller` is the id of the technical caller.
pub data Competition { name: Name, caller: Text, judges: Panel } where not judges.has(caller)

pub data CompetitionIndexes { official: store.Index<Text> }

pub CompetitionIndexes is store.Indexes<Text, Competition> {
  fn add_keys(edit self, _id: Text, competition: Competition) {
    @official.add(competition.caller)
    for judge in competition.judges { @official.add(judge) }
  }
}

pub type State {
  pub officials: store.Table<Text, Official, store.InMemory, OfficialIndexes> = store.Table(),
  pub competitions: store.Table<Text, Competition, store.InMemory, CompetitionIndexes> =
    store.Table(),
  // By competition and code.
  pub element_types: store.Table<(Text, Text), Values> = store.Table(),
}

pub State is store.Tables

pub const database = saved_state.Database<State>.new()

pub State is saved_state.Stored {
  // Stops a request whose token stopped working after the request began.
  fn check_caller(self, user: saved_state.AppUser, _now: Moment) {
    hash = user.key_hash else return
    if @officials.get(user.id)?.token_hash != hash { fail error.new(401, code: "token_revoked") }
  }

  // This runs after every change, whichever route made it. If a rule is broken, nothing is saved.
  fn rules(before: State, after: State, edit tx: Tx) {
    State { officials, competitions, element_types } = after
    is_organizer = tx.role == organizer_role

    // If the organizer could issue a second token, they could sign in as a judge at any time.
    own_token = officials.all_changes(before.officials, (id, was, now) => match (was, now) {
      (_, none) => false
      (none, some(_)) => is_organizer
      (some(_), some(official)) => if official.token_hash is none {
        tx.role == organizer_role
      } else {
        id == tx.user_id
      }
    })

    tx.guard_rule("the organizer adds and revokes officials, who renew their own tokens", own_token)

    by_organizer = competitions.all_changes(before.competitions, (_, _, _) => is_organizer)
    tx.guard_rule("only the organizer assigns a competition's officials", by_organizer)

    set_by_organizer = element_types.all_changes(before.element_types, (_, _, _) => is_organizer)
    tx.guard_rule("only the organizer supplies values", set_by_organizer)
  }
}
