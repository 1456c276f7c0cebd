// The stored data. The rules that every change to it follows are in state_rules.stet.
part state_rules

import error
import server/saved_state { Tx }
import server/store
import ./call { Call, Part }
import ./codes { hides_combination, hides_variant }
import ./panel { Panel }
import ./program { Program }
import ./results { has_one_cap }
import ./scoring { Values }

pub type Name = Text
  where 1 <= it.char_count() <= 200 and not it.is_blank(),
    "must have 1 to 200 characters, and not be blank"

// The roles that sign-in gives. Whether an official calls or judges depends on the competition.
pub const official_role = 0
pub const organizer_role = 1

// `token_hash` is none once the token has been revoked. Until `is_renewed`, it's the first token,
// which the organizer was handed. `pending_hash` is that of a new token that awaits confirming.
pub data Official {
  name: Name,
  token_hash: Text?,
  is_renewed: Bool = false,
  pending_hash: Text? = none,
}

// `token_hash` finds an official by their current token or their pending one.
pub data OfficialIndexes { token_hash: store.Index<Text> }

pub OfficialIndexes is store.Indexes<Text, Official> {
  fn add_keys(edit self, _id: Text, official: Official) {
    if official.token_hash is some(hash) { @token_hash.add_unique(hash) }
    if official.pending_hash is some(hash) { @token_hash.add_unique(hash) }
  }
}

// `caller` is the id of the technical caller.
pub data Competition { name: Name, caller: Text, judges: Panel } where not judges.has(caller)

pub fn Competition.has_official(self, id: Str) -> Bool { @caller == id or @judges.has(id) }

pub data CompetitionIndexes { official: store.Index<Text> }

pub CompetitionIndexes is store.Indexes<Text, Competition> {
  fn add_keys(edit self, _id: Text, competition: Competition) {
    @official.add(competition.caller)
    for judge in competition.judges { @official.add(judge) }
  }
}

// `counts_as` finds the variants of a competition's jump.
pub data ValuesIndexes { counts_as: store.Index<(Text, Text)> }

pub ValuesIndexes is store.Indexes<(Text, Text), Values> {
  fn add_keys(edit self, key: (Text, Text), values: Values) {
    if values.counts_as is some(jump) { @counts_as.add((key.0, jump)) }
  }
}

// `code` finds the programs that keep one of a competition's codes in use.
pub data ProgramIndexes { competition: store.Index<Text>, code: store.Index<(Text, Text)> }

pub ProgramIndexes is store.Indexes<Text, Program> {
  fn add_keys(edit self, _id: Text, program: Program) {
    claim every key: Text {
      @competition.has(key) == ((old @competition).has(key) or key == program.competition)
    }

    claim every key: (Text, Text) {
      @code.has(key)
        == ((old @code).has(key)
          or key.0 == program.competition
            and program.elements.any(element => element.call.uses_code(key.1)))
    }

    @competition.add(program.competition)
    for element in program.elements { add_codes(edit @code, program.competition, element.call) }
  }
}

fn add_codes(edit index: store.Index<(Text, Text)>, competition: Text, call: Call) {
  claim every key: (Text, Text) {
    index.has(key) == ((old index).has(key) or key.0 == competition and call.uses_code(key.1))
  }

  index.add((competition, call.code))
  for part in call.parts {
    index.add((competition, part.code))
    if part.values.counts_as is some(jump) { index.add((competition, jump)) }
  }
}

pub type State {
  pub officials: store.Table<Text, Official, store.InMemory, OfficialIndexes> = store.Table(),
  pub competitions: store.Table<Text, Competition, store.InMemory, CompetitionIndexes> =
    store.Table(),
  // By competition and code.
  pub element_types: store.Table<(Text, Text), Values, store.InMemory, ValuesIndexes> =
    store.Table(),
  pub programs: store.Table<Text, Program, store.InMemory, ProgramIndexes> = store.Table(),
}

pub State is store.Tables

pub const database = saved_state.Database<State>.new()

// Whether `hash` is that of the official's current token.
pub fn State.has_token(self, id: Str, hash: Str) -> Bool { @officials.get(id)?.token_hash == hash }

pub fn State.has_renewed(self, id: Str) -> Bool {
  @officials.get(id) is some(official) and official.is_renewed
}

pub fn State.program_ids(self, competition: Str) -> List<Text> {
  claim every id: Text {
    result.has(id) == (@programs.row(id)?.competition == competition)
  }

  claim every i in 0..result.size {
    every j in 0..i { result[j] < result[i] }
  }

  @programs.all_with_key(it => it.competition, competition).keys()
}

fn State.has_current_panel(self, program: Program) -> Bool {
  @competitions.get(program.competition) is some(competition)
    and program.sealed_elements_wait_for(competition.judges)
}

pub fn State.supplies_part(self, competition: Str, part: Part) -> Bool {
  if @element_types.get((competition, part.code)) != part.values { return false }

  jump = part.values.counts_as else return part.cap == part.values.cap
  @element_types.get((competition, jump)) is some(named) and part.cap == named.cap
}

// Whether the call's parts are what its code stands for in that competition, with their values.
pub fn State.supplies(self, competition: Str, call: Call) -> Bool {
  is_spelled_out = if @element_types.has((competition, call.code)) {
    call.parts.size == 1 and call.parts[0].code == call.code
  } else {
    call.lists_its_parts()
  }

  is_spelled_out and call.parts.all(part => @supplies_part(competition, part))
}

fn State.has_supplied_values(self, program: Program) -> Bool {
  program.elements.all(element => @supplies(program.competition, element.call))
}

// This is true of a new server, and `rules` proves that every change keeps it true.
pub spec fn State.is_valid(self) -> Bool {
  every id: Text {
    if @programs.row(id) is some(program) {
      program.has_distinct_ids() and @has_supplied_values(program) and @has_current_panel(program)
    }
  }
}

pub proof fn new_state_is_valid() { claim State {}.is_valid() }

// The lemmas about caps ask that every attempt at a jump has the same cap. It's the organizer's.
pub proof fn State.attempts_share_a_cap(self, id: Text, jump: Text) {
  require @is_valid()

  claim if @programs.row(id) is some(program) {
    has_one_cap(program.elements, jump, @element_types.row((program.competition, jump))?.cap)
  }
}

pub State is saved_state.Stored {
  // Stops a change whose token stopped working after its request began. Reads have `User.reading`.
  // Sign-in lets a pending token reach only the route that confirms it. The library names this
  // method, and its "caller" is anyone who signed in.
  fn check_caller(self, user: saved_state.AppUser, _now: Moment) {
    hash = user.key_hash else return
    is_pending = @officials.get(user.id)?.pending_hash == hash
    if not is_pending and not @has_token(user.id, hash) {
      fail error.new(401, code: "token_revoked")
    }
  }

  // This runs after every change, whichever route made it. If a rule is broken, nothing is saved.
  fn rules(before: State, after: State, edit tx: Tx) {
    guard_officials(before, after, edit tx)
    guard_competitions(before, after, edit tx)
    guard_values(before, after, edit tx)
    guard_programs(before, after, edit tx)
    guard_elements(before, after, edit tx)

    // The proofs in `guard_elements` start from a valid state, so every change has to leave one.
    if not tx.skips_proof {
      proved require if before.is_valid() { after.is_valid() }
    }
  }
}
