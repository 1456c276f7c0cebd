// The stored data, and the rules that every change to it follows.
import error
import server/saved_state { Tx }
import server/store
import ./call { Call, Part }
import ./panel { Panel }
import ./program { Program }
import ./results { has_one_cap }
import ./scoring { Values }

pub type Name = Text
  where 1 <= it.char_count() <= 200 and not it.is_blank(),
    "must have 1 to 200 characters, and not be blank"

// The role that sign-in gives the organizer. Every other official has role 0.
pub const organizer_role = 1

// `token_hash` is none once the token has been revoked. Until `is_renewed`, it's the first token,
// which the organizer was handed. `pending_hash` is that of a new token that awaits confirming.
pub data Official {
  name: Name,
  token_hash: Text?,
  is_renewed: Bool = false,
  pending_hash: Text? = none,
}

// Whether an official may turn their own row into this, by asking for a token or confirming it.
fn Official.may_follow(self, earlier: Official) -> Bool {
  asked = Official { ..earlier, pending_hash: @pending_hash }
  confirmed = Official {
    ..earlier,
    token_hash: earlier.pending_hash,
    is_renewed: true,
    pending_hash: none,
  }

  earlier.token_hash is not none and (self == asked or self == confirmed)
}

// `token_hash` finds an official by their current token or their pending one.
pub data OfficialIndexes { token_hash: store.Index<Text> }

pub OfficialIndexes is store.Indexes<Text, Official> {
  fn add_keys(edit self, _id: Text, official: Official) {
    if official.token_hash is some(hash) { @token_hash.add_unique(hash) }
    if official.pending_hash is some(hash) { @token_hash.add_unique(hash) }
  }
}

// `caller` is the id of the technical caller.
pub data Competition { name: Name, caller: Text, judges: Panel } where not judges.has(caller)

pub fn Competition.has_official(self, id: Str) -> Bool { @caller == id or @judges.has(id) }

pub data CompetitionIndexes { official: store.Index<Text> }

pub CompetitionIndexes is store.Indexes<Text, Competition> {
  fn add_keys(edit self, _id: Text, competition: Competition) {
    @official.add(competition.caller)
    for judge in competition.judges { @official.add(judge) }
  }
}

// `counts_as` finds the variants of a competition's jump.
pub data ValuesIndexes { counts_as: store.Index<(Text, Text)> }

pub ValuesIndexes is store.Indexes<(Text, Text), Values> {
  fn add_keys(edit self, key: (Text, Text), values: Values) {
    if values.counts_as is some(jump) { @counts_as.add((key.0, jump)) }
  }
}

// `code` finds the programs that keep one of a competition's codes in use.
pub data ProgramIndexes { competition: store.Index<Text>, code: store.Index<(Text, Text)> }

pub ProgramIndexes is store.Indexes<Text, Program> {
  fn add_keys(edit self, _id: Text, program: Program) {
    claim every key: Text {
      @competition.has(key) == ((old @competition).has(key) or key == program.competition)
    }

    claim every key: (Text, Text) {
      @code.has(key)
        == ((old @code).has(key)
          or key.0 == program.competition
            and program.elements.any(element => element.call.uses_code(key.1)))
    }

    @competition.add(program.competition)
    for element in program.elements { add_codes(edit @code, program.competition, element.call) }
  }
}

fn add_codes(edit index: store.Index<(Text, Text)>, competition: Text, call: Call) {
  claim every key: (Text, Text) {
    index.has(key) == ((old index).has(key) or key.0 == competition and call.uses_code(key.1))
  }

  index.add((competition, call.code))
  for part in call.parts {
    index.add((competition, part.code))
    if part.values.counts_as is some(jump) { index.add((competition, jump)) }
  }
}

pub type State {
  pub officials: store.Table<Text, Official, store.InMemory, OfficialIndexes> = store.Table(),
  pub competitions: store.Table<Text, Competition, store.InMemory, CompetitionIndexes> =
    store.Table(),
  // By competition and code.
  pub element_types: store.Table<(Text, Text), Values, store.InMemory, ValuesIndexes> =
    store.Table(),
  pub programs: store.Table<Text, Program, store.InMemory, ProgramIndexes> = store.Table(),
}

pub State is store.Tables

pub const database = saved_state.Database<State>.new()

// Whether `hash` is that of the official's current token.
pub fn State.has_token(self, id: Str, hash: Str) -> Bool { @officials.get(id)?.token_hash == hash }

pub fn State.has_renewed(self, id: Str) -> Bool {
  @officials.get(id) is some(official) and official.is_renewed
}

fn State.has_current_panel(self, program: Program) -> Bool {
  @competitions.get(program.competition) is some(competition)
    and program.is_graded_by(competition.judges)
}

pub fn State.supplies_part(self, competition: Str, part: Part) -> Bool {
  if @element_types.get((competition, part.code)) != part.values { return false }

  jump = part.values.counts_as else return part.cap == part.values.cap
  @element_types.get((competition, jump)) is some(named) and part.cap == named.cap
}

// Whether the call's parts are what its code stands for in that competition, with their values.
pub fn State.supplies(self, competition: Str, call: Call) -> Bool {
  is_spelled_out = if @element_types.has((competition, call.code)) {
    call.parts.size == 1 and call.parts[0].code == call.code
  } else {
    call.lists_its_parts()
  }

  is_spelled_out and call.parts.all(part => @supplies_part(competition, part))
}

fn State.has_supplied_values(self, program: Program) -> Bool {
  program.elements.all(element => @supplies(program.competition, element.call))
}

// This is true of a new server, and `rules` proves that every change keeps it true.
pub spec fn State.is_valid(self) -> Bool {
  every id: Text {
    if @programs.row(id) is some(program) {
      program.has_distinct_ids() and @has_supplied_values(program) and @has_current_panel(program)
    }
  }
}

pub proof fn new_state_is_valid() { claim State {}.is_valid() }

// The lemmas about caps ask that every attempt at a jump has the same cap. It's the organizer's.
pub proof fn State.attempts_share_a_cap(self, id: Text, jump: Text) {
  require @is_valid()

  claim if @programs.row(id) is some(program) {
    has_one_cap(program.elements, jump, @element_types.row((program.competition, jump))?.cap)
  }
}

// Whether `rule` holds of each program that was edited, as it was and as it is.
fn State.all_edits(self, before: State, rule: fn(Program, Program) -> Bool) -> Bool {
  @programs.all_changes(before.programs, (_, was, now) => match (was, now) {
    (some(earlier), some(program)) => rule(earlier, program)
    _ => true
  })
}

pub State is saved_state.Stored {
  // Stops a change whose token stopped working after its request began. Reads have `User.reading`.
  // Sign-in lets a pending token reach only the route that confirms it.
  fn check_caller(self, user: saved_state.AppUser, _now: Moment) {
    hash = user.key_hash else return
    is_pending = @officials.get(user.id)?.pending_hash == hash
    if not is_pending and not @has_token(user.id, hash) {
      fail error.new(401, code: "token_revoked")
    }
  }

  // This runs after every change, whichever route made it. If a rule is broken, nothing is saved.
  fn rules(before: State, after: State, edit tx: Tx) {
    State { officials, competitions, element_types, programs } = after
    is_organizer = tx.role == organizer_role

    // If the organizer could issue a second token, they could sign in as a judge at any time.
    own_token = officials.all_changes(before.officials, (id, was, now) => match (was, now) {
      (_, none) => false
      (none, some(official)) =>
        is_organizer and not official.is_renewed and official.pending_hash is none
      (some(earlier), some(official)) => if official.token_hash is none {
        is_organizer and official == Official { ..earlier, token_hash: none, pending_hash: none }
      } else {
        id == tx.user_id and official.may_follow(earlier)
      }
    })

    kept_own_token = tx.keeps_rule(
      "the organizer adds and revokes officials, who renew their own tokens",
      own_token,
    )
    proved require kept_own_token

    // The rules below let the organizer add programs and replace judges, but not call or grade.
    by_renewed = is_organizer
      or before.has_renewed(tx.user_id)
      or programs.all_changes(before.programs, (_, _, _) => false)
    kept_by_renewed = tx.keeps_rule("an official's first token changes no program", by_renewed)
    proved require kept_by_renewed

    by_organizer = competitions.all_changes(before.competitions, (_, _, _) => is_organizer)
    kept_by_organizer =
      tx.keeps_rule("only the organizer assigns a competition's officials", by_organizer)
    proved require kept_by_organizer

    same_size = competitions.all_changes(before.competitions, (_, was, now) => match (was, now) {
      (some(earlier), some(competition)) => competition.judges.size == earlier.judges.size
      _ => true
    })

    kept_same_size = tx.keeps_rule("a panel's size doesn't change", same_size)
    proved require kept_same_size

    set_by_organizer = element_types.all_changes(before.element_types, (_, _, _) => is_organizer)
    kept_set_by_organizer = tx.keeps_rule("only the organizer supplies values", set_by_organizer)
    proved require kept_set_by_organizer

    only_unused = element_types.all_changes(before.element_types, (key, was, now) => {
      was == now or programs.count_by(it => it.code, key) == 0
    })

    kept_only_unused = tx.keeps_rule("values don't change while an element uses them", only_unused)
    proved require kept_only_unused

    // Either end can break this: the variant's row, or that of the jump that it names.
    names_a_jump = element_types.all_changes(before.element_types, (key, _, now) => {
      (now?.counts_as is not some(jump)
          or element_types.get((key.0, jump))?.is_plain_jump() == true)
        and (now?.is_plain_jump() == true or element_types.count_by(it => it.counts_as, key) == 0)
    })

    kept_names_a_jump =
      tx.keeps_rule("a variant counts as a jump that isn't a variant", names_a_jump)
    proved require kept_names_a_jump

    // Older data may have such jumps, which can stay as they are.
    within_caps = element_types.all_changes(before.element_types, (key, was, now) => {
      was == now
        or now is not some(values)
        or not values.hides_combination(key.1) and not values.hides_variant(key.1)
    })

    kept_within_caps =
      tx.keeps_rule("no jump is entered with a code that escapes a cap", within_caps)
    proved require kept_within_caps

    // Each pass over the programs' changes reads their rows again, so related rules share one.
    called_by_caller = programs.all_changes(before.programs, (_, was, now) => match (was, now) {
      (_, none) => false
      (none, some(program)) => is_organizer
        and program.elements.is_empty()
        and program.struck.is_empty()
        and not program.is_finished
      (some(earlier), some(program)) => program.has_same_calls(earlier)
        or competitions.get(earlier.competition)?.caller == tx.user_id
    })

    kept_called_by_caller =
      tx.keeps_rule("the organizer adds a program, and only the caller calls it", called_by_caller)
    proved require kept_called_by_caller

    stays_settled = after.all_edits(before, (earlier, program) => {
      program.skater == earlier.skater
        and program.competition == earlier.competition
        and program.keeps_settled_calls(earlier)
    })

    kept_stays_settled = tx.keeps_rule(
      "a program keeps its skater and competition, and only a review renames or strikes an element",
      stays_settled,
    )
    proved require kept_stays_settled

    // A program is added with no elements, and a grade or a replacement changes no call.
    as_skated = after.all_edits(before, (earlier, program) => {
      program.has_same_calls(earlier)
        or program.has_distinct_ids()
          and program.keeps_order(earlier)
          and after.has_supplied_values(program)
    })

    tx.guard_rule(
      "each element is listed once, in the order skated, with its code's values",
      as_skated,
    )

    grades_kept = after.all_edits(before, (earlier, program) => {
      program.grades_may_follow(earlier, tx.user_id)
        and program.keeps_unsealed(earlier)
        and program.keeps_graded_as(earlier)
    })

    tx.guard_rule(
      "only its author changes a sealed grade, and an unsealed one stays for good, with its code",
      grades_kept,
    )

    // `has_current_panel` looks only at the elements that are still sealed after the change.
    whole_panel = programs.all_changes(before.programs, (_, was, now) => match (was, now) {
      (some(earlier), some(program)) =>
        after.has_current_panel(program) and program.unseals_in_full(earlier)
      (none, some(program)) => after.has_current_panel(program)
      (_, none) => true
    })

    panel_passed_on = competitions.all_changes(before.competitions, (id, _, _) => {
      programs
        .all_with_key(it => it.competition, id)
        .values()
        .all(program => after.has_current_panel(program))
    })

    tx.guard_rule(
      "a sealed element waits for the competition's whole panel",
      whole_panel and panel_passed_on,
    )

    // The guards that are left are proved too, given that the change starts from a valid state.
    if not tx.skips_proof {
      proved require if before.is_valid() { after.is_valid() }
      proved require if before.is_valid() { as_skated }
      proved require if before.is_valid() { grades_kept }
      proved require if before.is_valid() { whole_panel and panel_passed_on }
    }
  }
}
