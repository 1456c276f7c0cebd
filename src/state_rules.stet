// The rules that `State.rules` asks of every change, by what they're about. Each is both tested
// before a save and proved for every route, in one of two ways:
// - Most hold whatever rows are stored. They use `keeps_rule`, whose result has to be proved.
// - Those in `guard_elements` hold only if the change starts from a state that `is_valid`.
//   `keeps_rule` can't assume that, so they use `guard_rule`, and state what's proved beside it.
part of state

fn guard_officials(before: State, after: State, edit tx: Tx) {
  is_organizer = tx.role == organizer_role

  // If the organizer could issue a second token, they could sign in as a judge at any time.
  own_token = after.officials.all_changes(before.officials, (id, was, now) => match (was, now) {
    (_, none) => false
    (none, some(official)) =>
      is_organizer and not official.is_renewed and official.pending_hash is none
    (some(earlier), some(official)) => if official.token_hash is none {
      is_organizer and official == Official { ..earlier, token_hash: none, pending_hash: none }
    } else {
      id == tx.user_id and official.may_follow(earlier)
    }
  })

  kept_own_token =
    tx.keeps_rule("the organizer adds and revokes officials, who renew their own tokens", own_token)
  proved require kept_own_token

  // The rules on programs let the organizer add them and replace judges, but not call or grade.
  renewed_to_write = is_organizer
    or before.has_renewed(tx.user_id)
    or after.programs.all_changes(before.programs, (_, _, _) => false)
  kept_renewed_to_write =
    tx.keeps_rule("an official's first token changes no program", renewed_to_write)
  proved require kept_renewed_to_write
}

// Whether an official may turn their own row into this, by asking for a token or confirming it.
fn Official.may_follow(self, earlier: Official) -> Bool {
  asked = Official { ..earlier, pending_hash: @pending_hash }
  confirmed = Official {
    ..earlier,
    token_hash: earlier.pending_hash,
    is_renewed: true,
    pending_hash: none,
  }

  earlier.token_hash is not none and (self == asked or self == confirmed)
}

fn guard_competitions(before: State, after: State, edit tx: Tx) {
  State { competitions, .. } = after
  is_organizer = tx.role == organizer_role

  organizer_assigns = competitions.all_changes(before.competitions, (_, _, _) => is_organizer)
  kept_organizer_assigns =
    tx.keeps_rule("only the organizer assigns a competition's officials", organizer_assigns)
  proved require kept_organizer_assigns

  same_size = competitions.all_changes(before.competitions, (_, was, now) => match (was, now) {
    (some(earlier), some(competition)) => competition.judges.size == earlier.judges.size
    _ => true
  })

  kept_same_size = tx.keeps_rule("a panel's size doesn't change", same_size)
  proved require kept_same_size
}

fn guard_values(before: State, after: State, edit tx: Tx) {
  State { element_types, programs, .. } = after
  is_organizer = tx.role == organizer_role

  organizer_sets_values = element_types.all_changes(before.element_types, (_, _, _) => is_organizer)
  kept_organizer_sets_values =
    tx.keeps_rule("only the organizer supplies values", organizer_sets_values)
  proved require kept_organizer_sets_values

  only_unused = element_types.all_changes(before.element_types, (key, was, now) => {
    was == now or programs.count_by(it => it.code, key) == 0
  })

  kept_only_unused = tx.keeps_rule("values don't change while an element uses them", only_unused)
  proved require kept_only_unused

  // Either end can break this: the variant's row, or that of the jump that it names.
  names_a_jump = element_types.all_changes(before.element_types, (key, _, now) => {
    (now?.counts_as is not some(jump) or element_types.get((key.0, jump))?.is_plain_jump() == true)
      and (now?.is_plain_jump() == true or element_types.count_by(it => it.counts_as, key) == 0)
  })

  kept_names_a_jump = tx.keeps_rule("a variant counts as a jump that isn't a variant", names_a_jump)
  proved require kept_names_a_jump

  // Older data may have such jumps, which can stay as they are.
  code_hides_nothing = element_types.all_changes(before.element_types, (key, was, now) => {
    was == now
      or now is not some(values)
      or not hides_combination(key.1, values) and not hides_variant(key.1, values)
  })

  kept_code_hides_nothing =
    tx.keeps_rule("no jump is entered with a code that escapes a cap", code_hides_nothing)
  proved require kept_code_hides_nothing
}

// Each pass over the programs' changes reads their rows again, so related rules share one, here and
// in `guard_elements`.
fn guard_programs(before: State, after: State, edit tx: Tx) {
  State { competitions, programs, .. } = after
  is_organizer = tx.role == organizer_role

  called_by_caller = programs.all_changes(before.programs, (_, was, now) => match (was, now) {
    (_, none) => false
    (none, some(program)) => is_organizer
      and program.elements.is_empty()
      and program.struck.is_empty()
      and not program.is_finished
    (some(earlier), some(program)) =>
      program.has_same_calls(earlier) or competitions.get(earlier.competition)?.caller == tx.user_id
  })

  kept_called_by_caller =
    tx.keeps_rule("the organizer adds a program, and only the caller calls it", called_by_caller)
  proved require kept_called_by_caller

  stays_settled = after.all_edits(before, (earlier, program) => {
    program.skater == earlier.skater
      and program.competition == earlier.competition
      and program.keeps_settled_calls(earlier)
  })

  kept_stays_settled = tx.keeps_rule(
    "a program keeps its skater and competition, and only a review renames or strikes an element",
    stays_settled,
  )
  proved require kept_stays_settled
}

// The order, values, grades and judges of a program's elements.
fn guard_elements(before: State, after: State, edit tx: Tx) {
  State { competitions, programs, .. } = after

  // A program is added with no elements, and a grade or a replacement changes no call.
  as_skated = after.all_edits(before, (earlier, program) => {
    program.has_same_calls(earlier)
      or program.has_distinct_ids()
        and program.keeps_order(earlier)
        and after.has_supplied_values(program)
  })

  tx.guard_rule(
    "each element is listed once, in the order skated, with its code's values",
    as_skated,
  )
  if not tx.skips_proof {
    proved require if before.is_valid() { as_skated }
  }

  grades_kept = after.all_edits(before, (earlier, program) => {
    program.grades_may_follow(earlier, tx.user_id)
      and program.keeps_unsealed(earlier)
      and program.keeps_graded_as(earlier)
  })

  tx.guard_rule(
    "only its author changes a sealed grade, and an unsealed one stays for good, with its code",
    grades_kept,
  )
  if not tx.skips_proof {
    proved require if before.is_valid() { grades_kept }
  }

  // `has_current_panel` looks only at the elements that are still sealed after the change.
  whole_panel = programs.all_changes(before.programs, (_, was, now) => match (was, now) {
    (some(earlier), some(program)) =>
      after.has_current_panel(program) and program.unseals_in_full(earlier)
    (none, some(program)) => after.has_current_panel(program)
    (_, none) => true
  })

  panel_passed_on = competitions.all_changes(before.competitions, (id, _, _) => {
    programs
      .all_with_key(it => it.competition, id)
      .values()
      .all(program => after.has_current_panel(program))
  })

  tx.guard_rule(
    "a sealed element waits for the competition's whole panel",
    whole_panel and panel_passed_on,
  )
  if not tx.skips_proof {
    proved require if before.is_valid() { whole_panel and panel_passed_on }
  }
}

// Whether `rule` holds of each program that was edited, as it was and as it is.
fn State.all_edits(self, before: State, rule: fn(Program, Program) -> Bool) -> Bool {
  @programs.all_changes(before.programs, (_, was, now) => match (was, now) {
    (some(earlier), some(program)) => rule(earlier, program)
    _ => true
  })
}
