// These tests break each rule in `State.rules` on purpose. The routes never do, so nothing else
// would notice if a rule were weakened or removed.
import server/private_rows { read_as }
import ./ballot { Ballot, Mark }
import ./call { Call, Part }
import ./program { Element, Struck }

const spin = Values { kind: :spin, base_value: 2, grade_points: [0, 0, 0, 0, 0, 0, 0, 0, 0, 0, 0] }
const judges: Panel = ["ann", "bo", "cy"]

fn single(code: Str, values: Values = spin) -> Call {
  Call.single(Part { code, values, cap: values.cap })
}

fn new_element(id: Str) -> Element { Element { id, call: single("CSp"), ballot: Ballot(judges) } }

// A ballot on which each of `graders` has given a 1.
fn graded_by(seated: Panel, graders: [Str]) -> Ballot {
  var ballot = Ballot(seated)
  for judge in graders { ballot.give(read_as(judge), 1) }
  ballot
}

// Mia's first element is unsealed, and only Ann has graded her second.
fn starting_state() -> State {
  var state = State {}, done = new_element("done"), begun = new_element("begun")
  for judge in judges { done.ballot.give(read_as(judge), 1) }
  begun.ballot.give(read_as("ann"), 1)
  for id in ["tc", "ann", "bo"] {
    state.officials.put(id, Official { name: id, token_hash: "{id}'s own", is_renewed: true })
  }

  state.competitions.put("cup", Competition { name: "Cup", caller: "tc", judges })
  state.competitions.put("gala", Competition { name: "Gala", caller: "tc", judges })
  for key in [("cup", "CSp"), ("cup", "USp"), ("gala", "CSp"), ("gala", "LSp")] {
    state.element_types.put(key, spin)
  }

  state.programs.put("mia", Program { competition: "cup", skater: "Mia", elements: [done, begun] })
  state
}

// Returns those who may make this edit.
fn allowed(make_edit: fn(edit State)) -> List<Text> { allowed_from(starting_state(), make_edit) }

fn allowed_from(before: State, make_edit: fn(edit State)) -> List<Text> {
  var after = copy before, users = List<Text>()
  make_edit(edit after)
  for user in ["organizer", "tc", "ann", "bo"] {
    role = if user == "organizer" { organizer_role } else { official_role }
    var tx = saved_state.fake_tx(user, Moment.epoch(), role)
    saved_state.run_rules(before, after, edit tx)
    if tx.broken_rule is none { users.push(user) }
  }

  users
}

fn allowed_on_program(make_edit: fn(edit Program)) -> List<Text> {
  allowed(state => { expect state.programs.update("mia", make_edit) })
}

// The same, once Mia's second element is under review.
fn allowed_in_review(make_edit: fn(edit Program)) -> List<Text> {
  var before = starting_state()
  expect before.programs.update("mia", program => program.elements[1].is_under_review = true)
  allowed_from(before, state => { expect state.programs.update("mia", make_edit) })
}

const invited = Official { name: "Ann", token_hash: "first" }
const asking = Official { ..invited, pending_hash: "second" }
const renewed = Official { name: "Ann", token_hash: "second", is_renewed: true }
const revoked = Official { name: "Ann", token_hash: none }

// Returns those who may take Ann's row from `was` to `now`.
fn allowed_on_ann(was: Official, now: Official) -> List<Text> {
  var before = starting_state()
  before.officials.put("ann", was)
  allowed_from(before, state => state.officials.put("ann", now))
}

test "the organizer adds and revokes officials, who renew their own tokens" {
  expect allowed(state => state.officials.put("di", invited)) == ["organizer"]
  for row in [asking, renewed] {
    expect allowed(state => state.officials.put("di", row)).is_empty()
  }

  expect allowed(state => state.officials.remove("ann")).is_empty()

  expect allowed_on_ann(invited, asking) == ["ann"]
  expect allowed_on_ann(asking, renewed) == ["ann"]
  expect allowed_on_ann(asking, revoked) == ["organizer"]
  expect allowed_on_ann(asking, Official { ..asking, token_hash: none }).is_empty()
  for row in [invited, renewed, Official { ..revoked, pending_hash: "second" }] {
    expect allowed_on_ann(revoked, row).is_empty()
  }
}

test "only the pending token replaces the current one, and nothing else makes an official renewed" {
  expect allowed_on_ann(invited, renewed).is_empty()
  expect allowed_on_ann(asking, Official { ..renewed, token_hash: "third" }).is_empty()
  expect allowed_on_ann(asking, Official { ..renewed, token_hash: "first" }).is_empty()
  expect allowed_on_ann(invited, Official { ..asking, is_renewed: true }).is_empty()
}

test "an official's first token changes no program" {
  var before = starting_state()
  for id in ["tc", "bo"] {
    expect before.officials.update(id, row => row.is_renewed = false)
  }

  expect allowed_from(before, state => {
    expect state.programs.update("mia", program => program.confirm(new_element("next"), none))
  }).is_empty()

  expect allowed_from(before, state => {
    expect state.programs.update(
      "mia",
      program => program.elements[1].ballot.give(read_as("bo"), 2),
    )
  }).is_empty()
}

test "only the organizer assigns officials and supplies values, which are fixed once used" {
  recalled = Competition { name: "Cup", caller: "di", judges }
  expect allowed(state => state.competitions.put("cup", recalled)) == ["organizer"]
  expect allowed(state => state.element_types.put(("cup", "SSp"), spin)) == ["organizer"]
  expect allowed(state => state.element_types.put(("cup", "CSp"), Values { ..spin, base_value: 9 }))
    .is_empty()
}

test "the organizer adds a program, and only the caller calls it" {
  expect allowed(state => state.programs.put("zoe", Program { competition: "cup", skater: "Zoe" }))
    == ["organizer"]
  expect allowed(state => state.programs.remove("mia")).is_empty()
  expect allowed(state => {
    state.programs.put("zoe", Program { competition: "cup", skater: "Zoe", is_finished: true })
  }).is_empty()

  expect allowed(state => {
    struck = [Struck { id: "made up", code: "CSp", grades: [] }]
    state.programs.put("zoe", Program { competition: "cup", skater: "Zoe", struck })
  }).is_empty()

  expect allowed_on_program(program => program.confirm(new_element("next"), none)) == ["tc"]
  expect allowed_on_program(program => program.elements[0].is_under_review = true) == ["tc"]
  expect allowed_on_program(program => program.is_finished = true) == ["tc"]
}

test "only a review renames or strikes an element" {
  expect allowed_on_program(program => program.elements[0].call = single("USp")).is_empty()
  expect allowed_on_program(program => program.elements.truncate(1)).is_empty()
  expect allowed_in_review(program => program.elements[1].call = single("USp")) == ["tc"]
  expect allowed_in_review(program => program.elements.truncate(1)) == ["tc"]
}

test "a program keeps its skater and its competition" {
  expect allowed_on_program(program => program.skater = "Zoe").is_empty()
  expect allowed_on_program(program => program.competition = "gala").is_empty()
}

test "elements stay in the order skated" {
  expect allowed_on_program(program => program.elements.swap(0, 1)).is_empty()
  expect allowed_in_review(program => program.elements.swap(0, 1)).is_empty()
  expect allowed_on_program(program => {
    program.confirm(new_element("missed"), 2)
    program.elements.swap(0, 2)
  }).is_empty()

  expect allowed_on_program(program => program.confirm(new_element("missed"), each(1..=3)))
    == ["tc"]
}

test "an element can't be repeated along with its grades" {
  expect allowed_on_program(program => program.elements.push(program.elements[1])).is_empty()
}

test "an element has its competition's values for its code" {
  raised = single("CSp", Values { ..spin, base_value: 9 })
  from_gala = single("LSp")
  call = each(raised, from_gala)
  expect allowed_on_program(
    program => program.confirm(Element { ..new_element("next"), call }, none)
  ).is_empty()
  expect allowed_in_review(program => program.elements[1].call = call).is_empty()
  expect allowed(state => state.element_types.remove(("cup", "CSp"))).is_empty()
}

const toe = Part { code: "3T", values: Values { ..spin, kind: :jump, cap: 2 }, cap: 2 }
const lutz = Part { code: "3Lz", values: Values { ..toe.values, base_value: 6 }, cap: 2 }

const short_lutz = Part {
  code: "3Lz<",
  values: Values { ..spin, kind: :jump, counts_as: "3Lz" },
  cap: 2,
}

// The cup has values for those jumps, and for "3T+3T" as a whole. Mia has also skated `calls`.
fn state_with_jumps(calls: [Call]) -> State {
  var state = starting_state()
  for part in [toe, lutz, short_lutz] { state.element_types.put(("cup", part.code), part.values) }
  state.element_types.put(("cup", "3T+3T"), toe.values)
  for call in calls { add_call(edit state, call) }
  state
}

fn add_call(edit state: State, call: Call) {
  expect state.programs.update("mia", program => {
    program.confirm(Element { ..new_element(call.code), call }, none)
  })
}

fn allowed_to_call(call: Call) -> List<Text> {
  allowed_from(state_with_jumps([]), state => add_call(edit state, call))
}

test "a combination has just the jumps that its code lists, with their values" {
  expect allowed_to_call(Call { code: "3Lz+3T", parts: [lutz, toe] }) == ["tc"]
  raised = Part { ..toe, values: lutz.values }
  wrong: List<List<Part>> = [[toe, lutz], [lutz], [lutz, toe, toe], [lutz, raised]]
  for parts in wrong {
    expect allowed_to_call(Call { code: "3Lz+3T", parts }).is_empty()
  }

  expect allowed_to_call(Call { code: "3Lz", parts: [toe] }).is_empty()
  expect allowed_to_call(Call { code: "3T+3T", parts: [toe, toe] }).is_empty()
}

test "a combination's code gets no values, and its jumps keep theirs" {
  before = state_with_jumps([Call { code: "3Lz+3T", parts: [lutz, toe] }])
  for code in ["3Lz+3T", "3Lz", "3T"] {
    expect allowed_from(before, state => state.element_types.put(("cup", code), spin)).is_empty()
    expect allowed_from(before, state => state.element_types.put(("gala", code), spin))
      == ["organizer"]
  }
}

test "a variant is called with its jump's cap, which then stays as it is" {
  expect allowed_to_call(Call.single(short_lutz)) == ["tc"]
  for part in [short_lutz, lutz] {
    expect allowed_to_call(Call.single(Part { ..part, cap: 3 })).is_empty()
    expect allowed_to_call(Call.single(Part { ..part, cap: none })).is_empty()
  }

  raised = Values { ..lutz.values, cap: 3 }
  before = state_with_jumps([Call.single(short_lutz)])
  expect allowed_from(before, state => state.element_types.put(("cup", "3Lz"), raised)).is_empty()
  expect allowed_to_set("cup", "3Lz", raised) == ["organizer"]
}

fn allowed_to_set(competition: Str, code: Str, values: Values) -> List<Text> {
  allowed_from(state_with_jumps([]), state => state.element_types.put((competition, code), values))
}

fn variant_of(jump: Str) -> Values { Values { ..short_lutz.values, counts_as: Text(jump) } }

test "a variant counts as a jump of its competition that isn't a variant" {
  expect allowed_to_set("cup", "3Lze", variant_of("3Lz")) == ["organizer"]
  expect allowed_to_set("gala", "3Lze", variant_of("3Lz")).is_empty()
  for jump in ["4Lz", "3Lze", "3Lz<", "CSp"] {
    expect allowed_to_set("cup", "3Lze", variant_of(jump)).is_empty()
  }

  expect allowed_to_set("cup", "3T", variant_of("3T")).is_empty()
  expect allowed_to_set("cup", "3Lz", variant_of("3T")).is_empty()
  expect allowed_to_set("cup", "3Lz", spin).is_empty()
  expect allowed_from(state_with_jumps([]), state => state.element_types.remove(("cup", "3Lz")))
    .is_empty()
}

test "no jump is entered with a combination's code, but an older one stays" {
  for code in [
    "3Lz+3T", "3Lz+3T+REP", "3Lz+REP+3T", "3Lz+REP+REP", "3Lz+REPS", "3Lz+rep", "3Lz+", "+",
  ] {
    expect allowed_to_set("cup", code, toe.values).is_empty()
    expect allowed_to_set("cup", code, variant_of("3Lz")).is_empty()
    expect allowed_to_set("cup", code, spin) == ["organizer"]
  }

  for code in ["3Lz+REP", "3Lz+COMBO"] {
    expect allowed_to_set("cup", code, toe.values).is_empty()
    expect allowed_to_set("cup", code, variant_of("3Lz")) == ["organizer"]
  }

  expect allowed_to_set("cup", "3T+3T", toe.values).has("organizer")
  expect allowed_to_set("cup", "3T+3T", lutz.values).is_empty()
}

test "no jump is entered with a mark, unless it's a variant" {
  for code in ["3F<", "3F<<", "3F!", "!3F", "3F!<q"] {
    expect allowed_to_set("cup", code, toe.values).is_empty()
    expect allowed_to_set("cup", code, variant_of("3Lz")) == ["organizer"]
    expect allowed_to_set("cup", code, spin) == ["organizer"]
  }

  expect allowed_to_set("cup", "3Lz<", toe.values).is_empty()
}

test "only its author changes a grade, and only while it's sealed" {
  expect allowed_on_program(program => program.elements[1].ballot.give(read_as("bo"), 2)) == ["bo"]
  expect allowed_on_program(program => program.elements[1].ballot = Ballot(judges)) == ["ann"]
  expect allowed_on_program(program => program.elements[0].ballot = Ballot(judges)).is_empty()
  expect allowed_on_program(
    program => program.confirm(Element { ..program.elements[0], id: "next" }, none)
  ).is_empty()
}

test "an element is graded as the code that it has when it's unsealed, for good" {
  var before = starting_state()
  expect before.programs.update("mia", program => {
    program.elements[0].is_under_review = true
    program.elements[1].ballot.give(read_as("cy"), 1)
  })

  expect allowed_to_edit(before, 0, element => element.close_review(single("USp"))) == ["tc"]
  expect allowed_to_edit(before, 0, element => element.call = single("USp")).is_empty()
  expect allowed_to_edit(before, 0, element => element.kept_code = "USp").is_empty()

  expect allowed_to_edit(before, 1, element => element.ballot.give(read_as("bo"), 1)) == ["bo"]
  expect allowed_to_edit(before, 1, element => {
    element.ballot.give(read_as("bo"), 1)
    element.kept_code = "USp"
  }).is_empty()
}

fn allowed_to_edit(before: State, at: Size, make_edit: fn(edit Element)) -> List<Text> {
  allowed_from(before, state => {
    expect state.programs.update("mia", program => make_edit(edit program.elements[at]))
  })
}

test "an unsealed element leaves a true record when it's struck, which never changes" {
  grades = judges.map(judge => Mark { judge, grade: 1 })
  (record, older) =
    (Struck { id: "done", code: "CSp", grades }, Struck { id: "older", code: "USp", grades })
  var before = starting_state()
  expect before.programs.update("mia", program => {
    program.elements[0].is_under_review = true
    program.struck = [older]
  })

  expect allowed_to_strike(before, [older, record]) == ["tc"]
  expect allowed_to_strike(before, [older]).is_empty()
  expect allowed_to_strike(before, [record]).is_empty()
  expect allowed_to_strike(before, [record, older]).is_empty()
  expect allowed_to_strike(before, [older, Struck { ..record, code: "USp" }]).is_empty()
  expect allowed_to_strike(before, [older, Struck { ..record, grades: grades[1..] }]).is_empty()
  expect allowed_to_strike(before, [Struck { ..older, grades: [] }, record]).is_empty()
  expect allowed_to_strike(before, [older, record, Struck { ..record, id: "begun" }]).is_empty()
}

// Returns those who may remove Mia's first element, and leave her with this record.
fn allowed_to_strike(before: State, struck: List<Struck>) -> List<Text> {
  allowed_from(before, state => {
    expect state.programs.update("mia", program => {
      _ = program.elements.remove(0)
      program.struck = struck
    })
  })
}

test "a sealed element waits for the competition's whole panel" {
  replaced = Competition { name: "Cup", caller: "tc", judges: ["di", "bo", "cy"] }
  expect allowed(state => state.competitions.put("cup", replaced)).is_empty()
  expect allowed_on_program(program => program.replace_judge("ann", "di")).is_empty()
  expect allowed(state => {
    state.competitions.put("cup", replaced)
    expect state.programs.update("mia", program => program.replace_judge("ann", "di"))
  }) == ["organizer"]
}

// Gives the cup this panel, and Mia one element with this ballot.
fn set_panel(edit state: State, seated: Panel, ballot: Ballot) {
  state.competitions.put("cup", Competition { name: "Cup", caller: "tc", judges: seated })
  elements = [Element { ..new_element("only"), ballot }]
  state.programs.put("mia", Program { competition: "cup", skater: "Mia", elements })
}

const four: Panel = ["ann", "bo", "cy", "di"]

fn panel_of_four(graders: [Str]) -> State {
  var state = starting_state()
  set_panel(edit state, four, graded_by(four, graders))
  state
}

test "an element isn't unsealed by leaving out a judge that it's waiting for" {
  without_di = graded_by(judges, ["ann", "bo", "cy"])
  two_in = panel_of_four(["ann", "cy"])
  expect allowed_from(two_in, state => set_panel(edit state, four, without_di)).is_empty()

  three_in = panel_of_four(["ann", "cy", "di"])
  all_in = graded_by(four, ["ann", "bo", "cy", "di"])
  expect allowed_from(three_in, state => set_panel(edit state, four, all_in)) == ["bo"]

  // Nor may someone take another's seat to give the last grade.
  with_tc = graded_by(["ann", "tc", "cy", "di"], ["ann", "tc", "cy", "di"])
  expect allowed_from(three_in, state => set_panel(edit state, four, with_tc)).is_empty()

  waiting_for_di = panel_of_four(["ann", "bo", "cy"])
  expect allowed_from(waiting_for_di, state => set_panel(edit state, four, without_di)).is_empty()
  expect allowed_from(waiting_for_di, state => set_panel(edit state, judges, without_di)).is_empty()
}

test "a panel's size doesn't change" {
  expect allowed_from(panel_of_four([]), state => set_panel(edit state, judges, Ballot(judges)))
    .is_empty()

  swapped: Panel = ["ann", "bo", "cy", "ed"]
  expect allowed_from(panel_of_four([]), state => set_panel(edit state, swapped, Ballot(swapped)))
    == ["organizer"]
}
