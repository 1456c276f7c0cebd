// Runs generated steps on the server and on a plain model, and compares their score sheets. The
// model is written from SPEC.md and NOTES.md, and calls none of the server's code.
import json
import server/scenarios { Reply, kill, start }
import ./rink { add_official, open_rink, organizer, Person, refusal, Rink, with_server }

// Values are in hundredths.
table Move | code: Str | kind: Str | base: Int | cap: Int? | counts_as: Str? {
  triple   | "3A"      | "jump"    | 800       | 1         | none
  short    | "3A<"     | "jump"    | 330       | none      | "3A"
  double   | "2A"      | "jump"    | 330       | 2         | none
  repeated | "2A+REP"  | "jump"    | 230       | none      | "2A"
  single   | "1A"      | "jump"    | 110       | none      | none
  spin     | "CSp"     | "spin"    | 200       | none      | none
}

// The jump that this is an attempt at.
fn Move.root(self) -> Move {
  Move.all.first_where(move => move.code == @counts_as) else self
}

// The moves that can be combined.
table Link | move: Move {
  triple   | :triple
  short    | :short
  double   | :double
  single   | :single
}

type Called = alone(Move) | two(Link, Link) | three(Link, Link, Link)

fn Called.moves(self) -> List<Move> {
  match self {
    :alone(move) => [move]
    :two(first, second) => [first.move, second.move]
    :three(first, second, third) => [first.move, second.move, third.move]
  }
}

fn Called.code(self) -> Text { @moves().map(move => move.code).join("+") }

// The points for each grade from -5 to +5. They're unevenly spaced, so that averaging the grades
// first would give another answer. A bad single earns less than nothing.
table scale(move: Move) -> [Int; 11] {
  :triple   => [-400, -333, -240, -161, -80, 0, 7, 160, 251, 320, 599]
  :short    => [-170, -140, -101, -66, -30, 0, 29, 71, 99, 133, 170]
  :repeated => [-115, -90, -70, -41, -23, 0, 23, 45, 70, 92, 116]
  :double   => [-165, -165, -99, -50, -1, 0, 33, 33, 100, 131, 132]
  :single   => [-500, -301, -200, -111, -110, -3, 0, 1, 2, 44, 55]
  :spin     => [-100, -81, -60, -45, -20, 5, 20, 47, 60, 88, 101]
}

fn decimal(hundredths: Int) -> Text { (F64(hundredths) / 100.0).to_fixed(2) }

fn Move.values_json(self, raise: Int = 0) -> Text {
  points = scale(self).map(value => decimal(value)).join(",")
  cap = if @cap is some(limit) { ",\"cap\":{limit}" } else { "" }
  variant = if @counts_as is some(jump) { ",\"counts_as\":\"{jump}\"" } else { "" }
  base = decimal(@base + raise)
  "\{\"kind\":\"{@kind}\",\"base_value\":{base},\"grade_points\":[{points}]{cap}{variant}}"
}

const largest_panel = 15
type PanelSize = Int where 3 <= it <= largest_panel
type Mark = Int where -5 <= it <= 5
type Marks = [Mark; largest_panel]

// These pick a judge and an element, counting round from the first.
type Seat = Int where 0 <= it < largest_panel
type Pick = Int where 0 <= it <= 3

// A step is about the program of whoever is on the ice, until `switch_skater` turns to the other.
type Step =
  | confirm(Called)
  | confirm_at(Pick, Called)
  | grade(Pick, Seat, Mark)
  | grade_all(Pick, Marks)
  | grade_all_but(Pick, Seat, Marks)
  | review(Pick)
  | rename(Pick, Called)
  | strike(Pick)
  | correct(Move)
  | enter_as(Called, Move)
  | replace(Seat)
  | replace_caller
  | finish
  | unfinish
  | switch_skater
  | crash

type Steps = List<Step> where it.size <= 20

// `marks` are by judge.
data Skated {
  id: Text,
  called: Called,
  marks: Map<Text, Int> = Map(),
  is_reviewed: Bool = false,
  graded_as: Text? = none,
}

data Routine {
  path: Text,
  skated: List<Skated> = [],
  struck: List<Skated> = [],
  is_finished: Bool = false,
}

fn Routine.path_of(self, at: Int) -> Text { "{@path}/elements/{@skated[at].id}" }

// `bench` has the officials who were replaced.
data Model { rink: Rink, routines: [Routine; 2], on_ice: Int = 0, bench: List<Person> = [] }

fn Model.new(panel_size: PanelSize) -> Model {
  rink = open_rink(panel_size: panel_size)
  for move in Move.all {
    expect rink.set_values(move.code, move.values_json()).status() == 200
  }

  routines = [Routine { path: rink.add_program("Mia") }, Routine { path: rink.add_program("Zoe") }]
  Model { rink, routines }
}

fn Model.confirm(edit self, called: Called, position: Int?) {
  edit routine = @routines[@on_ice]
  fields = json.object().put("code", called.code())
  body = if position is some(place) {
    fields.put("position", place).finish()
  } else {
    fields.finish()
  }

  reply = @rink.caller.client.post("{routine.path}/elements", body)
  expect reply.status() == 201

  at = (position else routine.skated.size + 1) - 1
  routine.skated.insert(at, Skated { id: reply.text_at("id"), called })
  @check_line(reply, "", @routines[@on_ice], at, @rink.caller.id)
}

fn Model.grade(edit self, at: Int, seat: Int, mark: Int) {
  judge = @rink.judges[seat]
  reply = judge.grade(@routines[@on_ice].path_of(at), mark)
  edit element = @routines[@on_ice].skated[at]
  is_allowed = element.marks.size < @rink.judges.size or element.marks.get(judge.id) == mark
  expect reply.status() == if is_allowed { 200 } else { 409 }
  if not is_allowed { return }

  element.marks[judge.id] = mark
  if element.marks.size == @rink.judges.size and element.graded_as is none {
    element.graded_as = element.called.code()
  }

  @check_line(reply, "", @routines[@on_ice], at, judge.id)
}

fn Model.rename(edit self, at: Int, called: Called) {
  reply = @rink.close_review(@routines[@on_ice].path_of(at), called.code())
  edit element = @routines[@on_ice].skated[at]
  expect reply.status() == if element.is_reviewed { 200 } else { 409 }
  if not element.is_reviewed { return }

  element.called = called
  element.is_reviewed = false
  @check_line(reply, "", @routines[@on_ice], at, @rink.caller.id)
}

// The organizer tries to raise a move's base value, and puts it back if that's accepted.
fn Model.correct(self, move: Move) {
  is_used = @routines.any(routine => routine.skated.any(element => {
    element.called.moves().any(done => done == move or done.root() == move)
  }))

  expect @rink.set_values(move.code, move.values_json(raise: 1)).status()
    == if is_used { 409 } else { 200 }
  expect @rink.set_values(move.code, move.values_json()).status() == 200
}

// The organizer tries to give a combination any jump's values, or a variant those of a jump with no
// `counts_as`. The caller then confirms it, and it has to count toward the right caps.
fn Model.enter_as(edit self, called: Called, move: Move) {
  moves = called.moves()
  is_slip = moves.size > 1 or moves[0].counts_as is not none and move.counts_as is none
  if is_slip and move.kind == "jump" {
    expect refusal(@rink.set_values(called.code(), move.values_json())) == "400 bad_code"
  }

  @confirm(called, none)
}

// Returns the substitute, who's someone that left earlier if there is one. They may have had
// another role or another seat.
fn Model.replace(edit self, absent: Person) -> Person {
  substitute = @bench.pop() else add_official("substitute")
  (reply, marks_before) = (@rink.replace(absent, substitute), @mark_count())
  expect reply.status() == 200
  expect absent.client.get(@routines[0].path).status() == 404
  @bench.push(absent)
  for edit routine in @routines {
    for edit element in routine.skated {
      if element.marks.size < @rink.judges.size { element.marks.retain((id, _) => id != absent.id) }
    }
  }

  expect reply.int_at("grades_withdrawn") == marks_before - @mark_count()
  substitute
}

fn Model.mark_count(self) -> Int {
  @routines.sum(routine => routine.skated.sum(element => element.marks.size))
}

fn Model.take_step(edit self, step: Step) {
  if @routines[@on_ice].skated.is_empty() { @confirm(:alone(:triple), none) }
  (count, panel_size) = (@routines[@on_ice].skated.size, @rink.judges.size)
  match step {
    :confirm(called) => @confirm(called, none)
    :confirm_at(pick, called) => @confirm(called, pick % (count + 1) + 1)
    :grade(pick, seat, mark) => @grade(pick % count, seat % panel_size, mark)
    :grade_all(pick, marks) => for seat in 0..panel_size { @grade(pick % count, seat, marks[seat]) }
    :grade_all_but(pick, late, marks) => for seat in 0..panel_size {
      if seat != late % panel_size { @grade(pick % count, seat, marks[seat]) }
    }
    :review(pick) => {
      reply = @rink.open_review(@routines[@on_ice].path_of(pick % count))
      expect reply.status() == 200
      @routines[@on_ice].skated[pick % count].is_reviewed = true
      @check_line(reply, "", @routines[@on_ice], pick % count, @rink.caller.id)
    }
    :rename(pick, called) => @rename(pick % count, called)
    :correct(move) => @correct(move)
    :enter_as(called, move) => @enter_as(called, move)
    :strike(pick) => {
      edit routine = @routines[@on_ice]
      is_reviewed = routine.skated[pick % count].is_reviewed
      status = @rink.caller.client.delete(routine.path_of(pick % count)).status()
      expect status == if is_reviewed { 204 } else { 409 }
      if not is_reviewed { return }

      element = routine.skated.remove(pick % count)
      if element.marks.size == panel_size { routine.struck.push(element) }
    }
    :replace(seat) => {
      substitute = @replace(@rink.judges[seat % panel_size])
      @rink.judges[seat % panel_size] = substitute
    }
    :replace_caller => {
      substitute = @replace(@rink.caller)
      @rink.caller = substitute
    }
    :finish => {
      reply = @rink.caller.client.post("{@routines[@on_ice].path}/finish", "")
      expect reply.status() == 200
      @routines[@on_ice].is_finished = true
      @check_sheet(reply, @routines[@on_ice], @rink.caller.id)
    }
    :unfinish => {
      expect @rink.caller.client.delete("{@routines[@on_ice].path}/finish").status() == 204
      @routines[@on_ice].is_finished = false
    }
    :switch_skater => @on_ice = 1 - @on_ice
    :crash => {
      kill()
      start([])
    }
  }
}

data Attempt { move: Move, is_over_cap: Bool }

// Tallies the moves from the start of the program, and returns those of one element.
fn Routine.attempts(self, at: Int) -> List<Attempt> {
  var tally = Map<Text, Int>(), found = List<Attempt>()
  for element in @skated[..at + 1] {
    found.clear()
    for move in element.called.moves() {
      root = move.root()
      tally.increment(root.code)
      found.push(Attempt { move, is_over_cap: root.cap is some(cap) and tally[root.code] > cap })
    }
  }

  found
}

fn Routine.is_over_cap(self, at: Int) -> Bool { @attempts(at).all(attempt => attempt.is_over_cap) }

// The moves that a line's base value and mean are worked out from.
fn Routine.valued(self, at: Int) -> List<Move> {
  @attempts(at)
    .filter(attempt => not attempt.is_over_cap or @is_over_cap(at))
    .map(attempt => attempt.move)
}

// In hundredths, or none while a grade is missing.
fn Model.mean(self, routine: Routine, at: Int) -> Int? {
  (marks, panel_size) = (routine.skated[at].marks, @rink.judges.size)
  if marks.size < panel_size { return none }

  highest = routine.valued(at).sorted_by(move => -move.base)[0]
  all = marks.values().map(mark => scale(highest)[mark + 5])
  kept = all.sum() - (try all.max()) - (try all.min())
  (F64(kept) / F64(panel_size - 2)).round().to_int()
}

fn Model.points(self, routine: Routine, at: Int) -> Int? {
  mean = try @mean(routine, at)
  if routine.is_over_cap(at) { 0 } else { routine.valued(at).sum(move => move.base) + mean }
}

fn hundredths(reply: Reply, path: Str) -> Int? {
  number = reply.json_at(path)
  if number == "null" { return none }
  number.replace(".", "").to_int() else panic("{number} isn't a score")
}

// `line` is the start of its fields' paths in the reply.
fn Model.check_line(self, reply: Reply, line: Str, routine: Routine, at: Int, reader_id: Str) {
  element = routine.skated[at]
  expect reply.text_at("{line}id") == element.id
  expect reply.int_at("{line}position") == at + 1
  expect reply.text_at("{line}code") == element.called.code()
  expect json.decode<Text?>(reply.json_at("{line}graded_as")) == element.graded_as
  expect hundredths(reply, "{line}base_value") == routine.valued(at).sum(move => move.base)
  expect reply.json_at("{line}is_under_review") == "{element.is_reviewed}"
  expect reply.json_at("{line}is_over_cap") == "{routine.is_over_cap(at)}"
  jumps = routine.attempts(at).filter(attempt => attempt.move.kind == "jump")
  expect reply.int_at("{line}jumps.size") == jumps.size
  for index, jump in jumps {
    expect reply.text_at("{line}jumps.{index}.code") == jump.move.code
    expect hundredths(reply, "{line}jumps.{index}.base_value") == jump.move.base
    expect reply.json_at("{line}jumps.{index}.is_over_cap") == "{jump.is_over_cap}"
  }

  expect reply.json_at("{line}own_grade").to_int() == element.marks.get(reader_id)
  expect hundredths(reply, "{line}mean") == @mean(routine, at)
  expect hundredths(reply, "{line}points") == @points(routine, at)

  if element.marks.size < @rink.judges.size {
    late = @rink.judges.map(judge => judge.id).filter(id => not element.marks.has(id))
    expect reply.json_at("{line}waiting_for") == json.encode(late)
    expect reply.json_at("{line}grades") == "null"
  } else {
    expect reply.json_at("{line}waiting_for") == "[]"
    element.check_grades(reply, line)
  }
}

data Shown is json.Json { judge: Text, grade: Int }

fn Skated.check_grades(self, reply: Reply, line: Str) {
  shown = json.decode<List<Shown>>(reply.json_at("{line}grades"))
  expect shown.size == @marks.size
  expect Map.of(shown, mark => (mark.judge, mark.grade)) == @marks
}

fn Model.check_total(self, reply: Reply, row: Str, routine: Routine) {
  points = List.filled_by(routine.skated.size, at => @points(routine, at))
  var held_by = List<Text>()
  if not routine.is_finished { held_by.push("unfinished") }
  if routine.skated.any(element => element.is_reviewed) { held_by.push("under_review") }
  if points.any(earned => earned is none) { held_by.push("missing_grades") }

  expect reply.json_at("{row}held_by") == json.encode(held_by)
  expect hundredths(reply, "{row}total")
    == if held_by.is_empty() { some(points.filter_map(earned => earned).sum()) } else { none }
}

fn Model.check_sheet(self, sheet: Reply, routine: Routine, reader_id: Str) {
  expect sheet.int_at("elements.size") == routine.skated.size
  for at in 0..routine.skated.size { @check_line(sheet, "elements.{at}.", routine, at, reader_id) }
  @check_total(sheet, "", routine)

  expect sheet.int_at("struck.size") == routine.struck.size
  for at, element in routine.struck {
    expect sheet.text_at("struck.{at}.id") == element.id
    expect sheet.text_at("struck.{at}.code") == element.called.code()
    element.check_grades(sheet, "struck.{at}.")
  }
}

fn Model.check_figures(self, reader: Person) {
  shown = reader.client.get(@rink.path)
  expect shown.int_at("judges.size") == @rink.judges.size
  elements = @routines.flat_map(routine => routine.skated + routine.struck)
  for seat, judge in @rink.judges {
    marks = elements
      .filter(element => element.marks.size == @rink.judges.size or judge.id == reader.id)
      .filter_map(element => element.marks.get(judge.id))
    average = if marks.is_empty() {
      none
    } else {
      (F64(100 * marks.sum()) / F64(marks.size)).round().to_int()
    }

    expect shown.text_at("judges.{seat}.id") == judge.id
    expect shown.int_at("judges.{seat}.grades_given") == marks.size
    expect hundredths(shown, "judges.{seat}.average_grade") == average
  }
}

// Compares the judges' figures, both skaters' sheets, and their rows in the list.
fn Model.check(self, reader: Person) {
  @check_figures(reader)
  listed = reader.client.get("{@rink.path}/programs")
  expect listed.int_at("items.size") == 2
  for row, routine in @routines {
    @check_sheet(reader.client.get(routine.path), routine, reader.id)
    @check_total(listed, "items.{row}.", routine)
  }
}

// Grades what's left and ends the reviews, so that each run ends by comparing a total.
fn Model.settle(edit self) {
  @take_step(:finish)
  for at in 0..@routines[@on_ice].skated.size {
    element = @routines[@on_ice].skated[at]
    for seat in 0..@rink.judges.size {
      if not element.marks.has(@rink.judges[seat].id) { @grade(at, seat, seat * seat % 11 - 5) }
    }

    if element.is_reviewed { @rename(at, element.called) }
  }

  expect organizer().get(@routines[@on_ice].path).json_at("total") != "null"
}

fn compare(panel_size: PanelSize, steps: [Step]) {
  with_server(() => {
    var model = Model(panel_size)
    for turn, step in steps {
      model.take_step(step)
      model.check(model.rink.judges[turn % panel_size])
    }

    for skater in 0..2 {
      model.on_ice = skater
      model.settle()
    }

    model.check(model.rink.caller)
    model.check(Person { id: "organizer", client: organizer() })
  })
}

test "the server agrees with a plain model" (panel_size: PanelSize, steps: Steps) with scenarios {
  set_time_limit(5m)
  compare(panel_size, steps)
}

// Generated runs seldom put these steps together.
test "the model agrees on an eventful competition, with a panel of each size" with scenarios {
  set_time_limit(5m)
  mixed: Marks = [5, -5, 1, 2, -3, 4, 4, 0, -1, 3, -2, 1, -4, 2, 5]
  poor: Marks = [-5, -4, -5, -3, -1, -5, -2, -4, -5, -3, -5, 0, -4, -4, -2]
  steps: List<Step> = [
    // A missed triple goes in front of a graded one, which loses its points.
    :grade_all(0, mixed),
    :confirm_at(0, :alone(:triple)),
    :grade_all_but(0, 2, poor),
    :finish,

    // Zoe's triple doesn't count toward Mia's cap. A judge leaves with a sealed grade for each.
    :switch_skater,
    :grade_all_but(0, 0, mixed),
    :replace(1),
    :switch_skater,

    // That judge comes back as the caller, and ends a review that gives the points back.
    :review(0),
    :replace_caller,
    :rename(0, :alone(:single)),
    :grade_all(0, poor),
    :crash,

    // The first caller joins the panel. Three doubles are one too many, until one is struck.
    :replace(0),
    :confirm(:alone(:double)),
    :confirm_at(1, :alone(:double)),
    :confirm_at(0, :alone(:double)),
    :review(2),
    :strike(2),

    // Two graded jumps are struck, the later one first.
    :review(2),
    :strike(2),
    :review(1),
    :strike(1),

    // Taking back the finish leaves the calls, the grades and an open review as they are.
    :grade_all(0, mixed),
    :grade_all_but(1, 0, poor),
    :review(1),
    :unfinish,
  ]

  compare(each(3..=largest_panel), steps)
}

test "the model agrees as reviews move the caps through combinations and variants" with scenarios {
  marks: Marks = [5, -5, 1, 2, -3, 4, 4, 0, -1, 3, -2, 1, -4, 2, 5]
  steps: List<Step> = [
    // The opening triple leaves the short one over the cap, so the double is graded in its place.
    :confirm(:three(:short, :double, :single)),
    :confirm(:alone(:repeated)),
    :confirm(:two(:double, :triple)),
    :grade_all(1, marks),
    :grade_all(3, marks),

    // Without it the short one scores, and wins the tie. It alone keeps the triple in use.
    :review(0),
    :rename(0, :alone(:spin)),
    :review(3),
    :rename(3, :two(:double, :double)),
    :correct(:triple),
    :crash,

    // Striking the combination gives one of the last two doubles back.
    :review(1),
    :strike(1),
    :correct(:triple),
    :correct(:short),

    // Neither variant can be made a jump of its own, whether or not it's in use.
    :enter_as(:alone(:short), :triple),
    :enter_as(:alone(:repeated), :single),
  ]

  compare(4, steps)
}
