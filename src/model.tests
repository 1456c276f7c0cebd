// Runs generated steps on the server and on a plain model, and compares their score sheets. The
// model is written from SPEC.md and NOTES.md, and calls none of the server's code.
import server/scenarios { Reply, kill, start }
import ./rink { add_official, open_rink, organizer, Person, Rink, with_server }

// The values that `open_rink` supplies, in hundredths. A grade of n is worth n steps.
table Move | code: Str | base: Int | step: Int | cap: Int? {
  triple   | "3A"      | 800       | 80        | 1
  double   | "2A"      | 330       | 33        | 2
  spin     | "CSp"     | 200       | 20        | none
}

const panel_size = 4
type Seat = Int where 0 <= it < panel_size
type Mark = Int where -5 <= it <= 5

// Picks an element, counting round from the first.
type Pick = Int where 0 <= it <= 3

type Step =
  | confirm(Move)
  | grade(Pick, Seat, Mark)
  | grade_all(Pick, [Mark; panel_size])
  | review(Pick)
  | rename(Pick, Move)
  | strike(Pick)
  | replace(Seat)
  | finish
  | crash

type Steps = List<Step> where it.size <= 20

// `marks` are by judge.
data Skated { path: Text, move: Move, marks: Map<Text, Int> = Map(), is_reviewed: Bool = false }

data Model { rink: Rink, program: Text, skated: List<Skated> = [], is_finished: Bool = false }

fn Model.grade(edit self, at: Int, seat: Int, mark: Int) {
  judge = @rink.judges[seat]
  edit element = @skated[at]
  is_allowed = element.marks.size < panel_size or element.marks.get(judge.id) == mark
  expect judge.grade(element.path, mark).status() == if is_allowed { 200 } else { 409 }
  if is_allowed { element.marks[judge.id] = mark }
}

// Expects `skated` to have an element.
fn Model.take_step(edit self, step: Step) {
  count = @skated.size
  match step {
    :confirm(move) => @skated.push(Skated { path: @rink.confirm(@program, move.code), move })
    :grade(pick, seat, mark) => @grade(pick % count, seat, mark)
    :grade_all(pick, marks) => for seat, mark in marks { @grade(pick % count, seat, mark) }
    :review(pick) => {
      expect @rink.open_review(@skated[pick % count].path).status() == 200
      @skated[pick % count].is_reviewed = true
    }
    :rename(pick, move) => {
      edit element = @skated[pick % count]
      status = @rink.close_review(element.path, move.code).status()
      expect status == if element.is_reviewed { 200 } else { 409 }
      if element.is_reviewed { element.move = move }
      element.is_reviewed = false
    }
    :strike(pick) => {
      element = @skated[pick % count]
      status = @rink.caller.client.delete(element.path).status()
      expect status == if element.is_reviewed { 204 } else { 409 }
      if element.is_reviewed { _ = @skated.remove(pick % count) }
    }
    :replace(seat) => {
      (absent, substitute) = (@rink.judges[seat], add_official("substitute"))
      expect @rink.replace(absent, substitute).status() == 200
      for edit element in @skated {
        if element.marks.size < panel_size { element.marks.retain((id, _) => id != absent.id) }
      }

      @rink.judges[seat] = substitute
    }
    :finish => {
      @rink.finish(@program)
      @is_finished = true
    }
    :crash => {
      kill()
      start([])
    }
  }
}

// In hundredths, or none while a grade is missing.
fn Model.points(self, at: Int) -> Int? {
  Skated { move, marks, .. } = @skated[at]
  if marks.size < panel_size { return none }

  attempts = @skated[..at + 1].count(element => element.move == move)
  if move.cap is some(cap) and attempts > cap { return 0 }

  all = marks.values()
  kept = all.sum() - (try all.max()) - (try all.min())
  move.base + try (F64(kept * move.step) / F64(panel_size - 2)).round().to_int()
}

fn hundredths(reply: Reply, path: Str) -> Int? {
  number = reply.json_at(path)
  if number == "null" { return none }
  number.replace(".", "").to_int() else panic("{number} isn't a score")
}

fn Model.check_sheet(self, reader: Person) {
  sheet = reader.client.get(@program)
  expect sheet.int_at("elements.size") == @skated.size

  var total = 0, is_held = not @is_finished
  for at, element in @skated {
    points = @points(at)
    expect sheet.text_at("elements.{at}.code") == element.move.code
    expect hundredths(sheet, "elements.{at}.points") == points
    expect (sheet.json_at("elements.{at}.grades") == "null") == (points is none)
    expect sheet.json_at("elements.{at}.own_grade").to_int() == element.marks.get(reader.id)
    if points is some(earned) and not element.is_reviewed {
      total += earned
    } else {
      is_held = true
    }
  }

  expect hundredths(sheet, "total") == if is_held { none } else { some(total) }
}

test "the server agrees with a plain model" (steps: Steps) with scenarios {
  set_time_limit(5m)
  with_server(() => {
    rink = open_rink(panel_size: panel_size)
    var model = Model { rink, program: rink.add_program() }
    for step in steps {
      if model.skated.is_empty() { model.take_step(:confirm(:triple)) }
      model.take_step(step)
      model.check_sheet(model.rink.judges[0])
    }

    // Settle everything, so that each run ends by comparing a total.
    for at in 0..model.skated.size {
      for seat in 0..panel_size { model.grade(at, seat, seat * seat - 4) }
      if model.skated[at].is_reviewed {
        expect model.rink.close_review(model.skated[at].path, model.skated[at].move.code).status()
          == 200
        model.skated[at].is_reviewed = false
      }
    }

    model.take_step(:finish)
    model.check_sheet(model.rink.caller)
    expect organizer().get(model.program).json_at("total") != "null"
  })
}
