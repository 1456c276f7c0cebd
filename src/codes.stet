// Which codes the organizer may enter for a jump, and what a code stands for when it's called.
import error
import ./call { Call, max_parts, Part }
import ./scoring { Code, Values }
import ./state { State }

// Refuses a code that would let a jump with these values escape a cap.
pub fn check_entered_code(code: Code, values: Values) {
  if hides_combination(code, values) {
    fail error.bad_request(
      "Enter each jump by itself. Only a variant, with counts_as, may end in +REP or +COMBO.",
      code: "bad_code",
    )
  }

  if hides_variant(code, values) {
    fail error.bad_request(
      "A jump that's marked < or ! needs counts_as, to name the jump whose cap it counts toward.",
      code: "bad_code",
    )
  }
}

// A code that has values is never split, so a jump with such a code would hide the jumps that it
// lists from their caps.
pub fn hides_combination(code: Str, values: Values) -> Bool {
  spec pieces = code.parts('+')
  claim result
    == (values.kind is :jump
      and pieces.size > 1
      and not (values.counts_as is not none
        and pieces.size == 2
        and (pieces[1] == "REP" or pieces[1] == "COMBO")))

  ending = code.cut('+').1 else return false
  values.kind is :jump and (values.counts_as is none or ending != "REP" and ending != "COMBO")
}

// Such a jump is a form of another, but wouldn't count toward its cap. Marks such as `q` and `e`
// can't be told from other letters.
pub fn hides_variant(code: Str, values: Values) -> Bool {
  values.is_plain_jump() and (code.has('<') or code.has('!'))
}

// Reads a called code. One that has values of its own is never split, and any other has to be a
// combination.
pub fn call_of(state: State, competition: Str, code: Code) -> Call {
  claim if succeeds { result.code == code and state.supplies(competition, result) }
  claim succeeds
    == (state.element_types.has((competition, code)) or is_combination(state, competition, code))

  if part_for(state, competition, code) is some(whole) { return Call.single(whole) }

  parts = code.split('+').list().map(piece => {
    part_for(state, competition, piece) else fail error.bad_request(
      "The competition has no values for that code, or for a part of it.",
      code: "unknown_code",
    )
  })

  if parts.size > max_parts or not parts.all(part => part.is_jump()) {
    fail error.bad_request("A combination is two or three jumps.", code: "bad_combination")
  }

  Call { code, parts }
}

spec fn is_combination(state: State, competition: Str, code: Code) -> Bool {
  pieces = code.split('+').list()
  2 <= pieces.size <= 3 and every piece in pieces {
    Code.of(piece) is not none and state.element_types.row((competition, piece))?.kind == :jump
  }
}

fn part_for(state: State, competition: Str, code: Str) -> Part? {
  claim if result is some(part) { part.code == code and state.supplies_part(competition, part) }
  claim (result is not none)
    == (Code.of(code) is not none and state.element_types.has((competition, code)))

  values = try state.element_types.get((competition, code))
  cap = match values.counts_as {
    some(jump) =>
      (state.element_types.get((competition, jump)) else panic("a variant's jump is stored")).cap
    none => values.cap
  }

  Part { code: try Code.of(code), values, cap }
}
