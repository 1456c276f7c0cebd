// What the technical caller says was performed.
import server/store
import ./scoring { Cap, Code, Values }

// One jump of a combination, or the whole of any other element. It has a copy of its code's values,
// which can't change while any element uses them, so a program can be scored from its own row.
// `cap` is a copy too, from the jump that this is an attempt at.
pub data Part { code: Code, values: Values, cap: Cap? } where cap is none or values.kind is :jump

pub fn Part.is_jump(self) -> Bool { @values.kind is :jump }

// The code whose cap this counts toward.
pub fn Part.attempted(self) -> Str {
  claim result == (@values.counts_as else @code)

  if @values.counts_as is some(jump) { jump } else { @code }
}

pub fn Part.is_attempt_at(self, jump: Str) -> Bool {
  claim result == (@values.counts_as == jump or @values.counts_as is none and @code == jump)

  @attempted() == jump
}

pub const max_parts = 3

// `code` is as it was called, and `parts` are in the order skated.
pub data Call { code: Code, parts: List<Part> }
  where parts.size == 1 or 2 <= parts.size <= max_parts and parts.all(part => part.is_jump())

pub Call is store.Row {
  version = 2
  fn upgrade(take old: CallV1) -> Call {
    Call.single(Part { code: old.code, values: old.values, cap: old.values.cap })
  }
}

// This is a Call as it was saved before there were combinations.
data CallV1 { code: Code, values: Values }
pub CallV1 is store.Row

// Whether this call depends on that code's values, or on its having none.
pub spec fn Call.uses_code(self, code: Str) -> Bool {
  @code == code or @parts.any(part => part.code == code or part.values.counts_as == code)
}

pub fn Call.single(take part: Part) -> Call { Call { code: part.code, parts: [part] } }

// Splitting its code at every plus gives just its parts' codes.
pub spec fn Call.is_split(self) -> Bool {
  opaque
  pieces = @code.parts('+')
  pieces.size == @parts.size and every i in 0..pieces.size { pieces[i] == @parts[i].code }
}

pub fn Call.lists_its_parts(self) -> Bool {
  claim result == @is_split()
  claim never panics
  claim terminates

  var done = 0
  for piece in @code.split('+') {
    invariant _rest.remaining() == @code.parts('+')[done..]
    invariant every i in 0..done { @code.parts('+')[i] == @parts[i].code }

    if done == @parts.size or piece != @parts[done].code { return false }
    done += 1
  }

  done == @parts.size
}
