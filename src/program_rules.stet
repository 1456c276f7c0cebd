// What `State.rules` asks of a program. None of this calls the steps that it checks.
part of program

// Whether every element of `earlier` that wasn't under review is still here, with the same call.
pub fn Program.keeps_settled_calls(self, earlier: Program) -> Bool {
  earlier.elements.all(was => {
    was.is_under_review
      or @elements.any(element => element.id == was.id and element.call == was.call)
  })
}

// The other rules follow an element through a change by its id.
pub fn Program.has_distinct_ids(self) -> Bool {
  every i in 0..@elements.size {
    every j in 0..i { @elements[i].id != @elements[j].id }
  }
}

// Some element has moved in front of one that came before it in `earlier`.
spec fn Program.swaps_a_pair(self, earlier: Program) -> Bool {
  any i in 0..@elements.size {
    any j in 0..i {
      any a in 0..earlier.elements.size {
        any b in 0..=a {
          @elements[j].id == earlier.elements[a].id and @elements[i].id == earlier.elements[b].id
        }
      }
    }
  }
}

// Whether the elements that are in both programs come in the same order.
pub fn Program.keeps_order(self, earlier: Program) -> Bool {
  claim if earlier.has_distinct_ids() { result == not @swaps_a_pair(earlier) }

  places = @elements.map(element => earlier.elements.find_where(was => was.id == element.id))
  every i in 0..places.size {
    every j in 0..i {
      places[i] is not some(later) or places[j] is not some(sooner) or sooner < later
    }
  }
}

// Whether the two agree on all that the technical caller decides.
pub fn Program.has_same_calls(self, other: Program) -> Bool {
  @is_finished == other.is_finished
    and @struck == other.struck
    and @elements.size == other.elements.size
    and every at in 0..@elements.size { @elements[at].has_same_call(other.elements[at]) }
}

fn Element.has_same_call(self, other: Element) -> Bool {
  @id == other.id and @call == other.call and @is_under_review == other.is_under_review
}

// Whether `user_id` may turn the grades of `earlier` into these.
pub fn Program.grades_may_follow(self, earlier: Program, user_id: Str) -> Bool {
  @elements.all(element => match earlier.elements.first_where(was => was.id == element.id) {
    some(was) => element.ballot.may_follow(was.ballot, user_id)
    none => element.ballot.is_blank()
  })
}

// Whether each unsealed element of `earlier` is still here or on record as struck, and that record
// has only grown, by such elements.
pub fn Program.keeps_unsealed(self, earlier: Program) -> Bool {
  known = earlier.struck.size
  known <= @struck.size
    and @struck[..known] == earlier.struck
    and @struck[known..].all(struck => earlier.elements.any(was => struck.records(was)))
    and earlier.elements.all(was => {
      was.ballot.is_sealed()
        or @elements.any(element => element.id == was.id)
        or @struck.any(struck => struck.records(was))
    })
}

fn Struck.records(self, element: Element) -> Bool {
  @id == element.id and @code == element.call.code and element.ballot.unsealed() == @grades
}

// Whether each element that has been unsealed since `earlier` has the judges that it waited for.
pub fn Program.unseals_in_full(self, earlier: Program) -> Bool {
  @elements.all(element => {
    element.ballot.is_sealed()
      or earlier.elements.first_where(was => was.id == element.id) is some(was)
        and element.ballot.judges() == was.ballot.judges()
  })
}

// Whether each element is graded as it was in `earlier`, or as its code if it has just been
// unsealed.
pub fn Program.keeps_graded_as(self, earlier: Program) -> Bool {
  @elements.all(element => {
    element.graded_as_may_follow(
      earlier.elements.first_where(was => was.id == element.id)?.graded_as()
    )
  })
}

// `earlier` is what this element was graded as before the change.
fn Element.graded_as_may_follow(self, earlier: Code?) -> Bool {
  if earlier is not none { return @graded_as() == earlier }
  @ballot.is_sealed() or @graded_as() == @call.code
}

// Whether every element that's still being graded has just these judges.
pub fn Program.sealed_elements_wait_for(self, judges: [Text]) -> Bool {
  @elements.all(element => not element.ballot.is_sealed() or element.ballot.judges() == judges)
}

// Whoever makes it, the change from `earlier` passes the rules on what an element keeps: its id,
// its settled call, its place in the order, its grades and what it was graded as.
pub spec fn Program.keeps_element_history(self, earlier: Program) -> Bool {
  opaque
  @has_distinct_ids()
    and @keeps_settled_calls(earlier)
    and @keeps_order(earlier)
    and @unseals_in_full(earlier)
    and @keeps_unsealed(earlier)
    and @keeps_graded_as(earlier)
    and every user_id: Text { @grades_may_follow(earlier, user_id) }
}

// If just one element changes, the rules on ids, order and grades come down to that element.
pub proof fn Program.edits_one(self, earlier: Program, at: Size, user_id: Str) {
  require at < earlier.elements.size and at < @elements.size
  require @elements == earlier.elements.with_item_at(at, @elements[at])

  spec (was, now) = (earlier.elements[at], @elements[at])
  spec is_followed = earlier.has_distinct_ids() and now.id == was.id
  claim if is_followed { @has_distinct_ids() and @keeps_order(earlier) }
  claim if is_followed and @struck == earlier.struck { @keeps_unsealed(earlier) }
  claim if is_followed and now.ballot.may_follow(was.ballot, user_id) {
    @grades_may_follow(earlier, user_id)
  }

  claim if is_followed and now.ballot.judges() == was.ballot.judges() { @unseals_in_full(earlier) }
  claim if is_followed and now.graded_as_may_follow(was.graded_as()) { @keeps_graded_as(earlier) }
}
