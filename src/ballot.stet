// The panel's grades for one element. They're private to this module, which gives out a sealed
// grade only to a `Reader` for its author. Keep it small, and keep handlers out of it.
import error
import server/private_rows { Reader }
import server/store
import ./panel { Panel, substituted }
import ./scoring { Grade, max_panel, min_panel }

data Seat { judge: Text, grade: Grade? = none }

pub type Ballot { seats: List<Seat> }
  claim min_panel <= @seats.size <= max_panel

  // No judge is counted twice.
  // allow(slow-guard): The claim above keeps it to 15 seats.
  claim every i in 0..@seats.size {
    every j in 0..i { @seats[i].judge != @seats[j].judge }
  }

pub Ballot is store.Row
pub Ballot is Equal

pub fn Ballot.new(judges: Panel) -> Ballot {
  claim result.seats.size == judges.size
  claim every i in 0..judges.size { result.seats[i] == Seat { judge: judges[i], grade: none } }
  claim result.judges() == judges

  Ballot { seats: judges.map(judge => Seat { judge }) }
}

pub fn Ballot.is_sealed(self) -> Bool {
  claim result == any seat in @seats { seat.grade is none }

  not @seats.all(seat => seat.grade is not none)
}

pub fn Ballot.judges(self) -> List<Text> {
  claim 3 <= result.size <= 15

  @seats.map(seat => seat.judge)
}

// The judges who have yet to grade.
pub fn Ballot.waiting_for(self) -> List<Text> {
  claim every seat in @seats { result.has(seat.judge) == (seat.grade is none) }
  claim result.size == @seats.count(seat => seat.grade is none)

  @seats.filter(seat => seat.grade is none).map(seat => seat.judge)
}

pub fn Ballot.own_grade(self, author: Reader) -> Grade? {
  claim if result is not none {
    any seat in @seats { seat.judge == author.owner and seat.grade == result }
  }

  claim every seat in @seats {
    if seat.judge == author.owner { result == seat.grade }
  }

  @seats.first_where(seat => seat.judge == author.owner)?.grade
}

// Returns none if the judge hasn't graded, or if their grade is sealed from this reader.
pub fn Ballot.grade_of(self, judge: Str, reader: Reader) -> Grade? {
  claim if result is not none {
    any seat in @seats { seat.judge == judge and seat.grade == result }
  }

  claim if judge == reader.owner { result == @own_grade(reader) }
  claim match @unsealed() {
    some(marks) => every mark in marks {
      if mark.judge == judge { result == mark.grade }
    }
    none => judge == reader.owner or result is none
  }

  if judge != reader.owner and @is_sealed() { return none }
  @seats.first_where(seat => seat.judge == judge)?.grade
}

pub data Mark { judge: Text, grade: Grade }

// Returns none until the whole panel has graded.
pub fn Ballot.unsealed(self) -> List<Mark>? {
  claim (result is none) == @is_sealed()
  claim if result is some(marks) {
    min_panel <= marks.size <= max_panel
      and marks.size == @seats.size
      and every i in 0..marks.size {
        marks[i].judge == @seats[i].judge and @seats[i].grade == marks[i].grade
      }
  }

  if @is_sealed() { return none }
  @seats.map(seat => Mark { judge: seat.judge, grade: seat.grade else panic("it's unsealed") })
}

// The two differ at most in which sealed grades were given by judges other than `reader_id`.
pub spec fn Ballot.differs_in_secret(self, other: Ballot, reader_id: Str) -> Bool {
  @seats.size == other.seats.size and every i in 0..@seats.size {
    @seats[i].judge == other.seats[i].judge
      and (@seats[i].grade is none) == (other.seats[i].grade is none)
      and (@seats[i].grade == other.seats[i].grade or @is_sealed() and @seats[i].judge != reader_id)
  }
}

pub proof fn Ballot.keeps_secret(self, other: Ballot, reader: Reader) {
  require @differs_in_secret(other, reader.owner)

  claim @is_sealed() == other.is_sealed()
  claim @waiting_for() == other.waiting_for()
  claim @own_grade(reader) == other.own_grade(reader)
  claim @unsealed() == other.unsealed()
  claim every judge: Text { @grade_of(judge, reader) == other.grade_of(judge, reader) }
}

// Sets the author's grade, which they may change for as long as it's sealed.
pub fn Ballot.give(edit self, author: Reader, grade: Grade) {
  claim if not (old self).is_sealed() or fails { @seats == old @seats }
  claim if (old self).is_sealed() and (old @seats).any(seat => seat.judge == author.owner) {
    succeeds
  }

  // Nobody is told that their grade was taken unless it counts.
  claim if succeeds { @own_grade(author) == grade }

  claim @seats.size == (old @seats).size
  claim if succeeds {
    every i in 0..@seats.size {
      @seats[i].judge == (old @seats)[i].judge
        and @seats[i].grade
          == if @seats[i].judge == author.owner { some(grade) } else { (old @seats)[i].grade }
    }
  }

  claim @may_follow(old self, author.owner) and @judges() == (old self).judges()

  if not @is_sealed() {
    // The last judge to grade may be retrying after a lost reply.
    if @own_grade(author) == grade { return }
    fail error.conflict("The whole panel has graded, so the grades are final.", code: "unsealed")
  }

  at = @seats.find_where(seat => seat.judge == author.owner)
    else fail error.forbidden("You aren't on this element's panel.", code: "not_allowed")
  @seats[at].grade = grade
}

// Like `waiting_for`, this says who has graded, and nothing of what they gave.
pub fn Ballot.has_sealed_grade(self, judge: Str) -> Bool {
  @is_sealed() and @seats.any(seat => seat.judge == judge and seat.grade is not none)
}

pub spec fn Ballot.grade_count(self) -> Int { @seats.count(seat => seat.grade is not none) }

// This is `earlier`, except that if it was sealed, the absent judge's seat is the substitute's and
// has no grade.
pub spec fn Ballot.is_handed_over(self, earlier: Ballot, absent: Str, substitute: Str) -> Bool {
  @seats.size == earlier.seats.size and every i in 0..@seats.size {
    if earlier.is_sealed() and earlier.seats[i].judge == absent {
      @seats[i].judge == substitute and @seats[i].grade is none
    } else {
      @seats[i] == earlier.seats[i]
    }
  }
}

// If the grades are still sealed, this gives the absent judge's seat to the substitute, and
// withdraws any grade in it unseen. Unsealed grades stand.
pub fn Ballot.replace_judge(edit self, absent: Str, substitute: Str) {
  require not @is_sealed() or not @judges().has(substitute)

  claim @is_sealed() == (old self).is_sealed()
  claim @is_handed_over(old self, absent, substitute)
  claim (old self).grade_count() - @grade_count()
    == if (old self).has_sealed_grade(absent) { 1 } else { 0 }
  claim if @is_sealed() {
    @judges() == substituted((old self).judges(), absent, substitute)
  }

  if not @is_sealed() { return }
  at = @seats.find_where(seat => seat.judge == absent) else return
  @seats[at] = Seat { judge: substitute }
}

pub fn Ballot.is_blank(self) -> Bool { @seats.all(seat => seat.grade is none) }

// Whether `user_id` may turn `earlier` into this ballot. It's for the store's rules.
pub fn Ballot.may_follow(self, earlier: Ballot, user_id: Str) -> Bool {
  if not earlier.is_sealed() { return self == earlier }

  @seats.all(seat => {
    seat.judge == user_id
      or seat.grade == earlier.seats.first_where(was => was.judge == seat.judge)?.grade
  })
}
