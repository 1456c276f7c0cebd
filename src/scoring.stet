// What an element is worth, given its type and the panel's grades.
import json { Json }

pub type Points = Decimal(2)

pub const max_value = 1_000
pub type BaseValue = Points where 0 <= it <= max_value
pub type GradePoints = Points where -max_value <= it <= max_value

// The sport's own scale.
pub type Grade = Int where -5 <= it <= 5

// Dropping two grades has to leave one.
pub const min_panel = 3
pub const max_panel = 15

// The points that each grade is worth, from -5 to +5. They can't fall as the grade rises, so the
// highest and the lowest grade are also the highest and the lowest points.
pub type Scale = List<GradePoints>
  where it.size == 11 and it.is_sorted(),
    "must list the points for the 11 grades from -5 to +5, and never fall"

// The name of a type of element, such as 3A or CCoSp4, or of a combination, such as 3Lz+3T.
pub type Code = Text
  where 1 <= it.size <= 64 and it.bytes.all(byte => byte is '!'..='~'),
    "must have 1 to 64 ASCII characters, and no spaces"

pub type Kind = jump | spin | other
pub type Cap = Int where it >= 1

// `cap` is how many times this jump can score in one program. With none, it always does. A variant
// has the cap of the jump that it `counts_as`.
pub data Values {
  kind: Kind,
  base_value: BaseValue,
  grade_points: Scale,
  cap: Cap? = none,
  counts_as: Code? = none,
}
  where cap is none or kind is :jump, "can have a cap only for a jump",
    counts_as is none or kind is :jump and cap is none,
    "can have counts_as only for a jump with no cap"

pub Values is Json

// Only such a jump can have variants.
pub fn Values.is_plain_jump(self) -> Bool { @kind is :jump and @counts_as is none }

// The mean without one highest and one lowest value, to the nearest hundredth.
pub fn trimmed_mean(values: [GradePoints]) -> Points {
  require min_panel <= values.size <= max_panel

  spec middle = values.sorted()[1..values.size - 1]
  spec exact = middle.sum(value => value.units)
  spec error = result.units * middle.size - exact
  claim -middle.size <= 2 * error <= middle.size

  // A mean that's halfway between two hundredths goes away from zero.
  claim if 2 * error == middle.size { exact > 0 }
  claim if 2 * error == -middle.size { exact < 0 }

  // It's between the second lowest and the second highest, so no one judge can pull it outside
  // what the others gave.
  claim middle[0] <= result <= middle[middle.size - 1]

  ordered = values.sorted()
  kept = ordered[1..ordered.size - 1]
  prove every value in kept { kept[0].units <= value.units <= kept[kept.size - 1].units }
  proof sum_bounds(kept, value => value.units, kept[0].units, kept[kept.size - 1].units)
  Points.units(kept.sum(value => value.units)).div(kept.size, :half_up)
}

pub fn mean_of(scale: Scale, grades: [Grade]) -> Points {
  require min_panel <= grades.size <= max_panel

  // A panel that agrees on a grade awards just that grade's points.
  claim if grades.all(grade => grade == grades[0]) { result == scale[grades[0] + 5] }

  trimmed_mean(grades.map(grade => scale[grade + 5]))
}
