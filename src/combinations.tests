// Scenes for jump combinations and variants. Every element is graded 1, 2 and 5.
import server/scenarios { Reply, kill, start }
import ./rink { code_json, open_rink, organizer, refusal, Rink, total, values_json, with_server }

with scenarios

// Each step of grade is worth a tenth of the base value.
fn jump_rink() -> Rink {
  rink = open_rink()
  for (code, body) in [
    ("3Lz", values_json(:jump, 5.9, 0.59, cap: 2)),
    ("3F", values_json(:jump, 5.3, 0.53, cap: 2)),
    ("3T", values_json(:jump, 4.2, 0.42, cap: 2)),
    ("2T", values_json(:jump, 1.3, 0.13)),
    ("CCoSp4", values_json(:spin, 3.5, 0.35)),
  ] {
    expect rink.set_values(code, body).status() == 200
  }

  rink
}

// Returns the paths of a finished program and of its elements.
fn skate(rink: Rink, codes: [Str]) -> (Text, List<Text>) {
  program = rink.add_program()
  elements = codes.map(code => rink.confirm(program, code))
  for element in elements { rink.grade(element, [1, 2, 5]) }
  rink.finish(program)
  (program, elements)
}

// One field of every line, as in "11.28 6.34".
fn column(program: Str, field: Str) -> Text {
  sheet = organizer().get(program)
  List
    .filled_by(sheet.int_at("elements.size"), at => sheet.json_at("elements.{at}.{field}"))
    .join(" ")
}

// A line's jumps, as in "3Lz 5.90 over, 2T 1.30".
fn jumps(sheet: Reply, at: Int) -> Text {
  List
    .filled_by(sheet.int_at("elements.{at}.jumps.size"), index => {
      jump = "elements.{at}.jumps.{index}"
      over = if sheet.json_at("{jump}.is_over_cap") == "false" { "" } else { " over" }
      "{sheet.text_at("{jump}.code")} {sheet.json_at("{jump}.base_value")}{over}"
    })
    .join(", ")
}

test "a combination earns its jumps' base values, and is graded as its highest jump" {
  with_server(() => {
    rink = jump_rink()
    (mia, _) = skate(rink, ["3Lz+3T", "2T+3T", "CCoSp4"])
    expect column(mia, "code") == `"3Lz+3T" "2T+3T" "CCoSp4"`
    expect column(mia, "base_value") == "10.10 5.50 3.50"
    expect column(mia, "mean") == "1.18 0.84 0.70"
    expect column(mia, "points") == "11.28 6.34 4.20" and total(mia) == "21.82"
    sheet = organizer().get(mia)
    expect jumps(sheet, 0) == "3Lz 5.90, 3T 4.20" and jumps(sheet, 2) == ""

    expect rink.set_values("X", values_json(:jump, 4.2, 1)).status() == 200
    (tied, _) = skate(rink, ["X+3T", "3T+X"])
    expect column(tied, "mean") == "2.00 0.84"
  })
}

test "a code that's neither known nor a combination is refused, and changes nothing" {
  with_server(() => {
    rink = jump_rink()
    (mia, elements) = skate(rink, ["3Lz"])
    expect rink.open_review(elements[0]).status() == 200
    before = organizer().get(mia).body
    for (code, error) in [
      ("3Lz+4T", "unknown_code"),
      ("3Lz+", "unknown_code"),
      ("+3T", "unknown_code"),
      ("+", "unknown_code"),
      ("3Lz++3T", "unknown_code"),
      ("CCoSp4+4T", "unknown_code"),
      ("2T+2T+2T+2T+4T", "unknown_code"),
      ("3Lz+CCoSp4", "bad_combination"),
      ("CCoSp4+CCoSp4", "bad_combination"),
      ("2T+2T+2T+2T", "bad_combination"),
    ] {
      expect refusal(rink.caller.client.post("{mia}/elements", code_json(code))) == "400 {error}"
      expect refusal(rink.close_review(elements[0], code)) == "400 {error}"
      expect organizer().get(mia).body == before
    }
  })
}

test "a combination has to fit in a code's 64 characters" {
  with_server(() => {
    rink = jump_rink()
    (long, mia) = ("4".repeat(61), rink.add_program())
    expect rink.set_values(long, values_json(:jump, 4, 1)).status() == 200
    expect rink.caller.client.post("{mia}/elements", code_json("{long}+3T")).status() == 201
    expect rink.caller.client.post("{mia}/elements", code_json("{long}+3Lz")).status() == 400
  })
}

test "a combination keeps its own code and its jumps' in use, until a review renames it" {
  with_server(() => {
    rink = jump_rink()
    (mia, elements) = skate(rink, ["3Lz+3T+2T"])
    other = values_json(:spin, 9, 1)
    in_use = ["3Lz", "3T", "2T", "3Lz+3T+2T"]
    for code in in_use { expect refusal(rink.set_values(code, other)) == "409 in_use" }

    // A code is split at every plus, so values for some of it make no difference.
    expect rink.set_values("3Lz+3T", other).status() == 200
    expect rink.open_review(elements[0]).status() == 200
    expect rink.close_review(elements[0], "3Lz+3T+2T").status() == 200 and total(mia) == "12.58"

    expect rink.open_review(elements[0]).status() == 200
    expect rink.close_review(elements[0], "3Lz+3T").json_at("jumps") == "[]"
    for code in in_use { expect rink.set_values(code, other).status() == 200 }
    expect total(mia) == "11.00"
  })
}
