// Scenes for jump combinations and variants. Every element is graded 1, 2 and 5.
import server/scenarios { Reply, kill, start }
import ./rink {
  code_json, column, open_rink, organizer, refusal, Rink, total, values_json, with_server,
}

with scenarios

const rink_codes: [Str] = ["3Lz", "3Lz<", "3F", "3T", "2T", "CCoSp4"]

fn variant_of(jump: Str) -> Text { values_json(:jump, 4.7, 0.47, counts_as: jump) }

fn skate(rink: Rink, codes: [Str]) -> (Text, List<Text>) { rink.skate(codes, [1, 2, 5]) }

// A line's jumps, as in "3Lz 5.90 over, 2T 1.30".
fn jumps(sheet: Reply, at: Int) -> Text {
  List
    .filled_by(sheet.int_at("elements.{at}.jumps.size"), index => {
      jump = "elements.{at}.jumps.{index}"
      over = if sheet.json_at("{jump}.is_over_cap") == "false" { "" } else { " over" }
      "{sheet.text_at("{jump}.code")} {sheet.json_at("{jump}.base_value")}{over}"
    })
    .join(", ")
}

test "a combination earns its jumps' base values, and is graded as its highest jump" {
  with_server(() => {
    rink = open_rink(codes: rink_codes)
    (mia, _) = skate(rink, ["3Lz+3T", "2T+3T", "CCoSp4"])
    expect column(mia, "code") == `"3Lz+3T" "2T+3T" "CCoSp4"`
    expect column(mia, "base_value") == "10.10 5.50 3.50"
    expect column(mia, "mean") == "1.18 0.84 0.70"
    expect column(mia, "points") == "11.28 6.34 4.20" and total(mia) == "21.82"
    sheet = organizer().get(mia)
    expect jumps(sheet, 0) == "3Lz 5.90, 3T 4.20" and jumps(sheet, 2) == ""

    expect rink.set_values("X", values_json(:jump, 4.2, 1)).status() == 200
    (tied, _) = skate(rink, ["X+3T", "3T+X"])
    expect column(tied, "mean") == "2.00 0.84"
  })
}

test "a code that's neither known nor a combination is refused, and changes nothing" {
  with_server(() => {
    rink = open_rink(codes: rink_codes)
    (mia, elements) = skate(rink, ["3Lz"])
    expect rink.open_review(elements[0]).status() == 200
    before = organizer().get(mia).body
    for (code, error) in [
      ("3Lz+4T", "unknown_code"),
      ("3Lz+", "unknown_code"),
      ("+3T", "unknown_code"),
      ("+", "unknown_code"),
      ("3Lz++3T", "unknown_code"),
      ("CCoSp4+4T", "unknown_code"),
      ("2T+2T+2T+2T+4T", "unknown_code"),
      ("3Lz+CCoSp4", "bad_combination"),
      ("CCoSp4+CCoSp4", "bad_combination"),
      ("2T+2T+2T+2T", "bad_combination"),
    ] {
      expect refusal(rink.caller.client.post("{mia}/elements", code_json(code))) == "400 {error}"
      expect refusal(rink.close_review(elements[0], code)) == "400 {error}"
      expect organizer().get(mia).body == before
    }
  })
}

test "a combination has to fit in a code's 64 characters" {
  with_server(() => {
    rink = open_rink(codes: rink_codes)
    (long, mia) = ("4".repeat(61), rink.add_program())
    expect rink.set_values(long, values_json(:jump, 4, 1)).status() == 200
    expect rink.caller.client.post("{mia}/elements", code_json("{long}+3T")).status() == 201
    expect rink.caller.client.post("{mia}/elements", code_json("{long}+3Lz")).status() == 400
  })
}

test "a combination keeps its own code and its jumps' in use, until a review renames it" {
  with_server(() => {
    rink = open_rink(codes: rink_codes)
    (mia, elements) = skate(rink, ["3F+3T+2T"])
    other = values_json(:spin, 9, 1)
    in_use = ["3F", "3T", "2T", "3F+3T+2T"]
    for code in in_use { expect refusal(rink.set_values(code, other)) == "409 in_use" }

    // A code is split at every plus, so values for some of it make no difference.
    expect rink.set_values("3F+3T", other).status() == 200
    rink.rename(elements[0], "3F+3T+2T")
    expect total(mia) == "11.86"

    expect rink.open_review(elements[0]).status() == 200
    expect rink.close_review(elements[0], "3F+3T").json_at("jumps") == "[]"
    for code in in_use { expect rink.set_values(code, other).status() == 200 }
    expect total(mia) == "11.00"
  })
}

test "every form of a jump counts toward its cap, as the calls stand after each review" {
  with_server(() => {
    rink = open_rink(codes: rink_codes)
    (mia, elements) = skate(rink, ["3Lz+3T", "3Lz<", "3Lz+2T", "3Lz"])
    expect column(mia, "base_value") == "10.10 4.70 1.30 5.90"
    expect column(mia, "mean") == "1.18 0.94 0.26 1.18"
    expect column(mia, "is_over_cap") == "false false false true"
    expect column(mia, "points") == "11.28 5.64 1.56 0.00" and total(mia) == "18.48"
    expect jumps(organizer().get(mia), 2) == "3Lz 5.90 over, 2T 1.30"
    grades = column(mia, "grades")

    expect rink.open_review(elements[0]).status() == 200
    expect column(mia, "points") == "11.28 5.64 1.56 0.00" and total(mia) == "null"
    expect rink.close_review(elements[0], "3F+3T").status() == 200
    expect column(mia, "points") == "10.56 5.64 8.38 0.00" and total(mia) == "24.58"
    expect column(mia, "mean") == "1.06 0.94 1.18 1.18" and column(mia, "grades") == grades

    rink.review_and_strike(elements[1])
    expect total(mia) == "26.02"
    rink.review_and_strike(elements[0])
    sheet = organizer().get(mia)
    expect [0, 1].map(at => sheet.text_at("struck.{at}.code")) == ["3Lz<", "3F+3T"]
    expect total(mia) == "15.46"
    kill()
    start([])
    expect organizer().get(mia).body == sheet.body
  })
}

test "jumps count from left to right, and while they're sealed" {
  with_server(() => {
    rink = open_rink(codes: rink_codes)
    (mia, _) = skate(rink, ["3T", "3T+3T+2T", "3T+3T"])
    expect column(mia, "points") == "5.04 6.34 0.00" and total(mia) == "11.38"
    expect jumps(organizer().get(mia), 1) == "3T 4.20, 3T 4.20 over, 2T 1.30"
    expect column(mia, "is_over_cap") == "false false true"
    expect column(mia, "base_value") == "4.20 5.50 8.40" and column(mia, "mean") == "0.84 0.84 0.84"

    added = rink.caller.client.post("{mia}/elements", `{"code":"3Lz<+3T","position":1}`)
    missed = "{mia}/elements/{added.text_at("id")}"
    rink.grade(missed, [1, 2])
    for reader in rink.readers() {
      sheet = reader.get(mia)
      expect jumps(sheet, 0) == "3Lz< 4.70, 3T 4.20"
      expect sheet.json_at("elements.0.base_value") == "8.90"
      for field in ["grades", "mean", "points"] {
        expect sheet.json_at("elements.0.{field}") == "null"
      }
    }

    expect column(mia, "points") == "null 5.04 1.56 0.00" and total(mia) == "null"
    expect rink.judges[2].grade(missed, 5).json_at("points") == "9.84" and total(mia) == "16.44"
  })
}

test "a variant has to be a jump with no cap, and to name a jump that isn't a variant" {
  with_server(() => {
    rink = open_rink(codes: rink_codes)
    expect open_rink("Gala").set_values("4F", values_json(:jump, 11, 1.1)).status() == 200
    for jump in ["4F", "3Fe", "3Lz<", "CCoSp4", "3F+3T"] {
      expect refusal(rink.set_values("3Fe", variant_of(jump))) == "400 bad_variant"
    }

    for body in [
      values_json(:jump, 4, 1, cap: 2, counts_as: "3F"),
      values_json(:spin, 4, 1, counts_as: "3F"),
      values_json(:other, 4, 1, counts_as: "3F"),
    ] {
      expect rink.set_values("3Fe", body).status() == 400
    }

    // These would also get 409.
    _ = rink.confirm(rink.add_program(), "3Lz")
    for jump in ["4F", "3Lz", "3Lz<"] {
      expect refusal(rink.set_values("3Lz", variant_of(jump))) == "400 bad_variant"
    }

    expect rink.set_values("3Fe", variant_of("3F")).text_at("counts_as") == "3F"
    listed = rink.judges[0].client.get("{rink.path}/element-types")
    expect listed.text_at("items.2.code") == "3Fe" and listed.text_at("items.2.counts_as") == "3F"
    expect listed.body.count("counts_as") == 2
  })
}

test "a variant keeps its jump a jump, and an element that has it keeps both in use" {
  with_server(() => {
    rink = open_rink(codes: rink_codes)
    lutz = values_json(:jump, 5.9, 0.59, cap: 1)
    expect rink.set_values("3Lz", lutz).status() == 200
    for body in [values_json(:spin, 5.9, 0.59), variant_of("3F")] {
      expect refusal(rink.set_values("3Lz", body)) == "409 in_use"
    }

    element = rink.confirm(rink.add_program(), "3Lz<+3T")
    (jump, spin) = (values_json(:jump, 9, 1), values_json(:spin, 9, 1))
    changes = [("3Lz<", variant_of("3F")), ("3Lz", jump), ("3T", jump), ("3Lz<+3T", spin)]
    for (code, body) in changes { expect refusal(rink.set_values(code, body)) == "409 in_use" }
    expect rink.set_values("3Lz", lutz).status() == 200
    expect rink.set_values("3Lz<", variant_of("3Lz")).status() == 200
    expect rink.set_values("3Lze", variant_of("3Lz")).status() == 200

    rink.grade(element, [1, 2, 5])
    rink.review_and_strike(element)
    for (code, body) in changes { expect rink.set_values(code, body).status() == 200 }

    // Once its last variant has gone to another jump, it can be anything.
    expect refusal(rink.set_values("3Lz", variant_of("3F"))) == "409 in_use"
    expect rink.set_values("3Lze", variant_of("3F")).status() == 200
    expect rink.set_values("3Lz", variant_of("3F")).status() == 200
  })
}

test "a variant goes by its jump's cap as it was corrected before the first attempt" {
  with_server(() => {
    rink = open_rink(codes: rink_codes)
    expect rink.set_values("3Lz", values_json(:jump, 5.9, 0.59, cap: 1)).status() == 200
    (mia, _) = skate(rink, ["3Lz<", "3Lz<"])
    expect column(mia, "points") == "5.64 0.00"
    kill()
    start([])
    expect refusal(rink.set_values("3Lz", values_json(:jump, 5.9, 0.59, cap: 2))) == "409 in_use"
  })
}

test "a code that has values of its own is never split" {
  with_server(() => {
    rink = open_rink(codes: rink_codes)
    repeated = values_json(:jump, 4.1, 0.41, counts_as: "3Lz")
    expect rink.set_values("3Lz+REP", repeated).status() == 200
    (mia, _) = skate(rink, ["3Lz", "3Lz+REP", "3Lz+2T"])
    expect column(mia, "points") == "7.08 4.92 1.56" and total(mia) == "13.56"
    expect jumps(organizer().get(mia), 1) == "3Lz+REP 4.10"
    expect refusal(rink.caller.client.post("{mia}/elements", code_json("3Lz+REP+2T")))
      == "400 unknown_code"
  })
}
