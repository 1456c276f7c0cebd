// Tests of each judge's count of grades and average.
import json
import server/scenarios { Reply, TestClient, kill, start }
import ./rink {
  add_official, open_rink, organizer, Person, post_competition, Rink, rink_with, with_server,
}

expect average_of([]) is none
expect average_of([-5, 5]) == 0

// Nothing is trimmed.
expect average_of([-5, 1, 1]) == -1

expect average_of([1, 0, 0, 0, 0, 0, 0, 0]) == 0.13
expect average_of([-1, 0, 0, 0, 0, 0, 0, 0]) == -0.13

fn expect_all_read(rink: Rink, figures: Str) {
  for reader in rink.readers() { expect rink.figures(reader) == figures }
}

test "each judge's figures follow their own grades, through reviews and replacements"
    with scenarios {
  with_server(() => {
    judges = [add_official("Ann"), add_official("Bo"), add_official("Cy")]
    rink = rink_with(add_official("Tess"), judges, codes: ["3Lz", "3T", "CCoSp4"])
    expect_all_read(rink, "0 null, 0 null, 0 null")
    mia = rink.add_program("Mia")
    elements = ["3Lz+3T", "3Lz", "CCoSp4"].map(code => rink.confirm(mia, code))
    expect_all_read(rink, "0 null, 0 null, 0 null")

    // A combination has one grade, and finishing makes no difference.
    for at, grades in [[1, 2, 5], [0, -1, 4], [1, -2, 5]] { rink.grade(elements[at], grades) }
    expect_all_read(rink, "3 0.67, 3 -0.33, 3 4.67")
    rink.finish(mia)
    expect_all_read(rink, "3 0.67, 3 -0.33, 3 4.67")

    // Nor does a cap, a review, a strike or a restart.
    noor = rink.add_program("Noor")
    jumps = List.filled_by(3, _ => rink.confirm(noor, "3Lz"))
    for at, grades in [[2, -1, 3], [1, 0, 5], [-3, -5, 0]] { rink.grade(jumps[at], grades) }
    expect organizer().get(noor).json_at("elements.2.is_over_cap") == "true"
    after_noor = "6 0.33, 6 -1.17, 6 3.67"
    expect_all_read(rink, after_noor)
    expect rink.open_review(jumps[0]).status() == 200
    expect_all_read(rink, after_noor)
    expect rink.close_review(jumps[0], "3T").status() == 200
    expect_all_read(rink, after_noor)
    rink.review_and_strike(jumps[1])
    expect_all_read(rink, after_noor)
    kill()
    start([])
    expect_all_read(rink, after_noor)

    // A substitute starts afresh, and a judge who returns goes on from their own figures.
    (bo, dee) = (judges[1], add_official("Dee"))
    expect rink.replace(bo, dee).status() == 200
    shown = organizer().get(rink.path)
    for seat, name in ["Ann", "Dee", "Cy"] { expect shown.text_at("judges.{seat}.name") == name }
    with_dee = Rink { ..rink, judges: [judges[0], dee, judges[2]] }
    expect_all_read(with_dee, "6 0.33, 0 null, 6 3.67")
    with_dee.grade(rink.confirm(noor, "CCoSp4"), [2, 3, 4])
    expect_all_read(with_dee, "7 0.57, 1 3.00, 7 3.71")
    expect rink.replace(dee, bo).status() == 200
    expect_all_read(rink, "7 0.57, 6 -1.17, 7 3.71")

    // Each competition has its own figures.
    second = rink_with(rink.caller, judges, codes: ["CCoSp4"])
    spins = second.add_program()
    second.grade(second.confirm(spins, "CCoSp4"), [1, -1, 5])
    for _ in 0..7 { second.grade(second.confirm(spins, "CCoSp4"), [0, 0, 5]) }
    expect_all_read(second, "8 0.13, 8 -0.13, 8 5.00")
    expect_all_read(rink, "7 0.57, 6 -1.17, 7 3.71")
    for path in [rink.path, second.path] { expect dee.client.get(path).status() == 404 }
  })
}

test "only the judges in a competition's own reply have figures" with scenarios {
  with_server(() => {
    (tess, ann, bo) = (add_official("Tess"), add_official("Ann"), add_official("Bo"))
    judges: List<Person> = [ann, bo, add_official("Cy")]
    added = post_competition("Cup", tess.id, judges.map(judge => judge.id))
    rink = Rink { path: "/competitions/{added.text_at("id")}", caller: tess, judges }

    plain = json.object().put("id", ann.id).put("name", "Ann").finish()
    expect added.json_at("judges.0") == plain
    expect organizer().get("/competitions").json_at("items.0.judges.0") == plain
    expect rink.replace(bo, add_official("Dee")).json_at("judges.0") == plain

    shown = organizer().get(rink.path)
    expect shown.text_at("id") == added.text_at("id") and shown.text_at("name") == "Cup"
    expect shown.json_at("caller") == json.object().put("id", tess.id).put("name", "Tess").finish()
    expect shown.json_at("judges.0")
      == plain.replace("}", `,"grades_given":0,"average_grade":null}`)
  })
}

test "a sealed grade counts only for its author, and once however often it's changed"
    with scenarios {
  with_server(() => {
    rink = open_rink()
    program = rink.add_program()
    rink.grade(rink.confirm(program, "CSp"), [1, 1, 1])
    jump = rink.confirm(program, "3A")
    rink.grade(jump, [5, 5])
    rink.grade(jump, [4, -2])

    for reader in [organizer(), rink.caller.client, rink.judges[2].client] {
      expect rink.figures(reader) == "1 1.00, 1 1.00, 1 1.00"
    }

    expect rink.figures(rink.judges[0].client) == "2 2.50, 1 1.00, 1 1.00"
    expect rink.figures(rink.judges[1].client) == "1 1.00, 2 -0.50, 1 1.00"

    for _ in 0..2 { expect rink.judges[2].grade(jump, -1).status() == 200 }
    expect_all_read(rink, "2 2.50, 2 -0.50, 2 0.00")
  })
}

test "a sealed grade that's struck or withdrawn counts for nobody" with scenarios {
  with_server(() => {
    (rink, substitute) = (open_rink(), add_official("sue"))
    program = rink.add_program()
    (jump, spin) = (rink.confirm(program, "3A"), rink.confirm(program, "CSp"))
    rink.grade(jump, [5, 5])
    rink.grade(spin, [2])
    rink.review_and_strike(jump)

    absent = rink.judges[0]
    expect rink.figures(absent.client) == "1 2.00, 0 null, 0 null"
    expect rink.replace(absent, substitute).status() == 200
    expect rink.figures(substitute.client) == "0 null, 0 null, 0 null"
    expect rink.replace(substitute, absent).status() == 200
    expect_all_read(rink, "0 null, 0 null, 0 null")
  })
}
