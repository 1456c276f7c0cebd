// Scenes for calling, grading, reviewing and totaling a skater's program.
import json
import server/scenarios { kill, start }
import server/two_worlds
import ./rink {
  add_official, code_json, lutz_codes, open_rink, organizer, refusal, total, values_json,
  with_server,
}

with scenarios

test "elements are kept in the order skated, even if one is confirmed late" {
  with_server(() => {
    rink = open_rink()
    program = rink.add_program()
    for code in ["3A", "CSp"] { _ = rink.confirm(program, code) }

    late = rink.caller.client.post("{program}/elements", `{"code":"2A","position":2}`)
    expect late.status() == 201 and late.int_at("position") == 2
    for position in [0, 5] {
      reply =
        rink.caller.client.post("{program}/elements", "\{\"code\":\"2A\",\"position\":{position}}")
      expect refusal(reply) == "409 bad_position"
    }

    shown = rink.judges[0].client.get(program)
    expect [0, 1, 2].map(at => shown.text_at("elements.{at}.code")) == ["3A", "2A", "CSp"]
    expect organizer().get("{rink.path}/programs").text_at("items.0.skater") == "Mia"
  })
}

test "only the competition's caller confirms an element or finishes a program" {
  with_server(() => {
    (rink, other) = (open_rink(), open_rink("Gala"))
    program = rink.add_program()
    for (client, status) in [
      (organizer(), 403),
      (rink.judges[0].client, 403),
      (other.caller.client, 404),
    ] {
      expect client.post("{program}/elements", code_json("3A")).status() == status
      expect client.post("{program}/finish", "").status() == status
    }

    expect refusal(rink.caller.client.post("{program}/elements", code_json("5A")))
      == "400 unknown_code"
    rink.finish(program)
    expect organizer().get(program).json_at("held_by") == "[]"
  })
}

test "a program has at most 50 elements" {
  with_server(() => {
    rink = open_rink()
    program = rink.add_program()
    for _ in 0..50 { _ = rink.confirm(program, "CSp") }
    reply = rink.caller.client.post("{program}/elements", code_json("CSp"))
    expect refusal(reply) == "409 too_many_elements"
  })
}

test "a call checks the role, then the element, then the code, and then the program's own rules" {
  with_server(() => {
    rink = open_rink(codes: lutz_codes)
    (tess, ann, program) = (rink.caller.client, rink.judges[0].client, rink.add_program())
    elements = List.filled_by(50, _ => rink.confirm(program, "2T"))
    path = "{program}/elements"
    expect refusal(tess.post(path, `{"code":"5A","position":99}`)) == "400 unknown_code"
    expect refusal(tess.post(path, `{"code":"2T","position":99}`)) == "409 too_many_elements"
    expect refusal(ann.post(path, code_json("5A"))) == "403 not_allowed"

    missing = "{path}/none"
    expect refusal(rink.close_review(elements[0], "5A")) == "400 unknown_code"
    expect rink.close_review(missing, "5A").status() == 404
    expect tess.delete(missing).status() == 404 and ann.delete(missing).status() == 403
  })
}

test "a skater's name has at most 200 characters, however many bytes they take" {
  with_server(() => {
    rink = open_rink(codes: lutz_codes)
    for (length, status) in [(200, 201), (201, 400)] {
      body = json.object().put("skater", "é".repeat(length)).finish()
      expect organizer().post("{rink.path}/programs", body).status() == status
    }
  })
}

test "a call with a misspelled field is refused" {
  with_server(() => {
    rink = open_rink(codes: lutz_codes)
    reply = rink.caller.client.post("{rink.add_program()}/elements", `{"code":"2T","postion":1}`)
    expect refusal(reply) == "400 unknown_name"
  })
}

test "an idempotency key can't be used again for another call" {
  with_server(() => {
    rink = open_rink(codes: lutz_codes)
    (tess, program) = (rink.caller.with_key("once").client, rink.add_program())
    expect tess.post("{program}/elements", code_json("2T")).status() == 201
    expect refusal(tess.post("{program}/elements", code_json("3T"))) == "409 key_reused"
    expect organizer().get(program).int_at("elements.size") == 1
  })
}

test "a grade is shown only to its author until the whole panel has graded" {
  with_server(() => {
    rink = open_rink()
    program = rink.add_program()
    jump = rink.confirm(program, "3A")
    rink.grade(jump, [1, 4])
    expect rink.judges[1].grade(jump, 3).int_at("own_grade") == 3
    for client in [organizer(), rink.caller.client, rink.judges[2].client] {
      shown = client.get(program)
      expect shown.json_at("elements.0.grades") == "null"
      expect shown.json_at("elements.0.own_grade") == "null"
      expect shown.text_at("elements.0.waiting_for.0") == rink.judges[2].id
    }

    expect rink.judges[2].grade(jump, -2).int_at("grades.1.grade") == 3
    expect organizer().get(program).text_at("elements.0.grades.2.judge") == rink.judges[2].id
    expect refusal(rink.judges[0].grade(jump, 5)) == "409 unsealed"
  })
}

test "only the panel grades, and only from -5 to +5" {
  with_server(() => {
    (rink, other) = (open_rink(), open_rink("Gala"))
    program = rink.add_program()
    jump = rink.confirm(program, "3A")
    expect rink.caller.grade(jump, 1).status() == 403
    expect organizer().put("{jump}/grade", `{"grade":1}`).status() == 403
    expect other.judges[0].grade(jump, 1).status() == 404
    expect rink.judges[0].grade("{program}/elements/none", 1).status() == 404
    for grade in [-6, 6] { expect rink.judges[0].grade(jump, grade).status() == 400 }
  })
}

// The grades differ between two worlds. The others then try every route, and the test fails if
// they're sent anything different.
test "nobody else can tell which grade a judge gave" {
  set_time_limit(5m)
  two_worlds.run(with_server, worlds => {
    rink = open_rink(panel_size: 4)
    jump = rink.confirm(rink.add_program(), "3A")
    rink.grade(jump, [1, 2])
    author = rink.judges[2]
    _ = worlds.secretly_either(
      owner: author.client,
      outsiders: [organizer(), rink.caller.client, rink.judges[0].client],
      () => author.grade(jump, -4),
      () => author.grade(jump, 5),
    )

    expect rink.replace(rink.judges[1], add_official("sue")).status() == 200
  })
}

test "the total is held until the program is finished and every grade is in" {
  with_server(() => {
    rink = open_rink(panel_size: 5)
    program = rink.add_program()
    (jump, spin) = (rink.confirm(program, "3A"), rink.confirm(program, "CSp"))
    rink.grade(jump, [-5, 1, 1, 2, 5])
    rink.grade(spin, [0, 0, 1, 1])

    held = organizer().get(program)
    expect held.json_at("total") == "null"
    expect held.json_at("held_by") == `["unfinished","missing_grades"]`
    expect held.json_at("elements.0.mean") == "1.07" and held.json_at("elements.0.points") == "9.07"
    expect held.json_at("elements.1.mean") == "null" and held.json_at("elements.1.points") == "null"

    expect rink.judges[4].grade(spin, 3).json_at("points") == "2.13"
    expect organizer().get(program).json_at("total") == "null"
    rink.finish(program)
    expect organizer().get(program).json_at("total") == "11.20"
    expect organizer().get("{rink.path}/programs").json_at("items.0.total") == "11.20"
  })
}

test "renaming an early jump changes whether a later one scores" {
  with_server(() => {
    rink = open_rink()
    program = rink.add_program()
    (first, second) = (rink.confirm(program, "3A"), rink.confirm(program, "3A"))
    rink.grade(first, [1, 1, 1])
    rink.grade(second, [2, 2, 2])
    rink.finish(program)
    expect total(program) == "8.80"
    expect organizer().get(program).json_at("elements.1.is_over_cap") == "true"

    expect rink.open_review(first).status() == 200
    expect total(program) == "null"
    expect organizer().get(program).json_at("held_by") == `["under_review"]`
    expect rink.close_review(first, "2A").json_at("points") == "3.63"
    expect total(program) == "13.23"

    // And back again, which takes the later jump's points away.
    rink.rename(first, "3A")
    expect total(program) == "8.80"
  })
}

test "a line keeps the code that it was graded as, however often it's renamed" {
  with_server(() => {
    rink = open_rink(codes: lutz_codes)
    (mia, elements) = rink.skate(["3Lz"], [5, 5, 5])
    for (code, expected_total) in [("3Lz", "8.85"), ("2T", "1.95"), ("3T", "6.30")] {
      if code != "3Lz" { rink.rename(elements[0], code) }
      expect total(mia) == expected_total
      for reader in rink.readers() {
        expect reader.get(mia).text_at("elements.0.graded_as") == "3Lz"
      }
    }

    kill()
    start([])
    expect organizer().get(mia).text_at("elements.0.graded_as") == "3Lz"

    // It keeps no code in use, and counts toward no cap.
    expect rink.set_values("3Lz", values_json(:jump, 6, 0.6, cap: 1)).status() == 200
    rink.grade(rink.confirm(mia, "3Lz"), [0, 0, 0])
    expect total(mia) == "12.30"
  })
}

test "a line is graded as nothing while it's sealed, and then as the code that it has at the time" {
  with_server(() => {
    rink = open_rink(codes: lutz_codes)
    (noor, elements) = rink.skate(["3T"], [0, 0])
    expect organizer().get(noor).json_at("elements.0.graded_as") == "null"
    rink.rename(elements[0], "3Lz+3T")
    expect rink.open_review(elements[0]).status() == 200
    for reader in rink.readers() {
      expect reader.get(noor).json_at("elements.0.graded_as") == "null"
    }

    expect rink.judges[2].grade(elements[0], 0).text_at("graded_as") == "3Lz+3T"
    closed = rink.close_review(elements[0], "2T")
    expect closed.text_at("code") == "2T" and closed.text_at("graded_as") == "3Lz+3T"
    expect total(noor) == "1.30"
  })
}

test "a line lists its jump even while it's sealed, and a spin has none" {
  with_server(() => {
    rink = open_rink()
    program = rink.add_program()
    for code in ["3A", "CSp", "3A"] { _ = rink.confirm(program, code) }

    sheet = organizer().get(program)
    expect [0, 1, 2].map(at => sheet.json_at("elements.{at}.jumps")) == [
      `[{"code":"3A","base_value":8.00,"is_over_cap":false}]`,
      `[]`,
      `[{"code":"3A","base_value":8.00,"is_over_cap":true}]`,
    ]
  })
}

test "only the caller reviews, and a call changes only in a review" {
  with_server(() => {
    rink = open_rink()
    jump = rink.confirm(rink.add_program(), "3A")
    expect refusal(rink.close_review(jump, "2A")) == "409 not_under_review"
    expect refusal(rink.caller.client.delete(jump)) == "409 not_under_review"

    expect rink.open_review(jump).status() == 200
    for client in [organizer(), rink.judges[0].client] {
      expect client.post("{jump}/review", "").status() == 403
      expect client.post("{jump}/review/close", code_json("2A")).status() == 403
      expect client.delete(jump).status() == 403
    }

    expect refusal(rink.close_review(jump, "5A")) == "400 unknown_code"
    expect rink.judges[0].grade(jump, 1).json_at("is_under_review") == "true"
  })
}

test "a review that's opened twice is closed once" {
  with_server(() => {
    rink = open_rink(codes: lutz_codes)
    (mia, elements) = rink.skate(["3Lz"], [5, 5, 5])
    for _ in 0..2 { expect rink.open_review(elements[0]).status() == 200 }
    expect rink.close_review(elements[0], "3Lz").status() == 200 and total(mia) == "8.85"
    expect refusal(rink.close_review(elements[0], "3Lz")) == "409 not_under_review"
  })
}

test "a struck element neither holds the total nor counts toward a cap" {
  with_server(() => {
    rink = open_rink()
    program = rink.add_program()
    (mistake, jump) = (rink.confirm(program, "3A"), rink.confirm(program, "3A"))
    rink.grade(jump, [0, 0, 0])
    rink.finish(program)
    rink.review_and_strike(mistake)
    expect total(program) == "8.00"
    expect rink.judges[0].grade(mistake, 1).status() == 404

    // The other jump still uses the values, until it's renamed.
    corrected = values_json(:jump, 9, 0.8)
    expect rink.set_values("3A", corrected).status() == 409
    rink.rename(jump, "2A")
    expect rink.set_values("3A", corrected).status() == 200
  })
}

test "an element that's struck after unsealing stays on the sheet with its grades" {
  with_server(() => {
    rink = open_rink()
    program = rink.add_program()
    first = rink.confirm(program, "3A")
    rink.grade(first, [1, 2, 5])
    rink.finish(program)
    graded = organizer().get(program)
    expect graded.json_at("total") == "9.60"

    rink.review_and_strike(first)
    emptied = organizer().get(program)
    expect emptied.json_at("elements") == "[]" and emptied.json_at("total") == "0.00"
    (id, grades) = (graded.json_at("elements.0.id"), graded.json_at("elements.0.grades"))
    struck = "[\{\"id\":{id},\"code\":\"3A\",\"grades\":{grades}}]"
    expect graded.json_at("struck") == "[]" and emptied.json_at("struck") == struck

    rink.grade(rink.confirm(program, "3A"), [-1, -2, -3])
    regraded = organizer().get(program)
    expect regraded.int_at("elements.0.position") == 1
    expect regraded.json_at("elements.0.is_over_cap") == "false" and total(program) == "6.40"

    expect rink.replace(rink.judges[2], add_official("sue")).status() == 200
    expect organizer().get(program).json_at("struck") == struck
    kill()
    start([])
    expect organizer().get(program).json_at("struck") == struck
  })
}

test "a struck element keeps its last code, has no routes, and doesn't use its values" {
  with_server(() => {
    rink = open_rink()
    program = rink.add_program()
    jump = rink.confirm(program, "3A")
    rink.grade(jump, [1, 2, 5])
    rink.rename(jump, "2A")
    rink.review_and_strike(jump)

    expect rink.judges[0].grade(jump, 1).status() == 404
    expect rink.open_review(jump).status() == 404 and rink.close_review(jump, "3A").status() == 404
    expect rink.caller.client.delete(jump).status() == 404
    expect rink.set_values("2A", values_json(:jump, 4, 0.4)).status() == 200
    expect organizer().get(program).text_at("struck.0.code") == "2A"
  })
}

test "a struck element counts toward the limit of 50 only if it was unsealed" {
  with_server(() => {
    rink = open_rink()
    program = rink.add_program()
    jumps = List.filled_by(50, _ => rink.confirm(program, "3A"))
    rink.grade(jumps[0], [1, 2, 5])
    rink.grade(jumps[1], [1, 2])
    another = rink.caller.client.new_request("POST", "{program}/elements", code_json("3A"))

    rink.review_and_strike(jumps[0])
    expect refusal(another.send()) == "409 too_many_elements"

    rink.review_and_strike(jumps[1])
    for reader in rink.readers() {
      sheet = reader.get(program)
      expect sheet.int_at("struck.size") == 1 and jumps[0].ends_with(sheet.text_at("struck.0.id"))
    }

    expect another.send().status() == 201
    expect refusal(another.send()) == "409 too_many_elements"
  })
}

test "a retry of finishing shows the sheet as it stands" {
  with_server(() => {
    rink = open_rink()
    program = rink.add_program()
    jump = rink.confirm(program, "3A")
    rink.grade(jump, [0, 0, 0])
    caller = rink.caller.with_key("finish").client
    expect caller.post("{program}/finish", "").json_at("total") == "8.00"
    expect rink.open_review(jump).status() == 200
    expect caller.post("{program}/finish", "").json_at("held_by") == `["under_review"]`
  })
}

test "the caller can take back finishing a program" {
  with_server(() => {
    rink = open_rink()
    program = rink.add_program()
    rink.finish(program)
    expect total(program) == "0.00"

    for client in [rink.judges[0].client, organizer()] {
      expect refusal(client.delete("{program}/finish")) == "403 not_allowed"
    }

    expect open_rink("Gala").caller.client.delete("{program}/finish").status() == 404
    expect total(program) == "0.00"

    for _ in 0..2 {
      expect rink.caller.client.delete("{program}/finish").status() == 204
    }

    for (path, row) in [(program, ""), ("{rink.path}/programs", "items.0.")] {
      reply = organizer().get(path)
      expect reply.json_at("{row}total") == "null"
      expect reply.json_at("{row}held_by") == `["unfinished"]`
    }

    rink.grade(rink.confirm(program, "3A"), [1, 2, 5])
    expect total(program) == "null"
    rink.finish(program)
    expect total(program) == "9.60"
  })
}
