// Scenes for replacing an absent judge or caller.
import json
import server/scenarios
import ./rink {
  add_official, code_json, lutz_codes, open_rink, organizer, Person, post_competition, refusal,
  Rink, rink_with, total, with_server,
}

with scenarios

test "a substitute grades whatever is still sealed, and unsealed grades stand" {
  with_server(() => {
    (rink, substitute) = (open_rink(), add_official("sue"))
    program = rink.add_program()
    (done, begun) = (rink.confirm(program, "3A"), rink.confirm(program, "CSp"))
    rink.grade(done, [1, 2, 3])
    rink.grade(begun, [5, 1])
    rink.finish(program)

    absent = rink.judges[0]
    expect rink.replace(absent, substitute).text_at("judges.0.name") == "sue"
    expect absent.grade(begun, 5).status() == 404 and absent.client.get(program).status() == 404
    expect refusal(substitute.grade(done, 1)) == "409 unsealed"

    // The absent judge's sealed grade is neither counted nor passed on.
    expect rink.judges[2].grade(begun, 2).json_at("grades") == "null"
    expect substitute.client.get(program).json_at("elements.1.own_grade") == "null"
    expect total(program) == "null"
    expect substitute.grade(begun, -1).json_at("points") == "2.20"
    expect total(program) == "11.80"
    expect organizer().get(program).text_at("elements.0.grades.0.judge") == absent.id
  })
}

test "a revoked judge's grades count until they're replaced, and the sealed ones then go" {
  with_server(() => {
    (rink, dee) = (open_rink(codes: lutz_codes), add_official("Dee"))
    [ann, bo, cy] = rink.judges else panic("there are three")
    (mia, elements) = rink.skate(["3Lz", "3T", "2T"], [])
    [lutz, toe, double] = elements else panic("there are three")
    expect ann.grade(lutz, 2).status() == 200 and ann.grade(double, 5).status() == 200

    expect organizer().delete("/officials/{ann.id}/token").status() == 204
    listed = organizer().get("/officials")
    expect listed.text_at("items.1.id") == ann.id
    expect listed.json_at("items.1.is_revoked") == "true"
    expect listed.json_at("items.1.is_renewed") == "true"

    for element in [lutz, toe] {
      expect bo.grade(element, 1).status() == 200 and cy.grade(element, 5).status() == 200
    }

    sheet = organizer().get(mia)
    expect sheet.text_at("elements.0.grades.0.judge") == ann.id
    expect sheet.int_at("elements.0.grades.0.grade") == 2
    expect sheet.json_at("elements.0.points") == "7.08"
    expect sheet.json_at("elements.1.waiting_for") == json.encode([ann.id])

    expect rink.replace(ann, dee).int_at("grades_withdrawn") == 1
    expect dee.grade(toe, -5).status() == 200
    for judge in [dee, bo, cy] { expect judge.grade(double, 0).status() == 200 }
    expect total(mia) == "13.00"
  })
}

test "a judge who comes back in another seat has to grade again" {
  with_server(() => {
    (rink, substitute) = (open_rink(), add_official("sue"))
    jump = rink.confirm(rink.add_program(), "3A")
    rink.grade(jump, [4])
    expect rink.replace(rink.judges[0], substitute).status() == 200
    expect rink.replace(rink.judges[1], rink.judges[0]).status() == 200
    expect substitute.grade(jump, 1).status() == 200
    expect rink.judges[2].grade(jump, 1).text_at("waiting_for.0") == rink.judges[0].id
  })
}

test "a substitute caller takes over an open review" {
  with_server(() => {
    (rink, substitute) = (open_rink(), add_official("sue"))
    jump = rink.confirm(rink.add_program(), "3A")
    expect rink.open_review(jump).status() == 200
    expect rink.replace(rink.caller, substitute).text_at("caller.name") == "sue"
    expect rink.close_review(jump, "2A").status() == 404
    expect substitute.client.post("{jump}/review/close", code_json("2A")).status() == 200
  })
}

test "a replaced official's retry isn't shown the reply that they once got" {
  with_server(() => {
    rink = open_rink()
    jump = rink.confirm(rink.add_program(), "3A")
    absent = rink.judges[0].with_key("first")
    for _ in 0..2 { expect absent.grade(jump, 4).int_at("own_grade") == 4 }

    // Another judge's key is their own, even if it's spelled the same.
    expect rink.judges[1].with_key("first").grade(jump, 1).int_at("own_grade") == 1

    expect rink.replace(absent, add_official("sue")).status() == 200
    expect refusal(absent.grade(jump, 4)) == "409 already_done"
  })
}

test "nobody gets two roles by a replacement" {
  with_server(() => {
    (rink, spare) = (open_rink(), add_official("sue"))
    expect refusal(rink.replace(rink.judges[0], rink.judges[1])) == "409 already_assigned"
    expect refusal(rink.replace(rink.judges[0], rink.caller)) == "409 already_assigned"
    expect refusal(rink.replace(rink.caller, rink.judges[0])) == "409 already_assigned"
    expect refusal(rink.replace(spare, spare)) == "409 not_assigned"

    expect organizer().delete("/officials/{spare.id}/token").status() == 204
    expect refusal(rink.replace(rink.judges[0], spare)) == "409 revoked_official"
  })
}

test "a replacement checks the competition, then the absent official, then the substitute" {
  with_server(() => {
    (rink, dee) = (open_rink(codes: lutz_codes), add_official("Dee"))
    [ann, bo, _] = rink.judges else panic("there are three")
    unknown = Person { ..dee, id: "nobody" }
    expect Rink { ..rink, path: "/competitions/none" }.replace(dee, unknown).status() == 404
    expect refusal(rink.replace(dee, unknown)) == "409 not_assigned"
    expect refusal(rink.replace(ann, unknown)) == "400 unknown_official"
    expect refusal(rink.replace(ann, ann)) == "409 already_assigned"

    expect organizer().delete("/officials/{bo.id}/token").status() == 204
    expect refusal(rink.replace(ann, bo)) == "409 revoked_official"
  })
}

test "a replacement says how many sealed grades it withdrew, over all of the competition's programs" {
  with_server(() => {
    (rink, dee) = (open_rink(), add_official("Dee"))
    [ann, bo, _] = rink.judges else panic("there are three")
    (mia, noor) = (rink.add_program("Mia"), rink.add_program("Noor"))
    rink.grade(rink.confirm(mia, "3A"), [0, 0, 0])
    for _ in 0..2 { rink.grade(rink.confirm(mia, "2A"), [0]) }
    rink.grade(rink.confirm(noor, "3A"), [0, 0])
    expect bo.grade(rink.confirm(noor, "2A"), 0).status() == 200
    gala = rink_with(rink.caller, rink.judges, "Gala")
    elsewhere = gala.add_program()
    gala.grade(gala.confirm(elsewhere, "3A"), [0])

    tess = rink.caller
    for (absent, substitute, count) in [
      (ann, dee, 3),
      (dee, ann, 0),
      (tess, dee, 0),
      (bo, tess, 2),
    ] {
      expect rink.replace(absent, substitute).int_at("grades_withdrawn") == count
    }

    expect ann.client.get(elsewhere).int_at("elements.0.own_grade") == 0
    for reply in [
      organizer().get(rink.path),
      organizer().get("/competitions"),
      post_competition("Open", dee.id, rink.judges.map(judge => judge.id)),
    ] {
      expect reply.status() < 300 and not reply.contains("grades_withdrawn")
    }
  })
}

test "a retry of a replacement is told how many grades it withdrew the first time" {
  with_server(() => {
    (rink, dee) = (open_rink(), add_official("Dee"))
    rink.grade(rink.confirm(rink.add_program(), "3A"), [1, 2])
    client = Person { id: "organizer", client: organizer() }.with_key("swap").client
    body = json.object().put("absent", rink.judges[0].id).put("substitute", dee.id).finish()
    for _ in 0..2 {
      expect client.post("{rink.path}/replacements", body).int_at("grades_withdrawn") == 1
    }
  })
}
