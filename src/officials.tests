// Scenes for officials and their tokens.
import json
import server/scenarios { anonymous, kill, served_routes, start, stored_rows, write }
import ./rink {
  add_official, code_json, invite, open_rink, organizer, Person, refusal, rink_with, Sample,
  signed_in, with_server,
}

with scenarios

test "only the organizer adds officials, whose tokens outlast a crash" {
  with_server(() => {
    ann = add_official("ann")
    kill()
    start([])
    expect ann.client.post("/officials", `{"name":"bo"}`).status() == 403
    expect anonymous().post("/officials", `{"name":"bo"}`).status() == 401
    stranger = signed_in("eve", "a-token-that-was-never-issued")
    expect stranger.post("/officials", `{"name":"bo"}`).status() == 401
    expect organizer().post("/officials", `{"name":" "}`).status() == 400
  })
}

test "a renewed or revoked token stops working" {
  with_server(() => {
    ann = add_official("ann")
    renewed = ann.renew().client
    expect ann.client.post("/me/token", "").status() == 401
    expect renewed.delete("/officials/{ann.id}/token").status() == 403
    expect organizer().post("/me/token", "").status() == 403

    expect organizer().delete("/officials/{ann.id}/token").status() == 204
    expect renewed.post("/me/token", "").status() == 401
    expect organizer().get("/officials").json_at("items.0.is_revoked") == "true"
    expect organizer().delete("/officials/nobody/token").status() == 404
  })
}

// A request that has been sent, all but the last byte of its body. It was signed in when its
// headers arrived, so a scene can take its token away before it ends.
data Held { connection: Text, last_byte: Text }

fn hold(sender: Person, sample: Sample) -> Held {
  Sample { method, path, body } = sample
  connection = "{method} {path}"
  var head = "{method} {path} HTTP/1.1\r\nhost: localhost\r\ncontent-type: application/json\r\n"
  for (name, value) in sender.client.headers { head.add("{name}: {value}\r\n") }
  head.add("content-length: {body.size}\r\n\r\n")
  expect write(connection, head + body[..body.size - 1], 100ms)[0].end is :gave_up
  Held { connection, last_byte: body[body.size - 1..] }
}

fn Held.release(self) -> scenarios.Reply { write(@connection, @last_byte, 1s)[0] }

test "a read that began with a judge's first token doesn't show a grade given after they renew" {
  with_server(() => {
    rink = rink_with(add_official("Tess"), [invite("Ann"), add_official("Bo"), add_official("Cy")])
    program = rink.add_program()
    jump = rink.confirm(program, "3A")

    spying = hold(rink.judges[0], Sample { method: "GET", path: program, body: `{}` })
    expect rink.judges[0].renew().grade(jump, 4).status() == 200

    reply = spying.release()
    expect not reply.contains(`"own_grade":4`)
    expect refusal(reply) == "401 token_revoked"
  })
}

type Loss = renewed | revoked

test "no route serves a token that stopped working after the request began" {
  with_server(() => {
    rink = open_rink()
    program = rink.add_program()
    jump = rink.confirm(program, "3A")
    official = each(rink.caller, rink.judges[0])

    requests = rink.official_requests(program, jump).map(sample => hold(official, sample))
    match each(Loss.all) {
      :renewed => _ = official.renew()
      :revoked => expect organizer().delete("/officials/{official.id}/token").status() == 204
    }

    served = requests.filter(held => held.release().status() != 401)
    expect served.map(held => held.connection) == []
  })
}

data Listing is json.Json { id: Text, is_renewed: Bool }

// As the organizer's list has it.
fn is_renewed(official: Person) -> Bool {
  listed = json.decode<List<Listing>>(organizer().get("/officials").json_at("items"))
  listed.first_where(row => row.id == official.id)?.is_renewed else panic("everyone is listed")
}

test "a judge's first token reads, but doesn't grade" {
  with_server(() => {
    ann = invite("Ann")
    rink = rink_with(add_official("Tess"), [ann, add_official("Bo"), add_official("Cy")])
    program = rink.add_program()
    jump = rink.confirm(program, "3A")

    expect ann.client.get(program).status() == 200
    expect refusal(ann.grade(jump, 1)) == "403 token_not_renewed"
    expect ann.client.get(program).text_at("elements.0.waiting_for.0") == ann.id
    expect refusal(ann.confirm_token()) == "403 token_not_renewed"
    expect not is_renewed(ann)

    renewed = ann.renew()
    expect is_renewed(ann)
    expect renewed.grade(jump, 1).int_at("own_grade") == 1
    expect ann.client.get(program).status() == 401
  })
}

test "a caller's first token doesn't call, and a write outside their role gets its usual refusal" {
  with_server(() => {
    tess = invite("Tess")
    rink = rink_with(tess, ["Ann", "Bo", "Cy"].map(name => add_official(name)))
    program = rink.add_program()
    expect refusal(tess.client.post("{program}/elements", code_json("3A")))
      == "403 token_not_renewed"
    expect refusal(tess.client.post("{program}/finish", "")) == "403 token_not_renewed"
    expect refusal(tess.grade("{program}/elements/any", 1)) == "403 not_allowed"

    sheet = tess.client.get(program)
    expect sheet.json_at("elements") == "[]" and sheet.json_at("held_by") == `["unfinished"]`
    expect tess.client.post("{open_rink("Gala").add_program()}/finish", "").status() == 404
  })
}

test "on every route but renewal, a first token reads as a renewed one does, and changes nothing" {
  with_server(() => {
    (rink, newcomer) = (open_rink(), invite("Sue"))
    program = rink.add_program()
    jump = rink.confirm(program, "3A")
    expect rink.open_review(jump).status() == 200
    expect rink.replace(each(rink.caller, rink.judges[0]), newcomer).status() == 200

    samples =
      rink.official_requests(program, jump).filter(it => not it.path.starts_with("/me/token"))
    Sample { method, path, body } = samples[each(0..samples.size)]
    before = stored_rows()
    first = newcomer.client.call(method, path, body)
    expect stored_rows() == before

    renewed = newcomer.renew().client.call(method, path, body)
    if method != "GET" and renewed.status() < 300 {
      expect refusal(first) == "403 token_not_renewed"
    } else {
      expect first.status() == renewed.status() and first.body == renewed.body
    }
  })
}

test "asking for a token again, as after a lost reply, gives another and cancels the first" {
  with_server(() => {
    ann = invite("Ann")
    rink = rink_with(add_official("Tess"), [ann, add_official("Bo"), add_official("Cy")])
    program = rink.add_program()

    (lost, pending) = (ann.ask_for_token(), ann.ask_for_token())
    expect lost.confirm_token().status() == 401
    expect pending.client.get(program).status() == 401
    expect ann.client.get(program).status() == 200
    expect refusal(ann.confirm_token()) == "403 token_not_renewed" and not is_renewed(ann)

    kill()
    start([])
    for _ in 0..2 { expect pending.confirm_token().status() == 204 }
    expect pending.client.get(program).status() == 200
    expect ann.client.post("/me/token", "").status() == 401
  })
}

// All that an official has after a lost reply is the token that they sent.
test "whichever route's reply is lost, the token that was sent can still be renewed" {
  with_server(() => {
    (rink, newcomer) = (open_rink(), invite("Sue"))
    program = rink.add_program()
    jump = rink.confirm(program, "3A")
    expect rink.open_review(jump).status() == 200
    expect rink.replace(each(rink.caller, rink.judges[0]), newcomer).status() == 200

    var official = if each(true, false) { newcomer.renew() } else { newcomer }
    if each(true, false) { official = official.with_key("same") }

    for sample in rink.official_requests(program, jump) {
      _ = official.client.call(sample.method, sample.path, sample.body)
      expect official.client.get(program).status() == 200
    }

    expect official.renew().client.get(program).status() == 200 and is_renewed(official)
  })
}

test "a pending token gets 401 on every other route that needs sign-in" {
  with_server(() => {
    pending = each(invite("Ann"), add_official("Bo")).ask_for_token()
    for (method, pattern) in served_routes() {
      if pattern == "/healthz" or pattern == "/me/token/confirm" { continue }
      expect pending.client.call(method, pattern.replace(":", ""), `{}`).status() == 401
    }

    expect pending.confirm_token().status() == 204
  })
}

test "confirming with a current token changes nothing, and its key doesn't stop the pending one" {
  with_server(() => {
    ann = add_official("Ann")
    pending = ann.ask_for_token()
    for (sender, status_of_old) in [(ann, 200), (pending, 401)] {
      expect sender.with_key("confirm").confirm_token().status() == 204
      expect ann.client.get("/competitions").status() == status_of_old
    }

    expect refusal(organizer().post("/me/token/confirm", "")) == "403 not_allowed"
  })
}

test "the current token works while another is pending, and revoking ends both" {
  with_server(() => {
    rink = open_rink()
    (program, bo) = (rink.add_program(), rink.judges[1])
    jump = rink.confirm(program, "3A")
    expect bo.grade(jump, 2).status() == 200
    pending = bo.ask_for_token()
    expect bo.client.get(program).int_at("elements.0.own_grade") == 2
    expect bo.grade(jump, 3).status() == 200

    expect organizer().delete("/officials/{bo.id}/token").status() == 204
    for revoked in [bo, pending] {
      expect revoked.client.get(program).status() == 401 and revoked.confirm_token().status() == 401
    }
  })
}

test "a token that's canceled or revoked while it's being confirmed doesn't become current" {
  with_server(() => {
    ann = invite("Ann")
    pending = ann.ask_for_token()
    confirming = hold(pending, Sample { method: "POST", path: "/me/token/confirm", body: `{}` })
    if each(true, false) {
      _ = ann.ask_for_token()
    } else {
      expect organizer().delete("/officials/{ann.id}/token").status() == 204
    }

    expect confirming.release().status() == 401
    expect pending.client.get("/competitions").status() == 401 and not is_renewed(ann)
  })
}

test "an official who renews a token that already works locks out the organizer's copies" {
  with_server(() => {
    rink = open_rink()
    program = rink.add_program()
    jump = rink.confirm(program, "3A")

    // The organizer renews Zoe's token, asks for another, and hands her the one that works.
    handed = invite("Zoe").renew()
    expect rink.replace(rink.judges[2], handed).status() == 200
    spare = handed.ask_for_token()

    // Nothing tells her so, and until she renews, the organizer's copy reads her grades.
    if each(true, false) {
      expect handed.grade(jump, 1).status() == 200
      expect handed.client.get(program).int_at("elements.0.own_grade") == 1
    }

    zoe = handed.renew()
    expect handed.client.get(program).status() == 401 and spare.confirm_token().status() == 401
    expect zoe.grade(jump, -4).int_at("own_grade") == -4
    expect zoe.client.get(program).int_at("elements.0.own_grade") == -4
  })
}

test "a write that began with a first token isn't shown the reply to a grade given after renewing" {
  with_server(() => {
    ann = invite("Ann")
    rink = rink_with(add_official("Tess"), [ann, add_official("Bo"), add_official("Cy")])
    jump = rink.confirm(rink.add_program(), "3A")
    grading = Sample { method: "PUT", path: "{jump}/grade", body: `{"grade":4}` }
    guess = hold(ann.with_key("1"), grading)

    expect ann.renew().with_key("1").grade(jump, 4).status() == 200
    expect refusal(guess.release()) == "401 token_revoked"
  })
}
