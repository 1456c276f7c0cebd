// A request is signed in when its headers arrive, and its sender chooses when its body ends. These
// scenes take a token away in between.
import server/scenarios { write }
import ./rink {
  add_official, open_rink, organizer, Person, refusal, rink_with, Sample, signed_in, with_server,
}

with scenarios

// A request that has been sent, all but the last byte of its body.
data Held { connection: Text, last_byte: Text }

fn hold(sender: Person, sample: Sample) -> Held {
  Sample { method, path, body } = sample
  connection = "{method} {path}"
  var head = "{method} {path} HTTP/1.1\r\nhost: localhost\r\ncontent-type: application/json\r\n"
  for (name, value) in sender.client.headers { head.add("{name}: {value}\r\n") }
  head.add("content-length: {body.size}\r\n\r\n")
  expect write(connection, head + body[..body.size - 1], 100ms)[0].end is :gave_up
  Held { connection, last_byte: body[body.size - 1..] }
}

fn Held.release(self) -> scenarios.Reply { write(@connection, @last_byte, 1s)[0] }

// Returns the same official, with their new token.
fn renew(official: Person) -> Person {
  token = official.client.post("/me/token", "").text_at("token")
  Person { id: official.id, client: signed_in("renewed", token) }
}

test "a read that began with a judge's first token doesn't show a grade given after they renew" {
  with_server(() => {
    rink = open_rink()
    program = rink.add_program()
    jump = rink.confirm(program, "3A")

    spying = hold(rink.judges[0], Sample { method: "GET", path: program, body: `{}` })
    expect renew(rink.judges[0]).grade(jump, 4).status() == 200

    reply = spying.release()
    expect not reply.contains(`"own_grade":4`)
    expect refusal(reply) == "401 token_revoked"
  })
}

type Loss = renewed | revoked

test "no route serves a token that stopped working after the request began" {
  with_server(() => {
    rink = open_rink()
    program = rink.add_program()
    jump = rink.confirm(program, "3A")
    official = each(rink.caller, rink.judges[0])

    requests = rink.official_requests(program, jump).map(sample => hold(official, sample))
    match each(Loss.all) {
      :renewed => _ = renew(official)
      :revoked => expect organizer().delete("/officials/{official.id}/token").status() == 204
    }

    served = requests.filter(held => held.release().status() != 401)
    expect served.map(held => held.connection) == []
  })
}

test "a judge's first token reads, but doesn't grade" {
  with_server(() => {
    ann = add_official("Ann")
    rink = rink_with(renew(add_official("Tess")), [ann, add_official("Bo"), add_official("Cy")])
    program = rink.add_program()
    jump = rink.confirm(program, "3A")

    expect ann.client.get(program).status() == 200
    reply = ann.grade(jump, 1)
    expect reply.status() == 403 and reply.text_at("error") == "token_not_renewed"
    expect ann.client.get(program).text_at("elements.0.waiting_for.0") == ann.id

    expect renew(ann).grade(jump, 1).int_at("own_grade") == 1
    expect ann.client.get(program).status() == 401
  })
}
