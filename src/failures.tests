// Officials who act at the same moment, and a server that fails while they do. `simulate` runs each
// scene many times. With `only: []`, just the order of the server's tasks changes.
import tasks
import server/scenarios { Reply, stored_rows }
import ./rink {
  add_official, code_json, invite, open_rink, organizer, Person, Rink, Sample, rink_with, signed_in,
  total, values_json, with_server,
}

with scenarios

test "no grade is lost when the judges grade during a rename" {
  with_server(() => {
    rink = open_rink()
    program = rink.add_program()
    jump = rink.confirm(program, "3A")
    rink.finish(program)
    expect rink.open_review(jump).status() == 200

    replies = simulate(only: [], () => tasks.map_index(4, i => {
      if i == 3 { rink.close_review(jump, "2A") } else { rink.judges[i].grade(jump, i + 1) }
    }))

    expect replies.all(reply => reply.status() == 200)
    expect total(program) == "3.96"
  })
}

test "a last grade that races a rename is graded as the code that its judge was shown" {
  with_server(() => {
    rink = open_rink()
    program = rink.add_program()
    jump = rink.confirm(program, "3A")
    rink.grade(jump, [0, 4])
    expect rink.open_review(jump).status() == 200

    replies = simulate(only: [], () => tasks.map_index(2, i => {
      if i == 0 { rink.judges[2].grade(jump, 1) } else { rink.close_review(jump, "2A") }
    }))

    shown = replies[0].json_at("code")
    expect replies[0].json_at("graded_as") == shown
    expect replies[1].json_at("graded_as") == if shown == `"3A"` { shown } else { "null" }
    sheet = organizer().get(program)
    expect sheet.json_at("elements.0.graded_as") == shown
      and sheet.text_at("elements.0.code") == "2A"
  })
}

test "a judge's last grade either beats their replacement or doesn't count" {
  with_server(() => {
    (rink, substitute) = (open_rink(), add_official("sue"))
    program = rink.add_program()
    jump = rink.confirm(program, "3A")
    rink.grade(jump, [0, 4])
    rink.finish(program)

    late = rink.judges[2]
    replies = simulate(only: [], () => tasks.map_index(2, i => {
      if i == 0 { late.grade(jump, 1) } else { rink.replace(late, substitute) }
    }))

    expect replies[1].status() == 200 and replies[1].int_at("grades_withdrawn") == 0
    if replies[0].status() == 200 {
      expect substitute.grade(jump, 2).status() == 409 and total(program) == "8.80"
    } else {
      expect replies[0].status() == 404 and total(program) == "null"
      expect substitute.grade(jump, 2).status() == 200 and total(program) == "9.60"
    }
  })
}

test "a replacement counts each sealed grade that beats it, and no other" {
  with_server(() => {
    (rink, substitute) = (open_rink(), add_official("sue"))
    jumps = List.filled_by(2, _ => rink.confirm(rink.add_program(), "3A"))
    absent = rink.judges[0]
    replies = simulate(only: [], () => tasks.map_index(3, i => {
      if i < 2 { absent.grade(jumps[i], 1) } else { rink.replace(absent, substitute) }
    }))

    expect replies[2].int_at("grades_withdrawn")
      == replies[..2].count(reply => reply.status() == 200)
  })
}

test "a judge's last grade either beats a strike and stays on the sheet, or nothing is shown" {
  with_server(() => {
    rink = open_rink()
    program = rink.add_program()
    jump = rink.confirm(program, "3A")
    rink.grade(jump, [0, 4])
    expect rink.open_review(jump).status() == 200

    replies = simulate(only: [], () => tasks.map_index(2, i => {
      if i == 0 { rink.judges[2].grade(jump, 1) } else { rink.caller.client.delete(jump) }
    }))

    expect replies[1].status() == 204
    sheet = organizer().get(program)
    if replies[0].status() == 200 {
      expect sheet.json_at("struck.0.grades") == replies[0].json_at("grades")
    } else {
      expect replies[0].status() == 404 and sheet.json_at("struck") == "[]"
    }
  })
}

test "a read that races the last grade and a strike counts all of the element's grades once, or none" {
  with_server(() => {
    rink = open_rink()
    jump = rink.confirm(rink.add_program(), "3A")
    rink.grade(jump, [0, 4])
    expect rink.open_review(jump).status() == 200

    answers = simulate(only: [], () => tasks.map_index(3, i => match i {
      0 => "{rink.judges[2].grade(jump, 1).status()}"
      1 => "{rink.caller.client.delete(jump).status()}"
      else => rink.figures(organizer())
    }))

    (blank, graded) = ("0 null, 0 null, 0 null", "1 0.00, 1 4.00, 1 1.00")
    expect answers[1] == "204"
    if answers[0] == "200" {
      expect (answers[2] == blank or answers[2] == graded) and rink.figures(organizer()) == graded
    } else {
      expect answers[0] == "404" and answers[2] == blank and rink.figures(organizer()) == blank
    }
  })
}

test "a change of values either beats a combination's call, or is refused" {
  with_server(() => {
    rink = open_rink()
    expect rink.set_values("3A<", values_json(:jump, 6, 0.6, counts_as: "3A")).status() == 200
    program = rink.add_program()
    replies = simulate(only: [], () => tasks.map_index(3, i => match i {
      0 => rink.set_values("3A", values_json(:jump, 8, 0.8, cap: 2))
      1 => rink.set_values("3A<+3A<", values_json(:other, 9, 0.9))
      else => rink.caller.client.post("{program}/elements", code_json("3A<+3A<"))
    }))

    base_value = match (replies[0].status(), replies[1].status()) {
      (200, 200) => "9.00"
      (200, 409) => "12.00"
      (409, 409) => "6.00"
      else => "impossible"
    }

    expect replies[2].json_at("base_value") == base_value
    expect organizer().get(program).json_at("elements.0.base_value") == base_value
  })
}

// The three judges grade the jump while the caller confirms a spin.
fn act(rink: Rink, program: Str, jump: Str, actor: Int) -> Reply {
  if actor < 3 { return rink.judges[actor].grade(jump, actor) }
  caller = rink.caller.with_key("second-element").client
  caller.post("{program}/elements", code_json("CSp"))
}

test "whatever fails, what's acknowledged is kept, and a retry doesn't add an element twice" {
  set_time_limit(5m)
  with_server(() => {
    rink = open_rink()
    program = rink.add_program()
    jump = rink.confirm(program, "3A")
    replies = simulate(() => tasks.map_index(4, actor => act(rink, program, jump, actor)))

    for seat, judge in rink.judges {
      if replies[seat].end is :status(200) {
        expect judge.client.get(program).int_at("elements.0.own_grade") == seat
      }
    }

    if replies[3].end is :status(201) {
      expect organizer().get(program).text_at("elements.1.id") == replies[3].text_at("id")
    }

    retries = tasks.map_index(4, actor => act(rink, program, jump, actor).status())
    expect retries == [200, 200, 200, 201]
    sheet = organizer().get(program)
    expect sheet.int_at("elements.size") == 2 and sheet.json_at("elements.0.points") == "8.80"
  })
}

test "of two tokens that are asked for at once, just one can be confirmed" {
  with_server(() => {
    ann = invite("Ann")
    statuses = simulate(only: [], () => {
      pending = tasks.map_index(2, _ => ann.ask_for_token())
      tasks.map_index(2, i => pending[i].confirm_token().status())
    })

    expect statuses.sorted() == [204, 401]
  })
}

// Sends each step once, and returns the official with their new token if they were shown one.
fn try_to_renew(official: Person) -> Person? {
  reply = official.client.post("/me/token", "")
  if reply.end is not :status(200) { return none }

  pending = Person { ..official, client: signed_in("pending", reply.text_at("token")) }
  _ = pending.confirm_token()
  pending
}

test "whatever fails in a renewal, repeating the last step completes it" {
  set_time_limit(5m)
  with_server(() => {
    ann = invite("Ann")
    rink = rink_with(add_official("Tess"), [ann, add_official("Bo"), add_official("Cy")])
    jump = rink.confirm(rink.add_program(), "3A")

    renewed = simulate(() => try_to_renew(ann)) else ann.ask_for_token()
    expect renewed.confirm_token().status() == 204
    expect renewed.grade(jump, 1).status() == 200 and ann.grade(jump, 1).status() == 401
  })
}

// The reply to a write that has an idempotency key is kept for a day, in memory and on disk.
test "finishing a program over and over doesn't keep a copy of its sheet each time" {
  with_server(() => {
    rink = open_rink(panel_size: 15)
    program = rink.add_program()
    for _ in 0..50 { _ = rink.confirm(program, "CSp") }

    before = stored_size()
    for attempt in 0..10 {
      caller = rink.caller.with_key("finish-{attempt}").client
      expect caller.post("{program}/finish", "").int_at("elements.size") == 50
    }

    expect stored_size() - before < 20_000
  })
}

fn stored_size() -> Int { stored_rows().sum(row => row.key.size + row.value.size) }

// An official may use 100,000 keys a day, so what each one keeps mustn't grow with the program.
test "no official's request adds more than 4 KB to the store" {
  set_time_limit(2m)
  with_server(() => {
    rink = open_rink(panel_size: 15)
    program = rink.add_program()
    for _ in 0..48 { _ = rink.confirm(program, "CSp") }
    jump = rink.confirm(program, "3A")
    rink.grade(jump, [-5; 14])
    expect rink.open_review(jump).status() == 200

    samples = rink.official_requests(program, jump)
    Sample { method, path, body } = samples[each(0..samples.size)]
    before = stored_size()
    statuses = [rink.caller, rink.judges[14]].map(official => {
      official.with_key("once").client.call(method, path, body).status()
    })

    expect statuses.any(status => status < 300)
    expect stored_size() - before < 4_096
  })
}

// A quotation mark takes two bytes in JSON.
test "calling or grading the longest combination adds less than 4 KB to the store" {
  with_server(() => {
    rink = open_rink(panel_size: 15)
    (jump, variant) = ("\"".repeat(64), "\"".repeat(20))
    expect rink.set_values(jump.percent_encode(), values_json(:jump, 1_000, 200)).status() == 200
    values = values_json(:jump, 1_000, 200, counts_as: jump)
    expect rink.set_values(variant.percent_encode(), values).status() == 200
    program = rink.add_program()

    before = stored_size()
    caller = rink.caller.with_key("once").client
    added = caller.post("{program}/elements", code_json("{variant}+{variant}+{variant}"))
    expect stored_size() - before < 4_096

    element = "{program}/elements/{added.text_at("id")}"
    rink.grade(element, [-5; 14])
    sealed = stored_size()
    expect rink.judges[14].with_key("once").grade(element, -5).json_at("points") == "2000.00"
    expect stored_size() - sealed < 4_096
  })
}
