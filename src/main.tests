import server/access_test { Customer }
import server/request_search
import server/scenarios { anonymous, kill, main_host, run_command, start }
import ./rink {
  add_official, open_rink, organizer, post_competition, refusal, signed_in, values_json,
  with_server,
}
import ./scoring { Kind }

fn has_data_folder() -> Bool { main_host().edit_disk(disk => disk.is_folder("new-data")) }

test "the server doesn't start, or make its data folder, without an organizer's token of 16 bytes"
    with scenarios {
  scenarios.run(main, autostart: false, settings: ["DATA=new-data"], () => {
    for setting in ["", "ORGANIZER_TOKEN={"x".repeat(15)}"] {
      ended = run_command(setting)
      expect ended.exit_code == 2 and ended.stderr.contains("ORGANIZER_TOKEN")
      expect not has_data_folder()
    }

    token = "x".repeat(16)
    start(["ORGANIZER_TOKEN={token}"])
    expect signed_in("organizer", token).get("/officials").status() == 200 and has_data_folder()
  })
}

test "only the organizer adds officials, whose tokens outlast a crash" with scenarios {
  with_server(() => {
    ann = add_official("ann")
    kill()
    start([])
    expect ann.client.post("/officials", `{"name":"bo"}`).status() == 403
    expect anonymous().post("/officials", `{"name":"bo"}`).status() == 401
    stranger = signed_in("eve", "a-token-that-was-never-issued")
    expect stranger.post("/officials", `{"name":"bo"}`).status() == 401
    expect organizer().post("/officials", `{"name":" "}`).status() == 400
  })
}

test "a renewed or revoked token stops working" with scenarios {
  with_server(() => {
    ann = add_official("ann")
    renewed = ann.renew().client
    expect ann.client.post("/me/token", "").status() == 401
    expect renewed.delete("/officials/{ann.id}/token").status() == 403
    expect organizer().post("/me/token", "").status() == 403

    expect organizer().delete("/officials/{ann.id}/token").status() == 204
    expect renewed.post("/me/token", "").status() == 401
    expect organizer().get("/officials").json_at("items.0.is_revoked") == "true"
    expect organizer().delete("/officials/nobody/token").status() == 404
  })
}

test "a list comes in pages" with scenarios {
  with_server(() => {
    for name in ["ann", "bo", "cy"] { _ = add_official(name) }
    first = organizer().get("/officials?limit=2")
    expect first.int_at("items.size") == 2
    second = organizer().get("/officials?limit=2&from={first.text_at("next")}")
    expect second.text_at("items.0.name") == "cy" and second.json_at("next") == "null"
  })
}

test "a panel has at least three different judges, and not the caller" with scenarios {
  with_server(() => {
    ids = ["ann", "bo", "cy", "di"].map(name => add_official(name).id)
    [caller, a, b, c] = ids else panic("there are four")
    expect post_competition("Cup", caller, [a, b]).status() == 400
    expect post_competition("Cup", caller, [a, b, a]).status() == 400
    expect post_competition("Cup", caller, [a, b, caller]).status() == 400
    expect refusal(post_competition("Cup", caller, [a, b, "nobody"])) == "400 unknown_official"
    expect refusal(post_competition("Cup", "nobody", [a, b, c])) == "400 unknown_official"
    expect post_competition("Cup", caller, [a, b, c]).text_at("judges.2.name") == "di"

    expect organizer().delete("/officials/{c}/token").status() == 204
    expect refusal(post_competition("Cup", caller, [a, b, c])) == "409 revoked_official"
  })
}

test "a panel has at most 15 judges" with scenarios {
  with_server(() => {
    caller = add_official("caller").id
    judges = List.filled_by(16, i => add_official("judge {i}").id)
    expect post_competition("Cup", caller, judges).status() == 400
    expect post_competition("Cup", caller, judges[..15]).status() == 201
  })
}

test "officials see only the competitions that they're assigned to" with scenarios {
  with_server(() => {
    (cup, gala) = (open_rink("Cup"), open_rink("Gala"))
    for person in [cup.caller, cup.judges[2]] {
      expect person.client.get(cup.path).text_at("name") == "Cup"
      expect person.client.get(gala.path).status() == 404
      expect person.client.get("/competitions").int_at("items.size") == 1
    }

    expect organizer().get("/competitions").int_at("items.size") == 2
  })
}

test "the organizer supplies values, which the officials can read" with scenarios {
  with_server(() => {
    rink = open_rink()
    lutz = values_json(:jump, 11.5, 0.59, cap: 1)
    expect rink.set_values("4Lz", lutz).text_at("code") == "4Lz"
    expect rink.caller.client.put("{rink.path}/element-types/3A", lutz).status() == 403
    expect organizer().put("/competitions/none/element-types/3A", lutz).status() == 404

    listed = rink.judges[0].client.get("{rink.path}/element-types")
    expect listed.int_at("items.size") == 4
    expect listed.json_at("items.2.base_value") == "11.50"
    expect listed.json_at("items.2.grade_points.0") == "-2.95"
  })
}

test "a code may have any printable character but a slash, unless it's a jump's" with scenarios {
  with_server(() => {
    rink = open_rink()
    kind = each(Kind.all)
    values = values_json(kind, 4, 1)
    for byte in 33..=126 {
      code = "3{Char(u8(byte))}T"
      reply = rink.set_values(code.percent_encode(), values)
      if code == "3/T" {
        expect reply.status() == 400
      } else if kind is :jump and code is "3+T" | "3<T" | "3!T" {
        expect refusal(reply) == "400 bad_code"
      } else {
        expect reply.text_at("code") == code
      }
    }
  })
}

test "values that can't be scored are refused" with scenarios {
  with_server(() => {
    rink = open_rink()
    good = values_json(:jump, 4, 1, cap: 2)
    expect rink.set_values("3T", good).status() == 200
    for (part, mistake) in [
      (`"base_value":4.00`, `"base_value":-4.00`),
      (`"base_value":4.00`, `"base_value":4.005`),
      ("[-5.00,", "["),
      ("[-5.00,", "[5.00,"),
      (`"cap":2`, `"cap":0`),
      ("jump", "spin"),
    ] {
      expect rink.set_values("3T", good.replace(part, mistake)).status() == 400
    }
  })
}

// One competition, taken through every route, so that the next two tests have requests to copy.
fn set_up_competition(name: Str) -> Customer {
  rink = open_rink(name, panel_size: 4)
  expect rink.set_values("StSq", values_json(:other, 3, 0.3)).status() == 200
  expect rink.set_values("3A<", values_json(:jump, 6, 0.6, counts_as: "3A")).status() == 200
  program = rink.add_program("{name} skater")
  (jump, spin) = (rink.confirm(program, "3A"), rink.confirm(program, "CSp"))
  rink.grade(jump, [1, 2, 3, 4])
  rink.grade(spin, [1, 2])
  rink.rename(jump, "2A")
  expect rink.open_review(rink.confirm(program, "3A<+2A")).status() == 200
  expect rink.open_review(spin).status() == 200
  rink.finish(program)
  expect rink.replace(rink.judges[3], add_official("{name} substitute")).status() == 200

  (caller, judge, leaver) = (rink.caller.client, rink.judges[0].client, rink.judges[1])
  Customer {
    people: [caller, judge],
    staff: [organizer()],
    staff_only: [
      "/officials/*",
      "POST /competitions",
      "POST /competitions/:competition/programs",
      "/competitions/:competition/element-types/:code",
      "/competitions/:competition/replacements",
    ],
    leavers: [
      (leaver.client, organizer().new_request("DELETE", "/officials/{leaver.id}/token", "")),
    ],
  }
}

test "each route keeps competitions apart" with scenarios {
  set_time_limit(5m)
  access_test.run(with_server, set_up_competition)
}

test "no sequence of requests breaks a rule" (seed: request_search.Seed) with scenarios {
  set_time_limit(5m)
  request_search.run(with_server, seed, set_up_competition)
}
