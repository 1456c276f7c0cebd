// Scenes for the server as a whole: how it starts, and checks that go through every route.
import server/access_test { Customer }
import server/request_search
import server/scenarios { main_host, run_command, start }
import ./rink { add_official, open_rink, organizer, signed_in, values_json, with_server }

fn has_data_folder() -> Bool { main_host().edit_disk(disk => disk.is_folder("new-data")) }

test "the server doesn't start, or make its data folder, without an organizer's token of 16 bytes"
    with scenarios {
  scenarios.run(main, autostart: false, settings: ["DATA=new-data"], () => {
    for setting in ["", "ORGANIZER_TOKEN={"x".repeat(15)}"] {
      ended = run_command(setting)
      expect ended.exit_code == 2 and ended.stderr.contains("ORGANIZER_TOKEN")
      expect not has_data_folder()
    }

    token = "x".repeat(16)
    start(["ORGANIZER_TOKEN={token}"])
    expect signed_in("organizer", token).get("/officials").status() == 200 and has_data_folder()
  })
}

// One competition, taken through every route, so that the next two tests have requests to copy.
fn set_up_competition(name: Str) -> Customer {
  rink = open_rink(name, panel_size: 4)
  expect rink.set_values("StSq", values_json(:other, 3, 0.3)).status() == 200
  expect rink.set_values("3A<", values_json(:jump, 6, 0.6, counts_as: "3A")).status() == 200
  program = rink.add_program("{name} skater")
  (jump, spin) = (rink.confirm(program, "3A"), rink.confirm(program, "CSp"))
  rink.grade(jump, [1, 2, 3, 4])
  rink.grade(spin, [1, 2])
  rink.rename(jump, "2A")
  expect rink.open_review(rink.confirm(program, "3A<+2A")).status() == 200
  expect rink.open_review(spin).status() == 200
  rink.finish(program)
  expect rink.replace(rink.judges[3], add_official("{name} substitute")).status() == 200

  (caller, judge, leaver) = (rink.caller.client, rink.judges[0].client, rink.judges[1])
  Customer {
    people: [caller, judge],
    staff: [organizer()],
    staff_only: [
      "/officials/*",
      "POST /competitions",
      "POST /competitions/:competition/programs",
      "/competitions/:competition/element-types/:code",
      "/competitions/:competition/replacements",
    ],
    leavers: [
      (leaver.client, organizer().new_request("DELETE", "/officials/{leaver.id}/token", "")),
    ],
  }
}

test "each route keeps competitions apart" with scenarios {
  set_time_limit(5m)
  access_test.run(with_server, set_up_competition)
}

test "no sequence of requests breaks a rule" (seed: request_search.Seed) with scenarios {
  set_time_limit(5m)
  request_search.run(with_server, seed, set_up_competition)
}
