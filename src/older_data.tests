// test/older_data is a store that was written with the first layout in saved/, which didn't say who
// had renewed. Its one program is finished, and has a 3A that Ann graded 1 and Bo 2. Only Bo had
// swapped his token. The zeros that padded the journal's end are cut off.
import server/scenarios { kill, start }
import ./rink {
  code_json, column, organizer, Person, refusal, Rink, signed_in, total, values_json, with_data,
}

const store_files: [(Str, [u8])] = embed "../test/older_data/"
const program = "/programs/066464fc8eff2877ac0a10ee813d7d4c"
const jump_id = "066464fc8f0310cc823d86240d257adb"
const ann_token = "0b3d07d0f620a853db199ec2152c342c"
const bo_token = "d2460a7bb257a9d231014befc1e729ab"
const cy_token = "ceefb4738b0341901734bc6436e98c6f"
const cy_id = "066464fc8eef88897f3bf76825816dd7"

test "older data opens with its calls and grades, and all of its tokens are first tokens"
    with scenarios {
  with_data(store_files, () => {
    listed = organizer().get("/officials")
    expect listed.int_at("items.size") == 4
    for row in 0..4 { expect listed.json_at("items.{row}.is_renewed") == "false" }

    for (token, grade) in [(ann_token, 1), (bo_token, 2)] {
      sheet = signed_in("judge", token).get(program)
      expect sheet.int_at("elements.0.own_grade") == grade
      expect sheet.json_at("held_by") == `["missing_grades"]` and sheet.json_at("struck") == "[]"
    }

    jump = "{program}/elements/{jump_id}"
    cy = Person { id: cy_id, client: signed_in("Cy", cy_token) }
    expect refusal(cy.grade(jump, 5)) == "403 token_not_renewed"
    expect cy.renew().grade(jump, 5).status() == 200
    kill()
    start([])
    expect total(program) == "9.60"
  })
}

// test/before_combinations was written in the same way, with the second layout. `3Lz<` and `3Lz+3T`
// are jumps with caps of their own there. Mia has skated 3Lz+3T, 3Lz, 3Lz and 3Lz<, each graded 1,
// 2 and 5, and Tess sent the last call with the idempotency key "fourth".
const before_combinations: [(Str, [u8])] = embed "../test/before_combinations/"
const written_at = Moment.from_seconds(1_799_244_681)
const mia = "/programs/0664674c1df2402da6386ac9667ab2f0"

fn older_official(id: Str, token: Str) -> Person { Person { id, client: signed_in(id, token) } }

fn older_rink() -> Rink {
  Rink {
    path: "/competitions/0664674c1db7a8f734ccd21ea2800350",
    caller: older_official("0664674c1d59e8a702f08c14488311d1", "560f599b5719f9b00f6f8441809cddf7"),
    judges: [
      older_official("0664674c1d7d10667dc720534217b3a1", "84796210941f916f0c1b7156441ad413"),
      older_official("0664674c1d90989a1aade5e3296508e8", "cde9b3cfa7f1ba8ac79fc1fd38ce2762"),
      older_official("0664674c1da42017cf5e2195c29672f3", "f695edac12f8e2d03e98c4c745b724c1"),
    ],
  }
}

test "data from before combinations keeps its scores, and its officials are still renewed"
    with scenarios {
  with_data(before_combinations, () => {
    sheet = organizer().get(mia)
    for at, (mean, points) in [
      ("1.18", "11.28"),
      ("1.18", "7.08"),
      ("1.18", "7.08"),
      ("0.94", "5.64"),
    ] {
      expect sheet.json_at("elements.{at}.mean") == mean
      expect sheet.json_at("elements.{at}.points") == points
    }

    expect sheet.json_at("total") == "31.08"
    listed = organizer().get("/officials")
    for row in 0..4 { expect listed.json_at("items.{row}.is_renewed") == "true" }

    // The two plain Lutzes use up its cap, and the codes with caps of their own don't count.
    rink = older_rink()
    rink.grade(rink.confirm(mia, "3Lz+2T"), [1, 2, 5])
    kill()
    start([])
    grown = organizer().get(mia)
    expect grown.json_at("elements.4.points") == "1.56" and grown.json_at("total") == "32.64"
    expect grown.int_at("elements.0.jumps.size") == 1
    expect refusal(rink.set_values("3Lz+3T", values_json(:jump, 9, 1))) == "400 bad_code"
    expect refusal(rink.set_values("3Lz+3T", values_json(:other, 9, 1))) == "409 in_use"
  })
}

test "grades in older data count toward the judges' figures" with scenarios {
  with_data(before_combinations, () => {
    expect older_rink().figures(organizer()) == "4 1.00, 4 2.00, 4 5.00"
  })
}

test "a retry of a write that the older server accepted gets its first reply" with scenarios {
  with_data(before_combinations, now: written_at + 1h, () => {
    tess = older_rink().caller.with_key("fourth").client
    reply = tess.post("{mia}/elements", code_json("3Lz<"))
    expect reply.status() == 201 and reply.text_at("id") == "0664674c1e50009762dadbdd1129b122"
    expect reply.json_at("points") == "null" and total(mia) == "31.08"
  })
}

// test/before_graded_as has the third layout. `3Lz+3T` (10.10) and `3Lz<` (4.70) are jumps with no
// cap there. Mia has skated 3Lz, 3Lz, 3Lz+3T and 3Lz<, each graded 0. Noor's first element was
// graded 5, 5 and 5 as a 3Lz, was renamed 2T, and is under review again. Her 3T waits for Cy.
const before_graded_as: [(Str, [u8])] = embed "../test/before_graded_as/"
const cup_mia = "/programs/066473a7aad7c053267f580dd1889c54"
const cup_noor = "/programs/066473a7ab878869b17cfc4d7b516994"

fn older_cup() -> Rink {
  Rink {
    path: "/competitions/066473a7aaa4f898859b57858c122955",
    caller: older_official("066473a7aa241024b1a09e8f1e88284c", "75529b681b619ab3d79e118c153e04f5"),
    judges: [
      older_official("066473a7aa4b20ed1df5251af5d88733", "fa623121c5f8ee06a9490f1696b6cbf0"),
      older_official("066473a7aa6678cdaaa432f05187a993", "0acac634dc980371eb9ce7e63940ca2b"),
      older_official("066473a7aa85b80cdf0a360e547b6990", "4fb792f296621b26aba35cdeec8ba260"),
    ],
  }
}

test "an older jump whose code has a plus or a mark scores as before, and can still be called"
    with scenarios {
  with_data(before_graded_as, () => {
    rink = older_cup()
    expect total(cup_mia) == "26.60"
    expect rink.set_values("3Lz+3T", values_json(:jump, 10.1, 1.01)).status() == 200
    expect rink.set_values("3Lz<", values_json(:jump, 4.7, 0.47)).status() == 200
    expect refusal(rink.set_values("3Lz+3T", values_json(:jump, 10, 1.01))) == "400 bad_code"
    expect refusal(rink.set_values("3Lz<", values_json(:jump, 4, 0.47))) == "400 bad_code"

    rink.rename(element_at(cup_mia, 3), "2T")
    expect total(cup_mia) == "23.20"

    rink.grade(rink.confirm(cup_mia, "3Lz+3T"), [0, 0, 0])
    expect organizer().get(cup_mia).int_at("elements.4.jumps.size") == 1
    expect total(cup_mia) == "33.30"

    expect rink.close_review(element_at(cup_noor, 0), "2T").status() == 200
    expect rink.judges[2].grade(element_at(cup_noor, 1), 0).status() == 200
    expect total(cup_noor) == "6.15"
  })
}

test "an element that's unsealed in older data is graded as the code that it has now"
    with scenarios {
  with_data(before_graded_as, () => {
    rink = older_cup()
    expect column(cup_mia, "graded_as") == `"3Lz" "3Lz" "3Lz+3T" "3Lz<"`
    expect column(cup_noor, "graded_as") == `"2T" null`

    rink.rename(element_at(cup_mia, 3), "2T")
    expect rink.close_review(element_at(cup_noor, 0), "3Lz").status() == 200
    expect rink.judges[2].grade(element_at(cup_noor, 1), 0).status() == 200
    kill()
    start([])
    expect column(cup_mia, "graded_as") == `"3Lz" "3Lz" "3Lz+3T" "3Lz<"`
    expect column(cup_noor, "graded_as") == `"2T" "3T"`
  })
}

test "an older marked jump can be made a variant once its elements are renamed" with scenarios {
  with_data(before_graded_as, () => {
    (rink, short) = (older_cup(), element_at(cup_mia, 3))
    variant = values_json(:jump, 4.7, 0.47, counts_as: "3Lz")
    expect refusal(rink.set_values("3Lz<", variant)) == "409 in_use"

    rink.rename(short, "2T")
    expect rink.set_values("3Lz<", variant).status() == 200
    rink.rename(short, "3Lz<")
    expect total(cup_mia) == "21.90"
  })
}

fn element_at(path: Str, at: Int) -> Text {
  "{path}/elements/{organizer().get(path).text_at("elements.{at}.id")}"
}
