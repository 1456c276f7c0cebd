// Scenes on test/before_combinations, an older store with the second layout in saved/. `3Lz<` and
// `3Lz+3T` are jumps with caps of their own there. Mia has skated 3Lz+3T, 3Lz, 3Lz and 3Lz<, each
// graded 1, 2 and 5, and Tess sent the last call with the idempotency key "fourth". The zeros that
// padded the journal's end are cut off.
import server/scenarios { kill, start }
import ./rink {
  code_json, organizer, refusal, Rink, stored_official, total, values_json, with_data,
}

with scenarios

const store_files: [(Str, [u8])] = embed "../test/before_combinations/"
const written_at = Moment.from_seconds(1_799_244_681)
const mia = "/programs/0664674c1df2402da6386ac9667ab2f0"

fn stored_rink() -> Rink {
  Rink {
    path: "/competitions/0664674c1db7a8f734ccd21ea2800350",
    caller: stored_official("0664674c1d59e8a702f08c14488311d1", "560f599b5719f9b00f6f8441809cddf7"),
    judges: [
      stored_official("0664674c1d7d10667dc720534217b3a1", "84796210941f916f0c1b7156441ad413"),
      stored_official("0664674c1d90989a1aade5e3296508e8", "cde9b3cfa7f1ba8ac79fc1fd38ce2762"),
      stored_official("0664674c1da42017cf5e2195c29672f3", "f695edac12f8e2d03e98c4c745b724c1"),
    ],
  }
}

test "data from before combinations keeps its scores, and its officials are still renewed" {
  with_data(store_files, () => {
    sheet = organizer().get(mia)
    for at, (mean, points) in [
      ("1.18", "11.28"),
      ("1.18", "7.08"),
      ("1.18", "7.08"),
      ("0.94", "5.64"),
    ] {
      expect sheet.json_at("elements.{at}.mean") == mean
      expect sheet.json_at("elements.{at}.points") == points
    }

    expect sheet.json_at("total") == "31.08"
    listed = organizer().get("/officials")
    for row in 0..4 { expect listed.json_at("items.{row}.is_renewed") == "true" }

    // The two plain Lutzes use up its cap, and the codes with caps of their own don't count.
    rink = stored_rink()
    rink.grade(rink.confirm(mia, "3Lz+2T"), [1, 2, 5])
    kill()
    start([])
    grown = organizer().get(mia)
    expect grown.json_at("elements.4.points") == "1.56" and grown.json_at("total") == "32.64"
    expect grown.int_at("elements.0.jumps.size") == 1
    expect refusal(rink.set_values("3Lz+3T", values_json(:jump, 9, 1))) == "400 bad_code"
    expect refusal(rink.set_values("3Lz+3T", values_json(:other, 9, 1))) == "409 in_use"
  })
}

test "grades from before combinations count toward the judges' figures" {
  with_data(store_files, () => {
    expect stored_rink().figures(organizer()) == "4 1.00, 4 2.00, 4 5.00"
  })
}

test "a retry of a write that was accepted before combinations gets its first reply" {
  with_data(store_files, now: written_at + 1h, () => {
    tess = stored_rink().caller.with_key("fourth").client
    reply = tess.post("{mia}/elements", code_json("3Lz<"))
    expect reply.status() == 201 and reply.text_at("id") == "0664674c1e50009762dadbdd1129b122"
    expect reply.json_at("points") == "null" and total(mia) == "31.08"
  })
}
