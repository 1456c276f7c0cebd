// Scenes for which codes a jump may be given.
import server/scenarios { stored_rows }
import ./rink { counting_as, lutz_rink, organizer, refusal, total, values_json, with_server }

with scenarios

test "a combination can't be entered as a jump, so its jumps count toward their caps" {
  with_server(() => {
    rink = lutz_rink()
    whole = values_json(:jump, 10.1, 1.01)
    before = (organizer().get("{rink.path}/element-types").body, stored_rows())
    replies = [
      rink.set_values("3Lz+3T", counting_as("3Lz", whole)),
      rink.set_values("3Lz+3T", counting_as("4F", whole)),
      rink.set_values("3Lz+3T", whole),
      rink.set_values("3F+3Lo", whole),
      rink.set_values("3Lz+REP", whole),
      rink.set_values("3Lz+3T+REP", counting_as("3Lz", whole)),
    ]

    after = (organizer().get("{rink.path}/element-types").body, stored_rows())
    (mia, _) = rink.skate(["3Lz", "3Lz", "3Lz+3T"], [0, 0, 0])
    expect total(mia) == "16.00" and after == before
    for reply in replies {
      expect refusal(reply) == "400 bad_code"
      expect reply.text_at("message").contains("Enter each jump by itself")
    }
  })
}

test "a variant may end in +REP or +COMBO, and what isn't a jump may have any code" {
  with_server(() => {
    rink = lutz_rink()
    for (code, body) in [
      ("3Lz+REP", counting_as("3Lz", values_json(:jump, 4.1, 0.41))),
      ("3Lz<+COMBO", counting_as("3Lz", values_json(:jump, 4.7, 0.47))),
      ("StaLi4+RoLi4", values_json(:other, 10.9, 1.09)),
    ] {
      expect rink.set_values(code, body).status() == 200
    }

    (mia, _) = rink.skate(["3Lz", "3Lz+REP", "3Lz<+COMBO", "StaLi4+RoLi4"], [0, 0, 0])
    expect total(mia) == "20.90"
    expect organizer().get(mia).json_at("elements.2.is_over_cap") == "true"
    expect refusal(rink.set_values("StaLi4+RoLi4", values_json(:jump, 10.9, 1.09)))
      == "400 bad_code"
  })
}

test "a jump that's marked < or ! needs counts_as, so it counts toward a cap" {
  with_server(() => {
    rink = lutz_rink()
    short = values_json(:jump, 4.7, 0.47)
    before = stored_rows()
    for code in ["3Lz<", "3Lz<<", "3F!"] {
      for body in [short, values_json(:jump, 4.7, 0.47, cap: 2)] {
        reply = rink.set_values(code, body)
        expect reply.status() == 400 and reply.text_at("error") == "bad_code"
        expect reply.text_at("message").contains("counts_as")
      }
    }

    expect stored_rows() == before
    expect rink.set_values("CSp<", values_json(:spin, 2, 0.2)).status() == 200
    expect refusal(rink.set_values("3Lz<", counting_as("4F", short))) == "400 bad_variant"
    expect rink.set_values("3Lz<", counting_as("3Lz", short)).status() == 200
    (mia, _) = rink.skate(["3Lz", "3Lz", "3Lz<"], [0, 0, 0])
    expect total(mia) == "11.80"
    expect refusal(rink.set_values("3Lz<", short)) == "400 bad_code"
  })
}

test "another mark can be entered without counts_as, and mended by renaming its elements" {
  with_server(() => {
    rink = lutz_rink()
    slip = values_json(:jump, 5.9, 0.59)
    expect rink.set_values("3Lzq", slip).status() == 200
    (mia, elements) = rink.skate(["3Lz", "3Lz", "3Lzq"], [0, 0, 0])
    expect total(mia) == "17.70"
    expect refusal(rink.set_values("3Lzq", counting_as("3Lz", slip))) == "409 in_use"

    rink.rename(elements[2], "2T")
    expect total(mia) == "13.10" and organizer().get(mia).text_at("elements.2.graded_as") == "3Lzq"
    expect rink.set_values("3Lzq", counting_as("3Lz", slip)).status() == 200
    rink.rename(elements[2], "3Lzq")
    expect total(mia) == "11.80"
  })
}
