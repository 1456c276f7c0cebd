// Scenes for a competition's values, and for which codes a jump may be given.
import server/scenarios { stored_rows }
import ./rink { lutz_codes, open_rink, organizer, refusal, total, values_json, with_server }
import ./scoring { Kind }

with scenarios

test "the organizer supplies values, which the officials can read" {
  with_server(() => {
    rink = open_rink()
    lutz = values_json(:jump, 11.5, 0.59, cap: 1)
    expect rink.set_values("4Lz", lutz).text_at("code") == "4Lz"
    expect rink.caller.client.put("{rink.path}/element-types/3A", lutz).status() == 403
    expect organizer().put("/competitions/none/element-types/3A", lutz).status() == 404

    listed = rink.judges[0].client.get("{rink.path}/element-types")
    expect listed.int_at("items.size") == 4
    expect listed.json_at("items.2.base_value") == "11.50"
    expect listed.json_at("items.2.grade_points.0") == "-2.95"
  })
}

test "values can be corrected only while no element uses them" {
  with_server(() => {
    rink = open_rink()
    corrected = values_json(:jump, 8.5, 0.8, cap: 1)
    expect rink.set_values("3A", corrected).status() == 200

    program = rink.add_program()
    for _ in 0..2 { _ = rink.confirm(program, "3A") }
    expect refusal(rink.set_values("3A", values_json(:jump, 9, 0.8))) == "409 in_use"
    expect rink.set_values("3A", corrected).status() == 200
    expect open_rink("Gala").set_values("3A", corrected).status() == 200
  })
}

test "values that can't be scored are refused" {
  with_server(() => {
    rink = open_rink()
    good = values_json(:jump, 4, 1, cap: 2)
    expect rink.set_values("3T", good).status() == 200
    for (part, mistake) in [
      (`"base_value":4.00`, `"base_value":-4.00`),
      (`"base_value":4.00`, `"base_value":4.005`),
      ("[-5.00,", "["),
      ("[-5.00,", "[5.00,"),
      (`"cap":2`, `"cap":0`),
      ("jump", "spin"),
    ] {
      expect rink.set_values("3T", good.replace(part, mistake)).status() == 400
    }
  })
}

test "a base value is from 0 to 1,000, and a grade's points are within 1,000 of zero" {
  with_server(() => {
    rink = open_rink(codes: lutz_codes)
    widest = values_json(:spin, 1_000, 200)
    expect rink.set_values("CSp", values_json(:spin, 0, 200)).status() == 200
    expect rink.set_values("CSp", widest).status() == 200

    expect rink.set_values("CSp", values_json(:spin, 1_000.01, 200)).status() == 400
    expect rink.set_values("CSp", widest.replace("[-1000.00,", "[-1000.01,")).status() == 400
    expect rink.set_values("CSp", widest.replace(",1000.00]", ",1000.01]")).status() == 400
  })
}

test "values with a misspelled field are refused" {
  with_server(() => {
    rink = open_rink(codes: lutz_codes)
    misspelled = values_json(:jump, 4.2, 0.42, cap: 2).replace(`"cap"`, `"caps"`)
    expect refusal(rink.set_values("3T", misspelled)) == "400 unknown_name"
  })
}

test "a code may have any printable character but a slash, unless it's a jump's" {
  with_server(() => {
    rink = open_rink()
    kind = each(Kind.all)
    values = values_json(kind, 4, 1)
    for byte in 33..=126 {
      code = "3{Char(u8(byte))}T"
      reply = rink.set_values(code.percent_encode(), values)
      if code == "3/T" {
        expect reply.status() == 400
      } else if kind is :jump and code is "3+T" | "3<T" | "3!T" {
        expect refusal(reply) == "400 bad_code"
      } else {
        expect reply.text_at("code") == code
      }
    }
  })
}

test "a combination can't be entered as a jump, so its jumps count toward their caps" {
  with_server(() => {
    rink = open_rink(codes: lutz_codes)
    whole = values_json(:jump, 10.1, 1.01)
    variant = values_json(:jump, 10.1, 1.01, counts_as: "3Lz")
    before = (organizer().get("{rink.path}/element-types").body, stored_rows())
    replies = [
      rink.set_values("3Lz+3T", variant),
      rink.set_values("3Lz+3T", values_json(:jump, 10.1, 1.01, counts_as: "4F")),
      rink.set_values("3Lz+3T", whole),
      rink.set_values("3F+3Lo", whole),
      rink.set_values("3Lz+REP", whole),
      rink.set_values("3Lz+3T+REP", variant),
    ]

    after = (organizer().get("{rink.path}/element-types").body, stored_rows())
    (mia, _) = rink.skate(["3Lz", "3Lz", "3Lz+3T"], [0, 0, 0])
    expect total(mia) == "16.00" and after == before
    for reply in replies {
      expect refusal(reply) == "400 bad_code"
      expect reply.text_at("message").contains("Enter each jump by itself")
    }
  })
}

test "a variant may end in +REP or +COMBO, and what isn't a jump may have any code" {
  with_server(() => {
    rink = open_rink(codes: lutz_codes)
    for (code, body) in [
      ("3Lz+REP", values_json(:jump, 4.1, 0.41, counts_as: "3Lz")),
      ("3Lz<+COMBO", values_json(:jump, 4.7, 0.47, counts_as: "3Lz")),
      ("StaLi4+RoLi4", values_json(:other, 10.9, 1.09)),
    ] {
      expect rink.set_values(code, body).status() == 200
    }

    (mia, _) = rink.skate(["3Lz", "3Lz+REP", "3Lz<+COMBO", "StaLi4+RoLi4"], [0, 0, 0])
    expect total(mia) == "20.90"
    expect organizer().get(mia).json_at("elements.2.is_over_cap") == "true"
    expect refusal(rink.set_values("StaLi4+RoLi4", values_json(:jump, 10.9, 1.09)))
      == "400 bad_code"
  })
}

test "a jump that's marked < or ! needs counts_as, so it counts toward a cap" {
  with_server(() => {
    rink = open_rink(codes: lutz_codes)
    short = values_json(:jump, 4.7, 0.47)
    before = stored_rows()
    for code in ["3Lz<", "3Lz<<", "3F!"] {
      for body in [short, values_json(:jump, 4.7, 0.47, cap: 2)] {
        reply = rink.set_values(code, body)
        expect reply.status() == 400 and reply.text_at("error") == "bad_code"
        expect reply.text_at("message").contains("counts_as")
      }
    }

    expect stored_rows() == before
    expect rink.set_values("CSp<", values_json(:spin, 2, 0.2)).status() == 200
    misnamed = values_json(:jump, 4.7, 0.47, counts_as: "4F")
    expect refusal(rink.set_values("3Lz<", misnamed)) == "400 bad_variant"
    variant = values_json(:jump, 4.7, 0.47, counts_as: "3Lz")
    expect rink.set_values("3Lz<", variant).status() == 200
    (mia, _) = rink.skate(["3Lz", "3Lz", "3Lz<"], [0, 0, 0])
    expect total(mia) == "11.80"
    expect refusal(rink.set_values("3Lz<", short)) == "400 bad_code"
  })
}

test "another mark can be entered without counts_as, and mended by renaming its elements" {
  with_server(() => {
    rink = open_rink(codes: lutz_codes)
    slip = values_json(:jump, 5.9, 0.59)
    mended = values_json(:jump, 5.9, 0.59, counts_as: "3Lz")
    expect rink.set_values("3Lzq", slip).status() == 200
    (mia, elements) = rink.skate(["3Lz", "3Lz", "3Lzq"], [0, 0, 0])
    expect total(mia) == "17.70"
    expect refusal(rink.set_values("3Lzq", mended)) == "409 in_use"

    rink.rename(elements[2], "2T")
    expect total(mia) == "13.10" and organizer().get(mia).text_at("elements.2.graded_as") == "3Lzq"
    expect rink.set_values("3Lzq", mended).status() == 200
    rink.rename(elements[2], "3Lzq")
    expect total(mia) == "11.80"
  })
}
