// Scenes for the routes that list rows.
import server/scenarios { Reply }
import ./rink { add_official, lutz_codes, open_rink, organizer, with_server }

with scenarios

test "the list of officials comes in pages" {
  with_server(() => {
    for name in ["ann", "bo", "cy"] { _ = add_official(name) }
    first = organizer().get("/officials?limit=2")
    expect first.int_at("items.size") == 2
    second = organizer().get("/officials?limit=2&from={first.text_at("next")}")
    expect second.text_at("items.0.name") == "cy" and second.json_at("next") == "null"
  })
}

// One field of each item on a page, as in "Mia Noor".
fn items(page: Reply, field: Str) -> Text {
  List.filled_by(page.int_at("items.size"), at => page.text_at("items.{at}.{field}")).join(" ")
}

test "programs and values come in pages of 1 to 200" {
  with_server(() => {
    rink = open_rink(codes: lutz_codes)
    ann = rink.judges[0].client
    for skater in ["Mia", "Noor", "Ada"] { _ = rink.add_program(skater) }

    for (path, field, first_two, last) in [
      ("{rink.path}/programs", "skater", "Mia Noor", "Ada"),
      ("{rink.path}/element-types", "code", "2T 3Lz", "3T"),
    ] {
      first = ann.get("{path}?limit=2")
      expect items(first, field) == first_two
      second = ann.get("{path}?limit=2&from={first.text_at("next")}")
      expect items(second, field) == last and second.json_at("next") == "null"

      for (limit, status) in [(200, 200), (0, 400), (201, 400)] {
        expect ann.get("{path}?limit={limit}").status() == status
      }
    }
  })
}
