// Scenes on test/before_graded_as, an older store with the third layout in saved/. `3Lz+3T` (10.10)
// and `3Lz<` (4.70) are jumps with no cap there. Mia has skated 3Lz, 3Lz, 3Lz+3T and 3Lz<, each
// graded 0. Noor's first element was graded 5, 5 and 5 as a 3Lz, was renamed 2T, and is under
// review again. Her 3T waits for Cy.
import server/scenarios { kill, start }
import ./rink { column, organizer, refusal, Rink, stored_official, total, values_json, with_data }

with scenarios

const store_files: [(Str, [u8])] = embed "../test/before_graded_as/"
const mia = "/programs/066473a7aad7c053267f580dd1889c54"
const noor = "/programs/066473a7ab878869b17cfc4d7b516994"

fn stored_rink() -> Rink {
  Rink {
    path: "/competitions/066473a7aaa4f898859b57858c122955",
    caller: stored_official("066473a7aa241024b1a09e8f1e88284c", "75529b681b619ab3d79e118c153e04f5"),
    judges: [
      stored_official("066473a7aa4b20ed1df5251af5d88733", "fa623121c5f8ee06a9490f1696b6cbf0"),
      stored_official("066473a7aa6678cdaaa432f05187a993", "0acac634dc980371eb9ce7e63940ca2b"),
      stored_official("066473a7aa85b80cdf0a360e547b6990", "4fb792f296621b26aba35cdeec8ba260"),
    ],
  }
}

test "an older jump whose code has a plus or a mark keeps its score, and can still be called" {
  with_data(store_files, () => {
    rink = stored_rink()
    expect total(mia) == "26.60"
    expect rink.set_values("3Lz+3T", values_json(:jump, 10.1, 1.01)).status() == 200
    expect rink.set_values("3Lz<", values_json(:jump, 4.7, 0.47)).status() == 200
    expect refusal(rink.set_values("3Lz+3T", values_json(:jump, 10, 1.01))) == "400 bad_code"
    expect refusal(rink.set_values("3Lz<", values_json(:jump, 4, 0.47))) == "400 bad_code"

    rink.rename(element_at(mia, 3), "2T")
    expect total(mia) == "23.20"

    rink.grade(rink.confirm(mia, "3Lz+3T"), [0, 0, 0])
    expect organizer().get(mia).int_at("elements.4.jumps.size") == 1
    expect total(mia) == "33.30"

    expect rink.close_review(element_at(noor, 0), "2T").status() == 200
    expect rink.judges[2].grade(element_at(noor, 1), 0).status() == 200
    expect total(noor) == "6.15"
  })
}

test "an element that's unsealed in older data is graded as the code that it has now" {
  with_data(store_files, () => {
    rink = stored_rink()
    expect column(mia, "graded_as") == `"3Lz" "3Lz" "3Lz+3T" "3Lz<"`
    expect column(noor, "graded_as") == `"2T" null`

    rink.rename(element_at(mia, 3), "2T")
    expect rink.close_review(element_at(noor, 0), "3Lz").status() == 200
    expect rink.judges[2].grade(element_at(noor, 1), 0).status() == 200
    kill()
    start([])
    expect column(mia, "graded_as") == `"3Lz" "3Lz" "3Lz+3T" "3Lz<"`
    expect column(noor, "graded_as") == `"2T" "3T"`
  })
}

test "an older marked jump can be made a variant once its elements are renamed" {
  with_data(store_files, () => {
    (rink, short) = (stored_rink(), element_at(mia, 3))
    variant = values_json(:jump, 4.7, 0.47, counts_as: "3Lz")
    expect refusal(rink.set_values("3Lz<", variant)) == "409 in_use"

    rink.rename(short, "2T")
    expect rink.set_values("3Lz<", variant).status() == 200
    rink.rename(short, "3Lz<")
    expect total(mia) == "21.90"
  })
}

fn element_at(path: Str, at: Int) -> Text {
  "{path}/elements/{organizer().get(path).text_at("elements.{at}.id")}"
}
