// Scenes for adding a competition with its panel, and for who can see it.
import server/scenarios
import ./rink { add_official, open_rink, organizer, post_competition, refusal, with_server }

with scenarios

test "a panel has at least three different judges, and not the caller" {
  with_server(() => {
    ids = ["ann", "bo", "cy", "di"].map(name => add_official(name).id)
    [caller, a, b, c] = ids else panic("there are four")
    expect post_competition("Cup", caller, [a, b]).status() == 400
    expect post_competition("Cup", caller, [a, b, a]).status() == 400
    expect post_competition("Cup", caller, [a, b, caller]).status() == 400
    expect refusal(post_competition("Cup", caller, [a, b, "nobody"])) == "400 unknown_official"
    expect refusal(post_competition("Cup", "nobody", [a, b, c])) == "400 unknown_official"
    expect post_competition("Cup", caller, [a, b, c]).text_at("judges.2.name") == "di"

    expect organizer().delete("/officials/{c}/token").status() == 204
    expect refusal(post_competition("Cup", caller, [a, b, c])) == "409 revoked_official"
  })
}

test "a panel has at most 15 judges" {
  with_server(() => {
    caller = add_official("caller").id
    judges = List.filled_by(16, i => add_official("judge {i}").id)
    expect post_competition("Cup", caller, judges).status() == 400
    expect post_competition("Cup", caller, judges[..15]).status() == 201
  })
}

test "officials see only the competitions that they're assigned to" {
  with_server(() => {
    (cup, gala) = (open_rink("Cup"), open_rink("Gala"))
    for person in [cup.caller, cup.judges[2]] {
      expect person.client.get(cup.path).text_at("name") == "Cup"
      expect person.client.get(gala.path).status() == 404
      expect person.client.get("/competitions").int_at("items.size") == 1
    }

    expect organizer().get("/competitions").int_at("items.size") == 2
  })
}
