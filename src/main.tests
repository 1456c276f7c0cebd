import server/scenarios { anonymous, kill, start }
import ./rink {
  add_official, open_rink, organizer, post_competition, refusal, signed_in, with_server,
}

test "only the organizer adds officials, whose tokens outlast a crash" with scenarios {
  with_server(() => {
    ann = add_official("ann")
    kill()
    start([])
    expect ann.client.post("/officials", `{"name":"bo"}`).status() == 403
    expect anonymous().post("/officials", `{"name":"bo"}`).status() == 401
    stranger = signed_in("eve", "a-token-that-was-never-issued")
    expect stranger.post("/officials", `{"name":"bo"}`).status() == 401
    expect organizer().post("/officials", `{"name":" "}`).status() == 400
  })
}

test "a renewed or revoked token stops working" with scenarios {
  with_server(() => {
    ann = add_official("ann")
    renewed = signed_in("ann", ann.client.post("/me/token", "").text_at("token"))
    expect ann.client.post("/me/token", "").status() == 401
    expect renewed.delete("/officials/{ann.id}/token").status() == 403
    expect organizer().post("/me/token", "").status() == 403

    expect organizer().delete("/officials/{ann.id}/token").status() == 204
    expect renewed.post("/me/token", "").status() == 401
    expect organizer().get("/officials").json_at("items.0.is_revoked") == "true"
    expect organizer().delete("/officials/nobody/token").status() == 404
  })
}

test "a list comes in pages" with scenarios {
  with_server(() => {
    for name in ["ann", "bo", "cy"] { _ = add_official(name) }
    first = organizer().get("/officials?limit=2")
    expect first.int_at("items.size") == 2
    second = organizer().get("/officials?limit=2&from={first.text_at("next")}")
    expect second.text_at("items.0.name") == "cy" and second.json_at("next") == "null"
  })
}

test "a panel has at least three different judges, and not the caller" with scenarios {
  with_server(() => {
    ids = ["ann", "bo", "cy", "di"].map(name => add_official(name).id)
    [caller, a, b, c] = ids else panic("there are four")
    expect post_competition("Cup", caller, [a, b]).status() == 400
    expect post_competition("Cup", caller, [a, b, a]).status() == 400
    expect post_competition("Cup", caller, [a, b, caller]).status() == 400
    expect refusal(post_competition("Cup", caller, [a, b, "nobody"])) == "400 unknown_official"
    expect refusal(post_competition("Cup", "nobody", [a, b, c])) == "400 unknown_official"
    expect post_competition("Cup", caller, [a, b, c]).text_at("judges.2.name") == "di"

    expect organizer().delete("/officials/{c}/token").status() == 204
    expect refusal(post_competition("Cup", caller, [a, b, c])) == "409 revoked_official"
  })
}

test "officials see only the competitions that they're assigned to" with scenarios {
  with_server(() => {
    (cup, gala) = (open_rink("Cup"), open_rink("Gala"))
    for person in [cup.caller, cup.judges[2]] {
      expect person.client.get(cup.path).text_at("name") == "Cup"
      expect person.client.get(gala.path).status() == 404
      expect person.client.get("/competitions").int_at("items.size") == 1
    }

    expect organizer().get("/competitions").int_at("items.size") == 2
  })
}
