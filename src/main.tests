import server/scenarios { anonymous, kill, start }
import ./rink { add_official, organizer, signed_in, with_server }

test "only the organizer adds officials, whose tokens outlast a crash" with scenarios {
  with_server(() => {
    ann = add_official("ann")
    kill()
    start([])
    expect ann.client.post("/officials", `{"name":"bo"}`).status() == 403
    expect anonymous().post("/officials", `{"name":"bo"}`).status() == 401
    stranger = signed_in("eve", "a-token-that-was-never-issued")
    expect stranger.post("/officials", `{"name":"bo"}`).status() == 401
    expect organizer().post("/officials", `{"name":" "}`).status() == 400
  })
}

test "a renewed or revoked token stops working" with scenarios {
  with_server(() => {
    ann = add_official("ann")
    renewed = signed_in("ann", ann.client.post("/me/token", "").text_at("token"))
    expect ann.client.post("/me/token", "").status() == 401
    expect renewed.delete("/officials/{ann.id}/token").status() == 403
    expect organizer().post("/me/token", "").status() == 403

    expect organizer().delete("/officials/{ann.id}/token").status() == 204
    expect renewed.post("/me/token", "").status() == 401
    expect organizer().get("/officials").json_at("items.0.is_revoked") == "true"
    expect organizer().delete("/officials/nobody/token").status() == 404
  })
}

test "a list comes in pages" with scenarios {
  with_server(() => {
    for name in ["ann", "bo", "cy"] { _ = add_official(name) }
    first = organizer().get("/officials?limit=2")
    expect first.int_at("items.size") == 2
    second = organizer().get("/officials?limit=2&from={first.text_at("next")}")
    expect second.text_at("items.0.name") == "cy" and second.json_at("next") == "null"
  })
}
