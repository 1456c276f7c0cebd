import server/scenarios { anonymous, kill, start }
import ./rink { add_official, organizer, signed_in, with_server }

test "only the organizer adds officials, whose tokens outlast a crash" with scenarios {
  with_server(() => {
    ann = add_official("ann")
    kill()
    start([])
    expect ann.client.post("/officials", `{"name":"bo"}`).status() == 403
    expect anonymous().post("/officials", `{"name":"bo"}`).status() == 401
    stranger = signed_in("eve", "a-token-that-was-never-issued")
    expect stranger.post("/officials", `{"name":"bo"}`).status() == 401
    expect organizer().post("/officials", `{"name":" "}`).status() == 400
  })
}
