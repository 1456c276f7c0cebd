// Helpers for the scenes, which run the real server on a simulated network, disk and clock.
import json
import server/scenarios { TestClient, as_user }
import ./main

const organizer_token = "the-organizer-token-for-tests"

pub fn with_server(scene: fn()) {
  scenarios.run(main.main, settings: ["ORGANIZER_TOKEN={organizer_token}"], scene)
}

pub fn signed_in(name: Str, token: Str) -> TestClient {
  as_user(name).with_header("authorization", "Bearer {token}")
}

pub fn organizer() -> TestClient { signed_in("organizer", organizer_token) }

pub data Person { id: Text, client: TestClient }

pub fn add_official(name: Str) -> Person {
  reply = organizer().post("/officials", json.object().put("name", name).finish())
  Person { id: reply.text_at("id"), client: signed_in(name, reply.text_at("token")) }
}
