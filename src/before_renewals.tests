// Scenes on test/before_renewals, an older store with the first layout in saved/, which didn't say
// who had renewed. Mia's program is finished, and has a 3A that Ann graded 1 and Bo 2. Only Bo had
// swapped his token. The zeros that padded the journal's end are cut off.
import server/scenarios { kill, start }
import ./rink { organizer, refusal, signed_in, stored_official, total, with_data }

with scenarios

const store_files: [(Str, [u8])] = embed "../test/before_renewals/"
const mia = "/programs/066464fc8eff2877ac0a10ee813d7d4c"
const jump_id = "066464fc8f0310cc823d86240d257adb"
const ann_token = "0b3d07d0f620a853db199ec2152c342c"
const bo_token = "d2460a7bb257a9d231014befc1e729ab"
const cy_token = "ceefb4738b0341901734bc6436e98c6f"
const cy_id = "066464fc8eef88897f3bf76825816dd7"

test "data from before renewals keeps its calls and grades, and its tokens are all first tokens" {
  with_data(store_files, () => {
    listed = organizer().get("/officials")
    expect listed.int_at("items.size") == 4
    for row in 0..4 { expect listed.json_at("items.{row}.is_renewed") == "false" }

    for (token, grade) in [(ann_token, 1), (bo_token, 2)] {
      sheet = signed_in("judge", token).get(mia)
      expect sheet.int_at("elements.0.own_grade") == grade
      expect sheet.json_at("held_by") == `["missing_grades"]` and sheet.json_at("struck") == "[]"
    }

    jump = "{mia}/elements/{jump_id}"
    cy = stored_official(cy_id, cy_token)
    expect refusal(cy.grade(jump, 5)) == "403 token_not_renewed"
    expect cy.renew().grade(jump, 5).status() == 200
    kill()
    start([])
    expect total(mia) == "9.60"
  })
}
