// test/older_data is a store that was written with the first layout in saved/, which didn't say who
// had renewed. Its one program is finished, and has a 3A that Ann graded 1 and Bo 2. Only Bo had
// swapped his token. The zeros that padded the journal's end are cut off.
import server/scenarios { kill, start }
import ./rink { organizer, Person, refusal, signed_in, total, with_files }

const store_files: [(Str, [u8])] = embed "../test/older_data/"
const program = "/programs/066464fc8eff2877ac0a10ee813d7d4c"
const jump_id = "066464fc8f0310cc823d86240d257adb"
const ann_token = "0b3d07d0f620a853db199ec2152c342c"
const bo_token = "d2460a7bb257a9d231014befc1e729ab"
const cy_token = "ceefb4738b0341901734bc6436e98c6f"
const cy_id = "066464fc8eef88897f3bf76825816dd7"

test "older data opens with its calls and grades, and all of its tokens are first tokens"
    with scenarios {
  paths = store_files.map(((name, _)) => "data/{name}")
  with_files(List.filled_by(paths.size, at => (paths[at][..], store_files[at].1)), () => {
    listed = organizer().get("/officials")
    expect listed.int_at("items.size") == 4
    for row in 0..4 { expect listed.json_at("items.{row}.is_renewed") == "false" }

    for (token, grade) in [(ann_token, 1), (bo_token, 2)] {
      sheet = signed_in("judge", token).get(program)
      expect sheet.int_at("elements.0.own_grade") == grade
      expect sheet.json_at("held_by") == `["missing_grades"]` and sheet.json_at("struck") == "[]"
    }

    jump = "{program}/elements/{jump_id}"
    cy = Person { id: cy_id, client: signed_in("Cy", cy_token) }
    expect refusal(cy.grade(jump, 5)) == "403 token_not_renewed"
    expect cy.renew().grade(jump, 5).status() == 200
    kill()
    start([])
    expect total(program) == "9.60"
  })
}
