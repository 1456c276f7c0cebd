// A scoring service for figure skating. NOTES.md lists the rules that must always hold.

import cores
import keys
import settings
import system
import server/config
import server/http
import server/private_rows
import server/saved_state
import ./access
import ./competitions
import ./element_types
import ./officials
import ./programs
import ./replacements
import ./secrecy
import ./state { database, organizer_role }

// A sealed grade is read or given with its author's Reader, and no code can get a Reader for anyone
// but the user who signed in.
claim never uses private_rows.read_as except [access.enter]

fn add_routes(edit router: http.Router<Text>) {
  officials.add_routes(edit router)
  competitions.add_routes(edit router)
  replacements.add_routes(edit router)
  element_types.add_routes(edit router)
  programs.add_routes(edit router)
  router.health("/healthz", () => true)
}

fn read_organizer_token() -> keys.Key {
  token = Keys.get("ORGANIZER_TOKEN") else fail settings.invalid("ORGANIZER_TOKEN", "is required")
  if not keys.has_min_size(token, 16) {
    fail settings.invalid("ORGANIZER_TOKEN", "must have at least 16 bytes")
  }

  token
}

fn main() {
  system.private_file_modes()  // The files hold sealed grades, so other users mustn't read them.
  host = settings.host("HOST") else "127.0.0.1"
  port = settings.port("PORT") else 8080
  organizer_token = read_organizer_token()
  http_config = http.Config { max_body: 65_536, staff_role: organizer_role }

  // Check the settings first, since opening the data may upgrade it, and that can't be undone.
  http_config.validate(host)
  with saved_state.Store = database.open() {
    cores.each(config.core_count(port), _ => {
      http.serve(
        host,
        port,
        http_config,
        request => officials.sign_in(request, organizer_token),
        http.coded_errors,
        add_routes,
        store: database.upkeep(),
      )
    })
  }
}
