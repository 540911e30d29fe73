// The server's routes.
import server/backend
import server/http
import ./account
import ./account_mail
import ./calendar
import ./entries
import ./founders
import ./log_sheet
import ./logbook
import ./people
import ./reading
import ./renamings
import ./reset
import ./rigs
import ./state { database }
import ./striking
import ./suspensions

pub fn config() -> http.Config {
  http.Config {
    logged_params: ["id"],  // The log shows each mutation's id, so it mustn't be a secret.
  }
}

// A lab head's correction sends back its preview, which has a row for each entry that it reaches.
// This is enough for some 100,000 of them, or 25,000 if every name is as long as it can be.
const max_preview_bytes = 32 << 20

// A file's add_routes serves its queries and mutations.
pub fn add(edit router: backend.Router) {
  account.add_routes(edit router)
  rigs.add_routes(edit router)
  calendar.add_routes(edit router)
  entries.add_routes(edit router)
  logbook.add_routes(edit router)
  people.add_routes(edit router)
  reading.add_routes(edit router)
  renamings.add_routes(edit router)
  reset.add_routes(edit router)
  log_sheet.add_route(edit router)
  router.with(http.Options { max_body: max_preview_bytes }, group => {
    founders.add_routes(edit group)
    striking.add_routes(edit group)
    suspensions.add_routes(edit group)
  })

  backend.add_sign_out(edit router, database)
  router.background(() => account_mail.send_links(database))
}

// Says who sent each request.
pub fn identify(request: backend.Credentials) -> backend.Identity {
  backend.identify(request, database.members())
}
