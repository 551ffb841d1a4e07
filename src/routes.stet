// The server's routes.
import server/backend
import server/http
import ./account
import ./account_mail
import ./board
import ./customer
import ./field_work
import ./handover
import ./home
import ./journal
import ./network
import ./no_cuts
import ./notices
import ./outbox
import ./people
import ./planning
import ./preview
import ./reminders
import ./reset
import ./sample
import ./sheet
import ./signing
import ./state { database }
import ./survey
import ./trays

// To keep one user from filling the server, add `calls_per_tenant` (`stet doc OVERLOAD`).
pub fn config() -> http.Config {
  http.Config {
    logged_params: ["id"],  // The log shows each mutation's id, so it mustn't be a secret.
  }
}

// A file's add_routes serves its queries and mutations.
pub fn add(edit router: backend.Router) {
  account.add_routes(edit router)
  board.add_routes(edit router)
  customer.add_routes(edit router)
  field_work.add_routes(edit router)
  handover.add_routes(edit router)
  home.add_routes(edit router)
  journal.add_routes(edit router)
  network.add_routes(edit router)
  no_cuts.add_routes(edit router)
  notices.add_routes(edit router)
  people.add_routes(edit router)
  planning.add_routes(edit router)
  preview.add_routes(edit router)
  reminders.add_routes(edit router)
  reset.add_routes(edit router)
  sample.add_routes(edit router)
  sheet.add_routes(edit router)
  signing.add_routes(edit router)
  survey.add_routes(edit router)
  trays.add_routes(edit router)
  backend.add_sign_out(edit router, database)
  router.background(() => account_mail.send_codes(database))
  router.background(() => account_mail.send_links(database))
  router.background(() => outbox.send_all())
  router.background(() => reminders.ring_alarms())
}

// Says who sent each request.
pub fn identify(request: backend.Credentials) -> backend.Identity {
  backend.identify(request, database.members())
}
