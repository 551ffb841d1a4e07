// Starts the server, which embeds the built page. Its settings are HOST, PORT, HOSTS, DATA,
// STET_BEHIND_PROXY, ADMIN_EMAIL, ADMIN_PASSWORD and those in mail_settings.stet.

import cores
import settings
import system
import server/backend
import server/built_page
import server/compression
import server/config
import server/earlier_pages
import server/http
import server/saved_state
import ./no_cuts
import ./notices
import ./outbox
import ./people
import ./privacy
import ./reminders
import ./routes
import ./sample_jobs
import ./signing
import ./state { database }

// Only these give an answer, a no-cut time or a signature, and each claims that it's for what was
// shown.
claim never uses state.State.answer_permit except [notices.answer, state.State.add_no_cut]
claim never uses state.State.add_no_cut except [no_cuts.add]
claim never uses state.State.sign_permit except [signing.sign]

claim never uses state.State.save_and_tell except [
  state.State.put_permit,
  state.State.answer_permit,
  state.State.sign_permit,
]

claim never uses state.State.put_sample_permit except [sample_jobs.add]

// Mail about a permit only leaves by these, and each claims whom it's sent to and what it says.
claim never uses outbox.post except [state.State.mail_company, state.mail_crew]

claim never uses state.State.mail_company except [state.State.tell_customers, state.State.remind]

// Any other code gets a permit from access.stet.
claim never uses state.State.clear_alarm except [reminders.ring_alarm]

fn main() {
  system.private_file_modes()  // so that this machine's other users can't read what it saves
  host = settings.host("HOST") else "127.0.0.1"
  port = settings.port("PORT") else 8080
  routes.config().validate(host)  // so that a bad setting stops it before it upgrades the data
  var page = built_page.load()
  with saved_state.Store = database.open(state.store_options) {
    // After a deploy, a returning visitor then downloads only what has changed in the scripts.
    earlier_pages.remember(edit page, database.upload_folder().path)
    people.add_first_admin()

    // Up to four cores serve requests. They share what's provided above, and each has its own
    // copy of anything that's created inside this call (stet doc SERVICE.cores).
    cores.each(config.core_count(port), _ => {
      http.serve(
        host,
        port,
        routes.config(),
        routes.identify,
        backend.error_response,
        store: database.upkeep(),
        router => {
          routes.add(edit router)

          router.public_page("GET /*", page)
          router.health("/healthz", () => true)
        },
        order: compression.Gzipped(),
      )
    })
  }
}
