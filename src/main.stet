// Starts the server, which embeds the built page. Its settings are HOST, PORT, HOSTS, DATA,
// STET_BEHIND_PROXY and those in mail_settings.stet.

import cores
import settings
import system
import server/backend
import server/built_page
import server/compression
import server/config
import server/earlier_pages
import server/http
import server/private_rows
import server/saved_state
import ./access
import ./account
import ./hosting
import ./lunch
import ./lunch_mail
import ./people
import ./privacy
import ./reminders
import ./routes
import ./state { database }

// Only these can look inside a group's rows.
claim never uses private_rows.read_as except [
  access.viewer,
  access.invited_to,
  access.unattended,
  access.recipient,
  state.State.rules,
]

// No route can get at them by way of the mail.
claim never uses access.unattended except [lunch_mail.send_all, reminders.ring_all]
claim never uses access.recipient except [lunch_mail.send_all]

// Whatever names a person to a reader has to say who the reader is.
claim never uses account.name_of except [people.shown]

// So no other route can confirm a plan without the revision that the host named.
claim never uses lunch.Lunch.confirm except [hosting.confirm]

// Only these routes claim that the caller is allowed to.
claim never uses lunch.Lunch.reopen except [hosting.reopen]
claim never uses lunch.Lunch.hand_over except [hosting.hand_over]

fn main() {
  system.private_file_modes()  // so that this machine's other users can't read what it saves
  host = settings.host("HOST") else "127.0.0.1"
  port = settings.port("PORT") else 8080
  routes.config().validate(host)  // so that a bad setting stops it before it upgrades the data
  var page = built_page.load()
  with saved_state.Store = database.open(state.store_options) {
    // After a deploy, a returning visitor then downloads only what has changed in the scripts.
    earlier_pages.remember(edit page, database.upload_folder().path)

    // Up to four cores serve requests. They share what's provided above, and each has its own
    // copy of anything that's created inside this call (stet doc SERVICE.cores).
    cores.each(config.core_count(port), _ => {
      http.serve(
        host,
        port,
        routes.config(),
        routes.identify,
        backend.error_response,
        store: database.upkeep(),
        router => {
          routes.add(edit router)

          router.public_page("GET /*", page)
          router.health("/healthz", () => true)
        },
        order: compression.Gzipped(),
      )
    })
  }
}
