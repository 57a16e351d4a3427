// The server's routes.
import server/backend
import server/http
import ./account
import ./account_mail
import ./answers
import ./confirm_link
import ./groups
import ./history
import ./hosting
import ./invitations
import ./lunch_mail
import ./mail_switch
import ./people
import ./places
import ./reminders
import ./reset
import ./scheduling
import ./state { database }
import ./today

// To keep one user from filling the server, add `calls_per_tenant` (`stet doc OVERLOAD`).
pub fn config() -> http.Config {
  http.Config {
    logged_params: ["group"],  // A group's id is no use without its invitation code.
  }
}

// A file's add_routes serves its queries and mutations.
pub fn add(edit router: backend.Router) {
  account.add_routes(edit router)
  answers.add_routes(edit router)
  confirm_link.add_routes(edit router)
  groups.add_routes(edit router)
  history.add_routes(edit router)
  hosting.add_routes(edit router)
  invitations.add_routes(edit router)
  mail_switch.add_routes(edit router)
  people.add_routes(edit router)
  places.add_routes(edit router)
  reset.add_routes(edit router)
  scheduling.add_routes(edit router)
  today.add_routes(edit router)
  backend.add_sign_out(edit router, database)
  router.background(() => account_mail.send_codes(database))
  router.background(() => account_mail.send_links(database))
  router.background(() => lunch_mail.send_all())
  router.background(() => reminders.ring_all())
}

// Says who sent each request.
pub fn identify(request: backend.Credentials) -> backend.Identity {
  backend.identify(request, database.members())
}
