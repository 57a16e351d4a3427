import server/access_test { Customer }
import server/scenarios
import ./account { joined }
import ./main { play }
import ./office { monday, Office }
import ./groups
import ./invitations
import ./hosting
import ./answers

with scenarios

// This finds each export by itself, and fails if someone can use it on a group that they aren't in.
test "each route keeps groups apart" {
  set_time_limit(5m)
  access_test.run(play, set_up_group, [
    :shared("/_calls/account/join"),
    :shared("/_calls/reset/*"),

    // A link works for whoever holds it. invitations.tests tries wrong ones.
    :shared("/_calls/invitations/preview /_calls/invitations/accept"),
  ])
}

// This is called for each of two groups, on one server.
fn set_up_group(name: Str) -> Customer {
  (organizer, signed_out) = (joined(name), joined("old-{name}"))
  expect signed_out.post("/_calls/sign_out", "").status() == 204
  group = organizer.send(Server.groups.start("UTC", "{name}'s floor"))
  member = joined("new-{name}")
  code = organizer.send(Server.invitations.code(group))
  _ = member.send(Server.invitations.preview(group, code))
  member.send(Server.invitations.accept(group, code))
  office = Office { id: group, ann: organizer }
  for dish in ["pho", "tacos"] { office.add_place("{name}-{dish}") }
  _ = organizer.send(office.renaming("{name}-tacos", "{name}-deli"))
  for person in [copy organizer, copy member] { person.send(office.ticking("{name}-pho")) }
  organizer.send(office.confirming())
  latecomer = office.hire("late-{name}")
  latecomer.send(Server.answers.join_table(group, monday, office.place("{name}-pho").id))
  organizer.send(Server.hosting.reopen(group, monday))
  Customer {
    people: [organizer, member, latecomer],
    refused: [(signed_out, "/_calls/account/my_name")],
  }
}
