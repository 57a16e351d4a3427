import server/access_test { Customer }
import server/request_search
import server/scenarios { TestClient, anonymous, move_clock }
import server/two_worlds
import ./account { joined }
import ./main { play }
import ./office { monday, Office }
import ./groups
import ./invitations
import ./hosting
import ./answers
import ./people
import ./history

with scenarios

// This finds each export by itself, and fails if someone can use it on a group that they aren't in.
test "each route keeps groups apart" {
  set_time_limit(5m)
  access_test.run(play, set_up_group, [
    :shared("/_calls/account/join"),
    :shared("/_calls/reset/*"),

    // A link works for whoever holds it. invitations.tests tries wrong ones.
    :shared("/_calls/invitations/preview /_calls/invitations/accept"),
  ])
}

// This is called for each of two groups, on one server. Its requests are the test's examples.
fn set_up_group(name: Str) -> Customer {
  (organizer, signed_out) = (joined(name), joined("old-{name}"))
  expect signed_out.post("/_calls/sign_out", "").status() == 204
  office = Office { id: organizer.send(Server.groups.start("UTC", "{name}'s")), ann: organizer }
  [member, leaver, _] = ["new", "left", "temp"].map(kind => office.hire("{kind}-{name}")) else never
  organizer.send(Server.people.remove(office.id, office.id_of("temp-{name}")))
  _ = member.send(Server.invitations.preview(office.id, office.code()))
  plan_lunch(office, name, guest: leaver, latecomer: member)

  removal = Server.people.remove(office.id, office.id_of("left-{name}"))
  Customer {
    people: [organizer, member],
    refused: [(signed_out, "/_calls/account/my_name"), (member, only_for_organizers)],
    leavers: [(leaver, organizer.new_call(removal))],
  }
}

fn plan_lunch(office: Office, name: Str, guest: TestClient, latecomer: TestClient) {
  for dish in ["pho", "tacos"] { office.add_place("{name}-{dish}") }
  _ = office.ann.send(office.renaming("{name}-tacos", "{name}-deli"))
  office.ann.send(office.ticking("{name}-pho"))
  guest.send(office.ticking("{name}-pho"))
  office.ann.send(office.confirming())
  latecomer.send(Server.answers.join_table(office.id, monday, office.place("{name}-pho").id))
  office.ann.send(Server.hosting.reopen(office.id, monday))
}

const only_for_organizers = """
  /_calls/people/promote /_calls/people/remove /_calls/invitations/replace_link
  /_calls/groups/update
  """

// This plays the scene once for each place, and fails if any reply to an outsider differs.
test "neither a stranger nor a former member can tell where the group eats" {
  set_time_limit(5m)
  is_next_day = each(false, true)
  two_worlds.run(play, worlds => {
    office = Office(places: "Pho Deli")
    [ann, bo, former] = office.gather(["Pho Deli", "Pho Deli", "Pho"]) else never
    ann.send(Server.people.remove(office.id, office.id_of("Cy")))
    (pho, deli) = (office.ticking("Pho"), office.ticking("Deli"))
    _ = worlds.secretly_either(
      owner: bo,
      outsiders: [former, joined("Mal"), anonymous()],
      () => bo.post_call(pho),
      () => bo.post_call(deli),
    )

    ann.send(office.confirming())
    if is_next_day { move_clock(24h) }
  })
}

// The first test can't try these routes, which work only once or need an earlier day.
test "someone who has left can't host, join a table, read the history or change anything" {
  play(() => {
    office = Office(places: "Pho")
    [ann, _, cy] = office.gather(["Pho", "Pho", "Pho"]) else never
    ann.send(Server.people.promote(office.id, office.id_of("Cy")))
    ann.send(Server.hosting.hand_over(office.id, monday, office.id_of("Cy")))
    cy.send(Server.people.leave(office.id))
    expect cy.send(office.confirming()) fails e and e.kind is :not_found

    ann.send(office.confirming())
    joining = Server.answers.join_table(office.id, monday, office.place("Pho").id)
    expect cy.send(joining) fails e and e.kind is :not_found
    expect cy.send(office.renaming("Pho", "Pho")) fails e and e.kind is :not_found
    expect cy.send(Server.history.visits(office.id)) fails e and e.kind is :not_found
    expect cy.send(Server.people.remove(office.id, office.id_of("Bo"))) fails e
      and e.kind is :not_found
  })
}

test "no request breaks a rule or panics" (seed: request_search.Seed) {
  set_time_limit(30m)
  request_search.run(play, seed, set_up_group)
}
