import calls { Edit }
import server/access_test { Customer }
import server/request_search
import server/scenarios { TestClient, anonymous, checkpoint, move_clock }
import server/two_worlds
import ./account { joined, mailed_code }
import ./main { play }
import ./office { minute, monday, Office, weekdays }
import ./confirm_link
import ./groups
import ./invitations
import ./people
import ./history
import ./places { Details }
import ./reset
import ./today

with scenarios

// This finds each export by itself, and fails if someone can use it on a group that they aren't in.
test "each route keeps groups apart" {
  set_time_limit(5m)
  access_test.run(play, set_up_groups, [
    :shared("/_calls/account/join"),
    :shared("/_calls/reset/*"),
    :shared_reply("/_calls/groups/zones"),  // the world's time zones

    // A tick is sent with its place's name, so the test takes that for an id. Any group may use it.
    :shared_input("/_calls/places/update", "name"),

    // A link works for whoever holds it. invitations.tests tries wrong ones.
    :shared("/_calls/invitations/preview /_calls/invitations/accept"),
  ])
}

// This is called for each of two companies, on one server. Its requests are the test's examples.
// A route may need a lunch that's past, one whose answers are closed, or one that's open, so a
// company has a group for each.
fn set_up_groups(name: Str) -> Customer {
  [organizer, member, leaver, temp, signed_out] =
    ["", "new-", "left-", "temp-", "old-"].map(kind => joined("{kind}{name}")) else never
  expect signed_out.post("/_calls/sign_out", "").status() == 204

  // It's an hour to midnight in this zone, so this lunch is past while the others are today's.
  zone: Text = "Etc/GMT-{23 - Clock.now().ms() / 1h.ms() % 24}"
  past = set_up_lunch("{name}-abroad", organizer, guest: temp, undecided: member, zone: zone)
  organizer.send(past.confirming())
  move_clock(1h)

  closed = set_up_lunch("{name}-annex", organizer, guest: temp, undecided: member)
  organizer.send(closed.confirming())
  organizer.send(closed.reopening())
  closed.set_schedule(weekdays())
  revision = closed.today().plan.revision
  organizer.send(Server.confirm_link.confirm(closed.id, monday, revision, minute("12:15")))
  organizer.send(closed.reopening())
  organizer.send(closed.confirming())
  member.send(closed.joining("{name}-annex-pho"))
  member.send(closed.staying_in())

  open = set_up_lunch(name, organizer, guest: leaver, undecided: member)
  edit_places(open, name)
  open.set_schedule(weekdays())
  temp.send(Server.invitations.accept(open.id, open.code()))
  removal = Server.people.remove(open.id, open.id_of("left-{name}"))
  organizer.send(Server.people.remove(open.id, open.id_of("temp-{name}")))
  Customer {
    people: [organizer, member],
    refused: [(signed_out, "/_calls/account/my_name"), (member, only_for_organizers)],
    leavers: [(leaver, organizer.new_call(removal))],
  }
}

// Starts a group whose organizer is going to lunch with a guest.
fn set_up_lunch(
  name: Str,
  organizer: TestClient,
  guest: TestClient,
  undecided: TestClient,
  zone: Str = "UTC",
) -> Office {
  office = Office { id: organizer.send(Server.groups.start(zone, "{name}'s")), ann: organizer }
  code = office.code()
  _ = undecided.send(Server.invitations.preview(office.id, code))
  for member in [guest, undecided] { member.send(Server.invitations.accept(office.id, code)) }
  office.add_place("{name}-pho")
  answer = office.ticking("{name}-pho")
  organizer.send(answer)
  guest.send(answer)
  office
}

fn edit_places(office: Office, name: Str) {
  for dish in ["tacos", "sushi"] { office.add_place("{name}-{dish}") }
  tacos = office.place("{name}-tacos")
  details = Details { name: "{name}-deli", note: "Ask for {name}", walk_minutes: 5 }
  _ = office.ann.send(Server.places.update(office.id, tacos.id, Edit.of(tacos.details, details)))
  office.remove_place("{name}-sushi")
}

const only_for_organizers = """
  /_calls/people/promote /_calls/people/remove /_calls/invitations/replace_link
  /_calls/groups/update /_calls/scheduling/update
  """

// This plays the scene once for each place, and fails if any reply to an outsider differs.
test "neither a stranger nor a former member can tell where the group eats" {
  set_time_limit(5m)
  is_next_day = each(false, true)
  two_worlds.run(play, worlds => {
    office = Office(places: "Pho Deli Sushi")
    [ann, bo, former] = office.gather(["Pho Deli", "Pho Deli", "Pho"]) else never
    old_code = office.code()
    ann.send(Server.people.remove(office.id, office.id_of("Cy")))
    (pho, deli) = (office.ticking("Pho Sushi"), office.ticking("Deli"))
    outsiders = [former, joined("Mal"), anonymous()]
    _ = worlds.secretly_either(
      owner: bo,
      outsiders: outsiders,
      () => bo.post_call(pho),
      () => bo.post_call(deli),
    )

    revision = office.today().plan.revision
    ann.send(office.confirming())

    // The test can't make up these calls. A member who renames a place is told if it's ticked.
    renamings = ["Pho", "Sushi"].map(place => office.renaming(place, "Steak"))
    for at, outsider in outsiders {
      for renaming in renamings { _ = outsider.post_call(renaming) }
      _ = outsider.post_call(Server.invitations.preview(office.id, old_code))
      _ = outsider.post_call(Server.confirm_link.offer(office.id, monday, revision))
      _ = outsider.post_call(
        Server.confirm_link.confirm(office.id, monday, revision, minute("12:15"))
      )
      reset_password(outsider, "spare{at}")
    }

    if is_next_day { move_clock(24h) }
  })
}

// This uses a new account, since a reset signs its owner out.
fn reset_password(client: TestClient, name: Str) {
  (_, since) = (joined(name), checkpoint())
  client.send(Server.reset.send_link("{name}@example.com"))
  client.send(Server.reset.set_password(mailed_code(name, since), "another-password"))
}

// The first test's leaver was never the host or an organizer.
test "someone who has left can't host, join a table, read the history or change anything" {
  play(() => {
    office = Office(places: "Pho")
    [ann, _, cy] = office.gather(["Pho", "Pho", "Pho"]) else never
    ann.send(Server.people.promote(office.id, office.id_of("Cy")))
    to_cy = office.handing_to("Cy")
    ann.send(to_cy)
    cy.send(Server.people.leave(office.id))
    expect cy.send(office.confirming()) fails e and e.kind is :not_found
    expect cy.send(office.ticking("Pho")) fails e and e.kind is :not_found
    expect cy.send(to_cy) fails e and e.kind is :not_found

    ann.send(office.confirming())
    expect cy.send(office.reopening()) fails e and e.kind is :not_found
    joining = office.joining("Pho")
    expect cy.send(joining) fails e and e.kind is :not_found
    expect cy.send(office.renaming("Pho", "Pho")) fails e and e.kind is :not_found
    expect cy.send(Server.history.visits(office.id)) fails e and e.kind is :not_found
    expect cy.send(Server.people.remove(office.id, office.id_of("Bo"))) fails e
      and e.kind is :not_found
  })
}

test "nobody is shown anyone else's email address" {
  play(() => {
    office = Office(places: "Pho")
    [ann, bo] = office.gather(["Pho", "Pho"]) else never
    ann.send(office.confirming())
    move_clock(24h)
    for member in [ann, bo] { member.send(office.ticking("Pho")) }
    for member in [ann, bo] {
      for reply in [
        member.post_call(Server.groups.mine()),
        member.post_call(Server.groups.details(office.id)),
        member.post_call(Server.history.visits(office.id)),
        member.post_call(Server.invitations.preview(office.id, office.code())),
        member.post_call(Server.people.list(office.id)),
        member.post_call(Server.places.list(office.id)),
        member.post_call(Server.today.overview(office.id)),
      ] {
        expect reply.status() == 200 and not reply.contains("example.com")
      }
    }
  })
}

test "no request breaks a rule or panics" (seed: request_search.Seed) {
  set_time_limit(30m)

  // The search can't get a code out of a mail. reset.tests tries that route.
  request_search.run(play, seed, set_up_groups, except: ["POST /_calls/reset/set_password"])
}
