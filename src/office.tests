// Sets the stage for other files' scenes.
import calls { Edit, ExportCall, Seen }
import test_tabs { BrowserTab }
import server/scenarios { TestClient }
import ./account { joined }
import ./groups
import ./invitations
import ./places { Details, ShownPlace }

// A group called Third floor, which Ann organizes.
pub data Office { id: Text, ann: TestClient }

// Each word in `places` is a place's name.
pub fn Office.new(places: Str = "", zone: Str = "UTC") -> Office {
  ann = joined("Ann")
  office = Office { id: ann.send(Server.groups.start(zone, "Third floor")), ann }
  for name in places.words() { office.add_place(name) }
  office
}

pub fn Office.code(self) -> Text { @ann.send(Server.invitations.code(@id)) }

// Makes someone an account, and brings them into the group.
pub fn Office.hire(self, name: Str) -> TestClient {
  newcomer = joined(name)
  newcomer.send(Server.invitations.accept(@id, @code()))
  newcomer
}

pub fn Office.open(self, member: TestClient, screen: Str = "") -> BrowserTab {
  member.open_tab("/groups/{@id}{screen}")
}

// ## Places

pub fn Office.add_place(self, name: Str) { @ann.send(Server.places.add(@id, Details { name })) }

pub fn Office.place(self, name: Str) -> ShownPlace {
  listed = @ann.send(Server.places.list(@id))
  listed.first_where(place => place.details.name == name) else panic("there's no such place")
}

pub fn Office.remove_place(self, name: Str) {
  @ann.send(Server.places.remove(@id, Seen.of(@place(name))))
}

pub fn Office.renaming(self, name: Str, new_name: Str) -> ExportCall<Details> {
  place = @place(name)
  Server.places.update(@id, place.id, Edit.of(place.details, Details { name: new_name }))
}
