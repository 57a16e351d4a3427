// Sets the stage for other files' scenes.
import test_tabs { BrowserTab }
import server/scenarios { TestClient }
import ./account { joined }
import ./groups
import ./invitations

// A group called Third floor, which Ann organizes.
pub data Office { id: Text, ann: TestClient }

pub fn Office.new(zone: Str = "UTC") -> Office {
  ann = joined("Ann")
  Office { id: ann.send(Server.groups.start(zone, "Third floor")), ann }
}

pub fn Office.code(self) -> Text { @ann.send(Server.invitations.code(@id)) }

// Makes someone an account, and brings them into the group.
pub fn Office.hire(self, name: Str) -> TestClient {
  newcomer = joined(name)
  newcomer.send(Server.invitations.accept(@id, @code()))
  newcomer
}

pub fn Office.open(self, member: TestClient, screen: Str = "") -> BrowserTab {
  member.open_tab("/groups/{@id}{screen}")
}
