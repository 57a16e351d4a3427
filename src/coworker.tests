// A member whose name is You mustn't be taken for the reader.
import calls { Edit }
import test_tabs { css }
import server/scenarios { checkpoint, TestClient, wait }
import ./account { UserName }
import ./main { play }
import ./office { skip_to, two_tables }
import ./reminders { plan_mailed }

with scenarios, test_tabs

fn rename(member: TestClient, name: UserName) {
  _ = member.send(Server.account.rename(Edit.of(member.send(Server.account.my_name()), name)))
}

test "people who have a seat don't read that they're left out" {
  play(() => {
    (office, members) = two_tables()
    rename(members[4], "You")
    since = checkpoint()
    skip_to("11:45")
    expect plan_mailed(since)[2] == "Left out: You (coworker)"
    (bo, ed) = (office.open(members[1]), office.open(members[4]))
    for is_confirmed in [false, true] {
      if is_confirmed { office.ann.send(office.confirming()) }
      wait(3s)
      expect bo.texts(css(".left-out")) == ["Left out: You (coworker) didn't tick either place."]
      expect ed.texts(css(".left-out")) == ["Left out: You didn't tick either place."]
    }
  })
}
