import test_tabs { css, open_tab }
import server/scenarios
import ./account { join_by_form, joined }
import ./main { play }

with scenarios

test "a newcomer makes an account and starts a group, which nobody else sees" with test_tabs {
  play(() => {
    tab = open_tab("/")
    join_by_form(tab, "Ann")
    tab.type("Group name", " ")
    tab.click("Start the group")
    expect tab.is_visible("Name the group in up to 40 characters.")
    tab.type("Group name", "Third floor")
    tab.click("Start the group")
    address = tab.address()
    tab.visit("/")
    expect tab.address() == address
    tab.click("Account")
    tab.click("Your groups")
    expect tab.texts(css(".groups small")) == ["1 person"]
    expect joined("Bo").send(Server.groups.mine()).is_empty()
  })
}

test "nobody is in more than ten groups" {
  play(() => {
    ann = joined("Ann")
    for number in 1..=10 { _ = ann.send(Server.groups.start("UTC", "Floor {number}")) }
    expect ann.send(Server.groups.start("UTC", "Roof")) fails e
      and e.message == "You're already in 10 groups. Leave one first."
  })
}
