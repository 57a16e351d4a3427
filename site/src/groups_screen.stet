// The groups that someone is in, and the form that starts another.
import locale
import ../../src/groups
import ./layout { Field, HomeLayout }

view GroupsScreen() at "/" in HomeLayout {
  live mine = await Server.groups.mine()

  <h1>"Your lunch groups"</h1>
  <ul class="list groups">
    for group in @mine {
      <li><div>{group.name} <small>{group.size.with_noun("person", "people")}</small></div></li>
    }
  </ul>
  <form class="card" on.submit={_ = await Server.groups.start(locale.zone_name() else "UTC", form)}>
    <Field label="Group name" name="name" required placeholder="Third floor"/>
    <button class="primary">"Start the group"</button>
  </form>
}
