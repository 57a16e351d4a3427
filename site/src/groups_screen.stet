// The groups that someone is in, and the form that starts another.
import icons { Icon }
import locale
import router
import ../../src/groups { ListedGroup }
import ./layout { Field, HomeLayout }

// Most people have one group, and come for its lunch, so they're taken straight there.
view HomeScreen() at "/" in HomeLayout {
  live mine = await Server.groups.mine()

  task open_only_group {
    if @mine is [only] { router.replace("/groups/{only.id}") }
  }

  <Groups mine={@mine}/>
}

view GroupsScreen() at "/groups" in HomeLayout {
  live mine = await Server.groups.mine()

  <Groups mine={@mine}/>
}

view Groups(mine: [ListedGroup]) {
  <title>"Your groups"</title>
  if mine.is_empty() {
    <hgroup>
      <h1>"Who do you have lunch with?"</h1>
      <p>"If your coworkers already have a group, ask for its link. If not, start one here."</p>
    </hgroup>
  } else {
    <h1>"Your groups"</h1>
    <ul class="stack groups">
      for group in mine {
        <li>
          <a class="card row" href="/groups/{group.id}" aria-label={group.name}>
            <h2>{group.name}</h2>
            <small class="muted end">{group.size.with_noun("person", "people")}</small>
            <Icon name={icons.chevron_right}/>
          </a>
        </li>
      }
    </ul>
  }
  <form
    class="card"
    on.submit={
      id = await Server.groups.start(locale.zone_name() else "UTC", form)
      router.push("/groups/{id}")
    }
  >
    <h2>"Start a group"</h2>
    <Field label="Group name" name="name" required placeholder="Third floor" autocomplete="off"/>
    <button class="primary">"Start the group"</button>
  </form>
}
