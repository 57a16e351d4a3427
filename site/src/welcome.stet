// What a visitor sees: what the app is for, and the form to sign in.
import router
import ../../src/people { Person }
import ../../src/places { Details, ShownPlace }
import ../../src/today { Guest, ShownParty }
import ./floor_plan { Tables }
import ./sign_in { SignInForm }

pub view Welcome() {
  <main class="welcome">
    <hgroup>
      <h1>"One Table or Two"</h1>
      <p>
        "Tick where you'd go for lunch. If one place suits everyone, you all go together. If not, you get the two that leave the fewest out, and nobody eats alone."
      </p>
    </hgroup>
    <div class="stack entrance">
      if router.segments().first() == "join" {
        <p class="alert success">
          "You've been invited to a lunch group. Sign in or create an account to join it."
        </p>
      }
      <SignInForm/>
    </div>
    <div aria-hidden="true">
      <Tables
        parties={[
          pictured("Noodle Bar", ["Ann", "Kenji", "Priya", "Tom"]),
          pictured("Taqueria", ["Sofia", "Marcus", "Leila"]),
        ]}
      />
    </div>
  </main>
}

fn pictured(place: Str, names: [Str]) -> ShownParty {
  guests = names.map(name => Guest {
    person: Person { id: name, name, avatar_name: name, is_me: false },
    is_favorite: name == names[1],
  })

  ShownParty { place: ShownPlace { id: place, details: Details { name: place } }, guests }
}
