// Who is going today, who isn't, and who hasn't said.
import ../../src/people { Person }
import ../../src/today { Today }
import ./wording

pub view Attendance(lunch: Today) {
  <dl class="card attendance">
    <Names label="Going" people={lunch.going}/>
    <Names label="No answer yet" people={lunch.undecided}/>
    <Names label="Not going" people={lunch.staying_in}/>
  </dl>
}

view Names(label: Str, people: [Person]) {
  if not people.is_empty() {
    <dt>"{label} ({people.size})"</dt>
    <dd>{wording.names(people)}</dd>
  }
}
