// An organizer's form for the group's schedule.
import editing { Draft }
import locale
import widgets/toasts
import ../../src/scheduling { Details }
import ./layout { Field }

pub view ScheduleForm(group: Text, saved: Details?) {
  var draft = Draft.of(saved)

  <form
    class="card"
    edits={edit @draft}
    key={group}
    on.submit={
      await Server.scheduling.update(group, form)
      toasts.show("Schedule saved", kind: :success)
    }
  >
    <h2>"Schedule"</h2>
    <label><input type="checkbox" checked={edit @draft}/>"Keep to a schedule"</label>
    if @draft.is_on() {
      <fieldset name="days" class="weekdays">
        <legend>"Days"</legend>
        for day in 1..=7 {
          <label>
            <input type="checkbox" value={day} checked={edit @draft.days}/>
            {locale.weekday_name(day, short: true)}
          </label>
        }
      </fieldset>
      <Field label="Ask at" type="time" value={edit @draft.ask_at} required/>
      <Field label="Answer by" type="time" value={edit @draft.answer_by} required/>
      <Field label="Leave at" type="time" value={edit @draft.leave_at} required/>
      <small class="muted">"These are in the group's time zone."</small>
    }
    <button>"Save schedule"</button>
  </form>
}
