# Notes

## Rules that always hold
### The plan
- The group is never split, and nobody is left out, while one place suits everybody.
- Nobody is sent somewhere they didn't tick.
- Nobody is sent to eat alone.
- There are never more than two parties.
- No plan that keeps those rules leaves fewer people out than the suggested one.
- Everyone who's going has one answer, and their favorite is one of the places that they ticked.
- Only the day's host confirms the plan.
- The host can't confirm a plan if someone has joined the lunch, dropped out or changed an answer since it was shown.
- The host never reopens a confirmed plan other than the one that they were shown.
- The notice that reopening would seat more people is there exactly when it would, and reopening then seats as many as it said.
- Someone who's neither the host nor an organizer can change the host only to themselves, only if they're going, and only while the plan isn't confirmed.
- Nobody answers for someone else.
- Only today's lunch can be changed.

### Who may see and do what
- **A visitor** can make an account, sign in and reset their password.
- **Anyone with an account** can change their own name, start a group, and join one by its invitation link. They see nothing of a group that they aren't in, except its name and size if they hold its link.
- **A member** sees the group's people, link, places, answers, plans and past lunches. They can edit the places, answer for themselves and leave. If they're going, they can take over as host while the plan isn't confirmed.
- **The day's host** can also confirm the plan, reopen it and hand the job on.
- **An organizer** can also rename the group, set its time zone, replace its link, remove people, make other organizers and change the day's host. Whoever starts a group is its first organizer.
- Nobody sees anyone else's email address.

## Other rules
- The group stays at one table when two would seat nobody more. Other ties go to the plan that gives the most people their favorite, then to the one whose places were visited least recently, and then to the one whose places were ticked first. Two pairs of places are compared by the later visit of each, and then by the earlier.
- Someone who ticked both places goes to their favorite, or to the smaller party if it's neither. If a table would be left with one person, the last to answer who can keep them company does.
- Ticks that aren't saved stay in their tab until the day ends, the tab is closed or the person signs out.
- Saving an answer unchanged doesn't stop the host from confirming. Changing it and changing it back does.
- Joining the group without answering doesn't stop the host from confirming.
- Once the plan is confirmed, answers are closed until the host reopens them, but anyone can drop out, and someone who has no seat can join a table. The plan stands for as long as it's fair. A dropout or a late join that would break a rule sends it back to the host.
- Whenever reopening today's confirmed plan would seat more people, every member sees a notice beside it, such as "Reopening would seat 6 of 6. This plan seats 5." Those are how many the reopened plan would seat, how many are going, and how many are seated now. It comes and goes without a reload, takes no account of favorites, and moves nobody.
- Reopening is refused if, since the host pressed "Reopen answers", a later plan has been confirmed, even with the same seats, or someone has dropped out or joined a table. The plan and its note stay, and the host is told and can ask again. Reopening a lunch that's already open does nothing, and a tab that sees it open withdraws the question.
- The host's note goes when the plan is reopened or falls through.
- "Same as last time" ticks what the person had ticked at their latest confirmed lunch.
- Joining a confirmed table counts as ticking its place.
- The first to answer is the host. The host or an organizer can hand the job to anyone who's going, even once the plan is confirmed.
- Anyone who's going can take over while the plan isn't confirmed, even if it leaves them out, was reopened or fell through. That changes no answer and no seat. Everyone sees who the new host is, and the former host's review closes.
- If the host drops out, whoever answered earliest takes over. Changing an answer or joining a table doesn't lose someone their turn.
- A day runs from midnight to midnight in the group's time zone, which starts as its founder's. A change of zone that would change the date is refused if either day has answers, including "Not today".
- A group has up to 50 people and 20 places, counting removed ones that are ticked today, and a person is in up to 10 groups.
- Two members may have the same name.
- No two places in a group have the same name, whatever their capitals or spacing. Punctuation counts, even the shape of an apostrophe.
- A place can't be renamed on a day when someone else has ticked it.
- A renamed place shows its new name in past lunches, and "Same as last time" ticks it. A tick for it that isn't saved yet is dropped, and the person is told.
- A removed place stays on today's list for as long as someone has it ticked. Adding its name again brings it back, with its visits. Once a group has saved over 60 places, the removed ones that aren't ticked in any lunch are deleted.
- Past lunches, and the counts of visits, cover the confirmed plans of the last 90 days. Older lunches are hidden, and kept until the group is deleted.
- Someone who leaves or is removed drops out of today's lunch. Removing someone also replaces the invitation link.
- The only organizer can't leave while others remain. When the last person leaves, the group is deleted.
