# Notes

## Open questions
- **Should the group split when that seats nobody extra?** The brief suggests two parties whenever no place suits everyone. Here, if one table seats as many people as the best two would, they stay at one table. The same goes when no two parties of two can be made, as with three people.
- **Who is the day's host?** The brief doesn't say. Here it's the first person to answer. The host or an organizer can hand the job to anyone else who's going. So if they're all away from their desks, nobody can confirm. The alternative is to let anyone who's going take over.
- **What if things change after the plan is confirmed?** Here answers are closed until the host reopens them, but anyone can drop out, and someone who has no seat can join a table. If either would make the plan break a rule, it goes back to the host.
- **Should a dropout reopen a confirmed plan if another pair of places would now seat more?** Here it stands, since people may have set out. Say three tick only Pho, two tick Deli and Sushi, Bo ticks Deli, and Cy ticks Sushi. Pho and Deli are confirmed, and Bo drops out. Cy stays left out, though Pho and Sushi would seat everyone, and the host isn't told. The alternatives are to tell the host, or to send the plan back.
- **Does "someone has joined" mean the lunch or the group?** Here it's the lunch. A new member who hasn't answered doesn't stop the host from confirming, though they're listed as having no answer yet.
- **May two people in a group have the same name?** Here they may, and nothing tells them apart in a plan, or when an organizer removes one. The alternative is to make the second choose another.
- **Should lunches be deleted after 90 days?** Here they're no longer shown, but everyone's answers are kept until the group is deleted.
- **Is a renamed place still the same place?** For a tick that isn't saved yet, it's not: the tick is dropped, and the person is told. For the past, it is: earlier lunches show the new name, and "Same as last time" ticks it. The alternative is to save each lunch's names with it.

## Rules that always hold
### The plan
- The group is never split, and nobody is left out, while one place suits everybody.
- Nobody is sent somewhere they didn't tick.
- Nobody is sent to eat alone.
- There are never more than two parties.
- No plan that keeps those rules leaves fewer people out than the suggested one.
- Everyone who's going has one answer, and their favorite is one of the places that they ticked.
- Only the day's host confirms the plan.
- The host can't confirm a plan if someone has joined, dropped out or changed an answer since it was shown.
- The host never reopens a confirmed plan other than the one that they were shown.
- Nobody answers for someone else.
- Only today's lunch can be changed.

### Who may see and do what
- **A visitor** can make an account, sign in and reset their password.
- **Anyone with an account** can change their own name, start a group, and join one by its invitation link. They see nothing of a group that they aren't in, except its name and size if they hold its link.
- **A member** sees the group's people, link, places, answers, plans and past lunches. They can edit the places, answer for themselves and leave.
- **The day's host** can also confirm the plan, reopen it and hand the job on.
- **An organizer** can also rename the group, set its time zone, replace its link, remove people, make other organizers and change the day's host. Whoever starts a group is its first organizer.
- Nobody sees anyone else's email address.

## Other rules
- Among plans that seat equally many, one table beats two. Next comes the plan that gives the most people their favorite, then the one whose places were visited least recently, and then the one whose places were ticked first. Two pairs of places are compared by the later visit of each, and then by the earlier.
- Someone who ticked both places goes to their favorite, or to the smaller party if it's neither. If a table would be left with one person, the last to answer who can keep them company does.
- Ticks that aren't saved stay in their tab until the day ends, the tab is closed or the person signs out.
- Saving an answer unchanged doesn't stop the host from confirming. Changing it and changing it back does.
- Reopening is refused if, since the host pressed "Reopen answers", a later plan has been confirmed, even with the same seats, or someone has dropped out or joined a table. The plan and its note stay, and the host is told and can ask again. Reopening a lunch that's already open does nothing, and a tab that sees it open withdraws the question.
- The host's note goes when the plan is reopened or falls through.
- "Same as last time" ticks what the person had ticked at their latest confirmed lunch.
- Joining a confirmed table counts as ticking its place.
- If the host drops out, whoever answered earliest takes over. Changing an answer or joining a table doesn't lose someone their turn.
- A day runs from midnight to midnight in the group's time zone, which starts as its founder's. A change of zone that would change the date is refused if either day has answers, including "Not today".
- A group has up to 50 people and 20 places, counting removed ones that are ticked today, and a person is in up to 10 groups.
- No two places in a group have the same name, whatever their capitals or spacing. Punctuation counts, even the shape of an apostrophe.
- A place can't be renamed on a day when someone else has ticked it.
- A removed place stays on today's list for as long as someone has it ticked. Adding its name again brings it back, with its visits. Once a group has saved over 60 places, the removed ones that aren't ticked in any lunch are deleted.
- Past lunches, and the counts of visits, cover the confirmed plans of the last 90 days.
- Someone who leaves or is removed drops out of today's lunch. Removing someone also replaces the invitation link.
- The only organizer can't leave while others remain. When the last person leaves, the group is deleted.
