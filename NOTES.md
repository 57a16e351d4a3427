# Notes

## Open questions
- Should saving the schedule or the zone after "Answer by" stop that day's requests? A time that's already past when it's saved waits for the next scheduled day, but every new host has to be asked. For now, requests go on if the save leaves today's "Answer by" at the same moment, as when only "Leave at" changes. They stop if it's moved to a time that's past, or cleared and set again.

## Rules that always hold
### The plan
- The group is never split, and nobody is left out, while one place suits everybody.
- Nobody is sent somewhere they didn't tick.
- Nobody is sent to eat alone.
- There are never more than two parties.
- No plan that keeps those rules leaves fewer people out than the suggested one.
- Everyone who's going has one answer, and their favorite is one of the places that they ticked.
- Only the day's host confirms the plan.
- The host can't confirm a plan if someone has joined the lunch, dropped out or changed an answer since it was shown, whether on Today or in the request to confirm.
- The host never reopens a confirmed plan other than the one that they were shown.
- The notice that reopening would seat more people is there exactly when it would and the lunch isn't final, and reopening then seats as many as it said.
- Someone who's neither the host nor an organizer can change the host only to themselves, only if they're going, and only while the plan isn't confirmed.
- Nobody answers for someone else.
- Only today's lunch can be changed.
- Once a lunch is final, with or without a leaving time, its people, seats and host never change, for as long as the group exists.

### Lunch mail
- It goes only to a current member who has it switched on, and shows nobody else's address.
- No mail sends someone anywhere but to their seat in the plan that's confirmed when that try begins.
- Nobody gets a second request to confirm from a group in a day, unless it's unknown whether the first went.
- Trouble with mail never holds up lunch.
- Opening a request's link changes nothing, however often it's opened.
- That link never confirms a table at a removed place.
- That link gives whoever holds it no rights. Only today's host, signed in, can confirm, and an outsider learns nothing from its page.

### Who may see and do what
- **A visitor** can make an account, sign in and reset their password.
- **Anyone with an account** can change their own name, start a group, and join one by its invitation link. They see nothing of a group that they aren't in, except its name and size if they hold its link.
- **A member** sees the group's people, link, schedule, places, answers, plans and past lunches. They can edit the places, answer for themselves, switch their own lunch mail on or off, and leave. If they're going, they can take over as host while the plan isn't confirmed.
- **The day's host** can also confirm the plan, reopen it and hand the job on.
- **An organizer** can also rename the group, set its time zone and its schedule, replace its link, remove people, make other organizers and change the day's host. Whoever starts a group is its first organizer.
- Nobody sees anyone else's email address.

## Other rules
### Lunch
- The group stays at one table when two would seat nobody more. Other ties go to the plan that gives the most people their favorite, then to the one whose places were visited least recently, and then to the one whose places were ticked first. Two pairs of places are compared by the later visit of each, and then by the earlier.
- Someone who ticked both places goes to their favorite, or to the smaller party if it's neither. If a table would be left with one person, the last to answer who can keep them company does.
- Ticks that aren't saved stay in their tab until the day ends, the tab is closed or the person signs out.
- Saving an answer unchanged doesn't stop the host from confirming. Changing it and changing it back does.
- Joining the group without answering doesn't stop the host from confirming.
- Once the plan is confirmed, answers are closed until the host reopens them, but until it's final anyone can drop out, and someone who has no seat can join a table. The plan stands for as long as it's fair. A dropout or a late join that would break a rule sends it back to the host.
- Whenever today's confirmed plan isn't final and reopening it would seat more people, every member sees a notice beside it, such as "Reopening would seat 6 of 6. This plan seats 5." Those are how many the reopened plan would seat, how many are going, and how many are seated now. It comes and goes without a reload, takes no account of favorites, and moves nobody.
- Reopening is refused if, since the host pressed "Reopen answers", a later plan has been confirmed, even with the same seats, or someone has dropped out or joined a table. The plan and its note stay, and the host is told and can ask again. Reopening a lunch that's already open does nothing, and a tab that sees it open withdraws the question.
- The host's review has a leaving time, which starts as today's "Leave at" if that's still ahead, and otherwise blank. It has to be blank, or a whole minute that's later today. Everyone sees it on the confirmed plan, by the clocks in the group's zone. Changing the schedule or the zone doesn't move that moment.
- The host's note and the leaving time go when the plan is reopened or falls through.
- When the leaving time comes, the lunch is final, and Today says so without a reload. Nobody can answer, drop out, join a table, reopen or change the host.
- A plan with no leaving time is final in the same way four hours after it's confirmed, and the review says so. Only a new confirmation restarts that, and no leaving time is shown or mailed. One that was confirmed before this rule can be changed until midnight.
- "Same as last time" ticks what the person had ticked at their latest confirmed lunch.
- Joining a confirmed table counts as ticking its place.
- The first to answer is the host. The host or an organizer can hand the job to anyone who's going, even once the plan is confirmed, until it's final.
- Anyone who's going can take over while the plan isn't confirmed, even if it leaves them out, was reopened or fell through. That changes no answer and no seat. Everyone sees who the new host is, and the former host's review closes.
- If the host drops out, whoever answered earliest takes over. Changing an answer or joining a table doesn't lose someone their turn.
- A day runs from midnight to midnight in the group's time zone, which starts as its founder's. A change of zone that would change the date is refused if either day has answers, including "Not today".
- A group has up to 50 people and 20 places, counting removed ones that are ticked today, and a person is in up to 10 groups.
- Two members may have the same name.
- Wherever a screen or a lunch mail names someone other than its reader, and that name is You in any capitals, " (coworker)" is added. Spaces around the name and invisible characters in it make no difference.
- A place can't be added or renamed with the name of another in its group. Comparing names ignores capitals, all spaces and invisible characters, and counts I, ı, İ and i as one letter. Other accents and punctuation count, even the shape of an apostrophe. A name is shown as it was typed, and one with nothing visible is refused as a blank one is.
- A list that was saved with such names keeps them, and each can be ticked, edited, removed, or renamed to a name that no other place has. One that's removed can't come back while its twin is listed. If both are removed, adding one's exact spelling brings back that one.
- A place can't be renamed on a day when someone else has ticked it.
- A renamed place shows its new name in past lunches, and "Same as last time" ticks it. A tick for it that isn't saved yet is dropped, and the person is told.
- A removed place stays on today's list for as long as someone has it ticked. It's marked "Removed from the list" on the ballot, at its table on Today and in the review, without a reload, and in a request's plan. Removing it changes no answer or seat and mails nobody, and the host can still confirm on Today.
- Adding a removed place's name again brings it back, unmarked and with its visits. Once a group has saved over 60 places, the removed ones that aren't ticked in any lunch are deleted.
- Past lunches, and the counts of visits, cover the confirmed plans of the last 90 days. Older lunches are hidden, and kept until the group is deleted.
- Someone who leaves or is removed drops out of today's lunch, unless it's final. Removing someone also replaces the invitation link.
- The only organizer can't leave while others remain. When the last person leaves, the group is deleted.

### The schedule
- A group starts with no schedule. One has at least one day of the week, and three times, each later than the last: "Ask at", "Answer by" and "Leave at". They're whole minutes in the group's zone. On scheduled days, Today shows the last two while the plan isn't confirmed.
- At "Ask at", each member who hasn't answered is mailed a reminder, even if the plan is confirmed, since they can still join a table. "Not today" is an answer.
- From "Answer by" until "Leave at", whenever the plan seats someone and isn't confirmed, even after a reopening, the host is mailed a request to confirm it, if they have mail on and haven't had one that day. One that was dropped unsent doesn't count. Nothing is confirmed for them, and answers stay open.
- The reminder goes at most once a day, and each person gets at most one request a day, even if the schedule is changed, or cleared and set again, or they leave and come back. An "Ask at" that came with nobody to mail comes again if it's moved later, and if "Answer by" is moved later, new requests wait for it. A time that's already past when the schedule or the zone is saved waits for the next scheduled day, but requests go on if today's "Answer by" hasn't moved.
- Older releases didn't save who had a request, so a group that had one on the day of an upgrade gets no more that day.
- A reminder may go late until "Answer by", and a request until "Leave at", by the schedule as it then stands. A late request goes to whoever is the host by then. Both are dropped if today is no longer scheduled.
- A scheduled time that the clocks skip comes as they jump, and one that they repeat comes the first time. A leaving time that they skip is refused, and one that they repeat is the first that's still ahead.

### Mail
- When a plan is confirmed, everyone who's going, except whoever confirmed it, is told their place, who's with them, the leaving time and the note. Someone who's left out is told so and where the tables are, with the same time and note.
- When it's reopened or falls through, everyone who's still going, except whoever caused that, is told that it's off, and who the host is. An organizer whose removal of someone undoes the plan counts as its cause. A dropout or a late join that leaves it standing mails nobody.
- "Mail me about lunch" is on the People screen, for each group. It starts on, even for someone who left and came back, and doesn't affect mail about an account.
- Each mail has one recipient, names the group, links to Today, and says where the switch is. Its times are on a 24-hour clock, in the group's zone.
- Unsent mail is tried again, even after a restart, with the facts as they then stand. It may repeat only if it's unknown whether it went.
- A mail that no longer applies is dropped: a reminder to someone who has answered, a request once the plan is confirmed or seats nobody or if its host has had one, the confirmation of a plan that's been undone, "it's off" once another has been confirmed, either of those to someone who's no longer going, and anything about a lunch that's final or a day that's over.

### Confirming from the mail
- The request gives the plan as it stands at that try, and calls it a suggestion: each table's place and people, who's left out, and who hasn't answered. A list with nobody in it is omitted. Then comes a link, "Confirm this plan". If the plan or its marks change before the relay takes the mail, it's written again.
- The link opens a small page with the group's name, today's "Leave at", a link to Today and one button, "Confirm the plan". It doesn't repeat the plan. Someone who's signed out signs in first.
- The button confirms the mail's plan, with the leaving time that the page shows and no note, and then opens Today. People are mailed as for any confirmation. It works for whoever is the host by then, even if the mail went to someone else.
- In place of the time and the button, the page gives the first of these reasons that applies: the link is for another day, the plan is confirmed, someone else is the host, today isn't scheduled, "Leave at" has come, the clocks skip "Leave at" today, the answers have changed or been reopened since the mail, or the plan has a table at a removed place. As in the review, a first answer of "Not today" is no change.
- If the answers have changed since the mail, the link's page says so and links to Today, and that host isn't mailed again.
- The page follows changes without a reload. A press that comes before it has heard is refused for the same reasons, or if the time that it showed has passed.
