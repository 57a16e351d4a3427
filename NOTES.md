# Notes

## Rules that always hold
### The plan
- The group is never split, and nobody is left out, while one place suits everybody.
- Nobody is sent somewhere they didn't tick.
- Nobody is sent to eat alone.
- There are never more than two parties.
- No plan that keeps those rules leaves fewer people out than the suggested one.
- Everyone who's going has one answer, and their favorite is one of the places that they ticked.
- Nobody answers for someone else.
- Only today's lunch can be changed.
- A confirmed lunch becomes final at its leaving time, or four hours after its latest confirmation if it has none. From then on its people, seats and host never change, for as long as the group exists.

### The host
- Only the day's host confirms the plan.
- The host can't confirm a plan if someone has joined the lunch, dropped out or changed an answer since it was shown, whether on Today or in the request to confirm. Changing an answer and changing it back counts. Saving one unchanged, a first answer of "Not today", and joining the group without answering don't.
- The host never reopens a confirmed plan other than the one that they were shown when they pressed "Reopen answers". A later confirmation, even of the same seats, a dropout or a late join makes it another plan.
- Every member sees the notice that reopening would seat more people exactly when it would and the lunch isn't final, and reopening then seats as many as it said.
- Someone who's neither the host nor an organizer can change the host only to themselves, only if they're going, and only while the plan isn't confirmed.

### Lunch mail
- It goes only to a current member who has it switched on, and shows nobody else's address.
- No mail sends someone anywhere but to their seat in the plan that's confirmed when that try begins.
- Nobody gets a second request to confirm from a group in a day, unless it's unknown whether the first went. That's so even if the plan or the schedule changes, or they leave and come back. One that was dropped unsent doesn't count. Older releases didn't save who had one, so a group that had one on the day of an upgrade gets no more that day.
- Trouble with mail never holds up lunch.
- Opening a request's link changes nothing, however often it's opened.
- That link never confirms a table at a removed place.
- That link gives whoever holds it no rights. Only today's host, signed in, can confirm, and an outsider learns nothing from its page.

### Drawing the tables
- Wherever two tables are drawn, they're side by side if there's room for both, and they never touch. A table needs room for its place's name on one line and each side's chairs in one row, so large parties are stacked sooner.

### Who may see and do what
- **A visitor** can make an account, sign in and reset their password.
- **Anyone with an account** can change their own name, start a group, and join one by its invitation link. They see nothing of a group that they aren't in, except its name and size if they hold its link.
- **A member** sees the group's people, link, schedule, places, answers, plans and past lunches. They can edit the places, answer for themselves, switch their own lunch mail on or off, and leave. If they're going, they can take over as host while the plan isn't confirmed.
- **The day's host** can also confirm the plan, reopen it and hand the job to anyone who's going.
- **An organizer** can also rename the group, set its time zone and its schedule, replace its link, remove people, make other organizers and make anyone who's going the host. Whoever starts a group is its first organizer.
- Nobody sees anyone else's email address.

## Other rules
### Choosing the plan
- The group stays at one table when two would seat nobody more. Other ties go to the plan that gives the most people their favorite, and then to the one whose places were visited least recently. Two pairs are compared by the later visit of each, and then by the earlier.
- Any tie that's left goes by rank. Places rank by the earliest answer that ticks them now, and within one answer by the order in which they were added to the list. Two pairs are compared by the lower-ranked place of each, and then by the higher, so the second and third places beat the first and fourth.
- Answers are in the order in which people said that they were going. Changing an answer or joining a table doesn't lose someone their turn.
- Someone who ticked both places goes to their favorite, or to the smaller party if it's neither. If a table would be left with one person, the last to answer who can keep them company does.
- Ticks that aren't saved stay in their tab until the day ends, the tab is closed or the person signs out. One whose place is renamed or leaves the ballot is dropped, and the person is told.
- "Same as last time" ticks what the person had ticked at their latest confirmed lunch.

### Hosting and confirming
- The first to answer is the host. If the host drops out, whoever answered earliest takes over. A change of host changes no answer and no seat, and closes the former host's review.
- The host's review has a leaving time, which starts as today's "Leave at" if that's still ahead, and otherwise blank. It has to be blank, or a whole minute that's later today. Everyone sees it on the confirmed plan, by the clocks in the group's zone. Changing the schedule or the zone doesn't move that moment.
- The review says when the lunch will be final, and Today says that it is without a reload. A blank leaving time is never shown or mailed.
- Once the plan is confirmed, answers are closed until the host reopens them, but anyone can drop out, and someone who has no seat can join a table, which counts as ticking its place. The plan stands for as long as it's fair. A dropout or a late join that would break a rule sends it back to the host.
- The host's note and the leaving time go when the plan is reopened or falls through.
- The notice about reopening is beside the plan, as in "Reopening would seat 6 of 6. This plan seats 5." Those are how many the reopened plan would seat, how many are going, and how many are seated now. It comes and goes without a reload, and takes no account of favorites.
- If reopening is refused, the host is told and can ask again. Reopening a lunch that's already open does nothing, and a tab that sees it open withdraws the question.

### Groups and people
- A day runs from midnight to midnight in the group's time zone, which starts as its founder's. A change of zone that would change the date is refused if either day has answers, including "Not today".
- A group has up to 50 people and 20 places, counting removed ones that are ticked today, and a person is in up to 10 groups.
- Wherever a screen or a lunch mail names someone other than its reader, and that name is You in any capitals, " (coworker)" is added. Spaces around the name and invisible characters in it make no difference.
- Someone who leaves or is removed drops out of today's lunch, unless it's final. Removing someone also replaces the invitation link.
- The only organizer can't leave while others remain. When the last person leaves, the group is deleted.
- Past lunches, and the counts of visits, cover the confirmed plans of the last 90 days. Older lunches are hidden, and kept until the group is deleted.

### Places
- A place can't be added or renamed with the name of another in its group. Comparing names ignores capitals, all spaces and invisible characters, and counts I, ı, İ and i as one letter. Other accents and punctuation count, even the shape of an apostrophe. A name is shown as it was typed, and one with nothing visible is refused as a blank one is.
- An older list may have two places with one name. One that's removed can't come back while its twin is listed. If both are removed, adding one's exact spelling brings back that one.
- A place can't be renamed on a day when someone else has ticked it.
- A removed place stays on today's ballot for as long as someone has it ticked, and the host can still confirm a table there on Today. It's marked "Removed from the list" on the ballot, at its table on Today and in the review, without a reload, and in a request's plan. Removing it changes no answer or seat, and mails nobody.
- Adding a removed place's name again brings it back in that spelling, unmarked and with its visits. Once a group has saved over 60 places, the removed ones that aren't ticked in any lunch are deleted.

### The schedule
- A group starts with no schedule. One has at least one day of the week, and three times, each later than the last: "Ask at", "Answer by" and "Leave at". They're whole minutes in the group's zone. On scheduled days, Today shows the last two while the plan isn't confirmed.
- At "Ask at", each member who hasn't answered is mailed a reminder, even if the plan is confirmed, since they can still join a table. "Not today" is an answer. The reminder goes at most once a day, whatever is done to the schedule, but an "Ask at" that came with nobody to mail comes again if it's moved later.
- From "Answer by" until "Leave at", whenever the plan seats someone and isn't confirmed, even after a reopening, the host is mailed their one request to confirm it. If "Answer by" is moved later, new requests wait for it. Nothing is confirmed for the host, and answers stay open.
- A time that's already past when the schedule or the zone is saved waits for the next scheduled day, but requests go on if today's "Answer by" hasn't moved. Clearing the schedule and setting it again counts as moving it.
- A scheduled time that the clocks skip comes as they jump, and one that they repeat comes the first time. A leaving time that they skip is refused, and one that they repeat is the first that's still ahead.

### Mail
- When a plan is confirmed, everyone who's going, except whoever confirmed it, is told their place, who's with them, the leaving time and the note. Someone who's left out is told so and where the tables are, with the same time and note.
- When it's reopened or falls through, everyone who's still going, except whoever caused that, is told that it's off, and who the host is. An organizer whose removal of someone undoes the plan counts as its cause. A dropout or a late join that leaves it standing mails nobody.
- "Mail me about lunch" is on the People screen, for each group. It starts on, even for someone who left and came back, and doesn't affect mail about an account.
- Each mail has one recipient, names the group, links to Today, and says where the switch is. Its times are on a 24-hour clock, in the group's zone.
- Unsent mail is tried again, even after a restart, with the facts as they then stand, so a late request goes to whoever is the host by then. A mail may repeat only if it's unknown whether it went.
- A mail that no longer applies is dropped, going by the schedule as it then stands:
  - a reminder once its reader has answered or "Answer by" has come
  - a request once the plan is confirmed or seats nobody, or "Leave at" has come
  - either of those if today is no longer scheduled
  - the confirmation of a plan that's been undone, "it's off" once another has been confirmed, and either of those to someone who's no longer going
  - anything about a lunch that's final or a day that's over

### Confirming from the mail
- The request gives the plan as it stands at that try, and calls it a suggestion: each table's place and people, who's left out, and who hasn't answered. A list with nobody in it is omitted. Then comes a link, "Confirm this plan". If the plan or its marks change before the relay takes the mail, it's written again.
- The link opens a small page with the group's name, today's "Leave at", a link to Today and one button, "Confirm the plan". It doesn't repeat the plan. Someone who's signed out signs in first.
- The button confirms the mail's plan, with the leaving time that the page shows and no note, and then opens Today. People are mailed as for any confirmation. It works for whoever is the host by then, even if the mail went to someone else.
- In place of the time and the button, the page gives the first of these reasons that applies: the link is for another day, the plan is confirmed, someone else is the host, today isn't scheduled, "Leave at" has come, the clocks skip "Leave at" today, the answers have changed or been reopened since the mail, or the plan has a table at a removed place. It follows changes without a reload. A press that comes before it has heard is refused for the same reasons, or if the time that it showed has passed.
