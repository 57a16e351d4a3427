# Reviews

## 2027-01-08, at 29b288f
Two small bugs. I found nothing that breaks a promise in SPEC.md or the ticket, loses saved data, or shows a group to an outsider.

### What I tried
- **The built server, against a brute-force model:** 2,500 random answers, dropouts, late joins, confirmations and reopenings by 7 people among 5 places, with five kills and restarts. Fairness, the numbers of seats, tables and favorites, the order of answers, and when there's a notice all agreed.
- **Mail, on the real clock with a stand-in relay:** 50 people, with 40-character Chinese names, emoji, line breaks and text that looks like a mail header. A kill between the reminder and the request. Mailboxes that the relay refuses or defers, which held up nobody else's mail by more than about a second.
- **The request's link:** signed out, mangled, for absurd dates, pressed eight times at once, with lost, late and repeated requests, offline, after a restart, and after a change of zone.
- **The page, in scenes:** a review that's open through a reload, midnight and a change of host; unsaved ticks after signing out or a rename; editing and clearing the schedule; old names of time zones; and long names on a phone.

### Bugs
1. **A full tie can go to a place that wasn't ticked first.**
   - Input: a new group adds Deli, and then Pho. Ann ticks Pho, and Bo ticks Pho. Then Bo adds Deli and stars it, and Ann adds Deli and keeps her star on Pho.
   - Right answer: Pho. Each place seats both, is one person's favorite and has never been visited, so NOTES.md gives the tie to "the one whose places were ticked first". Both had ticked Pho before anyone ticked Deli.
   - What it did: it sent both to Deli. The same answers give Pho if Pho was added to the list first. The plan is still fair, so the owner may prefer to reword the rule.
2. **The ballot gives the same warning twice.**
   - Input: Bo ticks Pho and Deli, stars Pho, and doesn't save yet. Ann removes Pho, or renames it.
   - Right answer: one warning, since one tick was dropped.
   - What it did: it showed "Pho has been renamed or removed, so it's no longer ticked." twice, even after a reload. The scene also notes that two rows in Ballot have the same key.

### For the owner to decide
I saw each of these. NOTES.md allows them all, but they could hurt someone. Unless a case says otherwise, the group is the ticket's Third floor.
1. **A lunch that's been eaten can be undone.** Ann confirms with no leaving time, which is how the review starts in a group with no schedule. At 16:00 Di leaves the group. Ann, Bo, Cy and Ed are mailed that the plan is off, and the next day History has neither table.
2. **A removed place is still confirmed, with no warning.** After the request is mailed, Pho is removed from the list, say because it's shut. Today doesn't say so, and the link's button still sends Ann and Bo there.
3. **A host may never be asked to confirm.** No request reached the host if Ann had mail off and Cy took over at 11:46, if Ann dropped out just after her request and Bo became the host, or, in a group of two, if the second answer came just after 11:45.
4. **The link loses its button even when the mailed plan is unchanged.** After the mail, Cy adds a tick for Sushi. The tables and the one left out are the same, but Ann has to go to Today. SPEC.md asks for the refusal. This belongs with the open question in NOTES.md.
5. **A wrong leaving time can't be mended once it comes.** At 11:30 Ann confirms for 11:31 by mistake. A minute later the lunch is final, and she can't reopen it, though she's the host and an organizer.
6. **Renaming a place rewrites its past.** The day after a lunch at Deli, Deli is renamed Steakhouse. History says that they ate at Steakhouse, and "Same as last time" ticks it with no warning.
