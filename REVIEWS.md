# Reviews

## 2027-01-08, at 29b288f
Two small bugs. I found nothing that breaks a promise in SPEC.md or the ticket, loses saved data, or shows a group to an outsider.

### What I tried
- **The built server, against a brute-force model:** 2,500 random answers, dropouts, late joins, confirmations and reopenings by 7 people among 5 places, with five kills and restarts. Fairness, the numbers of seats, tables and favorites, the order of answers, and when there's a notice all agreed.
- **Mail, on the real clock with a stand-in relay:** 50 people, with 40-character Chinese names, emoji, line breaks and text that looks like a mail header. A kill between the reminder and the request. Mailboxes that the relay refuses or defers, which held up nobody else's mail by more than about a second.
- **The request's link:** signed out, mangled, for absurd dates, pressed eight times at once, with lost, late and repeated requests, offline, after a restart, and after a change of zone.
- **The page, in scenes:** a review that's open through a reload, midnight and a change of host; unsaved ticks after signing out or a rename; editing and clearing the schedule; old names of time zones; and long names on a phone.

### Bugs
1. **A full tie can go to a place that wasn't ticked first.**
   - Input: a new group adds Deli, and then Pho. Ann ticks Pho, and Bo ticks Pho. Then Bo adds Deli and stars it, and Ann adds Deli and keeps her star on Pho.
   - Right answer: Pho. Each place seats both, is one person's favorite and has never been visited, so NOTES.md gives the tie to "the one whose places were ticked first". Both had ticked Pho before anyone ticked Deli.
   - What it did: it sent both to Deli. The same answers give Pho if Pho was added to the list first. The plan is still fair, so the owner may prefer to reword the rule.
2. **The ballot gives the same warning twice.**
   - Input: Bo ticks Pho and Deli, stars Pho, and doesn't save yet. Ann removes Pho, or renames it.
   - Right answer: one warning, since one tick was dropped.
   - What it did: it showed "Pho has been renamed or removed, so it's no longer ticked." twice, even after a reload. The scene also notes that two rows in Ballot have the same key.

### For the owner to decide
I saw each of these. NOTES.md allows them all, but they could hurt someone. Unless a case says otherwise, the group is the ticket's Third floor.
1. **A lunch that's been eaten can be undone.** Ann confirms with no leaving time, which is how the review starts in a group with no schedule. At 16:00 Di leaves the group. Ann, Bo, Cy and Ed are mailed that the plan is off, and the next day History has neither table.
2. **A removed place is still confirmed, with no warning.** After the request is mailed, Pho is removed from the list, say because it's shut. Today doesn't say so, and the link's button still sends Ann and Bo there.
3. **A host may never be asked to confirm.** No request reached the host if Ann had mail off and Cy took over at 11:46, if Ann dropped out just after her request and Bo became the host, or, in a group of two, if the second answer came just after 11:45.
4. **The link loses its button even when the mailed plan is unchanged.** After the mail, Cy adds a tick for Sushi. The tables and the one left out are the same, but Ann has to go to Today. SPEC.md asks for the refusal. This belongs with the open question in NOTES.md.
5. **A wrong leaving time can't be mended once it comes.** At 11:30 Ann confirms for 11:31 by mistake. A minute later the lunch is final, and she can't reopen it, though she's the host and an organizer.
6. **Renaming a place rewrites its past.** The day after a lunch at Deli, Deli is renamed Steakhouse. History says that they ate at Steakhouse, and "Same as last time" ticks it with no warning.

## 2027-01-08, at 4f2f6aa
A second review, of what the first didn't try. Two more small bugs, both about names. I found no lost data, no panic, and no way for an outsider to see a group. The code hasn't changed, so the two bugs above are still open.

### What I tried
- **The built server in Chromium:** half-typed times, forms and questions that are open while someone else changes the same thing, double presses, slow and dead networks, nine tabs, plain HTTP by a local name, and 50 people on a small phone. The request's link from another site, and a group's page in another site's frame.
- **Accounts:** odd addresses, joining with one that's taken, a reset link after a change of password, Back after signing out, and whether one person's unsaved ticks reach the next to sign in.
- **A long past:** 400 lunches of 49 people among 20 places, written by a scratch copy with its date shifted, and then opened by the committed program. History had just the last 90, with the right people, even after 70 places were added and removed. Today took 5 ms, and History 23 ms.
- **The store:** cut short, with a flipped bit, with its journal missing, and opened by a second server. Each time the server refused to start, and said why.
- **A slow relay:** one that stalls on 9 of 23 mailboxes or defers 20, which held up the rest by a second at most, and one that takes 12 seconds over each mail. Every mail that it took arrived once.
- **Not tried:** backups and `stet deploy docker`, whose tool isn't in this copy of Stet.

### Bugs
1. **One place can be listed twice, and the group is then split between its two entries.**
   - Input: add "Işık" and then "IŞIK", which is the same Turkish word in capitals. Ann and Bo tick the first, and Cy and Di the second.
   - Right answer: "Işık is already on the list.", as for "Straße" and "STRASSE". NOTES.md says that no two places have the same name, "whatever their capitals or spacing".
   - What it did: it added both, and suggested two tables, saying "No place suits everyone". It also takes "İpek" with "ipek", and "Tacos" with a "Tacos" that ends in an invisible direction mark (U+200E), as pasted text can. Those last two entries look just alike.
2. **If a member is called You, people who have a seat are told that they're left out.**
   - Input: a member's name is You, which is a real given name and surname. Ann and Bo tick Pho, Cy and Di tick Deli, and You ticks Sushi. Bo opens Today, and Ann confirms.
   - Right answer: Bo can tell that it's someone else who's left out, since everyone should see where they're going.
   - What it did: Bo's page said "Left out: You didn't tick either place.", both before the confirmation and beside "You're going to Pho" after it. The seats themselves were right.

### For the owner to decide
I saw each of these. They may be meant, but they could hurt someone.
1. **Someone who's been removed can still put words on the group's screens.** They change their account's name, say to "Ann is a thief", and History shows that at each lunch that they went to in the last 90 days. No organizer can undo it.
2. **Leaving just before being removed keeps the link working.** Flo leaves while "Remove Flo?" is open, which says that the link will be replaced. Ann presses Remove and is told only "They're no longer in the group." Flo then rejoins by the old link.
3. **Two members with the same name can't be told apart.** People shows two rows that read "Sam", and the question is just "Remove Sam?", so an organizer could remove the wrong one.
4. **"Subway" and "Sub Way" are two places,** and can split the group as in bug 1. The tests expect that, but "whatever their capitals or spacing" in NOTES.md reads as if they were one.
5. **An answer that's waiting for the network can't be taken back.** Offline, Bo presses "I'm in" and then "Not today". The form is dimmed and ignores the second press, and he's seated with Ann once he's online again.
