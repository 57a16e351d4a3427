# One Table or Two

A lunch picker for coworkers. Each day, those going out tick every place they'd accept and star a favorite. If one place suits everyone, they all go there. If not, the app finds the two that leave the fewest people out. The day's host confirms the plan, and everyone sees where they're going and with whom.

An organizer can give the group a schedule, which reminds those who haven't answered and asks the host to confirm. Until it's time to leave, each new host is asked too, once. That request gives the plan, and links to a page that confirms it with one press. People are mailed when a plan is confirmed or is off, and the lunch is final once its leaving time has come. The app can't know when people ate, so a plan with no leaving time is final four hours after it's confirmed. Until then, a dropout can undo it even if they've eaten.

    stet run --watch    # serves it at http://127.0.0.1:8081, and prints the mail that it would send
    stet test           # these two need Node 22.15 or later
    stet prove

It needs no settings. Make an account with the code that's printed, start a group, add some places, and send your coworkers the link from People. Each group runs itself, so the site has no admin. NOTES.md has the rules.

## What's proved
These are about the server. Nothing about the page is proved. A plan's *revision* is a number that tells it from the day's other plans, and a lunch that's *final* can no longer be changed.

### The plan
- **Every plan is fair.** No plan, suggested or confirmed, splits the group while one place suits everybody, sends someone where they didn't tick, or has more than two parties. Nobody is listed twice, and whoever is sent somewhere has another person with them. If anyone is going, one of them is the host.
- **An unconfirmed plan leaves the fewest out.** After each change, no fair plan for the same answers would seat more people.
- **An accepted answer is saved, and nobody else's changes.** It has just your ticks and your favorite. Dropping out takes you off the plan. Joining a table adds that tick, and seats you there unless the plan falls through.
- **A tick can't count for a place that's been renamed since.** The server accepts a tick or a late join only if the place has the name that was sent with it.
- **A confirmed plan survives a dropout or a late join just when it would still be fair,** and then nobody else moves.
- **The notice that reopening would seat more people is right.** The server sends it just when that's so and the lunch isn't final. Its counts of those going and those seated are right, and reopening then seats as many as it said.
- **A confirmed lunch becomes final** just when its leaving time comes, or four hours after it was confirmed if it has none. While the plan stands, nothing moves that moment.
- **A final lunch keeps its answers, seats, host, leaving time and note** for as long as its group exists. Its people and places can still be renamed. Before it's final, the leaving time stays the same while the plan stands, and goes when it doesn't.

### The host
- **The host confirms only the plan that they name.** The server accepts a confirmation just when it's from the day's host, it names the revision of today's plan, that plan seats someone and isn't confirmed yet, and any leaving time is still ahead today. Confirming moves nobody, and saves that time. Any change to the plan, or to the answer of someone who's going, raises the revision.
- **A mail's link confirms only the plan that it names, and gives no rights.** The server offers its button just when the host could confirm that plan as above, none of its tables is at a removed place, today is scheduled, and "Leave at" hasn't come and isn't skipped by the clocks. It offers that time with the button. A press is accepted just when there's a button and the time that's sent is still ahead. It saves that time and no note, and moves nobody. A press by anyone else, for another revision or on a confirmed plan leaves the lunch as it was.
- **The host reopens only the plan that they name.** The server reopens today's confirmed plan just when it isn't final and the day's host names its revision. Naming any other revision changes nothing. No revision is confirmed twice, even with the same seats.
- **Anyone who's going can take over, until the plan is confirmed.** The host or an organizer can hand the job to anyone who's going, until the lunch is final. The server accepts no other request to change the host, and these change no answer and no seat. Otherwise the first to answer is the host, and a host keeps the job for as long as they're going.

### Lunch mail
Each of these holds when a try to send the mail begins.
- **It goes only to a member who wants it.** Each try sends at most one mail, with one recipient. They're in the group and have their switch on, and the lunch is today's and isn't final.
- **It's about the right people and places.** A seat is the reader's own in the confirmed plan, with just the others at that table. "No seat" lists just the plan's tables, and "it's off" names the host of a plan that isn't confirmed. A reminder is for someone who hasn't answered. A request to confirm is for the host, and has just the plan's tables, their people and those left out, along with its day and revision.
- **The check for mail that no longer applies is right.** Of mail about today's lunch, if that isn't final, it keeps just these: a confirmation or "it's off" while its reader is going and that's the latest news, a reminder until they answer or "Answer by" comes, and a request while there's a plan to confirm and "Leave at" hasn't come. Even then, a request isn't sent to a host who's on record as having had one that day.

### Who may do what
- **Nobody acts for someone else.** Nobody answers for another person, sets their name or changes another member's mail switch.
- **Only a group's members change its places and lunches,** and only today's lunch changes. Only its organizers change its settings or its schedule, promote people or remove others.
- **Other changes don't spoil today's lunch.** Someone who leaves or is removed drops out of it, unless it's final. A place keeps its name while someone else has it ticked today. A change of time zone leaves today's answers alone.
- **Deleting a group deletes its lunches and places.** Clearing out removed places spares any that's ticked in a lunch.
- **An outsider learns nothing by asking about a group.** They get the same refusal whether or not it exists. Invitation links aren't covered.

The first three rules under this heading are also checked on every save.

### Where the proofs stop
- They're about calls that return, and don't rule out a panic. They trust Stet's store and its sign-in.
- Finding the date in a group's time zone, whether that day is scheduled, and when its scheduled times come, is only tested.
- "Final" goes by the server's clock, so setting that back could open the lunch again. A plan with no leaving time that was confirmed before the four-hour rule never becomes final, though it can only be changed on its day.
- That two names of places are the same just when they differ in capitals, spaces, invisible characters or the dot on an i is only tested.
- Leaving the fewest out, surviving a dropout or a late join, and who's the host when nobody chooses, are proved of each way to change a lunch in src/lunch.stet. That the routes use the right one is only tested. A lunch that's read from the disk is checked for fairness, and not for leaving the fewest out.
- The proofs about mail don't reach the text that's sent. Its words, names, times, note, links, address, marks on removed places and list of who hasn't answered are only tested. So is that the sender keeps and drops just what the check says.
- That a day's reminder goes at most once, and its request at most once to each person, is only partly proved. By the schedule's record, the reminder is due at most once a day, and each is due only between its time and the next. No change can make a saved record forget a reminder, or who had a request. Keeping that record in step with the mail is only tested, as is that a group's requests go one at a time. A mail can arrive twice if it's unknown whether the first try went.
- The proof about outsiders covers the routes that src/privacy.stet lists, which today is all that take a group and no invitation code. It says nothing of timing, or of what someone learns by asking about a group of their own.

## What's only tested
- That the server accepts a valid answer or late join, and refuses a place that isn't on the list. That a favorite is one of the ticks is checked whenever an answer is made or read.
- That mail is queued for the right people at the right time, including a request for each host who has a plan to confirm, and is sent, even through outages, restarts and changes of the clocks. That it shows nobody else's address.
- That a valid schedule is saved, and that what older releases saved still opens. A schedule's own rules are checked whenever one is made or read.
- That the page shows the saved plan, its host, its times, its notice and which places have been removed, and offers "Take over" to the right people. That it sends the revision that the host was shown, to confirm or to reopen, and the name that each place had when it was ticked.
- That opening a mail's link changes nothing, and which reason its page gives for having no button. That the page sends the link's revision and the time that it shows, comes after signing in, and fits a phone.
- That a member called You is never taken for the reader. The compiler also checks that only the function which marks that name calls the one that looks names up.
- How ties are broken, between places and between pairs, and who sits at which of two tables.
- That people stay in the order that they answered in, which decides who takes over as host.
- That joining takes the current link, that no group's data shows up in another's, and that no reply has an email address. The compiler also checks that only src/access.stet and the store's rules can open a group's saved settings, places and lunches.
- The limits on people, places and groups, that removed places don't pile up, and that a group keeps an organizer.
- Everything else on the page, and what happens with races, lost replies, crashes and midnight.

## Where to read
Start with src/seating.stet, which says what makes a plan fair. src/planner.stet finds the best one, and src/lunch.stet has each way that a day's lunch can change. The terms of its claims are in src/lunch_promises.stet. src/state.stet has what's saved, and src/access.stet says who may see it. Lunch mail waits in src/outbox.stet, src/letters.stet decides what each try says, and src/lunch_mail.stet sends it. src/reminders.stet keeps to the schedule, and src/confirm_link.stet answers a request's link. Most other files in src/ export what the screens in site/src/ call.

The page uses Stet's look, tables, dialogs, menus, toasts, tooltips, combobox, avatars and icons. The ballot keeps its unsaved ticks in a storage slot, and not with `drafts.Autosave`, since its form has no draft to edit. It is a list of checkboxes, and not a MultiSelect or a data table, since people need to see every place at once, and each has a star as well as a tick. The schedule's days and times, and the mail switch, are the browser's own fields.

## Putting it online
Stet's pages are experimental, and `stet doc KNOWN.pages` lists their known bugs.

For a hosting service, run `stet release --verify --target x86_64-linux-gnu` and then `stet deploy docker`, which adds a Dockerfile and out/backup. Ship everything in out/, and give it these settings. `stet doc DEPLOY BACKUPS` has the rest.
- HOST=0.0.0.0 serves other machines, and PORT is 8080 by default. HOSTS lists the names that people call it by, separated by commas, such as notes.example.com or a router's nas.lan or nas.fritz.box. The server refuses any other, apart from an address or a local name such as localhost.
- STET_BEHIND_PROXY=https says that a proxy in front of it handles TLS. With no proxy, as on a local network, set it to `none`. Passwords and cookies then travel unencrypted.
- DATA is the folder that it saves in, which has to be on a disk that lasts. After the first start, set DATA_THERE=1, so that it won't start empty if that disk is missing. Back it up with `out/backup --from FOLDER --to NEW_FOLDER`, and never with cp.
- SMTP is the mail relay's HOST:PORT, and SMTP_LOGIN is user:password@HOST if it needs a login. MAIL_FROM is the sender's address, and SITE_URL is where a mail's links lead. Lunch mail uses the same settings. Nobody can make an account without mail, so to try a built server on your own machine, set SMTP=log, which prints it.
