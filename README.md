# One Table or Two

A lunch picker for coworkers. Each day, those going out tick every place they'd accept and star a favorite. If one place suits everyone, they all go there. If not, the app finds the two that leave the fewest people out. The day's host confirms the plan, and everyone sees where they're going and with whom.

    stet run --watch    # serves it at http://127.0.0.1:8081, and prints the mail that it would send
    stet test           # these two need Node 22.15 or later
    stet prove

It needs no settings. Make an account with the code that's printed, start a group, add some places, and send your coworkers the link from People. Each group runs itself, so the site has no admin. NOTES.md has the rules and the open questions.

## What's proved
- No plan, suggested or confirmed, splits the group while one place suits everybody, sends someone where they didn't tick, sends someone to eat alone, or has more than two parties. That still holds after people drop out or join late.
- If two or more are going and a place suits them all, the planner seats them all at one table. In any case, no plan that keeps those rules leaves fewer people out than the planner's.
- A plan can be confirmed just when it seats someone, isn't confirmed yet, and the host names its current revision. Answering, dropping out and joining a table each raise the revision if they change any answer. Confirming moves nobody.
- Only a group's members change its places and lunches. Only its organizers change its settings, promote people or remove others.

## What's only tested
- That the server hands those rules the right person, answers and revision, and saves what they decide.
- That nobody is listed twice in a plan, and that the host is someone who's going.
- How ties are broken, and who sits at which of two tables.
- That nobody answers for someone else, and that only today's lunch changes. Both are also checked on every save.
- That joining takes the current link, and that outsiders learn nothing of a group's lunches. The compiler also checks that only src/access.stet and the store's rules can open a group's saved settings, places and lunches.
- Everything on the page, and what happens with races, lost replies, crashes and midnight.

## Where to read
Start with src/seating.stet, which says what makes a plan fair. src/planner.stet finds the best one, and src/lunch.stet has each way that a day's lunch can change. src/state.stet has what's saved, and src/access.stet says who may see it. Most other files in src/ export what the screens in site/src/ call.

The page uses Stet's look, tables, dialogs, menus, toasts, tooltips, combobox, avatars and icons. The ballot is a list of checkboxes, and not a MultiSelect or a data table, since people need to see every place at once, and each has a star as well as a tick.

## Putting it online
Stet's pages are experimental, and `stet doc KNOWN.pages` lists their known bugs.

For a hosting service, run `stet release --verify --target x86_64-linux-gnu` and then `stet deploy docker`, which adds a Dockerfile and out/backup. Ship everything in out/, and give it these settings. `stet doc DEPLOY BACKUPS` has the rest.
- HOST=0.0.0.0 serves other machines, and PORT is 8080 by default. HOSTS lists the names that people call it by, separated by commas, such as notes.example.com or a router's nas.lan or nas.fritz.box. The server refuses any other, apart from an address or a local name such as localhost.
- STET_BEHIND_PROXY=https says that a proxy in front of it handles TLS. With no proxy, as on a local network, set it to `none`. Passwords and cookies then travel unencrypted.
- DATA is the folder that it saves in, which has to be on a disk that lasts. After the first start, set DATA_THERE=1, so that it won't start empty if that disk is missing. Back it up with `out/backup --from FOLDER --to NEW_FOLDER`, and never with cp.
- SMTP is the mail relay's HOST:PORT, and SMTP_LOGIN is user:password@HOST if it needs a login. MAIL_FROM is the sender's address, and SITE_URL is where a mail's links lead. Nobody can make an account without mail, so to try a built server on your own machine, set SMTP=log, which prints it.
