# One Table or Two

This is a web app that helps coworkers choose where to have lunch. Each day, those who are going out tick every place that they'd accept, and star a favorite. If one place suits everyone, they all go there. If not, the app finds the two places that leave the fewest people out. The day's host confirms the plan, and everyone sees where they're going and with whom.

Whoever starts a group is its organizer, and can give it a schedule on the People screen. The app then mails a reminder to those who haven't answered, and asks the host to confirm.

## Try it
Start the server from this folder. It needs no settings, and saves in the folder data/.

    stet run

It prints each mail in the terminal instead of sending it, so one person can have several accounts with made-up addresses. A lunch takes two people, so you'll be Ann in an ordinary browser window, and Bo in a private one.

1. As Ann, open http://127.0.0.1:8080 and press **Create an account**. Enter `ann@example.com`, `Ann` and the password `a-long-password`, and press **Join**. Copy the code from the terminal, and press **Join** again.
2. Enter `Third floor` as the group's name, and press **Start the group**.
3. Open **Places**, enter `Pho` and press **Add to the list**. Add `Deli` too.
4. Open **Today**, tick Pho and Deli, star Deli, and press **I'm in**. Ann is the first to answer, so she's the host.
5. Open **People**, press **Copy the link**, and open that link in the private window. Make an account there for `bo@example.com` and `Bo`, as in step 1, and press **Join the group**.
6. As Bo, tick Pho and press **I'm in**. The plan is "One table for everyone", at Pho, since that's the only place that suits both.
7. As Ann, open **Today**, press **Review and confirm**, and then **Confirm the plan**.

Both windows now say "Lunch is on", and the terminal has Bo's mail: "You're going to Pho, with Ann."

Private windows share one sign-in, so for more people, choose **Sign out** from the account menu in Bo's window, and open the link again. To see two tables, have Ann press **Reopen answers**, and add two people who tick only Deli.

## What's proved
`stet prove` shows that these hold on the server, for every input.

- **Every plan is fair.** The group isn't split while one place suits everybody, nobody is sent where they didn't tick or to eat alone, and there are at most two tables.
- **The planner leaves the fewest people out.** No fair plan for the same answers would seat more. The server's notice that reopening would seat more people has the right numbers.
- **An answer that's accepted is saved as it was given,** and changes nobody else's. A confirmed plan survives a dropout or a late join just when it would still be fair.
- **Only the host confirms or reopens, and only the plan that they name.** Once the answers of those who are going have changed, an earlier plan can't be confirmed. The link in a mail gives no rights, and never confirms a table at a removed place.
- **Anyone who's going can take over as host** until the plan is confirmed.
- **A confirmed lunch becomes final** at its leaving time, or after four hours if it has none. Its answers, seats and host then never change.
- **Lunch mail is about the right people and places.** When a try to send it begins, it's for one member who wants it, and agrees with the lunch as it then stands. A request to confirm isn't sent to a host who's on record as having had one that day.
- **Only members change a group's places and lunches, and only organizers change its settings or remove others.** An outsider gets the same refusal whether or not the group exists, apart from invitation links.

The proofs trust Stet's store, its sign-in and the server's clock. They don't rule out a panic, which ends one request.

## What's only tested
`stet test` checks these on examples and simulated failures. Both commands need Node 22.15 or later, and the tests need Chromium.

- Everything on the page is only tested, including that it names the plan that the host was shown, and that two tables are drawn side by side when there's room and never touch.
- So is the text of each mail, that mail is queued for the right people at the right time, and that the record of who has had a reminder or a request is kept in step with it.
- So are the breaking of ties, who sits at which of two tables, that a valid answer is accepted, and that each request from the page leads to the right change to the lunch.
- So are time zones and schedules, comparing names, invitation links, the limits on sizes, and that no reply has an email address or another group's data.
- So are races, crashes, mail outages, and opening what older releases saved.

## Known limits
- The app can't know when people ate. Until a lunch is final, a dropout can undo it, and it's then missing from History. A plan with no leaving time that was confirmed before the four-hour rule can be changed until midnight.
- A wrong leaving time can't be mended once it has come.
- The link in a request loses its button if someone who's going changes their answer, even if the tables stay the same. The host then has to confirm on Today.
- The host can confirm a removed place on Today. The mail that gives people their seats, the "You're going to" card and the button to join that table don't say that it's removed.
- Renaming a place renames it in past lunches too, and "Same as last time" ticks it with no warning.
- If a place that you ticked and then starred is renamed or removed before you save, the ballot warns you twice.
- An answer that's waiting for the network can't be taken back until it has arrived.
- Two members may have the same name, and the screens don't tell them apart.
- Someone who has been removed can still change the name that History shows for them.
- If someone leaves just before they're removed, the invitation link isn't replaced. An organizer can replace it on People.

## Changing it
NOTES.md has the program's rules, and AGENTS.md says where each part of the code is.

The page uses Stet's look, tables, dialogs, menus, toasts, tooltips, combobox, avatars and icons. The ballot isn't a MultiSelect or a data table, since people need to see every place at once, and each has a star as well as a tick. It keeps unsaved ticks in a storage slot, and not with `drafts.Autosave`, since its form has no draft to edit.

## Putting it online
Stet's pages are experimental, and `stet doc KNOWN.pages` lists their known bugs.

For a hosting service, run `stet release --verify --target x86_64-linux-gnu` and then `stet deploy docker`, which adds a Dockerfile and out/backup. Ship everything in out/, and give it these settings. `stet doc DEPLOY BACKUPS` has the rest.
- HOST=0.0.0.0 serves other machines, and PORT is 8080 by default. HOSTS lists the names that people call it by, separated by commas, such as notes.example.com or a router's nas.lan or nas.fritz.box. The server refuses any other, apart from an address or a local name such as localhost.
- STET_BEHIND_PROXY=https says that a proxy in front of it handles TLS. With no proxy, as on a local network, set it to `none`. Passwords and cookies then travel unencrypted.
- DATA is the folder that it saves in, which has to be on a disk that lasts. After the first start, set DATA_THERE=1, so that it won't start empty if that disk is missing. Back it up with `out/backup --from FOLDER --to NEW_FOLDER`, and never with cp.
- SMTP is the mail relay's HOST:PORT, and SMTP_LOGIN is user:password@HOST if it needs a login. MAIL_FROM is the sender's address, and SITE_URL is where a mail's links lead. Lunch mail uses the same settings. Nobody can make an account without mail, so to try a built server on your own machine, set SMTP=log, which prints it.
