# Who Stands In Next

A guide for a large family's portrait session. The customer lists her relatives and the groups that she wants, and gets a running order that warns her if an early leaver won't be finished in time. Someone who is listed late can be put in all their household's photographs with one tick. At the studio, the photographer ticks people off and marks shots as taken. Both see who steps in, who steps out and who is free to go home. If someone isn't coming or has to leave, the photographer can go on without them, and count them in if they turn up after all.

    ADMIN_EMAIL=you@example.com ADMIN_PASSWORD=… stet run --watch

Open http://127.0.0.1:8081, sign in as that admin, and press **Try a sample** for a family to practice on. Anyone who joins is a customer, and `stet run` prints the code that it would mail them. Admins make people photographers on the People screen, and can demote or disable each other. Running and testing need Node 22.15 or later.

[NOTES.md](NOTES.md) has the rules, and what was decided where the brief is silent.

## Limits
- **The app can't know which shot was posed.** “Mark as taken” marks whatever “Up next” shows. If the photographer's own tick, untick, leaving out or counting in, or someone else's change, has displaced the shot that it was showing, the next press saves nothing and says so. The press after that marks the new shot, so to mark the posed one, choose “Already taken” from its menu. Ticking people off at the start often costs that extra press. The photographer's own take, Undo, skip, pick, retake or putting back stops nothing, and reloading the page forgets a stop that was due.
- **A session can't run past midnight.** A time to leave is on the session's own day, so 00:15 ranks before 23:45.
- **One account can take about 150 MB of the server's memory,** with 50 of the largest sessions. There's no quota, and old sessions stay until they're deleted.
- **Anyone may join.** To make joining by invitation only, set `anyone_may_join` to `false` in share/joining.stet, and build and deploy again. Photographers and admins then invite people from the People screen.

## What's proved
`stet prove` shows these for every family and every list of requests. They're about calls that return, so they don't rule out a panic, or an endless loop outside the running order, and they trust Stet's store.

| Rule | Where |
|-|-|
| After any change, no wanted shot needs someone who is left out or has been sent home. Anyone who is here and isn't needed can be sent | src/lineup.stet, src/lineup/arrivals.stet |
| A relative starts as not here. Ticking, unticking, sending home, calling back, leaving out or counting in changes just that about just them, an edit changes just their details, and nothing else changes anyone. Someone can be removed just if they aren't here and no request that's marked as taken names them | src/lineup.stet, src/lineup/ |
| A request names at least one person, and only people on the list. Any such request is accepted, up to 200, unless it names someone who is left out or was sent home. An edit may keep someone who is left out, but not add them | src/lineup.stet, src/lineup/requests.stet |
| A wanted request stays as it is until that very request is edited or removed, its shot is taken or skipped, it gains a new relative, or someone that it names is left out or counted in. Removing a relative takes only them out of it, and keeps it if it names anyone else | src/lineup.stet, src/lineup/ |
| Removing a relative makes each skipped request that named them wanted again, unless one of the rest has been sent home or a picture of just the rest is marked as taken. If all the rest are left out, it's set aside. Other skipped requests stay skipped | src/lineup/family.stet |
| A new relative who is added to their household's photographs is put in just the requests that aren't marked as taken and ask for all the rest of that household, and in none if it's blank or has nobody else. Each keeps its title, has no earlier picture, and is wanted, unless it was skipped and names someone who was sent home. Nobody else is added to a request or taken off one. Which spellings are one household, and that a request keeps its place, are only tested | src/lineup/households.stet |
| That's refused just if the list is full or has their name, and then nothing changes. Otherwise the reply has the titles of just the requests that they were put in, in the list's order. When the box is shown, and the message that the page makes of the reply, are only tested | src/lineup/households.stet, src/relatives.stet |
| Leaving someone out, or counting them in, never changes whom a request asks for, or its title. Until a request is taken, its shot has just those who aren't left out, and it's set aside just if that's nobody. That it keeps its place is only tested | src/lineup.stet |
| Anyone who hasn't been sent home can be left out, and then can't be ticked or sent home. A request that names them returns to its earlier take if it was waiting for a retake, and otherwise stays taken, wanted or skipped, unless it's set aside. Counting them in makes that one wanted or skipped as before. Leaving someone out frees nobody who is in a wanted request that has no picture | src/lineup/left_out.stet, src/lineup/arrivals.stet |
| A request that's marked as taken has just the people who were on the set for that take, and goes without just the others that it asks for. That holds when it returns to an earlier take too | src/lineup.stet, src/lineup/takes.stet |
| A picture can be put back for a retake just if nobody in it is left out, and nobody that its requests name has been sent home. An undo needs the same. Its requests then have everyone they name who isn't left out | src/lineup.stet, src/lineup/takes.stet |
| The suggestion is wanted, and everyone in it is here. If any shot is ready, one is suggested | src/order.stet |
| No ready shot has an earlier leaver than the suggestion, or has one as early and moves fewer people. The moves counted are the ones that people would be told to make | src/order.stet, src/steps.stet |
| A tie goes to the shot with the earliest request in the list. That the list stays in the order of asking is only tested | src/order.stet |
| “Up next” is the photographer's pick while that's ready, and otherwise the suggestion. A pick lasts until it's changed, any shot is taken, or no wanted shot has just its people, and then never comes back. The reason that's given for the choice is only tested | src/order.stet, src/steps.stet, src/lineup.stet, src/lineup/takes.stet |
| Requests that come to the same people are listed as one shot, and only those that are set aside have none | src/shots.stet |
| A shot can be marked as taken just when it's wanted and its people are here. That answers every request for those people, and no other | src/lineup/takes.stet |
| Skipping a shot returns each request that was waiting for a retake to its earlier take, and marks just its other wanted requests as skipped. Only a retake gives a request an earlier take, which it keeps, even through a second take that's undone, just while it asks for the same people or its shot has the same people | src/lineup.stet, src/lineup/takes.stet |
| A take puts just its people on the set, and unticking someone, sending them home or leaving them out takes just them off. Undoing the latest take brings back the set before it, less anyone who has left since. Nothing else changes the set, and everyone on it is here. That Undo still finds its take after a mix of other steps is only tested | src/lineup.stet, src/lineup/ |
| The running order has each wanted shot once, and begins with the one that's up next. After that, no shot goes ahead of one that beats it: by being ready, then by an earlier leaver, then by fewer moves. Ties among those, and the first shot while none is ready, are only tested | src/order.stet |
| Whoever is in both a shot and the one before stays put, and just the others step in or out. The first shot's cues start from the set | src/steps.stet |
| “Then free to go” names just those in a shot who are in no later one, so nobody before all their wanted shots. “Last shot for” names just those in the next shot who will be free to go once it's taken | src/steps.stet |
| The board that the page is sent has every relative as they're saved, each shot once, that next shot and that running order. It marks someone as free just when they're here and no wanted shot needs them, and a shot as waiting for just its people who aren't here. Each request that it lists under a shot has its saved progress, and names just those that it goes without. Its titles, its counts, its list of what's set aside and which shots it calls taken or skipped are only tested | src/board.stet, src/steps.stet |
| A customer can open only her own sessions, and never for the photographer's part. Only she or an admin can open one to delete it, and nobody is refused their own part. That each call asks for the right permission is only tested | src/access.stet |

The server also checks on every save that a customer changes only her own sessions, ticks nobody off, sends nobody home, leaves out and counts in nobody, takes, skips and picks nothing, gives no request a picture or changes who is in one, ends no pick whose shot stays wanted, and that no session changes hands (src/state.stet).

## What's only tested
Everything else, including how the page draws the board, when a press of “Mark as taken” is stopped, the list that “Go on without” shows and that a changed list saves nothing, that each call makes the change that it names, that names differ, what listing sessions costs, the running order's times, and accounts and invitations. `stet test` compares any mix of takes, skips, picks, retakes, undos, edits, arrivals, late listings, leaving out and counting in with a plain model (src/model.tests). It also plays the page as several people at once, with stale screens, races, lost replies and crashes. `stet test --scripts` also opens the built page in Chromium, and runs the largest session through the built server.

The order is chosen one shot at a time, as the brief says, so it may not have the fewest moves over a whole session.

## The code
Start at src/lineup.stet, which holds a family and its requests, and src/order.stet, which chooses the next shot. src/board.stet is what the screens in site/src/ are drawn from.

The page uses Stet's look, data table, dialogs, menus, tabs, toasts, tooltips, combobox, avatars and icons. It leaves out these parts:
- **MultiSelect.** A group is chosen from the whole family, laid out by household, so that it's plain who has been left out.
- **Sortable.** The order follows from the rules and changes as people arrive, so there's none to drag.
- **Shortcuts.** The photographer holds a camera and a phone, and a stray key shouldn't mark a shot as taken.
- **Tabs, for a session's three screens.** Those are links, so that each has an address.

## Putting it online
Stet's pages are experimental, and `stet doc KNOWN.pages` lists their known bugs.

For a hosting service, run `stet release --verify --target x86_64-linux-gnu` and then `stet deploy docker`, which adds a Dockerfile and out/backup. Ship everything in out/, and give it these settings. `stet doc DEPLOY BACKUPS` has the rest.
- HOST=0.0.0.0 serves other machines, and PORT is 8080 by default. HOSTS lists the names that people call it by, separated by commas, such as notes.example.com or a router's nas.lan or nas.fritz.box. The server refuses any other, apart from an address or a local name such as localhost.
- STET_BEHIND_PROXY=https says that a proxy in front of it handles TLS. With no proxy, as on a local network, set it to `none`. Passwords and cookies then travel unencrypted.
- DATA is the folder that it saves in, which has to be on a disk that lasts. After the first start, set DATA_THERE=1, so that it won't start empty if that disk is missing. Back it up with `out/backup --from FOLDER --to NEW_FOLDER`, and never with cp.
- ADMIN_EMAIL and ADMIN_PASSWORD add an admin. Use an address that's yours, since its mail can reset the password. If no admin can sign in, a new address adds another.
- SMTP is the mail relay's HOST:PORT, and SMTP_LOGIN is user:password@HOST if it needs a login. MAIL_FROM is the sender's address, and SITE_URL is where a mail's links lead.
