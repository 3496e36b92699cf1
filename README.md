# Who Stands In Next

This web app guides a large family through its portrait session. It puts the group photographs in order, and says who steps in, who steps out and who can go home.

Before the day, the customer lists her relatives and the groups that she wants, and notes anyone who must leave early. She gets a running order, which warns her if an early leaver won't be finished in time. At the studio, the photographer ticks people off as they arrive and marks shots as taken, and both of them see what comes next. The photographer can go on without someone who isn't coming, and a relative who is listed late can be put in all their household's photographs at once.

## Try it
You need Stet, and Node 22.15 or later. Run this in the project's folder. It starts the app on your own machine, with an admin to practice as.

    ADMIN_EMAIL=admin@example.com ADMIN_PASSWORD=just-for-practice stet run --watch

1. Open http://127.0.0.1:8081, and sign in as `admin@example.com` with the password `just-for-practice`.
2. Press **Try a sample**. It opens the plan of a family that has 12 relatives and 9 photographs.
3. Choose **At the studio**. It says “Waiting for people to arrive”.
4. Under “Who's here”, press **All here** beside the Grandparents. “Rosa and Luis” is now up next, and Nana Rosa and Papa Luis are told to step in.
5. Press **Mark as taken**. The screen says “1 of 9 taken”, and waits for more of the family.

Anyone who creates an account is a customer, and `stet run` prints the code that it would have mailed to them. An admin makes people photographers on the People screen. [NOTES.md](NOTES.md) has the rules that must always hold, and what else was decided where the brief, [SPEC.md](SPEC.md), is silent.

## Limits
- **The app can't know which shot was posed.** “Mark as taken” marks whatever “Up next” shows. If that has changed, the first press may be stopped with a warning, as NOTES.md describes, and the second marks the new shot. To mark the one that was posed, choose “Already taken” from its menu. Ticking people off at the start often costs that extra press.
- **Reloading the page forgets a stop that was due.**
- **The photographer's own changes on “Plan” needn't cause a stop,** so don't count on one. Today, one that changes “Up next” does.
- **Undo is offered for ten seconds.** After that, a mistaken take can only be retaken, and going on without someone in it returns it to “Taken”.
- **A reload while Undo is offered warns that a change may not have been saved,** though it was.
- **A retake or an Undo doesn't gain a relative who was listed after the take.** A retake that does gain one loses its picture.
- **“Keep mine” drops anyone who was added to that request meanwhile.** It's offered when two people have changed one request at the same time.
- **A straight and a curly apostrophe make two names, or two households.** Phones often type the curly one.
- **The order is chosen one shot at a time,** as the brief says, so it may not have the fewest moves over a whole session.
- **A session can't run past midnight.** A time to leave is on the session's own day, so 00:15 ranks before 23:45.
- **One account can take about 150 MB of the server's memory,** with 50 of the largest sessions. There's no quota, and old sessions stay until they're deleted.
- **An invitation that was sent before the app recorded senders stays** when its admin is disabled or demoted. Delete it on the People screen, or send it again, which makes it yours.
- **Anyone may join.** To make joining by invitation only, set `anyone_may_join` to `false` in share/joining.stet, and build and deploy again. Photographers and admins then invite people from the People screen.

## What's proved
`stet prove` shows that the rules below hold for every family and every list of requests. A *request* is a photograph that was asked for, and a *shot* is all the requests that come to the same people. A shot is *wanted* while it's still to take, and *ready* when it's wanted and everyone in it is here. The *set* is whoever is standing in front of the camera.

### The brief's rules
1. **A shot is suggested only when everyone in it is here.** If any shot is ready, one is suggested.
2. **Early leavers go first, and then the group that moves the fewest people.** Of the shots that are ready, the suggestion has whoever leaves at the earliest time of day. Among equals, it has the fewest people stepping in or out, and then the earliest request in the list.
3. **Requests that name the same people are one shot.** So are those that come to the same people once someone is left out. Every request has a shot, unless it's set aside because all of its people are left out.
4. **Nobody can be sent home while a wanted shot needs them.** That goes by the saved requests, so it covers one that was added after the photographer's screen loaded. Anyone who is here and isn't needed can be sent home.
5. **The right people are told to step in, step out and go home.** Whoever is in both a shot and the one before stays put, and only the others move. The first shot starts from the set. Someone is marked as free to go exactly when they're here and no wanted shot needs them.

### What the proofs leave out
- **Nothing about the page is proved.** That includes which shot a press of “Mark as taken” names, and which household a form sends.
- **It's only tested that each call makes the change that it names, and asks for the right permission.** Where a rule says that something can be done, a call may still refuse it because the screen was out of date.
- **It's only tested that requests stay in the order of asking,** and which spellings count as one name or one household.
- The proofs trust Stet's store. They don't rule out a panic, or an endless loop outside the running order.

### The other proved rules
**Relatives and requests** (src/lineup.stet, and family.stet and requests.stet in src/lineup/)
- No wanted shot ever needs someone who is left out or has been sent home.
- A relative starts as not here. Ticking, unticking, sending home, calling back, leaving out and counting in change only that person's status, and an edit changes only their details. Nothing else changes a relative.
- A request names at least one person, and only people on the list. Any such request is accepted, up to 200, unless it names someone who is left out or was sent home. An edit may keep someone who is left out, but not add them.
- A wanted request changes only if it's edited, removed, taken or skipped, if it gains a new relative, or if someone that it names is left out, counted in or removed.
- A relative can be removed unless they're here, or a request that's marked as taken names them. Only they are taken out of their requests, and each request that names anyone else is kept.
- Removing a relative makes their skipped requests wanted again. One stays skipped if any of the rest has been sent home, or a picture of just the rest is marked as taken. It's set aside if all the rest are left out. Other skipped requests stay skipped.

**Adding a new relative to their household's photographs** (src/lineup/households.stet, src/relatives.stet)
- They're put in exactly the requests that ask for all the rest of their household and aren't marked as taken. If the household is blank or has nobody else, they're put in none. Nobody else is added to a request or taken off one.
- Each of those requests keeps its title and is wanted, unless it was skipped and names someone who was sent home. One that was waiting for a retake loses its earlier picture.
- The server's reply has the titles of exactly those requests, in the list's order.
- Listing them is refused only if the list is full or already has their name, and then nothing changes.

**Going on without someone** (src/lineup.stet, src/lineup/left_out.stet)
- Anyone who hasn't been sent home can be left out, and then can't be ticked or sent home.
- Leaving someone out or counting them in never changes a request's title, or whom it asks for. Until it's taken, its shot has those who aren't left out. It's set aside exactly when that's nobody.
- Leaving someone out calls off each retake that names them, so its earlier picture stands. Their other requests stay taken, wanted or skipped, unless they're set aside. Counting them in makes a request that was set aside wanted or skipped, as it was before.
- Leaving someone out never frees another person who is in a wanted request that has no picture yet.

**Taking, skipping and retaking** (src/lineup.stet, and takes.stet, undo.stet, skips.stet and retakes.stet in src/lineup/)
- A shot can be marked as taken exactly when it's ready. That answers every request for those people, and no other.
- A request that's marked as taken records who was on the set for that take, and anyone else that it asks for as missing. That holds after a retake is called off too.
- A picture can be put back for a retake unless someone in it is left out, or someone that its requests name has been sent home. Those also stop an Undo. After either, its requests have everyone they name who isn't left out.
- A request that's waiting for a retake keeps its earlier picture, even if the retake is marked as taken and then undone. It loses the picture exactly when it gains someone, or loses someone who is in that picture. Only a retake gives a request an earlier picture.
- Skipping a shot marks its wanted requests as skipped, but one that has an earlier picture goes back to being taken.
- A take puts exactly its people on the set. Someone who is unticked, sent home or left out comes off it. Undoing the latest take brings back the set before it, less anyone who has left since. Nothing else changes the set, and everyone on it is here. That Undo still finds its take after other steps is only tested.

**What comes next** (src/order.stet, src/steps.stet, src/lineup/picks.stet)
- “Up next” is the photographer's pick while that's ready, and otherwise the suggestion. A pick ends for good when it's changed, when any shot is taken, or when no wanted shot has just its people.
- The running order has each wanted shot once, and begins with the one that's up next. After that, ready shots come first, then earlier leavers, then fewer moves. Ties among those, and the first shot while none is ready, are only tested.
- “Then free to go” names exactly those in a shot who are in no later one. “Last shot for” names exactly those in the next shot who will be free to go once it's taken.

**What the server sends to the screens** (src/board.stet, src/steps.stet)
- It sends every relative as they're saved, each shot once, and the next shot and running order that are described above.
- A shot is marked as waiting for exactly its people who aren't here.
- A request that's listed under a shot belongs to that shot, has its saved progress, and names exactly those that it goes without.
- The rest is only tested: that no request is missing from under its shot, that every relative is under a household, the titles and counts, what's set aside, which shots are called taken or skipped, and the reason that's given for “Up next”.

**Who may do what** (src/access.stet)
- A customer can open only her own sessions, and never for the photographer's part. Only she or an admin can open one to delete it. Nobody is refused their own part.

## What's checked on every save
These rules aren't proved, but the server refuses any change that breaks one (src/state.stet). No session changes hands, and a customer changes only her own. She can't tick anyone off, send them home, leave them out or count them in. She can't take, skip or pick a shot, or end a pick whose shot stays wanted. She can't give a request a picture or change who is in one, though her change can make a retake lose its earlier picture. An invitation is recorded as sent only by whoever made the call.

## What's only tested
Everything else is only tested. That includes:
- What the screens show, and the running order's times.
- When a press of “Mark as taken” is stopped.
- What “Who's coming?” keeps during a save, its tick box and its message.
- The list that “Go on without” shows, and that confirming a changed list saves nothing.
- That names differ, and what it costs to list sessions.
- Accounts and invitations, including which invitations end with their admin.

`stet test` compares any mix of a session's steps with a plain model (src/model.tests). It also plays the page as several people at once, with stale screens, races, lost replies and crashes. It draws mixes of changes, screens, waits and slow calls between two presses (src/stops.tests), and measures a session's screens in Chromium at a phone's width, with the longest texts (src/phone.tests). `stet test --scripts` also opens the built page in Chromium, and runs the largest session through the built server.

## The code
The server is in src/, and the page is in site/src/. Start at src/lineup.stet, which holds a family and its requests, and src/order.stet, which chooses the next shot. [AGENTS.md](AGENTS.md) says where the rest is, and where each rule is tested.

The page uses Stet's look, data table, dialogs, menus, tabs, toasts, tooltips, combobox, avatars and icons. It leaves out these parts:
- **MultiSelect.** A group is chosen from the whole family, laid out by household, so that it's plain who has been left out.
- **Sortable.** The order follows from the rules and changes as people arrive, so there's none to drag.
- **Shortcuts.** The photographer holds a camera and a phone, and a stray key shouldn't mark a shot as taken.
- **Tabs, for a session's three screens.** Those are links, so that each has an address.

## Putting it online
Stet's pages are still experimental. For a hosting service, run `stet release --verify --target x86_64-linux-gnu` and then `stet deploy docker`, which adds a Dockerfile and out/backup. Ship everything in out/, and give it these settings. `stet doc DEPLOY BACKUPS` has the rest.
- HOST=0.0.0.0 serves other machines, and PORT is 8080 by default. HOSTS lists the names that people call it by, separated by commas, such as notes.example.com or a router's nas.lan or nas.fritz.box. The server refuses any other, apart from an address or a local name such as localhost.
- STET_BEHIND_PROXY=https says that a proxy in front of it handles TLS. With no proxy, as on a local network, set it to `none`. Passwords and cookies then travel unencrypted.
- DATA is the folder that it saves in, which has to be on a disk that lasts. After the first start, set DATA_THERE=1, so that it won't start empty if that disk is missing. Back it up with `out/backup --from FOLDER --to NEW_FOLDER`, and never with cp.
- ADMIN_EMAIL and ADMIN_PASSWORD add an admin. Use an address that's yours, since its mail can reset the password. If no admin can sign in, a new address adds another.
- SMTP is the mail relay's HOST:PORT, and SMTP_LOGIN is user:password@HOST if it needs a login. MAIL_FROM is the sender's address, and SITE_URL is where a mail's links lead.
