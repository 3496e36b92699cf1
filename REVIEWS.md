# Reviews

Bugs 1 to 4 and point 10 below have since been mended. NOTES.md now gives points 2, 11, 12 and 13 as rules.

## 2027-01-08, at 95282a6
I drove the built server from Chromium, at desktop and phone sizes, and used scenes for bad networks. I tried listing people late, stale screens, double taps, edits that collide, odd names and dates, a stranger, invitations across roles, a repeat after a restart, and 150 relatives with 200 requests. About 7,000 random calls never broke the brief's rules on the board, and none got a 500. Both bugs are in the page.

“The Lees and Wus” is a session of Ada and Ben, of The Lees, and Cy, of The Wus, with all three here. “List Kai” means in The Lees, with “Add them to their household's photographs” ticked.

### Bug 1. After someone else's change, “Mark as taken” can mark a shot that nobody posed
**Input.** In the Lees and Wus, ask for “Ada and Ben”, “Ada and Cy” and, for (c), all three. The photographer has “At the studio” open, with “Ada and Ben” up next. The customer lists Kai, so “Ada and Cy” is up next. The photographer does one of these, and then presses “Mark as taken” once:
- (a) Opens “Running order” or “Plan”, and comes back by the link, with no reload. It's the same if Kai is listed while they're on “Running order”. Seen in Chromium.
- (b) Has pressed “Send home” for a fourth relative who is in no shot, and that call is still on its way when Kai is listed. Seen in scenes with `:late_request(2s)`, `:lost_reply(1)` and `:offline`, but not with `:late_reply(2s)`.
- (c) Waits 11 minutes, and skips the shot of all three. Seen in a scene. After a wait of 5 seconds, the press is stopped.

**Right answer.** The press saves nothing and says so. NOTES.md says, “After someone else has changed what's up next, the first press of ‘Mark as taken’ saves nothing and says so”. README.md's Limits say that only a reload forgets a stop, and case 4 of the ticket asks for this one. The press is stopped if the photographer does nothing in between, and a stop for their own tick does outlast (a).

**What it did.** Each time, “Ada and Cy” was marked as taken, with no warning. Cy is then shown as free to go home, and has been in no picture.

### Bug 2. Typing the next name during a save puts that person in the wrong household's photographs
**Input.** In Chromium, with 1 s of network delay, open the sample's “Who's coming?”. List Sam in The Parks with the box ticked, and wait for the message. Change the household to The Okafors, type Kai and press Enter. Type Lia before Kai's message appears. Once it has, press Enter.

**Right answer.** Lia is listed in The Okafors, and added to “The whole family” and “The Okafors”, as she is if she's typed after the message. The dialog keeps the household from one person to the next, which case 2 of the ticket relies on, and nobody touched that field after Kai.

**What it did.** As Kai's message appeared, the household went back to The Parks by itself, with the box still ticked. The next message was: Added Lia to the list, and to “The whole family” and “The Parks”. She isn't in “The Okafors”.

If Kai is the first to be listed, the household goes blank and the box disappears. The message is then “Added Lia.”, and she has no household and is in no photograph. I saw that with 300 ms of delay too. The household is also lost with the box unticked.

### For the owner to decide
I saw each of these. The notes allow them or say nothing, but they could hurt a user. In the first three, the Lees and Wus have one request, “The Lees”, for Ada and Ben.
1. **A retake or an Undo goes ahead without the late relative.** Take “The Lees”, and list Kai, who is added “to no photograph”. Press Retake, or Undo. The shot is wanted again with just Ada and Ben, and Kai is free to go as soon as he's here. That's the miss that the ticket set out to prevent.
2. **The message can name a photograph that won't be taken.** Skip “The Lees”, send Ada home, and list Kai. The reply names “The Lees”, but it stays skipped, even once Ada is called back, and Kai is free to go. This is an open question in NOTES.md.
3. **Listing someone can erase the record of a picture.** Take “The Lees”, press Retake, and list Kai. He doesn't come, so go on without him, and skip the retake. The shot is “Skipped” and isn't counted as taken, though Ada and Ben have their picture. One tick does this to every such retake of the household, and the message doesn't say so.
4. **Two more ways to mark a shot that wasn't posed.** In bug 1, the press isn't stopped if the photographer lists Kai themselves, which the notes don't cover, or if they reload the page, which README.md admits.
5. **“Keep mine” takes the late relative out again.** The customer edits “The Lees” and ticks Cy, while the photographer lists Kai. Her save is stopped, but the warning is beside Cy, and doesn't say that Kai was added. “Keep mine” saves the request without him.
6. **O'Brien and O’Brien are two households.** They differ only in the apostrophe, and phones often type the curly one. A relative who is listed with the other kind isn't offered the box.
7. **A time after midnight ranks first,** as README.md admits. In a session at 23:30, Ben, who leaves at 00:15, goes before Ada, who leaves at 23:45. The running order warns that he must leave by 12:15 AM, “but wouldn't be finished until 11:33 PM”.
8. **Anyone who joins can fill the server's memory,** as README.md admits. One new account added 90 MB in three minutes, with 50 of the largest sessions.

## 2027-01-08, at 20a056a
I looked where the review above didn't, with the built server and Chromium. The program hasn't changed since, so that review's bugs are still open. I found two more, both in the page and both smaller.

These were fine:
- **Saved data.** I made 45 random sessions with each of two earlier builds (eb02863 and dba680c), killed the server and opened them with this one. The shots, the order and everyone's status were the same, and 3,600 more random calls got no 500.
- **Size.** I took all 200 shots of the largest session, listed 3,000 sessions, and pressed “All here” for 150 people.
- **Accounts.** I tried invitation links, joining while invited, two admins disabling each other at once, and being demoted or disabled with the studio open.
- **The page.** I tried printing in light and dark, far time zones, half-typed times, the table of sessions, ticking while offline, a held Enter key, and double taps on Retake, Undo, “Send home” and “Make photographer”. A stop for someone else's change outlasted a frozen tab, a dropped line and a restart.

`stet release` passes. I couldn't try `--verify`, `stet deploy docker` or out/backup, which need tools that this copy of Stet lacks.

### Bug 3. The photographer's own tick doesn't stop the next press if they open “Your account” while it's being saved
**Input.** Open the sample's “At the studio” with just Nana Rosa and Papa Luis here, so that “Rosa and Luis” is up next. With 300 ms of network delay, press “All here” for The Riveras, and half a second later the avatar, which opens “Your account”. Wait, go Back, and press “Mark as taken” once. The page isn't reloaded. With 1 s of delay, one tick is enough: Isla's, once Marco and Priya are here.

**Right answer.** The press saves nothing and says that “Up next” has changed. NOTES.md promises that after the photographer's own tick, “whatever they do in between”. The press is stopped if the ticks are answered before “Your account” is opened, or if they open “Plan”, “Running order” or “Sessions” in its place.

**What it did.** “The Riveras”, which nobody had posed, was marked as taken with no warning. Bug 1 does the same harm, but after someone else's change.

### Bug 4. A link in a relative's note pushes names in “Step in” off a phone's screen
**Input.** In the sample, tick everyone and take two shots, so that “The whole family” is up next. Change Dayo's note to `https://example.com/live/flight/UAL1234/history/20270108/1405Z/KORD/KSFO`, which has 72 of the 120 characters allowed. Open “At the studio” on a screen that's 390 pixels wide.

**Right answer.** “Step in” shows Joon, Mina, Theo, Priya, Isla, Dayo and Zuri, as it does with his usual note. The brief says that both see who steps in. “Plan” fits the screen even with a note of 120 letters and no space.

**What it did.** Everything in “Up next” ran past the right edge of its card and of the screen. Dayo's name was wholly off the screen, and Isla's was cut short. The next row began with Zuri, so nothing showed that a name was missing. Marco's name under “Stay put” was white on white, and the count of shots was cut off.

### For the owner to decide
I saw each of these. The numbers go on from the list above.

9. **A mistaken take can't be taken back once its Undo has gone, after ten seconds.** Mark a shot of Ada, Ben and Dee by mistake, notice later, and press Retake, which is the only way back. Dee then has to leave, so go on without her. The shot “Returns to ‘Taken’”, and Ada and Ben are free to go with no picture. Retake is refused while she's left out. Bugs 1 and 3 make such takes.
10. **An admin who is disabled can come back by an invitation that they sent earlier.** Bo, an admin, invites a second address of his own as an admin, and is then disabled. The link still works, and he signs in as an admin, who sees every session. The invitation can be deleted on the People screen first, but that doesn't say who sent it.
11. **A photographer can enable a customer whom an admin has disabled.** NOTES.md says only that a photographer can disable one.
12. **Undo makes a skipped request wanted.** Dee isn't here. Ask for Ada, Ben and Dee, and skip it. Ask for Ada and Ben, go on without Dee, mark that shot as taken, and press Undo. Count Dee in, and take Ada and Ben. The skipped shot is wanted again and waits for Dee, so Ada and Ben aren't free to go. Undo isn't among the ways that NOTES.md gives for that to happen.
13. **Yesterday can be booked.** In Sydney, at 04:49 on 9 January, a session for 8 January was accepted and listed under “Past”. NOTES.md says that a day that has passed can't be booked, but a test says that it can “until it's over everywhere”.
