# Reviews

## 2027-01-08, at 95282a6
I drove the built server from Chromium, at desktop and phone sizes, and used scenes for bad networks. I tried listing people late, stale screens, double taps, edits that collide, odd names and dates, a stranger, invitations across roles, a repeat after a restart, and 150 relatives with 200 requests. About 7,000 random calls never broke the brief's rules on the board, and none got a 500. Both bugs are in the page.

“The Lees and Wus” is a session of Ada and Ben, of The Lees, and Cy, of The Wus, with all three here. “List Kai” means in The Lees, with “Add them to their household's photographs” ticked.

### Bug 1. After someone else's change, “Mark as taken” can mark a shot that nobody posed
**Input.** In the Lees and Wus, ask for “Ada and Ben”, “Ada and Cy” and, for (c), all three. The photographer has “At the studio” open, with “Ada and Ben” up next. The customer lists Kai, so “Ada and Cy” is up next. The photographer does one of these, and then presses “Mark as taken” once:
- (a) Opens “Running order” or “Plan”, and comes back by the link, with no reload. It's the same if Kai is listed while they're on “Running order”. Seen in Chromium.
- (b) Has pressed “Send home” for a fourth relative who is in no shot, and that call is still on its way when Kai is listed. Seen in scenes with `:late_request(2s)`, `:lost_reply(1)` and `:offline`, but not with `:late_reply(2s)`.
- (c) Waits 11 minutes, and skips the shot of all three. Seen in a scene. After a wait of 5 seconds, the press is stopped.

**Right answer.** The press saves nothing and says so. NOTES.md says, “After someone else has changed what's up next, the first press of ‘Mark as taken’ saves nothing and says so”. README.md's Limits say that only a reload forgets a stop, and case 4 of the ticket asks for this one. The press is stopped if the photographer does nothing in between, and a stop for their own tick does outlast (a).

**What it did.** Each time, “Ada and Cy” was marked as taken, with no warning. Cy is then shown as free to go home, and has been in no picture.

### Bug 2. Typing the next name during a save puts that person in the wrong household's photographs
**Input.** In Chromium, with 1 s of network delay, open the sample's “Who's coming?”. List Sam in The Parks with the box ticked, and wait for the message. Change the household to The Okafors, type Kai and press Enter. Type Lia before Kai's message appears. Once it has, press Enter.

**Right answer.** Lia is listed in The Okafors, and added to “The whole family” and “The Okafors”, as she is if she's typed after the message. The dialog keeps the household from one person to the next, which case 2 of the ticket relies on, and nobody touched that field after Kai.

**What it did.** As Kai's message appeared, the household went back to The Parks by itself, with the box still ticked. The next message was: Added Lia to the list, and to “The whole family” and “The Parks”. She isn't in “The Okafors”.

If Kai is the first to be listed, the household goes blank and the box disappears. The message is then “Added Lia.”, and she has no household and is in no photograph. I saw that with 300 ms of delay too. The household is also lost with the box unticked.

### For the owner to decide
I saw each of these. The notes allow them or say nothing, but they could hurt a user. In the first three, the Lees and Wus have one request, “The Lees”, for Ada and Ben.
1. **A retake or an Undo goes ahead without the late relative.** Take “The Lees”, and list Kai, who is added “to no photograph”. Press Retake, or Undo. The shot is wanted again with just Ada and Ben, and Kai is free to go as soon as he's here. That's the miss that the ticket set out to prevent.
2. **The message can name a photograph that won't be taken.** Skip “The Lees”, send Ada home, and list Kai. The reply names “The Lees”, but it stays skipped, even once Ada is called back, and Kai is free to go. This is an open question in NOTES.md.
3. **Listing someone can erase the record of a picture.** Take “The Lees”, press Retake, and list Kai. He doesn't come, so go on without him, and skip the retake. The shot is “Skipped” and isn't counted as taken, though Ada and Ben have their picture. One tick does this to every such retake of the household, and the message doesn't say so.
4. **Two more ways to mark a shot that wasn't posed.** In bug 1, the press isn't stopped if the photographer lists Kai themselves, which the notes don't cover, or if they reload the page, which README.md admits.
5. **“Keep mine” takes the late relative out again.** The customer edits “The Lees” and ticks Cy, while the photographer lists Kai. Her save is stopped, but the warning is beside Cy, and doesn't say that Kai was added. “Keep mine” saves the request without him.
6. **O'Brien and O’Brien are two households.** They differ only in the apostrophe, and phones often type the curly one. A relative who is listed with the other kind isn't offered the box.
7. **A time after midnight ranks first,** as README.md admits. In a session at 23:30, Ben, who leaves at 00:15, goes before Ada, who leaves at 23:45. The running order warns that he must leave by 12:15 AM, “but wouldn't be finished until 11:33 PM”.
8. **Anyone who joins can fill the server's memory,** as README.md admits. One new account added 90 MB in three minutes, with 50 of the largest sessions.
