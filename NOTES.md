# Notes
SPEC.md has the brief, and README.md has the limits and the rules that are proved. Only those that must always hold are repeated here.

## Open questions
There are none.

## Rules that always hold
Who may see and do what:
- A visitor can only join or sign in. Whoever joins is a customer.
- A customer sees only her own sessions. She lists relatives and requests photographs, before the session and during it.
- There's one studio. A photographer sees every session, and can change its lists too. Only a photographer ticks people off, picks, takes or skips a shot, sends anyone home, leaves anyone out or counts them in.
- An admin is a photographer who also gives out roles.
- Disabling or demoting an admin withdraws each invitation that they sent, that nobody has accepted, and that's by then for a photographer or an admin. An invitation belongs to whoever sent it last.
- A session never changes hands. Only its customer or an admin can delete it.

Requests:
- A request names at least one person, and only people who are on the list.
- Requests that come to the same people are one shot, however they came to them.
- Skipping, editing or removing one thing leaves the other wanted requests alone.
- Leaving someone out, or counting them in, never changes whom a request asks for.
- A request that's shown as taken names as missing exactly those who were asked for and aren't in its picture, whatever happens afterwards.
- **A retake's picture.** A request that's waiting for a retake keeps its earlier picture until it gains someone, or loses someone who is in that picture. While it has one, skipping it or leaving out anyone that it names returns it to “Taken”, and never to “Skipped”. A request with no picture never becomes taken that way, and a take that was undone left none.

At the studio:
- Nobody is sent home while a wanted shot needs them, even one that was added after the photographer's screen loaded.
- No wanted shot needs someone who is left out or has been sent home.
- A shot is suggested, or marked as taken, only when everyone in it is here.
- Of the shots that are ready, the one with the earliest leaver is suggested. Among equals, it's the one for which the fewest people step in or out.
- A shot is up next as picked only if it has been wanted ever since.
- Nobody is told that a shot is their last while a later one needs them.
- Everyone on the set is here, and nobody is told to step out of a shot that they're in.
- **The stopped press.** If “Up next” may have changed while a shot was being posed, the next press of “Mark as taken” saves nothing and says so.
  - A stop is due when someone else, or another tab, changes what's up next after “At the studio” has first shown one of the session's shots. That's so even if another screen is open, or the change is put right again.
  - It's also due when the photographer's own tick, untick, leaving out or counting in changes the people in the shot that “Up next” was showing, or removes it. Filling an empty “Up next” causes none. Nor does their own take, Undo, skip, pick, retake or putting back, or a look at another screen.
  - Until the page is reloaded, a stop lasts until a press answers it, whichever screens are opened, however long the wait and however slow the network. One press answers for every change so far. So does a press that the server refuses because its shot has changed or is no longer ready, but not one that can't reach the server.

Listing a relative:
- A relative is listed in the household that was last entered.
- With “Add them to their household's photographs”, they're put only in requests that asked for all the rest of their household, and the message names exactly those that they were put in. Nobody else is added to a request or taken off one.
- If listing them is refused, nothing changes.

## Other rules
Sessions and accounts:
- A customer has up to 50 sessions, and a session up to 150 relatives.
- A session can't be booked for, or moved to, a day that has passed, though one whose day has passed still works. A day has passed once it's over everywhere.
- An invitation can be withdrawn until it's accepted, which ends its link. A photographer can invite, withdraw or disable only a customer, and can enable any customer, whoever disabled them.
- A session's three screens fit a width of 390 pixels, with any text that the limits allow.
- Escape or a tap beside a dialog asks before it discards what was entered. Cancel and Close don't ask.

Relatives and requests:
- No two relatives in a session have the same name, whatever its case or spacing, since names get called out. Households are matched in the same way.
- A request can be edited or removed unless it's marked as taken. If a request or an edit is refused because of someone who was sent home or left out, the refusal names them.
- Removing a relative removes any request that was for them alone.
- A request keeps its place in the list whatever happens to it. In a tie, a shot goes by the earliest of its requests, even one that was taken or skipped.
- A shot that was taken or skipped is wanted again when a wanted request comes to its people, as when the group is asked for again.

Taking and skipping:
- Only a ready shot can be picked.
- Sending several people home is all or nothing.
- A skipped shot isn't wanted, and isn't counted in “3 of 8 taken”. A skipped request is wanted again if the photographer puts it back, or an edit changes whom it names. It keeps its badge while another request has its shot wanted or taken, and that shot's next take answers both.
- Undo makes every request that the take answered wanted, even one that was skipped. A take that has been put back for a retake can't be undone, even once that retake is called off, but it can be retaken again.
- A shot's Retake is for its latest take. If an earlier take of it lacks someone who has been counted in, that picture has a Retake of its own.
- The running order gives times only until the first shot is taken. They come back only if no request is left marked as taken and the set is empty, as after an Undo.

Going on without someone:
- “Go on without” lists the wanted shots that name them, and what will become of each. If that list has changed by the time it's confirmed, nothing is saved, and the new list is shown.
- Someone who is “Left out” doesn't count as here, and “Count in” makes them “Not here”.
- All three screens say who is missing from a request, and the other rules go by who is in its shot. A skipped request goes ahead without them if it's put back.
- A request that's “Set aside” is neither wanted nor counted.
- A picture that was taken without them says “Taken without Dayo”, and their row under “Who's here” says how many there are. One take is one picture, however many requests it answered, and one that's waiting for its retake isn't counted.

“Who's coming?”:
- It's ready for the next relative as soon as one is sent. A save that succeeds leaves the household, the tick box and whatever has been entered since as they are. Someone who is refused goes back in the form, unless something has been entered since. The refusal then names them, and stays until the dialog is closed.
- It shows “Add them to their household's photographs” while the household that's entered has someone in it. The box is unticked when the dialog opens, stays as it was set while more people are listed, and counts only while it's shown.
- The box goes by the lists as they're saved, and not as the screen shows them. Someone who is left out still counts as one of the household, and as asked for.
- The message names each request in the order of asking, even if two have one title: Added Kai to the list, and to “The whole family” and “The Okafors”. If there are none, it says: Added Kai to the list, but to no photograph.
