# Notes

## Open questions
There are none.

## Rules that always hold
Who may see and do what:
- A visitor can only join or sign in. Whoever joins is a customer.
- A customer sees only her own sessions. She lists relatives and requests photographs, before the session and during it.
- There's one studio. A photographer sees every session, and can change its lists too. Only a photographer ticks people off, picks, takes or skips a shot, sends anyone home, leaves anyone out or counts them in.
- An admin is a photographer who also gives out roles.
- Disabling or demoting an admin withdraws each invitation that they sent, that nobody has accepted, and that's by then for a photographer or an admin. An invitation belongs to whoever sent it last.
- A session never changes hands. Only its customer or an admin can delete it.

At the studio:
- Nobody is sent home while a wanted shot needs them, even one that was added after the photographer's screen loaded.
- No wanted shot needs someone who is left out or has been sent home.
- Leaving someone out, or counting them in, never changes whom a request asks for.
- A request that's shown as taken names as missing exactly those who were asked for and aren't in its picture, whatever happens afterwards.
- A shot is suggested, or marked as taken, only when everyone in it is here.
- Of the shots that are ready, the one with the earliest leaver is suggested. Among equals, it's the one for which the fewest people step in or out.
- A shot is up next as picked only if it has been wanted ever since.
- Requests that come to the same people are one shot, however they came to them.
- A shot that has a picture is never shown as skipped because its retake was called off, and one with no picture never becomes taken by a skip.
- A request never loses its picture because someone who isn't in that picture was taken off it.
- Until the page is reloaded, a stop of “Mark as taken” that's due is never lost, and a look at another screen causes none by itself.
- Skipping, editing or removing one thing leaves the other wanted requests alone.
- Nobody is told that a shot is their last while a later one needs them.
- Everyone on the set is here, and nobody is told to step out of a shot that they're in.
- A request names at least one person, and only people who are on the list.

Listing a relative, and adding them to their household's photographs:
- A relative is listed in the household that was last entered.
- They're put only in requests that asked for all the rest of their household, and the message names exactly those that they were put in.
- Nobody else is added to a request or taken off one.
- If listing them is refused, nothing changes.

## Other rules
- Each early leaver has a time, and whoever leaves soonest comes first, even if that moves more people.
- If two shots tie, the one that was asked for first is suggested. A shot goes by the earliest of its requests, even one that was taken or skipped, and a request keeps its place when it's edited.
- The people on the set are those from the last shot taken, less anyone who has left since, even if they've come back. A take that was undone doesn't count as taken, but one that was put back for a retake does.
- A photographer may pick another ready shot to be next. Both screens show it in place of the suggestion while its people are here, and it waits for anyone who is unticked. It ends for good when any shot is taken, or as soon as no wanted shot has just its people, whoever made that change. A customer can't otherwise change it.
- After someone else has changed what's up next, the first press of “Mark as taken” saves nothing and says so, since it may have been meant for the earlier shot. That counts from when “At the studio” first shows one of the session's shots, even if the change comes while another screen is open, or is put right again. A change in another tab counts as someone else's, and so does the photographer's own on “Plan”.
- So does the first press after the photographer's own tick, untick, leaving out or counting in has changed or removed the shot that “Up next” was showing, whatever they do in between. One stopped press answers for both kinds of change. One of those that leaves the shot's people alone or fills an empty “Up next” stops nothing, and nor does their own take, Undo, skip, pick, retake or putting back.
- A stop lasts until a press answers it, whichever screens are opened, however long the wait and however slow the network. A press that the server refuses, because its shot has changed or is no longer ready, answers it too, but one that can't reach the server doesn't.
- A group that's asked for again after it was taken is still one shot. It's wanted again, and keeps its place in a tie, as a retake does.
- A skipped shot isn't wanted, and isn't counted in “3 of 8 taken”. It's wanted again if the photographer puts it back, or the customer asks for it again, edits who is in it, adds a new relative to it or removes one of its people. A skipped request keeps its badge while another request has its shot wanted, and that take answers both.
- Skipping a shot returns each request that was waiting for a retake to “Taken”, and leaves the set alone. That take can be retaken again, but no longer undone. A take that was undone left no picture, though an earlier one did. A request that's waiting for its retake can be edited or removed, and keeps its picture if an edit or a removal only takes off people who aren't in that picture. It has none once it gains someone, or loses someone who is in it.
- Undo makes every request that the take answered wanted, even one that was skipped.
- A new request that names someone who was sent home is refused, with their name, until the photographer calls them back.
- If someone has to go while a shot still needs them, the photographer goes on without them, skips those shots, or unticks the person, and the shots wait.
- Sending several people home is all or nothing.
- The running order puts shots that are waiting for someone last, and gives times only until the first shot is taken. They come back only if no request is left marked as taken and the set is empty, as after an undo.
- No two relatives in a session have the same name, whatever its case or spacing, since names get called out. Households are matched in the same way.
- A relative who is renamed keeps their tick.
- A request that's marked as taken can't be changed or removed, and nor can anyone that it names be removed, even if they're missing from its picture.
- Removing a relative takes them out of their requests, and removes any request that was for them alone. Each skipped request that named them is wanted again for those who remain, unless one of those has been sent home or a picture of just them is marked as taken. The removal goes through either way. Someone who is ticked off as here can't be removed.
- A session's three screens fit a width of 390 pixels, with any text that the limits allow.
- Escape or a tap beside a dialog asks before it discards what was entered. Cancel and Close don't ask.
- A session can't be booked for, or moved to, a day that has passed. A day has passed once it's over everywhere. A session whose day has passed still works.
- An invitation can be withdrawn until it's accepted, which ends its link. A photographer can invite, withdraw or disable only a customer, and can enable any customer, whoever disabled them.
- A customer has up to 50 sessions, and a session up to 150 relatives and 200 requests.

Going on without someone:
- A photographer can choose “Go on without” for anyone who is here or not here yet. It lists the wanted shots that name them and what will become of each. If that list has changed by the time it's confirmed, nothing is saved, and the new list is shown.
- Someone who is “Left out” is off the set, doesn't count as here, and can't be ticked or sent home.
- A request that isn't taken keeps its title, its place and the people asked for, but its shot has just those who aren't left out. All three screens say who is missing, and the other rules go by who is in the shot. If it comes to a shot that was taken, that's wanted again.
- A request with nobody left is “Set aside”, even if it was skipped. It's neither wanted nor counted, and can be edited or removed. Any other skipped request stays skipped, and goes ahead without them if it's put back. If it comes to a shot that was taken, it's listed with that shot, whose retake answers it too.
- A request that names them and is waiting for a retake returns to “Taken”. A picture that they're in can't be retaken or undone while they're left out.
- A new request that names them is refused, with their name, and so is an edit that adds them. An edit may keep them in a request, or take them off it.
- Taking them off a skipped request makes it wanted again, as any change to who is in it does. A request that's waiting for a retake keeps its picture.
- “Count in” makes them “Not here”. Every request that names them and isn't taken has them again, and one that was set aside is wanted or skipped as before.
- A picture that was taken without them stays “Taken without Dayo”, and their row under “Who's here” says how many there are. One take is one picture, however many requests it answered, and one that's waiting for its retake isn't counted.
- A retake or Undo has everyone that its requests name who isn't left out by then, and is refused whole if one of those has been sent home. Skipping that retake returns it to “Taken without Dayo”.
- A shot's Retake is for its latest take. If an earlier take of it lacks someone who has been counted in, that picture has a Retake of its own.

Listing someone late:
- “Who's coming?” is ready for the next relative as soon as one is sent. A save that succeeds leaves the household, the tick box and whatever has been entered since as they are. Someone who is refused goes back in the form, unless something has been entered since. The refusal then names them, and stays until the dialog is closed.
- “Who's coming?” shows “Add them to their household's photographs” while the household that's entered has someone in it. A blank one is no household. The box is unticked when the dialog opens, stays as it was set while more people are listed, and counts only while it's shown.
- With it ticked, the new relative is put in each request that isn't marked as taken and asks for everyone else in that household, even if that's one person, or some of them are left out. This goes by the lists as they're saved, so if the household has nobody else by then, there's no such request.
- Each of those requests keeps its title and its place, and changes as if they'd been ticked in it by an edit. So one that was skipped or set aside is wanted, and one that was waiting for a retake has no picture. But a skipped one that names someone who was sent home gets the new relative, is named in the message, and stays skipped.
- The message names each of them in the order of asking, even if two have one title: Added Kai to the list, and to “The whole family” and “The Okafors”. If there are none, it says: Added Kai to the list, but to no photograph.
- The household's photographs that are already taken stay as they are, and the message says nothing of them.
- Editing a relative's household changes no request.
