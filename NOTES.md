# Notes

## Open questions
There are none.

## Rules that always hold
Who may see and do what:
- A visitor can only join or sign in. Whoever joins is a customer.
- A customer sees only her own sessions. She lists relatives and requests photographs, before the session and during it.
- There's one studio. A photographer sees every session, and can change its lists too. Only a photographer ticks people off, picks, takes or skips a shot, or sends anyone home.
- An admin is a photographer who also gives out roles.
- A session never changes hands. Only its customer or an admin can delete it.

At the studio:
- Nobody is sent home while a wanted shot needs them, even one that was added after the photographer's screen loaded.
- No shot becomes wanted while someone in it has been sent home.
- A shot is suggested, or marked as taken, only when everyone in it is here.
- Of the shots that are ready, the one with the earliest leaver is suggested. Among equals, it's the one for which the fewest people step in or out.
- A shot is up next as picked only if it has been wanted ever since.
- Requests that name the same people are one shot, however they came to name them.
- A shot that has a picture is never shown as skipped because its retake was called off, and one with no picture never becomes taken by a skip.
- Skipping, editing or removing one thing leaves the other wanted requests alone.
- Nobody is told that a shot is their last while a later one needs them.
- Everyone on the set is here, and nobody is told to step out of a shot that they're in.
- A request names at least one person, and only people who are on the list.

## Other rules
- Each early leaver has a time, and whoever leaves soonest comes first, even if that moves more people.
- If two shots tie, the one that was asked for first is suggested. A shot goes by the earliest of its requests, even one that was taken or skipped, and a request keeps its place when it's edited.
- The people on the set are those from the last shot taken, less anyone who has left since, even if they've come back. A take that was undone doesn't count as taken, but one that was put back for a retake does.
- A photographer may pick another ready shot to be next. Both screens show it in place of the suggestion while its people are here, and it waits for anyone who is unticked. It ends for good when any shot is taken, or as soon as no wanted request names just its people, whoever made that change. A customer can't otherwise change it.
- After someone else has changed what's up next, the first press of “Mark as taken” saves nothing and says so, since it may have been meant for the earlier shot.
- So does the first press after the photographer's own tick or untick has changed or removed the shot that “Up next” was showing, whatever they do in between. One stopped press answers for both kinds of change. A tick that leaves the shot alone or fills an empty “Up next” stops nothing, and nor does their own take, Undo, skip, pick, retake or putting back.
- A group that's asked for again after it was taken is still one shot. It's wanted again, and keeps its place in a tie, as a retake does.
- A skipped shot isn't wanted, and isn't counted in “3 of 8 taken”. It's wanted again if the photographer puts it back, or the customer asks for it again, edits who is in it or removes one of its people. A skipped request keeps its badge while another request has its shot wanted, and that take answers both.
- Skipping a shot returns each request that was waiting for a retake to “Taken”, and leaves the set alone. That take can be retaken again, but no longer undone. A take that was undone left no picture, though an earlier one did. A request that's waiting for its retake can be edited or removed, and has no picture once its people change.
- A new request that names someone who was sent home is refused, with their name, until the photographer calls them back.
- If someone has to go while a shot still needs them, the photographer skips those shots, which the customer sees, or unticks the person, and the shots wait.
- Sending several people home is all or nothing.
- The running order puts shots that are waiting for someone last, and gives times only until the first shot is taken. They come back only if no request is left marked as taken and the set is empty, as after an undo.
- No two relatives in a session have the same name, whatever its case or spacing, since names get called out. Households are matched in the same way.
- A relative who is renamed keeps their tick.
- A request that's marked as taken can't be changed or removed, and nor can anyone in it be removed.
- Removing a relative takes them out of their requests, and removes any request that was for them alone. Each skipped request that named them is wanted again for those who remain, unless one of those has been sent home or a request for just them is marked as taken. The removal goes through either way. Someone who is ticked off as here can't be removed.
- Escape or a tap beside a dialog asks before it discards what was entered. Cancel and Close don't ask.
- A session can't be booked for, or moved to, a day that has passed. One whose day has passed still works.
- An invitation can be withdrawn until it's accepted, which ends its link. A photographer can invite, withdraw or disable only a customer.
- A customer has up to 50 sessions, and a session up to 150 relatives and 200 requests.
