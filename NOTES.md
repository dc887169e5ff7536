# Notes

## Open questions for the owner
There are none.

## Rules that must always hold
**Who may do what**
- A visitor sees nothing. Nobody joins without an engineer's invitation.
- Everyone who is signed in sees every drain, round, reading and verdict. Only engineers see email addresses.
- Attendants and engineers report rounds. Nobody reports one in someone else's name, and only its author corrects or deletes it.
- Nobody takes a name that someone else has, even someone who has left, since a round shows its author only by name.
- Only an engineer accepts a reading as normal, or gives any other verdict.
- Only the engineer who copied a logbook in can take it back.
- Only an engineer changes the drains, the comparison's settings or people's accounts.
- Only an engineer changes a drain's baselines. Their record says who did what and when, and is never erased. Everyone who is signed in sees it.

**Readings**
- Once a reading has been accepted, nobody can edit or delete it, not even its author. That covers its time and its lake level. Any other verdict locks it too, so that a worrying reading can't be made to go away.
- A verdict carries its time and the name of the engineer who gave it, and is never erased.
- Nobody gives a verdict on a reading that has changed since they saw it. That covers all that the verdict locks, including its round's weather and note, which Review and the drain's page both show beside it. It also covers its standing, whether it's marked and whether a baseline covers it, which another verdict, a new setting or a baseline can change.
- A drain has one reading for each minute, apart from those that are set aside as faulty, so that one measurement can't make a band by itself.
- No round is dated in the future, give or take ten minutes for a fast clock.
- Accepting a reading that was taken before a verdict of "not normal" never ends that verdict's watch.
- A comma inside a logbook's cell never gets its number saved a thousand times too small. With commas between the cells, an unquoted 1,250 is two cells, which README.md gives as a limit.
- Taking back a logbook changes no round that it didn't add.

**Comparing**
- A reading is compared only with earlier accepted readings of the same drain, at nearby lake levels.
- With fewer than three of those, it's marked as having no comparison. It's never shown as being in its band.
- A reading that's in its band is marked just when leaving out one of the readings that it's compared with would put its flow beyond the margin of all the rest, even if only two are left. It "hangs on" that one, which is the one named. The mark changes no band or standing.
- A marked reading is never accepted without the engineer being asked.
- No batch puts one of its readings outside its band, or makes it marked, without the engineer being asked about that. The question covers only the batch's own readings.

**Baselines**
- Of the baselines in force that had begun when a reading was taken, it comes under the one with the latest first day. It's never compared with a reading from before that day.
- If it was taken after the last day, and three or more of the readings that it could be compared with are from the baseline's days, the baseline "covers" it. With fewer, it's compared with all of those since the first day.
- No reading from outside a baseline's days has any part in the band of a reading that it covers.
- A reading that's outside its band under a baseline with no last day is still outside once that has a last day.
- A baseline never clears an alarm unnoticed. If setting, replacing or withdrawing one would leave readings that are outside their band no longer outside, the engineer is asked first, and told how many. Faulty readings don't count.
- A change is refused if the drain's baselines have changed since the engineer saw them, or if that number has.

## Other rules that a user would notice
**Decided by the owner, where the brief is silent**
- A lake level is nearby if it's within 0.50 m either way, ends included. An engineer can change that.
- A band runs from the lowest to the highest of the flows that a reading is compared with, plus a margin of 10% at each end. An engineer can change the margin, down to 0. A flow on the band's edge is in it.
- "Earlier" means taken earlier. So accepting last month's reading today can change how last week's compares.
- A reading is never checked against later ones, and old readings never expire unless a baseline leaves them out. A slip among the first readings at a level is left to the mark.
- An engineer can take an acceptance back with a new verdict, which takes the reading out of the band. The reading stays locked, and the old verdict stays on record.
- Readings in different minutes count separately, so three that are a minute apart make a band if they're all accepted.
- Repeats in one minute that an earlier release accepted still count, until an engineer sets the extra ones aside.
- A round or a verdict shows its author's name as it is now. Names that only look alike, as with a Cyrillic A for a Latin one, count as different.
- The units are metres and litres a minute, each to two decimals. One server is for one dam.
- There may be several engineers, and one may accept a reading that they took themselves.
- A drain that's added after someone has begun a round isn't on their form. They can add its reading by correcting the round.
- A baseline that's given a last day keeps the moment that it began, even if this engineer is in another time zone. Any other replacement is wholly in their zone.
- When a logbook is taken back, a round with any verdict stays whole, and the rest go.
- A verdict is refused when only the baseline's cover has changed. The engineer just presses again.

**Setting and showing baselines**
- A baseline has a first day, an optional last day and a reason that isn't blank. Days are whole, in the time zone of the engineer who sets it, with both ends included. They're shown to everyone as that engineer gave them. The first can't be in the future, and the last can't be before the first.
- A drain may have several. One with the same first day as another replaces it, and an engineer can withdraw one. Withdrawing it doesn't bring back one that it replaced.
- Baselines apply to past readings too, on every screen and in the download.
- The card and the drain's page give the days of the reading's baseline, and say "The baseline doesn't cover this lake level" if it's past the last day and isn't covered. A card says "Band still learning" if its reading has no baseline, or isn't past the last day of the one that it comes under.
- The plot of flow over time shades the days of each baseline that's in force. The plots against lake level set apart the accepted readings from before the chosen reading's baseline, and those from after it unless it fails to cover that reading.
- The overview says once that purple dots are left out by a baseline, and only if one of its small plots has any.

**Taking back a logbook**
- Setup lists an engineer's own logbooks, newest first, with when each was copied in, how many rounds it has left, and their first and last dates as they are now. One that has no rounds left isn't listed, and nor is one that an earlier release copied in.
- "Take back" asks first, and says how many rounds and readings will go. It deletes the logbook's rounds with all of their readings, even if they've been corrected since, and says how many went. Drains stay.
- A round in which any reading has a verdict stays, with all of its readings, and keeps its logbook in the list. The list and the question say how many such rounds there are. If that's all of them, the button is disabled.
- It's refused if the logbook's counts or dates have changed since the engineer was asked.

**The rest**
- A round's readings share its time and its lake level. When one of them gets a verdict, those lock, along with the round's weather and note. Its other readings can still be corrected.
- A round's time is the minute in which its form is first filled in, however long the screen has been open or the device has slept, and from then on it stays. A time that's typed is kept, and a draft that's continued keeps its own.
- A faulty reading can be reported again for the same time. It can then be accepted, or marked as not normal, only once the one that replaced it is set aside.
- A drain with no flow entered wasn't measured, and a dry drain is 0. A drain can't be marked cloudy or given a note without a flow. A round needs at least one flow, and a year from 1900 on.
- The form shows a drain's band only once a flow outside it has been typed. A round that's dated back before a drain's newest accepted reading, or before one of its baselines began, is compared only once it's reported. The form questions a lake level that's 3 m or more from the last round's, but doesn't refuse it. A round whose readings are all faulty doesn't count for that.
- The overview goes by each drain's latest reading that isn't faulty. Drains above their band come first, then those below, then those that are marked, cloudy or being watched. A marked one still counts as in its band.
- The numbers on an overview's small plot are the ends of its axes, which leave some room around the readings.
- A drain is being watched from a verdict of "not normal" until that reading gets another verdict, or an engineer goes on to accept a later one that was also taken after that verdict was given. One that they had already accepted doesn't end it. That goes by the round's own time, even from a fast clock. Meanwhile, the newest note from such a verdict is shown on the overview and on the form for a round.
- A flow "only looks ordinary" if it's outside its band but within the range of the drain's earlier accepted flows, and as much was accepted with a higher lake, or as little with a lower one. That draws on the same days as its band does.
- A drain's plot has the band as it stood for the chosen reading. A faulty reading is left off the plots unless it's the chosen one.
- A change to what's nearby or to the margin applies to past readings too.
- The mark follows the verdicts, settings and baselines as they are now, whatever the reading's own verdict. So a reading can become marked after it's accepted. A flow that's exactly on the margin of the rest isn't marked. If two share the highest flow, or the lowest, only one of them is left out.
- "Hangs on one reading" is beside a saved reading's standing on every screen, and is a ring on the plots. The overview's card and the drain's page give the other reading's flow and date, as a link to it. The form for a round and the download don't have the mark.
- A routine reading, which one press accepts, is in its band, isn't marked, ran clear and has no note on it or on its round. The note that a logbook's rounds get doesn't count, and nor does the weather.
- An engineer is asked before accepting a reading that's outside its band, marked or cloudy, or one that the rest of a batch would put outside its band or make marked. That holds even if all are routine, since a batch can bring a reading under its baseline's cover and so narrow its band. The question names the worst five that would be outside, and then every one that would be marked, with the reading that it would hang on. The question about a single covered reading says that accepting it won't widen the band at its level.
- If anything changes after the press, so that a batch would leave one of its readings outside its band or marked when it wouldn't have then, none of it is accepted. The engineer is told that something has changed, even if there had been nothing to ask, and their next press asks afresh. A change that has no such effect, as at another drain, doesn't stop it.
- Review lists the oldest 1,000 readings that are waiting. Its search finds a row by its drain, date, author, level, flow, standing and note, and by its round's note and weather, "Cloudy" and "Hangs on one reading" wherever the row shows them. The note that a logbook's rounds get isn't shown or searched.
- A drain is retired, and never deleted. No two drains have the same name, whatever its case, its spacing or any characters that can't be seen. A logbook's headings are matched in the same way.
- A logbook has up to 5,000 readings, and is copied in whole or not at all. Its rounds are in the engineer's name, and wait for review. Its dates are year first and in the engineer's time zone, and one with no time means midnight. Its second column is the lake level, and it's refused if that has a drain's name. A number with a mark for the thousands is refused, and README.md says how that's told from a decimal mark.
