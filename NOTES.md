# Notes
README.md explains the words that are used here.

## Open questions for the owner
There are none.

## Rules that must always hold
**Who may do what**
- A visitor sees nothing. Nobody joins without an engineer's invitation.
- Everyone who is signed in sees every drain, round, reading, verdict and baseline. Only engineers see email addresses.
- Attendants and engineers report rounds. Nobody reports one in someone else's name, and only its author corrects or deletes it.
- Nobody takes a name that someone else has, even someone who has left, since a round shows its author only by name.
- Only an engineer gives a verdict, or changes the drains, their baselines, the comparison's settings or people's accounts. A verdict and a change of baselines each say who made it and when, and are never erased.

**Readings and verdicts**
- Once a reading has any verdict, nobody can edit or delete it, so that a worrying reading can't be made to go away. That locks its round's time, lake level, weather and note too, but not the round's other readings.
- Nobody gives a verdict on a reading that has changed since they saw it. That covers all that the verdict locks, which Review and the drain's page both show. It also covers the reading's standing, whether it's marked and whether a baseline covers it.
- A drain has one reading for each minute, apart from those that are set aside as faulty, so that one measurement can't make a band by itself.
- No round is dated in the future, give or take ten minutes for a fast clock.
- An engineer is asked before accepting a reading that's outside its band, marked or cloudy, or one that the rest of its batch would put outside its band or make marked, even if all are routine. The question covers only the batch's own readings. If a change after the press would leave one of them outside or marked without their being asked, none is accepted.
- A drain is watched from a verdict of "not normal" until that reading gets another verdict, or an engineer goes on to accept a later one that was also taken after that verdict. No other acceptance ends the watch. "Taken" goes by the round's own time, even from a fast clock.

**Comparing**
- A reading is compared only with earlier accepted readings of the same drain, at nearby lake levels. With fewer than three of those it has no comparison, and is never shown as being in its band.
- A reading that's in its band is marked just when leaving out one of the readings that it's compared with would put its flow beyond the margin of all the rest, even if only two are left. It "hangs on" that one, which is the one named. That goes by how things stand now, whatever the reading's own verdict, and it still counts as in its band.

**Baselines**
- Of the baselines in force that had begun when a reading was taken, it comes under the one with the latest first day. It's never compared with a reading from before that day.
- If it was taken after the last day, and three or more of the readings that it could be compared with are from the baseline's days, the baseline covers it, and no reading from other days has any part in its band. With fewer, it's compared with all of those since the first day.
- A reading that's outside its band under a baseline with no last day is still outside once that has a last day.
- A baseline never clears an alarm unnoticed. If setting, replacing or withdrawing one would clear any, the engineer is asked first, and told how many. The change is refused if that number has changed since, or if the drain's baselines have.

**Logbooks**
- A comma inside a cell never gets a number saved a thousand times too small. That doesn't cover an unquoted 1,250 in a file with commas between its cells, which is two cells, as README.md's limits say.
- Only the engineer who copied a logbook in can take it back. That changes no round that it didn't add, and a round with any verdict stays whole.

## Other rules that a user would notice
**Comparing**
- A level that's exactly at the limit of what's nearby is nearby, and a flow on a band's edge is in it. Likewise a flow that's exactly on the margin of the rest isn't marked. The margin can be as low as 0.
- "Earlier" means taken earlier, and old readings never expire unless a baseline leaves them out. So a verdict, a baseline or a change to the settings applies to past readings too, on every screen and in the download.
- "Hangs on one reading" is beside a saved reading's standing on every screen, and is a ring on the plots, but isn't on a round's form or in the download. The overview's card and the drain's page give the other reading's flow and date, as a link to it.
- The units are metres and litres a minute, each to two decimals.

**Rounds**
- A round's time is the minute in which its form is first filled in, however long the screen has been open or the device has slept, and from then on it stays. A time that's typed is kept, and a draft that's continued keeps its own.
- A drain with no flow entered wasn't measured, and a dry drain is 0. A drain can't be marked cloudy or given a note without a flow. A round needs at least one flow, and a year from 1900 on.
- The form shows a drain's band only once a flow outside it has been typed. A round that's dated back before a drain's newest accepted reading, or before one of its baselines began, is compared only once it's reported.
- The form questions a lake level that's 3 m or more from the last round's, but doesn't refuse it. A round whose readings are all faulty doesn't count for that.
- A drain that's added after someone has begun a round isn't on their form. They can add its reading by correcting the round.
- Readings in different minutes count separately, so three that are a minute apart make a band if they're all accepted.
- A faulty reading can be reported again for the same time. It can then be accepted, or marked as not normal, only once the one that replaced it is set aside.

**Reviewing**
- There may be several engineers, and one may accept a reading that they took themselves. An engineer takes an acceptance back by giving a new verdict.
- A routine reading, which one press accepts, is in its band, isn't marked, ran clear and has no note on it or on its round. The note that a logbook's rounds get doesn't count, and nor does the weather.
- A batch's question names the worst five readings that it would put outside their band, and then every one that would be marked, with the reading that it would hang on. If a change meanwhile stops a batch, the engineer is told so, and their next press asks afresh. A change with no such effect, as at another drain, doesn't stop it.
- The question about a single covered reading says that accepting it won't widen the band at its level.
- Review's search finds a row by its drain, date, author, level, flow, standing and note, and by its round's note and weather, "Cloudy" and "Hangs on one reading" wherever the row shows them. The note that a logbook's rounds get isn't shown or searched there.

**The overview and the plots**
- Drains above their band come before those below it. A watch whose notes are all blank is shown on the card, but not on a round's form.
- The numbers on an overview's small plot are the ends of its axes, which leave some room around the readings.
- A drain's plot has the band as it stood for the chosen reading. A faulty reading is left off the plots unless it's the chosen one.
- The card and the drain's page give the days of the reading's baseline, and say if it's past the last day and isn't covered. The plot of flow over time shades the days of each baseline that's in force.
- The plots against lake level set apart, in purple, the accepted readings from before the chosen reading's baseline, and those from after it unless it fails to cover that reading. The overview says so once, and only if one of its small plots has any.

**Setting baselines**
- A baseline needs a reason that isn't blank. Its days are whole, in the time zone of the engineer who sets it, with both ends included, and are shown to everyone as that engineer gave them. The first can't be in the future, and the last can't be before the first.
- A drain may have several. One with the same first day as another replaces it, and an engineer can withdraw one. Withdrawing it doesn't bring back one that it replaced.
- A baseline that's given a last day keeps the moment that it began, even if this engineer is in another time zone. Any other replacement is wholly in their zone.

**Logbooks**
- A logbook has up to 5,000 readings, and is copied in whole or not at all. Its rounds are in the engineer's name, and wait for review. Its dates are year first and in the engineer's time zone, and one with no time means midnight. Its second column is the lake level, and it's refused if that has a drain's name.
- Setup lists an engineer's own logbooks, newest first, with when each was copied in, how many rounds it has left, and their first and last dates as they are now. One that has no rounds left isn't listed, and nor is one that an earlier release copied in.
- "Take back" asks first, saying how many rounds and readings will go, and then says how many rounds went. It's refused if the logbook's counts or dates have changed meanwhile. The list and the question say how many rounds have to stay, and if that's all of them, the button is disabled.

**Names**
- A round or a verdict shows its author's name as it is now. Names that only look alike, as with a Cyrillic A for a Latin one, count as different.
- A drain is retired, and never deleted. No two drains have the same name, whatever its case, its spacing or any characters that can't be seen. A logbook's headings are matched in the same way.
