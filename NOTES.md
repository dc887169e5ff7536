# Notes

## Open questions for the owner
There are none.

## Rules that must always hold
**Who may do what**
- A visitor sees nothing. Nobody joins without an engineer's invitation.
- Everyone who is signed in sees every drain, round, reading and verdict. Only engineers see email addresses.
- Attendants and engineers report rounds. Nobody reports one in someone else's name, and only its author corrects or deletes it.
- Nobody takes a name that someone else has, even someone who has left, since a round shows its author only by name.
- Only an engineer accepts a reading as normal, or gives any other verdict.
- Only an engineer changes the drains, the comparison's settings or people's accounts.

**Readings**
- Once a reading has been accepted, nobody can edit or delete it, not even its author. That covers its time and its lake level. Any other verdict locks it too, so that a worrying reading can't be made to go away.
- A verdict carries its time and the name of the engineer who gave it, and is never erased.
- Nobody gives a verdict on a reading that has changed since they saw it. That covers all that the verdict locks, including its round's weather and note, which Review and the drain's page both show beside it. It also covers its standing and whether it's marked, which another verdict or a new setting can change.
- A drain has one reading for each minute, apart from those that are set aside as faulty, so that one measurement can't make a band by itself.
- No round is dated in the future, give or take ten minutes for a fast clock.

**Comparing**
- A reading is compared only with earlier accepted readings of the same drain, at nearby lake levels.
- With fewer than three of those, it's marked as having no comparison. It's never shown as being in its band.
- A reading that's in its band is marked just when leaving out one of the readings that it's compared with would put its flow beyond the margin of all the rest, even if only two are left. It "hangs on" that one, which is the one named. The mark changes no band or standing.
- A marked reading is never accepted without the engineer being asked.

## Other rules that a user would notice
**Decided by the owner, where the brief is silent**
- A lake level is nearby if it's within 0.50 m either way, ends included. An engineer can change that.
- A band runs from the lowest to the highest of the flows that a reading is compared with, plus a margin of 10% at each end. An engineer can change the margin, down to 0. A flow on the band's edge is in it.
- "Earlier" means taken earlier. So accepting last month's reading today can change how last week's compares.
- A reading is never checked against later ones, and old readings never expire. Slow drift, and a slip among the first readings at a level, are left to the mark.
- An engineer can take an acceptance back with a new verdict, which takes the reading out of the band. The reading stays locked, and the old verdict stays on record.
- Readings in different minutes count separately, so three that are a minute apart make a band if they're all accepted.
- Repeats in one minute that an earlier release accepted still count, until an engineer sets the extra ones aside.
- A round or a verdict shows its author's name as it is now. Names that only look alike, as with a Cyrillic A for a Latin one, count as different.
- The units are metres and litres a minute, each to two decimals. One server is for one dam.
- There may be several engineers, and one may accept a reading that they took themselves.
- A drain that's added after someone has begun a round isn't on their form. They can add its reading by correcting the round.

**The rest**
- A round's readings share its time and its lake level. When one of them gets a verdict, those lock, along with the round's weather and note. Its other readings can still be corrected.
- A faulty reading can be reported again for the same time. It can then be accepted, or marked as not normal, only once the one that replaced it is set aside.
- A drain with no flow entered wasn't measured, and a dry drain is 0. A drain can't be marked cloudy or given a note without a flow. A round needs at least one flow, and a year from 1900 on.
- The form shows a drain's band only once a flow outside it has been typed. A round that's dated back before a drain's newest accepted reading is compared only once it's reported. The form questions a lake level that's 3 m or more from the last round's, but doesn't refuse it. A round whose readings are all faulty doesn't count for that.
- The overview goes by each drain's latest reading that isn't faulty. Drains above their band come first, then those below, then those that are marked, cloudy or being watched. A marked one still counts as in its band.
- The numbers on an overview's small plot are the ends of its axes, which leave some room around the readings.
- A drain is being watched from a verdict of "not normal" until that reading gets another verdict, or an engineer goes on to accept a later one. One that they had already accepted doesn't end it. Meanwhile, the newest note from such a verdict is shown on the overview and on the form for a round.
- A flow "only looks ordinary" if it's outside its band but within the range of the drain's earlier accepted flows, and as much was accepted with a higher lake, or as little with a lower one.
- A drain's plot has the band as it stood for the chosen reading. A faulty reading is left off the plots unless it's the chosen one.
- A change to what's nearby or to the margin applies to past readings too.
- The mark follows the verdicts and settings as they are now, whatever the reading's own verdict. So a reading can become marked after it's accepted. A flow that's exactly on the margin of the rest isn't marked. If two share the highest flow, or the lowest, only one of them is left out.
- "Hangs on one reading" is beside a saved reading's standing on every screen, and is a ring on the plots. The overview's card and the drain's page give the other reading's flow and date, as a link to it. The form for a round and the download don't have the mark.
- A routine reading, which one press accepts, is in its band, isn't marked, ran clear and has no note on it or on its round. The note that a logbook's rounds get doesn't count, and nor does the weather.
- An engineer is asked before accepting a reading that's outside its band, marked or cloudy, or one that the rest of a batch would put outside its band or make marked. The question names the worst five that would be outside, and then every one that would be marked, with the reading that it would hang on.
- Review lists the oldest 1,000 readings that are waiting.
- A drain is retired, and never deleted. No two drains have the same name, whatever its case, its spacing or any characters that can't be seen. A logbook's headings are matched in the same way.
- A logbook has up to 5,000 readings, and is copied in whole or not at all. Its rounds are in the engineer's name, and wait for review. Its dates are year first and in the engineer's time zone, and one with no time means midnight. Its second column is the lake level, and it's refused if that has a drain's name. A number with a mark for the thousands is refused.
