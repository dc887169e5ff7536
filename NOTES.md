# Notes

## Open questions for the owner
The brief leaves these open. Each line says what the app does today.

- **How near is a "nearby" lake level?** Within 0.50 m either way, ends included. An engineer can change that.
- **How wide is the band?** It runs from the lowest to the highest of the flows that a reading is compared with, plus a margin of 10% at each end, since three readings alone would raise many false alarms. An engineer can change the margin, down to 0. A flow on the band's edge is in it.
- **Does "earlier" mean taken earlier, or accepted earlier?** Taken earlier. So accepting last month's reading today can change how last week's compares.
- **Can an acceptance be taken back?** An engineer can give a new verdict, which takes the reading out of the band. The reading stays locked, and the old verdict stays on record.
- **Is there one engineer?** There may be several, and one may accept a reading that they took themselves.

## Rules that must always hold
**Who may do what**
- A visitor sees nothing. Nobody joins without an engineer's invitation.
- Everyone who is signed in sees every drain, round, reading and verdict. Only engineers see email addresses.
- Attendants and engineers report rounds. Nobody reports one in someone else's name, and only its author corrects or deletes it.
- Only an engineer accepts a reading as normal, or gives any other verdict.
- Only an engineer changes the drains, the comparison's settings or people's accounts.

**Readings**
- Once a reading has been accepted, nobody can edit or delete it, not even its author. That covers its time and its lake level. Any other verdict locks it too, so that a worrying reading can't be made to go away.
- A verdict carries the name of the engineer who gave it, and is never erased.
- Nobody gives a verdict on a reading that has changed since they saw it.
- No round is dated in the future, give or take ten minutes for a fast clock.

**Comparing**
- A reading is compared only with earlier accepted readings of the same drain, at nearby lake levels.
- With fewer than three of those, it's marked as having no comparison. It's never shown as being in its band.
