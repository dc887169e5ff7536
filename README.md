# Seepage at This Lake Level

A web app for the people who look after one dam. Attendants report each drain's flow and the lake level on their rounds. The app compares each reading with earlier ones that an engineer accepted as normal when the lake stood at the same height. So it shows which drains are above or below their band, including one whose flow looks ordinary until the low lake is taken into account. A flow that's in its band only because of one earlier reading is marked "Hangs on one reading", and the engineer is asked before accepting it.

- **Attendants** fill in a round on a phone, and see how each flow compares as they type it. They can correct a reading until it's reviewed.
- **Engineers** see each drain's flow plotted against the lake level and over time, with its band. They accept readings, mark them as not normal or set them aside as faulty. They also set up the drains and their baselines, invite people, and copy in old logbooks or take them back.
- Everyone who is signed in sees all of the dam's readings, and can download them. Visitors see nothing.

## Numbers in a logbook
Save a logbook with no mark for the thousands, as in 1250, and with up to two decimals.
- **With semicolons between its cells,** a comma or a point may mark the decimals. A flow or a lake level with three digits after either is refused, since 1,250 and 1.250 could each mean 1250 or 1.25. That includes 200,500, so write 200,50. The refusal names the row and the number, and nothing is saved.
- **With commas between its cells,** a point always marks the decimals, so 1.250 is 1.25. "1,250" in quotes is refused. Without quotes it's two cells, which is noticed only if the row then has more cells than there are headings.

## Taking back a logbook
If a logbook went in wrong, press "Take back" beside it under Setup, and then copy in the corrected file. Only the engineer who copied it in can. Its rounds go, even those that were corrected since, and its drains stay.

**Look a logbook over before you review it.** A reading that has a verdict is never deleted, so its round stays, with all of its readings. Set those aside as faulty on their drains' pages, which takes them out of the bands and frees their times for the corrected file.

## Holding a drain to a baseline
A baseline says which stretch of a drain's life counts as normal. An engineer sets one under Baselines on the drain's page, and is asked first if it would clear any alarms.

**To catch creep,** give a baseline a first and a last day. Choose a time when the drain was sound, and the lake went through its usual range, such as a whole year. Later readings are then compared only with the accepted ones from those days, so accepting them doesn't widen the band. Look over the cards for two remarks, since creep can still pass at either:
- "Band still learning" means that the drain has no baseline, or that its latest reading isn't past the last day.
- "The baseline doesn't cover this lake level" means that its days have fewer than three accepted readings near that level, so all of those since the first day are used. Accept any from its days that are waiting and are normal, or set it again with the same first day and a later last one.

**To start afresh after a repair,** set a new baseline from the first whole day after the work, with no last day. Keep the old one, which still applies to the readings from before. The drain has no comparison at a level until you've accepted three new readings near it. Once it has been through the lake's range, set the baseline again with the same first day and a last day, so that creep is caught again.

**What still gets through.** Two slips alike at one lake level hold each other up, so a later flow like them isn't marked. Unless a baseline covers it, nor is a slow creep, in which each flow is within the margin of two earlier ones. With the usual 10%, a rise of 9% a round is marked, but one of 4% shows only on the plots.

NOTES.md has the rules, and the choices that were made where the brief is silent.

## Starting it
    ADMIN_EMAIL=you@example.com ADMIN_PASSWORD=a-long-password stet run --watch

Open http://127.0.0.1:8081 and sign in with those, as the first engineer. Invitations are printed in the terminal. This and the tests need Node 22.15 or later.

To try it with made-up readings, choose docs/example-logbook.csv under Setup, add its columns as drains, copy it in, and accept everything under Review, which will question one reading that would be outside its band and six that would hang on another. Then report 16 L/min at the left toe drain, with the lake at 201 m.

## What's proved, and what's tested
**Proved of every change that anyone can ask for,** and also checked at every save (`State.rules` and `State.invariants` in src/state.stet):
- Only an engineer gives a verdict. It records their account and its time, and is never changed or erased.
- Once a reading has a verdict, nobody can edit or delete it, or change its round's time, lake level, weather or note. The round is then *locked*, and only an engineer can lock one.
- Only its author reports, corrects or deletes a round, and no round is dated over ten minutes ahead.
- Nothing gives a drain a second reading in the same minute, unless one of the two is set aside as faulty.
- Only an engineer changes the drains, how readings are compared, or someone else's name. Nobody is given a name that someone else has.
- Only an engineer changes a drain's baselines. Each change records their account and its time, and is never altered or erased.
- A logbook's record has its engineer's account and its time, lists only rounds that were added along with it, and never changes.
- A drain is never deleted, and a reading's round and drain always exist.

**Proved of what's saved** (src/reporting.stet, src/logbook.stet, src/reviewing.stet and src/baselines.stet):
- A report or a correction that goes through has saved what was filled in. Neither changes any other round, and nor does a deletion.
- A logbook's record lists every round that it added. Only the engineer who copied it in can take it back, and that changes no other round or its readings.
- Taking back a logbook deletes each of its rounds that isn't locked, with its readings, and leaves the locked ones as they were. That nothing but a verdict locks a round is only tested.
- Taking back deletes just as many rounds as the engineer agreed to, and answers with that number.
- A verdict is refused if anything that it locks has changed since the engineer saw it, or if the reading's standing, its mark or its baseline's cover has. One that goes through is given, with its note, to just the chosen readings, and changes no measurement.
- An acceptance that goes through leaves one of its readings outside its band, or marked, only if the engineer saw it so or was told that it would be. That's checked on every call, by how things stand as it's saved, whatever has changed since they pressed.
- A change of baselines is refused if the drain's baselines have changed since the engineer saw them, or if it would clear more or fewer alarms than they were told. An alarm is a reading that's outside its band and isn't faulty. One that goes through records the days and the reason that were asked for, and changes no other drain's baselines.

**Proved of what the server sends** for the overview, a drain, a round and the review queue (`Assessed.is_right` in src/history.stet, and the rule in share/comparing.stet):
- Each reading has the time, level, weather, flow, cloudiness and notes that are saved.
- Of its drain's baselines that had begun when it was taken, a reading comes under the one with the latest first day. Those that have been replaced or withdrawn don't count.
- That baseline *covers* it just when the reading was taken after the last day, and the baseline's days have three or more accepted readings at nearby levels.
- A reading is compared with all of its own drain's earlier accepted readings at nearby levels, from the days that its baseline allows, and no others, under the dam's own settings. A reading is accepted just when its latest verdict says so.
- It has no comparison just when there are fewer than three of those. Otherwise it's above or below its band just when it's beyond all of their flows by more than the margin, and the band that's sent with it agrees.
- It's marked "Hangs on one reading" just when it's in its band, and leaving out one of those readings would put it beyond the margin of all the rest. That's the one named, with its saved flow and time.
- A flow "only looks ordinary" just when it's outside its band but within the range of the earlier accepted flows, and as much was accepted with a higher lake, or as little with a lower one. Only the days that its baseline allows count. The level that's named is the nearest such one, and is never a nearby one.
- The overview has every drain that's in use, by its newest reading that isn't faulty. Those outside their band come first, followed by those that are marked, cloudy or being watched.
- The overview and the form for a round are told that a drain is being watched just when one of its readings stands as "Not normal", and no later one has been both taken and accepted since that verdict. They get the newest note from such verdicts. So accepting a reading that's dated before the verdict never ends its watch.
- A drain's page gets each of its readings once. Review gets every reading that's waiting, or else the oldest 1,000.
- At every level, the band that's sent for the overview's plots follows these rules (share/outline.stet). So does the band that's sent with the form for a round, unless the round is dated back to the drain's newest accepted reading or earlier, or to before one of its baselines began.

**Proved of the rule for baselines** (share/comparing.stet and src/baselines.stet):
- Readings from outside a baseline's days have no part in the band of a reading that it covers.
- Giving a last day to a baseline that had none moves no reading to another baseline, and clears no alarm. That the server saves the change by this rule is only tested. Moving a last day can clear alarms.

**Where the proofs stop.** They take Stet's word for its store, and for who is signed in. They're about calls that finish, and don't say that a valid request is accepted. They take the page's word for what someone filled in, saw, was told or agreed to, so they don't show that a question was asked, or that a logbook's file was read rightly. And the rules are about changes, so what an earlier release saved stays: two readings for one minute both count until an engineer sets one aside, and two people who already share a name keep it.

**Only tested:**
- That just the right reports, corrections, deletions, logbooks, verdicts and baselines are refused. src/plain_dam.tests compares the server with a plain list, on generated steps.
- Turning a baseline's days into midnights in the engineer's time zone, the count that's sent for the question about alarms, and the record of baselines as it's listed.
- Who may see what, that email addresses are hidden, invitations, and who may change an account.
- That a round's screen lists all of its readings, the names beside readings and verdicts, the counts of rounds and readings, and the last lake level.
- Which spellings count as the same name, and that drains' names differ.
- Reading a logbook's file, that all of its rows are saved, and writing the download. REVIEWS.md has files that are misread.
- The list of logbooks, with its dates and its counts, including how many readings would go.
- Everything that the page does with what it's sent. That includes what it shows and draws, the time and the feedback on a round's form, Review's search, which readings are routine, when an engineer is asked before accepting, including about a marked reading, how a batch would stand afterward, and that what it sends back with a verdict is what the engineer saw and was told. A device's sleep is imitated, and hasn't been tried on a real phone.

    stet test              # the rules, and scenes in which several people use the page at once
    stet test --scripts    # also runs ten years of readings through the built server, which needs Python 3
    stet prove
    stet accept            # records the stored types, after they change

## Finding your way
- share/ has the comparison, baselines, the band's outline and how names are compared, which the server and the page both use. Lemmas are in share/proofs/ and src/proofs/.
- src/ is the server. Start at state.stet for the data and its rules, and access.stet for who may do what. No table is private, since all who are invited share the same records.
- site/ is the page, which starts in site/src/app.stet. It uses Stet's look, data table, dialogs, menus, toasts, tooltips and file drop zone. Stet has no charts, so the plots are SVG of our own. They don't use extra/zoomable, which would enlarge the labels and the dots as it does a picture. Drains, people, baselines and logbooks are short lists with nothing to sort, so they aren't data tables.

## Putting it online
Stet's pages are experimental. A round can be filled in where there's no signal, but its screen has to be opened, and the round sent, where there is. The server has its own copy of the world's time zones, for a baseline's days, so rebuild it with a newer Stet if your country changes its clocks.

For a hosting service, run `stet release --verify --target x86_64-linux-gnu` and then `stet deploy docker`, which adds a Dockerfile and out/backup. Ship everything in out/, and give it these settings. `stet doc DEPLOY BACKUPS` has the rest.
- HOST=0.0.0.0 serves other machines, and PORT is 8080 by default. HOSTS lists the names that people call it by, separated by commas, such as notes.example.com or a router's nas.lan or nas.fritz.box. The server refuses any other, apart from an address or a local name such as localhost.
- STET_BEHIND_PROXY=https says that a proxy in front of it handles TLS. With no proxy, as on a local network, set it to `none`. Passwords and cookies then travel unencrypted.
- DATA is the folder that it saves in, which has to be on a disk that lasts. After the first start, set DATA_THERE=1, so that it won't start empty if that disk is missing. Back it up with `out/backup --from FOLDER --to NEW_FOLDER`, and never with cp.
- ADMIN_EMAIL and ADMIN_PASSWORD add the first engineer. Use an address that's yours, since its mail can reset the password. If no engineer can sign in, a new address adds another. Any engineer can demote or disable another.
- SMTP is the mail relay's HOST:PORT, and SMTP_LOGIN is user:password@HOST if it needs a login. MAIL_FROM is the sender's address, and SITE_URL is where a mail's links lead.
