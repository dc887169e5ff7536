# Seepage at This Lake Level

This is a web app for the people who look after one dam. A little water seeps through a dam's drains, and the amount normally rises with the lake. So a flow that's ordinary when the lake is high can mean trouble when it's low. The app compares each reading with the earlier ones that an engineer accepted as normal when the lake stood at about the same height. Those make its *band*, and the app shows which drains are above or below theirs.

- **Attendants** report each drain's flow and the lake level on their rounds, from a phone, and see how each flow compares as they type it. They can correct a reading until it's reviewed.
- **Engineers** see each drain's flow plotted against the lake level and over time. They give each reading a *verdict*: it's accepted as normal, it's not normal, or it's set aside as faulty. They also set up the drains, invite people and copy in old logbooks.
- Everyone who is signed in sees all of the dam's readings, and can download them. Visitors see nothing.

## Running it
You need Stet, and Node 22.15 or later. Start the app from this folder:

    ADMIN_EMAIL=you@example.com ADMIN_PASSWORD=a-long-password stet run --watch

Open http://127.0.0.1:8081 and sign in with that address and password, as the first engineer. Any invitations that you send are printed in the terminal. This example then fills the new dam with two years of made-up readings, and finds a drain that's flowing too fast.

1. Open **Setup**, press "Choose a file", and choose docs/example-logbook.csv. Press "Add as a drain" beside each of its five drains. The page says that there are 520 readings in 104 rounds.
2. Press "Copy them in", which takes you to **Review**. Tick the box at the top of the table to select every row, and press "Accept selected".
3. The app asks first, since one reading would be outside its band, and six would each be in theirs only because of one other reading. Press "Accept anyway".
4. Open **Report**. Enter 201 as the lake level and 16 as the flow of the left toe drain, and press "Report round".
5. Open **Drains**. The left toe drain's card comes first, and it says:

   > Above its band
   >
   > **16.00** L/min at 201.00 m
   >
   > Normal at this level is 7.47 to 11.16.
   >
   > This flow only looks ordinary. Flows like it have been normal with the lake 3.91 m higher, at 204.91 m.

## What's proved, and what's only tested
A rule that's proved has been shown to hold for every possible set of readings. One that's only tested has been tried on examples. This section uses these terms:
- A lake level is *nearby* if it's within 0.50 m, and the *margin* is 10%. An engineer can change both.
- A reading's *standing* is above its band, below it, in it, or with no comparison. It's *marked* if it's also shown with "Hangs on one reading".
- An *alarm* is a reading that's outside its band and isn't faulty.
- A *baseline* says which days of a drain's life count as normal. It has a first day, and may have a last.

### How readings are compared
These are proved of what the server sends for the overview, a drain, a round and Review.
- Each reading has the time, lake level, weather, flow, cloudiness and notes that were saved.
- It's compared with all of its own drain's earlier accepted readings at nearby levels, from the days that its baseline allows, and with no others. A reading counts as accepted only while that's its latest verdict.
- With fewer than three of those, it has no comparison. Otherwise it's above or below its band exactly when its flow is beyond all of theirs by more than the margin, and the band that's sent with it agrees.
- It's marked exactly when it's in its band, but would be beyond the margin of the rest if one of those readings were left out. That reading is the one that's named, with its saved flow and time.
- Its flow "only looks ordinary" exactly when it's outside its band but within the range of the earlier accepted flows, and as much was accepted with a higher lake, or as little with a lower one. Only the days that its baseline allows count. The level that's named is the nearest such one, and is never a nearby one.
- The overview has every drain that's in use, by its newest reading that isn't faulty. Those outside their band come first, followed by those that are marked, cloudy or being watched.
- A drain's page gets each of its readings once. Review gets every reading that's waiting, or else the oldest 1,000.
- The band for the overview's plots follows these rules at every lake level. So does the band for a round's form, unless the round is dated back to the drain's newest accepted reading or earlier, or to before one of its baselines began.

### Verdicts and watches
- Only an engineer gives a verdict. It records their account and the time, and is never changed or erased. It goes to just the chosen readings, with its note, and changes no measurement.
- Once a reading has a verdict, nobody can edit or delete it, or change its round's time, lake level, weather or note. The round is then *locked*, and only an engineer can lock one.
- A verdict is refused if any of that has changed since the engineer saw it. It's also refused if the reading's standing or its mark has changed, or how its baseline covers it.
- Accepting readings leaves one of them outside its band, or marked, only if the engineer saw it so or was told that it would be. The server checks that each time, as it saves.
- A drain is *watched* exactly when one of its readings stands as "Not normal", and no later one has been both taken and accepted since that verdict. The overview and a round's form are sent the newest note from such verdicts. So accepting a reading that's dated before the verdict never ends the watch.

### Baselines
- Of its drain's baselines that had begun when it was taken, a reading comes under the one with the latest first day. Those that have been replaced or withdrawn don't count.
- That baseline *covers* the reading exactly when it was taken after the last day, and the baseline's days have three or more accepted readings at nearby levels. Readings from other days then have no part in its band.
- Only an engineer changes a drain's baselines. Each change records their account, the time, and the days and reason that they asked for. It's never altered or erased, and it changes no other drain's baselines.
- A change is refused if the drain's baselines have changed since the engineer saw them, or if it would clear more or fewer alarms than they were told.
- Giving a last day to a baseline that had none moves no reading to another baseline, and clears no alarm. That the server saves the change by this rule is only tested. Moving a last day can clear alarms.

### Rounds, logbooks and the dam's setup
- Only its author reports, corrects or deletes a round, and that changes no other round. A report or a correction that goes through has saved what was filled in. No round is dated over ten minutes ahead.
- Nothing gives a drain a second reading in the same minute, unless one of the two is set aside as faulty.
- A logbook's record has its engineer's account and the time, lists exactly the rounds that it added, and never changes.
- Only that engineer can take it back. That deletes each of its rounds that isn't locked, with its readings, and changes no other round. It deletes as many rounds as they agreed to, and answers with that number. That nothing but a verdict locks a round is only tested.
- Only an engineer changes the drains, how readings are compared, or someone else's name. Nobody is given a name that someone else has.
- A drain is never deleted, and a reading's round and drain always exist.

### Where the proofs stop
They take Stet's word for how data is stored, and for who is signed in. They're about requests that finish, and don't say that a valid one is accepted. They take the page's word for what someone filled in, saw, was told or agreed to. So they don't show that a question was asked, or that a logbook's file was read rightly.

### What's only tested
- The server refuses just the reports, corrections, deletions, logbooks, verdicts and baselines that it should. A test compares it with a plain list, on generated steps.
- Each person sees only what they may, and only engineers see email addresses. Invitations work, and only the right people can change an account.
- A baseline's days become the right midnights in the engineer's time zone. The question about alarms gets the right count, and the record of baselines is listed rightly.
- A round's screen lists all of its readings. The names beside readings and verdicts, the counts of rounds and readings, and the last lake level are right.
- The right spellings count as the same name, and drains' names differ.
- A logbook's file is read rightly, apart from the limits below, and all of its rows are saved. The list of logbooks has the right dates and counts, and the download has the right rows.
- The page does the right thing with what it's sent. That covers all that it shows and draws, a round's time, Review's search, which readings are routine, when an engineer is asked before accepting and how a batch would stand afterward. It also covers sending back, with a verdict, what the engineer saw and was told.

These commands run the checks:

    stet prove             # the proofs
    stet test              # the tests, including the example above and scenes with several people at once
    stet test --scripts    # those, and ten years of readings through the built server, which needs Python 3

## Known limits
- **Slips and creep can pass.** Two slips alike at one lake level hold each other up, so a later flow like them isn't marked. Nor is a slow creep, unless a baseline covers it. With the usual margin, a rise of 9% a round is marked, but one of 4% shows only on the plots.
- **An alarm can go unasked.** A wider margin clears alarms with no question, and an author can delete an alarm that has no verdict.
- **An outlier isn't questioned** if it's accepted before the readings that precede it.
- **A logbook can be misread.** A column with no heading is dropped unannounced, a semicolon in a heading gets the file refused, and a refusal's row number skips empty lines. With commas between the cells, an unquoted 1,250 is two cells, which is noticed only if the row then has more cells than there are headings. The same file can go in twice from two time zones.
- **An invitation outlasts the engineer who sent it,** and nobody can take back that engineer's logbooks once they've left.
- **The download** has no round's note, weather or verdict's note.
- **A round needs a signal** to be opened and to be sent, though not to be filled in. Its time after a device has slept hasn't been tried on a real phone, and Stet's pages are experimental.
- **What an earlier release saved stays.** Two readings for one minute both count until an engineer sets one aside, and two people who already share a name keep it.

## Other jobs
### Numbers in a logbook
Save a logbook with no mark for the thousands, as in 1250, and with up to two decimals.
- **With semicolons between its cells,** a comma or a point may mark the decimals. A flow or a lake level with three digits after either is refused, since 1,250 and 1.250 could each mean 1250 or 1.25. That includes 200,500, so write 200,50. The refusal names the row and the number, and nothing is saved.
- **With commas between its cells,** a point always marks the decimals, so 1.250 is 1.25. "1,250" in quotes is refused, and without them it's two cells.

### Taking back a logbook
If a logbook went in wrong, press "Take back" beside it under Setup, and then copy in the corrected file. Only the engineer who copied it in can. Its rounds go, even those that were corrected since, and its drains stay.

**Look a logbook over before you review it.** A reading that has a verdict is never deleted, so its round stays, with all of its readings. Set those aside as faulty on their drains' pages, which takes them out of the bands and frees their times for the corrected file.

### Holding a drain to a baseline
An engineer sets a baseline under Baselines on the drain's page, and is asked first if it would clear any alarms.

**To catch creep,** give a baseline a first and a last day. Choose a time when the drain was sound, and the lake went through its usual range, such as a whole year. Later readings are then compared only with the accepted ones from those days, so accepting them doesn't widen the band. Look over the cards for two remarks, since creep can still pass at either:
- "Band still learning" means that the drain has no baseline, or that its latest reading isn't past the last day.
- "The baseline doesn't cover this lake level" means that its days have fewer than three accepted readings near that level, so all of those since the first day are used. Accept any from its days that are waiting and are normal, or set it again with the same first day and a later last one.

**To start afresh after a repair,** set a new baseline from the first whole day after the work, with no last day. Keep the old one, which still applies to the readings from before. The drain has no comparison at a level until you've accepted three new readings near it. Once it has been through the lake's range, set the baseline again with the same first day and a last day, so that creep is caught again.

### Putting it online
For a hosting service, run `stet release --verify --target x86_64-linux-gnu` and then `stet deploy docker`, which adds a Dockerfile and out/backup. Ship everything in out/, and give it these settings. `stet doc DEPLOY BACKUPS` has the rest.
- HOST=0.0.0.0 serves other machines, and PORT is 8080 by default. HOSTS lists the names that people call it by, separated by commas, such as notes.example.com or a router's nas.lan or nas.fritz.box. The server refuses any other, apart from an address or a local name such as localhost.
- STET_BEHIND_PROXY=https says that a proxy in front of it handles TLS. With no proxy, as on a local network, set it to `none`. Passwords and cookies then travel unencrypted.
- DATA is the folder that it saves in, which has to be on a disk that lasts. After the first start, set DATA_THERE=1, so that it won't start empty if that disk is missing. Back it up with `out/backup --from FOLDER --to NEW_FOLDER`, and never with cp.
- ADMIN_EMAIL and ADMIN_PASSWORD add the first engineer. Use an address that's yours, since its mail can reset the password. If no engineer can sign in, a new address adds another. Any engineer can demote or disable another.
- SMTP is the mail relay's HOST:PORT, and SMTP_LOGIN is user:password@HOST if it needs a login. MAIL_FROM is the sender's address, and SITE_URL is where a mail's links lead.

The server has its own copy of the world's time zones, for a baseline's days. So rebuild it with a newer Stet if your country changes its clocks.

## Finding your way
NOTES.md has the rules that must always hold, and the choices that were made where the brief is silent.
- share/ has the comparison, baselines, the band's outline and how names are compared, which the server and the page both use.
- src/ is the server. Start at state.stet for the data and the rules that every change is checked against, and at access.stet for who may do what. history.stet works out how each reading stands, and bands.stet, alarms.stet and watching.stet build on it. What their claims mean is in src/specs/, and lemmas are in src/proofs/ and share/proofs/. No table is private, since all who are invited share the same records.
- site/ is the page, which starts in site/src/app.stet. It uses Stet's look, data table, dialogs, menus, toasts, tooltips and file drop zone. Stet has no charts, so the plots are SVG of our own. They don't use extra/zoomable, which would enlarge the labels and the dots as it does a picture. Drains, people, baselines and logbooks are short lists with nothing to sort, so they aren't data tables.
