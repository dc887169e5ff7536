# Reviews
Each review says what was so at its commit. Bugs 1 and 2 of each have since been fixed, and accepting routine readings that were already waiting no longer removes an engineer's note. The question about taking back an accepted logbook is settled as it stood.

## 2027-01-09, of b7513b9

### What was tried
The code was read, and the built server was driven over HTTP and in Chromium, at a desk's width and a phone's. These went as they should:
- Taking back a logbook as a visitor, an attendant and another engineer, by a double click, and four times at once. Copying one in four times at once, and killing the server afterward.
- Two engineers demoting each other at once, inviting someone twice, and restarting with another ADMIN_EMAIL.
- Correcting rounds whose times have seconds or fall in the hour that the clocks repeat, numbers typed in English and German, formulas in the download, an overview left open through an outage, and README.md's example.
- Fifty years of daily readings at ten drains. A drain's page opens in 3 s, and the download takes 4 s.

Some thirty odd logbook files were tried too, which found four of the bugs. No wrong band or standing was found, and no way to change what isn't one's own.

### Bugs, worst first
1. **A logbook's flow of 1,250 is saved as 1.25, with no warning.** With a drain called Toe, copy in:

       Date;Lake level;Toe
       2026-01-05;200.50;980
       2026-01-12;200.60;1,250
       2026-01-19;200.70;12,500

   It should be refused, since NOTES.md says "A number with a mark for the thousands is refused", and this file's decimals have points. It goes in, and the download has 980.00, 1.25 and 12.50. The preview shows no flows, so nothing gives it away there. A lake level of `1,200` is likewise read as 1.20 m. A flow of `1,255` is refused, so it takes a file whose large numbers all end in 0.

2. **A round can be dated the day before, after the device has slept.** Open Report, let the device sleep for a day, and begin typing within a minute of waking it. The time should be when they began, as it is if the device stays awake. The field keeps the time from before the sleep, and the round is saved with that, unquestioned: one filled in on January 9 became "Round of Jan 8, 2027, 8:29 AM". A verdict would lock that date. This was seen in Chromium with the sleep imitated, by moving the page's date on a day while its timers stood still, and not on a real phone.

3. **A logbook's column that has no heading is dropped without a word.** With drains called Toe and Weir, copy in:

       Date,Lake level,Toe,,Weir
       2026-01-05,200.50,4.00,7.00,5.00

   The engineer should be told that the 7.00 is left out, as they are for a heading that isn't a drain's, or a cell past the last heading. The preview lists only Toe and Weir, each as "Matches a drain", and the 7.00 isn't saved.

4. **A good logbook is refused if a heading has a semicolon.** Choose:

       Date,Lake level,Toe,Remarks (rain; snow)
       2026-01-05,200.50,4.00,

   It should go in without its remarks, as it does under any other heading. The page says "The first row needs headings: the date, the lake level and then each drain", which it has. With the heading `"G1; left"`, in quotes and the name of a drain, it says "That isn't a CSV file".

5. **A refusal names the wrong row if the file has empty lines.** Choose:

       Date,Lake level,Toe
       2026-01-05,200.50,4

       2026-01-12,200.50,4

       2026-01-19,200.50,x

   The x is on line 6. The page says "Row 4 has “x”", and line 4 is a good one.

### For the owner to decide
Each of these was seen, and could hurt a user. None breaks a written rule.
- **A wrong logbook can't be taken back once it's accepted.** This is the open question in NOTES.md. Copying one in leads straight to Review and says "Now accept those that are normal". Three presses there lock all 104 rounds of the example, and its corrected file then needs 520 readings set aside, one at a time.
- **Nobody can remove the logbook of an engineer who has left,** even if none of it is reviewed. The others can only set each reading aside.
- **A wider margin clears alarms with no question and no record,** though a baseline has both. At 100%, a flow of 7.00 that was above 3.60 to 4.40 is in its band.
- **An alarm can leave the overview before an engineer sees it.** Its author can delete the round, which leaves no trace. Or a newer reading takes its place: 7.00 above its band at 200 m, and then 7.00 at 205 m, leave the card at "No comparison". The first is then still in Review.
- **Creep and paired slips pass, as README.md says.** With no baseline, 25 accepted rises of 4% took a drain from 4.00 to 10.66 with no alarm or mark. After 40, 40, 4, 4 and 4 are accepted, 12 is in its band and is routine.
- **One stray key stops the clock on a round's form,** even if it's deleted again. The form looks untouched, and a round that was filled in 20 hours later had the old time.
- **Review is hard to read in places.** At 390 pixels wide, a long note runs off the right edge. At 1,300, "Jan 20, 2026, 12:00 PM" loses its PM.

## 2027-01-09, a second review, of 8f94ca9

### What was tried
The code is as it was for the review above, so this one looked elsewhere: at Review's table and its questions, the forms for a round, accounts and the stored data. The built server was driven over HTTP and in Chromium. These went as they should:
- Continuing and discarding yesterday's draft, odd entries for a bucket, and going offline during a round. Correcting a round in two tabs, or while a drain is added or retired.
- Double-clicking a verdict, searching after ticking readings, and a baseline whose date is half typed.
- Inviting or withdrawing someone who has joined, a disabled person's link and session, a tab that's open when its user is demoted or disabled, and a mail relay that's down.
- Upgrading the first release's data, starting a second server on the same data, and starting with the journal cut short. The last two are refused, with the reason.
- A baseline in each of Chromium's time zones, on seven days from 1950 to 2026. Since 1975, the server and the browser differ on midnight only for Havana in December 2026, by an hour. README.md says that the server has its own copy of the zones.
- Ten years of weekly readings at 150 drains, where the overview's query takes 0.1 s, and a logbook of 5,000 rows through the page.

No wrong band or standing was found, and no saved reading was lost.

### Bugs, worst first
1. **A batch can be accepted without the question about its outlier, if another engineer gives a verdict meanwhile.** A new drain has four readings waiting, all with the lake at 200.00 m:

       January 11   4.00
       January 12   4.00, cloudy
       January 13   4.00
       January 14   40.00

   In Review, tick the last three and press "Accept selected". The question says only "Outside their band or cloudy: 1", which is the cloudy one. While it's open, have another engineer accept the 11th. Then press "Accept anyway".

   That should be stopped, or asked again, since NOTES.md says that an engineer is asked before accepting a reading "that the rest of a batch would put outside its band or make marked". If the 11th is accepted first, the question does name the 40.00. Instead all three are accepted, and the 40.00, which is now above its band of 3.60 to 4.40, was never mentioned. A later flow of 30.00 is then in its band. If the 11th is 40.00 too, the 14th is likewise accepted with no word that it would hang on one reading.

2. **Review's search misses a round's note, its weather and "Cloudy".** Report one round with "Sinkhole by the crest" under "Anything else that you saw", and another with "Sinkhole nearby" as a drain's note. Review shows both in its Note column, so a search for `Sinkhole` should find both. It finds only the second, and says "1–1 of 1". A search for `crest` says "No results". So do `rain` and `Cloudy` while rows show "Heavy rain" and "Cloudy", though `In its band` is found. An engineer who searches a long queue for trouble before accepting it is told that there's none.

3. **A drain that's added from a heading of two lines loses a space when its name is edited.** Choose this logbook, and press "Add as a drain":

       Date,Lake level,"Left
       toe"
       2026-01-05,200,4

   Setup lists "Left toe", so that's what Edit should show. Its field has "Lefttoe", and adding " 2" saves "Lefttoe 2".

### For the owner to decide
Each of these was seen, and could hurt a user. None breaks a written rule.
- **An outlier is never questioned if it's accepted before the readings that precede it.** A new drain has 4, 4, 4 and then 40 waiting, and its page opens on the 40. Accepting that, and then the rest in Review, asks nothing, and leaves the 40 accepted and above its band.
- **Accepting routine readings can remove an engineer's note before any attendant sees it.** Mark one reading "Not normal" with "Check the sump", while a later, routine one is waiting. "Accept 1 routine reading" then ends the watch with no question, though the verdict's form says that attendants will see the note on their next round.
- **A verdict erases a note that's being typed in a correction.** An attendant adds "Wet patch at the left abutment" to their round, and an engineer accepts one of its readings before they save. The page says that the round is locked, and the text goes, with no copy to put elsewhere.
- **An invitation outlasts the engineer who sent it.** One invites a new engineer, and is then disabled. The link still works, so someone who is leaving can keep a way in, unless that invitation is withdrawn too.
- **"Flows like it have been normal" can be said of flows that are far from it.** With only 4.00 accepted at 200 m and 40.00 at 210 m, the card says that of a flow of 6.00, and names 210 m.
- **The same logbook goes in twice from two time zones,** as from Oslo and then London. Each measurement is then saved twice, an hour apart.
- **The download has no round's note, weather or verdict's note.** A round that reports a sinkhole has an empty Note there.
- **Enter in a flow's field reports the round at once,** with the other drains unmeasured. It can be corrected until it's reviewed.
- **A high lake's axis is hard to read on a phone.** With levels from 1,200.10 to 1,200.70 m, its labels run together at 390 pixels wide, and overlap at 360.
