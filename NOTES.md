# Notes

## Open questions
There are none.

## Rules that must always hold

### Who may do what
- A stranger sees nothing and changes nothing. People get in only by a hydrologist's invitation.
- Disabling or demoting a hydrologist ends every unused invitation that they're on record as the last to send, even one that has expired, as Delete does, so nobody joins by it. Whoever did that is shown those addresses until they dismiss them. Enabling or promoting the hydrologist brings none back.
- A technician sees every station, reading, visit and measurement, but nobody else's email address. They claim visits, release their own, and enter and correct their own measurements.
- A hydrologist can do all that a technician can. Only a hydrologist sets up stations, with their bands and settings, enters readings, sets the time zone, adds a measurement that had no visit, strikes one out, accepts one or withdraws that, corrects someone else's, and manages people, which includes changing a name.

### Bands and measurements
- No level is in two bands of a station. A measurement counts toward the single band that contains the level actually found, whichever band prompted the trip.
- A measurement is never deleted, and never put in someone else's name.
- No technician changes a date, level or flow that a hydrologist's correction has set, apart from filling in a blank flow, or moves a measurement's date later.
- No correction is lost or rewritten, so every value that a measurement has had since corrections began to be kept can be seen.
- No reading, measurement or channel change is dated in the future, unless the server's clock has been set back. So a change of time zone that would take today back to before one is refused, until that day has begun in the new zone.
- A measurement whose flow is outside the rating's tolerance counts only while a hydrologist's acceptance of exactly its date, level and flow stands, whoever entered it. A change to any of those ends the acceptance for good.
- Nothing from before the channel changed, or whose flow is overdue, counts toward a band.
- No setting or acceptance alters a measurement's values, ends a claim, or causes a result to be refused.

### Jobs and claims
- A station is a job only while the river stands in a band that still needs measurements, and only then can it be claimed.
- Jobs are listed with the most rarely seen band first.
- A job warns that the river may have left its band if the latest measurement was outside it. That's the last to be entered for the latest date, whenever its visit was claimed, of those that are dated from the current reading to today and aren't struck out. The warning is on the list and on the station's page, whether or not the job is claimed.
- A station never has two open claims, and nobody claims a visit in someone else's name.
- Only its holder or a hydrologist can release a claim. It never lapses and nobody takes it over, even if the river leaves the band or its holder's account is disabled.
- A visit gives at most one measurement, and only its holder enters it. It's marked as measured exactly when it has one.
- A released visit takes its holder's result, whoever released it, until they claim that station again. Then it's closed for good, however the newer claim ends, and nothing else closes it. Its page and the refusal say so, and that a hydrologist can add a measurement from an earlier trip. Visits still lists it as released.
- Nobody else can claim a station between a result and the new claim that Save and measure again makes.
- A refused result makes no new claim, and leaves what was typed in the form.
- One press saves one measurement and makes at most one new visit, even if its reply is lost and it's sent again.

### What's typed
- What someone types is never moved to another field or day, or said to be saved when it isn't. If it's typed during a save, it goes into the field that they chose, or the page says that it wasn't taken.
- A sheet of readings is held on the day that it showed when they began typing, until they save, discard or leave it. Otherwise today's sheet moves on with the day. Erasing all that was typed counts as discarding it once two minutes pass with no more typing. The hold calls off a move to another day that's still loading. It also outlasts a change of time zone that takes today back to before it, and the sheet then can't be saved until its day has come.
- An unsaved result stays readable on its visit's page until it's discarded, even once the visit is closed or measured. Typing that's the same as the visit's result, as that was entered and before any correction, isn't unsaved, and is dropped when the page shows that result. The level, flow and note all have to match, however the numbers were written, and so does the date if they changed it.

## Other rules that a user would notice

### People
- The first hydrologist is called "Hydrologist" until they're renamed on the People screen.
- There's no limit on one person's visits, and they may hold claims on several stations, since everyone is invited and can be disabled.

### Stations and bands
- Levels are in metres, to the millimetre, and may be below the gauge's zero. Flows are in m³/s, and can't be negative.
- A station has from 1 to 12 bands, and each needs from 1 to 20 measurements. No two stations have the same name, and no two bands of a station do.
- A band includes its lower limit and not its upper one, so 1.200 m is in "1.200 to 2.000" and not in "0.500 to 1.200". The lowest and the highest may be left open-ended, so that no drought or flood is missed.
- A measurement whose level is in no band is kept, and counts toward none. Extra ones in a finished band are kept too, and don't make up for another band. The Bands table says "3 of 3, and 3 extra".
- The hydrologist says how many months a measurement counts for at each station, starting at 24. One that's too old stays on record, and its band opens again by itself.
- A correction, a striking out or a restoring, and any change to a station's bands or settings, recounts at once.
- A station is retired, and never deleted. It keeps its records and any open claim, and takes no more readings or claims. Until it's brought back into use, every screen says that it needs 0 and no chart marks a band as unfinished, but what has been measured still shows.

### Readings and days
- A station has one reading a day. The hydrologist can change or clear any day's.
- Earlier readings can be pasted in for a station, with a point as the decimal mark. A paste with any bad line saves nothing, and never replaces a reading that's there.
- The day changes at midnight in one time zone for everyone. That's UTC until a hydrologist takes their own device's, on the Readings screen.
- A saved date is only checked again if it's changed, so one that a fast clock has left in the future stops no correction or Set up. A measurement with such a date is marked, and counts once that's corrected. Such a channel change can be corrected or cleared. Either stops a change of time zone, as such a reading does. A claim that's left in the future takes a result for any day up to today.

### Jobs and visits
- A station with few readings is ranked on those few, and the list says so.
- A claimed station is shown with its holder.
- A result can't be dated before the day of its claim. Entering it ends that claim, and touches nobody else's. The level found isn't a reading, so it doesn't change where the river is said to stand.
- When someone else releases a claim, its holder is told on the Jobs screen for three days, or until the visit closes.
- The Visits screen has the latest 1,000 visits, and a holder can go from there to any of theirs that takes a result.

### Measuring again
- Every visit's result form, a released visit's too, has Save and measure again. Enter in a field is still Save the measurement.
- With a new claim, the page goes to the new visit's form, which has today's date and is otherwise blank. It says that the last result was saved and that the station is theirs. Cancel there keeps the claim.
- That form's level has the focus, unless they've clicked, scrolled or pressed a key since the save began. Then no field has it, and what they typed meanwhile is quoted as not taken.
- With no new claim, the page goes to the station, and says that the result was saved and why there's no claim.

### Corrections
- A measurement's flow may be left blank, and added later as a correction.
- A corrected measurement shows who last changed it. History on its row lists each correction, newest first, with just the values that it changed. One from before corrections were kept shows only who made it. Striking out and restoring aren't corrections.
- Entering a measurement fixes no value, and nor does a correction from before they were kept. Its author can change whatever isn't fixed, though a date only to an earlier one. A blank flow that they fill in is theirs to change again.
- The author's form shows a fixed value as such, and says why. If one is fixed while they're typing, it's put back to the hydrologist's. As in any form, someone else's change that comes after they've begun typing is pointed out at their first Save, and the second saves the rest.
- A correction with any refused part saves nothing, and names a value that's refused.

### Checking flows
- Leaving a station's rating, days allowed for a flow or day the channel changed blank in Set up clears it. Everyone sees them on the station's page.
- A rating is a tolerance, a whole 1 to 50% that starts at 10, and 2 to 100 lines of "level, flow" in which both strictly rise. A tab or spaces may stand for the comma, the decimal mark is a point, and blank lines are skipped. The first bad line is named, and nothing in the form is saved. Clearing the lines clears the tolerance too.
- The tolerance is a share of the expected flow. No flow is expected beyond the rating's levels, or of a measurement from before the channel changed.
- From 1 to 365 days may be allowed for a flow, and a new station's form starts at 14.
- Any hydrologist can withdraw an acceptance, and its row says who made it. Accepting and withdrawing are refused if the date, level or flow has changed since they saw it, even if it was changed back, but not for a changed note.
- An acceptance outlasts a new rating, and its hydrologist's demotion. It's no correction, and fixes no value.
- "Counts toward" gives the first that applies: Struck out, In the future, Too old, Old channel, No flow (once overdue), Queried, or the band. Only a row that says Queried offers Accept, is marked as queried on the plots, or is among those that a job says are queried in its band.
- The measurements table and its download give the expected flow to three decimals, even if the flow is blank, and the signed percentage difference to one, unless exactly 0 is expected. Halves round away from zero, and a difference that rounds to 0.0% has no sign. In the download they're the last two columns.
- Once a level and a flow are typed, every measurement form shows both figures, and warns if it would be queried. It can still be saved.
- To check gives any last day for a missing flow, and goes oldest first and then by station name. It leaves out retired stations, and measurements that are struck out, in the future, too old or from the old channel. Hydrologists see everyone's and technicians their own, and the menu shows how many, unless there are none. Each can be corrected there, and a hydrologist can accept it or strike it out.

### What the device keeps
- An unsaved sheet of readings, result, measurement or station is kept on the device as a draft for that account, even through a sign-out, until it's saved, canceled or discarded.
- Pasted readings have no draft, but the device holds them for up to a day. After a reload, or in a new tab, the page quotes them and says that they may not have been saved. Their dialog opens blank, and once it has, a later tab no longer quotes them.
- The forms about people have no draft either. A name that's typed for an invitation is quoted in the same way.
