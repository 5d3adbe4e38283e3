# Notes

## Open questions
There are none.

## Rules that must always hold

### Who may do what
- A stranger sees nothing and changes nothing. People get in only by a hydrologist's invitation.
- Once a hydrologist is disabled or demoted, nobody joins by an invitation that they're on record as having sent.
- A technician sees every station, reading, visit and measurement, but nobody else's email address. They claim visits, release their own, and enter and correct their own measurements.
- A hydrologist can do all that a technician can. Only a hydrologist sets up stations and bands, sets a station's rating, days allowed for a flow and day the channel changed, enters readings, sets the time zone, adds a measurement that had no visit, strikes one out, accepts one or withdraws that, corrects someone else's, and manages people.

### Bands and measurements
- No level is in two bands of a station.
- A measurement counts toward the single band that contains the level actually found, whichever band prompted the trip.
- A visit gives at most one measurement, and only its holder enters it. It's marked as measured exactly when it has one.
- Once someone has claimed a station again, none of their earlier visits to it takes a result.
- A measurement is never deleted, and never put in someone else's name.
- No technician changes a date, level or flow that a hydrologist's correction has set, apart from filling in a blank flow, or moves a measurement's date later.
- No correction is lost or rewritten, so every value that a measurement has had since corrections began to be kept can be seen.
- No reading, measurement or channel change is dated in the future, even after a change of time zone, unless the server's clock has been set back.
- A measurement whose flow is outside the rating's tolerance counts only while a hydrologist's acceptance of exactly its date, level and flow stands.
- Nothing from before the channel changed, or whose flow is overdue, counts toward a band.
- No setting or acceptance alters a measurement's values, ends a claim, or causes a result to be refused.

### Jobs and claims
- A station is a job only while the river stands in a band that still needs measurements, and only then can it be claimed.
- Jobs are listed with the most rarely seen band first.
- A job's warning follows the last measurement entered for the latest date, whenever its visit was claimed.
- A station never has two open claims.
- Only its holder or a hydrologist can release a claim. It never lapses, and nobody takes it over.
- Nobody claims a visit in someone else's name.
- Nobody else can claim a station between a result and the new claim that Save and measure again makes.
- A refused result makes no new claim, and leaves what was typed in the form.
- One press saves one measurement and makes at most one new visit, even if its reply is lost and it's sent again.

### What's typed
- What someone types is never moved to another field or day, or said to be saved when it isn't. If it's typed during a save, it goes into the field that they chose, or the page says that it wasn't taken.
- A sheet of readings stays on the day that it showed when they began typing, until they save, discard or leave it.
- An unsaved result stays readable on its visit's page until it's discarded, even once the visit is closed or measured.

## Other rules that a user would notice
- Levels are in metres, to the millimetre, and may be below the gauge's zero. Flows are in m³/s, and can't be negative.
- A band includes its lower limit and not its upper one, so 1.200 m is in "1.200 to 2.000" and not in "0.500 to 1.200".
- A measurement whose level is in no band is kept, and counts toward none. The lowest and the highest band may be left open-ended, so that no drought or flood is missed.
- A station has from 1 to 12 bands, and each needs from 1 to 20 measurements. No two stations have the same name, and no two bands of a station do.
- A station is retired, and never deleted. It keeps its records and any open claim, and takes no more readings or claims. Until it's brought back into use, every screen says that it needs 0 and no chart marks a band as unfinished, but what has been measured still shows.
- A station has one reading a day. The hydrologist can change or clear any day's.
- A station is "currently" in the band of today's reading, or failing that yesterday's. With anything older, it isn't offered.
- A band is as rarely seen as its share of the station's readings in the last 365 days. A station with few readings is ranked on those few, and the list says so.
- A reading that a fast clock has left in the future is hidden until its day, when it counts as that day's reading and can be changed. Meanwhile the time zone can't be changed.
- The day changes at midnight in one time zone for everyone. That's UTC until a hydrologist takes their own device's, on the Readings screen.
- A change of time zone that would take today back to before a reading, a measurement or a channel change is refused, until that day has begun in the new zone.
- Today's sheet of readings moves on with the day, unless it's being typed in. Erasing all that was typed counts as discarding it once two minutes pass with no more typing.
- Typing in a sheet calls off a move to another day that's still loading. If a change of time zone takes today back to before that sheet's day, it stays, and can't be saved until its day has come.
- A measurement's flow may be left blank, and added later as a correction. A correction's date is only checked if it changes. A corrected measurement shows who last changed it.
- Every correction is kept: who made it, on what day, and each value that it changed, before and after. Anyone who is signed in can open these by History on the measurement's row, newest first. A save that changes nothing adds none, and nor does striking out or restoring. One from before corrections were kept shows only who made it, and still does after later ones.
- A date, level or flow is fixed if its last change was made by someone who was then a hydrologist. Its author can still change the other values and the note, move an unfixed date earlier, and fill in a blank flow, which is then theirs to change again. Entering a measurement fixes nothing, and nor does a correction from before they were kept.
- The author's form shows a fixed value as such, and says why. If one is fixed while they're typing, it's put back to the hydrologist's. As in any form, someone else's change that comes after they've begun typing is pointed out at their first Save, and the second saves the rest.
- A correction with any refused part saves nothing, and names a value that's refused.
- Correcting a level, or redrawing a station's bands, recounts at once. A measurement that's struck out counts toward nothing until it's restored.
- A measurement that a fast clock has left in the future is marked as such, and counts toward nothing until its date is corrected or comes.
- The hydrologist says how many months a measurement counts for at each station, starting at 24. It stops on the same day of the month that many months later, or on that month's last day if it's shorter. It stays on record, and its band opens again by itself.
- Extra measurements in a finished band are kept, and don't make up for another band. The Bands table says "3 of 3, and 3 extra".
- A technician may hold claims on several stations. A claim stays open if the river leaves the band, or if its holder's account is disabled.
- There's no limit on one person's visits, since everyone is invited and can be disabled.
- The holder of a released visit can still enter what they found, whoever released it. That doesn't touch anyone else's claim on the station.
- A released visit closes for good once its holder claims that station again, however the newer claim ends. Nothing else closes it. Its page and the refusal say so, and that a hydrologist can add a measurement from an earlier trip. Visits still lists it as released.
- Of two jobs whose bands are equally rare, the one that needs more measurements comes first, and then they go by name. A claimed station leaves that list, and is shown with its holder.
- Entering a result ends the claim. It's dated from the day of the claim to today, or on any day up to today if a fast clock has left the claim in the future. The level found isn't a reading, so it doesn't change where the river is said to stand.
- A job warns that the river may have left its band, on the list and on the station's page, claimed or not, if the latest measurement was outside it. That's among those dated from its current reading to today that aren't struck out. Of those with the latest date, it's the last to be entered, and a correction isn't a new entry.
- Earlier readings can be pasted in for a station, with a point as the decimal mark. A paste with any bad line saves nothing, and never replaces a reading that's there.
- When someone else releases a claim, its holder is told on the Jobs screen for three days, or until the visit closes. The Visits screen has the latest 1,000 visits, and a holder can enter a result there for any of theirs that has none and isn't closed.
- Unsaved readings, results, measurements and stations are kept on the device for that account, even through a sign-out, until they're saved, canceled or discarded. Pasted readings and the forms about people aren't.
- Typing that's the same as its visit's result, as that was entered and before any correction, isn't unsaved, and is dropped when the visit's page shows that result. The level, flow and note all have to match, however the numbers were written, and so does the date if they changed it.
- Only a hydrologist changes a person's name, on the People screen. The first one is called "Hydrologist" until they do.
- Disabling or demoting a hydrologist ends every unused invitation that they were the last to send, as Delete does, even one that has expired. Whoever did it is shown those addresses until they dismiss them. Enabling or promoting the hydrologist brings none back.

### Measuring again
- Every visit's result form, a released visit's too, has Save and measure again. It saves the result with the same checks as Save the measurement, and in the same step gives that person a new claim on the station. Enter in a field is still Save the measurement.
- The new claim is a visit like any other, claimed now, for the band of the station's current reading, whatever level was found.
- The page goes to the new visit's form, which has today's date and is otherwise blank. It says that the last result was saved and that the station is theirs. Cancel there keeps the claim.
- Its level has the focus, unless they've clicked, scrolled or pressed a key since the save began. Then no field has it, and what they typed meanwhile is quoted as not taken.
- There's only a new claim if the station is a job once the result is counted, and nobody else holds it, so nobody goes on to take extra measurements in a finished band. Otherwise the page goes to the station, and says that the result was saved and why there's no new claim.

### Checking flows
- A station may have a rating, a number of days allowed for a flow, and a day on which its channel changed. They're in its Set up form, where leaving one blank clears it, and everyone sees them on its page. Each change recounts at once. A station from before these settings has none.
- A rating is a tolerance, a whole 1 to 50% that starts at 10, and 2 to 100 lines of "level, flow" in which both strictly rise. A tab or spaces may stand for the comma, the decimal mark is a point, and blank lines are skipped. The first bad line is named, and nothing in the form is saved. Clearing the lines clears the tolerance too.
- A level's expected flow is on the straight line between the rating's neighbouring points. Below the first or above the last there's none, and nothing is queried.
- A measurement is queried, whoever entered it, if its flow differs from the expected by more than the tolerance's share of the expected, without rounding. It then doesn't count.
- From 1 to 365 days may be allowed for a flow, and a new station's form starts at 14. A measurement with no flow counts through that many days after its date, and then not until it has one.
- Measurements dated before the day the channel changed count toward nothing, and aren't compared with the rating. That day is only checked if it changes. One that a fast clock has left in the future is marked as such, and still applies until it's corrected or cleared.
- A hydrologist can accept a queried measurement, which lifts the query, and any hydrologist can withdraw that. Its row says who accepted it. Either is refused if the date, level or flow has changed since they saw it, even if it was changed back, but not for a changed note. One that isn't queried, or is already accepted, can't be accepted.
- An acceptance ends for good when anyone changes the date, level or flow. It survives everything else, such as a new rating, striking out, or its hydrologist's demotion. It's no correction, and fixes no value.
- "Counts toward" gives the first that applies: Struck out, In the future, Too old, Old channel, No flow (once overdue), Queried, or the band. Only a row that says Queried offers Accept, is marked as queried on the plots, or is among those that a job says are queried in its band.
- The measurements table and its download give the expected flow to three decimals, even if the flow is blank, and the signed percentage difference to one, unless exactly 0 is expected. Halves round away from zero, and a difference that rounds to 0.0% has no sign. In the download they're the last two columns.
- Once a level and a flow are typed, every measurement form shows both figures, and warns if it would be queried. It can still be saved.
- To check lists queried measurements and all those with no flow, with any last day for it, oldest first and then by station name. It leaves out retired stations, and measurements that are struck out, in the future, too old or from the old channel. Hydrologists see everyone's and technicians their own, and the menu shows how many, unless there are none. Each can be corrected there, and a hydrologist can accept it or strike it out.
