# Notes

## Open questions
There are none.

## Rules that must always hold

### Who may do what
- A stranger sees nothing and changes nothing. People get in only by a hydrologist's invitation.
- A technician sees every station, reading, visit and measurement, but nobody else's email address. They claim visits, release their own, and enter and correct their own measurements.
- A hydrologist can do all that a technician can. Only a hydrologist sets up stations and bands, enters readings, sets the time zone, adds a measurement that had no visit, strikes one out, corrects someone else's, and manages people.

### Bands and measurements
- No level is in two bands of a station.
- A measurement counts toward the single band that contains the level actually found, whichever band prompted the trip.
- A visit gives at most one measurement, and only its holder enters it. It's marked as measured exactly when it has one.
- Once someone has claimed a station again, none of their earlier visits to it takes a result.
- A measurement is never deleted, and never put in someone else's name.
- No technician changes a date, level or flow that a hydrologist's correction has set, apart from filling in a blank flow, or moves a measurement's date later.
- No correction is lost or rewritten, so every value that a measurement has had since corrections began to be kept can be seen.
- No reading or measurement is dated in the future, even after a change of time zone, unless the server's clock has been set back.

### Jobs and claims
- A station is a job only while the river stands in a band that still needs measurements, and only then can it be claimed.
- Jobs are listed with the most rarely seen band first.
- A station never has two open claims.
- Only its holder or a hydrologist can release a claim. It never lapses, and nobody takes it over.
- Nobody claims a visit in someone else's name.

## Other rules that a user would notice
- Levels are in metres, to the millimetre, and may be below the gauge's zero. Flows are in m³/s, and can't be negative.
- A band includes its lower limit and not its upper one, so 1.200 m is in "1.200 to 2.000" and not in "0.500 to 1.200".
- A measurement whose level is in no band is kept, and counts toward none. The lowest and the highest band may be left open-ended, so that no drought or flood is missed.
- A station has from 1 to 12 bands, and each needs from 1 to 20 measurements. No two stations have the same name, and no two bands of a station do.
- A station is retired, and never deleted. It keeps its records and any open claim, and takes no more readings or claims. Until it's brought back into use, every screen says that it needs 0 and no chart marks a band as unfinished, but what has been measured still shows.
- A station has one reading a day. The hydrologist can change or clear any day's.
- A station is "currently" in the band of today's reading, or failing that yesterday's. With anything older, it isn't offered.
- A band is as rarely seen as its share of the station's readings in the last 365 days. A station with few readings is ranked on those few, and the list says so.
- A reading that a fast clock has left in the future is hidden until its day, when it counts as that day's reading and can be changed. Meanwhile the time zone can't be changed.
- The day changes at midnight in one time zone for everyone. That's UTC until a hydrologist takes their own device's, on the Readings screen.
- A change of time zone that would take today back to before a reading or a measurement is refused, until that day has begun in the new zone.
- Today's sheet of readings moves on at midnight, but waits until what's been typed in it is saved.
- A measurement's flow may be left blank, and added later as a correction. A correction's date is only checked if it changes. A corrected measurement shows who last changed it.
- Every correction is kept: who made it, on what day, and each value that it changed, before and after. Anyone who is signed in can open these by History on the measurement's row, newest first. A save that changes nothing adds none, and nor does striking out or restoring. One from before corrections were kept shows only who made it, and still does after later ones.
- A date, level or flow is fixed if its last change was made by someone who was then a hydrologist. Its author can still change the other values and the note, move an unfixed date earlier, and fill in a blank flow, which is then theirs to change again. Entering a measurement fixes nothing, and nor does a correction from before they were kept.
- The author's form shows a fixed value as such, and says why. If one is fixed while they're typing, it's put back to the hydrologist's. As in any form, someone else's change that comes after they've begun typing is pointed out at their first Save, and the second saves the rest.
- A correction with any refused part saves nothing, and names a value that's refused.
- Correcting a level, or redrawing a station's bands, recounts at once. A measurement that's struck out counts toward nothing until it's restored.
- A measurement that a fast clock has left in the future is marked as such, and counts toward nothing until its date is corrected or comes.
- The hydrologist says how many months a measurement counts for at each station, starting at 24. It stops on the same day of the month that many months later, or on that month's last day if it's shorter. It stays on record, and its band opens again by itself.
- Extra measurements in a finished band are kept, and don't make up for another band.
- A technician may hold claims on several stations. A claim stays open if the river leaves the band, or if its holder's account is disabled.
- There's no limit on one person's visits, since everyone is invited and can be disabled.
- The holder of a released visit can still enter what they found, whoever released it. That doesn't touch anyone else's claim on the station.
- A released visit closes for good once its holder claims that station again, however the newer claim ends. Nothing else closes it. Its page and the refusal say so, and that a hydrologist can add a measurement from an earlier trip. Visits still lists it as released.
- Of two jobs whose bands are equally rare, the one that needs more measurements comes first, and then they go by name. A claimed station leaves that list, and is shown with its holder.
- Entering a result ends the claim. It's dated from the day of the claim to today, or on any day up to today if a fast clock has left the claim in the future. The level found isn't a reading, so it doesn't change where the river is said to stand, but the job then warns if it was outside the band, on the list and on the station's page, claimed or not.
- Earlier readings can be pasted in for a station, with a point as the decimal mark. A paste with any bad line saves nothing, and never replaces a reading that's there.
- When someone else releases a claim, its holder is told on the Jobs screen for three days, or until the visit closes. The Visits screen has the latest 1,000 visits, and a holder can enter a result there for any of theirs that has none and isn't closed.
- Unsaved readings, results, measurements and stations are kept on the device for that account, even through a sign-out, until they're saved, canceled or discarded. Pasted readings and the forms about people aren't.
- Only a hydrologist changes a person's name, on the People screen. The first one is called "Hydrologist" until they do.
