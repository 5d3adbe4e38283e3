# Reviews

## 9 January 2027, at a3529e6

Two bugs, both on a visit's result form. I found none in the server.

In the cases below, Ford is as in the ticket "Save and measure again". Low is below 1.000 m and needs 2, High needs 3, and the rating is "0.200, 0", "1.000, 4" and "2.000, 16". Today's reading is 1.500 m, and Ann, a technician, has just claimed Ford.

### Bugs
Each was seen in a scene, and in Chromium against the built server.

**1. On a slow connection, a flow that's typed after Save and measure again becomes the next visit's level.**
- Input: Ann types 1.5 m and a flow of 10, and presses Save and measure again. The reply is slow, as with `tab.set_network(:late_reply(1500ms))` or 3 s of latency in Chromium. Before it comes, she clicks on Flow and types her next flow, 9.4.
- Right answer: the new form "has today's date and is otherwise blank" (NOTES.md). If her typing is carried over, it belongs in the field that she chose.
- What happened: the new form has 9.4 in "Level found (m)" and a blank flow, and nothing says that it was moved. Saving that form stores a measurement at 9.400 m, which counts toward High and isn't queried.
- If she types the level 1.45 and then the flow, by clicking or by Tab, the new form again has a level of 9.4. A notice says only that "1.45" wasn't taken. The same happens after a lost reply and a minute offline, when the last thing typed may be a note.

**2. An unsaved result vanishes without a word once its visit is measured from another tab or device.**
- Input: on one device, Ann types 1.450 m, a flow of 9.4 and a note into her visit's form, and doesn't save yet, or can't for want of a signal. On another device, or in another tab, she enters the outing's other measurement, 1.500 m and 10, and presses either save button. She goes back to the first to get the figures for her next form.
- Right answer: she can still read what she typed, and copy or discard it, as she can on a closed visit's page. NOTES.md keeps an unsaved result until it's saved, canceled or discarded, and she did none of those.
- What happened: the first page says only "This visit has its measurement.", in green, as though her typing had been saved. The 1.450, the 9.4 and the note are gone from the screen. A reload doesn't bring them back, and nor does the new visit's form. The draft is still in the browser's storage, with no way to read or discard it.

### For the owner to decide
Each was tried, and none breaks a written rule.
- **Should a flow be checked when its level is beyond the rating?** Today it isn't. A slip of 15 m for 1.5 m counts toward High, and so does a flow of 0.1 at 2.001 m, where 16 is expected at 2.000 m. Neither is on To check. Floods are the likeliest to be beyond a rating.
- **Should clearing a queried flow make the measurement count?** Ann's flow of 100 is queried. She corrects it to blank, and it counts with no acceptance. At a station with no days allowed for a flow, it does so until it's too old. It stays on To check.
- **Should "Measure again if you can" always be possible?** This adds to the open question in NOTES.md. Ann finds 1.500 m while the reading is 0.500 m and Low is finished. Her flow is queried, and High has 0 of 3, but she gets no new claim, so her repeat has nowhere to go unless a hydrologist adds it in their own name.
- **Should a hydrologist be able to give a measurement its true date?** Ann measures twice on 1 March and types both in on 2 March. The second has to be dated 2 March, as the ticket says. A hydrologist's correction to 1 March is refused too: "That's before the visit was claimed."
- **Should she be told of her new claim after a reload?** If the reply to Save and measure again is lost and she reloads, she gets the old visit's page, which says only that it has its measurement. She holds Ford, which keeps others away, but has to go to Jobs or the station to find that out.
- **Should anything lead back to a result that was typed for a visit that has since closed?** Ann types one and leaves it, her claim is released, and she claims Ford again. The old visit's page keeps the typing, but neither Jobs, Visits nor the new form links to it.
- **Should a paste of readings be undoable?** If it goes to the wrong station, pasting the right ones changes nothing. Each day has to be mended on its own sheet, and until then the station is ranked on the wrong river.

### What else was tried
- **The built server:** a stranger, a disabled account, someone else's visit, a repeated request, restarts, and 40 races among eight results, claims and releases. Also the least and greatest levels, flows and dates, names that look alike, odd pasted lines and unknown time zones.
- **The page:** lost and late replies, outages of up to 30 hours, a restart during a save, a double click, Back and two tabs. Also the readings sheet over midnight, two hydrologists in one Set up form, decimal commas in English, German and French, sorting and the download. For a clock that's set back, I only ran the project's own tests.
- **Size:** 300 stations, each with 12 bands, a rating of 100 points and 400 or more readings, and 6,580 measurements in all. The queries that I timed took at most 0.05 s, and the slowest screen, Gaps, 2.2 s.
