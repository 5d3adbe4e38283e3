# Reviews

## 9 January 2027, at a3529e6

Two bugs, both on a visit's result form. I found none in the server.

In the cases below, Ford is as in the ticket "Save and measure again". Low is below 1.000 m and needs 2, High needs 3, and the rating is "0.200, 0", "1.000, 4" and "2.000, 16". Today's reading is 1.500 m, and Ann, a technician, has just claimed Ford.

### Bugs
Each was seen in a scene, and in Chromium against the built server.

**1. On a slow connection, a flow that's typed after Save and measure again becomes the next visit's level.**
- Input: Ann types 1.5 m and a flow of 10, and presses Save and measure again. The reply is slow, as with `tab.set_network(:late_reply(1500ms))` or 3 s of latency in Chromium. Before it comes, she clicks on Flow and types her next flow, 9.4.
- Right answer: the new form "has today's date and is otherwise blank" (NOTES.md). If her typing is carried over, it belongs in the field that she chose.
- What happened: the new form has 9.4 in "Level found (m)" and a blank flow, and nothing says that it was moved. Saving that form stores a measurement at 9.400 m, which counts toward High and isn't queried.
- If she types the level 1.45 and then the flow, by clicking or by Tab, the new form again has a level of 9.4. A notice says only that "1.45" wasn't taken. The same happens after a lost reply and a minute offline, when the last thing typed may be a note.

**2. An unsaved result vanishes without a word once its visit is measured from another tab or device.**
- Input: on one device, Ann types 1.450 m, a flow of 9.4 and a note into her visit's form, and doesn't save yet, or can't for want of a signal. On another device, or in another tab, she enters the outing's other measurement, 1.500 m and 10, and presses either save button. She goes back to the first to get the figures for her next form.
- Right answer: she can still read what she typed, and copy or discard it, as she can on a closed visit's page. NOTES.md keeps an unsaved result until it's saved, canceled or discarded, and she did none of those.
- What happened: the first page says only "This visit has its measurement.", in green, as though her typing had been saved. The 1.450, the 9.4 and the note are gone from the screen. A reload doesn't bring them back, and nor does the new visit's form. The draft is still in the browser's storage, with no way to read or discard it.

### For the owner to decide
Each was tried, and none breaks a written rule.
- **Should a flow be checked when its level is beyond the rating?** Today it isn't. A slip of 15 m for 1.5 m counts toward High, and so does a flow of 0.1 at 2.001 m, where 16 is expected at 2.000 m. Neither is on To check. Floods are the likeliest to be beyond a rating.
- **Should clearing a queried flow make the measurement count?** Ann's flow of 100 is queried. She corrects it to blank, and it counts with no acceptance. At a station with no days allowed for a flow, it does so until it's too old. It stays on To check.
- **Should "Measure again if you can" always be possible?** This adds to the open question in NOTES.md. Ann finds 1.500 m while the reading is 0.500 m and Low is finished. Her flow is queried, and High has 0 of 3, but she gets no new claim, so her repeat has nowhere to go unless a hydrologist adds it in their own name.
- **Should a hydrologist be able to give a measurement its true date?** Ann measures twice on 1 March and types both in on 2 March. The second has to be dated 2 March, as the ticket says. A hydrologist's correction to 1 March is refused too: "That's before the visit was claimed."
- **Should she be told of her new claim after a reload?** If the reply to Save and measure again is lost and she reloads, she gets the old visit's page, which says only that it has its measurement. She holds Ford, which keeps others away, but has to go to Jobs or the station to find that out.
- **Should anything lead back to a result that was typed for a visit that has since closed?** Ann types one and leaves it, her claim is released, and she claims Ford again. The old visit's page keeps the typing, but neither Jobs, Visits nor the new form links to it.
- **Should a paste of readings be undoable?** If it goes to the wrong station, pasting the right ones changes nothing. Each day has to be mended on its own sheet, and until then the station is ranked on the wrong river.

### What else was tried
- **The built server:** a stranger, a disabled account, someone else's visit, a repeated request, restarts, and 40 races among eight results, claims and releases. Also the least and greatest levels, flows and dates, names that look alike, odd pasted lines and unknown time zones.
- **The page:** lost and late replies, outages of up to 30 hours, a restart during a save, a double click, Back and two tabs. Also the readings sheet over midnight, two hydrologists in one Set up form, decimal commas in English, German and French, sorting and the download. For a clock that's set back, I only ran the project's own tests.
- **Size:** 300 stations, each with 12 bands, a rating of 100 points and 400 or more readings, and 6,580 measurements in all. The queries that I timed took at most 0.05 s, and the slowest screen, Gaps, 2.2 s.

## 9 January 2027, at b84b885

A second look, where the review above didn't go. It found two more bugs. The code is unchanged since that review, so its bugs still stand.

Ford is as above, Hana is a hydrologist, and Ann and Bo are technicians.

### Bugs
Each was seen in a scene, and in Chromium against the built server.

**1. A job gives no warning that the river has left its band, though the newest result says so.**
- Input: today's reading is 1.500 m, and Ann claims Ford for High. While she's on her way, Hana adds a measurement of her own from this morning, at 1.500 m with a flow of 10. Five hours later Ann finds 0.900 m, which is in Low, and saves that with a flow of 3.5.
- Right answer: "A visit today found 0.900 m, so the river may have left this band." NOTES.md says that after a result the job "warns if it was outside the band, on the list and on the station's page". Hers is the last to be taken and the last to be entered, and she does get that warning if Hana adds nothing.
- What happened: Ford is offered for High, with "Needs 2 more" and no warning on either screen. The next technician sets out for a river that's known to have dropped.
- The same happens if Hana releases Ann's claim, Bo claims Ford and saves 1.500 m, and Ann then enters her 0.900 m for the released visit.

**2. Today's sheet leaves its unsaved readings behind if the connection is down at midnight, and Save then says that they're saved.**
- Input: Hana has Readings open on 1 March, with nothing typed. At 23:59:50 her connection drops, as with `tab.set_network(:offline)`. She types 0.45 for Ford and 0.75 for Weir. The connection is back 15 s later, and a minute after that she presses Save the readings.
- Right answer: the sheet stays on 1 March, and both readings are saved for that day. NOTES.md says that it "moves on at midnight, but waits until what's been typed in it is saved", and it does wait if she began typing while online.
- What happened: the sheet moved to 2 March by itself, with empty fields. Save said "The readings are saved.", and neither day has a reading. Her figures are quoted below the sheet as unsaved, with no date, and come back if she thinks of pressing Previous day.
- It depends on timing, and many longer outages in a scene didn't show it. In Chromium, it happened in two of three outages over a real midnight. With a change of time zone in place of midnight, it happened in all six outages, and once with only 3 s of latency. Until a time zone is chosen, midnight is in the working day for much of the world.
- In a scene it also happens with no outage, if she first puts tomorrow in the Day field. That shows today's sheet, which then doesn't wait.

### For the owner to decide
Each was tried, and none breaks a written rule.
- **Should disabling a hydrologist end the invitations that they sent?** Ida invites a second address of her own as a hydrologist, and Hana then disables her. The link still works, and Ida is a hydrologist again. The only sign is a row on People.
- **Should unsaved readings say which day they're for?** If Hana leaves some on one day's sheet, every other day's quotes them as "You typed this earlier", with no date and no link. Discard is the only button, and they're easily retyped under the wrong day.
- **Should the same measurement be added twice with no warning?** Add a measurement takes the same date and level again. That's an easy slip when copying old records, and each copy fills a gap.
- **Should two people be able to have the same name?** A second "ann" can be invited. Technicians see no email addresses, so they can't tell whose a claim or a measurement is.
- **Should a hydrologist be able to clear a reading that a fast clock has left in the future?** One of 2.500 m, three days ahead, can't be seen or cleared, and stops a change of time zone. On its day Ford becomes a job for High at "2.500 m today", though the last real reading was 0.200 m.
- **Should stations be in dictionary order?** Álamo and Óbidos come after Zell, and Weir 10 before Weir 2. Sorting by the Station heading gives the usual order.

### What else was tried
- **Accounts:** inviting a member or oneself, odd addresses, deleting someone who has joined, disabling someone who is invited, and 100 races between two hydrologists who demote each other. Also ADMIN_EMAIL set to a disabled, an invited, a technician's and a new address, and Bo signing in on a device that has Ann's unsaved result.
- **Stored data:** data from the builds at 9cd5f6b and 52b4672, with their old Set up form still open in a tab. Also a second server on the same folder, and a journal that's cut short after a kill.
- **The readings sheet:** typing during a slow save or a change of day, a station that's added meanwhile, drafts over several pages, typing a date into Day, and 1,500 stations, which the page saved in 0.2 s. Also a paste of 6,666 lines, and every time zone that Node lists.
- **The other screens:** double clicks on Accept, Strike out, Claim, Disable and Remove, and lost replies to Add a measurement. Also half-typed dates, a table's second page, a download with negative levels, and plots for a gauge at 1,234 m or a flow of 260,000 m³/s. None of nine screens scrolled sideways at 360 px.
- **A clock that's set back three days:** claiming, and saving and measuring again, after a release that it left in the future.
