# Notes

## Open questions
None.

## Rules that always hold
1. No leg of a suggested or posted plan is longer than the driving limit, however popular a stop is. That includes the first leg and the last.
2. No plan has more stops than the schedule allows.
3. No plan that fits has more points than the suggested one.
4. The app says that no plan fits exactly when none does, and then nothing can be posted.
5. Only a driver who is assigned to a run can score it, and only in their own name.
6. A posted plan stays fixed until a dispatcher withdraws it. So do its nights and times, and its run's name, departure, route, ticks, limits and timetable, and the run can't be deleted.
7. Only dispatchers create, edit and delete runs, assign drivers, and post and withdraw plans.
8. A driver sees only the runs that they're assigned to. Dispatchers see them all.
9. Nobody is shown another driver's stars. They see the convoy's averages and points, and how many stops each driver has scored. It isn't a secret ballot, though. The stars can be worked out in a small convoy, or from how the totals move when a driver scores or is taken off.
10. Removing a stop that came with the run never shortens the road, unless the dispatcher types other minutes, whichever rows its minutes pass through.
11. A stop that a dispatcher has called a different place has only the stars that drivers give it afterwards.
12. A driver is never told whether another driver's account is disabled.
13. With the timetable on, no day of a suggested or posted plan has more driving than the daily limit, however popular a stop is. Its nights are only at stops with "Can sleep here", and are no more than are allowed.
14. Every suggested or posted plan pulls in at every "Must stop", however the drivers scored it, and whether the timetable is on or off. A plan that passes one doesn't fit.
15. A run with no "Must stop" has the plan and times that the other rules alone give it.
16. A reload or Back never loses part of a dispatcher's edit, or lets it overwrite someone else's, without their being told.
17. A tap on a star moves no star.

## Other rules
- Anyone can join, as a driver. They see nothing until they're assigned to a run.
- An admin is a dispatcher who can also give out roles. "Make admin" asks first, with the person's name and address.
- An address is shown whole, on more lines if need be, in People, in that question and in the list for "Add a driver".
- Any dispatcher can edit, post or withdraw any run. The convoy is shown who posted or withdrew a plan.
- Each stop has two ticks, "Can sleep here" and "Must stop". A new row starts with neither, and a removed row's ticks go with it.
- A "Must stop" ends a leg and counts toward the most stops. Drivers score it, and its points, good or bad, are in the plan's total. It's only a night if it has "Can sleep here" too, and the day can go no further.
- If a run has a "Must stop", the form's preview says that the drivers' scores don't decide those.
- The itinerary, on screen and on paper, and "Your scores" say "Must stop" beside each of those stops. A night is listed twice in the itinerary, and is marked where the convoy arrives.
- A run's "Timetable" switch starts off. While it's off, a stop has no length, there are no nights or times, and the ticks for "Can sleep here" are kept but do nothing. Saving a run with it off forgets the timetable's four fields.
- With it on, each stop in a plan is a break or a night. Either ends a leg, counts as one stop, and earns its points once. A day is the driving from the start or a night to the next night or the finish. No break ends a day, however long.
- A leg or a day that's exactly as long as its limit is allowed.
- Of plans with the same points, the one with the fewest nights wins, then the one with the fewest stops, and then the one whose longest leg is shortest.
- Each day goes as far as it can. Unless the finish is within the day's limit, the convoy sleeps at the last of the plan's "Can sleep here" stops that is.
- When no plan fits, the run's page and the form's preview give the first reason that applies: the stretches over the leg limit; every drive that's over the daily limit with nowhere to sleep on the way; the fewest nights that would do with any number of stops; or the fewest stops that would do with the nights allowed. That number includes every "Must stop", and the reason says so if the run has any.
- The convoy leaves a break after the break's minutes. It leaves a night 24 hours after that day's driving began, or once it has had the shortest rest, whichever is later.
- All times are on the start's clock as it reads at departure, ignoring state borders and daylight saving. The itinerary says so, and gives the date at the start of each day and wherever it changes.
- The itinerary is grouped by day, with each day's driving. A night's pin is taller than a break's, and has a moon. The plan's figures, its dialogs and its card give the nights and the arrival. While the timetable is on, "Your scores" marks the stops with "Can sleep here".
- A driver gives a stop 1 to 5 stars for each of food, showers and shade. Three stars is neutral, and so is a blank. Each star above that earns a stop a point, and each star below costs it one, so the convoy only pulls in at a disliked stop when a plan needs it.
- While scoring is open, "Your scores" tells a driver, above the first stop, that others may be able to work out their stars from the totals.
- Posting a plan closes scoring, and withdrawing it opens scoring again.
- A run's date can't be set to a day that has passed, and scoring closes when its day ends. Days end at midnight in Perth, the last on the mainland. A dispatcher can still withdraw, edit and post after that, since the convoy may be on the road.
- A plan isn't posted or withdrawn if the run or its plan's stops have changed since the dispatcher saw them. A run isn't deleted if it has been edited, or a plan posted or withdrawn, since they saw it. New scores don't stop a deletion, even if they change the plan.
- Only an enabled account with the driver's role can be assigned. Someone who is later promoted or disabled stays on their runs until they're taken off.
- A disabled driver's stars count until they're taken off. The run's list of drivers marks them "Account disabled" for as long as they are, for dispatchers and admins only. The mark isn't printed, since a printout goes to the drivers.
- Drivers can be assigned and taken off while a plan is posted. That may change the plan's points, but never its stops.
- The scores of a driver who is taken off a run stop counting, and count again if they're put back.
- A stop keeps its scores when it's renamed. In the edit form its row says so, and offers "It's a different place", unless only the case or the surrounding spaces have changed. Pressing that makes it an unscored stop once the run is saved, with the same position and minutes, whatever it's then called, and clears both of its ticks. That counts as an edit to the road.
- Removing a stop in the form adds its minutes to the next stretch, so the road stays as long as it was. If that stretch is blank, or either is mistyped, it has to be corrected before the run is saved.
- A stop that came with the run being edited or copied can't be removed while its own minutes are blank, even if it has been given those of the stop before, as in "100 +". Its row stays, and asks for them. So does an added row that was given such a stop's minutes and has since been cleared. Any other added row whose minutes are blank goes, and adds nothing.
- Two dispatchers' edits to a run's road (its start, stops, ticks, finish and minutes) are never merged, even after a reload, since that could lose part of it. Whoever saves second has to take the other's road, and make their change again. Edits to the other fields, including the timetable's, are merged in the form. After a reload or Back, a change that clashes with someone else's is listed as lost, and theirs is shown. Switching the timetable off clashes with any change to its fields.
- A route has up to 60 stops. A stretch, the leg limit, a break, the daily limit and the shortest rest are each from 1 to 1,440 minutes. A timetable allows from 0 to 6 nights.
- A driver can fill a run's blank stops with their own scores from the 50 newest runs that they've scored. Nothing is filled in until they ask. The offer counts only the stops that it can fill. Once there are none, its card stays and says so. Stops are matched by name, ignoring case, even on different roads. A name that's on either route twice is only matched between copies made by "Run this route again".
- A run stays on the first screen for a week after it leaves, and is in the history from the day after it leaves.
- A new run's form is kept on that device, for that account, until it's created or canceled, though a release may lose it.
- An unsaved edit to an existing run may not outlast a reload, or a link and Back. The form then lists what didn't come back, with the road as one item, and the page may also quote what was typed. The list stays in view, and outlasts another reload, until the form has those changes again, it's dismissed, or the form is saved or canceled. If the device can't store anything, the browser asks before a changed form is left.
- "Run this route again" copies the name, time, route, ticks, limits and timetable, but not the date, drivers or scores.
- A printed run has the itinerary, whichever tab is open, and never the driver's own stars. If it has over 18 stops, its drawing leaves out their names. A road that's too wide for the sheet goes on in another row.
- No two pins, times or names in a drawing overlap, so a short stretch or leg may be drawn longer than it is. A road that's then too wide for the screen scrolls sideways, and says so. On the first screen the dots shrink instead, and a route of over 18 stops shows only the plan's.
- An invited driver can be assigned before they accept. Deleting their invitation takes them off every run.
