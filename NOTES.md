# Notes

## Open questions
None.

## Rules that always hold
1. No leg of a suggested or posted plan is longer than the driving limit, however popular a stop is. That includes the first leg and the last.
2. No plan has more stops than the schedule allows.
3. No plan that fits has more points than the suggested one.
4. The app says that no plan fits exactly when none does, and then nothing can be posted.
5. Only a driver who is assigned to a run can score it, and only in their own name.
6. A posted plan stays fixed until a dispatcher withdraws it. So do its nights and times, and its run's name, departure, route, ticks, limits and timetable, and the run can't be deleted.
7. Only dispatchers create, edit and delete runs, assign drivers, and post and withdraw plans. Any dispatcher can do so for any run, and an admin counts as one.
8. A driver sees only the runs that they're assigned to. Dispatchers see them all.
9. Nobody is shown another driver's stars. They see the convoy's averages and points, and how many stops each driver has scored. It isn't a secret ballot, though. The stars can be worked out in a small convoy, or from how the totals move when a driver scores or is taken off. While scoring is open, "Your scores" warns of that above the first stop.
10. Removing a stop that came with the run being edited or copied never shortens the road, unless the dispatcher types other minutes, whichever rows its minutes pass through.
    - A removed row's minutes are added to the next stretch. If that's blank, or either is mistyped, it has to be corrected before the run is saved.
    - Such a stop stays, and asks for its minutes, while its own are blank, even if it has been given those of the stop before, as in "100 +". So does an added row that was given such a stop's minutes and has since been cleared.
11. A stop that a dispatcher has called a different place has only the stars that drivers give it afterwards. One that's just renamed keeps its scores.
    - In the edit form a renamed stop's row says so, and offers "It's a different place", unless only the case or the surrounding spaces have changed.
    - Pressing that is an edit to the road. It clears both ticks, keeps the position and the minutes, and leaves the stop unscored once the run is saved, whatever it's then called.
12. A driver is never told whether another driver's account is disabled. The run's list of drivers says "Account disabled" to dispatchers and admins alone, for as long as it is, and never on paper, since a printout goes to the drivers.
13. With the timetable on, no day of a suggested or posted plan has more driving than the daily limit, however popular a stop is. Its nights are only at stops with "Can sleep here", and are no more than are allowed.
14. Every suggested or posted plan pulls in at every "Must stop", however the drivers scored it, and whether the timetable is on or off. A plan that passes one doesn't fit.
15. A reload or Back never loses part of a dispatcher's edit, or lets it overwrite someone else's, without their being told. Two edits to a run's road (its start, stops, ticks, finish and minutes) are never merged, with or without a reload, since that could lose part of it.
    - Whoever saves second has to take the other's road, and make their change again. Edits to the other fields, including the timetable's, are merged in the form, but switching the timetable off clashes with any change to its fields.
    - After a reload, or a link and Back, the edit form lists what didn't come back, with the road as one item, and the page may also quote what was typed. A change that clashes with someone else's is listed too, and theirs is shown.
    - The list stays in view, and outlasts another reload, until the form has those changes again, it's dismissed, or the form is saved or canceled. If the device can't store anything, the browser asks before a changed form is left.
    - A new run's form is kept on that device, for that account, until it's created or canceled, though a release may lose it.
16. A tap on a star moves no star.

## Other rules
**People**
- Anyone can join, as a driver.
- "Make admin" asks first, with the person's name and address. An address is shown whole, on more lines if need be, in that question, in People and in the list for "Add a driver".
- Only an enabled account with the driver's role can be assigned. An invited driver can be assigned before they accept, and deleting their invitation takes them off every run. Someone who is promoted or disabled stays on their runs until they're taken off.
- A driver's stars count while they're on the run, even if they're disabled, and count again if they're taken off and put back.
- Drivers can be assigned and taken off while a plan is posted, which may change its points.

**The form**
- A route has up to 60 stops. A stretch, the leg limit, a break, the daily limit and the shortest rest are each from 1 to 1,440 minutes. A timetable allows from 0 to 6 nights.
- A new row starts with neither "Can sleep here" nor "Must stop", and a removed row's ticks go with it.
- A run's "Timetable" switch starts off. While it's off, a stop has no length, there are no nights or times, and the ticks for "Can sleep here" are kept but do nothing. Saving a run with it off forgets the timetable's four fields.
- When no plan fits, the preview gives the same reason as the run's page. If the run has a "Must stop", a reason that counts stops says that it includes those, and the preview of a plan says that the drivers' scores don't decide them.
- "Run this route again" copies the name, time, route, ticks, limits and timetable, but not the date, drivers or scores.

**Scoring**
- A driver gives a stop 1 to 5 stars for each of food, showers and shade. The convoy only pulls in at a disliked stop when a plan needs it.
- Scoring opens again when a plan is withdrawn, and closes when the run's day ends. Days end at midnight in Perth, the last on the mainland. A run's date can't be set to a day that has passed, but a dispatcher can still withdraw, edit and post after it, since the convoy may be on the road.
- A driver can fill a run's blank stops with their own scores from the 50 newest runs that they've scored. Nothing is filled in until they ask. The offer counts only the stops that it can fill. Once there are none, its card stays and says so. Names are matched ignoring case, and one that's on either route twice is only matched between copies made by "Run this route again".

**Plans**
- Each stop in a plan ends a leg, counts once toward the most stops, and earns its points once, good or bad. That includes a night and a "Must stop".
- With the timetable on, each stop is a break or a night. A day is the driving from the start or a night to the next night or the finish, and no break ends one, however long.
- Unless the finish is within the day's limit, the convoy sleeps at the last of the plan's "Can sleep here" stops that is, so a "Must stop" is only a night if it's that one.
- A plan isn't posted if its stops have changed since the dispatcher saw them. New scores don't stop a deletion, even if they change the plan.

**What's shown**
- The convoy is shown who posted or withdrew a plan.
- A run stays on the first screen for a week after it leaves, and is in the history from the day after it leaves.
- With the timetable on, the itinerary says whose clock it uses, is grouped by day with each day's driving, and gives the date at the start of each day and wherever it changes. A night's pin is taller than a break's, and has a moon. The plan's figures, its dialogs and its card give the nights and the arrival, and "Your scores" marks the stops with "Can sleep here".
- The itinerary, on screen and on paper, and "Your scores" say "Must stop" beside each of those stops. A night is listed twice in the itinerary, and is marked where the convoy arrives.
- No two pins, times or names in a drawing overlap, so a short stretch or leg may be drawn longer than it is. A road that's then too wide for the screen scrolls sideways, and says so. On the first screen the dots shrink instead, and a route of over 18 stops shows only the plan's.
- A printed run has the itinerary, whichever tab is open, and never the driver's own stars. If it has over 18 stops, its drawing leaves out their names. A road that's too wide for the sheet goes on in another row.
