# Where the Convoy Stops

This is a web app for a road train company, which decides where a convoy pulls in on a long route. A dispatcher lists the route's stops, the minutes between them, the longest permitted leg and the most stops allowed. The run's drivers score each stop for food, showers and shade. The app draws the best-scoring plan that fits, or says why none does, and the dispatcher posts it for the convoy.

## From an empty app to a posted plan
1. **Start the server** in this folder. It builds the app first, and then prints `ready 8080`. It saves in data/, and prints its mail instead of sending it.

       ADMIN_EMAIL=you@example.com ADMIN_PASSWORD=a-long-password stet run

2. **Sign in** at http://127.0.0.1:8080 with that address and password. You're an admin, who can do all that a dispatcher can. Admins also give out roles, and can demote or disable each other.

3. **Invite a driver.** Under People, type `Ann` and `ann@example.com`, leave the role as driver, and press "Invite". The server prints her invitation, which has a link. Drivers can also create their own accounts, from the sign-in screen.

4. **Set up the run.** Under Runs, press "New run". Name it `Fuel run`, and have it leave tomorrow at 5:30 am. Type `240` for the longest leg and `3` for the most stops. Then type this road, pressing "Add a stop" for each of its five stops.

   | Field | Place | Minutes from the place before |
   |-|-|-|
   | Start | Port Augusta | |
   | Stop 1 | Pimba | 120 |
   | Stop 2 | Glendambo | 80 |
   | Stop 3 | Ingomar | 100 |
   | Stop 4 | Coober Pedy | 80 |
   | Stop 5 | Cadney Park | 100 |
   | Finish | Marla | 60 |

   Press "Create run". Nobody has scored yet, so the suggested plan just has as few stops as it can, at Glendambo and Coober Pedy.

5. **Put Ann on the run.** Type `Ann` in "Add a driver", and pick her. She can only see and score the runs that she's on.

6. **Score as Ann.** Open the link from her invitation in a private window, so that you stay signed in. Set a password, press "Sign in with it", and sign in as `ann@example.com`. Open "Fuel run", and under "Your scores" give Pimba 5 stars for food and Ingomar 4 for showers.

   Each star above three earns a stop a point, and each star below three costs it one. Three stars is neutral, and so is a blank. So the plan moves to Pimba and Ingomar, which have 3 points between them.

7. **Post the plan.** In your own window, press "Post plan". It asks about "Port Augusta to Marla, stopping at Pimba · Ingomar." Press "Post for the convoy". You and Ann now both see "Posted plan", and its itinerary has these legs.

   | From | To | Driving | Against the 4h limit |
   |-|-|-|-|
   | Port Augusta | Pimba | 2h | 2h to spare |
   | Pimba | Ingomar | 3h | 1h to spare |
   | Ingomar | Marla | 4h | Right on the limit |

   Scoring is now closed, and the plan stays fixed until a dispatcher presses "Withdraw plan".

The form has two more things to try. Tick "Must stop" at a place where the convoy has to pull in, however it's scored. For a run that takes several days, turn on "Timetable" and tick "Can sleep here" where there's a bed. The app then plans the nights within a daily driving limit too, and gives the time of each arrival and departure. NOTES.md has the rest of the rules.

## Limits to know of
- **The app doesn't know the fatigue laws.** It keeps only the limits that a dispatcher enters, so a plan that fits may still be illegal or unsafe.
- Times are on the start's clock as it reads at departure. They ignore state borders and daylight saving, and don't move if the convoy is late.
- A row that was added in the form, and whose minutes are blank, adds nothing when it's removed. So if you type part of a stretch into a new row, clear it and then remove it, the road is that much shorter. A stop that came with the run can't be removed until its minutes are entered, and nor can a row that was given them.
- The edit form only knows what was lost in its own tab. After a closed tab, part of an unsaved edit can still go with no notice.
- Reusing scores matches a name that's on each route once, even on different roads. So a vague name such as "Rest area" can match the wrong place.
- Reused scores go by the order in which runs were created, and not by when they leave or were scored. So a driver can get back a score that they've since changed on a run that was created earlier.
- A newly posted plan doesn't mention one that was withdrawn. A driver who missed the withdrawal isn't told that their printout has been replaced.
- After a release, a page that's open needs a reload, and an unsent New run form may have to be typed again.

## What's proved
`stet prove` shows the rules below. The proofs trust Stet's store and sign-in, and don't rule out a request that crashes or never ends. They go by the saved minutes and ticks, and stop at the answers that the page is given. So saving what a dispatcher typed, and all that the page shows, are only tested.

**Plans.** A plan *fits* if it keeps the first three of these rules.
- No leg of a suggested plan is over the driving limit, however popular a stop is. It has no more stops than are allowed.
- A suggested plan pulls in at every "Must stop", whether the timetable is on or off.
- With the timetable on, no day has more driving than the daily limit. Nights are only at the plan's stops with "Can sleep here", and are no more than are allowed.
- The server suggests a plan whenever one fits, even with a leg or a day that's exactly at its limit.
- A plan is only suggested or accepted for posting if it fits, and none that fits has more points. The points and each stop's totals come from the saved stars of the drivers who are on the run at that moment.
- Of the plans with the most points, the planner picks one with the fewest nights, and then the fewest stops. That the server keeps to this choice among ties is only tested.
- When no plan fits, the reason is the first of these that applies:
  1. all the stretches that are over the driving limit;
  2. all the drives that are over the daily limit, with nowhere to sleep;
  3. the fewest nights that would do with any number of stops, if that's more than are allowed;
  4. the fewest stops that would do with the nights allowed, counting each "Must stop".
- In a plan's times, each leg takes its minutes, each break is as long as was entered, and no night is shorter than the shortest rest. That a plan gets times at all, and that they start at its departure, is only tested.

**Saved data.** These cover every request that saves anything, including any that's added later, and are also checked at each save. None can:
- save a posted plan that doesn't fit;
- change a posted plan's stops, or its run's name, departure, road, ticks, limits or timetable, or delete that run, until the plan is withdrawn. Its nights and times aren't saved, but are worked out from those each time;
- let anyone but a dispatcher or an admin change a run;
- save a score unless it's from that driver, who is on the run, and no plan is posted;
- put a driver on a run twice.

**Requests**
- Posting, withdrawing or deleting is refused if the run has been edited, or a plan posted or withdrawn, since the dispatcher saw it. New scores and a change of drivers don't count as edits.
- Otherwise a dispatcher can post the suggested plan, withdraw a posted one, or delete a run that has no posted plan.
- Taking a driver off a run leaves its other drivers on.
- While scoring is open, a driver on the run can score any of its stops. That saves those stars and changes no others. Reusing scores never replaces one that they've given on that run.

**Privacy**
- A run can be opened by its drivers, dispatchers and admins, and by nobody else. The first screen and the history list no run that the user can't open. A stranger who tries to open one gets the same refusal whether or not it exists.
- A run's page, the first screen and the history are told nothing of other drivers' stars but each stop's totals, and how many stops each driver has scored. Those can still give stars away, as NOTES.md says in rule 9.
- A run's details, plan and totals give away nothing about any other run.
- No other request, apart from posting, reads someone else's stars. The compiler checks that for new requests too. That no other request shows a run to a stranger is only tested, by src/access.tests.

## What's checked at run time
Each save checks that only a dispatcher sets someone else's name. Each request is checked for the sizes of names, notes, minutes and routes.

## What's only tested
`stet test --scripts` tests the rest on examples and generated inputs, so a case that it doesn't try could still be wrong.

**Plans and times**
- Of plans that tie on points, nights and stops, the one whose longest leg is shortest wins. The tests compare the planner with trying every plan, and every way to sleep, on small routes with and without a "Must stop".
- Each day goes as far as it can, even past a "Must stop". It begins 24 hours after the one before began, or once the convoy has had the shortest rest, whichever is later. Minutes are turned into the right clock times and dates.
- The built server plans a run with either tick on all 60 stops within a second, and searches 50 such runs for a driver's earlier scores as quickly. Opening such a run in a browser and typing in its form were only timed by hand.
- Scoring closes on the right day, and the first screen and the history have every run that they should, in order.
- Nothing but Withdraw withdraws a plan, and deleting a run leaves the others alone.

**The run form**
- A new or edited run is saved as it was typed. So an edit which has missed another is refused, the form doesn't merge two edits to the road, removing a stop that came with the run doesn't shorten the road, and a new run's form outlasts a reload.
- After a reload or Back, an edit is either whole or said to be lost, and one press of Save undoes nobody else's. The tests compare generated edits with a form that stayed open.
- A stop that has been called a different place starts with no stars and no ticks. The form gives it a new random id, and the proofs take the ids as given.

**People**
- Accounts work, only the right people can be assigned, and the right scores are reused.
- The reply to a request that saves something gives nothing away.
- Only dispatchers and admins are told whose account is disabled. src/access.tests compares all that a driver is sent with and without that.
- The app copes with people acting at once, lost replies, crashes and restarts. Each race is tried in just a sample of its orders. `stet test --thorough` calls the longest, in src/scores.tests, "partly tested", so two shorter tests try its races in more orders.

**The page**
- The tests read back what each screen shows, and src/scenes/first_run.tests follows the example above from its second step.
- The drawing is checked for overlaps on generated routes, from 320 to 1,280 px, in Chromium alone. That a tap moves no star is measured in the same way, with no scroll bars showing.
- Printing is tested with the print styles at a sheet's width. Its colours, its page breaks and the browser's print dialog aren't tested.

## Finding your way
To work on the page, start the server with `stet run --watch`, and open http://127.0.0.1:8081. The tests and `--watch` need Node 22.15 or later, and one script needs Python 3.9.

- share/ has the route, the scoring, the planner and the times, which both sides use. Start at share/route.stet.
- src/ is the server. src/state.stet has the saved data and its rules, src/access.stet says who may see what, and src/privacy.stet proves what the replies keep hidden.
- site/src/ is the page. The run form starts at run_form_screens.stet. stop_removal.stet says what becomes of a removed stop's minutes, baseline.stet keeps two dispatchers' edits apart, and lost_edit.stet says what a reload has lost. steady_stars.stet keeps a driver's stars from moving.
- src/scenes/ tests the page against the real server, with a file for each subject. What they share is in src/scenes/helpers/ and src/fixtures.tests.

The page uses Stet's look, data table, dialogs, tabs, menus, tooltips, toasts, combobox and icons. It leaves out three parts that might seem to fit:
- extra/sortable, since each stop's minutes are from the one before, so dragging it elsewhere would make them wrong.
- MultiSelect, since each driver needs a row that shows their progress. A plain combobox adds them.
- extra/zoomable, since the drawing keeps its text at reading size, and says so if it has to scroll sideways.

## Putting it online
Stet's support for web pages is experimental.

For a hosting service, run `stet release --verify --target x86_64-linux-gnu` and then `stet deploy docker`, which adds a Dockerfile and out/backup. Ship everything in out/, and give it these settings. `stet doc DEPLOY BACKUPS` has the rest.
- HOST=0.0.0.0 serves other machines, and PORT is 8080 by default. HOSTS lists the names that people call it by, separated by commas, such as notes.example.com or a router's nas.lan or nas.fritz.box. The server refuses any other, apart from an address or a local name such as localhost.
- STET_BEHIND_PROXY=https says that a proxy in front of it handles TLS. With no proxy, as on a local network, set it to `none`. Passwords and cookies then travel unencrypted.
- DATA is the folder that it saves in, which has to be on a disk that lasts. After the first start, set DATA_THERE=1, so that it won't start empty if that disk is missing. Back it up with `out/backup --from FOLDER --to NEW_FOLDER`, and never with cp.
- ADMIN_EMAIL and ADMIN_PASSWORD add an admin. Use an address that's yours, since its mail can reset the password. If no admin can sign in, a new address adds another.
- SMTP is the mail relay's HOST:PORT, and SMTP_LOGIN is user:password@HOST if it needs a login. MAIL_FROM is the sender's address, and SITE_URL is where a mail's links lead.
