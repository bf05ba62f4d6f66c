# Reviews

## 2027-01-08, after "Must stop" (24890be)
Two bugs, neither of which breaks a saved limit or changes a posted plan.

The examples use this road. From Port Augusta it's 120 minutes to Pimba, 80 to Glendambo, 100 to Ingomar, 80 to Coober Pedy, 100 to Cadney Park and 60 to Marla. The longest leg is 240.

### Bugs
**1. A reload brings back only part of an edit, and drops a typed daily limit with no notice.**
- Input: the run allows 5 stops. Its timetable is on, with a break of 30, a daily limit of 360, a shortest rest of 420 and 2 nights. Glendambo and Coober Pedy have "Can sleep here". In the edit form, type 200 for the longest leg and 300 for "Most driving in a day". Switch "Timetable" off and on again, as you might to compare previews. The field still reads 300. Reload, or follow a link and go Back, and then press Save.
- Right answer: 300 comes back, or the page quotes it, as NOTES.md says of an edit that doesn't outlast a reload. Without the reload, the run is saved with 300, and has days of 3h 20m, 3h and 2h 40m.
- What it did: 200 came back, so the edit looked whole, but the daily limit was 360 again and there was no notice. The run was saved with 360, and its second day was 5h 40m, which is over the 5h that the dispatcher had typed. The reload does the same on the built server in Chromium. If the switch isn't touched, 300 does come back.

**2. A run is deleted although its plan's stops have changed.** This is minor, and it may be the rule's wording that's wrong.
- Input: with no timetable or scores, the plan is Glendambo and Coober Pedy. A dispatcher chooses "Delete run". While the question is open, a driver gives Pimba 5 for food, which makes the plan Pimba and Ingomar. The dispatcher presses Delete.
- Right answer: that press is refused. NOTES.md says that "a run isn't deleted, if the run or its plan's stops have changed since the dispatcher saw them".
- What it did: it deleted the run, with the new score. An edit to the run at the same moment does stop the press.

### For the owner to decide
Each of these was seen, and is known or looks deliberate.
- **Unsaved ticks can go with no notice.** In the edit form, tick "Must stop" at Cadney Park, remove Pimba, and reload or go away and Back. The form has the saved road again, and says nothing. If a number was typed too, the notice quotes only that. A tick by itself does come back, so a dispatcher may expect this one to, and save a run that passes its fuel stop. Should the page say that the edit was lost?
- **A row that was added can take a saved stop's minutes with it.** Add a row before Glendambo, and split its 80 minutes into 30 and 50. Remove Pimba, which makes the new row 150. Clear that row's minutes, remove it and save. The road is 390 minutes and not 540, and the plan's first leg, to Coober Pedy, shows as 230 minutes when it's really 380. README.md names this gap, but not that a removed stop's minutes can go the same way. Should a row that has held minutes ask for them first, as a saved stop does?
- **"Use those scores" can score the wrong place, and doesn't list the stops first.** A driver's 5 stars for a "Rest area" at Pimba gave 2 points to a "rest area" at Mataranka, on another run. Should it name the stops and the runs that they're from?
- **Stars can be read straight off the screen.** When only Ann has scored, Bo sees "Scored 1 of 5 stops" beside her name, and 1.0 for Pimba's food. Drivers are warned of this. Should averages wait for a second driver?
- **Any limit is taken on trust.** With a longest leg of 1,440, nine hours without a stop is posted, and shows "15h to spare". Only README.md says that the app doesn't know the fatigue laws. Should the form say so?

### What else was tried, and held
- **Plans:** 1,200 random scored runs of up to 9 stops on the built server, with both ticks and with and without a timetable, against a separate search of every plan. All matched, down to the last tie-break.
- **Editing:** 300 random sessions of two dispatchers who tick, add, remove, save, reload and go Back. No roads were merged or overwritten. Also two New run forms at once, a copied run that's deleted meanwhile, a plan that's posted during an edit, no signal, a lost reply, and minutes such as "1,5", "2.5" and "1:30".
- **The server:** a stranger, a repeated request, two posts at once, and a kill and restart. Also joining with an invited address, a dispatcher acting on an admin, probing for a disabled account, and names that are invisible, markup or 60 emoji.
- **Size:** the first screen's reply took 0.13 s for 100 scored runs of 60 stops. With every stop liked, ticked for sleep and 5 minutes from the next, it took about 65 ms a run, or 18 s for 300. A tick in a 60-stop form took about 50 ms in Chromium.
- **Looks:** the form at 320 px, a four-day itinerary, and a 60-stop run printed to four A4 pages by Chromium. No other browser was tried, nor a New run form that's left unsent across a release.

## 2027-01-08, a second look (1226c1c)
Two more bugs, both small. Neither breaks a saved limit or changes a posted plan. The code hasn't changed since the review above, so its findings still stand. The examples use the same road.

### Bugs
**1. After a reload, switching the timetable off erases another dispatcher's new daily limit without asking.**
- Input: the timetable is on, with a daily limit of 360. Two dispatchers open the edit form. The first switches "Timetable" off, and doesn't save yet. The second types 300 for "Most driving in a day", and saves. The first reloads and presses Save. It's the same if the first had followed a link, and goes Back after the other's save.
- Right answer: the first is shown the other's change, and asked which to keep. NOTES.md says that edits to the timetable are merged in the form, and src/scenes/editing_together.tests says that "whoever is second is asked". Without the reload they are. And if both had changed the longest leg, a reload shows the saved one, with a notice.
- What it did: the switch came back off with no notice, and one press saved the run with no timetable. The first dispatcher never saw the 300, and the four fields were blank when it was switched on again. The reload does the same on the built server in Chromium.

**2. The stars jump while a driver is scoring, so a tap can score the wrong stop.** This is minor, since the wrong stars are in view and can be taken back.
- Input: the run allows 5 stops, and Ann has scored Pimba, and no other stop, on an earlier run. On a 390 by 800 px screen she opens "Your scores", with "Use those scores" in view above Pimba. She taps 5 stars for Pimba's food. After 0.6 s she taps where its 5 stars for shade were.
- Right answer: the stars stay put, and Pimba gets 5 for food and for shade. site/src/scorecard.css means that "no star moves under a finger".
- What it did: the offer went at the first tap, and every row moved up 114 px. The second tap gave 5 for food to Glendambo, with no notice, and the plan became Pimba, Glendambo and Coober Pedy. At 1,280 px the rows move 94 px.

### For the owner to decide
Each of these was seen, and is known or could be deliberate.
- **On a phone, a stranger's account can look just like a driver's.** Anyone can join under any name, and at 390 px People cuts an address short. Two Dave Thompsons, whose addresses differ only in their endings, both read "dave.thompson@outbackhaul…". "Make admin" takes one press and no question, and an admin can disable every other. Should the whole address show, and should that press ask first?
- **A driver isn't told that a posted plan has been replaced.** Post a plan, withdraw it because "Pimba is flooded", remove Pimba and post again. A driver who looks only before and after sees "Posted" both times. The reason has gone, and nothing says that the plan they printed was withdrawn. The Withdraw dialog does say to call those on the road. Should the new plan say that it replaces another?
- **"Use those scores" can bring back a score that the driver has since changed.** It goes by the order in which the runs were created. Create a run for 4 March, and then one for 2 March. Ann gives Pimba 5 for food on the run of the 2nd, and two days later gives it 1 on the run of the 4th. On a third run she's given the 5. Should it go by the departure, or by when she scored?
- **A release can cost an unsent New run form.** One typed before the "Must stop" release was only listed afterwards, under "These couldn't be put back", and had to be typed again. For a copied run the list says "You removed a row", but not which. NOTES.md says that the form is kept until it's created or canceled. Should it name this exception?
- **A page that's open across a release doesn't ask to be reloaded until a save is refused.** A driver's page from before the timetable showed a newly posted plan with no night, times or "Must stop", even after following links. Its stops were right. Should an old page offer a reload?

### What else was tried, and held
- **The page's own sums:** 300 random runs with timetables in Chromium, in five time zones, over year ends, a leap day and changes of daylight saving. The 197 that had a plan showed the server's plan in the preview, and every time and date matched a separate calculation. The other 103 gave the reason that a search of every plan did.
- **Live screens:** through 318 random edits, scores, posts and withdrawals, five open screens kept matching freshly loaded ones.
- **Forms:** 400 random sessions in the New run form, blank or copied, with reloads, Back, closed tabs and edits to the copied run, lost nothing. Of 250 edit forms whose tab was closed and opened again, none came back in part. But 45 came back as saved with no notice, and those that were looked at had no text to quote, just ticks, the switch, removals or cleared fields. That adds to "Unsaved ticks can go with no notice", above. An edit outlasted an expired session. The Post, Withdraw and Delete questions were tried while another dispatcher acted.
- **Releases and data:** runs, scores and a posted plan from before each of the last two tickets came through. An old page couldn't save a run without the ticks that it didn't know of. The server refused a data file that was cut short, and a second server on the same folder.
- **Accounts:** expired, disabled and repeated invitations, and ADMIN_EMAIL set to a driver's address, which gave them no role.
- **Size:** 40 drivers gave 2,760 stars at once in 2 s, with 200 runs on an open first screen, and the totals were exact.
- **Looks:** dark mode on screen and with the print styles, and People, History and the driver picker at 320 px. Still no browser but Chromium, nor a history of thousands of runs.
