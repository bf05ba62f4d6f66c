# Reviews

## 2027-01-08, after "Must stop" (24890be)
Two bugs, neither of which breaks a saved limit or changes a posted plan.

The examples use this road. From Port Augusta it's 120 minutes to Pimba, 80 to Glendambo, 100 to Ingomar, 80 to Coober Pedy, 100 to Cadney Park and 60 to Marla. The longest leg is 240.

### Bugs
**1. A reload brings back only part of an edit, and drops a typed daily limit with no notice.**
- Input: the run allows 5 stops. Its timetable is on, with a break of 30, a daily limit of 360, a shortest rest of 420 and 2 nights. Glendambo and Coober Pedy have "Can sleep here". In the edit form, type 200 for the longest leg and 300 for "Most driving in a day". Switch "Timetable" off and on again, as you might to compare previews. The field still reads 300. Reload, or follow a link and go Back, and then press Save.
- Right answer: 300 comes back, or the page quotes it, as NOTES.md says of an edit that doesn't outlast a reload. Without the reload, the run is saved with 300, and has days of 3h 20m, 3h and 2h 40m.
- What it did: 200 came back, so the edit looked whole, but the daily limit was 360 again and there was no notice. The run was saved with 360, and its second day was 5h 40m, which is over the 5h that the dispatcher had typed. The reload does the same on the built server in Chromium. If the switch isn't touched, 300 does come back.

**2. A run is deleted although its plan's stops have changed.** This is minor, and it may be the rule's wording that's wrong.
- Input: with no timetable or scores, the plan is Glendambo and Coober Pedy. A dispatcher chooses "Delete run". While the question is open, a driver gives Pimba 5 for food, which makes the plan Pimba and Ingomar. The dispatcher presses Delete.
- Right answer: that press is refused. NOTES.md says that "a run isn't deleted, if the run or its plan's stops have changed since the dispatcher saw them".
- What it did: it deleted the run, with the new score. An edit to the run at the same moment does stop the press.

### For the owner to decide
Each of these was seen, and is known or looks deliberate.
- **Unsaved ticks can go with no notice.** In the edit form, tick "Must stop" at Cadney Park, remove Pimba, and reload or go away and Back. The form has the saved road again, and says nothing. If a number was typed too, the notice quotes only that. A tick by itself does come back, so a dispatcher may expect this one to, and save a run that passes its fuel stop. Should the page say that the edit was lost?
- **A row that was added can take a saved stop's minutes with it.** Add a row before Glendambo, and split its 80 minutes into 30 and 50. Remove Pimba, which makes the new row 150. Clear that row's minutes, remove it and save. The road is 390 minutes and not 540, and the plan's first leg, to Coober Pedy, shows as 230 minutes when it's really 380. README.md names this gap, but not that a removed stop's minutes can go the same way. Should a row that has held minutes ask for them first, as a saved stop does?
- **"Use those scores" can score the wrong place, and doesn't list the stops first.** A driver's 5 stars for a "Rest area" at Pimba gave 2 points to a "rest area" at Mataranka, on another run. Should it name the stops and the runs that they're from?
- **Stars can be read straight off the screen.** When only Ann has scored, Bo sees "Scored 1 of 5 stops" beside her name, and 1.0 for Pimba's food. Drivers are warned of this. Should averages wait for a second driver?
- **Any limit is taken on trust.** With a longest leg of 1,440, nine hours without a stop is posted, and shows "15h to spare". Only README.md says that the app doesn't know the fatigue laws. Should the form say so?

### What else was tried, and held
- **Plans:** 1,200 random scored runs of up to 9 stops on the built server, with both ticks and with and without a timetable, against a separate search of every plan. All matched, down to the last tie-break.
- **Editing:** 300 random sessions of two dispatchers who tick, add, remove, save, reload and go Back. No roads were merged or overwritten. Also two New run forms at once, a copied run that's deleted meanwhile, a plan that's posted during an edit, no signal, a lost reply, and minutes such as "1,5", "2.5" and "1:30".
- **The server:** a stranger, a repeated request, two posts at once, and a kill and restart. Also joining with an invited address, a dispatcher acting on an admin, probing for a disabled account, and names that are invisible, markup or 60 emoji.
- **Size:** the first screen's reply took 0.13 s for 100 scored runs of 60 stops. With every stop liked, ticked for sleep and 5 minutes from the next, it took about 65 ms a run, or 18 s for 300. A tick in a 60-stop form took about 50 ms in Chromium.
- **Looks:** the form at 320 px, a four-day itinerary, and a 60-stop run printed to four A4 pages by Chromium. No other browser was tried, nor a New run form that's left unsent across a release.
