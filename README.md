# Where the Convoy Stops

A web app for a road train company. A dispatcher lists a route's stops, the minutes between them, the longest permitted leg and the most stops allowed. The run's drivers score each stop for food, showers and shade. The app draws the best-scoring plan that fits, or says why none does, and the dispatcher posts it for the convoy. NOTES.md has the rules and the open questions.

    ADMIN_EMAIL=you@example.com ADMIN_PASSWORD=a-long-password stet run --watch

Open http://127.0.0.1:8081, sign in as that admin, and invite dispatchers and drivers under People. `stet run` prints the mail that it would send. Drivers can also create their own accounts. Admins give out roles, and can demote or disable each other. The tests and `--watch` need Node 22.15 or later, and one script needs Python 3.9.

## What's proved
`stet prove` shows these, for calls that return. The proofs about saved data trust Stet's store and sign-in.

- **A suggested plan keeps both limits.** Between any two places with no stop in between, the minutes that the dispatcher entered add up to no more than the driving limit, whatever the scores. It has no more stops than are allowed.
- **The planner finds a plan whenever one fits, and none that fits has more points.** Turning stars into points, handing those to the planner, and settling ties are only tested.
- **No mutation** can save a posted plan that breaks a limit, or change a posted plan or its route without withdrawing it.
- **No mutation** lets anyone but a dispatcher or an admin change a run. None saves a score unless it's from that driver, who is on the run, and no plan is posted.

## What's only tested
`stet test --scripts` covers the rest.

- The planner's choice, ties included, is compared with trying every plan on small routes.
- Drivers see only their own runs, and nobody is shown another driver's stars. The filter on runs is proved, and the compiler checks that just one function opens a ballot. That each query uses them rightly is tested.
- Screens that are out of date, people acting at once, lost replies, past dates, crashes and restarts.
- The reason given when no plan fits, and all that the page shows. Printing isn't tested.

## Finding your way
- share/ has the route, the scoring and the planner, which both sides use. Start at share/route.stet.
- src/ is the server. src/state.stet has the saved data and its rules, and src/access.stet says who may see what.
- site/src/ is the page, and src/scenes/ tests it against the real server.

The page uses Stet's look, data table, dialogs, tabs, menus, tooltips, toasts, combobox and icons. It leaves out three parts that might seem to fit:
- extra/sortable, since each stop's minutes are from the one before, so dragging it elsewhere would make them wrong.
- MultiSelect, since each driver needs a row that shows their progress. A plain combobox adds them.
- extra/zoomable, since the drawing keeps its text at reading size, and scrolls sideways if it has to.

## Putting it online
Stet's pages are experimental, and `stet doc KNOWN.pages` lists their known bugs.

For a hosting service, run `stet release --verify --target x86_64-linux-gnu` and then `stet deploy docker`, which adds a Dockerfile and out/backup. Ship everything in out/, and give it these settings. `stet doc DEPLOY BACKUPS` has the rest.
- HOST=0.0.0.0 serves other machines, and PORT is 8080 by default. HOSTS lists the names that people call it by, separated by commas, such as notes.example.com or a router's nas.lan or nas.fritz.box. The server refuses any other, apart from an address or a local name such as localhost.
- STET_BEHIND_PROXY=https says that a proxy in front of it handles TLS. With no proxy, as on a local network, set it to `none`. Passwords and cookies then travel unencrypted.
- DATA is the folder that it saves in, which has to be on a disk that lasts. After the first start, set DATA_THERE=1, so that it won't start empty if that disk is missing. Back it up with `out/backup --from FOLDER --to NEW_FOLDER`, and never with cp.
- ADMIN_EMAIL and ADMIN_PASSWORD add an admin. Use an address that's yours, since its mail can reset the password. If no admin can sign in, a new address adds another.
- SMTP is the mail relay's HOST:PORT, and SMTP_LOGIN is user:password@HOST if it needs a login. MAIL_FROM is the sender's address, and SITE_URL is where a mail's links lead.
