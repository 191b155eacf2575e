# Last Posting Dates

A post office's holiday deadline poster. Clerks record closed days, legs of transport, disruptions and special departures, and chain the legs into each destination's route. The app works backward to each deadline and draws the journey. The postmaster publishes the poster, which anyone can read, search and print.

A destination offers one to three classes of mail: Economy, Standard and Express. Each has its own route, which can start as a copy of any saved one, and each is a *line* of the poster with its own date. Tick or untick them on the destination's screen. If a line's date has passed, has a warning or is missing, visitors are pointed to the cheapest class that will still do. Publish tells the staff if a dearer class has an earlier date than a cheaper one, or has none.

Renaming a destination means that it's the same place, so its lines on the poster get no warning for that. Another place needs a new destination.

When a change moves a date, the poster keeps it, with a warning if it's now too late. The postmaster gets a proposed correction, and the next edition marks the dates that changed. Beside each moved date, the correction lists the changes since the last edition that could be behind it. **A listed change may have had no effect.** A disruption or special departure that has come and gone isn't listed.

A relief sailing or an extra flight is a **special departure**, which a clerk adds on the leg's screen. It runs on one date, takes its own number of days, and replaces any usual departure that day. Disruptions cancel or delay it too, so a cancellation mustn't cover a relief boat's date.

A delay or a slow special departure may move no date, because a later departure overtakes it. Staff then find it under **Hold mail back**, on Publish, on the leg's screen and in the change's preview. If the due date has been changed and not yet published, there's a list for the published one and another for the new one. Visitors still go by the published one, so staff have to follow its list until the next edition.

A new holiday needs both its name and its due date changed in one edition. Its poster then starts with no marks, as it also does if the due date moves by more than 60 days.

**Publishing uses the saved holiday,** so press **Save the holiday** first if you've edited it. **The notice starts as the last edition's,** even for a new holiday, and the draft poster doesn't show it. Change or clear it before you publish.

A long poster prints on several sheets, and each repeats the date of the names that run on to it. That's only been tried in Chromium. It relies on the browser repeating a table's header, so if you print from another, check the top of each sheet.

    ADMIN_EMAIL=you@example.com ADMIN_PASSWORD=a-long-password stet run --watch

That needs Node 22.15 or later. Open http://127.0.0.1:8081, choose **Staff sign-in**, and you're the postmaster. Follow the first steps there, or choose **Load a sample office**. Invite clerks and trainees from **People**, in the menu under your name. `stet run` prints their invitations. Postmasters can demote or disable each other. Demoting or disabling someone ends their invitations that haven't been accepted.

NOTES.md has the rules and the open questions. Start reading the code at share/deadlines.stet and src/state.stet. share/ has the sums that both sides use, src/ is the server, and site/ is the page.

## What's proved
`stet prove --thorough` proves these.

"Arrives in time" always takes it that staff keep mail off the departures under **Hold mail back**. Each due date has its own list there.

**The dates**
- A deadline is an open day from which mail arrives in time, and no later day up to the due date is. A line is left without a deadline only if no day will do. Each date is given its true day of the week.
- Each line's deadline comes from its own class's route. Changing other classes or destinations never moves it.
- Mail posted on or before its deadline arrives in time if, on each leg, it takes the first departure that isn't held back for it.
- Mail posted by a published date that has no warning arrives by that poster's due date, if on each leg it takes the first departure that isn't held back for that due date.
- For any due date, a departure that runs is held back for a line just if it would get that mail there too late, and a later departure wouldn't. Staff are sent both the published due date and the one that's set. That the page draws a list for each, the order of the holds, and which of them a preview calls new, are only tested.
- A special departure runs on its date unless that's canceled, and takes its own days plus any delay. It changes no other day's departure or arrival. A second for the same leg and date is never accepted.
- Adding a special departure and then removing it gives back the same leg, and neither touches another leg, the counter's days, the destinations or the holiday. So every deadline is as it was.
- Deadlines and warnings are worked out from every saved closed day, leg, disruption, special departure and destination, and from no others.
- An accepted change to the schedules or the holiday saves what was entered, and leaves the other rows of its kind alone. Editing a leg keeps its disruptions and special departures, and changing either of those keeps the other. That a valid change is accepted is only tested, and so is what the sample loads.

**What visitors are sent**
- They get the latest edition's heading, notice, names, dates and marks just as they were published. Each line is under its own date, and each date has one group, earliest first, with the undated last.
- A published line is checked against the destination that has its name now. If none has, it's checked against the one that it was published for, whatever that's now called.
- A date has no warning just if its destination exists and has its class, the counter is open that day and mail by that class still arrives by the poster's due date. A line with no date has no warning.
- A date is "Withdrawn" just if the destination or that class has gone. Otherwise it's "Now too late" just if neither that day nor any later one will do. "Closed that day" is only put on a closed day, when any earlier open day will do.
- The poster's reply depends on nothing but that edition and those warnings, and the query never refuses. That no other route tells visitors more is only tested.

**Pointers**
- A line is *usable* if it has a date that hasn't passed, and no warning. A line gets a pointer just if it isn't usable and another class to the same destination is. The pointer gives the cheapest such class, and its date.
- So that date is published for the same place, and hasn't passed. The counter is open then, and mail by that class arrives by the poster's due date. That the page uses the whole edition and the device's date, keeps up and draws the pointer is only tested.

**What the postmaster is sent, and publishes**
- The proposal has the dates that the saved schedules give, with each destination's classes cheapest first.
- A correction lists just what differs from the published poster: each moved date once, the lines that were added or removed, each renamed destination once, and a changed heading. The causes beside a moved date, and that there's always at least one, are only tested.
- A date has moved if the same name and class are found under another date. A destination that's removed and entered again is also listed as both removed and added.
- The count of unpublished changes is 0 only if the correction is empty. While a holiday is set, it's never 0 when visitors have a warning.
- Publishing is accepted just if a postmaster sends the current proposal, which has a destination, differs from the last edition, and has a due date that hasn't yet passed in every time zone. What they sent becomes the latest edition, and has each class of every destination once. That two notices are compared without the spaces at their ends is only tested.
- Two classes to one destination are found to be out of order just if the dearer has an earlier date, or only the cheaper has a date. How Publish words that is only tested.
- A new edition marks each date that has moved since the last one, and keeps the other dates' marks. A line that wasn't on the last edition gets no mark.
- An edition has no marks at all if both the holiday's name and its due date have changed, or if the due date has moved by more than 60 days.

**Every mutation, including any that's added later.** These are also checked as each change is saved, and nothing uses `skip_proof`.
- Only a postmaster publishes or sets the holiday. A new edition has the next number, its publisher's id, and the dates that the schedules give as it's saved. It's never rewritten or removed.
- Only a clerk or a postmaster changes the schedules. Each change adds to the end of the history in its maker's name, and nothing there is altered.
- No route is saved with a missing leg, and no leg is removed while a route has it.

**Where the proofs stop.** They cover calls that return, and days up to 365 before the due date, which is as early as a deadline can be. They take Stet's store and other libraries at their word. They begin at a query's or mutation's arguments and end at its result, so sign-in, the network and the page are outside them. The rules for mutations say nothing of rows that another release saved.

Warnings, moved dates and marks all go by whether two names are the same, and that's only tested. Case, spacing and invisible characters are ignored, but accents and punctuation aren't. So "St John's" with a straight apostrophe and with a curly one count as two places.

## What's checked as it runs
- A trainee can't set someone else's name, and nobody puts an invitation in someone else's.
- No leg or destination is given a name that reads like another's.
- Dates, names, numbers of days and the length of a route are within their limits, and a destination has at least one class.
- A leg's special departures are in date order, with one a day at most.
- A server that starts on another release's rows first checks that their routes' legs exist.

## What's only tested
`stet test --thorough --scripts` covers the rest, and needs Python 3 and Chromium:
- That valid changes are accepted, and the reasons for refusing others, such as a repeated disruption, a leg used twice or an edit that's out of date.
- What the history says, a correction's causes, and finding an earlier edition.
- When staff and visitors are told a line's class, and the alphabetical order of names.
- That Enter in a route's boxes never saves, and that text left in one stops the form.
- That each printed sheet has its names' dates, clear of the border. test/printed_sheets.py prints to PDF on many sizes of paper, and reads each sheet.
- That data from before there were classes opens as Standard, and reads as it did, with no special departures. src/before_classes has some that the earlier build saved. src/before_causes has an edition in the old order of names, and changes that don't say what they touched.
- What happens in races, lost replies and crashes.
- That disabling or demoting someone ends their invitations. src/people.tests compares generated steps with a plain model.
- Accounts, who may read the back office, and that visitors learn nothing from any other route.
- Everything on the page, including the words of each warning and mark, how holds are put in rows, which dates are given a year, which special departures are shown as canceled or delayed, the search and the journey chart.

The tests also compare deadlines with two models that follow a letter forward, one of them against the built server with 250 destinations of three classes each. Holds are compared with a model that tries each departure, and letters are followed by what Publish says to hold back, for the published poster and for the proposal. src/office_model.tests takes generated steps on the server and on a plain model of the office, and compares the poster, its marks, the proposal and the history after each. It compares a correction's causes in the same way.

## Parts of the page
It uses Stet's look, data table, sortable list, combobox, dialogs, tabs, menus, toasts, tooltips and icons. It leaves out diff_view, which compares text where a correction compares dates, and MultiSelect, since a route's legs have to be put in order. The poster and the journey chart are drawings with a fixed order, so they aren't data tables.

## Putting it online
Stet's pages are experimental, and `stet doc KNOWN.pages` lists their known bugs.

When you first deploy a release that has classes, take a backup, since an earlier one refuses the data afterward. Then reload any screen that's left open on the poster before you publish a class. Until it's reloaded, it would show each line without its class.

Take one before the first release that has special departures too, for the same reason. Have the staff reload their screens afterward, since a page from before would leave special departures out of the dates and holds that it works out.

Do both again for the first release whose history records what each change touched, which is the one that gives holds their due dates. Its new order of names reaches the poster with the next edition.

For a hosting service, run `stet release --verify --target x86_64-linux-gnu` and then `stet deploy docker`, which adds a Dockerfile and out/backup. Ship everything in out/, and give it these settings. `stet doc DEPLOY BACKUPS` has the rest.
- HOST=0.0.0.0 serves other machines, and PORT is 8080 by default. HOSTS lists the names that people call it by, separated by commas, such as notes.example.com or a router's nas.lan or nas.fritz.box. The server refuses any other, apart from an address or a local name such as localhost.
- STET_BEHIND_PROXY=https says that a proxy in front of it handles TLS. With no proxy, as on a local network, set it to `none`. Passwords and cookies then travel unencrypted.
- DATA is the folder that it saves in, which has to be on a disk that lasts. After the first start, set DATA_THERE=1, so that it won't start empty if that disk is missing. Back it up with `out/backup --from FOLDER --to NEW_FOLDER`, and never with cp.
- ADMIN_EMAIL and ADMIN_PASSWORD add a postmaster. Use an address that's yours, since its mail can reset the password. If no postmaster can sign in, a new address adds another.
- SMTP is the mail relay's HOST:PORT, and SMTP_LOGIN is user:password@HOST if it needs a login. MAIL_FROM is the sender's address, and SITE_URL is where a mail's links lead.
