# Last Posting Dates

This is a web app that makes a post office's poster of the last days to mail things in time for a holiday.

Clerks record the days when the counter is closed, and the *legs* of transport that carry the mail, such as a van or a ferry. They chain the legs into a route for each destination, and the app works backward from the holiday's *due date* to each deadline. A destination can offer Economy, Standard and Express mail, from cheapest to dearest. Each class that's ticked on its screen has its own route, and is a *line* of the poster with its own date.

The postmaster publishes the poster as an *edition*, which anyone can read, search and print. Later on, a clerk may record a *disruption*, which cancels or delays some departures, or a *special departure*, such as a relief boat. The poster keeps its dates, but any that has become too late gets a warning, with a *pointer* to another class if one will still do. The postmaster is offered a correction, and the next edition puts a *mark* beside each date that changed.

## Try it
You need Stet, and Node 22.15 or later. Start the app from this folder:

    ADMIN_EMAIL=you@example.com ADMIN_PASSWORD=a-long-password stet run --watch

1. Open http://127.0.0.1:8081, choose **Staff sign-in**, and sign in with that address and password. You're the postmaster.
2. Press **Load a sample office**. Its mail is due on the next December 24 after today, so its deadlines depend on the year.
3. Go to **Publish**, and press **Publish the poster**. Note the date beside Great Holm, which is the day of the last ferry that will do. In 2027, that's Tuesday, December 21.
4. Go to **Transport**, choose **Island ferry**, and press **Record a disruption**. Type "Gales" as the reason, enter Great Holm's date as both the first day and the last, and press **Record**.
5. Choose **Last Posting Dates**, at the top, to see the poster. Great Holm and Outer Skerries have the same date as before, but now say "Now too late".
6. Go to **Publish**. The proposed correction moves both islands to the ferry before, and gives the cancellation as the cause. In 2027, that ferry is on Friday, December 17.
7. Press **Publish the poster**. Both islands are now under the earlier date, with a mark such as "Changed from Tue, Dec 21".

The app saves all of this in data/, so delete that folder to start again. For a real office, follow the first steps under **Destinations** in place of step 2. Nobody can create their own account, so invite clerks and trainees from **People**, in the menu under your name. `stet run` prints their invitations in place of mailing them.

## Take care
- **Do as "Hold mail back" says.** A delay or a slow special departure may move no date, because a later departure overtakes it. The dates are then right only if staff keep mail off the slow one, which is listed on Publish, on the leg's screen and in the change's preview.
- **A due date that isn't published yet has its own list of mail to hold back.** Visitors still go by the published one, so follow that one's list until the next edition.
- **A cancellation stops a special departure too,** so it mustn't cover a relief boat's date.
- **Renaming a destination means that it's the same place,** so its lines get no warning for that. Another place needs a new destination.
- **A change that's listed beside a moved date may have had no effect.** The correction lists the changes that could be behind it.
- **Publishing uses the saved holiday,** so press **Save the holiday** first if you've edited it.
- **The notice starts as the last edition's,** even for a new holiday, and the draft poster doesn't show it. Change or clear it before you publish.
- **A new holiday needs both its name and its due date changed in one edition.** Its poster then starts with no marks, as it also does if the due date moves by more than 60 days.
- **Postmasters can demote or disable each other.** Demoting or disabling anyone ends their invitations that haven't been accepted.

## Known limits
- A straight apostrophe and a curly one make different names, so "St John's" can be on the poster twice, under two dates.
- If you untick a weekday, tick it again and save, the history can get a change that changed nothing.
- Printing has only been tried in Chromium. Each sheet repeats the date of the names that run on to it, which relies on the browser repeating a table's header. If you print from another browser, check the top of each sheet.
- Publish is slow when there are hundreds of lines and hundreds of unpublished changes. With about 750 lines, it took 26 seconds to open after 200 changes that each moved every date.
- The **Poster** link in the staff's menu does nothing. Use **Last Posting Dates**, just above it.

## What's proved
`stet prove --thorough` proves the statements below. Wherever they say that mail arrives in time, they assume that staff keep it off the departures under **Hold mail back** for that due date.

**The dates**
- A deadline is an open day from which mail arrives in time, and no later day up to the due date is. A line is left without a deadline only if no day will do. Each date is given its true day of the week.
- Each line's deadline comes from its own class's route. Changing other classes or destinations never moves it.
- Mail posted on or before its deadline arrives in time if, on each leg, it takes the first departure that isn't held back for it.
- Mail posted by a published date that has no warning arrives by that poster's due date, if on each leg it takes the first departure that isn't held back for that due date.
- For any due date, a departure that runs is held back for a line just if it would get that mail there too late, and a later departure wouldn't. Staff are sent both the published due date and the one that's set. That the page draws a list for each, the order of the holds, and which of them a preview calls new, are only tested.
- A special departure runs on its date unless that's canceled, and takes its own days plus any delay. It changes no other day's departure or arrival. A second for the same leg and date is never accepted.
- Adding a special departure and then removing it gives back the same leg, and neither touches another leg, the counter's days, the destinations or the holiday. So every deadline is as it was.
- Deadlines and warnings are worked out from every saved closed day, leg, disruption, special departure and destination, and from no others.
- An accepted change to the schedules or the holiday saves what was entered, and leaves the other rows of its kind alone. Editing a leg keeps its disruptions and special departures, and changing either of those keeps the other. That a valid change is accepted is only tested, and so is what the sample loads.

**What visitors are sent**
- They get the latest edition's heading, notice, names, dates and marks just as they were published. Each line is under its own date, and each date has one group, earliest first, with the undated last.
- A published line is checked against the destination that has its name now. If none has, it's checked against the one that it was published for, whatever that's now called.
- A date has no warning just if its destination exists and has its class, the counter is open that day and mail by that class still arrives by the poster's due date. A line with no date has no warning.
- A date is "Withdrawn" just if the destination or that class has gone. Otherwise it's "Now too late" just if neither that day nor any later one will do. "Closed that day" is only put on a closed day, when any earlier open day will do.
- The poster's reply depends on nothing but that edition and those warnings, and the query never refuses. That no other route tells visitors more is only tested.

**Pointers**
- A line is *usable* if it has a date that hasn't passed, and no warning. A line gets a pointer just if it isn't usable and another class to the same destination is. The pointer gives the cheapest such class, and its date.
- So that date is published for the same place, and hasn't passed. The counter is open then, and mail by that class arrives by the poster's due date. That the page uses the whole edition and the device's date, keeps up and draws the pointer is only tested.

**What the postmaster is sent, and publishes**
- The proposal has the dates that the saved schedules give, with each destination's classes cheapest first.
- A correction lists just what differs from the published poster: each moved date once, the lines that were added or removed, each renamed destination once, and a changed heading. The causes beside a moved date, and that there's always at least one, are only tested.
- A date has moved if the same name and class are found under another date. A destination that's removed and entered again is also listed as both removed and added.
- The count of unpublished changes is 0 only if the correction is empty. While a holiday is set, it's never 0 when visitors have a warning.
- Publishing is accepted just if a postmaster sends the current proposal, which has a destination, differs from the last edition, and has a due date that hasn't yet passed in every time zone. What they sent becomes the latest edition, and has each class of every destination once. That two notices are compared without the spaces at their ends is only tested.
- Two classes to one destination are found to be out of order just if the dearer has an earlier date, or only the cheaper has a date. How Publish words that is only tested.
- A new edition marks each date that has moved since the last one, and keeps the other dates' marks. A line that wasn't on the last edition gets no mark.
- An edition has no marks at all if both the holiday's name and its due date have changed, or if the due date has moved by more than 60 days.

**Every mutation, including any that's added later.** These are also checked as each change is saved, and nothing uses `skip_proof`.
- Only a postmaster publishes or sets the holiday. A new edition has the next number, its publisher's id, and the dates that the schedules give as it's saved. It's never rewritten or removed.
- Only a clerk or a postmaster changes the schedules. Each change adds to the end of the history in its maker's name, and nothing there is altered.
- No route is saved with a missing leg, and no leg is removed while a route has it.

**Where the proofs stop.** They cover calls that return, and days up to 365 before the due date, which is as early as a deadline can be. They take Stet's store and other libraries at their word. They begin at a query's or mutation's arguments and end at its result, so sign-in, the network and the page are outside them. The rules for mutations say nothing of rows that another release saved.

Warnings, moved dates and marks all go by whether two names are the same, and that's only tested. Case, spacing and invisible characters are ignored, but accents and punctuation aren't.

## What's checked as it runs
These aren't proved, but the server checks them and refuses whatever would break one.
- A trainee can't set someone else's name, and nobody puts an invitation in someone else's.
- No leg or destination is given a name that reads like another's.
- Dates, names, numbers of days and the length of a route are within their limits, and a destination has at least one class.
- A leg's special departures are in date order, with one a day at most.
- When a server starts on another release's rows, their routes' legs exist.

## What's only tested
`stet test --thorough --scripts` covers the rest, and needs Python 3 and Chromium.
- Valid changes are accepted, and others are refused with a reason, such as a repeated disruption, a leg used twice or an edit that's out of date.
- The history says who changed what, a correction lists the right causes, and staff can find an earlier edition.
- Names are in alphabetical order, and a line's class is named where it's needed.
- Accounts and invitations work, only staff can read the back office, and visitors learn nothing from any other route.
- Races, lost replies and crashes don't save a change twice, or leave a late date without its warning.
- Data that two earlier builds saved still opens and reads as it did. It's in src/before_classes and src/before_causes.
- The page draws the right things, including the words of each warning and mark, the rows of mail to hold back, the years of dates, the search and the journey chart.
- Enter in a route's boxes never saves, and text that's left in one stops the form.
- Each printed sheet has the dates for its names, clear of the border. test/printed_sheets.py prints to PDF on many sizes of paper, and reads each sheet.

The tests also compare the app with plain models. Two models follow a letter forward to check the deadlines, one of them against the built server with 250 destinations of three classes each. Another tries each departure to check what's held back. src/office_model.tests and src/people.tests take generated steps on both the server and a model, and compare the poster, its marks, the proposal, the causes, the history and the invitations.

## The code
The server is in src/, the page is in site/, and the sums that both use are in share/. Start reading at share/deadlines.stet and src/state.stet. NOTES.md has the rules that must always hold and the smaller ones that aren't given here, and AGENTS.md has advice on changing the code.

The page uses Stet's look, data table, sortable list, combobox, dialogs, tabs, menus, toasts, tooltips and icons. It leaves out diff_view, which compares text where a correction compares dates, and MultiSelect, since a route's legs have to be put in order. The poster and the journey chart are drawings with a fixed order, so they aren't data tables.

## Putting it online
Stet's pages are experimental, and `stet doc KNOWN.pages` lists their known bugs.

For a hosting service, run `stet release --verify --target x86_64-linux-gnu` and then `stet deploy docker`, which adds a Dockerfile and out/backup. Ship everything in out/, and give it these settings. `stet doc DEPLOY BACKUPS` has the rest.
- HOST=0.0.0.0 serves other machines, and PORT is 8080 by default. HOSTS lists the names that people call it by, separated by commas, such as notes.example.com or a router's nas.lan or nas.fritz.box. The server refuses any other, apart from an address or a local name such as localhost.
- STET_BEHIND_PROXY=https says that a proxy in front of it handles TLS. With no proxy, as on a local network, set it to `none`. Passwords and cookies then travel unencrypted.
- DATA is the folder that it saves in, which has to be on a disk that lasts. After the first start, set DATA_THERE=1, so that it won't start empty if that disk is missing. Back it up with `out/backup --from FOLDER --to NEW_FOLDER`, and never with cp.
- ADMIN_EMAIL and ADMIN_PASSWORD add a postmaster. Use an address that's yours, since its mail can reset the password. If no postmaster can sign in, a new address adds another.
- SMTP is the mail relay's HOST:PORT, and SMTP_LOGIN is user:password@HOST if it needs a login. MAIL_FROM is the sender's address, and SITE_URL is where a mail's links lead.

**Take a backup before you deploy a new release,** since an earlier one may refuse the data afterward. Then reload every screen that was left open, both the staff's and any that shows the poster, before you publish again. A page from an earlier release may leave out classes or special departures, and so show wrong dates or the wrong mail to hold back.
