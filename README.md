# Last Posting Dates

A post office's holiday deadline poster. Clerks record closed days, legs of transport and disruptions, and chain the legs into each destination's route. The app works backward to each deadline and draws the journey. The postmaster publishes the poster, which anyone can read, search and print.

When a change moves a date, the poster keeps it, with a warning if it's now too late. The postmaster gets a proposed correction that names each cause, and the next edition marks the dates that changed.

    ADMIN_EMAIL=you@example.com ADMIN_PASSWORD=a-long-password stet run --watch

That needs Node 22.15 or later. Open http://127.0.0.1:8081, choose **Staff sign-in**, and you're the postmaster. Follow the first steps there, or choose **Load a sample office**. Invite clerks and trainees from **People**, in the menu under your name. `stet run` prints their invitations. Postmasters can demote or disable each other.

NOTES.md has the rules and the open questions. Start reading the code at share/deadlines.stet and src/state.stet. share/ has the sums that both sides use, src/ is the server, and site/ is the page.

## What's proved
`stet prove --thorough` proves these, for calls that return:
- A deadline is an open day from which mail arrives in time, and no later day up to the due date is. Posting earlier is in time too. There's no deadline only if no day will do. All of this looks back 365 days from the due date.
- For a published date, the function that picks its warning gives none only if the counter is open that day and the mail still arrives in time. For a destination that still exists, it says "too late" just if neither that day nor any later one will do.
- Grouping puts each destination under its own date, and gives each date one group.
- Comparing two posters' dates finds every one that has moved.
- Only a postmaster publishes or sets the holiday. A new edition has the dates that the saved schedules give, and is never rewritten or removed.
- Only a clerk or a postmaster changes the schedules. Each change adds to the history in its maker's name, and nothing there is altered.
- No route is saved with a missing leg, and no leg is removed while a route has it.

The last three hold for every mutation, and are also checked as each change is saved.

## What's only tested
`stet test --thorough --scripts` covers the rest, and needs Python 3 and Chromium:
- Which weekday a date is, and fetching the right legs and destinations for the proved functions. Deadlines are also compared with two models that follow a letter forward, one of them against the built server with 250 destinations.
- That the postmaster publishes only what they saw, and what happens in races, lost replies and crashes.
- That warnings reach the right lines of the poster, and that visitors learn nothing else of the schedules.
- The order of the groups, the "Changed from" marks, the rest of a correction, and what the history says.
- Everything on the page, including the journey chart.

## Parts of the page
It uses Stet's look, data table, sortable list, combobox, dialogs, menus, toasts, tooltips and icons. It leaves out diff_view, which compares text where a correction compares dates, and MultiSelect, since a route's legs have to be put in order. The poster and the journey chart are drawings with a fixed order, so they aren't data tables.

## Putting it online
Stet's pages are experimental, and `stet doc KNOWN.pages` lists their known bugs.

For a hosting service, run `stet release --verify --target x86_64-linux-gnu` and then `stet deploy docker`, which adds a Dockerfile and out/backup. Ship everything in out/, and give it these settings. `stet doc DEPLOY BACKUPS` has the rest.
- HOST=0.0.0.0 serves other machines, and PORT is 8080 by default. HOSTS lists the names that people call it by, separated by commas, such as notes.example.com or a router's nas.lan or nas.fritz.box. The server refuses any other, apart from an address or a local name such as localhost.
- STET_BEHIND_PROXY=https says that a proxy in front of it handles TLS. With no proxy, as on a local network, set it to `none`. Passwords and cookies then travel unencrypted.
- DATA is the folder that it saves in, which has to be on a disk that lasts. After the first start, set DATA_THERE=1, so that it won't start empty if that disk is missing. Back it up with `out/backup --from FOLDER --to NEW_FOLDER`, and never with cp.
- ADMIN_EMAIL and ADMIN_PASSWORD add a postmaster. Use an address that's yours, since its mail can reset the password. If no postmaster can sign in, a new address adds another.
- SMTP is the mail relay's HOST:PORT, and SMTP_LOGIN is user:password@HOST if it needs a login. MAIL_FROM is the sender's address, and SITE_URL is where a mail's links lead.
