# Reviews

## 2027-01-08, after special departures (b32eb78)
I found four bugs. None gives a wrong deadline or warning, or loses data.

### What I tried
All of it was on the built server, with the page in Chromium.
- 14 random offices with classes, closures, disruptions and special departures, some due just after New Year or a leap day. The page's corrections, warnings, pointers, holds, previews and arrival dates all matched a separate model that follows a letter forward.
- A stranger, a trainee, a clerk acting on a postmaster's invitation, a repeated call, eight calls at once for one special departure, a kill and restart, and data files cut short.
- Two people editing one leg, route, week or notice; double clicks on Remove, Lift and Reopen; odd numbers, dates, names, searches and addresses; printing; a phone; and a lobby screen through an outage.
- 250 destinations of three 20-leg routes, with about 1,000 disruptions and 1,000 special departures. The poster's call took under 0.1 s, and the slowest screen 1.7 s.

### Bugs, worst first
Each starts from the sample office, published for Friday, December 24, 2027.

**1. A correction blames a disruption that has been lifted, and leaves out the one in force.**
- Input: cancel the Island ferry of December 21 for "Gales". Cancel it from December 20 through 23 for "Engine failure". Lift "Gales", and open Publish.
- Right answer: the islands move from December 21 to 17, with "Engine failure" among the causes. It's the only disruption left, and README.md says that a correction "names each cause".
- What it did: it gave the right dates, with one cause, "Island ferry: Canceled on Tue, Dec 21, 2027 (Gales)". Nothing says that this was lifted, or mentions the engine. So the postmaster would give visitors the wrong reason.
- Also: add a special ferry on December 22, taking 1 day, cancel the ferry of December 21, and remove the special one. The move from December 21 to 17 is put down to adding and removing the special departure, which together change nothing (NOTES.md, rule 14). The cancellation isn't named.
- Also: cancel the ferry of December 17, and then that of December 21. The move to December 14 names only the second, which alone would give December 17.

**2. A date that moves because its destination was entered again has no cause.**
- Input: remove Great Holm. Add "Great Holm" with Collection van, Night mail train, Island ferry and Local delivery. Open Publish.
- Right answer: the move from December 21 to 20 names the adding, and who did it. README.md promises each cause, and a class that's dropped and added again does get one.
- What it did: it listed the move with no cause and no author. Neither row of the history shows a moved date.
- Also: swap the names of Great Holm and France, by way of a third name. Both move by 7 days, and neither has a cause.

**3. The kind of apostrophe puts one place on the poster twice, under two dates.**
- Input: add "St John's", with a straight apostrophe, by Collection van and Local delivery. Add "St John’s", with the curly one that a phone types, by Collection van, Night mail train and Supply ship. Publish.
- Right answer: the second is refused. NOTES.md says that no destination "is given a name that reads like another's", and the poster's own search takes these two for the same.
- What it did: it accepted both. A visitor who searches for St John's finds it under November 24 and under December 23, with no warning on either.

**4. A name that starts with an accented letter goes after Z.**
- Input: add "Åland Islands", "Éire" and "Zambia", each by Collection van and Local delivery. Publish.
- Right answer: under December 23, Åland Islands, Éire, Town and county, Zambia. The poster is in English, and NOTES.md says that its lines go by name.
- What it did: Town and county, Zambia, Åland Islands, Éire. Someone reading a long printed list under A or E won't find them.

### For the owner to decide
These follow the rules as they're written, but could hurt someone. I saw each one.
1. **Should holds also cover the poster that's still up?** Delay the ferry of December 14 by 20 days, and staff are told to hold the islands' mail back from it. Now set the holiday to Easter, April 14, 2028, and don't publish. The hold vanishes from Publish and the leg's screen, while visitors still see Christmas and December 21, with no warning. Mail on that ferry lands on January 4.
2. **Should a clerk be told that a relief boat won't run?** Cancel the ferry from December 20 through 23, and add a special one on December 22. The preview says only "This moves no dates", and it's saved as canceled. Running it means lifting the storm's cancellation, which takes down true warnings until it's recorded again in two parts.
3. **Should a renamed destination with a new route still vouch for its old line?** Rename "Rest of the mainland" to "Isle of Man", take the train off its route, and cancel the train of December 22. Visitors still see the mainland under December 22 with no warning, though its mail would now be late.
4. **Should a small change of heading wipe the marks?** Cancel the ferry of December 21, change the holiday to "Christmas Day", due December 25, and publish. The islands go from December 21 to 17 with no "Changed from". A destination that's left off one edition and comes back with an earlier date gets no mark either.
5. **Should the chart skip a departure that staff aren't told to hold?** Add a special ferry on December 7, taking 14 days. Great Holm's chart says that mail posted on December 6 arrives on the 12th, by waiting for the next ferry. There's no hold, so it would take the slow one and arrive on the 22nd.
6. **Should a clerk be able to undo the postmaster's disabling?** The postmaster demotes a clerk to trainee and disables them. Another clerk enables them, and they sign in and read the history.

## 2027-01-08, a second look (8e2eaaf)
I found four more bugs. The first two save a route that the clerk didn't mean, and so give a date that's too late for the real one. The code hasn't changed since the review above, so its bugs and questions still stand.

### What I tried
I looked where that review didn't, on the built server with the page in Chromium.
- The forms by keyboard and mouse: the leg and copy pickers, dragging legs, 21 legs, unticking and ticking again, sorting the tables, and double clicks on People. Publishing just after someone else's change, and saving while the server was down.
- Accounts: inviting an address that's taken or odd, old links and sessions after a disabling or a new password, a demotion with a screen open, Back after signing out, and two postmasters demoting each other at once. Invitations through a mail relay that was down across a restart, and then refused one address. All of that held.
- Data saved by two earlier builds (0589eba and b74b9ab), with their pages left open. Dates, marks, warnings and invitations were kept. Going back to those builds is refused, and so is a second server on the same data.
- Posters of several printed sheets, printing in dark mode, searches with accents and punctuation, and midnight in three far time zones.
- A long history with 732 lines, in which each change moves nearly all of them. History takes 10 s to show 30 such changes. Publish takes 3 s with 20 of them unpublished, and 22 s with 200.

I couldn't try a backup, since `stet deploy` needs a tool that this toolchain lacks.

### Bugs, worst first
Each starts from the sample office, published for Friday, December 24, 2027.

**1. Enter on a misspelled leg saves the half-edited route, and can take a warning off the poster.**
- Input: cancel the Island ferry of December 21, so that Great Holm is "Now too late". On Great Holm's screen, take off Island ferry, meaning to use Supply ship. Type "suply" in "Add a leg…" and press Enter, which is the key that adds a leg.
- Right answer: nothing is added or saved, and the warning stays. The box says "No other leg matches", and the clerk hasn't finished the route.
- What it did: it saved Collection van → Local delivery, with no sea crossing, and said "The destination has been saved." Great Holm's deadline went from December 17 to 23. Its warning left the visitors' open poster at once, so they saw December 21 as good. The change is in the history for good, in the clerk's name.
- Also: in "New destination", the same slip closes the dialog and adds the place with just the legs entered so far. Enter with no match in "Or start from a copy…" saves too.

**2. A leg that's typed in full but not picked is dropped without a word.**
- Input: add a destination, "Chile". Type "van" in "Add a leg…" and press Enter. Type "Supply ship", press Tab, and press Add.
- Right answer: the route gets the ship, or the form says that it hasn't been added. The clerk entered it, and it takes 24 days.
- What it did: the dialog closed with no message, and Chile was saved with Collection van alone. Its proposed date is December 24. Clicking another field in place of Tab does the same, with "Supply ship" still showing in the box.

**3. On a printed poster, names that run on to another sheet have no date, and the border is drawn through them.**
- Input: add "Country 1" to "Country 70", each with Australia's route. Publish, and print the poster on Letter paper.
- Right answer: every name can be read, and its sheet says which date it has.
- What it did: sheet 3 starts with the last of December 13's names, Japan among them, with no date beside them. The first date on that sheet is December 14, just below, which is too late for them. The border's stripes run through the top row, "Country 63" and "Country 64". With 190 such places, two whole sheets have no date at all.

**4. The history records a change that changed nothing.**
- Input: on Island ferry's screen, untick Tuesday, tick it again, and press "Save the schedule".
- Right answer: nothing goes in the history, as when the form is saved untouched.
- What it did: it added "Changed Island ferry (sea, Tue/Fri, 1 day) to Island ferry (sea, Tue/Fri, 1 day)". Doing that with Monday under Closed days adds "Set the usual week to…", with the same week. No date is affected.

### For the owner to decide
These break no written rule, but could hurt someone. I saw each one.
1. **Should Publish stop when "The holiday" has an unsaved edit?** The two forms are side by side. Type a due date that's a day earlier, write a notice about it, and press "Publish the poster". It says "Published", and visitors get the new notice over the old due date and deadlines.
2. **Should a new holiday's poster start with the last one's notice?** Publish "No ferry on December 21. Post for the islands by December 17.", set the holiday to Easter, and publish. That notice is on the Easter poster. It was in the notice box, but the draft poster below never shows a notice.
3. **Should the poster stay up when a staff session ends?** If a lobby screen's browser is signed in, and that clerk is disabled, a sign-in form replaces the poster until someone presses "Continue as a visitor". The server's log says that every session also ends after 30 days.
