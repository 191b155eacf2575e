# Reviews

## 2027-01-08, after special departures (b32eb78)
I found four bugs. None gives a wrong deadline or warning, or loses data.

### What I tried
All of it was on the built server, with the page in Chromium.
- 14 random offices with classes, closures, disruptions and special departures, some due just after New Year or a leap day. The page's corrections, warnings, pointers, holds, previews and arrival dates all matched a separate model that follows a letter forward.
- A stranger, a trainee, a clerk acting on a postmaster's invitation, a repeated call, eight calls at once for one special departure, a kill and restart, and data files cut short.
- Two people editing one leg, route, week or notice; double clicks on Remove, Lift and Reopen; odd numbers, dates, names, searches and addresses; printing; a phone; and a lobby screen through an outage.
- 250 destinations of three 20-leg routes, with about 1,000 disruptions and 1,000 special departures. The poster's call took under 0.1 s, and the slowest screen 1.7 s.

### Bugs, worst first
Each starts from the sample office, published for Friday, December 24, 2027.

**1. A correction blames a disruption that has been lifted, and leaves out the one in force.**
- Input: cancel the Island ferry of December 21 for "Gales". Cancel it from December 20 through 23 for "Engine failure". Lift "Gales", and open Publish.
- Right answer: the islands move from December 21 to 17, with "Engine failure" among the causes. It's the only disruption left, and README.md says that a correction "names each cause".
- What it did: it gave the right dates, with one cause, "Island ferry: Canceled on Tue, Dec 21, 2027 (Gales)". Nothing says that this was lifted, or mentions the engine. So the postmaster would give visitors the wrong reason.
- Also: add a special ferry on December 22, taking 1 day, cancel the ferry of December 21, and remove the special one. The move from December 21 to 17 is put down to adding and removing the special departure, which together change nothing (NOTES.md, rule 14). The cancellation isn't named.
- Also: cancel the ferry of December 17, and then that of December 21. The move to December 14 names only the second, which alone would give December 17.

**2. A date that moves because its destination was entered again has no cause.**
- Input: remove Great Holm. Add "Great Holm" with Collection van, Night mail train, Island ferry and Local delivery. Open Publish.
- Right answer: the move from December 21 to 20 names the adding, and who did it. README.md promises each cause, and a class that's dropped and added again does get one.
- What it did: it listed the move with no cause and no author. Neither row of the history shows a moved date.
- Also: swap the names of Great Holm and France, by way of a third name. Both move by 7 days, and neither has a cause.

**3. The kind of apostrophe puts one place on the poster twice, under two dates.**
- Input: add "St John's", with a straight apostrophe, by Collection van and Local delivery. Add "St John’s", with the curly one that a phone types, by Collection van, Night mail train and Supply ship. Publish.
- Right answer: the second is refused. NOTES.md says that no destination "is given a name that reads like another's", and the poster's own search takes these two for the same.
- What it did: it accepted both. A visitor who searches for St John's finds it under November 24 and under December 23, with no warning on either.

**4. A name that starts with an accented letter goes after Z.**
- Input: add "Åland Islands", "Éire" and "Zambia", each by Collection van and Local delivery. Publish.
- Right answer: under December 23, Åland Islands, Éire, Town and county, Zambia. The poster is in English, and NOTES.md says that its lines go by name.
- What it did: Town and county, Zambia, Åland Islands, Éire. Someone reading a long printed list under A or E won't find them.

### For the owner to decide
These follow the rules as they're written, but could hurt someone. I saw each one.
1. **Should holds also cover the poster that's still up?** Delay the ferry of December 14 by 20 days, and staff are told to hold the islands' mail back from it. Now set the holiday to Easter, April 14, 2028, and don't publish. The hold vanishes from Publish and the leg's screen, while visitors still see Christmas and December 21, with no warning. Mail on that ferry lands on January 4.
2. **Should a clerk be told that a relief boat won't run?** Cancel the ferry from December 20 through 23, and add a special one on December 22. The preview says only "This moves no dates", and it's saved as canceled. Running it means lifting the storm's cancellation, which takes down true warnings until it's recorded again in two parts.
3. **Should a renamed destination with a new route still vouch for its old line?** Rename "Rest of the mainland" to "Isle of Man", take the train off its route, and cancel the train of December 22. Visitors still see the mainland under December 22 with no warning, though its mail would now be late.
4. **Should a small change of heading wipe the marks?** Cancel the ferry of December 21, change the holiday to "Christmas Day", due December 25, and publish. The islands go from December 21 to 17 with no "Changed from". A destination that's left off one edition and comes back with an earlier date gets no mark either.
5. **Should the chart skip a departure that staff aren't told to hold?** Add a special ferry on December 7, taking 14 days. Great Holm's chart says that mail posted on December 6 arrives on the 12th, by waiting for the next ferry. There's no hold, so it would take the slow one and arrive on the 22nd.
6. **Should a clerk be able to undo the postmaster's disabling?** The postmaster demotes a clerk to trainee and disables them. Another clerk enables them, and they sign in and read the history.
