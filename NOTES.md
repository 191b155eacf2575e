# Notes

## Open questions for the owner
There are none.

## Rules that must always hold
Who may see and do what:

| Person | May see | May do |
|-|-|-|
| A visitor, who has no account | The latest published poster, with its warnings and pointers | Nothing else |
| A trainee | Also the schedules, the mail to hold back, the proposed correction, the history and earlier posters | Change their own password |
| A clerk | Also the list of people | Change closed days, legs, disruptions, special departures, destinations and their classes. Invite, disable and enable trainees |
| The postmaster | The same | Also set the holiday, publish the poster and give out roles |

The dates, where a *line* is one class of mail to one destination:
1. Each line's deadline is the latest open day from which mail arrives in time under the recorded schedules, by that line's own route. Changing one class's route never moves another's date.
2. Mail posted by its deadline arrives in time if, on each leg, it takes the first departure that isn't held back for it. No departure that would get it there in time is held back. Likewise, mail posted by a published date that has no warning arrives by that poster's due date, if on each leg it takes the first departure that isn't held back for that due date.
3. Every line is on the poster once, beside the others that share its date.
4. Every destination has at least one class, and no route has a leg that doesn't exist.

The poster:

5. Only the postmaster publishes, and only what they were shown.
6. A poster's dates are right for the schedules at the moment that it's published.
7. A published poster is never rewritten or removed, by a clerk or by anyone. A correction is a new edition.
8. Visitors see a warning beside every published date that has become too late, and no date is called too late that isn't.
9. Whenever a change moves a date, the postmaster sees it in the proposed correction. Every moved date there has at least one cause beside it.
10. Every change to the schedules goes in the history under its maker's name, and stays there.
11. A pointer gives only a published date for the same place, which hasn't passed and from which that class still arrives in time. A line that isn't usable has one whenever its destination has a usable line.

The staff:

12. Nobody joins by an invitation whose sender has since been disabled or demoted.

Special departures:

13. A leg has one departure a day at most. A special departure runs on its own date alone, in place of any usual one, and takes its own days plus any delay.
14. Adding one and then removing it leaves every deadline as it was.

## Other rules
- Nobody joins by themselves. Staff are invited.
- When a staff session ends, a sign-in form covers the screen, even the poster, until someone signs in or continues as a visitor.
- A clerk may enable any trainee, even one whom the postmaster disabled, since a clerk could invite them anyway.
- An invitation belongs to whoever last sent it or changed its role. Disabling them, or lowering their role, ends it unless it's been accepted: the link stops working, the invitee leaves People, and the address can be invited again. Enabling or promoting them brings none back.
- An invitation from before senders were recorded belongs to nobody, and just runs out, unless someone sends it again or changes its role. It's then theirs.
- From cheapest to dearest, the classes are Economy, Standard and Express. Whatever was saved before there were classes is Standard, and so is the sample.
- A route can start as a copy of any saved one. The copy doesn't follow later changes to it.
- Enter in "Add a leg…" or the copy box only picks, and never saves. While either has text for a ticked class, saving is refused, with a message beside that box. Spaces alone don't count, and unticking a class clears its boxes.
- A leg's days are calendar days. Mail that arrives on the due date is in time.
- Mail can connect on the day that it arrives, and can leave on the day that it's posted. Time for a handover belongs in a leg's days, or in a sorting leg.
- A closed day only shuts the counter. If the van doesn't call either, a clerk cancels that departure.
- A disruption cancels or delays the departures from its first day through its last. Delays that overlap add up. The same effect on the same dates can't be recorded twice, so a repeat's preview shows no change.
- A special departure has a date, takes 0 to 365 days, and has a reason that only staff see. Its days start as the leg's usual number. A second one for the same leg and date is refused, so its preview shows no change. To change one, remove it and add another.
- Disruptions cancel or delay a special departure like any other, whichever was recorded first. So a relief boat can't run on a day that a cancellation covers. It doesn't open the counter on a closed day.
- A leg's special departures keep their dates and days when its usual schedule changes, and go when it's removed. Its screen lists them all, earliest first, and says which are canceled or delayed. One that's both is just canceled.
- A deadline is at most 365 days before the due date. A line that has none goes last on the poster, under "Ask at the counter".
- A departure is held back for a line if it runs, mail on it can't arrive by the due date, and mail on a later departure of the same leg can. That's worked out for the published due date, and for the one that's set if it differs, each by departures up to 365 days before it. It needs no disruption, since a special departure can overtake a usual one, or be overtaken. It changes no deadline, warning or count of unpublished changes.
- "Hold mail back" lists those departures on Publish, and a leg's own on its screen, unless there are none. The preview of a disruption, a special departure or a schedule lists what saving it would add, on any leg. Each due date has a list of its own, which names it, with the published one first. An empty list isn't shown. A leg's departures that are held for the same lines share a row, and rows go by their first departure.
- A published line stands for the destination that has its name now. If none has, it follows its own destination through a renaming. It then stands for its own class there, and no other. Warnings, moved dates and marks all go by that.
- A renaming means the same place, and gets no warning. It counts as one unpublished change, however many classes it touches, and so does each line that's added or removed.
- The staff's screens name a line's class unless its destination has only Standard. A removed line also has its class named if the published poster has another for that destination. The history keeps the names that a change's lines had once it was made.
- If a class or a destination is dropped and added again with another date, the correction has that as a move.
- A moved date's causes are these changes since the last edition, oldest first, each once, with its maker:
  - each that moved it
  - each that added that line, or changed its name, its route, a leg now on that route, the counter's usual week or the due date. A leg's disruptions and special departures count. Adding the leg doesn't, and nor does ticking the same weekdays again.
  - each that closed or reopened a day from one of its two dates through the other, or any day if it lacks a date.
- A disruption or special departure that was both recorded and taken away since the last edition is no cause. Removing its leg takes it away. One that was there at that edition, and has been taken away and recorded again, is listed for both.
- A change from before the history said what each one touched is a cause if it moved that date or added that class. If that leaves a date with none, it gets those older changes that name its destination, or failing that, all of them.
- Under each date, names go alphabetically, ignoring case, accents, spacing and invisible characters, with runs of digits in order of their value. Names that then tie go by their characters' codes, still ignoring case. A destination's classes stay together, cheapest first. The staff's lists of destinations and legs go the same way.
- An edition keeps the order that it was published in. If only that differs from the proposal, it doesn't count as an unpublished change, but the postmaster can publish.
- Each line of the poster names its class, unless the whole edition is Standard.
- A line is usable if it has a date, has no warning, and that date hasn't passed on the reader's device. Today hasn't passed. Any other line points to the cheapest usable line of its destination in that edition, if there is one. A pointer goes beside a warning or a mark, stays during a search, and is printed. Only the visitors' poster has them.
- Publish says that a destination is out of order if a class has an earlier date than a cheaper one, or has none when a cheaper one has. It gives just those classes, dearest first. That changes no date or count, and doesn't stop publishing.
- A published date also gets a warning if its destination has been removed or no longer has its class, or if it's still in time but the counter is now closed that day. That one says "Closed that day" if a later day would do, and otherwise "Now too late". A line with no date never gets a warning.
- A warning gives visitors no new date, since that would let a clerk publish one. A pointer only repeats a date that's already published.
- Warnings go by the due date on the published poster, even if the holiday has since been changed.
- A "Changed from" mark lasts through later editions, until that date moves again. Marks start afresh when both the holiday's name and its due date differ from the last edition's, or when the due date moves by more than 60 days. Holidays' names are compared as destinations' are.
- Marks compare editions, so a date that moves and moves back between two of them gets no new mark. A line that had no date is marked "New date". A warning is shown in place of a mark.
- A holiday can't be set or published once its due date has passed in every time zone. A deadline that has passed can be published, and the postmaster is told of it. Countdowns go by the date on the reader's device.
- A date is shown with no year only if it's in the due date's year, which for a hold is its own list's. The history always gives the year.
- On paper, a date whose names run on to another sheet is repeated at the top of it. Each sheet has its own border, which crosses no text, and a name stays with its warning, mark and pointer.
- A search finds the names that have each of its words. The poster says when one has left any out, on paper too. Where the poster names classes, a search matches those as well, and what's shown is counted in lines.
- An edition needs a destination, and has to differ from the last, if only in its notice. Spaces and line breaks at a notice's ends don't count as a difference, though it's saved as it was typed.
- No leg or destination is given a name that reads like another's. Case, invisible characters and the kind or number of spaces don't count. If saved rows already have such names, editing either means renaming it.
- A route has 1 to 20 legs, each used once.
- The journey chart shows a departure that the mail doesn't take as on time, delayed or canceled. It draws a special departure like any other, and only calls the days beyond its own a delay. The mail takes whichever departure arrives soonest, even if it passes up one that isn't held back.
- The postmaster can load the sample only while there are no legs.
