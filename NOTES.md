# Notes

## Rules that must always hold
Who may see and do what:

| Person | May see | May do |
|-|-|-|
| A visitor, who has no account | The latest published poster, with its warnings and pointers | Nothing else |
| A trainee | Also the schedules, the mail to hold back, the proposed correction, the history and earlier posters | Change their own password |
| A clerk | Also the list of people | Change closed days, legs, disruptions, special departures, destinations and their classes. Invite, disable and enable trainees |
| The postmaster | The same | Also set the holiday, publish the poster and give out roles |

The dates, where a *line* is one class of mail to one destination:
1. Each line's deadline is the latest open day from which mail arrives in time under the recorded schedules, by that line's own route. Changing one class's route never moves another's date.
2. Mail posted by its deadline arrives in time if, on each leg, it takes the first departure that isn't held back for it. No departure that would get it there in time is held back. Likewise, mail posted by a published date that has no warning arrives by that poster's due date, if on each leg it takes the first departure that isn't held back for that due date.
3. Every line is on the poster once, beside the others that share its date.
4. Every destination has at least one class, and no route has a leg that doesn't exist.

The poster:

5. Only the postmaster publishes, and only what they were shown.
6. A poster's dates are right for the schedules at the moment that it's published.
7. A published poster is never rewritten or removed, by a clerk or by anyone. A correction is a new edition.
8. Visitors see a warning beside every published date that has become too late, and no date is called too late that isn't.
9. Whenever a change moves a date, the postmaster sees it in the proposed correction. Every moved date there has at least one cause beside it.
10. Every change to the schedules goes in the history under its maker's name, and stays there.
11. A pointer gives only a published date for the same place, which hasn't passed and from which that class still arrives in time. A line that isn't usable has one whenever its destination has a usable line.

The staff:

12. Nobody joins by an invitation whose sender has since been disabled or demoted.

Special departures:

13. A leg has one departure a day at most. A special departure runs on its own date alone, in place of any usual one, and takes its own days plus any delay.
14. Adding one and then removing it leaves every deadline as it was.

## Other rules
These are the ones that neither SPEC.md nor README.md gives.

Staff:
- When a staff session ends, a sign-in form covers the screen, even the poster, until someone signs in or continues as a visitor.
- A clerk may enable any trainee, even one whom the postmaster disabled, since a clerk could invite them anyway.
- An invitation belongs to whoever last sent it or changed its role, or to nobody if that was before senders were recorded. When it ends with its owner's disabling or demotion, the link stops working, the invitee leaves People, and the address can be invited again. Enabling or promoting its owner doesn't bring it back.

Schedules:
- A leg's days are calendar days. Mail can leave on the day that it's posted, can connect on the day that it arrives, and is in time on the due date. Time for a handover belongs in a leg's days, or in a sorting leg.
- A closed day only shuts the counter. If the van doesn't call either, a clerk cancels that departure.
- A disruption cancels or delays the departures from its first day through its last, and delays that overlap add up. The same effect on the same dates can't be recorded twice, so a repeat's preview shows no change. A leg's screen lists them by their first days, and then in the order that they were recorded.
- A special departure takes 0 to 365 days, starting as the leg's usual number, and has a reason that only staff see. It doesn't open the counter, and disruptions apply to it whichever was recorded first. It can't be edited, and goes when its leg is removed. A second for the same date shows no change in its preview. The leg's screen lists them earliest first, and says which are canceled or else delayed.
- A route has 1 to 20 legs, each used once. It can start as a copy of any saved one, and doesn't follow later changes to that.
- Enter in "Add a leg…" or the copy box only picks, and never saves. While either has text for a ticked class, saving is refused, with a message beside that box. Spaces alone don't count, and unticking a class clears its boxes.
- If saved legs or destinations already have names that read alike, editing either means renaming it.
- A holiday can't be set once its due date has passed in every time zone.
- The postmaster can load the sample only while there are no legs, and it keeps a holiday that's already set. Its mail is all Standard, as is whatever was saved before there were classes.

The staff's screens:
- They name a line's class unless its destination has only Standard. A removed line also has its class named if the published poster has another for that destination. The history keeps the names that a change's lines had once it was made.
- "Hold mail back" has a list for each due date, which names it, with the published one first. Each goes back 365 days from its due date, and an empty list isn't shown. Publish has every leg's holds, a leg's screen has its own, and a preview has those that saving would add on any leg. A leg's departures that are held for the same lines share a row, and rows go by their first departure.
- The journey chart shows a departure that the mail doesn't take as on time, delayed or canceled. Only the days beyond a departure's own are a delay. The mail takes whichever departure arrives soonest, even if it passes up one that isn't held back.
- Publish tells of a deadline that has passed, a line that has no date, and classes that are out of order, which it gives dearest first. None of those stops publishing.

Corrections:
- Moved dates and marks pair lines as warnings do: by the destination's name, or else through a renaming, and then by the same class.
- Each row of the correction is one unpublished change. A class that's dropped and added again with another date has moved.
- A moved date's causes are changes since the last edition, oldest first, each once, with its maker. A change is a cause if it:
  - moved that date.
  - added that line, or changed its name, its route, a leg now on that route, the counter's usual week or the due date. A leg's name, disruptions and special departures count. Adding the leg doesn't, and nor does ticking the same weekdays again.
  - closed or reopened a day from one of the line's two dates through the other, or any day if it lacks a date.

  A disruption or special departure that was both recorded and taken away since the last edition is no cause, and removing its leg takes it away. One that was there at that edition, and was taken away and recorded again, is listed for both. A change from before the history said what each one touched is a cause if it moved that date or added that class. If that leaves a date with none, it gets those older changes that name its destination, or failing that, all of them.
- A "Changed from" mark compares editions, so a date that moves and moves back between two of them gets no new one. A line that had no date is marked "New date", and a warning is shown in place of a mark. In deciding whether marks start afresh, holidays' names are compared as destinations' are.
- A new notice alone is enough for a new edition, and it's saved as it was typed. So is a new order of names, though neither counts as an unpublished change.

The poster:
- Under each date, names go alphabetically, ignoring case, accents, spacing and invisible characters, with runs of digits in order of their value. Names that then tie go by their characters' codes, still ignoring case. A destination's classes stay together, cheapest first. The staff's lists of destinations and legs go the same way, and an edition keeps the order that it was published in.
- Each line names its class, unless the whole edition is Standard. Lines with no date go under "Ask at the counter".
- A warning gives visitors no new date, since that would let a clerk publish one.
- Countdowns and pointers go by the date on the reader's device, and today hasn't passed. A pointer goes beside a warning or a mark, stays during a search, and is printed. Only the visitors' poster has them.
- On every screen, a date is shown with no year only if it's in the due date's year, which for a hold is its own list's. The history always gives the year.
- A search finds the names that have each of its words. The poster says when one has left any out, on paper too. Where the poster names classes, a search matches those as well, and what's shown is counted in lines.
- On paper, each sheet has its own border, which crosses no text, and a name stays with its warning, mark and pointer.
