# Reviews

## 9 January 2027, at 8763187
Two bugs, and neither loses saved data or breaks a rule that must always hold. "Feed standing now" did what its ticket says, apart from the first question below.

Each case starts on 1 March 2027. Bore has 18,000 grazing days at $7 per head per week, and is open from March to August. The herd is 100 cows at a weighting of 1.

### Bugs, worst first
**1. A plan counts on both an agreed stay and a waiting change that would replace it.**
- **Input.** The herd has Bore agreed for 20 March to 30 April. Its season is 10 March to 30 April, with Bore ticked. On that stay, the owner asks for a change from 10 March with a last day of 19 March, and then opens the plan.
- **Right answer.** The plan shouldn't show 10 to 19 March as requested beside the agreed days with no warning. A change replaces the stay from its first day on (NOTES.md), so no answer to it gives the herd both.
- **What it did.** It says "Grass is planned for every day", with 10 to 19 March "Requested", 20 March to 30 April "Agreed", $5,200.00 and "There's nothing to request." The landholder accepts. The herd now has only 10 to 19 March, and its 42 agreed days are back on the board.
- **It also happens with no slip by the owner.** They ask to bring the whole stay forward, as 10 March to 30 April. Another owner then gets 18 to 19 March, and the landholder sends the shorter offer that the app suggests, 10 to 17 March. The plan shows those 8 days as requested and the 42 as agreed, with "2 days without grass". Accepting leaves 8 agreed days. The stay's own screen does show the right outcome.

**2. A trucking quote with a misplaced comma is saved as another amount.** This one is small, since the field then shows what was saved.
- **Input.** On the board, type `4200,50` as Bore's quote. Or type `4,20` or `4,2000`.
- **Right answer.** "Enter an amount such as 4,200.", as for `4 200`. Those aren't amounts as the app writes them, and "Feed standing now" refuses `5,00` and `12,5`.
- **What it did.** It saved $420,050.00, $420.00 and $42,000.00 with no message, and worked out the cost a day from them. `4.200` is saved as $4.20.

### For the owner to decide
Each of these was seen, and may be what's wanted.
- **After a dry spell, the board can offer feed that isn't there.** This follows from the open question in NOTES.md. Bore is agreed for 1 March to 9 April, and on 21 March only 500 is standing. That figure is refused, so the landholder saves 2,000 and asks the owner to leave, as NOTES.md advises. The owner leaves on 25 March, having eaten all 500. The board then shows 1,500 left, and another owner can request and be given it, unless the landholder remembers to save a new figure.
- **A shorter offer on a change doesn't say which agreed days it drops.** In the second case under bug 1, the landholder's dialog is filled in with 10 to 17 March, and says only "8 days, using 800 grazing days, for $800.00". It doesn't say that this replaces 42 days and $4,200.00. They see that once the offer has been sent and mailed.
- **The dates in a request form can move just before the press.** The owner opens Bore for 1 April to 30 May. Another owner is given 1 April to 20 May, and the form changes itself to 21 to 30 May. A press 15 seconds later requests those. A plan's button stops once and says what has changed, and this one doesn't. A new figure moves the last day in the same way.
- **A plan that begins today can't be requested again the next day.** Take the season ticket's first case, request it, and leave it unanswered overnight. Both stays move a day and show as "Not yet requested", and the button is refused until the old requests are answered or withdrawn. River's could still be accepted as it is.
- **A landholder's offer can be accepted after the last day to cancel that they were shown.** An offer made on 1 March for 20 March was accepted on 19 March, and the landholder could no longer cancel.
- **One paddock under two names takes two owners' herds,** as README.md warns. One landholder's "Bore" and "Bore Paddock", at the same location, were both booked for 10 to 19 March.
- **Setting the server's clock back reopens days that have passed,** as README.md warns for figures. A stay began on 21 March, a figure of 5,000 was saved on the 22nd, and the clock was set back to the 20th. The owner could cancel, which left 5,100 of 5,000.

### What else was tried, with nothing found
- **Reading:** share/, the server but for most of its lemmas, and the page but for its welcome, sign-in and reset screens, against SPEC.md and the last three tickets that changed the program.
- **In scenes:** figures that were mistyped, saved over midnight with a lost reply, or overtaken by a later one. A quote typed offline or just before leaving the screen. Ticking a season's paddocks across searches of 60. Dates from year 1 to 9999 on the board, a stay, a herd's card and a plan. Control characters and emoji in a name that's mailed. Inviting someone who has joined. A stay's screen left open over midnight. The paddock's screen on a phone.
- **On the built server:** 500 paddocks with the longest descriptions, 490 stays in one paddock, and a plan for the largest herd over six paddocks and 366 days. No query or figure that was timed took over 30 ms. A figure still saved once the day's 500 were used up. Two acceptances raced a low figure 200 times, and never overbooked. A stranger was refused a figure, a stay, its history and a plan. After a kill and a restart, the landholder's paddocks and stays were the same.
- **Not tried:** a real mail relay, or data saved by an older release.
