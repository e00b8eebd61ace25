# Reviews

## 9 January 2027, at 8763187
Two bugs, and neither loses saved data or breaks a rule that must always hold. "Feed standing now" did what its ticket says, apart from the first question below.

Each case starts on 1 March 2027. Bore has 18,000 grazing days at $7 per head per week, and is open from March to August. The herd is 100 cows at a weighting of 1.

### Bugs, worst first
**1. A plan counts on both an agreed stay and a waiting change that would replace it.**
- **Input.** The herd has Bore agreed for 20 March to 30 April. Its season is 10 March to 30 April, with Bore ticked. On that stay, the owner asks for a change from 10 March with a last day of 19 March, and then opens the plan.
- **Right answer.** The plan shouldn't show 10 to 19 March as requested beside the agreed days with no warning. A change replaces the stay from its first day on (NOTES.md), so no answer to it gives the herd both.
- **What it did.** It says "Grass is planned for every day", with 10 to 19 March "Requested", 20 March to 30 April "Agreed", $5,200.00 and "There's nothing to request." The landholder accepts. The herd now has only 10 to 19 March, and its 42 agreed days are back on the board.
- **It also happens with no slip by the owner.** They ask to bring the whole stay forward, as 10 March to 30 April. Another owner then gets 18 to 19 March, and the landholder sends the shorter offer that the app suggests, 10 to 17 March. The plan shows those 8 days as requested and the 42 as agreed, with "2 days without grass". Accepting leaves 8 agreed days. The stay's own screen does show the right outcome.

**2. A trucking quote with a misplaced comma is saved as another amount.** This one is small, since the field then shows what was saved.
- **Input.** On the board, type `4200,50` as Bore's quote. Or type `4,20` or `4,2000`.
- **Right answer.** "Enter an amount such as 4,200.", as for `4 200`. Those aren't amounts as the app writes them, and "Feed standing now" refuses `5,00` and `12,5`.
- **What it did.** It saved $420,050.00, $420.00 and $42,000.00 with no message, and worked out the cost a day from them. `4.200` is saved as $4.20.

### For the owner to decide
Each of these was seen, and may be what's wanted.
- **After a dry spell, the board can offer feed that isn't there.** This follows from the open question in NOTES.md. Bore is agreed for 1 March to 9 April, and on 21 March only 500 is standing. That figure is refused, so the landholder saves 2,000 and asks the owner to leave, as NOTES.md advises. The owner leaves on 25 March, having eaten all 500. The board then shows 1,500 left, and another owner can request and be given it, unless the landholder remembers to save a new figure.
- **A shorter offer on a change doesn't say which agreed days it drops.** In the second case under bug 1, the landholder's dialog is filled in with 10 to 17 March, and says only "8 days, using 800 grazing days, for $800.00". It doesn't say that this replaces 42 days and $4,200.00. They see that once the offer has been sent and mailed.
- **The dates in a request form can move just before the press.** The owner opens Bore for 1 April to 30 May. Another owner is given 1 April to 20 May, and the form changes itself to 21 to 30 May. A press 15 seconds later requests those. A plan's button stops once and says what has changed, and this one doesn't. A new figure moves the last day in the same way.
- **A plan that begins today can't be requested again the next day.** Take the season ticket's first case, request it, and leave it unanswered overnight. Both stays move a day and show as "Not yet requested", and the button is refused until the old requests are answered or withdrawn. River's could still be accepted as it is.
- **A landholder's offer can be accepted after the last day to cancel that they were shown.** An offer made on 1 March for 20 March was accepted on 19 March, and the landholder could no longer cancel.
- **One paddock under two names takes two owners' herds,** as README.md warns. One landholder's "Bore" and "Bore Paddock", at the same location, were both booked for 10 to 19 March.
- **Setting the server's clock back reopens days that have passed,** as README.md warns for figures. A stay began on 21 March, a figure of 5,000 was saved on the 22nd, and the clock was set back to the 20th. The owner could cancel, which left 5,100 of 5,000.

### What else was tried, with nothing found
- **Reading:** share/, the server but for most of its lemmas, and the page but for its welcome, sign-in and reset screens, against SPEC.md and the last three tickets that changed the program.
- **In scenes:** figures that were mistyped, saved over midnight with a lost reply, or overtaken by a later one. A quote typed offline or just before leaving the screen. Ticking a season's paddocks across searches of 60. Dates from year 1 to 9999 on the board, a stay, a herd's card and a plan. Control characters and emoji in a name that's mailed. Inviting someone who has joined. A stay's screen left open over midnight. The paddock's screen on a phone.
- **On the built server:** 500 paddocks with the longest descriptions, 490 stays in one paddock, and a plan for the largest herd over six paddocks and 366 days. No query or figure that was timed took over 30 ms. A figure still saved once the day's 500 were used up. Two acceptances raced a low figure 200 times, and never overbooked. A stranger was refused a figure, a stay, its history and a plan. After a kill and a restart, the landholder's paddocks and stays were the same.
- **Not tried:** a real mail relay, or data saved by an older release.

## 9 January 2027, second review, at 7f193e3
This looked where the review above didn't, and found five more bugs. None loses saved data. The first goes against "A plan's requests are all sent, exactly as they were shown". The code hasn't changed since that review, so its two bugs are still open.

The cases start as above, unless they say otherwise. River and Ridge are as in the season ticket (`git show 559cf9d:TICKET.md`).

### Bugs, worst first
**1. A plan's button can request a different plan from the one on which it was pressed.**
- **Input.** Take the season ticket's case 4, with Bore, River and Ridge ticked and the season ending on 30 May. The plan shows Bore for 1 March to 29 April, and River for 30 April to 30 May. Type `2,000.01` as Ridge's quote. Without leaving that field, click "Request 2 stays", holding the mouse button for a tenth of a second as a person does. In a scene that's `hover`, `pointer_down`, `wait(100ms)` and `pointer_up`.
- **Right answer.** Either Bore and River are requested as shown, or nothing is sent and the owner is told that the plan has changed.
- **What it did.** It requested Ridge for 1 to 31 March and Bore for 1 April to 30 May, with no message. Neither stay was on the screen when the button went down. This was seen with presses of 60, 100 and 150 ms, and in Chromium. If the click ends before the quote's reply comes, it requests Bore and River.

**2. After the mail relay has been down, the last mail about a cancelled stay can say that it's accepted.**
- **Input.** The owner requests 20 March to 10 April, and the relay goes down. The landholder accepts, and cancels 30 minutes later. The relay is back 3 hours after that.
- **Right answer.** The owner's newest mail shouldn't tell them that they have grass. They go by the mail to book trucks.
- **What it did.** It sent "Bore: ann cancelled the stay.", and 5 minutes later "Bore: ann accepted 20 Mar to 10 Apr 2027 for 100 head." The built server did the same after an outage of 70 seconds. Each mail is dated when it's sent, and doesn't say when the move was made. The stay's own screen is right.

**3. The lists of stays give the wrong number of cattle for a stay that has been changed.**
- **Input.** The herd has Bore agreed for 1 March to 30 April. The owner edits it to 10 cows, and a change for 1 to 10 May is accepted. On 1 March, open "Stays" or the landholder's screen for Bore.
- **Right answer.** 100 head are there now, and for 61 of the 71 days. The row should say so, or say that the number changes.
- **What it did.** "1 Mar to 10 May 2027 · 10 head", with "Grazing now". With 150 cows and a change for 1 May alone, both sides see "1 Mar to 1 May 2027 · 150 head", though 61 of those days are agreed for only 100. The stay's own screen lists each part.

**4. A landholder can list one paddock twice by changing only its spacing.**
- **Input.** Offer "No. 1 Bore" at "Boulia, Qld". Then offer "No. 1 Bore" at "Boulia,Qld", or "No.1 Bore" at "Boulia, Qld".
- **Right answer.** "You already have this paddock." NOTES.md rules out the same name and location, "whatever their capitals and spacing".
- **What it did.** It listed all three, and two owners' herds were then both booked into "No. 1 Bore" for 10 to 19 March. A doubled space is refused, but a missing one isn't.

**5. A herd can have two proposals waiting for the same days in one paddock.** This one is small, since only one of them can be accepted.
- **Input.** The herd has Bore agreed for 10 to 20 March. The owner requests Bore for 21 to 31 March, and then asks for a change to the first stay for those same days.
- **Right answer.** "You've already asked for some of those days.", which is what they get if they do the two in the other order. NOTES.md says that a herd can't have two waiting requests for the same days in one paddock.
- **What it did.** Both waited for the landholder's answer.

### For the owner to decide
Each of these was seen, and may be what's wanted.
- **A plan names a paddock with no location, landholder or link.** With two landholders' "Bore" ticked, one at Boulia and one at Katherine, it says "Truck from Bore to Bore", and has two quote fields that are both called "Bore". Nothing says which is which.
- **A listing that moves keeps its ticks and quotes.** With no request waiting, Bore's landholder changed its location from Boulia to Katherine. The owner's plan still went by the $4,000 quote for Boulia, said nothing of the change, and requested the paddock at Katherine.
- **Anyone who once asked for a paddock can still watch it when it's off the board.** An owner whose request was declined saw a later price, a later description with a gate code, and the feed that a later booking left. A test shows that this is meant, but NOTES.md doesn't tell a landholder.
- **One of a plan's one-way quotes can have no field.** Ridge is agreed for March and isn't ticked, and Bore and River are ticked for April. The plan picks Bore, and has no field for Ridge to River, though that quote would change the plan.
- **A paddock's calendar leaves out agreed days that are outside its open dates.** With 10 March to 30 April agreed and the opening put off to 1 May, the landholder's calendar is empty. The stay is still in the list below it.

### What else was tried, with nothing found
- **Older data:** stays, offers, quotes, a season and unsent mail, saved by the builds at 99d19b8, 9c14696, 559cf9d and e15bd64 as far as each had them. This build gave the same answers, kept the sessions, refused a clash, took a figure and sent the mail.
- **Mail, through a small SMTP server on the same machine:** a refused address among good ones, and a long subject with emoji.
- **Accounts:** joining at an invited address, an address in capitals, signing in as the other side over a half-typed message, and ADMIN_EMAIL set to a member's address. A wrong password, a reset and a request to join answer alike for a disabled, an unknown and a working address. Disabling a landholder with 495 paddocks took 4 ms.
- **At the same time:** two landholders accepting one herd while its owner withdraws, 100 times, and one herd edited in two browsers.
- **The page:** the board's sorting, typing a quote as its rows change order, misplaced commas and points in the herd and paddock forms, and a figure left unsaved on another paddock's screen. On a phone, a name of 60 letters with no space makes four screens scroll sideways, which isn't counted as a bug.
- **Not tried:** a relay with TLS or a login, and restoring a backup.
