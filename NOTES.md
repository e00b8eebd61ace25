# Notes

## Open questions about the spec
None.

## Rules that must always hold

### Who may see and do what
Anyone can join, and the same person can be both a landholder and a cattle owner.

- **A visitor** sees nothing but the welcome page.
- **Every member** sees the paddocks on the board, who offers them, how much feed is left and which days are taken. They don't see who took those days.
- **A landholder** offers paddocks, and only they can change their own or give its figure. They accept a request, decline it or offer a shorter stay. They see a herd only as it was put to them in a request, and whether it's booked on the days that were asked for.
- **A cattle owner** enters herds, seasons and trucking quotes. Nobody else can see or change those, or a season's plan. They request dates, answer a shorter offer, ask to change a stay, and can leave early.
- **A stay** and its messages are seen only by its landholder and its cattle owner.
- **Staff and admins** manage accounts, and disabling someone takes their paddocks off the board. They may disable an owner who has a stay on their own land, and then cancel that stay late or end it. They see no more of herds, seasons, quotes or stays than any other member does.
- **One account adds at most 500** paddocks, herds, proposals, messages and early ends in a day, all told. Each of a plan's requests counts. Accepting, declining, withdrawing, cancelling, editing and saving a figure don't count.

### Feed and days
- A day begins at midnight in central Australia (UTC+9:30, all year), for everyone.
- A herd's stay is rounded down to whole days.
- Accepted stays never use more feed than was offered, even if the landholder later lowers the estimate. So a figure is never less than what's agreed from its day on.
- Once a figure is saved, the feed left is exactly that figure, less what's agreed from that day on.
- Saving a figure changes no stay or request.
- Two owners' herds never share a paddock on the same day. A stay includes both its first and its last day. One owner's two herds may share, and both herds' feed is counted.
- A herd is never booked into two places on the same day.
- A stay is one unbroken run of days, with no day counted twice.
- A day is only booked while the paddock is open on it. A stay keeps its days if the open dates change later.

### Agreement
- Nothing is booked until one side has proposed it and the other has accepted exactly that.
- Nothing is booked with someone whose account is disabled.
- Enlarging a herd needs the landholder's fresh agreement. Until they give it, the stay covers only the herd that they agreed to. A smaller herd needs their agreement too.
- An owner is warned for as long as any day to come is agreed for a smaller herd than they have.
- A stay keeps the price at which it was requested.
- A paddock's name and location can't be changed, even to correct them, while it has a waiting request or a stay that isn't over.
- Days that have passed can't be booked, changed or given back.
- Once a stay's first day is less than 7 days away, it loses no day without its owner's say, unless that owner is disabled.
- An owner can cancel until the day before a stay begins. A landholder can while its first day is at least 7 days away, or until the day before if the owner is disabled.
- Only its owner can end a stay early, or its landholder while that owner is disabled. Today is the earliest last day. Any other change needs both sides.
- Nobody books their own paddock, or requests one for someone else's herd.
- Every change to a stay is in its history. Nobody writes there in the other side's name, or edits what's there.

### Mail
- Nobody is mailed about a move after being mailed about a later one in that stay.

### A season's plan
- Each day of a plan is in exactly one stay, or is named as without grass.
- Each of a plan's new stays passes the check on a request's days and feed.
- A plan's requests are all sent, exactly as they were shown when the press began, or none is.
- Accepting the stays that a plan shows as requested takes away no day that it shows as agreed.
- Changing or clearing a season changes no stay or request.

## Other rules that a user would notice
- The cattle owner sets the feed weightings, from 0.1 to 3, starting from 0.5 for a calf, 1 for a cow and 1.5 for a bull. The landholder sees them before agreeing, and nothing else stops an owner from understating them.
- The landholder chooses between a price per head per week and a price per grazing day, in Australian dollars. The app takes no payments.
- Grass doesn't grow back by itself. A paddock's first figure is the feed that it's offered with. Its landholder gives a later one as "Feed standing now", on or off the board: a whole number of grazing days from 0 to 100,000,000, for the start of the day on which it's saved. It replaces the one before, even on the same day, and mails nobody.
- A figure that's less than what's agreed from today on is refused, and the landholder is told how much is agreed. After a dry spell they can save that amount, which stops further bookings, and ask the owner to leave early.
- Editing a paddock leaves its feed as it is.
- In "14,000 of 18,000 grazing days left", the second number is the latest figure. For a paddock from before there were figures, that's the total that its landholder last entered, and all of its stays count against it until they give a new one.
- A waiting request that a new figure can't feed goes on waiting, but can't be accepted.
- The board shows the first free run of days from the chosen date, even if a later one is longer. It leaves out the days on which the herd is already booked.
- A trucking quote is for one herd. It's the total there and back for one paddock, or one way between two paddocks in either direction. The board and a stay's screen use only the first kind, as it is now.
- "Cheapest" compares only the paddocks that have a quote, once there are two.
- A request holds no days and no feed. An owner can ask several landholders for the same days, and the first to accept gets the herd.
- A herd can't have two waiting requests for the same days in one paddock.
- A request whose first day has passed can't be accepted, but a shorter stay can still be offered. It lapses after its last day. So does a change, which also lapses if it isn't accepted by the day after the stay ends.
- A shorter stay is any part of the days that were proposed, so it may start later as well as end sooner.
- Declining or withdrawing ends a request. For a change, it leaves the agreement as it was.
- A change replaces the stay from its first day on, and can't leave a gap. Each of its days has to be open, or in the stay already.
- Until a stay begins, its screen tells both sides the landholder's last day to cancel, or that it has gone. A proposal that could be accepted says what that day would be, and a landholder who is about to accept or offer a stay that's too soon to cancel is told so first. For a change, that goes by the first day of the whole stay.
- Ending a stay early or cancelling it drops any change that's waiting.
- A stay that has been changed is billed in parts, each rounded to the cent.
- Where a stay's agreed days aren't all for the same number, the lists give the smallest and the largest, and today's while it's grazing, as in "10 to 100 head, 100 now". Days that have passed count, and a waiting change doesn't.
- Editing a herd changes none of its stays or requests. A smaller herd is one that has fewer of any kind of animal, or eats less. The stay's screen names the days from today on that are agreed for one, whatever change has been asked for. A waiting proposal for one warns too. The landholder sees no warning.
- A herd can't be removed while it has a waiting request or a stay that isn't over.
- While someone's account is disabled, the other side is told so on each of their stays that's waiting or isn't over, and no other member learns of it. Nothing can be accepted or newly proposed on those stays. Declining, withdrawing, cancelling, leaving early and messages still work.
- A landholder whose herd never arrives, and whose owner doesn't answer, asks staff to disable that owner, and can then end the stay. The history shows that the landholder did it.
- Disabling by itself changes no stay, and mails nobody. Enabling the account lifts the notice, the refusals and the landholder's extra rights, but doesn't bring back days that were given up, or put paddocks back on the board.
- A paddock is never deleted. Off the board it gets no new requests, and its stays and waiting requests go on.
- A landholder can't list two paddocks with the same name and location, by an offer or an edit. Names, and locations, are the same if they differ only in capitals or in spaces, whether added or left out. A pair that was saved before spaces were ignored stays, and either can be edited, even respelled, unless the two would then read alike. Nobody checks that listings from two accounts, or with different names, aren't the same ground.
- A stay that's over shows its paddock's name and location as they are now.
- Nobody can block another member. That's for staff, who disable them.
- Each move is mailed to the other side, unless they're disabled. So is a message, without its text, unless its writer was the last to act in that stay, within the hour.
- A person's mails about one stay go one at a time, in the order of the moves, so one that the relay puts off holds up the later ones about that stay, and no others. It's given up on if the relay refuses it for good, or after three days of tries, and the next then goes.
- A herd has at most one season: up to 366 days, up to six paddocks from the board, and a shortest stay of at least 1 day, which starts at 7. Saving one doesn't count toward the 500 a day.
- A herd's card names its season's days, from today on, that have no agreed stay. A waiting request isn't grass.
- A plan is for the season's days from today on, and the herd as it's saved. It keeps the agreed stays, with any warning that they're outgrown, and gives each ticked paddock at most one new stay, never under the shortest.
- The plan that's chosen has the fewest days without grass, then the fewest moves, the fewest moves without a quote and the lowest total, and then grass on the first day that only one of two plans feeds. After that, at the first place where they differ, the paddock that was listed earlier wins, and then the longer stay.
- On a day with no stay the herd is at home. A move is any change of place, from the plan's first day to the day after its last, so an agreed stay on the day before or after the plan counts as where the herd is.
- A move to or from home costs half of the there-and-back quote, with any odd cent on the way out. A move with no quote isn't counted, and the plan says how many there are.
- A plan's total is its moves and the agistment for its own days. Agreed days go by their agreed price and herd, and a stay that's already requested by the price at which it was.
- A ticked paddock that has left the board, or whose open dates have passed, gets no new stay. The owner is told, by the name that it had when they last saved the season. It stays ticked, and is used again if it comes back.
- A new stay is marked as requested, and isn't sent again, while either side's proposal is waiting in that paddock for the same days and herd. One for only some of those days doesn't change the plan, but the plan can't be requested until it's answered or withdrawn. The same goes for a waiting change that would give up any agreed day, even one outside the season.
- Beside an agreed stay, a plan names all the days that a waiting change would give up.
- If any of a plan's requests would be refused, the owner is told each paddock and why. Landholders answer separately, and the owner is told that beforehand.
- A plan holds still on the screen while its button is held down. If the stays to request or the herd change meanwhile, as they may by a quote that the press itself saves, nothing is sent and the owner is told what has changed. The quote is saved either way.
