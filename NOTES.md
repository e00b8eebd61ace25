# Notes

## Open questions about the spec
None.

## Rules that must always hold

### Who may see and do what
Anyone can join, and the same person can be both a landholder and a cattle owner.

- **A visitor** sees nothing but the welcome page.
- **Every member** sees the paddocks on the board, who offers them, how much feed is left and which days are taken. They don't see who took those days.
- **A landholder** offers paddocks, and only they can change their own or give its figure. They accept a request, decline it or offer a shorter stay. They see a herd only as it was put to them in a request, and whether it's booked on the days that were asked for.
- **A cattle owner** enters herds, seasons and trucking quotes. Nobody else can see or change those, or a season's plan. They request dates, answer a shorter offer, ask to change a stay, and can leave early. They can't request their own paddock, or request one for someone else's herd.
- **A stay** and its messages are seen only by its landholder and its cattle owner. Every change to it is in its history, where nobody writes in the other side's name or edits what's there.
- **Staff and admins** manage accounts, even that of an owner who has a stay on their own land. They see no more of herds, seasons, quotes or stays than any other member does.
- **One account adds at most 500** paddocks, herds, proposals, messages and early ends in a day, all told. Each of a plan's requests counts. Accepting, declining, withdrawing, cancelling, editing and saving a figure or a season don't.

### Feed and days
- A day begins at midnight in central Australia (UTC+9:30, all year), for everyone. Days that have passed can't be booked, changed or given back.
- A stay is one unbroken run of whole days, rounded down, with no day counted twice. It includes both its first day and its last.
- Accepted stays never use more feed than was offered. The feed left is exactly the paddock's latest figure, less what's agreed from that figure's day on, so a figure is never less than that. Saving one changes no stay or request.
- Two owners' herds never share a paddock on the same day. One owner's two herds may, and both herds' feed is counted.
- A herd is never booked into two places on the same day.
- A day is only booked while the paddock is open on it. A stay keeps its days if the open dates change later.

### Agreement
- Nothing is booked until one side has proposed it and the other has accepted exactly that, and nothing is booked with someone whose account is disabled.
- A larger or a smaller herd needs the landholder's fresh agreement. Until they give it, the stay covers only the herd that they agreed to, and its owner is warned for as long as any day to come is agreed for a smaller herd than they have.
- A stay keeps the price at which it was requested.
- A paddock's name and location can't be changed, even to correct them, while it has a waiting request or a stay that isn't over.
- An owner can cancel until the day before a stay begins, or end it early, with today as the earliest last day. A landholder can cancel while its first day is at least 7 days away, and has both of the owner's rights while that owner is disabled. Any other change needs both sides. So once a stay's first day is less than 7 days away, it loses no day without its owner's say, unless that owner is disabled.
- Nobody is mailed about a move after being mailed about a later one in that stay.

### A season's plan
- Each day of a plan is in exactly one stay, or is named as without grass.
- A plan's requests each pass the check on a request's days and feed. They're all sent, exactly as they were shown when the press began, or none is. Accepting the stays that it shows as requested takes away no day that it shows as agreed.
- Changing or clearing a season changes no stay or request.

## Other rules that a user would notice

### Paddocks
- The price is per head per week or per grazing day, as the landholder chooses.
- A paddock's first figure is the feed that it's offered with, and all of its stays count against that. For one from before there were figures, it's the total that its landholder last entered. Only "Feed standing now" gives a later figure, on or off the board: a whole number of grazing days from 0 to 100,000,000, for the start of the day on which it's saved. It replaces the one before, even on the same day, and mails nobody. If it's less than what's agreed from today on, the refusal says how much that is. The latest figure is the second number in "14,000 of 18,000 grazing days left".
- A paddock is never deleted. Off the board it gets no new requests, and its stays and waiting requests go on.
- A landholder can't list two paddocks with the same name and location, by an offer or an edit. Names, and locations, are the same if they differ only in capitals or in spaces, whether added or left out. A pair that was saved before spaces were ignored stays, and either can be edited, even respelled, unless the two would then read alike.

### Herds and the board
- The cattle owner sets the feed weightings, from 0.1 to 3, starting from 0.5 for a calf, 1 for a cow and 1.5 for a bull. The landholder sees them before agreeing, and nothing else stops an owner from understating them.
- Editing a herd changes none of its stays or requests. A smaller herd is one that has fewer of any kind of animal, or eats less. The stay's screen names the days from today on that are agreed for one, whatever change has been asked for, and a waiting proposal for one warns too. The landholder sees no warning.
- A herd can't be removed while it has a waiting request or a stay that isn't over.
- The board shows the first free run of days from the chosen date, even if a later one is longer. It leaves out the days on which the herd is already booked.
- A trucking quote is for one herd. It's the total there and back for one paddock, or, in a plan, one way between two paddocks in either direction. A stay's screen goes by the latest quote.
- "Cheapest" compares only the paddocks that have a quote, once there are two.

### Requests and stays
- A request holds no days and no feed. An owner can ask several landholders for the same days, and the first to accept gets the herd, but a herd can't have two waiting requests for the same days in one paddock.
- A request whose first day has passed, or that a new figure can't feed, goes on waiting. It can't be accepted, but a shorter stay can be offered. It lapses after its last day. So does a change, which also lapses if it isn't accepted by the day after the stay ends.
- A shorter stay is any part of the days that were proposed, so it may start later as well as end sooner.
- A change replaces the stay from its first day on, and can't leave a gap. Each of its days has to be open, or in the stay already.
- Declining or withdrawing ends a request. For a change, it leaves the agreement as it was.
- Cancelling a stay or ending it early drops any change that's waiting. Until a stay begins, its screen tells both sides the landholder's last day to cancel, or that it has gone. A proposal that could be accepted says what that day would be, by the first day of the whole stay, and a landholder who is about to accept or offer a stay that's too soon to cancel is told so first.
- A stay that has been changed is billed in parts, each rounded to the cent. If its agreed days aren't all for the same number, the lists give the smallest and the largest, and today's while it's grazing, as in "10 to 100 head, 100 now". Days that have passed count, and a waiting change doesn't.

### Disabled accounts
- Disabling someone takes their paddocks off the board, changes no stay and mails nobody. On each of their stays that's waiting or isn't over, the other side is told so, and nothing can be accepted or newly proposed, though every other move and messages work. No other member learns of it. Enabling the account lifts all of that, but doesn't bring back days that were given up, or put paddocks back on the board.
- Members can't block each other. A landholder whose herd never arrives, and whose owner doesn't answer, asks staff to disable that owner, and can then end the stay. The history shows that the landholder did it.

### Mail
- Each move is mailed to the other side, unless they're disabled. So is a message, without its text, unless its writer was the last to act in that stay, within the hour.
- A mail that the relay puts off holds up that person's later ones about that stay, and no others. It's given up on if the relay refuses it for good, or after three days of tries, and the next then goes.

### Seasons and plans
- A herd has at most one season: up to 366 days, up to six paddocks from the board, and a shortest stay of at least 1 day, which starts at 7. The herd's card names the season's days, from today on, that have no agreed stay. A waiting request isn't grass.
- A plan is for the season's days from today on, and the herd as it's saved. It keeps the agreed stays, with any warning that they're outgrown, and gives each ticked paddock at most one new stay, never under the shortest.
- The plan that's chosen has the fewest days without grass, then the fewest truck moves, the fewest moves without a quote and the lowest total, and then grass on the first day that only one of two plans feeds. After that, at the first place where they differ, the paddock that was listed earlier wins, and then the longer stay.
- On a day with no stay the herd is at home. A truck move is any change of place, from the plan's first day to the day after its last, so an agreed stay on the day before or after the plan counts as where the herd is. A move to or from home costs half of the there-and-back quote, with any odd cent on the way out.
- A plan's total is its moves and the agistment for its own days. Agreed days go by their agreed price and herd, and a stay that's already requested by the price at which it was. A move with no quote isn't counted, and the plan says how many there are.
- A ticked paddock that has left the board, or whose open dates have passed, gets no new stay. The owner is told, by the name that it had when they last saved the season. It stays ticked, and is used again if it comes back.
- A new stay is marked as requested, and isn't sent again, while either side's proposal is waiting in that paddock for the same days and herd. One for only some of those days doesn't change the plan, but the plan can't be requested until it's answered or withdrawn. The same goes for a waiting change that would give up any agreed day, even one outside the season, and the plan names all of those days beside the agreed stay.
- Before requesting a plan, the owner is told that landholders answer separately. The plan holds still while its button is held down. If nothing is sent, they're told why: each paddock whose request would be refused, or what has changed in the herd or the stays to request. A quote that the press itself saves can be such a change, and is saved either way.
