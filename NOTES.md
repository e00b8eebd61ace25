# Notes

## Open questions about the spec
- **May staff disable an owner who has a stay on their own land?** They can, as they can any member, and may then cancel that stay late or end it.

## Rules that must always hold

### Who may see and do what
Anyone can join, and the same person can be both a landholder and a cattle owner.

- **A visitor** sees nothing but the welcome page.
- **Every member** sees the paddocks on the board, who offers them, how much feed is left and which days are taken. They don't see who took those days.
- **A landholder** offers paddocks, and only they can change their own. They accept a request, decline it or offer a shorter stay. They see a herd only as it was put to them in a request, and whether it's booked on the days that were asked for.
- **A cattle owner** enters herds and trucking quotes, which nobody else can see or change. They request dates, answer a shorter offer, ask to change a stay, and can leave early.
- **A stay** and its messages are seen only by its landholder and its cattle owner.
- **Staff and admins** manage accounts, and disabling someone takes their paddocks off the board. They see no more of herds, quotes or stays than any other member does.
- **One account adds at most 500** paddocks, herds, proposals, messages and early ends in a day, all told. Accepting, declining, withdrawing, cancelling and editing don't count.

### Feed and days
- A day begins at midnight in central Australia (UTC+9:30, all year), for everyone.
- A herd's stay is rounded down to whole days.
- Accepted stays never use more feed than was offered, even if the landholder later lowers the estimate.
- Two owners' herds never share a paddock on the same day. A stay includes both its first and its last day. One owner's two herds may share, and both herds' feed is counted.
- A herd is never booked into two places on the same day.
- A stay is one unbroken run of days, with no day counted twice.
- A day is only booked while the paddock is open on it. A stay keeps its days if the open dates change later.

### Agreement
- Nothing is booked until one side has proposed it and the other has accepted exactly that.
- Nothing is booked with someone whose account is disabled.
- Enlarging a herd needs the landholder's fresh agreement. Until they give it, the stay covers only the herd that they agreed to. A smaller herd needs their agreement too.
- An owner is warned for as long as any day to come is agreed for a smaller herd than they have.
- A stay keeps the price at which it was requested.
- A paddock's name and location can't be changed, even to correct them, while it has a waiting request or a stay that isn't over.
- Days that have passed can't be booked, changed or given back.
- Once a stay's first day is less than 7 days away, it loses no day without its owner's say, unless that owner is disabled.
- An owner can cancel until the day before a stay begins. A landholder can while its first day is at least 7 days away, or until the day before if the owner is disabled.
- Only its owner can end a stay early, or its landholder while that owner is disabled. Today is the earliest last day. Any other change needs both sides.
- Nobody books their own paddock, or requests one for someone else's herd.
- Every change to a stay is in its history. Nobody writes there in the other side's name, or edits what's there.

## Other rules that a user would notice
- The cattle owner sets the feed weightings, from 0.1 to 3, starting from 0.5 for a calf, 1 for a cow and 1.5 for a bull. The landholder sees them before agreeing, and nothing else stops an owner from understating them.
- The landholder chooses between a price per head per week and a price per grazing day, in Australian dollars. The app takes no payments.
- Grass doesn't grow back by itself. A paddock's feed is one total, which past stays count against, so after rain its landholder raises the figure.
- The board shows the first free run of days from the chosen date, even if a later one is longer. It leaves out the days on which the herd is already booked.
- A trucking quote is the total there and back, for one herd and one paddock. A stay shows the quote as it is now.
- "Cheapest" compares only the paddocks that have a quote, once there are two.
- A request holds no days and no feed. An owner can ask several landholders for the same days, and the first to accept gets the herd.
- A herd can't have two waiting requests for the same days in one paddock.
- A request whose first day has passed can't be accepted, but a shorter stay can still be offered. It lapses after its last day. So does a change, which also lapses if it isn't accepted by the day after the stay ends.
- A shorter stay is any part of the days that were proposed, so it may start later as well as end sooner.
- Declining or withdrawing ends a request. For a change, it leaves the agreement as it was.
- A change replaces the stay from its first day on, and can't leave a gap. Each of its days has to be open, or in the stay already.
- Until a stay begins, its screen tells both sides the landholder's last day to cancel, or that it has gone. A proposal that could be accepted says what that day would be, and a landholder who is about to accept or offer a stay that's too soon to cancel is told so first. For a change, that goes by the first day of the whole stay.
- Ending a stay early or cancelling it drops any change that's waiting.
- A stay that has been changed is billed in parts, each rounded to the cent.
- Editing a herd changes none of its stays or requests. A smaller herd is one that has fewer of any kind of animal, or eats less. The stay's screen names the days from today on that are agreed for one, whatever change has been asked for. A waiting proposal for one warns too. The landholder sees no warning.
- A herd can't be removed while it has a waiting request or a stay that isn't over.
- While someone's account is disabled, the other side is told so on each of their stays that's waiting or isn't over, and no other member learns of it. Nothing can be accepted or newly proposed on those stays. Declining, withdrawing, cancelling, leaving early and messages still work.
- A landholder whose herd never arrives, and whose owner doesn't answer, asks staff to disable that owner, and can then end the stay. The history shows that the landholder did it.
- Disabling by itself changes no stay, and mails nobody. Enabling the account lifts the notice, the refusals and the landholder's extra rights, but doesn't bring back days that were given up, or put paddocks back on the board.
- A paddock is never deleted. Off the board it gets no new requests, and its stays and waiting requests go on.
- A landholder can't list two paddocks with the same name and location, whatever their capitals and spacing. Nobody checks that listings from two accounts, or with different names, aren't the same ground.
- A stay that's over shows its paddock's name and location as they are now.
- Nobody can block another member. That's for staff, who disable them.
- Each move is mailed to the other side, unless they're disabled. So is a message, without its text, unless its writer was the last to act in that stay, within the hour.
