# Notes

## Open questions about the spec
The brief leaves these open. Each says what the app does until the owner decides otherwise.

- **Who sets the feed weightings?** The cattle owner does, from 0.1 to 3, starting from 0.5 for a calf, 1 for a cow and 1.5 for a bull. The landholder sees them before agreeing.
- **How is a paddock priced?** The landholder chooses between a price per head per week and a price per grazing day, in Australian dollars. The app takes no payments.
- **May one owner's two herds share a paddock?** Yes, since the brief only keeps two owners apart. Both herds' feed is counted.
- **Does a smaller herd need agreement too?** Yes. It changes what the landholder is paid, so every change to an agreed herd goes to them.
- **When does a day begin?** At midnight in central Australia (UTC+9:30, all year), for everyone.

## Rules that must always hold

### Who may see and do what
Anyone can join, and the same person can be both a landholder and a cattle owner.

- **A visitor** sees nothing but the welcome page.
- **Every member** sees the paddocks on the board, who offers them, how much feed is left and which days are taken. They don't see who took those days.
- **A landholder** offers paddocks, and only they can change their own. They accept a request, decline it or offer a shorter stay. They see a herd only as it was put to them in a request.
- **A cattle owner** enters herds and trucking quotes, which nobody else can see or change. They request dates, answer a shorter offer, ask to change a stay, and can leave early.
- **A stay** and its messages are seen only by its landholder and its cattle owner.
- **Staff and admins** manage accounts. They see no more of herds, quotes or stays than any other member does.

### Feed and days
- A herd's stay is rounded down to whole days.
- Accepted stays never use more feed than was offered, even if the landholder later lowers the estimate.
- Two owners' herds never share a paddock on the same day. A stay includes both its first and its last day.
- A herd is never booked into two places on the same day.

### Agreement
- Nothing is booked until one side has proposed it and the other has accepted exactly that.
- Enlarging a herd needs the landholder's fresh agreement. Until they give it, the stay covers only the herd that they agreed to.
- A stay keeps the price at which it was requested.
- Days that have passed can't be booked, changed or given back.
- Nobody books their own paddock.
