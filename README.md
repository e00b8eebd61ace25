# Grass Until When

This is a web app for outback cattle owners who need grass, and for landholders who have some to spare. It tells an owner how long each paddock on offer would feed their herd, and what a day there would cost with trucking. The owner requests dates, the landholder accepts or offers a shorter stay, and each is mailed when the other answers. An owner can also have a whole season planned across up to six paddocks, and request all of its stays at once.

Feed is counted in *grazing days*, where one is a day's feed for a standard adult animal. Grass doesn't grow back in the app, so a landholder says from time to time how much is standing, which is called the paddock's *figure*. Prices are in Australian dollars, and the app takes no payments. SPEC.md is the owner's brief, and NOTES.md has the rules.

## Trying it
You need Stet, and Node 22.15 or later. Run this, and open http://127.0.0.1:8081.

    stet run --watch

It starts with no settings and no data, and prints each mail in the terminal instead of sending it. The dates below work until 1 March 2030.

1. Press "Create an account", and join as Ann, with ann@example.com and a password of your own. Copy the code from the terminal, and press "Join" again.
2. Under "My paddocks", press "Offer a paddock". Call it Bore, at "Boulia, Qld", with 12,000 grazing days of feed. Open it from 1 March to 31 August 2030, at $7 per head per week, and press "Put it on the board".
3. In a private window, join in the same way as Bo, with bo@example.com.
4. Press "Add a herd". Call it Breeders, with 40 calves, 100 cows and 4 bulls, and press "Save herd". With the weightings left as they are, it eats 126 grazing days each day.
5. The board now says that Bore has grass until **3 Jun 2030**, which is 95 days, for $13,680.00 in agistment. Type 4,200 as its trucking quote and press Enter. The cost a day goes from $144.00 to **$188.21**.
6. Click on Bore, and press "Request these dates".
7. As Ann, go to "Stays", open "Breeders at Bore" and press "Accept". Both windows now say "Booked", and Bore has 30 of its 12,000 grazing days left.

## What's proved and what's tested
`stet prove` proves the claims for every input, and `stet test` runs the tests. In this section a *paddock* is one listing, and a *proposal* is a request, a shorter offer or a change that's waiting for an answer.

### What matters most
These five are proved of every change to the saved data, even one that's programmed later, and are checked again on every save.
- **No feed is promised twice.** Accepted stays never use more feed than the landholder has said is there.
- **Herds don't clash.** Two owners' herds never share a paddock on a day, and a herd is never booked into two places on one.
- **Both sides agree.** A stay gains days, or changes its numbers of cattle, only to what one side proposed and the other accepted. Its price never changes.
- **A herd isn't turned out at short notice.** Once a stay's first day is less than 7 days away, it loses no day unless its owner acts, gets a change that they asked for, or has their account disabled.
- **The past is fixed.** Days that have passed can't be booked or given back, and nobody edits a stay's history.

**The board's sums are proved too.** Every day of the stay that it works out is wanted, open, free and has feed, and the stay couldn't run a day longer. Its cost a day is the agistment plus the quote, spread over those days, to the nearest cent. The server is proved to send the right numbers and the page to do the right sums, but passing one to the other and drawing the answers are only tested.

### What else is proved
- **Who may change what.** Only its landholder edits a paddock, though staff can take it off the board. Only its owner edits a herd, and only its two sides change a stay. Nothing is proposed or accepted while either side is disabled. No account adds things in more than 500 saves a day.
- **Who may see what.** The list of stays, a stay's screen and its messages are only made for its two sides. A saved herd, with its season, quotes and plan, is only opened for its owner. It's only tested that the two queries for stays pass on who is asking, and that no other reply gives any of this away or tells a stranger who is disabled.
- **Stays.** A stay is one unbroken run of days, each of which was open when it was booked. Each change to it is in its history, under the name of whoever made it. Accepting books the very version that the page says it showed. While a stay isn't over, its paddock keeps its name and location, and its herd isn't removed.
- **Cancelling.** The check on a move lets each side cancel exactly when that's in time, and lets a landholder end a disabled owner's stay. What the screens say about that is only tested.
- **Figures.** The feed left is exactly the latest figure, less what's agreed from its day on. A figure is accepted exactly when it's from the landholder and covers what's agreed from today on. It changes no stay, and neither editing a paddock nor upgrading an earlier release's data changes it.
- **Outgrown stays.** An owner is sent a warning exactly while a day to come is agreed for a smaller herd than they have, or a proposal for one is waiting. Which herds count as smaller is only tested.
- **Plans.** Each day of a plan is in exactly one stay or one run without grass, and accepting a stay that's marked as requested takes no agreed day away. If requesting a plan succeeds, each stay that the page sent is then waiting, and nothing else has been requested. The search for a plan isn't proved. Each stay that it picks is checked on every call, and no plan is sent if one doesn't fit.

The proofs take Stet's store, its sign-in and the server's clock on trust. They say nothing of a call that panics, which saves nothing. A new release checks the data that it finds for overbooked feed, clashes and broken stays, and doesn't start if there are any.

### What's only checked on each save
Only staff can set someone else's name. A waiting mail isn't edited, and doesn't leave its line out of turn. Each number is within its limits, and the feed that's saved with a stay is what its days and cattle use.

### What's only tested
- A move that ought to be allowed goes through, and a proposal that can't be met is refused when it's made. Both are compared with a plain day-by-day diary over random seasons.
- A plan is the best one by the order in NOTES.md, and has the right total. That's compared with trying every plan, for 6,000 random seasons of up to 11 days.
- A plan's button requests the stays that were on the screen as the press began, or else sends nothing and says what has changed.
- Each person gets every mail about a stay, in order, through random outages and crashes.
- A landholder can't list the same name and location twice.
- Everything else is only tested too. That includes what the screens show, which day it is in central Australia, accounts, two moves at once, lost replies and crashes.

## Known limits
The first two are bugs that haven't been fixed.
- **A misplaced comma changes a trucking quote.** `4200,50` is saved as $420,050.00, with no warning, though the field then shows that.
- **A change can wait beside a request for the same days** in the same paddock, if the request came first. Only one of them can be accepted.
- **The app can't tell that two listings are the same ground.** If two accounts list one paddock, or one lists it under two names, two owners' herds could meet there. A zero-width space makes a different name, though nobody can see it.
- **Anyone who once asked for a paddock still sees it off the board,** with its latest price, description and feed. So keep gate codes out of a description.
- **After a dry spell, the board can offer feed that isn't there.** A figure can't be less than what's agreed, so a landholder can only save that amount and ask the owner to leave early. The days that are given back then return their feed to the board, until there's a new figure.
- **The dates in a request form can move by themselves,** if another owner books some of them or the feed changes. A press then requests the new dates.
- **A shorter offer can surprise the landholder who makes it.** It can be accepted after the last day to cancel that they were shown. On a change, its form doesn't say which agreed days it would drop.
- **A listing can be renamed or moved while it has no request or stay to come.** It keeps its ticks and quotes, and old stays show the new name. A plan names paddocks without their locations, so it doesn't show the move, or tell two Bores apart.
- **A plan that begins today moves on overnight.** If its requests are still unanswered, it can't be requested again until they're answered or withdrawn.
- **Setting the server's clock back reopens days that have passed,** and can leave a paddock's feed wrong until its next figure.

## Where things are
The folder share/ has the sums that the server and the page both use. Start there, with feed.stet and forecast.stet.

The server is in src/, and starts in main.stet.

| For | Read |
|-|-|
| What's saved | state.stet and stay.stet |
| What every change has to keep, and what must never happen | rules.stet and harms.stet |
| Who may do what, and how much | access.stet and allowance.stet |
| Paddocks, herds and the board | paddocks.stet, duplicates.stet, herds.stet, quotes.stet and board.stet |
| Asking for a stay, and answering or changing it | requests.stet, moves.stet and booking.stet |
| Showing and mailing a stay | stays.stet, history.stet and stay_mail.stet |
| A season's plan | plans.stet gathers its facts, plan_search.stet picks its stays, plan_layout.stet lays it out, and plan_requests.stet requests it |
| Accounts | account.stet, people.stet and roles.stet |
| Data from earlier releases | older_rows.stet and older_mail.stet |

The tests are beside the code, in .tests files that are named for their subjects, and src/fixtures.tests has the helpers that they share. The tools write saved/ and proofs/, which are committed but never edited.

The page is in site/, and starts in site/src/app.stet. It uses Stet's look, data table, dialogs, tooltips and icons, and draws its own timeline, since Stet has none. It leaves out the range slider, since trucks are booked for exact dates, and the combobox, since an owner has only a few herds and ticks paddocks in a table that compares them. It has no tabs, since all of a person's stays should show at once, and no toasts, since each move changes the screen that it's made on.

## Putting it online
Stet's pages are experimental. Anyone can join the app, with a code that's mailed to them. Staff can invite members and disable them. Admins give roles, and can demote or disable each other.

For a hosting service, run `stet release --verify --target x86_64-linux-gnu` and then `stet deploy docker`, which adds a Dockerfile and out/backup. Ship everything in out/, and give it these settings. `stet doc DEPLOY BACKUPS` has the rest.
- HOST=0.0.0.0 serves other machines, and PORT is 8080 by default. HOSTS lists the names that people call it by, separated by commas, such as notes.example.com or a router's nas.lan or nas.fritz.box. The server refuses any other, apart from an address or a local name such as localhost.
- STET_BEHIND_PROXY=https says that a proxy in front of it handles TLS. With no proxy, as on a local network, set it to `none`. Passwords and cookies then travel unencrypted.
- DATA is the folder that it saves in, which has to be on a disk that lasts. After the first start, set DATA_THERE=1, so that it won't start empty if that disk is missing. Back it up with `out/backup --from FOLDER --to NEW_FOLDER`, and never with cp.
- ADMIN_EMAIL and ADMIN_PASSWORD add an admin. Use an address that's yours, since its mail can reset the password. If no admin can sign in, a new address adds another.
- SMTP is the mail relay's HOST:PORT, and SMTP_LOGIN is user:password@HOST if it needs a login. MAIL_FROM is the sender's address, and SITE_URL is where a mail's links lead.

After changing a saved type, run `stet accept`. This release reads the data of every earlier one, but saves paddocks in a new shape, so going back takes a backup. Someone whose page was open before the upgrade may be asked to reload it. If a release from before mail was kept in order left some waiting, that's sent in the order of the milliseconds in which it was queued, even if a later mail has already gone.
