# Grass Until When

A grazing board for the outback. Landholders offer paddocks with their feed in grazing days, and later say how much is standing. Cattle owners enter a herd and a trucking quote, and see how long each paddock would last it and what a day there costs. Owners request dates, landholders accept or offer a shorter stay, and each is mailed when the other moves. An owner can also give a herd a season, see it planned across up to six paddocks, and request the whole plan at once. NOTES.md has the rules.

**The app can't tell that two listings are the same ground.** If two accounts list one paddock, or one account lists it under two names, each listing has its own calendar and its own feed. Two owners' herds could then meet there. Wherever this page says "paddock", it means one listing.

    stet run --watch    # serves it at http://127.0.0.1:8081, and needs Node 22.15 or later
    stet test           # checks the code and runs its tests
    stet prove          # proves the claims

It starts with no settings and no data. Create an account, and the code that it would mail you is printed. You need a second account to request the first one's paddock.

## What's proved
A paddock's *figure* is the feed that its landholder last said was standing, or else the feed that it was offered with. A *proposal* is a request, a shorter offer or a change that needs the other side's answer.

### Of every change to the saved data
No mutation, including one that's added later, can break these. They're also checked on every save.
- Accepted stays never use more feed than the landholder has said is there, and the feed that's counted as booked in a paddock is always the sum of its stays.
- Two owners' herds never share a paddock on a day, and a herd is never booked into two places on one.
- A stay is one unbroken run of days, with no day in it twice. One that's marked as ended has no days.
- A stay gains days, or changes its numbers of cattle, only to what one side proposed and the other accepted. A landholder can only propose part of the days that were proposed, for the same herd.
- Agreed days are given up in only three ways: a change that both sides agree to, a cancellation in time, or the owner cutting the end short, no earlier than today. In time is before the first day for the owner, and at least 7 days before it for the landholder. While the owner is disabled, the landholder may cancel or cut short just as the owner could. A change replaces the stay from its first day on, so accepting one gives up any agreed days after its last.
- So once a stay's first day is less than 7 days away, it loses no day unless its owner acts, gets a change that they asked for, or is disabled.
- Nothing is proposed, accepted or booked on a stay while either side's account is disabled.
- A request is for one of the owner's own herds, and for someone else's paddock that's on the board. A day is only booked if the paddock is open on it at that time.
- Only a stay's two sides change it, and its price never changes. A proposal is withdrawn only by the side that made it, and declined only by the other.
- Days that have passed can't be booked or given back.
- Each step and message in a stay's history is in the name of whoever added it, with the time at which they did, and nobody edits it. A stay changes only with a step, which describes the move that was made, and a step is only added with a change.
- What an owner proposes is their herd as it's saved at the time. A herd isn't removed while it has a waiting request or a stay that isn't over.
- A paddock keeps its name and location while it has a waiting request or a stay that isn't over.
- A new figure is for the day on which it's saved, and what was eaten before that day doesn't count against it. No stay or request changes with it.
- Only its landholder edits a paddock or gives its figure, though staff can take it off the board. Only its owner edits a herd, with its season and its quotes.
- No account adds paddocks, herds, proposals or messages in more than 500 saves in a day.

A new release also checks the first three on all the data that it finds, and doesn't start if they fail.

### Of a paddock's feed
- The feed left is exactly the latest figure, less what's agreed from its day on, whatever is agreed or given back later. What's agreed from that day on is never more than the figure.
- A figure is accepted exactly when it's from the paddock's landholder and covers what's agreed from today on. It's saved as it was sent, and nothing but that paddock is changed, so it doesn't count toward the 500.
- Editing a paddock leaves its figure as it is.

### Of the board
The server's half and the page's half are proved separately.
- The server sends exactly the paddocks that are on the board, belong to someone else, and still have an open day to come. Each has its saved listing, its latest figure, the feed that its stays leave, exactly the days that other owners have, and the user's quote for that herd and that paddock. The herd is the one that was asked for, as it's saved, with exactly the days on which it's booked.
- From what's sent, the page begins each row's stay on the first day that's wanted, open and free. Every day of it is wanted, open, free and has feed, and it couldn't run a day longer. A row has no stay only if there's no such day, or less than a day's feed.
- The days that feed lasts are rounded down, by less than a day.
- A row's agistment is for those days, and its cost a day is that plus the quote, spread over them. Each is right to the nearest cent. No paddock with a quote costs less a day than the one that's picked as cheapest.
- Dates fit the days and feed that the board is sent exactly when they pass the server's check on a new request's days and feed.

### Of a stay
- The check on days and feed passes a proposal exactly when its days haven't passed, they're free, they leave no gap, there's feed for them, and each is open or in the stay already. That each proposal is put through this check when it's made is only tested. What's booked has to keep the rules above either way.
- A proposal counts as waiting exactly while it has a day, from today on, that would leave no gap in the stay.
- The check on a move lets each side cancel exactly when that's in time, and lets a landholder end any stay of a disabled owner's that has a day to come. Once a stay is over, its answers don't depend on who is disabled.
- The landholder's last day to cancel is worked out as 7 days before the first day, or the day before if the owner is disabled.
- A stay is sent with a warning exactly while a day from today on is agreed for a smaller herd than the user's own, or a proposal for one is waiting. The days that it names are exactly those. Which herds count as smaller is only tested.
- A stay is sent with a notice that the other side is disabled exactly while they are, and it's waiting or isn't over.
- Accepting books the proposal in the very version of the stay that the page says it showed. If the stay has changed since, nothing is booked.
- The list of stays and a stay's own screen are sent only to its two sides. That screen gets the agreed days, cattle and price as they're saved, and the user's own quote.
- Only two functions can look inside a saved herd (with its season and quotes) or a stay's messages, and they do so only for its owner, or for the stay's two sides. The rules on a save read them too, but reply to nobody.

### Of a season and its plan
- The server names exactly the season's days, from today on, that have no agreed stay, for each of the user's herds that has a season.
- A plan is sent only to its herd's owner, and is for the saved season's days from today on.
- Each of those days is in exactly one stay or one run without grass. A run without grass has no agreed day, and a stay that's shown as agreed has every day that's shown.
- Each new stay is in a ticked paddock that's on the board, isn't under the shortest, and passes the check on a request's days and feed for the herd as it's saved. The search itself isn't proved. Each stay that it picks is checked on every call, and no plan is sent if one doesn't fit.
- As a plan is laid out, it gets a truck move wherever the herd's place changes and nowhere else. The moves from and to home add up to the quote, with any odd cent on the way out, and a move between two paddocks goes by their one-way quote in either direction. The cost a day is rounded to the nearest cent, but the total and the count of days that it comes from are only tested.
- If requesting a plan succeeds, each stay that the page sent then has a proposal waiting in that paddock, for those days and that herd. Nothing else is requested, each new request is at the price that was sent, and no other stay changes. If it fails, none of it is saved.
- A stay that's sent as requested has a proposal in that paddock for just those days, and accepting that proposal takes no agreed day away. The same goes for one that isn't sent again because it's waiting.
- The days that a change would give up are worked out as exactly the agreed days after its last. That the plan's screen names them is only tested.
- Saving or clearing a season changes no stay or request.

### What the proofs take on trust
- Stet's store and its sign-in. The proofs say nothing of a call that panics, which saves nothing.
- The server's clock. If it's set back, days that had passed can be booked or given back again. Any of those from before a figure's day then change the feed that's left, until the next figure.

## What's only checked at run time
- That only staff set someone else's name.
- That a waiting mail isn't edited, or done with before an earlier one to that person about that stay.
- That the feed that's saved with a stay is what its agreed days and cattle use, and that each number is within its limits.

## What's only tested
- Which day it is in central Australia.
- That a move which ought to be allowed goes through. That's compared with a plain day-by-day diary over random seasons, and tried in scenes.
- That a plan is the best by the five tests in NOTES.md, gives a paddock one new stay at most, and has the right total. That's compared with trying every plan, for 6,000 random seasons of up to 11 days, and tried in scenes. Six paddocks and 366 days take the server up to 40 ms, and the page does none of the search.
- That each of a plan's stays which ought to be marked as requested is, that those aren't sent again, and that the button sends just the rest. Also that a refusal names its paddocks and mails nobody, and that each request counts toward the 500.
- That a press requests the stays that were on the screen as it began, or sends nothing and says what has changed. That's tried with a mouse, a finger and the space bar, and with a quote's reply before, during and after the press.
- That each person gets every mail about a stay in order, over random moves, outages and crashes. Also that a mail that's given up on stops no other, and that mail from an older release still goes. The order is the one in which the relay is given them.
- The number of cattle in the lists of stays, which is compared with a day-by-day diary.
- That a plan goes by the herd's saved quotes and by the stays on the days before and after it, and says which paddocks have left the board.
- That a figure mails nobody, and that a landholder's own screens are sent the latest one and the feed that's left.
- That a landholder doesn't list the same name and location twice, whatever their capitals and spaces.
- That requests which hold no days don't slow the check on others.
- That no other reply gives away a stay, a herd, a season, a quote or who is disabled, even through a count or a refusal.
- That the two queries for stays pass the user, the time and the current accounts to the functions that are proved.
- That disabling or enabling someone changes no stay, and that a landholder gets no warning about a herd's size.
- The shorter stay that's suggested to a landholder, and the sums on the screens for a request and a stay.
- That a stay's screen shows its warnings and the last day to cancel, and tells a landholder before they accept or offer a stay that's too soon to cancel. The page does that by the server's date, so a screen that loses its connection over midnight can be a day behind.
- That the page passes the board's figures to the proved sums and draws their answers, and everything else about the page.
- Two moves at once, old screens, lost replies, crashes, mail and accounts.

## Finding your way
- share/ has the sums that the server and the page both use. Start with feed.stet and forecast.stet.
- src/ is the server. state.stet and stay.stet are what's saved, rules.stet is what every change has to keep, harms.stet is what must never happen, access.stet says who may do what, allowance.stet how much they may add, requests.stet begins a stay, moves.stet is the bargaining, and stay_mail.stet mails each move in its turn. plans.stet gathers what a season's plan goes by, plan_search.stet picks its new stays, and plan_layout.stet lays it out.
- site/ is the page, which starts in site/src/app.stet. It uses Stet's look, data table, dialogs, tooltips and icons. It leaves out the range slider, since trucks are booked for exact dates, the combobox, since an owner has only a few herds and ticks a season's paddocks in a table that compares them, tabs, since all of a person's stays should show at once, and toasts, since each move changes the screen that it's made on. Stet has no part for a timeline, so that's drawn here.
- Anyone can join, with a code that's mailed to them. Admins give roles, and can demote or disable each other. Staff can invite members and disable them.

## Putting it online
Stet's pages are experimental. After changing a saved type, run `stet accept`. This release saves paddocks in a new shape, so going back to an earlier one takes a backup. Mail that a release from before mail was kept in order left waiting is sent in the order of the milliseconds in which it was queued, even if that release had already sent a later one.

For a hosting service, run `stet release --verify --target x86_64-linux-gnu` and then `stet deploy docker`, which adds a Dockerfile and out/backup. Ship everything in out/, and give it these settings. `stet doc DEPLOY BACKUPS` has the rest.
- HOST=0.0.0.0 serves other machines, and PORT is 8080 by default. HOSTS lists the names that people call it by, separated by commas, such as notes.example.com or a router's nas.lan or nas.fritz.box. The server refuses any other, apart from an address or a local name such as localhost.
- STET_BEHIND_PROXY=https says that a proxy in front of it handles TLS. With no proxy, as on a local network, set it to `none`. Passwords and cookies then travel unencrypted.
- DATA is the folder that it saves in, which has to be on a disk that lasts. After the first start, set DATA_THERE=1, so that it won't start empty if that disk is missing. Back it up with `out/backup --from FOLDER --to NEW_FOLDER`, and never with cp.
- ADMIN_EMAIL and ADMIN_PASSWORD add an admin. Use an address that's yours, since its mail can reset the password. If no admin can sign in, a new address adds another.
- SMTP is the mail relay's HOST:PORT, and SMTP_LOGIN is user:password@HOST if it needs a login. MAIL_FROM is the sender's address, and SITE_URL is where a mail's links lead.
