# Grass Until When

A grazing board for the outback. Landholders offer paddocks with their feed in grazing days. Cattle owners enter a herd and a trucking quote, and see how long each paddock would last it and what a day there costs. Owners request dates, landholders accept or offer a shorter stay, and each is mailed when the other moves. NOTES.md has the rules, and the questions that the brief leaves open.

    stet run --watch    # serves it at http://127.0.0.1:8081, and needs Node 22.15 or later
    stet test           # checks the code and runs its tests
    stet prove          # proves the claims

It starts with no settings and no data. Create an account, and the code that it would mail you is printed. You need a second account to request the first one's paddock.

## What's proved
No mutation, including one that's added later, can break these. They're also checked on every save.
- Accepted stays never use more feed than was offered.
- Two owners' herds never share a paddock on a day, and a herd is never booked into two places on one.
- No day is booked, and no booked herd is changed, except to what one side proposed and the other accepted.
- Only a stay's two sides change it, its price never changes, and nobody books their own paddock.
- Days that have passed can't be booked or given back. Which day it is in central Australia is only tested.
- Only its landholder edits a paddock, though staff can take it off the board. Only its owner edits a herd, and nobody edits a stay's history.

These are proved of the functions that work them out. Gathering a paddock's bookings for them, and drawing their answers, is only tested.
- The days that feed lasts are rounded down, by less than a day.
- The stay that the board suggests is open, free and fed on every day, and couldn't run a day longer within the dates asked for.
- The agistment for a run of days, and the cost of a day with trucking, are right to the nearest cent.
- The check on a new request's dates passes exactly when they haven't passed, they're open and free, and there's feed for them.

Only two functions can look inside a saved herd (with its quotes) or a stay's messages, and they're proved to do so only for its owner, or for the stay's two sides. The proofs take Stet's store on trust.

## What's only tested
- Who may decline, withdraw, cancel or leave early, and that a shorter offer is shorter.
- That no reply shows a stranger a stay, or shows anyone else a quote.
- That the server books all that it should, which is compared with a plain day-by-day diary over random seasons.
- Two acceptances at once, old screens, lost replies, crashes, mail, accounts, and everything about the page.

## Finding your way
- share/ has the sums that the server and the page both use. Start with feed.stet and forecast.stet.
- src/ is the server. state.stet and stay.stet are what's saved, rules.stet is what every change has to keep, access.stet says who may do what, and moves.stet is the bargaining.
- site/ is the page, which starts in site/src/app.stet. It uses Stet's look, data table, dialogs, tooltips and icons. It leaves out the range slider, since trucks are booked for exact dates, the combobox, since an owner has only a few herds, tabs, since all of a person's stays should show at once, and toasts, since each move changes the screen that it's made on. Stet has no part for a timeline, so that's drawn here.
- Anyone can join, with a code that's mailed to them. Admins give roles, and can demote or disable each other. Staff can invite members and disable them.

## Putting it online
Stet's pages are experimental. After changing a saved type, run `stet accept`.

For a hosting service, run `stet release --verify --target x86_64-linux-gnu` and then `stet deploy docker`, which adds a Dockerfile and out/backup. Ship everything in out/, and give it these settings. `stet doc DEPLOY BACKUPS` has the rest.
- HOST=0.0.0.0 serves other machines, and PORT is 8080 by default. HOSTS lists the names that people call it by, separated by commas, such as notes.example.com or a router's nas.lan or nas.fritz.box. The server refuses any other, apart from an address or a local name such as localhost.
- STET_BEHIND_PROXY=https says that a proxy in front of it handles TLS. With no proxy, as on a local network, set it to `none`. Passwords and cookies then travel unencrypted.
- DATA is the folder that it saves in, which has to be on a disk that lasts. After the first start, set DATA_THERE=1, so that it won't start empty if that disk is missing. Back it up with `out/backup --from FOLDER --to NEW_FOLDER`, and never with cp.
- ADMIN_EMAIL and ADMIN_PASSWORD add an admin. Use an address that's yours, since its mail can reset the password. If no admin can sign in, a new address adds another.
- SMTP is the mail relay's HOST:PORT, and SMTP_LOGIN is user:password@HOST if it needs a login. MAIL_FROM is the sender's address, and SITE_URL is where a mail's links lead.
