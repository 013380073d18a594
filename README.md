# Send Someone in My Place

A Lagos caterer's stand-in list. The caterer books servers for parties, and one who can't come offers their place to someone else on the list. Servers whose last three stand-ins all came hand over directly, and everyone else waits for the caterer's approval. The caterer marks who turned up, and people get their news on the page and by email.

SPEC.md is the brief. NOTES.md has the rules, and what was decided where the brief is silent.

## Starting it

    ADMIN_EMAIL=you@example.com ADMIN_PASSWORD=choose-one stet run --watch

Open http://127.0.0.1:8081 and sign in with those, as the caterer. Invite servers from **The list**, or have them ask to join, and then plan a party. Mail is printed in the terminal until there's a relay. The app also starts with no settings, but then has no caterer to let anyone in. This and the tests need Node 22.15 or later.

    stet prove --thorough
    stet test --thorough --scripts
    stet accept    # after changing a saved type

## What's proved, and what's only tested

**Proved for every change that the server can make** (src/rules.stet):
- A place changes hands in only three ways: the stand-in accepts a trusted holder's offer, a caterer approves an offer that was accepted, or a caterer rebooks it with no sponsor. Its type has room for exactly one holder.
- Only its holder offers a place, only to someone on the list, and only that person accepts.
- A place's sponsor changes only when its holder does, and is then the previous holder, or nobody if a caterer made the change. That an approval does leave a sponsor is only tested.
- Only a caterer puts people on the list, plans parties, adds or removes places, and marks who came. Only someone on the list is given a place.
- Once a party has begun or is called off, its details and its holders are fixed. Nobody is marked before it begins, or if it's called off.
- The history is never rewritten. That each step is written to it is only tested.

Those say what can't happen. That an allowed step goes through is only tested.

**Also proved:**
- A record is trusted exactly when it has three results, and every no-show in it was followed by three who came (src/trust.stet).
- A record has the result of every marked place that its owner sponsors, and of no others (src/sponsors.stet). That none is counted twice is only tested.

**Checked on every change, and tested:** nobody has two places at the same time, nobody leaves the list with a place to come, and only its owner or a caterer changes a phone number.

**Only tested:** who sees what, the mail, and everything on the page. Phone numbers are private rows, and the compiler checks that just one function can open them. The tests include races, lost replies, crashes, and a month of random handovers beside a plain model (src/season.tests).

## Where things are
- src/ is the server. Start at place.stet and handovers.stet. state.stet has the tables and names the rules, and access.stet says who may see what.
- site/ is the page, which starts in site/src/app.stet. share/ has Lagos time, for both.
- The page uses Stet's look, data tables, dialogs, menus, tabs, toasts and comboboxes. A party's roster is a plain list and not a data table, since each row is a name and its buttons, with no columns to sort.

## Putting it online
Stet's pages are experimental, and `stet doc KNOWN.pages` lists their known bugs.

For a hosting service, run `stet release --verify --target x86_64-linux-gnu` and then `stet deploy docker`, which adds a Dockerfile and out/backup. Ship everything in out/, and give it these settings. `stet doc DEPLOY BACKUPS` has the rest.
- HOST=0.0.0.0 serves other machines, and PORT is 8080 by default. HOSTS lists the names that people call it by, separated by commas, such as notes.example.com or a router's nas.lan or nas.fritz.box. The server refuses any other, apart from an address or a local name such as localhost.
- STET_BEHIND_PROXY=https says that a proxy in front of it handles TLS. With no proxy, as on a local network, set it to `none`. Passwords and cookies then travel unencrypted.
- DATA is the folder that it saves in, which has to be on a disk that lasts. After the first start, set DATA_THERE=1, so that it won't start empty if that disk is missing. Back it up with `out/backup --from FOLDER --to NEW_FOLDER`, and never with cp.
- ADMIN_EMAIL and ADMIN_PASSWORD add a caterer. Use an address that's yours, since its mail can reset the password. If no caterer can sign in, a new address adds another. Any caterer can demote or remove the others.
- SMTP is the mail relay's HOST:PORT, and SMTP_LOGIN is user:password@HOST if it needs a login. MAIL_FROM is the sender's address, and SITE_URL is where a mail's links lead.
