# Send Someone in My Place

A Lagos caterer's stand-in list. The caterer books servers for parties, and one who can't come offers their place to someone else on the list. Servers whose last three stand-ins all came hand over directly, and everyone else waits for the caterer's approval. On the day, the caterer marks who turned up, records a stand-in who came instead, calls someone in to fill a gap, and sees what she owes. A party that's called off can be put back on until its reporting time. People get their news on the page and by email.

SPEC.md is the brief. NOTES.md has the rules, and what was decided where the brief is silent.

Everyone on the list has a name of their own, ignoring capitals and extra spaces. **Tone marks and dots make a different name,** so Bisi and Bísí can both be listed, and so can Ola and Ọla. So can two names that differ by a full stop, a look-alike letter or an invisible character.

## Starting it

    ADMIN_EMAIL=you@example.com ADMIN_PASSWORD=choose-one stet run --watch

Open http://127.0.0.1:8081 and sign in with those, as the caterer. Invite servers from **The list**, or have them ask to join, and then plan a party. Mail is printed in the terminal until there's a relay. The app also starts with no settings, but then has no caterer to let anyone in. This and the tests need Node 22.15 or later, and two tests need Chromium too.

    stet prove --thorough
    stet test --thorough --scripts
    stet accept    # after changing a saved type

## What's proved, and what's only tested

**Proved for every change that the server can make,** and checked again as each is made (src/rules.stet):
- Before its party begins, a place changes hands in only three ways: the stand-in accepts a trusted holder's offer, a caterer approves an offer that was accepted, or a caterer rebooks it. Its type has room for exactly one holder.
- Each of those is written in the history. A handover, direct or approved, makes the previous holder the sponsor, and only what the history calls a rebooking leaves none. Nothing else changes a sponsor, apart from a late step or its taking back. A place is never rebooked to a stand-in whose acceptance is waiting for approval.
- Only its holder offers a place, only to someone on the list, and only that person accepts. Each offer is written in the history, and none is made once 10 are counted there for the same holder, stand-in and party. The index that counts them is only tested. Taking back a late step restores a lapsed offer, and makes no new one.
- A change that moves a party leaves no accepted offer there, and gives none of its places to someone else. So a handover always rests on a yes that came after the latest move, or on one that an earlier release saved. Nothing but a move, or putting the party back on, turns a yes back into an offer.
- Each move is written in the history with the old hours and the new, and addressed to every holder, stand-in and sponsor at that party. That it reaches their news and their mail, once each, and nobody else's, is only tested.
- Only a caterer puts a party back on, only before its reporting time, and only with the details that it had. No place changes hands while it's off or as it goes back on, and no accepted offer is left there. So a handover never rests on a yes that was saved before a call-off. Refusing a yes that was still on its way then is only tested.
- Putting a party back on is written in the history, and addressed to every holder, stand-in and sponsor there. That it reaches their news and their mail, once each, and nobody else's, is only tested.
- Only a caterer puts people on the list, plans parties, adds or removes places, and marks who came. Only someone on the list is given a place.
- A party is never set for a time that has passed. Once it has begun, and while it's called off, its details, its holders and its offers are fixed, apart from the late steps and their taking back. Nobody is marked before it begins, or while it's called off.
- A place that's marked keeps its holder and its sponsor, unless its late step is taken back, and its party keeps its details, whatever the clock says.
- Only a caterer makes a late step or takes one back, at a party that has begun and isn't called off. A stand-in only comes instead at an unmarked place that they had accepted, and its earlier holder becomes its sponsor. A called-in place has no sponsor. Either is marked Came, and nothing changes it but taking the whole step back.
- Each late step and each taking back is written in the history, and addressed to whoever gains or loses the place, or starts or stops being its sponsor. That it reaches their news and their mail is only tested.
- No change gives two people on the list the same name, though two that an earlier release saved can stay. Which names count as the same is only tested.
- Only its owner or a caterer changes a phone number.
- The history is never rewritten, and no person or party is removed.

**Proved of all the saved rows together** (src/valid.stet). These are true of a new server, and every change keeps them true:
- Nobody has two places at the same time. A new release also checks this on the rows that it starts with.
- Whoever holds a place at a party to come, or has been offered one, is on the list. This supposes that the server's clock is never set back past the start of a party. If it is, someone who has since left the list still holds their place there.
- A party that's called off has no marks.

**Also proved:**
- A record has the result of every marked place that its owner sponsors, once each, and no others (src/sponsors.stet).
- A sponsor is trusted, and is sent a standing that says so, exactly when that record has at least three results and every no-show in it was followed by three who came (src/trust.stet).
- When an offer is accepted, the place changes hands at once exactly if its holder is trusted. When one is approved, the stand-in holds the place and the holder sponsors it (src/handovers.stet).
- From reporting time on, no change alters who was responsible for a place then, or who was its sponsor, and a no-show falls on just those two (`valid.blames_only_the_answerable`). If the server's clock is set back before a party that has no marks, that party counts as still to come.
- A late step changes one place and no party, and taking it back leaves that place exactly as it was before the step, or removes it if it was called in (src/late_steps.stet). Pay, turnout and records aren't saved, but are worked out from the places. That the pay and the turnout follow is only tested.
- Putting a party back on changes no other party or its places, and no holder, sponsor or mark anywhere. Each of its offers is left unanswered, with its note, or ends if its stand-in is off the list (`parties.put_back`). Turnout and sponsor records are worked out from those holders, sponsors and marks.
- Marking the rest marks as Came just those of the places it's given that have no mark and no accepted handover, and leaves every other place alone (src/attendance.stet). Which places the page gives it is only tested.
- Inviting someone, letting them in, changing their role and taking them off never change anyone's name (src/people.stet).
- Another person's phone number makes no difference to what a server or a newcomer gets from any query, or from editing a name or number, refusals included (src/privacy.stet). That covers the queries listed there, and not timing. The compiler checks that just one function can open a saved number.
- A server's lists of places only give an offer to its holder and its stand-in, and only give a sponsor, a mark or a late step to the holder and that sponsor (`access.places_of`). That the queries use those lists is only tested.
- A line of the history is only written up as a mail for a caterer, or for a server who was to be told of it (`access.news_for`). The compiler checks that only access.stet puts those lines into words. Addressing the mail is only tested.

**Where the proofs stop.** They take Stet's store and sign-in on trust, including who is calling and in what role, and suppose that its Unicode functions return. They don't cover rows that an upgrade converts or that other code saved. And they say what can't happen, but not that an allowed step goes through.

**Only tested:**
- That each allowed step goes through. Three plain models check this on random steps: every kind of step with parties and places in src/weekend.tests, a month of earning and losing trust in src/season.tests, and names on the list in src/list.tests.
- That a caterer can't be booked, and that a stand-in can't accept two offers for the same time.
- That a move keeps the offer for the stand-in to answer again, tells both servers so, and uses none of the 10 offers.
- That putting a party back on tells both servers when a new yes is needed, uses none of the 10 offers, and names whoever stands in its way.
- That a lapsed offer is hidden from a stand-in who has a place at that party.
- The rest of who sees what. Scenes that are played with and without a secret cover email addresses, offers, sponsor records and bookings.
- Who is shown as free to call in, the numbers on a roster, and what's owed.
- The turnout figures, the three results that a record shows, the history's other lines and who is told of them, what the mail says, even after an outage, and everything on the page.
- Races, lost replies and crashes.
- That every route keeps servers apart, and that no generated request gets a 500 (src/access.tests). That search runs with the usual tests, or alone by `stet test src/access.tests --only "no request"`, which takes under two minutes. With `--thorough` it takes about 20 minutes on 8 cores. It saves every kind of step, including a refused handover, a rebooking and putting a party back on, and prints a "not tested" note for any that it stops reaching. It never sets a password, which a scene tests.

## Where things are
- src/ is the server. Start at place.stet, handovers.stet and late_steps.stet. state.stet has the tables and names the rules, valid.stet says what's true of all the rows, and access.stet says who may see what.
- site/ is the page, which starts in site/src/app.stet. share/ has Lagos time, for both.
- The page uses Stet's look, data tables, dialogs, menus, tabs, toasts and comboboxes. A party's roster is a plain list and not a data table, since each row is a name and its buttons, with no columns to sort. Those who are free to call in are in a data table and not a combobox, since each has a link to dial.

## Putting it online
Stet's pages are experimental, and `stet doc KNOWN.pages` lists their known bugs.

Back up before you upgrade, since an earlier release can't read the data once it has something that's new to it, such as a late step, a move of a party, or a party that was put back on.

For a hosting service, run `stet release --verify --target x86_64-linux-gnu` and then `stet deploy docker`, which adds a Dockerfile and out/backup. Ship everything in out/, and give it these settings. `stet doc DEPLOY BACKUPS` has the rest.
- HOST=0.0.0.0 serves other machines, and PORT is 8080 by default. HOSTS lists the names that people call it by, separated by commas, such as notes.example.com or a router's nas.lan or nas.fritz.box. The server refuses any other, apart from an address or a local name such as localhost.
- STET_BEHIND_PROXY=https says that a proxy in front of it handles TLS. With no proxy, as on a local network, set it to `none`. Passwords and cookies then travel unencrypted.
- DATA is the folder that it saves in, which has to be on a disk that lasts. After the first start, set DATA_THERE=1, so that it won't start empty if that disk is missing. Back it up with `out/backup --from FOLDER --to NEW_FOLDER`, and never with cp.
- ADMIN_EMAIL and ADMIN_PASSWORD add a caterer. Use an address that's yours, since its mail can reset the password. If no caterer can sign in, a new address adds another. Any caterer can demote or remove the others.
- SMTP is the mail relay's HOST:PORT, and SMTP_LOGIN is user:password@HOST if it needs a login. MAIL_FROM is the sender's address, and SITE_URL is where a mail's links lead.
