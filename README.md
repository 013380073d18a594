# Send Someone in My Place

A Lagos caterer's stand-in list. The caterer books servers for parties, and one who can't come offers their place to someone else on the list. Servers whose last three stand-ins all came hand over directly, and everyone else waits for the caterer's approval. On the day, the caterer marks who turned up, records a stand-in who came instead, calls someone in to fill a gap, and sees what she owes. A party that's called off can be put back on until its reporting time. People get their news on the page and by email.

SPEC.md is the brief. NOTES.md has the rules, and what was decided where the brief is silent.

Everyone on the list has a name of their own, ignoring capitals and extra spaces. **Tone marks and dots make a different name,** so Bisi and Bísí can both be listed, and so can Ola and Ọla. So can two names that differ by a full stop, a look-alike letter or an invisible character.

## Starting it

    ADMIN_EMAIL=you@example.com ADMIN_PASSWORD=choose-one stet run --watch

Open http://127.0.0.1:8081 and sign in with those, as the caterer. Invite servers from **The list**, or have them ask to join, and then plan a party. Mail is printed in the terminal until there's a relay. The app also starts with no settings, but then has no caterer to let anyone in. This and the tests need Node 22.15 or later, and a few tests need Chromium too.

    stet prove --thorough
    stet test --thorough --scripts
    stet accept    # after changing a saved type

## What's proved, and what's only tested

A place's *holder* is the person responsible for it, and its *sponsor* is whoever last passed it on. A party is *moved* when its day or hours change. The two *late steps* are recording that a stand-in came instead, and calling someone in. REVIEWS.md lists the bugs that reviews have found, and which are still open.

These rules are **proved** for every change that the server can make, within the limits under "Where the proofs stop". Those in src/rules.stet are also checked again as each change is made.

**Handovers** (src/rules.stet, src/handovers.stet)
- Every place has exactly one holder, even while a handover is pending.
- Before its party begins, a place changes hands in only three ways: the stand-in accepts a trusted holder's offer, a caterer approves an offer that was accepted, or a caterer rebooks it.
- When an offer is accepted, the place changes hands at once if its holder is trusted, and otherwise waits for approval. Approving gives it to the stand-in.
- A handover makes the previous holder the sponsor, and a rebooking leaves no sponsor. Nothing else changes a sponsor, apart from a late step or taking one back.
- A place is never rebooked to a stand-in whose yes to it is waiting for approval.
- A stand-in who gets a place keeps its offer's note for as long as they hold it. Someone who is booked, rebooked or called in has no note.
- Only its holder offers a place, only to someone on the list, and only that person accepts.
- A holder asks the same person at most 10 times for one party. Counting their earlier offers is only tested.

**Sponsors and trust** (src/sponsors.stet, src/trust.stet, src/valid.stet)
- A marked place counts once, toward the trust of its sponsor and nobody else. The record's screen lists and totals those places separately, which is only tested.
- A sponsor is trusted exactly when their last three marked stand-ins all came, going by when the parties began.
- From reporting time on, a no-show can only fall on whoever held the place at that time, and on whoever was its sponsor then.

**Parties** (src/rules.stet, src/valid.stet, src/parties.stet)
- Only a caterer plans parties, adds or removes places, and marks who came.
- Nobody has two places at the same time, not counting parties that are called off. A new release also checks this on the data that it starts with.
- A party is never set for a time that has passed.
- Once a party has begun, and while it's called off, its details, holders and offers are fixed, apart from late steps, taking them back, and removing a place from a called-off party before its reporting time.
- Nobody is marked before a party begins, and a party that's called off has no marks.
- A marked place keeps its holder and its sponsor unless its late step is taken back, and its party keeps its details. This holds even if the clock is set back.
- Only a caterer puts a party back on, and only before its reporting time. That changes none of its details, no holder, sponsor or mark, and no other party or its places.
- Putting a party back on leaves each of its offers unanswered, with its note. An offer ends instead if its stand-in is off the list.
- Nobody takes over a place on a yes that they gave before the party was moved or called off. **This is proved only for a yes that had already reached the server.** Refusing one that was still on its way is only tested.
- Nothing but moving a party, or putting it back on, turns a yes back into an unanswered offer.

**On the day** (src/rules.stet, src/late_steps.stet, src/attendance.stet)
- Only a caterer makes a late step or takes one back, at a party that has begun and isn't called off.
- A stand-in only comes instead at an unmarked place that they had accepted, and its earlier holder becomes its sponsor. A called-in place has no sponsor.
- A late step changes just one place, and marks it Came. Nothing changes that place again but taking the step back, which leaves it exactly as it was, or removes it if it was called in.
- "Mark the rest" marks as Came just those of the chosen places that have no mark and no accepted handover. Which places the page chooses is only tested.

**The list** (src/rules.stet, src/valid.stet, src/people.stet)
- Only a caterer puts people on the list, and only someone on the list is given a place.
- Whoever holds a place at a party to come, or has been offered one, is on the list.
- No change gives two people on the list the same name. Which names count as the same is only tested.
- Inviting someone, letting them in, changing their role and taking them off never change anyone's name.
- No person or party is ever removed.

**The history** (src/rules.stet, src/valid.stet)
- It records every offer and every change of holder.
- It records each move, with the old hours and the new, and each time that a party is put back on. Those lines are addressed to every holder, stand-in and sponsor there.
- It records each late step and each taking back, addressed to whoever gains or loses the place, or starts or stops being its sponsor.
- No line is ever changed or removed. Lines show people's present names, so renaming someone changes how the old ones read.

**Privacy** (src/privacy.stet, src/access.stet)
- Only its owner or a caterer changes a phone number.
- A server or a newcomer learns nothing of another person's phone number from the five queries that they can use, or from editing a name or number, even by being refused. That doesn't cover how long a reply takes.
- In a server's lists of places, an offer is only given to its holder and its stand-in. A sponsor, a mark or a late step is only given to the holder and that sponsor. That the screens use those lists is only tested.
- In those lists, an offer's note is only given to the holder and the stand-in, and the note that came with a place only to its holder and its sponsor.
- A line of the history is only written up as a mail for a caterer, or for a server to whom it's addressed.

**Where the proofs stop**
- They're about what the server saves and works out. What the page shows, pay and turnout are only tested. So is turning the day and hours that a caterer types into Lagos time.
- That a line of the history is worded rightly, and reaches the news and the mailbox of just the right people, once each, is only tested.
- They go by the server's clock. If it's set back to before a party began, that party counts as still to come, so its holders and offers can change again, and someone who has since left the list can hold a place there. Only marked places and their party's details are proved to stay put.
- They don't cover data that an earlier release or other code saved, or that an upgrade converts. So two people who already had one name can keep it, and a yes that an old release kept through a move still counts.
- They take Stet's store, sign-in and Unicode functions on trust, including who is calling and in what role.
- They say what can't happen, but not that an allowed step goes through.

**Also only tested**
- That each allowed step goes through. Three plain models check this on random steps: every kind of step with parties and places in src/weekend.tests, a month of earning and losing trust in src/season.tests, and names on the list in src/list.tests.
- That a caterer can't be booked, and that a stand-in can't accept two offers for the same time.
- That a move keeps the offer for the stand-in to answer again, tells both servers so, and uses none of the 10 offers.
- That putting a party back on tells both servers when a new yes is needed, uses none of the 10 offers, and names whoever stands in its way and their other party. Removing their place lets it go back on.
- That a holder is told once when their stand-in is no longer free, whichever step caused that, and is given the true reason when an offer ends. The weekend model checks both after every step.
- What each page says of a pending handover, in every state (src/pending.tests), and where notes are shown.
- That a late tap is refused once its party, place, offer or account has changed, even if that has changed back (src/late_taps.tests).
- That every search for a person ignores extra spaces.
- That a lapsed offer is hidden from a stand-in who has a place at that party.
- The rest of who sees what. Scenes that are played with and without a secret cover email addresses, offers, notes, sponsor records and bookings.
- Who is shown as free to call in, and the numbers on a roster.
- The history's other lines and who is told of them, and what the mail says, even after an outage.
- Races, lost replies and crashes.
- That every route keeps servers apart, and that no generated request gets a 500 (src/access.tests). That search runs with the usual tests, or alone by `stet test src/access.tests --only "no request"`, which takes under two minutes. With `--thorough` it takes about 20 minutes on 8 cores. It prints a "not tested" note for each step that it doesn't reach. Its replays count as late taps, so it may only get refusals for setting a mark, coming instead, and taking someone off the list or putting them back. The models take those steps. It never sets a password, which a scene tests.

## Where things are
- src/ is the server. Start at place.stet, handovers.stet and late_steps.stet. state.stet has the tables and names the rules, valid.stet says what's true of all the rows, and access.stet says who may see what.
- site/ is the page, which starts in site/src/app.stet. share/ has Lagos time, for both.
- The page uses Stet's look, data tables, dialogs, menus, tabs, toasts and comboboxes. A party's roster is a plain list and not a data table, since each row is a name and its buttons, with no columns to sort. Those who are free to call in are in a data table and not a combobox, since each has a link to dial.

## Putting it online
Stet's pages are experimental, and `stet doc KNOWN.pages` lists their known bugs.

Back up before you upgrade, since an earlier release can't read the data once it has something that's new to it, such as a late step, a move of a party, a party that was put back on, or a person or a place that this release has saved.

For a hosting service, run `stet release --verify --target x86_64-linux-gnu` and then `stet deploy docker`, which adds a Dockerfile and out/backup. Ship everything in out/, and give it these settings. `stet doc DEPLOY BACKUPS` has the rest.
- HOST=0.0.0.0 serves other machines, and PORT is 8080 by default. HOSTS lists the names that people call it by, separated by commas, such as notes.example.com or a router's nas.lan or nas.fritz.box. The server refuses any other, apart from an address or a local name such as localhost.
- STET_BEHIND_PROXY=https says that a proxy in front of it handles TLS. With no proxy, as on a local network, set it to `none`. Passwords and cookies then travel unencrypted.
- DATA is the folder that it saves in, which has to be on a disk that lasts. After the first start, set DATA_THERE=1, so that it won't start empty if that disk is missing. Back it up with `out/backup --from FOLDER --to NEW_FOLDER`, and never with cp.
- ADMIN_EMAIL and ADMIN_PASSWORD add a caterer. Use an address that's yours, since its mail can reset the password. If no caterer can sign in, a new address adds another. Any caterer can demote or remove the others.
- SMTP is the mail relay's HOST:PORT, and SMTP_LOGIN is user:password@HOST if it needs a login. MAIL_FROM is the sender's address, and SITE_URL is where a mail's links lead.
