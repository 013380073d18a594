# Send Someone in My Place

This is a web app for a Lagos caterer and the people who serve at her parties. She books servers for each party, and one who can't come offers their place to someone else on her list. On the day she marks who turned up, and each result goes on the record of whoever sent that person. A server whose last three stand-ins all came can hand over directly, while everyone else waits for her approval. People get their news on the page and by email.

SPEC.md is the owner's brief. NOTES.md has the rules, and defines the words that they use, such as *holder* and *sponsor*.

## An example

You need Stet and Node 22.15 or later. Start the app from this folder:

    ADMIN_EMAIL=you@example.com ADMIN_PASSWORD=choose-one stet run

It saves its data in data/, and prints its mail in the terminal. This takes about ten minutes, since nobody can be marked until the party has begun.

1. Open http://127.0.0.1:8080, and sign in with that address and password. You're the caterer.
2. Go to **The list**, press **Invite someone**, and invite Ada at ada@example.com. Invite Bisi at bisi@example.com too.
3. The terminal now shows a link for each of them. Open Ada's in another browser or profile, choose a password, press **Sign in with it**, and sign in as her. Do the same for Bisi in a third.
4. As the caterer, go to **Parties** and press **New party**. Call it Wedding, and give it any venue, closing time and pay. Have the servers report today, five minutes from now **in Lagos**, which is an hour ahead of UTC. Press **Add the party**.
5. Type Ada under "Add servers who are free", choose her, and press **Book**.
6. As Ada, press **Send someone**, choose Bisi, and press **Offer my place**.
7. As Bisi, press **Accept**. The page says "Ada is responsible until the caterer approves."
8. As the caterer, press **Approve** on the party's screen. The place is now Bisi's, and says "Sent by Ada".
9. Wait for the reporting time, when the buttons for marking appear, and press **Came**.
10. As Ada, open **My record**. Under "Stand-ins sent" it says "1 of 1 came." Two more like that, and she can hand over without asking.

While you work on the code, `stet run --watch` serves the page at port 8081 and follows your edits. The links in its mail still say 8080, so change that before you open one.

## What's proved, and what's only tested

The proofs are about the "Rules that always hold" in NOTES.md, and cover every change that the server can make. This table goes by that file's headings. Take its "Other rules" as only tested.

| Rules | What's proved | What's only tested |
|-|-|-|
| Who may do what | Nobody can take a step that these rules give to someone else. | A caterer can't be booked. |
| Who may see what | A server or a newcomer learns nothing of another's phone number from any query, or from editing a name or number, even by being refused. The lists of places that are made for a server have no offer, sponsor, mark or note that isn't theirs to see. A line of history is only mailed to a caterer, or to someone to whom it's addressed. | The screens use those lists, and email addresses, records and bookings stay private. |
| The list | No step gives two people on the list one name, or leaves a place to come with someone who is off it. Inviting, admitting and taking off change no name, and nothing removes a person or a party. | Which names count as the same is right. |
| Parties | Nobody is booked twice at once, no party is set in the past, and one that has begun or is off only changes as these rules allow. | The day and hours that a caterer types become the right time in Lagos. |
| Handovers | A place has one holder, and only changes hands in the three ways, with the right sponsor and note. A yes to a trusted holder needs no approval. A yes that had reached the server doesn't outlast a move or a call-off. No offer is made once ten have been counted. | A yes that was still on its way is refused, a move keeps the offer, and earlier offers are counted rightly. Each page says what's true of a handover. |
| Marks and trust | Nobody is marked early, and a no-show only falls on the holder and sponsor at reporting time. A mark stays with them, and counts once toward trust, which goes exactly by the last three. | The record's screen, turnout and pay add the marks up rightly. |
| Late steps | Each changes just one place, as these rules say, and taking it back leaves that place as it was. "Mark the rest" marks just those of the chosen places that it may. | The page chooses the right places for "Mark the rest". |
| The history | Each of those lines is saved, and is addressed to everyone whom its rule names, and no line is ever changed. | A line is worded rightly, and reaches the news and the mailbox of just the right people, once each. |

The proofs stop in these places:
- They say what can't happen, but not that an allowed step goes through. Three plain models test that on random steps: src/weekend.tests for parties and places, src/season.tests for trust, and src/list.tests for names.
- They go by the server's clock. If it's set back, only a marked place and its party's details are proved to stay put.
- They don't cover data that an earlier release or other code saved. A new release does check that nobody in that data has two places at once.
- They take Stet's store, sign-in and Unicode functions on trust, including who is calling and in what role. They say nothing of how long a reply takes.

The tests also cover races, lost replies, crashes and late taps. src/access.tests checks that every route keeps servers apart, and searches for a request that gets a 500. That search can't save a mark, a coming instead, a taking off or an admission, and prints a "not tested" note for each. So src/drawn_requests.tests draws requests for those four, and fails unless some of each are saved. Neither of them sets a password, which src/reset.tests does.

    stet test                          # takes a few minutes, and needs Chromium
    stet prove --thorough              # takes a few minutes
    stet test --thorough --scripts     # takes up to half an hour on 8 cores
    stet accept                        # after you change a saved type

## Known bugs and limits

These four bugs are still open:
- Searching the parties doesn't go by the date that's shown. "Sat 13 Mar 2027" finds nothing, and "13 Mar" goes by the device's time zone.
- The exact time that appears when you point at a line of history is in the device's time zone, and not in Lagos time.
- If the server's clock is set back to before a party that has a mark, taking a stand-in off the list removes their lapsed handover there. They can then never be recorded as having come instead.
- Names with tone marks or dots are out of alphabetical order everywhere but on **The list**, so Àbíkẹ́ comes after Zainab.

A booking, a call-in, "Mark the rest" or an edit that the network holds up still goes through, if it's allowed when it arrives. For an edit, the details have to be as its form first showed them. So a late one can redo what another caterer has just done and undone.

These cases may be deliberate, and are left to the owner:
- A yes outlasts a change of venue or pay, and the stand-in is only told that the details changed.
- Once a move or a call-off has taken a yes back, the caterer can give that stand-in the place with no sponsor.
- A sponsor hears that a party is back on without having heard that it was off.
- Nobody is sent news or mail when a handover lapses.
- If a place is offered back to its sponsor and that lapses, they read that they needn't come, and no longer see it among those that they've sent someone to. Its result still counts for them.
- A party that's under way is listed under "Past and called off", and leaves the desk once everyone is marked.
- Two names can look the same, if they differ by a full stop, a look-alike letter or an invisible character.
- Someone who hasn't accepted their invitation can be booked or offered a place, even once their link has expired. They get no mail, and the roster doesn't say so.
- Taking an invitee off the list and putting them back ends their link, and sends no new one. An invited caterer has no "Invite again", and the form makes her a server unless her role is chosen again.
- A phone number is refused if it has an address book's hidden characters, or is over 20 characters long, as "+234 (0) 803 123 4567" is.
- No mail says that a no-show was corrected to Came, and mail is dropped once the relay has been down for three days.
- Setting the server's clock back reopens a party that has no marks.
- A yes that one of the first three releases kept through a move can still be approved.

## Where things are
- src/ is the server. Start at place.stet, handovers.stet and late_steps.stet. state.stet has the tables, and access.stet says who may see and do what.
- src/rules/ has the rules that are checked on every change, with a file for each subject. The claims that prove them are beside them, or in valid.stet for all the rows, changes.stet for one change, and recorded.stet for its history.
- site/ is the page, which starts in site/src/app.stet. share/ has Lagos time, for both.
- The page uses Stet's look, data tables, dialogs, menus, tabs, toasts and comboboxes. A party's roster is a plain list and not a data table, since each row is a name and its buttons, with no columns to sort. Those who are free to call in are in a data table and not a combobox, since each has a link to dial.

## Putting it online
**Nobody has tried a deploy or a backup of this app,** since the copy of Stet that it was built with lacks the tools for those, and for `--verify`. Stet's pages are also experimental.

Back up before you upgrade, since an earlier release can't read the data once it has something that's new to it.

For a hosting service, run `stet release --verify --target x86_64-linux-gnu` and then `stet deploy docker`, which adds a Dockerfile and out/backup. Ship everything in out/, and give it these settings. `stet doc DEPLOY BACKUPS` has the rest.
- HOST=0.0.0.0 serves other machines, and PORT is 8080 by default. HOSTS lists the names that people call it by, separated by commas, such as notes.example.com or a router's nas.lan or nas.fritz.box. The server refuses any other, apart from an address or a local name such as localhost.
- STET_BEHIND_PROXY=https says that a proxy in front of it handles TLS. With no proxy, as on a local network, set it to `none`. Passwords and cookies then travel unencrypted.
- DATA is the folder that it saves in, which has to be on a disk that lasts. After the first start, set DATA_THERE=1, so that it won't start empty if that disk is missing. Back it up with `out/backup --from FOLDER --to NEW_FOLDER`, and never with cp.
- ADMIN_EMAIL and ADMIN_PASSWORD add a caterer. Use an address that's yours, since its mail can reset the password. If no caterer can sign in, a new address adds another. Any caterer can demote or remove the others.
- SMTP is the mail relay's HOST:PORT, and SMTP_LOGIN is user:password@HOST if it needs a login. MAIL_FROM is the sender's address, and SITE_URL is where a mail's links lead.
