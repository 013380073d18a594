# Reviews

Bugs 4, 5, 6 and 8 are still open. Bugs 1, 2, 3 and 7 are fixed, and so are four of the cases for the owner: a clash that keeps a party off, a stand-in who is no longer free, a note that a stand-in can't read again, and a delayed tap.

## 8 January 2027, of 3cdbe2a

### What was tried
- **The built server, with a local mail relay:** a visitor and an unrelated server on 11 routes, a repeated booking, 40 four-way races for one handover, and a kill and restart. Names and venues had tone marks, markup, line breaks and control characters. With 400 servers and 640 parties, each of the seven calls that I timed took under 30 ms. None of that found a bug.
- **The page, by `stet eval`:** a slow or lost connection, two rules meeting at a move or a call-off, a screen left open past reporting time, a double tap, odd pay and dates, invitations that are repeated or revoked, another time zone, and the longest text at 320 pixels.
- I also tried the gaps that README.md and NOTES.md name, apart from data that an earlier release saved. I didn't try a backup or a deploy.

Each case starts on Monday 1 March 2027, with Ada booked for a wedding on Saturday 6 March, 12pm to 6pm.

### Bugs, worst first
1. **A yes from before a move takes the place, if the party is moved back.**
   - Input: Ada is trusted, and offers her place to Bisi. Bisi taps Accept with no signal (`set_network(:offline)`, or `:late_request(5s)`). The caterer moves the wedding to Sunday and then back to Saturday. Bisi's signal returns 18 seconds after her tap.
   - Right: the yes is refused, and Ada keeps the place until Bisi accepts again. NOTES.md says "Nobody takes over a place on a yes that they gave before the party was moved, even if it's moved back."
   - Seen: Bisi holds the place, sent by Ada. If Ada isn't trusted, the yes is saved and the caterer can approve it. After just one move it's refused, as it should be.
2. **A trusted server's note for the caterer never reaches her.**
   - Input: Ada is trusted, and offers her place to Bisi. Under "A word for them and the caterer" she types "She can only stay until 4pm". Bisi accepts.
   - Right: the caterer can read the note, as the form told Ada she would.
   - Seen: it isn't on the desk or the roster, before or after Bisi accepts. Nor is it in the history or on either server's record, and the caterer gets no mail. Once Bisi accepts it's gone for everyone, and Ada isn't warned. This happens on every direct handover that has a note.
3. **A called-off party's roster says that a handover has lapsed when it hasn't.**
   - Input: Bisi accepts Ada's place. On Monday the caterer calls the wedding off, and looks at its roster.
   - Right: the handover is shown as waiting, or as on hold. A handover only lapses when the party begins, and this one reopens if the party is put back on.
   - Seen: "The handover to Bisi wasn't finished in time.", five days early, on the screen where she decides whether to put the party back on.
4. **Searching the parties doesn't go by the date that's shown.**
   - Input: a party is listed as "Sat 13 Mar 2027, 1am". Search for "Sat 13 Mar 2027". Then, on a device set to New York, search for "13 Mar" and "12 Mar".
   - Right: the first two find it and the third doesn't. NOTES.md says "All times are Lagos time, wherever the reader is."
   - Seen: the first says "No results", even in Lagos, as do "Sat" and "1am". In New York, "13 Mar" finds nothing and "12 Mar" finds it.
5. **The history's exact times aren't Lagos time.**
   - Input: Ada was booked at 10am in Lagos. On a device set to New York, point at the time under that line.
   - Right: 10am, by the same rule.
   - Seen: "Mar 1, 2027, 4:00 AM", with no zone.
6. **With the clock set back, a party that has a mark can lose a lapsed handover.**
   - Input: Bisi accepts Ada's place, and it isn't approved. At 12:10pm Chidi is marked Came there. The server's clock is set back an hour, and the caterer takes Bisi off the list.
   - Right: the lapsed handover stays, as it does with a steady clock. NOTES.md says that a party with a mark is fixed "even if the server's clock is set back".
   - Seen: the handover is removed, so "came instead" can never be recorded, and Ada is told that the caterer refused it.

### For the owner to decide
Each of these was seen, and may be deliberate.
- **One holder's clash can keep a whole party off for good.** This bears on the open question in NOTES.md. While the wedding is off, Ada is booked for a breakfast from 8am to 1pm, where someone is marked. At 9am the wedding can't be put back on, even if Ada is a no-show at the breakfast. The caterer can't free her as NOTES.md suggests, since neither party can be edited or lose a place. She has to plan the wedding again.
- **A holder isn't told when their stand-in is no longer free.** Bisi accepts Ada's place, and the caterer then books Bisi for the same time. The handover can't be approved, but Ada's page still says that it's waiting for approval, so she may stay away and be a no-show.
- **A yes outlives a change of venue or pay.** Bisi accepts for ₦15,000 in Ikeja, the party becomes ₦5,000 in Abeokuta, and the caterer can approve. Bisi is told only that "the party's details" changed.
- **A stand-in can't read the note again.** "Use the back gate" leaves Bisi's page as soon as she accepts.
- **Two names can look the same.** Someone who joins as "Bisi" with an invisible character after it is let in with no warning, and Ada then chooses between two Bisis who look alike.
- **Putting a party back on lets a stand-in be given the place with no sponsor.** Bisi's yes has become an unanswered offer, so "Give to someone else" works, and her result goes on nobody's record.
- **A sponsor hears that a party is back on, without having heard that it was off.**
- **A lapsed offer hides that its stand-in is the place's sponsor.** Ada sends Bisi, Bisi offers the place back, and that lapses. Ada's page says "you needn't come", and no longer lists the place under "You've sent someone to", though Bisi's no-show counts against her. NOTES.md can be read either way.
- **Setting the server's clock back reopens a party that has no marks.** A lapsed handover can be approved, a call-off that "can't be undone" can be undone, and someone who has left the list holds a place to come.

## 8 January 2027, a second look, of ee98908
The code is the same as in the review above, so its six bugs are still open, and the numbers go on from those.

### What was tried
- **Earlier releases' data:** I built each of the five, saved offers, yeses, a call-off, twin names, an open invitation and unsent mail with it, and went on with this one. Nothing was lost. Going back after that is refused, as README.md says, and harms no data.
- **Running it:** `stet run --watch`, `stet release`, DATA_THERE, a changed ADMIN_EMAIL, and missing or wrong mail settings. With 500 servers and 2,100 parties of 30, and one of 501 that was booked, called off, put back, moved and marked, no call that I timed took over 51 ms.
- **Accounts and mail:** 18 odd addresses, an invitee who asks to join, is taken off or changes role, and a relay that's down or refuses one person. One bad mailbox holds up nobody else's mail.
- **The page, by `stet eval`:** searching and ordering names, two people editing one form, a change under an open dialog, marking with no signal, Back after a save, and a phone in dark mode with 40 servers.
- **A backup and a deploy are still untried.** `stet deploy docker` stops here with "stet-service-files isn't beside this stet", so there's no out/backup. `stet release --verify` passed but couldn't verify, for want of Stet's extra tools, which README.md doesn't mention.

Each case starts as above. I found no lost data, no wrong holder or record, and no leak.

### Bugs, worst first
7. **A space after a name hides that person when choosing a server.**
   - Input: Bisi, Bisi Okafor and Zainab are on the list, and free. Ada presses "Send someone" and types "Zainab ", with the space that a phone's keyboard adds after a suggested word. The caterer types "Bisi " under "Add servers who are free", presses Enter and then Book.
   - Right: Zainab is found, and Bisi is offered first. NOTES.md says that spaces at either end don't make a different name, and the search on "The list" ignores them.
   - Seen: Ada reads "No matches", as if Zainab weren't free. The caterer is offered only Bisi Okafor, and books her. "Give to someone else" finds nobody for "Zainab " too. A space in front, or two between the words, also finds nothing.
8. **Names with tone marks or dots are out of alphabetical order.**
   - Input: book Ada, Àbíkẹ́, Ọla, Ṣade and Zainab, and open the roster.
   - Right: Àbíkẹ́, Ada, Ọla, Ṣade, Zainab, as "The list" has them. README.md invites such names, and the roster has no search.
   - Seen: Ada, Zainab, Àbíkẹ́, Ṣade, Ọla. The choice of a stand-in, the booking box and "Call someone in" have the same order, and Bísí comes after Bukola.

### For the owner to decide
Each of these was seen, and may be deliberate.
- **A delayed tap undoes another caterer's later decision.** One caterer confirms "Call off" with no signal. Another calls the wedding off and puts it back on. The signal returns 13 seconds after the tap, and the wedding is off again and Ada is mailed so, with no warning to either caterer. A delayed "Put back on" undoes a later call-off in the same way. This resembles bug 1.
- **Nobody is told when a handover lapses.** Bisi accepts, and the caterer never answers. At 12pm there's no mail and no line of news. Only the place's ticket says so, and Ada may be a no-show without having heard anything since "Bisi agreed to stand in for you, if the caterer approves".
- **Someone who hasn't accepted their invitation looks like anyone else.** They can be booked or offered a place even after their link has expired, and get no mail. The roster doesn't mark them, and says only "Offered to Ọla, who hasn't answered yet". "The list" says "Invited", expired or not.
- **An invitation can be hard to renew.** Taking an invitee off and putting them back ends their link and sends no new one, though they still read "Invited". An invited caterer reads "Caterer" and has no "Invite again", and inviting her again by the form makes her a server unless the role is chosen again.
- **A no-show that's corrected to Came is never taken back by mail.** The last mail to Bisi and her sponsor says that she was a no-show. If the relay was down, it's sent even after the correction.
- **Mail is dropped once the relay has been down for three days.** After a 74-hour outage Ada was never mailed that the wedding was off. README.md and NOTES.md don't give that limit.
- **A yes that one of the first three releases kept through a move still takes the place.** README.md names this gap. After the upgrade Chidi had two yeses for the same time, and the caterer could approve the one that he gave for another day.
- **A party that's under way is listed as "Past and called off".** Once everyone is marked it leaves the desk too, even at 12:05pm, when she may still need to call someone in.
- **A phone number that looks right can be refused.** One with the unseen marks or no-break spaces that come from an address book gets "Enter a number such as 0803 123 4567", and so does "+234 (0) 803 123 4567", which is one character too long.
