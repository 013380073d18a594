# Notes

A *server* here is a person who serves at parties. A *place* is one server's job at one party, and its *holder* is the person responsible for it. Whoever last passed a place on is its *sponsor*, and the person whom a holder asks to take it is their *stand-in*. A party *begins* at its reporting time, and is *moved* when an edit changes its day or hours. The two *late steps* are recording that a stand-in *came instead*, and *calling someone in*.

## Rules that always hold
### Who may do what
- Only a caterer keeps the list, plans parties, calls them off and puts them back on, books servers, approves or refuses handovers, marks who came, and makes or takes back late steps. Caterers can't be booked.
- Only its holder offers a place, to one other person on the list at a time, and only that person can accept it.
- Only a caterer changes a name once it has been given, and only its owner or a caterer changes a phone number.

### Who may see what
- Caterers see everything. Anyone who is neither a caterer nor on the list, such as someone waiting to join, sees only their own account.
- A server sees their own places and record, the offers made to them, and the places that they sponsor. Of another server they see the name, how often they've turned up, and whether they're free for the party in question.
- A stand-in finds out whether the handover needs approval. Someone who has only been offered a place isn't told its sponsor or its mark.
- A handover's note is only seen by the caterers, its writer and the stand-in for whom it was written.
- Only its owner and the caterers see a phone number or an email address.

### The list
- No step gives two people on the list the same name. Those who are only invited count as on the list. Caterers, those waiting and those who have left don't.
- Inviting someone, letting them in, changing their role and taking them off never change a name.
- Only someone on the list is given a place, and whoever holds or has been offered a place at a party to come is on the list.
- No person or party is ever removed.

### Parties
- Nobody has two places at the same time, not counting parties that are called off.
- A party is never set for a time that has passed.
- Once a party has begun, and while it's called off, its details, offers and holders are fixed. The only exceptions are the late steps, their taking back, and removing a place from a called-off party before its reporting time.
- A party is only put back on before its reporting time, with the details, holders, sponsors and offers that it had, apart from any place that was removed, and any offer to someone who has left the list. That changes no other party's roster, and nobody's turnout or record.

### Handovers
- Every place has exactly one holder. While a handover is pending, that's still the person who offered it, and so it stays if the party begins first and the handover *lapses*.
- Before its party begins, a place changes hands in only three ways: a stand-in accepts a trusted holder's offer, a caterer approves an accepted offer, or a caterer gives it to someone else. The first two make the earlier holder its sponsor, and the third leaves it with none.
- A stand-in who has accepted a place only gets it with a sponsor. The caterer has to approve or refuse, and can't just give it to them.
- Nobody takes over a place on a yes that they gave before the party was moved or called off, even if it's moved back or put back on, and however late the yes arrives. The offer goes back to unanswered, with its note, and nothing else does that to a yes.
- A holder asks the same person at most 10 times for one party, since each offer is saved and mailed. An offer that goes back to unanswered isn't a new one.
- A stand-in keeps the note of the offer that brought them the place for as long as they hold it, even by coming instead. Anyone else who is given a place has no note.
- No page says that a handover is waiting for approval while its stand-in has another place at that time.

### Marks and trust
- Nobody is marked before the party begins, and a party that's called off has no marks.
- A mark stays with its holder and its sponsor, and its party is fixed, even if the server's clock is set back. Only taking back a late step removes a mark together with its holder.
- A no-show only ever falls on whoever held the place at reporting time, and on whoever was its sponsor then, even if the party was moved after the handover.
- A result counts once, for only the last person who passed the place on, whether that was direct, approved or by coming instead.
- A holder is *trusted* just when their last three marked stand-ins all came, going by when the parties began. That takes at least three, and one friend sent three times counts as three. If two began at the same moment, a no-show counts as the later.
- Trust is looked at when the stand-in accepts. A handover that's waiting goes on waiting if the holder then earns it, and one that's done stays done if they lose it.

### Late steps
- A late step is made or taken back from reporting time on, however much later, and never at a party that's called off. It changes just one place.
- A stand-in only comes instead on a handover that they had accepted and that lapsed, at a place with no mark. They then hold it, marked Came, and the earlier holder is its only sponsor.
- Calling someone in makes a new place, marked Came, with no sponsor.
- The mark that a late step made can't be changed or cleared.
- Taking back a late step undoes all that it did to the roster, the pay, turnout and records. A called-in place is removed. Any other returns to its earlier holder, unmarked, with its earlier sponsor, note and lapsed handover, so it's refused while that holder is off the list or has another place at that time.
- "Mark the rest" never replaces a mark, and never marks a place whose accepted handover lapsed.

### The history
- A party's history has every offer and every change of holder, and is never rewritten.
- Each move, with the old hours and the new, and each putting back is told to every holder, stand-in and sponsor there.
- Each late step and each taking back is told to whoever gains or loses the place, or starts or stops being its sponsor.

## Other rules
### Parties
- All times are Lagos time, wherever the reader is.
- A party may be on any day, since public holidays are busy too, and up to two years ahead. If its closing time isn't after its reporting time, it ends the next day.
- An edit keeps the party's bookings, offers and finished handovers. An edit or a call-off is told to each holder and stand-in, but a sponsor only hears of a move or a putting back. Each person gets one line, and a move's says if other details changed too.
- A party can be called off until somebody is marked, and put back on any number of times. Each asks first, and does nothing if it's already so. The question says whether a call-off can be undone.
- Putting a party back on is refused while a holder is off the list or has another place at that time. The refusal names them and each other party, and the caterer can remove their place and try again.
- Once a party has begun, unless it's called off, its screen shows what's owed, which is its pay times the places marked Came, and how many unmarked places aren't counted yet.
- The roster gives the number of each holder, sponsor and stand-in as a link that dials it, or says that there's none. One that can't be dialled, such as "0803+1", is plain text.
- A tap that decides about a party, a place, an offer or someone's place on the list is refused if that has changed since it was shown, even if it has changed back. The refusal says so. A change to a party counts for its places and offers too.

### Handovers
- Until a handover is done, the holder can withdraw it, the stand-in can back out, and the caterer can refuse it.
- When an offer goes back to unanswered, the holder and the stand-in are told that a new yes is needed.
- A stand-in who has accepted one place can't accept another at the same time, even while the caterer is deciding.
- When any step leaves a stand-in whose yes is waiting with another place at that time, the holder gets one line of news and one mail, which don't name the other party. They aren't told of a second clash while the first lasts, or that a clash has ended, but are told of a new one after that.
- While that clash lasts, both servers' pages, the desk and the roster say that the stand-in is no longer free, and approving is refused. The yes stays, and can be approved once it ends.
- A called-off party's roster says that a pending handover is on hold until reporting time, and from then on that it wasn't finished in time.
- A stand-in isn't shown a lapsed offer while they have a place at that party. If they sponsor the place that was offered, they see it as one that they've sent someone to.
- The roster and the stand-in's page show a note with its offer, and then with its place, even while the party is off.
- A place may go back to someone who had it before, and whoever passes it back is its sponsor.
- Giving a place to someone else ends any pending handover. It may go to a stand-in who was refused, or whose offer is unanswered.

### On the day
- The caterer can correct or clear an ordinary mark at any time, and the sponsor's record follows.
- "Mark the rest" asks with a count, and names the places that it skips. It marks only the places that she was asked about and that are still unmarked, and says how many that was. Each mark is an ordinary one, with its own line of history.
- Those who are free to call in are those who could be booked. That includes a stand-in whose handover lapsed, and a holder whose stand-in came instead. Calling one in then blocks "came instead", or taking it back, until the call-in is taken back.
- Taking back asks first, and works even if the person who came has since left the list.

### News and mail
- A server sees the last 20 lines that concerned them, and a caterer sees all of a party's history. Lines show people's present names.
- An earlier sponsor is told that a place no longer counts for them, or counts again, but not who has it.
- That news is emailed too, apart from one's own actions, an ordinary mark of Came, and a cleared mark. Caterers are emailed when a handover needs approval. Nothing goes to someone who hasn't accepted their invitation, or who may no longer see it by the time that it's sent.
- Mail that's held up can arrive after later news, so each mail to a server also says whether they're booked for that party as it's sent.

### The list
- Anyone can ask to join under any name, and then waits for the caterer. Someone whom she invites is on the list at once.
- Inviting an address that's already invited sends a new link if the name is the same. Under any other name it's refused, saying whose address it is, and the first link still works.
- Names are the same if they differ only in capitals, in spaces at either end, or in how many spaces part the words. Every search for a person ignores such spaces too. Tone marks and dots make a different name, so Bisi and Bísí can both be listed.
- A name that's taken is refused with a message that names its owner and suggests a surname, and no mail is sent. If old data has two people with one name, both can work, but one has to be renamed before either changes their capitals or comes back on the list.
- Taking someone off the list signs them out and keeps their record, and they can be put back. That, or making them a caterer, ends the offers to them, and each holder is told that they're no longer on the list. At a party that's off, it happens when that's put back on.
