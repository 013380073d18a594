# Notes

A *server* here is a person who serves at parties. A *place* is one server's job at one party, and its *holder* is the person responsible for it. A holder who passes a place on is its *sponsor*, and whoever takes it is their *stand-in*. A party is *moved* when an edit changes its day, its reporting time or its closing time. The two *late steps* are recording that a stand-in *came instead*, and *calling someone in*.

## Open questions
- **Should a booking, a call-in or an edit that arrives late be refused too?** For now, a booking, a call-in or "Mark the rest" goes through if it's still allowed when it arrives, and an edit goes through if the details are as its form first showed them. So one that the network holds up can redo what another caterer has just done and undone.

## Rules that always hold
### Who may see and do what
- A **caterer** keeps the list, plans parties, calls them off and puts them back on, books servers, approves or refuses handovers, marks who came, and makes or takes back late steps. Nobody else does any of those. Caterers see everything, and can't be booked.
- A **server on the list** offers their own places, and answers the offers made to them. They see those places, the ones they've passed on, and their own record.
- Of another server, they see the name, how often they've turned up, and whether they're free for the party in question. A stand-in also finds out whether the handover needs approval. Someone who has only been offered a place isn't told its sponsor or its mark.
- A handover's note is only seen by the caterers, its writer and the stand-in for whom it was written.
- Only its owner and the caterers see a phone number or an email address.
- **Anyone else,** including someone who has asked to join and is still waiting, sees nothing but their own account.

### Names
- No step gives two people on the list the same name. Those who are only invited count as on the list. Caterers, those waiting and those who have left don't.
- Anyone may ask to join under any name, and learns nothing of who is listed.
- An invitation never changes anyone's name.

### Places
- Every place has exactly one person responsible for it. While a handover is pending, that's still the person who offered it.
- Only its holder can offer a place, to one other person on the list at a time.
- A server can ask the same person at most 10 times for one party, since each offer is saved and mailed. They can still ask anyone else.
- Nobody is handed a place by another server without accepting it themselves.
- Nobody takes over a place on a yes that they gave before the party was moved, even if it's moved back, and however late the yes arrives. A yes that was saved before this rule counts for the party's present time.
- Nobody takes over a place on a yes that they gave before the party was called off, even one that only reaches the server once it's back on.
- A handover waits for the caterer, unless the sponsor's last three stand-ins all came. A server with fewer than three isn't trusted, and sending the same friend three times counts as three.
- The last three go by when the parties began, and not by when they were marked. A stand-in who isn't marked yet doesn't count either way. If two began at the same moment, a no-show counts as the later one.
- The sponsor's record is looked at when the stand-in accepts. A handover that's waiting goes on waiting if the sponsor then earns the right, and one that's done stays done if they lose it.
- No page says that a handover is waiting for approval while its stand-in has another place at that time.
- A handover that's still pending when the party begins lapses, and the holder stays responsible unless the stand-in is recorded as having come instead.
- A result counts once, toward the record of only the last person who passed the place on, whether that was direct, approved or by coming instead.
- A sponsor still answers for their stand-in if the party is moved, and is told of the move.
- A stand-in who has accepted a place only gets it with a sponsor. The caterer has to approve or refuse, and can't just give it to them.
- Only someone on the list is given a place, and nobody leaves the list with a place still to come, or with an offer to them still open.
- Nobody has two places at the same time.
- Once a party has begun, and while it's called off, its details, its offers and who is responsible for each place are fixed. The only exceptions are the late steps, their taking back, and removing a place from a called-off party before its reporting time.
- A party is only put back on before its reporting time, with the details, places, holders and sponsors that it had, apart from any place that was removed. That changes no other party's roster, and nobody's turnout or sponsor record.
- A party is never set for a time that has passed.
- Nobody is marked before the party begins, or for a party that's called off.
- A mark stays with its holder and its sponsor, and its party is fixed, even if the server's clock is set back. Only taking back a late step removes a mark together with its holder.
- A no-show only ever falls on the person who was responsible for that place at reporting time, and on whoever was its sponsor then.
- A party's history has every change of holder, and is never rewritten.

### Late steps
- A late step is made or taken back from reporting time on, however much later, and never at a party that's called off.
- A stand-in only comes instead on a handover that they had accepted and that lapsed, at a place with no mark. They then hold it, marked Came, and the earlier holder is its only sponsor.
- Calling someone in makes a new place, marked Came, with no sponsor, and changes no other place.
- The mark that a late step made can't be changed or cleared.
- Taking back a late step undoes all that it did to the roster, the pay, turnout and sponsor records. A called-in place is removed. Any other returns to its earlier holder, unmarked, with its earlier sponsor and its lapsed handover, so it's refused while that holder is off the list or has another place at that time.
- Each late step and each taking back is in the history, and is told to whoever gains or loses the place, or starts or stops being its sponsor.
- "Mark the rest" never replaces a mark, and never marks a place whose accepted handover lapsed.

## Other rules
- All times are Lagos time, wherever the reader is.
- A party may be on any day, since public holidays are busy too, and up to two years ahead. If its closing time isn't after its reporting time, it ends the next day.
- When a party is edited, its bookings, offers and finished handovers stand, and everyone who has a place or an offer there is told.
- A move is also told to each place's sponsor, but not to earlier passers. Each person gets one line for it, which always gives that move's old and new day and hours, and says if other details changed too. A sponsor isn't told of any other edit.
- A move turns each accepted handover at that party back into an unanswered offer, with its note, and tells the holder and the stand-in that a new yes is needed. That uses none of the holder's 10 offers, and the new yes is like any other. Any other edit leaves a yes alone.
- A party can be called off until somebody has been marked for it. The question says that it can be put back until reporting time, or once it has begun, that this can't be undone.
- A called-off party's roster says that a pending handover is on hold until reporting time, and from then on that it wasn't finished in time.
- Putting a party back on asks first, and can be done any number of times. If it's already on, nothing happens. The history keeps the call-off and gains one line, which goes once to each holder, stand-in and sponsor. A sponsor isn't told of the call-off itself.
- Putting it back is refused while a holder is off the list or has another place at that time. The refusal names them, and each other party. The caterer can remove their place while the party is off, with the usual question and news, and try again.
- Putting it back reopens its offers, with their notes, and ends any to someone who is now off the list. An accepted one goes back to unanswered, and its holder and stand-in are told that a new yes is needed. That uses none of the holder's 10 offers.
- A stand-in isn't shown a lapsed offer while they have a place at that party. If they sponsor the place that was offered, they see it as one that they've sent someone to. Their news keeps its lines about the offer.
- A tap that decides about a party, a place, an offer or someone's place on the list is refused if that has changed since it was shown, even if it has changed back. The refusal says so. A change to a party counts for its places and offers too. Calling off a party that's already off does nothing.
- The roster and the stand-in's page show a note with its offer, and then for as long as that stand-in holds the place, even while the party is off. Coming instead counts as holding it, and taking that back restores the earlier note. A note that was lost before this rule stays lost.
- Until a handover is done, the holder can withdraw it, the stand-in can back out, and the caterer can refuse it.
- A stand-in who has accepted one place can't accept another at the same time, even while the caterer is deciding.
- When any step leaves a stand-in whose yes is waiting with another place at that time, the holder gets one line of news and one mail, which don't name the other party. They aren't told of a second clash while the first lasts, or that a clash has ended, but are told of a new one after that.
- While that clash lasts, both servers' pages, the desk and the roster say that the stand-in is no longer free, and approving is refused. The yes stays, and can be approved once it ends. A clash from before this rule is shown too, but brings no news.
- A place may go back to someone who had it before. That's a handover like any other, and whoever passes it back is its sponsor.
- When the caterer gives a place to someone else, any pending handover ends, and the place has no sponsor. That includes giving it to someone who was offered it but hasn't accepted (or hasn't since a move), who was refused, or who said yes to her by phone.
- The caterer can correct or clear an ordinary mark at any time, and the sponsor's record follows.
- "Mark the rest" asks with a count, and names the places that it skips. It marks only the places that she was asked about and that are still unmarked, and says how many that was. Each mark is an ordinary one, with its own line of history.
- Those who are free to call in are those who could be booked. That includes a stand-in whose handover lapsed, and a holder whose stand-in came instead. Calling one in then blocks "came instead", or taking it back, until the call-in is taken back.
- An earlier sponsor is told that the place no longer counts for them, or counts again, but not who came instead.
- Taking back asks first, and works even if the person who came has since left the list. A direct handover that the step's result allowed in the meantime stays done.
- The roster gives the number of each holder, sponsor and stand-in as a link that dials it, or says that there's none. One that can't be dialled, such as "0803+1", is shown as plain text.
- Once a party has begun, its screen shows what's owed, which is its pay times the places marked Came, and how many unmarked places aren't counted yet. One that's called off shows neither.
- A server sees the last 20 things that concerned them. A caterer sees all of a party's history.
- That news is emailed too, apart from one's own actions, an ordinary mark of Came, and a cleared mark. Caterers are emailed when a handover needs approval. Nothing goes to someone who hasn't accepted their invitation, or who may no longer see it by the time that it's sent.
- Mail that's held up can arrive after later news, so each mail to a server also says whether they're booked for that party as it's sent.
- Anyone can ask to join, and then waits for the caterer. Someone whom the caterer invites is on the list at once.
- Inviting an address that's already invited sends a new link if the name is the same, and keeps the name's first spelling. Under any other name it's refused, saying whose address it is, and the first link still works.
- Two names are the same if they differ only in capitals, in spaces at either end, or in how many spaces part the words.
- Every search for a person ignores spaces at either end, and how many part the words, both in what's typed and in the name.
- Putting someone on the list, or renaming someone on it, is refused if another person there has that name. The refusal names them and suggests a surname, changes nothing and sends no mail. The caterer renames a newcomer before letting them in.
- Two who were saved with one name before that rule both work as before, until the caterer renames one. A change of capitals alone is refused for them, and one who is taken off has to be renamed before coming back.
- Taking someone off the list signs them out, ends the offers made to them, and keeps their record. They can be put back.
- When an offer ends because its stand-in was taken off the list or made a caterer, the holder is told that they're no longer on the list. If the party was off, that happens when it's put back on. Lines that were saved as a refusal before this rule stay so.
- Only a caterer changes a name once it has been given.
