// Emails people their news, so that nobody has to keep the app open to hear of an offer.
import error
import json { Json }
import smtp
import server/backend { Tx }
import server/jobs
import server/mail
import ../share/lagos
import ./access
import ./event { Event }
import ./mail_settings
import ./news { News }
import ./roles
import ./state { database, State }

data Notice { event_id: Text, reader_id: Text }

Notice is Json { is_saved = true }

data Notices {}

Notices is jobs.Queue {
  name = "news"
  Value = Notice
}

// This is part of the change that saves the event, so a crash can't lose the mail.
pub fn queue(edit tx: Tx, event_id: Str, saved: Event) {
  if saved.what is :to_person(:came | :unmarked, _) { return }

  var readers = saved.told.filter(id => id != tx.user_id)
  if saved.what is :between(:accepted, _, _) {
    readers += tx.members.list().items.filter(it => roles.is_caterer(it.role)).map(it => it.id)
  }

  for reader_id in readers {
    Notices {}.add(edit tx, reader_id, Notice { event_id, reader_id })
  }
}

// Runs until the server stops. A mail that fails is tried again later. Each person's go one at a
// time, so the last to be written is the last to be sent.
pub fn send_queued() {
  options = jobs.Options { max_concurrent_per_owner: 1 }
  Notices {}.run_calls(database, :one_peer, job => send(job.value), options: options)
}

fn send(notice: Notice) {
  // Until an invitation is accepted, its address may be a stranger's that was typed by mistake.
  reader = database.members().get(notice.reader_id) else return
  if reader.invited or reader.disabled { return }

  news = access.news_for(database.state(), reader, notice.event_id) else return
  address =
    smtp.Address.parse_international(reader.name) else fail jobs.give_up(error.other("bad address"))
  (mailer, site_url) = (mail_settings.mailer(), mail_settings.site_url())
  (subject, text) = compose(database.state(), notice, news)
  message = smtp.Mail {
    sender: smtp.Mailbox { name: "In My Place", address: mailer.sender },
    to: [smtp.Mailbox { name: "", address }],
    subject,
    text: "{text}\n\nSee how things stand now at {site_url}\n",
  }

  with mail.Transport = mailer.relay { jobs.require_sent(mail.try_send("", message)) }
}

// Returns the subject and the text.
fn compose(db: State, notice: Notice, news: News) -> (Text, Text) {
  saved = db.events.get(notice.event_id) else panic("the history is never rewritten")
  party = db.party(saved.party_id)
  when = lagos.when_text(party.starts, party.ends)
  var text = "{news.text}\n\n{party.title}\n{when}\n{party.venue}"

  // A mail that's tried again can come after later news, so each tells a server where they stand.
  if saved.told.has(notice.reader_id) {
    text.add("\n\nAs we send this, {booking_text(db, saved.party_id, notice.reader_id)}.")
  }

  ("About the party on {lagos.day_text(party.starts)}", text)
}

fn booking_text(db: State, party_id: Str, person_id: Str) -> Str {
  has_place = db.places.count_by(it => it.party_and_holder, (party_id, person_id)) > 0
  if has_place and not db.party(party_id).is_called_off {
    "you're booked for that party"
  } else {
    "you aren't booked for that party"
  }
}
