// A person's name and phone number, for them and for the caterer.
import calls { Edit }
import server/backend { Tx, User }
import server/private_rows { Private }
import ./access { Subject }
import ./names
import ./person { Name, Phone }
import ./state { State }

pub data Contact { name: Name, phone: Phone }

fn Contact.new(db: State, subject: Subject) -> Contact {
  Contact { name: db.name_of(subject.id), phone: access.phone_of(db, subject) }
}

// With no id, this is the user's own.
export query get(user: User, db: State, id: Text?) -> Contact {
  Contact(db, access.look_into(db, user, id else user.id))
}

export mutation update(edit db: State, edit tx: Tx, id: Text?, change: Edit<Contact>) -> Contact {
  subject = access.person_to_edit(db, tx, id else tx.user_id)
  saved = Contact(db, subject)
  typed = change.over(saved)
  if typed.name != saved.name {
    access.check_may_rename(tx)
    _ = db.people.update(subject.id, it => { it.name = typed.name })
    names.check_not_taken(db, subject.id)
  }

  db.phones.put(subject.id, Private(subject.id, typed.phone))
  typed
}
