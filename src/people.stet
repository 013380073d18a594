// The caterer's list: who is on it, who is waiting, and who has left. Nobody can change their own
// role, so a caterer is always left.
//
// Nothing here sets a password or an address, since whoever can do that can sign in as anyone.
// People choose their own passwords, by a link that's mailed to them.
import calls { Seen }
import fields
import server/backend { After, Staff, Tx }
import server/members { Member }
import server/password_reset
import ./account_mail
import ./attendance { Turnout }
import ./changes
import ./handovers
import ./names
import ./person { Listing, Name, name_key, Person }
import ./revisions
import ./roles { Role }
import ./schedule
import ./sponsors { Standing }
import ./state { database, State }
import ./valid

pub table Status | label: Str {
  waiting        | "Asking to join"
  invited        | "Invited"
  listed         | "On the list"
  caterer        | "Caterer"
  left           | "Off the list"
}

pub data Account { key id: Text, name: Text, email: Text, status: Status, revision: Int }

fn Account.new(db: State, member: Member) -> Account {
  status = status_of(
    member.disabled,
    roles.is_caterer(member.role),
    db.is_listed(member.id),
    member.invited,
  )

  saved = db.people.get(member.id) else panic("every account has a person")
  revision = revisions.of_account(saved)
  Account { id: member.id, name: saved.name, email: member.name, status, revision }
}

table status_of(is_disabled: Bool, is_caterer: Bool, is_listed: Bool, is_invited: Bool) -> Status {
  true | _    | _     | _    => :left
  _    | true | _     | _    => :caterer
  _    | _    | false | _    => :waiting
  _    | _    | _     | true => :invited
  _    | _    | _     | _    => :listed
}

// If the role went to whoever joined first, a stranger could take over a new server. If no caterer
// can sign in, a new ADMIN_EMAIL adds another.
pub fn add_first_caterer() {
  members.add_admin_from_env_with(
    "ADMIN_EMAIL",
    "ADMIN_PASSWORD",
    database,
    Role.caterer.rank(),
    (draft, caterer) => {
      draft.state.people.insert(caterer.id, Person { name: "Caterer", listing: :unlisted })
    },
  )
}

pub data Row { account: Account, turnout: Turnout, standing: Standing, is_me: Bool }

pub Row is fields.Fields

fn Row.new(db: State, member: Member, reader_id: Str) -> Row {
  Row {
    account: Account(db, member),
    turnout: attendance.turnout_of(db, member.id),
    standing: Standing(db, member.id),
    is_me: member.id == reader_id,
  }
}

export query list(staff: Staff) -> List<Row> {
  database.members().list().items.map(member => Row(database.state(), member, staff.id))
}

// Adds someone, and mails them a link. Until they've used it, inviting them again under the same
// name sends a new one.
//
// Checking the mail settings needs a port, which a transaction can't use. So this returns `After`,
// and Invitation's `save` is the transaction.
export mutation invite(_: Staff, name: Name, email: Text, role: Role) -> After<Invitation, ()> {
  account_mail.check_can_send()
  After(Invitation { name, email, role })
}

data Invitation { name: Name, email: Text, role: Role }

Invitation is backend.Change {
  fn save(self, staff: Staff, edit db: State, edit tx: Tx) {
    claim changes.keeps_names(old db, db)

    if tx.members.by_name(@email) is some(known) and (known.disabled or not known.invited) {
      fail calls.invalid("That address already has an account. Look for it on the list.")
    }

    member = password_reset.invite(edit tx, @email, members.as_staff(staff), database)
    if db.people.get(member.id) is some(invitee) {
      if name_key(invitee.name) != name_key(@name) {
        fail calls.invalid(
          "That address is {invitee.name}'s, who has already been invited.",
          field: "email",
        )
      }
    } else {
      db.people.insert(member.id, Person { name: @name, listing: :waiting })
    }

    give_role(staff, edit db, edit tx, member.id, @role)
  }
}

// Lets in someone who is waiting, takes back someone who has left, or changes a role.
export mutation admit(staff: Staff, edit db: State, edit tx: Tx, seen: Seen<Account>, role: Role) {
  claim changes.keeps_names(old db, db)

  id = checked_id(db, tx, seen)
  members.enable(edit tx, id, members.as_staff(staff), database)
  give_role(staff, edit db, edit tx, id, role)
}

// They're signed out and can't sign in, and their record stays.
export mutation take_off(staff: Staff, edit db: State, edit tx: Tx, seen: Seen<Account>) {
  claim changes.keeps_names(old db, db)

  id = checked_id(db, tx, seen)
  members.disable(edit tx, id, members.as_staff(staff), database)
  unlist(edit db, edit tx, id)
}

fn checked_id(db: State, tx: Tx, seen: Seen<Account>) -> Text {
  member = tx.members.get(seen.value.id) else fail calls.not_found()
  if member.id == tx.user_id {
    fail calls.forbidden("Only another caterer can change your role.")
  }

  seen.check_unchanged(Account(db, member))
  member.id
}

fn give_role(staff: Staff, edit db: State, edit tx: Tx, id: Str, role: Role) {
  members.set_role(edit tx, id, role.rank(), members.as_staff(staff), database)
  match role {
    :server => enlist(edit db, id)
    :caterer => unlist(edit db, edit tx, id)
  }
}

fn enlist(edit db: State, id: Str) {
  // Two who were saved with one name can each still be sent a new link.
  if db.is_listed(id) { return }
  set_listing(edit db, id, :listed)
  names.check_not_taken(db, id)
}

fn unlist(edit db: State, edit tx: Tx, id: Str) {
  if schedule.has_place_to_come(db, id, tx.now) {
    fail calls.invalid(
      "{db.name_of(id)} is booked for a party to come. Give their places to others first."
    )
  }

  handovers.end_offers_to(edit db, edit tx, id)
  set_listing(edit db, id, :unlisted)
}

fn set_listing(edit db: State, id: Str, listing: Listing) {
  _ = db.people.update(id, saved => {
    saved.listing = listing
    saved.revision += 1
  })
}
