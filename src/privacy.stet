// Proves that another server's phone number makes no difference to what someone is sent. Nothing
// calls this code. Add a function for each new query that doesn't take `Staff`.
import calls { Edit }
import server/backend { Now, Tx, User }
import server/private_rows { Private }
import ./account
import ./contacts { Contact }
import ./person { Phone }
import ./places
import ./records
import ./roles
import ./state { State }

type Reply<T, E> = sent(T) | refused(E)

fn reply<T: Owned, E>(call: fn() -> T fails E) -> Reply<T, E> {
  :sent(call() catch refusal { return :refused(refusal) })
}

pub data Secret { owner_id: Text, phone: Phone }

inline fn is_hidden<T: Owned, E>(
  edit db: State,
  user: User,
  secret: Secret,
  ask: fn(State) -> T fails E,
) -> ProofOnly<Bool> {
  if user.id == secret.owner_id or roles.is_caterer(user.role) { return proof_only(true) }

  before = reply(() => ask(db))
  db.phones.put(secret.owner_id, Private(secret.owner_id, secret.phone))
  after = reply(() => ask(db))
  proof_only(identical(before, after))
}

pub fn contacts_hide_numbers(
  edit db: State,
  user: User,
  secret: Secret,
  id: Text?,
) -> ProofOnly<Bool> fails nothing {
  claim result

  is_hidden(edit db, user, secret, it => contacts.get(user, it, id))
}

pub fn me_hides_numbers(edit db: State, user: User, secret: Secret) -> ProofOnly<Bool>
    fails nothing {
  claim result

  is_hidden(edit db, user, secret, it => account.me(user, it))
}

pub fn mine_hides_numbers(edit db: State, user: User, secret: Secret, now: Now) -> ProofOnly<Bool>
    fails nothing {
  claim result

  is_hidden(edit db, user, secret, it => places.mine(user, it, now))
}

pub fn candidates_hide_numbers(
  edit db: State,
  user: User,
  secret: Secret,
  now: Now,
  id: Text,
) -> ProofOnly<Bool> fails nothing {
  claim result

  is_hidden(edit db, user, secret, it => places.candidates(user, it, now, id))
}

pub fn records_hide_numbers(
  edit db: State,
  user: User,
  secret: Secret,
  now: Now,
  id: Text?,
) -> ProofOnly<Bool> fails nothing {
  claim result

  is_hidden(edit db, user, secret, it => records.get(user, it, now, id))
}

// An edit is compared with what's saved, so its refusal could otherwise confirm a guess.
pub fn editing_hides_numbers(
  edit db: State,
  edit tx: Tx,
  secret: Secret,
  id: Text?,
  change: Edit<Contact>,
) -> ProofOnly<Bool> fails nothing {
  claim result

  if tx.user_id == secret.owner_id or roles.is_caterer(tx.role) { return proof_only(true) }

  var unchanged = copy db
  db.phones.put(secret.owner_id, Private(secret.owner_id, secret.phone))

  // allow(lost-edit): only the reply matters.
  before = reply(() => contacts.update(edit unchanged, edit tx, id, change))
  after = reply(() => contacts.update(edit db, edit tx, id, change))
  proof_only(identical(before, after))
}
