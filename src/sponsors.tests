import ./party { Party }
import ./place { Mark }

// Ada has sent Bisi to one party a week, with these results, oldest first.
fn sent_weekly(marks: [Mark]) -> State {
  var db = State {}
  for week, mark in marks {
    (id, starts) = (Text("{week}"), Moment.epoch() + 168h * week)
    db.parties.insert(id, Party {
      title: "Party",
      venue: "Ikeja",
      starts,
      ends: starts + 6h,
      pay: 0,
      note: "",
    })

    db.places.insert(id, Place { party_id: id, holder_id: "bisi", sponsor_id: "ada", mark })
  }

  db
}

test "however long a record is, a no-show among its last three ends trust" {
  (length, since) = (each(4, 15, 200), each(0..=3))
  var marks = List.filled(length, Mark.came)
  marks[length - 1 - since] = :no_show
  db = sent_weekly(marks)
  expect is_trusted(db, "ada") == (since == 3)
  expect outcomes_of(db, "ada").size == length and outcomes_of(db, "bisi").is_empty()
}

test "two stand-ins at one party count as two" {
  var db = sent_weekly([:came, :came])
  expect not is_trusted(db, "ada")
  db.places.insert("2", Place { party_id: "1", holder_id: "chidi", sponsor_id: "ada", mark: :came })
  expect is_trusted(db, "ada")
}
