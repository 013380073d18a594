// Each letter is one weekend's stand-in, oldest first: "c" came, and "x" didn't.
fn weekly(letters: Str) -> List<Outcome> {
  List.filled_by(letters.size, week => Outcome {
    at: Moment.epoch() + 168h * week,
    came: letters[week] == 'c',
  })
}

test "it takes three stand-ins, and the last three have to have come" {
  expect is_trusted(weekly(each("ccc", "cccc", "xccc", "xxxxccc")))
  expect not is_trusted(weekly(each("", "c", "cc", "cccx", "cccxc", "cccxcc", "xxx")))
}

test "the last three go by when the parties began, whatever order they're given in" {
  expect last_three(weekly("xxccx").reversed()) == [false, true, true]
  expect last_three(weekly("xc")) == [true, false]
  expect is_trusted(weekly("xccc").reversed())
}

test "a tie never hides a no-show" {
  var same_party = List.filled(3, Outcome { at: Moment.epoch(), came: true })
  same_party.insert(each(0..4), Outcome { at: Moment.epoch(), came: false })
  expect not is_trusted(same_party)
}
