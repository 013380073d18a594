test "capitals and extra spaces don't make a different name" {
  typed = each("bisi ade", "BISI ADE", " Bisi Ade ", "Bisi   Ade", "Bisi\u{a0}Ade\t")
  expect name_key(typed) == name_key("Bisi Ade")
  expect name_key("ṢỌLÁ") == name_key("Ṣọlá")
}

test "tone marks, dots and where the words part do" {
  expect name_key(each("Bísí Ade", "Bisi Adẹ", "Bisi Ade.", "BisiAde", "Bis iAde", "Bisi"))
    != name_key("Bisi Ade")
}

test "a marked letter is the same whether a keyboard sends it as one character or several" {
  expect name_key("Bi\u{301}si\u{301}") == name_key("B\u{ed}s\u{ed}")
  expect name_key("O\u{301}\u{323}la") == name_key("\u{1ecc}\u{301}la")
}

test "any text has a key, which more spaces don't change" (name: Text) {
  expect name_key(" {name.replace(" ", "  ")} ") == name_key(name)
}
