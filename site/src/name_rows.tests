fn rows_within(most: Int, name: Str) -> List<Text> {
  wrap(name, text => text.trim().char_count() <= most).map(row => row.text)
}

test "a name breaks after a space or a hyphen if it can, and else between whole letters" {
  expect rows_within(21, "Marie-Ève Thériault-Beauchamp") == ["Marie-Ève Thériault-", "Beauchamp"]
  expect rows_within(19, "Mohammed Abdelrahman") == ["Mohammed ", "Abdelrahman"]
  expect rows_within(20, "Mohammed Abdelrahman") == ["Mohammed Abdelrahman"]
  expect rows_within(4, "Rene\u{301}e") == ["Ren", "e\u{301}e"]
}

test "a card's rows make up the whole name, and each one fits" (name: Text) {
  most = each(1, 3, 8)
  rows = rows_within(most, name)
  expect rows.join("") == name and rows.all(row => row.trim().char_count() <= most)
}
