test "accounts are one person's if their names read the same" {
  var names = Names()
  names.put("1", "Ann Lee")
  names.put("2", each("ann lee", " Ann  Lee", "Ann\u{a0}Lee", "An\u{200b}n Lee"))
  names.put("3", each("Ann Lea", "Annl Ee", "Ann Lée"))
  expect accounts_of(names, each("1", "2")) == ["1", "2"]
  expect accounts_of(names, "3") == ["3"]
}
