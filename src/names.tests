test "names that can be told apart stay apart" {
  names = ["ann", "Ann", "an n", "an  n", "a\u{301}nn", "a\u{300}nn", "\u{ff41}nn", "ann-", "anna"]
  expect Set.of(names.map(name => key(name))).size == names.size
}

test "nothing invisible counts, at either end of a name or inside it" {
  hidden = each("\u{ad}", "\u{200b}", "\u{200d}", "\u{2060}", "\u{fe0f}", "\u{feff}")
  expect key("{hidden} {hidden}Jose{hidden}\u{301}{hidden}\u{3000}{hidden}") == "Jos\u{e9}"
}
