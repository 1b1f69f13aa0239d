fn named(name: Str) -> Singer {
  Singer { id: "1", name, is_host: false, is_you: false, is_stand_in: false, is_away: false }
}

test "a long name keeps as much as fits under a figure, in any alphabet" {
  (name, shown) = each(
    ("Alexandria", "Alexandria"),
    ("Christopher Lee", "Christoph…"),
    ("Александра Петрова", "Александр…"),
    ("Éléonore-Marie", "Éléonore-…"),
    ("          Bob", "Bob"),
  )
  expect short_name(named(name)) == shown
}
