expect wrap("one two three", 7) == ["one two", "three"]
expect wrap("a ééééé b", 3) == ["a", "ééé", "éé", "b"]

expect wrap("链 表 e\u{301}e\u{301}e\u{301}e\u{301}", 3)
  == ["链", "表", "e\u{301}".repeat(3), "e\u{301}"]

expect wrap("  ", 3).is_empty()
