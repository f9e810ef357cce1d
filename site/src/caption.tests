expect wrap("one two three", 7) == ["one two", "three"]
expect wrap("a ééééé b", 3) == ["a", "ééé", "éé", "b"]
expect wrap("  ", 3).is_empty()

expect file_stem("list_del() under an RCU reader") == "list_del-under-an-rcu-reader"
expect file_stem("") == "sketch"
