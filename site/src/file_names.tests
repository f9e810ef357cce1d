expect file_stem("list_del() under an RCU reader") == "list_del-under-an-rcu-reader"
expect file_stem("") == "sketch"
