import test_tabs { css, open_tab }
import ./call_model { Recipe }
import ./sketch { read_sketch }

test "the forms in the help make a sketch with no mistakes" {
  expect read_sketch(Form.all.map(form => form.code).join("\n")).mistakes.is_empty()
}

test "the help opens and closes" with test_tabs {
  tab = open_tab("/")
  tab.click("Syntax")
  expect tab.is_visible("expect nothing lost") and tab.count(css("dialog")) == 1
  tab.press("escape")
  expect tab.count(css("dialog")) == 0
}

test "the help says when a reader is already there, and how to make her go round" with test_tabs {
  tab = open_tab("/")
  tab.click("Syntax")
  expect tab.has_text(css("dialog"), "“already there”")
  expect tab.is_visible("expect reader->next reaches head")
}

test "the help gives the list declarations, every call and “between lines”" with test_tabs {
  tab = open_tab("/")
  tab.click("Syntax")
  forms = tab.texts(css("dialog dt"))
  calls = Recipe.all.map(recipe => "{recipe.function}(")
  for wanted in calls + ["LIST_HEAD(h)", "ring(", "struct list_head link", "between lines"] {
    expect forms.any(form => form.contains(wanted))
  }

  expect tab.texts(css("dialog dd")).has("N->prev=e, e->next=N, e->prev=P, P->next=e")
}

test "the help says how the poisons compare" with test_tabs {
  tab = open_tab("/")
  tab.click("Syntax")
  expect tab.has_text(css("dialog"), "LIST_POISON1 and LIST_POISON2 differ for ==, != and reaches")
}
