import test_tabs { css, open_tab }
import ./examples { Example }
import ./helpers { paste_sketch }

with test_tabs

test "the page marks the lines of each example as worked out by hand" {
  tab = open_tab("/")
  for (example, marks) in [
    (Example.delete, "✓✗✓ ✓✓✗✗✓✓"),
    (Example.free, "✗✗ ✓✗!"),
    (Example.push, "✗✗ ✓✗✓"),
    (Example.reverse_list, "✓✓ ✓✓✓✓ ✓✓✓✓ ✓✓✓✓"),
    (Example.rotate, "✓✓✓ ✓✓✓✓"),
  ] {
    paste_sketch(tab, example.text)
    expect tab.texts(css(".margin .sign")).join("") == marks.replace(" ", "")
  }
}

test "the page judges every kind of expectation, both ways" {
  tab = open_tab("/")
  sketch = `
    struct node { next, prev }
    node a { next = b }, b { prev = a }, c { next = c, prev = POISON }
    root a, c, p = NULL
    expect a visits a, b
    expect a reaches NULL
    expect prev mirrors next from a
    expect c loops
    expect p == NULL
    expect c->prev != NULL
    expect nothing dangling
    expect a visits a
    expect c reaches NULL
    expect prev mirrors next from c
    expect a loops
    expect p != NULL
    expect c->prev == ?
    `
  paste_sketch(tab, sketch)
  expect tab.texts(css(".margin .sign")).join("") == "✓".repeat(7) + "✗".repeat(6)
}
