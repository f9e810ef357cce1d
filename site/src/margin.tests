import ./examples { Example }
import ./sketch { read_sketch }
import ./story { tell }

test "each step, expectation and mistake has a note" {
  found = notes(tell(read_sketch(Example.free.text + "first = d\noops\nexpect first == d at end")))
  expect found.map(note => "{note.line}{note.mark.symbol}").join(" ")
    == "10✗ 11✗ 13✓ 14✗ 15! 16· 17? 18–"
  expect found[0].text == "It's first broken after line 14."
  expect found.filter(note => note.has_lost and note.has_dangling).map(note => note.line)
    == [14, 15]
}
