// Words each command's answer. A line has one fact, so that grep and awk can pick it out.
import bitset { BitSet }
import ./catalog { Test }

// Tests with the same coverage are listed as equal to the first of them, which then stands for them
// all. Otherwise a few thousand copies of one test would take millions of lines.
pub fn write_map<E>(tests: [Test], subsets: [BitSet], add: fn([u8]) fails E) {
  firsts = List.filled_by(tests.size, i => first_equal(subsets, i))
  for outer, outer_test in tests {
    if firsts[outer] != outer {
      add("{outer_test.name} equals {tests[firsts[outer]].name}\n")
      continue
    }

    var lines = ""
    for inner in subsets[outer].iter() {
      if inner != outer and firsts[inner] == inner {
        lines.add("{outer_test.name} contains {tests[inner].name}\n")
      }
    }

    add(lines)
  }
}

fn first_equal(subsets: [BitSet], position: Int) -> Int {
  for inner in subsets[position].iter() {
    if subsets[inner].has(position) { return inner }
  }

  panic("every test contains itself")
}
