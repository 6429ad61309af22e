// Finds the tests that the user asked for by name.
import ./catalog { Test }

// Each name is listed once, in the order that it was first given.
pub data UnknownNames { names: List<Text> }

// Returns whether each test is named, or fails if some name isn't a test's.
pub fn find_asked(tests: [Test], names: [Text]) -> List<Bool> {
  claim succeeds == every name in names {
    any listed in tests { listed.name == name }
  }

  claim if succeeds {
    result.size == tests.size and every i, listed in tests { result[i] == names.has(listed.name) }
  }

  wanted = Set.of(names)
  asked = tests.map(listed => wanted.has(listed.name))
  found = Set.of(tests.filter(listed => wanted.has(listed.name)).map(listed => listed.name))
  unknown = wanted.keys().filter(name => not found.has(name))
  if not unknown.is_empty() { fail UnknownNames { names: unknown } }
  asked
}
