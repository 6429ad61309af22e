// Numbers branch names. A suite can have a hundred million of them, so this is most of the work.
//
// Names are numbered as they're first seen, and tests tend to list neighboring branches in the same
// order. So after one name is looked up, the text that follows is compared with the names that
// follow it here, and a whole run is usually recognized with no hashing.

const spaces = ascii_set_where(byte => byte.is_space())

pub type Names {
  numbers: Map<List<u8>, u32> = Map(),
  spellings: List<u8> = [],  // every name in order, each followed by a space
  ends: List<Size> = [],     // where each name's space is
}

pub fn Names.new() -> Names { Names {} }

// Returns the number of `name`, which is the next unused one if it's new. It has to be one word.
pub fn Names.add(edit self, name: [u8]) -> ignorable u32 {
  unused = u32(@ends.size)
  number = @numbers.get_or_insert(name, unused)
  if number == unused {
    @spellings.extend(name)
    @ends.push(@spellings.size)
    @spellings.push(' ')
  }

  number
}

// Returns the numbers of the known words in `text`, and passes `on_unknown` the start and end of
// each other word.
pub fn Names.look_up(self, text: [u8], on_unknown: fn(Int, Int)) -> List<u32> {
  var found = List<u32>(), at = text.skip(0, spaces)
  while at < text.size {
    var end = at + text[at..].find_in_or_end(spaces)
    if @numbers.get(text[at..end]) is some(number) {
      found.push(number)
      end += @follow_run(number, text[end..], edit found)
    } else {
      on_unknown(at, end)
    }

    at = text.skip(end, spaces)
  }

  found
}

// Adds the names after `number` that `rest` goes on with, and returns how many bytes they take. A
// name counts only if its space matches too, since otherwise the word in `rest` may be longer.
fn Names.follow_run(self, number: u32, rest: [u8], edit found: List<u32>) -> Int {
  start = @ends[number]
  matched_end = start + rest.common_prefix(@spellings[start..]).size
  var last = number
  while last + 1 < @ends.size and @ends[last + 1] < matched_end {
    last += 1
    found.push(last)
  }

  @ends[last] - start
}
