// Says which lines of the source a branch is on, by its spelling or by a file of places.
import ./catalog { Problem }
import ./suite { BadLine }

pub data Place { branch: Str, path: Str, line: Int } where line >= 1

// A path may have colons too, so `a:1:2` is on line 1 of `a`, and on line 2 of `a:1`.
pub fn spelled_in(branch: Str) -> List<Place> {
  claim every place in result {
    place.branch == branch and spells(branch, place.path, place.line)
  }

  claim every colon in 0..branch.size {
    every line: Int {
      if spells(branch, branch.bytes[..colon], line) {
        any place in result {
          place.path.bytes == branch.bytes[..colon] and place.line == line
        }
      }
    }
  }

  var found = List<Place>()
  for colon, byte in branch.bytes {
    if byte == ':' and line_after(branch, colon) is some(line) {
      found.push(Place { branch, path: branch[..colon], line })
    }
  }

  found
}

// The word is `PATH:LINE`, or begins `PATH:LINE:`.
pub spec fn spells(word: [u8], path: [u8], line: Int) -> Bool {
  end = path.size + 1 + decimal(max(line, 0)).size
  line >= 1
    and end <= word.size
    and word[..path.size] == path
    and word[path.size] == ':'
    and word[path.size + 1..end] == decimal(line)
    and (end == word.size or word[end] == ':')
}

// Reads the LINE that follows this colon, as far as the next colon or the end of the word.
fn line_after(word: [u8], colon: Size) -> Int? {
  require word.get(colon) == ':'
  claim every line: Int { (result == line) == spells(word, word[..colon], line) }

  read_line_number(word[colon + 1..].cut(':').0)
}

fn read_line_number(digits: [u8]) -> Int? {
  claim every line: Int { (result == line) == (line >= 1 and digits == decimal(line)) }

  proof one_decimal(digits)
  if digits.starts_with("0") { none } else { digits.parse_digits(10) }
}

// Each line is blank or `BRANCH PATH:LINE`.
pub fn read_places(text: [u8]) -> List<Place> {
  var found = List<Place>()
  for index, line in suite.whole_lines(text) {
    if line.trim().is_empty() { continue }
    found.push(read_place(line) catch problem { fail BadLine { number: index + 1, problem } })
  }

  found
}

fn read_place(text: [u8]) -> Place {
  [branch, spelling] = text.words_n(3) else fail Problem.bad_place
  (path, some(digits)) = spelling.cut_last(':') else fail Problem.bad_place
  line = read_line_number(digits) else fail Problem.bad_place
  if path.is_empty() { fail Problem.bad_place }
  Place { branch: catalog.read_name(branch), path: catalog.read_path(path), line }
}
