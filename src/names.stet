// Numbers branch names. A suite can have a hundred million of them, so this is most of the work.
//
// Most names are a *stem* and then a few digits, as `fs/ext4/inode.c:1` and `057`, or
// `0xffffffff81400` and `a3c`. Each stem has a block of numbers, and the digits pick one in it. A
// test lists a function's branches together, so a stem is looked up once for a whole run of names.
// Any other name is looked up whole, which is slower, but gives the same answers.
//
// Each core has its own Names. A Names changes only by following the one Journal, so they all give
// a name the same number.
part proofs/names

import masks
import ./catalog { spaces }
import ./numbering { Book, Entry, History, Spelling, lanes_of }
import ./rows { Block, Numbers, RowBuilder, block_bits, block_set, no_numbers }
import ./shapes { Shape, decimal_pair, hex_digit, hex_pair, shape_of }
import ./words

// Beyond this many stems, names can't be sharing them much, and new ones are looked up whole.
const default_max_stems = 1 << 14

const hint_count = 1 << 15

// Few addresses are branches, so a stem's 4,096 don't get a number each. The first digit picks a
// word of the block. The last two are sought among that word's 64 *lanes*, and pick the bit. Lane 0
// is for 00, and any other lane that holds 0 is free.
//
// A Page holds half of the lanes of each word. Most stems need only the lower half, and leaving the
// upper one out keeps more of them in the cache.
type Page = [[u8; 32]; 16]

fn empty_page() -> Page { [[0; 32]; 16] }

// A row has room for the numbers in this many blocks.
type BlockPosition = Int where 0 <= it < 1 << 28

type Stem {
  spelling: [u8; 64] = [0; 64],  // as much as fits
  size: Size = 0,
  shape: Shape = :whole,
  block: BlockPosition = 0,
  lower: Size = 0,  // the position of each of its pages, or 0 if it has none
  upper: Size = 0,
}

pub type Names {
  tables: Tables,
  hints: List<u16>,  // by a hash of a name's stem, the position of the last one seen
  progress: Progress = Progress {},
}
  claim @tables.is_valid()
  claim every name, _ in @tables.wholes() { @tables.history.is_whole(name) }
  claim @progress.spellings == @tables.history.spellings.size
  claim @progress.addresses == @tables.history.addresses.size

pub spec fn Names.history(self) -> History { @tables.history }

type Tables {
  max_stems: Size,
  known: List<Map<List<u8>, u32>>,     // by shape, each stem's position or each whole name's number
  stems: List<Stem> = [Stem {}],       // the first matches no name
  pages: List<Page> = [empty_page()],  // the first stays empty
  block_count: Size = 0,
  next_whole: Size = 0,  // the next number for a whole name, unless its block is full
  history: ProofOnly<History>,
}

// Stems, whole names and addresses, in the order that they get their numbers. Any may repeat.
pub type Journal {
  spellings: List<Spelling> = [],
  addresses: List<u32> = [],  // a stem's position times 4,096, plus the digits' value
}

// How much of the Journal a Names has followed.
pub type Progress { spellings: Size = 0, addresses: Size = 0 }

// The names on a line that have no number yet, and what they need from the Journal.
type Unknown { names: List<u8> = [], needs: Journal = Journal {} }
  claim words.is_open_line(@names)

pub fn Journal.new() -> Journal { Journal {} }

pub spec fn Journal.history(self, max_stems: Int) -> History {
  History { max_stems, spellings: @spellings, addresses: @addresses }
}

// Adds `needs`, and returns all that comes after `progress`.
pub fn Journal.exchange(edit self, progress: Progress, take needs: Journal) -> Journal {
  claim (old @spellings).is_prefix_of(@spellings) and (old @addresses).is_prefix_of(@addresses)
  claim progress.spellings <= @spellings.size
    and result.spellings == @spellings[progress.spellings..]
  claim progress.addresses <= @addresses.size
    and result.addresses == @addresses[progress.addresses..]

  @spellings.append(take needs.spellings)
  @addresses.extend(needs.addresses)
  Journal {
    spellings: copy @spellings[progress.spellings..],
    addresses: copy @addresses[progress.addresses..],
  }
}

pub fn Names.new(max_stems: Size = default_max_stems) -> Names {
  require max_stems <= u16.max_value()
  claim result.history() == History { max_stems }

  tables = Tables {
    max_stems,
    known: Shape.all.map(_ => Map()),
    history: proof_only(History { max_stems }),
  }

  Names { tables, hints: List.filled(hint_count, 0) }
}

// Adds the number of each name from `at` to the end of that line, and moves `at` there. `exchange`
// has to call that method of the one Journal.
pub fn Names.read_line(
  edit self,
  text: [u8],
  edit at: Size,
  edit found: RowBuilder,
  exchange: fn(Progress, take Journal) -> Journal,
) {
  claim words.is_line(text, old at, at) and (old self).history().leads_to(@history())
  claim if (old found).set() == no_numbers() { @history().numbers(text[old at..at], found.set()) }

  var unknown = @read_known(text, edit at, edit found)

  // A name may need a stem, then a lane, and then a number of its own if the lanes ran out.
  while not unknown.names.is_empty() {
    // Each of the line's words is either found or still unknown.
    invariant is_sorted_out(@history(), text, old at, (old found).set(), found.set(), unknown.names)

    spec (earlier, before, waiting) = (@history(), found.set(), unknown.names)
    @catch_up(replace(edit unknown.needs, Journal {}), exchange)
    var from: Size = 0
    unknown = @read_known(unknown.names, edit from, edit found)
    proof read_again(
      earlier,
      @history(),
      text,
      old at,
      (old found).set(),
      before,
      waiting,
      found.set(),
      unknown.names,
    )
  }

  proof if (old found).set() == no_numbers() {
    all_are_read(@tables, text, old at, (old found).set(), found.set(), unknown.names)
  }
}

inline fn Names.catch_up(
  edit self,
  take needs: Journal,
  exchange: fn(Progress, take Journal) -> Journal,
) {
  @follow(exchange(@progress, needs))
}

// Nothing calls this. It shows that if `exchange` does call that method, a reader's history is
// always a beginning of the Journal, whatever other readers have added meanwhile.
pub fn reader_keeps_to_journal(edit names: Names, edit journal: Journal, take needs: Journal) {
  spec before = (old journal).history((old names).history().max_stems)
  proved require names.history().leads_to(before)
  claim names.history() == journal.history(before.max_stems) and before.leads_to(names.history())

  names.catch_up(needs, (progress, take more) => journal.exchange(progress, more))
}

// Reads the names that have numbers, and returns the rest.
fn Names.read_known(edit self, text: [u8], edit at: Size, edit found: RowBuilder) -> Unknown {
  spec history = (old self).history()
  spec first = (old found).set()
  require at <= text.size
  claim @history() == history and at == words.line_end(text, old at)
  claim is_sorted_out(history, text, old at, first, found.set(), result.names)

  found.make_room(@tables.block_count)
  var unknown = Unknown {}
  spec line = Line { history, text, start: at, first }
  loop {
    invariant @history() == history and line.is_at(at, found.set(), unknown.names)

    at = @read_runs(text, at, edit found)
    if at == text.size or text[at] == '\n' {
      proof end_line(line, at, found.set(), unknown.names)
      return unknown
    }

    end = at + text[at..].find_in_or_end(spaces)
    spec so_far = found.set()
    if end == at {
      proof read_gap(history, text, at, so_far, at, so_far)
      at += 1
    } else if @read_name(text, at, end, edit found, edit unknown.needs) is some(next) {
      at = next
    } else {
      proof pass_unknown(line, at, end, so_far, unknown.names)
      unknown.add_name(text[at..end])
      at = end
    }
  }
}

// Reads the name from `at` to `end`, and perhaps more, and returns where it stopped. It leaves a
// hint that lets `read_runs` read the next with the same stem. If the name has no number yet, it
// says what that needs, and returns none.
fn Names.read_name(
  edit self,
  text: [u8],
  at: Size,
  end: Size,
  edit found: RowBuilder,
  edit needs: Journal,
) -> Size? {
  proved require words.is_word(text, at, end)
  claim @history() == (old self).history()
  claim if result is some(next) {
    is_read(@history(), text, at, (old found).set(), next, found.set())
  } else {
    @history().number_of(text[at..end]) is none and identical(found, old found)
  }

  name = text[at..end]
  match @tables.look_up(name) {
    :by_stem(position, number) => {
      @hints[hint_for(name)] = u16(position)
      found.add(number)
      proof read_word(
        @history(),
        text,
        at,
        (old found).set(),
        at,
        (old found).set(),
        end,
        found.set(),
      )
      return end
    }
    :whole => {
      if @tables.known[Int(Shape.whole)].position(name) is some(position) {
        return @read_wholes(text, at, end, position, edit found)
      }

      needs.add_spelling(name, :whole)
    }
    :needs_stem(shape) => needs.add_spelling(name, shape)
    :needs_lane(address) => needs.addresses.push(address)
  }

  none
}

type Lookup = by_stem(position: Size, number: Size) | whole | needs_stem(Shape) | needs_lane(u32)

inline fn Tables.look_up(self, name: [u8]) -> Lookup {
  proved require @is_valid()
  claim match result {
    :by_stem(_, number) => @history.number_of(name) == number
    :whole => @history.is_whole(name)
    :needs_stem(_) | :needs_lane(_) => @history.number_of(name) is none
  }

  (shape, value) = shape_of(name)
  if shape is :whole { return :whole }
  spelling = name[..name.size - shape.digits]
  position = @known[Int(shape)].get(spelling) else {
    return if @has_room_for_stem() { :needs_stem(shape) } else { :whole }
  }

  first = @stems[position].block * block_bits
  prove @history.book().entries.get(numbering.stem_in(name)) == Entry { position, first }
  if shape is not :address { return :by_stem(position, first + value) }
  word = value / 256
  lane = @lane_of(position, word, u8(value % 256))
  if lane < 64 { return :by_stem(position, first + word * 64 + lane) }
  if @free_lane(position, word) < 64 {
    :needs_lane(u32(Int(position) * 4096 + value))
  } else {
    :whole
  }
}

// Adds the whole name that's at `position` in its Map, and runs from `start` to `end` in the text.
// Then reads the known whole names after it, and returns where it stopped.
simd fn Names.read_wholes(
  self,
  text: [u8],
  start: Size,
  end: Size,
  position: Size,
  edit found: RowBuilder,
) -> Size {
  proved require @tables.has_whole_at(position, text, start, end)
  claim is_read(@history(), text, start, (old found).set(), result, found.set())

  wholes = @tables.known[Int(Shape.whole)]
  var from = start, at = end, last = position
  loop {
    invariant @tables.has_whole_at(last, text, from, at)
    invariant is_read(@history(), text, start, (old found).set(), from, found.set())

    spec before = found.set()
    found.add(wholes.value_at(last))
    proof {
      whole_number(@tables, text[from..at])
      read_word(@history(), text, start, (old found).set(), from, before, at, found.set())
    }

    if at == text.size or text[at] == '\n' { return at }
    from = at + 1
    name = text[from..from + text[from..].find_in_or_end(spaces)]
    if name.is_empty() { return at }

    // The Map is in the order that names were first seen, so one is often just after the last.
    soon = min(last + 3, wholes.size)
    last += 1
    while last < soon and wholes.key_at(last) != name { last += 1 }
    if last == soon { last = wholes.position(name) else return at }
    proof read_gap(@history(), text, start, (old found).set(), at, found.set())
    at = from + name.size
  }
}

fn Tables.has_room_for_stem(self) -> Bool { @stems.size <= @max_stems }

fn Journal.add_spelling(edit self, name: [u8], shape: Shape) {
  bytes = name[..name.size - shape.digits]
  if not (@spellings.last() is some(last) and last.shape == shape and last.bytes == bytes) {
    @spellings.push(Spelling { shape, bytes })
  }
}

fn Unknown.add_name(edit self, name: [u8]) {
  proved require words.is_word(name, 0, name.size)
  claim @names == old @names + name + [' ']

  @names.extend(name)
  @names.push(' ')
}

fn Names.follow(edit self, news: Journal) {
  claim @history() == (old self).history().then(news.spellings, news.addresses)

  @tables.add_spellings(news.spellings)
  @tables.add_addresses(news.addresses)

  // `read_wholes` trusts any whole name that it finds, so none may also have a number by its stem.
  if not @tables.has_only_true_wholes(news) { panic("the journal gives a name two numbers") }
  proof wholes_stay_whole(old @tables, @tables, news.spellings, news.addresses)
  @progress.spellings += news.spellings.size
  @progress.addresses += news.addresses.size
}

fn Tables.has_only_true_wholes(self, news: Journal) -> Bool {
  proved require @is_valid()
  claim if result { are_true_wholes(news.spellings, @history) }

  for spelling in news.spellings {
    if spelling.shape is :whole and @look_up(spelling.bytes) is not :whole { return false }
  }

  true
}

fn Tables.add_spellings(edit self, spellings: [Spelling]) {
  proved require @is_valid()
  claim @is_valid() and @history == (old @history).then(spellings, [])

  for spelling in spellings { @add_spelling(spelling) }
}

fn Tables.add_spelling(edit self, spelling: Spelling) {
  proved require @is_valid()
  claim @is_valid() and @history == (old @history).then([spelling], [])

  is_new = not @known[Int(spelling.shape)].has(spelling.bytes)
  if is_new and spelling.shape is :whole {
    @add_whole(spelling)
  } else if is_new and @has_room_for_stem() {
    @add_stem(spelling)
  } else {
    @history = proof_only(@history.then([spelling], []))
  }
}

inline fn Tables.new_block(edit self) -> Size {
  @block_count += 1
  @block_count - 1
}

fn Tables.add_whole(edit self, name: Spelling) {
  spec book = (old @history).book()
  proved require @is_valid() and name.shape is :whole and not book.entries.has(name)
  claim @is_valid() and @history == (old @history).then([name], [])

  if @next_whole % block_bits == 0 { @next_whole = @new_block() * block_bits }
  @known[Int(Shape.whole)][name.bytes] = u32(@next_whole)
  @next_whole += 1
  @history = proof_only(@history.then([name], []))
}

fn Tables.add_stem(edit self, spelling: Spelling) {
  spec book = (old @history).book()
  require shapes.is_stem(spelling.shape, spelling.bytes)
  proved require @is_valid() and @has_room_for_stem() and not book.entries.has(spelling)
  claim @is_valid() and @history == (old @history).then([spelling], [])

  @known[Int(spelling.shape)][spelling.bytes] = u32(@stems.size)
  stem = Stem {
    spelling: first_64(spelling.bytes),
    size: spelling.bytes.size,
    shape: spelling.shape,
    block: @new_block(),
    lower: if spelling.shape is :address { @new_page() } else { 0 },
  }

  @stems.push(stem)
  prove have_own_pages(@stems, @pages)
  prove have_lanes(@stems, @pages, @history.addresses) by {
    unused_stem(@history.addresses, old @stems.size)
  }

  @history = proof_only(@history.then([spelling], []))
}

fn first_64(bytes: [u8]) -> [u8; 64] {
  claim if bytes.size <= 64 { result[..bytes.size] == bytes }

  var first = [u8(0); 64]
  for k, byte in bytes.first_items(64) { first[k] = byte }
  first
}

inline fn Tables.new_page(edit self) -> Size {
  @pages.push(empty_page())
  @pages.size - 1
}

simd fn Tables.add_addresses(edit self, addresses: [u32]) {
  proved require @is_valid()
  claim @is_valid() and @history == (old @history).then([], addresses)

  for address in addresses { @add_address(address) }
}

inline fn Tables.add_address(edit self, address: u32) {
  proved require @is_valid()
  claim @is_valid() and @history == (old @history).then([], [address])

  (position, word, ending) = (address / 4096, address / 256 % 16, u8(address % 256))
  lane = @free_lane(position, word)
  if lane < 64 and @lane_of(position, word, ending) == 64 {
    if lane >= 32 and @stems[position].upper == 0 { @add_upper_page(position) }
    set_lane(edit @pages, @stems, position, word, lane, ending)
  }

  proof numbering.lanes_after(@history.addresses, address)
  prove have_lanes(@stems, @pages, @history.addresses + [address])
  @history = proof_only(@history.then([], [address]))
}

fn Tables.add_upper_page(edit self, position: Size) {
  require position < @stems.size
  proved require @is_valid() and @stems[position].upper == 0
  claim @is_valid() and @history == old @history and @stems.size == old @stems.size

  @stems[position].upper = @new_page()
  prove spell(@known, @stems, @history.book())
  prove have_own_pages(@stems, @pages)
}

inline fn set_lane(
  edit pages: [Page],
  stems: [Stem],
  position: Size,
  word: Size,
  lane: Size,
  ending: u8,
) {
  proved require have_own_pages(stems, pages) and lane < 64
  claim have_own_pages(stems, pages)
  claim every i, stem in stems {
    every w in 0..16 {
      every k in 0..64 {
        stem.lane(pages, w, k)
          == if i == position and w == word and k == lane {
            ending
          } else {
            stem.lane(old pages, w, k)
          }
      }
    }
  }

  page = if lane < 32 { stems[position].lower } else { stems[position].upper }
  if page == 0 { panic("only an address's stem is given lanes") }
  pages[page][word][lane % 32] = ending
}

// Returns 64 if there's none.
inline fn Tables.free_lane(self, position: Size, word: Size) -> Int {
  require position < @stems.size, word < 16
  proved require @is_valid()
  claim result == lanes_of(@history.addresses, position, word).size

  mask = @lanes_with(@stems[position], word, 0)
  spec lanes = lanes_of(@history.addresses, position, word)
  prove every lane in 0..64 { has_bit(mask & ~1, lane) == (lane >= lanes.size) }
  masks.first_set_bit(mask & ~1)
}

// Returns 64 if the ending has none.
inline fn Tables.lane_of(self, position: Size, word: Size, ending: u8) -> Int {
  require position < @stems.size, word < 16
  proved require @is_valid()
  claim result == (lanes_of(@history.addresses, position, word).find(ending) else 64)

  mask = @lanes_with(@stems[position], word, ending)
  spec lanes = lanes_of(@history.addresses, position, word)
  prove is_mask_of(mask, lanes, ending)
  masks.first_set_bit(mask)
}

inline fn Tables.lanes_with(self, stem: Stem, word: Size, ending: u8) -> u64 {
  claim every lane in 0..64 {
    has_bit(result, lane) == (stem.lane(@pages, word, lane) == ending)
  }

  (lower, upper) =
    (matches(@pages[stem.lower][word], ending), matches(@pages[stem.upper][word], ending))

  lower | (upper <<% 32)
}

inline fn matches(lanes: [u8; 32], ending: u8) -> u64 {
  claim every k in 0..64 { has_bit(result, k) == (k < 32 and lanes[k] == ending) }

  masks.bitmask_x32(k => lanes[k] == ending)
}

// Hashes all but the last three bytes of a name, or enough of them to tell most stems apart.
inline fn hint_for(name: [u8]) -> Size {
  require name.size >= 3

  size = name.size - 3
  mixed = if size >= 8 {
    name.load_le64(0)
      +% name.load_le64((size - 8) / 2).rotate_left(21)
      +% name.load_le64(size - 8).rotate_left(42)
  } else {
    name[..size].load_le64_padded()
  }

  Int(((mixed +% u64(size)) *% 0x9e37_79b9_7f4a_7c15) >> 49)
}

// Reads names for as long as the hints lead to their stems and they have numbers, and returns where
// it stopped. That may be at a space, but it's never past the end of the line.
simd fn Names.read_runs(self, text: [u8], start: Size, edit found: RowBuilder) -> Size {
  require start <= text.size
  claim is_read(@history(), text, start, (old found).set(), result, found.set())

  hints = @hints[..hint_count]
  var at = start
  while at + 64 <= text.size {
    invariant is_read(@history(), text, start, (old found).set(), at, found.set())

    var first = [u8(0); 64]
    for k in 0..64 {
      invariant every j in 0..k { first[j] == text[at + j] }

      first[k] = text[at + k]
    }

    size = size_of_first(first)
    if size < 3 or size == 64 or text[at + size] is not ' ' | '\t' { return at }

    position = hints[hint_for(text[at..at + size])]
    stem = @tables.stems[position]
    if stem.size + stem.shape.digits != size or stem.size > 63 { return at }
    if differ(first, stem.spelling, first_bits(stem.size)) { return at }

    spec (from, before) = (at, found.set())
    edit block = found.block(stem.block)
    spec had = block_set(stem.block, block)
    can_go_on = if stem.shape is :address {
      @tables.read_addresses(position, first, size, text, edit at, edit block)
    } else {
      @tables.read_lines(position, first, size, text, edit at, edit block)
    }

    spec has = block_set(stem.block, block)
    proof read_block(
      @history(),
      text,
      start,
      (old found).set(),
      from,
      before,
      at,
      found.set(),
      had,
      has,
    )
    if not can_go_on { return at }
  }

  at
}

// Reads a run of addresses, which goes on while names have the first one's stem, and its space in
// the same place. Returns false if it stops at a name that it can't read, or too near the end.
inline fn Tables.read_addresses(
  self,
  position: Size,
  first: [u8; 64],
  size: Size,
  text: [u8],
  edit at: Size,
  edit block: Block,
) -> Bool {
  require position < @stems.size, size == @stems[position].size + @stems[position].shape.digits
  spec had = block_set(@stems[position].block, old block)
  proved require @is_valid() and @stems[position].shape is :address
  proved require @stems[position].begins(first, 0) and @stems[position].begins(text, at)
  claim is_read(@history, text, old at, had, at, block_set(@stems[position].block, block))

  stem = @stems[position]
  alike = first_bits(stem.size) | (u64(1) << size)
  lower = @pages[stem.lower]
  loop {
    invariant stem.begins(text, at)
      and is_read(@history, text, old at, had, at, block_set(stem.block, block))

    word = hex_digit(text[at + size - 3])
    ending = hex_pair(text, at + size - 2)
    if word >= 16 or ending >= 256 { return false }
    lanes = if stem.upper == 0 {
      matches(lower[word], u8(ending))
    } else {
      @lanes_with(stem, word, u8(ending))
    }

    if lanes == 0 { return false }
    spec before = block_set(stem.block, block)
    block[word] |= lanes & (0 -% lanes)
    proof {
      lane = masks.first_set_bit(lanes)
      prove lanes & (0 -% lanes) == u64(1) << lane
      first_lane(self, position, word, u8(ending), lane)
      name_in_run(self, position, text, at, 256 * word + ending)
      read_word(@history, text, old at, had, at, before, at + size, block_set(stem.block, block))
      read_gap(@history, text, old at, had, at + size, block_set(stem.block, block))
    }

    at += size + 1
    if at + 64 > text.size { return false }
    if not stem.begins_again(first, alike, text, at) { return true }
  }
}

// The same, for names that end in line numbers.
inline fn Tables.read_lines(
  self,
  position: Size,
  first: [u8; 64],
  size: Size,
  text: [u8],
  edit at: Size,
  edit block: Block,
) -> Bool {
  require position < @stems.size, size == @stems[position].size + @stems[position].shape.digits
  spec had = block_set(@stems[position].block, old block)
  proved require @is_valid() and @stems[position].shape is not :address
  proved require @stems[position].begins(first, 0) and @stems[position].begins(text, at)
  claim is_read(@history, text, old at, had, at, block_set(@stems[position].block, block))

  stem = @stems[position]
  alike = first_bits(stem.size) | (u64(1) << size)

  // A short line has no hundreds digit. The byte in that place is its stem's, and counts as 0.
  zero = if stem.shape is :line { '0' } else { text[at + size - 3] }
  loop {
    invariant stem.begins(text, at)
      and is_read(@history, text, old at, had, at, block_set(stem.block, block))

    hundreds = Int(text[at + size - 3] -% zero)
    value = hundreds * 100 + decimal_pair(text, at + size - 2)
    if value >= 1000 { return false }
    spec before = block_set(stem.block, block)
    block[value / 64] |= u64(1) << (value % 64)
    proof {
      name_in_run(self, position, text, at, value)
      read_word(@history, text, old at, had, at, before, at + size, block_set(stem.block, block))
      read_gap(@history, text, old at, had, at + size, block_set(stem.block, block))
    }

    at += size + 1
    if at + 64 > text.size { return false }
    if not stem.begins_again(first, alike, text, at) { return true }
  }
}

// `alike` has a bit for each byte of the stem, and one for the space after its digits.
inline fn Stem.begins_again(self, first: [u8; 64], alike: u64, text: [u8], at: Size) -> Bool {
  require at + 64 <= text.size
  proved require @begins(first, 0)
  proved require every k in 0..64 {
    has_bit(alike, k) == (k < @size or k == @size + @shape.digits)
  }

  claim if result { @begins(text, at) }

  not differ(text[at..at + 64], first, alike)
}

// Says whether any of the chosen bytes differ.
inline fn differ(a: [u8], b: [u8; 64], chosen: u64) -> Bool {
  require a.size == 64
  claim result or every k in 0..64 {
    if has_bit(chosen, k) { a[k] == b[k] }
  }

  unequal = masks.bitmask_x64(k => a[k] != b[k])

  unequal & chosen != 0
}

inline fn first_bits(count: Size) -> u64 {
  require count < 64
  claim every k in 0..64 { has_bit(result, k) == (k < count) }

  (u64(1) << count) - 1
}

// Returns the place of the first space or control character, or 64.
inline fn size_of_first(bytes: [u8; 64]) -> Size {
  claim result <= 64 and every k in 0..result { bytes[k] > ' ' }

  masks.first_set_bit(masks.bitmask_x64(k => bytes[k] <= ' '))
}
