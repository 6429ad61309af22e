// Reads a suite, which can be gigabytes long, a piece at a time.
//
// A file is divided into stretches, and each core reads its own. A piece is small enough to still
// be in that core's cache when it's parsed. A pipe has to be read in order, on one core.
import cores
import io
import ./catalog { Problem }
import ./suite { BadLine, Loader, Part, Suite, ready_size }

// A line that's longer than `piece` is still read whole.
pub data Sizes { piece: Positive = 384 << 10, least_stretch: Positive = 1 << 20 }

type Positive = Int where it > 0

// More readers than this would wait for memory, and each has its own tables.
const max_readers = 16

// Holds the lines that begin from `start` up to `end`.
data Stretch { start: Size, end: Size }

// Hands out a file's stretches in order. They get shorter, so that the readers finish together.
type Dealer { next: Size = 0, end: Size, readers: Positive, least: Positive }

locked port Stretches = Dealer { deal, stop }

fn Dealer.deal(edit self) -> Stretch? {
  if @next >= @end { return none }
  start = @next
  @next = min(start + max((@end - start) / (3 * @readers), @least), @end)
  Stretch { start, end: @next }
}

fn Dealer.stop(edit self) { @next = @end }

// With no path this is standard input, or none if that isn't a file.
fn open(path: Path?) -> io.File? {
  if path is some(named) { io.open(named) } else { io.open_stdin() }
}

// A pipe can have several names, such as - and /dev/stdin, but only the first read gets its text.
pub fn are_one_pipe(first: Path?, second: Path?) -> Bool {
  pipe_at(first) is some(one) and pipe_at(second) is some(other) and one.is_same_file(other)
}

fn pipe_at(path: Path?) -> io.Stat? {
  stat = try io.stat(path else "/dev/stdin")
  if stat.kind is :pipe { stat } else { none }
}

// Reads a short input at once. Unlike a Reader, a File begins again if it's rewritten meanwhile.
pub fn read_whole(path: Path?) -> List<u8> {
  file = open(path) else return io.read_stdin()
  file.read_all()
}

// Reads standard input if there's no path. Each core gets its own state from `new_state`, and
// passes it to `read_row`, which has to read from the given place to the end of that line.
pub fn read_suite<S, R: Copy + Owned>(
  path: Path?,
  new_state: concurrent fn() -> S,
  read_row: concurrent fn(edit S, [u8], edit Size) -> R fails Problem,
  sizes: Sizes = Sizes {},
) -> Suite<R> {
  file = open(path) else return read_stream(io.stdin(), new_state(), read_row, sizes)
  stat = file.stat()
  loaded = {
    if stat.kind is :file and stat.size > 0 {
      read_file(file, stat.size, new_state, read_row, sizes)
    } else {
      read_stream(file.reader(), new_state(), read_row, sizes)
    }
  } catch BadLine(line) {
    check_unchanged(file, stat)
    fail line
  }

  check_unchanged(file, stat)
  loaded
}

// A line that's caught half written can make its test look redundant, or a good suite look bad.
fn check_unchanged(file: io.File, before: io.Stat) {
  now = file.stat()
  if now.kind is :file and (now.size, now.modified) != (before.size, before.modified) {
    fail file.error(:changed)
  }
}

fn read_stream<S, R: Copy + Owned>(
  take input: io.Reader,
  take state: S,
  read_row: fn(edit S, [u8], edit Size) -> R fails Problem,
  sizes: Sizes,
) -> Suite<R> {
  var loader = Loader<R>.new(), wanted = sizes.piece
  loop {
    is_last = input.fill(wanted) < wanted
    size = if is_last { input.buffered().size } else { ready_size(input.buffered()) }
    var part = Part<R>.new(loader.lines_read == 0)
    part.add_lines(input.buffered()[..size], (text, edit at) => read_row(edit state, text, edit at))
    loader.add(part)
    if is_last { return loader.finish() }
    if size == 0 { wanted *= 2 }
    input.skip(size)
  }
}

fn read_file<S, R: Copy + Owned>(
  file: io.File,
  size: Size,
  new_state: concurrent fn() -> S,
  read_row: concurrent fn(edit S, [u8], edit Size) -> R fails Problem,
  sizes: Sizes,
) -> Suite<R> {
  readers = min(min(cores.count(), max_readers), size.ceil_div(sizes.least_stretch))
  parts_by_reader = with Stretches = Dealer { end: size, readers, least: sizes.least_stretch } {
    cores.map(List.filled(readers, 0), _ => {
      var state = new_state(), parts = List<(Size, Part<R>)>()
      var buffer = List.filled(min(sizes.piece, size), u8(0))
      while Stretches.deal() is some(stretch) {
        var part = Part<R>.new(stretch.start == 0)
        each_piece(file, size, stretch, edit buffer, piece => {
          part.add_lines(piece, (text, edit at) => read_row(edit state, text, edit at))
          not part.has_bad_line()
        })

        // The stretches before this one have all been dealt, so the first bad line is still found.
        if part.has_bad_line() { Stretches.stop() }
        parts.push((stretch.start, part))
      }

      parts
    })
  }

  var parts = List<(Size, Part<R>)>(), loader = Loader<R>.new()
  for more in take parts_by_reader { parts.append(more) }
  parts.sort_by_int(((start, _)) => start)
  loader.reserve(parts.sum(((_, part)) => part.test_count()))
  for (_, part) in take parts { loader.add(part) }
  loader.finish()
}

// Passes the stretch's lines to `use`, some whole lines at a time, until it returns false.
fn each_piece(
  file: io.File,
  size: Size,
  stretch: Stretch,
  edit buffer: List<u8>,
  use: fn([u8]) -> Bool,
) {
  // The buffer begins with `held` bytes from `offset` in the file, where a line begins.
  var offset = first_line_start(file, stretch, edit buffer), held = 0
  while offset < stretch.end {
    if held == buffer.size { buffer.grow_by(buffer.size, 0) }
    filled = min(buffer.size, size - offset)
    read_exactly(file, offset + held, edit buffer[held..filled])

    // The last line is the one that has the stretch's last byte.
    last_byte = min(stretch.end - 1 - offset, filled)
    used = if buffer[last_byte..filled].find('\n') is some(distance) {
      last_byte + distance + 1
    } else if offset + filled == size {
      filled
    } else {
      ready_size(buffer[..filled])
    }

    if not use(buffer[..used]) { return }
    (offset, held) = (offset + used, filled - used)
    buffer.copy_items(used, 0, held)
  }
}

// Returns the stretch's end if no line begins in it.
fn first_line_start(file: io.File, stretch: Stretch, edit buffer: [u8]) -> Size {
  if stretch.start == 0 { return 0 }
  step = buffer.size.ceil_div(8)
  for offset in stretch.start - 1..stretch.end by step {
    edit piece = buffer.first_items(min(step, stretch.end - offset))
    read_exactly(file, offset, edit piece)
    if piece.find('\n') is some(distance) { return offset + distance + 1 }
  }

  stretch.end
}

fn read_exactly(file: io.File, offset: Size, edit into: [u8]) {
  if file.read_at(offset, edit into) < into.size { fail file.error(:changed) }
}
