fn sieve_for(path: Str, first: Int, last: Int, around: Int = 0) -> Sieve {
  Sieve.of([Edit { path, lines: Span { first, last } }], around)
}

fn sifted(wanted: Sieve, text: Str) -> List<Text> {
  wanted.sift(text).map(word => word.utf8_lossy())
}

test "a changed branch is found wherever it lies in a block, whatever is beside it" {
  path: Str = each("", "f", "f.c", "a:1", "ab.c", "fs/ext4/inode.c", "fs/ext4/mballoc.c")
  line = each(7, 57, 570, 40_961)
  wanted = sieve_for(path, line, line)
  for indent in 0..80 {
    for name in ["{path}:{line}", "{path}:{line}:9"] {
      for after in ["", "\r", "\t98 {"x".repeat(70)}"] {
        expect sifted(wanted, "{"9".repeat(indent)} {name}{after}").has(name)
      }
    }
  }
}

test "every line of a span is found, however long it is" {
  (first, last) = each((1, 120), (990, 1010), (5, 4100), (5, 4101), (9000, 14_000))
  names = List.filled_by(last - first + 1, k => "fs/f.c:{first + k}")
  expect sifted(sieve_for("fs/f.c", first, last), names.join(" ")) == names
}

test "any distance reaches the last line that there can be" {
  name = "fs/f.c:{Int.max_value()}"
  gap = " ".repeat(70)
  expect sifted(sieve_for("fs/f.c", 3, 3, Int.max_value()), "{gap}{name}{gap}") == [name]
}

// Only the speed depends on this.
test "other lines and other files are turned away, even beside a short path" {
  edits = ["fs/ext4/inode.c", "e.c"].map(path => Edit { path, lines: Span { first: 57, last: 57 } })
  names = ["fs/ext4/inode.c", "fs/jbd2/inode.c", "fs/ext4/file.c"].flat_map(
    path => List.filled_by(600, line => "{path}:{line}")
  )
  expect sifted(Sieve.of(edits, 0), " {names.join(" ")}        ") == ["fs/ext4/inode.c:57"]
}
