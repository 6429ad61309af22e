// How a core's tables stand for the numbering in numbering.stet.
part of names

spec fn Tables.is_valid(self) -> Bool {
  book = @history.book()
  @max_stems == @history.max_stems
    and @stems.size == book.stem_count + 1
    and @block_count == book.block_count
    and @next_whole == book.next_whole
    and spell(@known, @stems, book)
    and have_own_pages(@stems, @pages)
    and have_lanes(@stems, @pages, @history.addresses)
}

// The maps have the book's entries, and each stem's record is its entry's.
spec fn spell(known: [Map<List<u8>, u32>], stems: [Stem], book: Book) -> Bool {
  opaque

  known.size == 4
    and stems.size > 0
    and stems[0].size == 0
    and stems[0].shape is :whole
    and (every position in 1..stems.size { stems[position].is_entered_at(position, book) })
    and every spelling: Spelling {
      found = known[Int(spelling.shape)].get(spelling.bytes)
      if book.entries.get(spelling) is some(entry) {
        found is some(value)
          and if spelling.shape is :whole {
            value == entry.first
          } else {
            value == entry.position
              and 0 < value < stems.size
              and stems[value].block * block_bits == entry.first
          }
      } else {
        found is none
      }
    }
}

spec fn Stem.is_entered_at(self, position: Int, book: Book) -> Bool {
  if @size > 64 { return true }
  spelling = Spelling { shape: @shape, bytes: @spelling[..@size] }
  shapes.is_stem(@shape, spelling.bytes)
    and book.entries.get(spelling) == Entry { position, first: @block * block_bits }
}

// The first page is empty, and no other is used twice.
spec fn have_own_pages(stems: [Stem], pages: [Page]) -> Bool {
  opaque

  pages.size > 0 and is_blank(pages[0]) and every i, stem in stems {
    stem.lower < pages.size
      and stem.upper < pages.size
      and (stem.upper == 0 or stem.upper != stem.lower)
      and every j, other in stems {
        i == j or not (stem.owns(other.lower) or stem.owns(other.upper))
      }
  }
}

spec fn is_blank(page: Page) -> Bool {
  every word in 0..16 {
    every k in 0..32 { page[word][k] == 0 }
  }
}

spec fn Stem.owns(self, page: Int) -> Bool { page != 0 and (page == @lower or page == @upper) }

spec fn Stem.lane(self, pages: [Page], word: Int, lane: Int) -> u8 {
  opaque

  page = pages.get(if lane < 32 { @lower } else { @upper }) else return 0
  if 0 <= word < 16 and 0 <= lane < 64 { page[word][lane % 32] } else { 0 }
}

spec fn have_lanes(stems: [Stem], pages: [Page], addresses: [u32]) -> Bool {
  opaque

  (every address in addresses { address / 4096 < stems.size }) and every position, stem in stems {
    every word in 0..16 {
      every lane in 0..64 {
        stem.lane(pages, word, lane) == (lanes_of(addresses, position, word).get(lane) else 0)
      }
    }
  }
}

proof fn unused_stem(addresses: [u32], position: Int) {
  require every address in addresses { address / 4096 < position }
  claim every word in 0..16 { lanes_of(addresses, position, word).size == 1 }

  if addresses.size > 0 { unused_stem(addresses[..addresses.size - 1], position) }
}

// A mask of the lanes that hold an ending says where it is, and one for 00 says how many are in
// use.
spec fn is_mask_of(mask: u64, lanes: [u8], ending: u8) -> Bool {
  every lane in 0..64 { has_bit(mask, lane) == ((lanes.get(lane) else 0) == ending) }
}
