import ./spellings

test "a stray word is found wherever it lies in a block, and no lookalike is" {
  word = each(spellings.doubtful_words())
  for indent in 0..140 {
    for rest in ["", "\r", " a.c:57".repeat(12)] {
      expect has_stray_word("{" ".repeat(indent)}{word}{rest}") == spellings.is_stray(word)
      expect not has_stray_word("{" ".repeat(indent)}x{word}{rest}")
    }
  }
}
