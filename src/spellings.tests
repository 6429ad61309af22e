// Branch names and lines of them, for generated tests. The names are chosen to begin and end like
// each other, and to lie on each side of every size and shape that the readers treat specially.
import sim

const beginnings = [
  "",
  "a",
  "0x",
  "0xa",
  "a.c:",
  "inode.c:",
  "fs/ext4/inode.c:",
  "fs/jbd2/inode.c:",
  "0xffffffff81400",
  "0xffffffff81401",
  "bell\u{7}\u{0}\u{b}é:",
  "drivers/net/ethernet/intel/ice/ice_ethtool_flow_director.c:",
  "drivers/net/ethernet/intel/ice/ice_ethtool_flow_directors.c:",
  "drivers/gpu/drm/amd/display/dc/dml/dcn32/display_mode_vba_util_32.c:",
]

const endings = "7 57 58 00 057 157 163 164 999 000 1057 a3c a00 fff A3C a3g 5:7 /57 :57 x 5\u{1}"

const gaps = [" ", " ", " ", " ", " ", " ", " ", " ", "  ", "\t", "\r", "\u{c}"]

fn any_ending() -> Str { sim.one_of(endings.words().list()) }

pub fn any_name() -> Text { "{sim.one_of(beginnings)}{any_ending()}" }

// Neighbors often begin alike, as they do in a real suite. There's no newline.
pub fn any_line() -> Text {
  var line = ""
  for _ in 0..Sim.below(8) {
    beginning = sim.one_of(beginnings)
    for _ in 0..=Sim.below(6) { line.add("{sim.one_of(gaps)}{beginning}{any_ending()}") }
  }

  if Sim.below(4) == 0 { line.add(sim.one_of(gaps)) }
  line
}

// The readers of a line's branches take any byte, but a suite with a zero byte is refused.
pub fn any_suite_line() -> Text { without_zeros(any_line()) }

fn without_zeros(line: Str) -> Text { line.replace("\u{0}", "\u{2}") }

// This is the rule as README.md words it.
pub fn is_stray(word: Str) -> Bool { word.starts_with("#") or word is "required" | "optional" }

const strays = "# #note #a.c:57 required optional"

const lookalikes = """
  a#1 a# \u{1}# \u{b}required required\u{b} optional\u{0} required.c:3
  Optional require unrequired optionally resolved original
  """

pub fn doubtful_words() -> List<Str> { strays.words().list() + lookalikes.words().list() }

// One such word lies somewhere among this line's branches.
pub fn any_doubtful_line() -> Text {
  without_zeros("{any_line()}{sim.one_of(gaps)}{sim.one_of(doubtful_words())}{any_line()}")
}
