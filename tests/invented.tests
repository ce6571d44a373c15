// Invents small languages, in which words often fit several patterns and endings often tie.
import random
import ./plain { word, written }

pub const slots: List<Text> = ["first", "second", "third"]

pub type Script = plain | accents | loose_marks | stacked_marks | vowel_signs | korean

// What a script's words are made of. There are few of them, so that words overlap in many ways.
fn alphabet(script: Script) -> List<Text> {
  match script {
    :plain => ["a", "b", "c"]
    :accents => ["e", "\u{e9}", "e\u{301}", "t"]
    // Both marks join an "e" and neither joins an "x", and NFC puts the dot before the acute.
    :loose_marks => ["e", "x", "\u{301}", "\u{323}"]
    // The circumflex and the acute keep their order, and an "o" can take both.
    :stacked_marks => ["o", "n", "\u{1ed9}", "\u{302}", "\u{301}"]
    // Tamil signs, which never move. The first two join each other, and not the consonant.
    :vowel_signs => ["க", "\u{bc6}", "\u{bbe}", "\u{bcd}"]
    // Three syllables, the first of them again as its two sounds, and a final consonant.
    :korean => ["가", "갑", "나", "\u{1100}\u{1161}", "\u{11b8}"]
  }
}

pub fn sounds(edit rng: random.Rng, letters: [Text], least: Int, most: Int) -> Text {
  var text = ""
  for _ in 0..least + rng.below(most - least + 1) { text.add(letters[rng.below(letters.size)]) }
  text
}

// For each slot, what goes before, inside and after a stem. Any one form may be missing.
fn invent_class(edit rng: random.Rng, letters: [Text]) -> List<List<Text>> {
  var class =
    List.filled_by(slots.size, _ => List.filled_by(3, _ => sounds(edit rng, letters, 0, 1)))
  if rng.below(3) == 0 { class[rng.below(slots.size)] = [] }
  class
}

// Each copy, with a gap of the stem where it may be.
const copies: List<(Size, Text)> = [
  (0, `{first}`),
  (0, `{second}`),
  (0, `{third}`),
  (1, `{double}`),
  (2, `{double}`),
  (2, `{stem}`),
  (2, `{stem}`),
]

// Puts one or two copies in some of a class's forms.
fn add_copies(edit rng: random.Rng, edit class: List<List<Text>>) {
  for edit affixes in class {
    if affixes.is_empty() { continue }
    for (gap, name) in Set.of(List.filled_by(rng.below(3), _ => copies[rng.below(copies.size)])) {
      is_first =
        name == `{double}` or (not affixes[gap].starts_with(`{double}`) and rng.below(2) == 0)
      affixes[gap] = if is_first { name + affixes[gap] } else { affixes[gap] + name }
    }
  }
}

fn with_copies_made(affix: Str, stem: [Text], piece_before: Str) -> Text {
  letters = word(stem.join(""))
  affix
    .replace(`{stem}`, stem.join(""))
    .replace(`{double}`, written([copy word(piece_before).last_items(1)])[0])
    .replace(`{first}`, "{letters[0]}")
    .replace(`{second}`, "{letters[min(1, letters.size - 1)]}")
    .replace(`{third}`, "{letters[min(2, letters.size - 1)]}")
}

// Tables that follow a few patterns, which have copies if `copying` is true.
pub fn invent_tables(
  seed: u32,
  script: Script,
  count: Size,
  copying: Bool = false,
) -> List<List<Text>> {
  var rng = random.new(seed)
  letters = alphabet(script)
  var classes = List.filled_by(4, _ => invent_class(edit rng, letters))
  if copying {
    for edit class in classes { add_copies(edit rng, edit class) }
  }

  List.filled_by(count, _ => {
    // Copies make forms longer, and the slow version tries every spelling of them.
    stem =
      List.filled_by(2, piece => sounds(edit rng, letters, 1, if copying { piece + 1 } else { 2 }))
    classes[rng.below(4)].map(affixes => {
      [before, inside, after] = affixes else return ""
      with_copies_made(before, stem, "")
        + stem[0]
        + with_copies_made(inside, stem, stem[0])
        + stem[1]
        + with_copies_made(after, stem, stem[1])
    })
  })
}

// Every set of slots that a caller could supply from a table. It may include a missing form.
pub fn choices(table: [Text]) -> List<List<Size>> {
  all: List<List<Size>> = [[0], [1], [2], [0, 1], [2, 0], [1, 2], [0, 1, 2]]
  all.filter(given => given.any(slot => table[slot] != ""))
}

pub fn known_from(table: [Text], given: [Size]) -> List<(Text, Text)> {
  given.map(slot => (slots[slot], table[slot]))
}
