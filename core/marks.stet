// Takes letters off the end of a word, though Unicode may have joined them or changed their order.
//
// It only does that within a cluster, which is a letter and the marks after it. The letters that
// these functions take and return are in NFC.
import unicode
import ./letters { Letters, letters_of, text_of }

// Whether Unicode may join it to the letter before it, or move it. Two vowel signs of Kirat Rai do
// join, though Unicode doesn't call them marks.
pub fn is_mark(letter: Char) -> Bool {
  unicode.category(letter) is :nonspacing_mark | :spacing_mark | :enclosing_mark
    or letter is '\u{16d67}' | '\u{16d68}'
}

// Whether other letters read the same as the word's, because one is joined or two can swap.
pub fn has_other_spellings(word: [Char]) -> Bool {
  for at, letter in word {
    if Int(letter) < 128 { continue }
    if unicode.nfd("{letter}") != "{letter}" { return true }
    if at > 0 and can_swap(word[at - 1], letter) { return true }
  }

  false
}

// Where the word's last cluster starts.
pub fn cluster_start(word: [Char]) -> Size {
  claim result <= word.size

  word.find_last_where(letter => not is_mark(letter)) else 0
}

// Returns what reads as the cluster when `letter` is added to it, or none if nothing does.
pub fn without_last(cluster: [Char], letter: Char) -> Letters? {
  if cluster.last() == letter { return copy cluster[..cluster.size - 1] }
  if not is_mark(letter) { return none }

  var parts = parts_of(cluster)
  for part in parts_of([letter]) {
    parts.remove(try parts.find_last_where(each => each == part))
  }

  if text_of(parts + [letter]) == text_of(cluster) { letters_of(text_of(parts)) } else { none }
}

// Returns the last of the marks that come after `mark` in the cluster and can't pass it, as the
// acute does after the circumflex in "ế". A mark that never moves has none.
pub fn mark_above(cluster: [Char], mark: Char) -> Char? {
  // These two are ordered before all other marks and after them.
  if not can_swap(mark, '\u{334}') and not can_swap(mark, '\u{345}') { return none }

  parts = parts_of(cluster)
  after = parts[try parts.find_last_where(part => part == mark) + 1..]
  try after.last_where(part => not can_swap(mark, part))
}

// The letters with every mark split off.
pub fn parts_of(letters: [Char]) -> Letters { unicode.nfd(text_of(letters)).char_list() }

fn can_swap(a: Char, b: Char) -> Bool {
  a != b and is_mark(a) and is_mark(b) and text_of([a, b]) == text_of([b, a])
}
