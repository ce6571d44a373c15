// Numbers the beginnings of stems, so that each takes a letter's room however long it is.

// Equal stems have one number, and the empty stem's is 0.
pub type StemTree {
  links: List<Link> = [],  // For each number from 1.
  numbers: Map<Link, Size> = Map(),
}

data Link { before: Size, letter: Char }

pub fn StemTree.new() -> StemTree { StemTree {} }

// Returns the number of the stem that has one more letter.
pub fn StemTree.longer(edit self, stem: Size, letter: Char) -> Size {
  link = Link { before: stem, letter }
  if @numbers.get(link) is some(number) { return number }
  @links.push(link)
  @numbers[link] = @links.size
  @links.size
}

pub fn StemTree.last_letter(self, stem: Size) -> Char? { @links.get(stem - 1)?.letter }

// Whether the letters are the stem's.
pub fn StemTree.spells(self, stem: Size, letters: [Char]) -> Bool {
  var left = stem
  for letter in reverse letters {
    link = @links.get(left - 1) else return false
    if link.letter != letter { return false }
    left = link.before
  }

  left == 0
}
