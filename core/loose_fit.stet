// Works a pattern backward, as `fit` does, where Unicode may have joined or moved a mark. It's much
// slower, so `Tangles` says when it's needed.
//
// The forms are read together from their ends, a letter at a time. One of them, the guide, says
// what the stem's next letter is, and the others only have to read the same as the pattern's
// spelling. So a form that's confirmed can't spoil a fit. The guide gives up its letters whole,
// apart from marks that the pattern adds, so that the "a" of Hand isn't found in Bär. Each form is
// tried as the guide.
//
// A copy of one letter is read once that letter is known. But a copy of the whole stem is met
// before any of it, so a first search finds what that copy may be, and it's then read as fixed
// letters.

part loose_placing

import ./affix { Affix, affix_of }
import ./fit { KnownForm }
import ./letters { Letters, letters_of, text_of }
import ./marks { cluster_start, has_other_spellings, is_mark, mark_above, parts_of, without_last }
import ./pattern { Pattern }
import ./placing { Aim }
import ./stem { Stem, whole_of }

// Which patterns may fit the known forms in ways that `fit` would miss.
pub type Tangles = no_patterns | patterns_with_marks | all_patterns

pub fn tangles_in(known: [KnownForm]) -> Tangles {
  if not known.any(form => has_other_spellings(form.letters)) { return :no_patterns }

  // A stem's own mark may stand alone in one form, and be joined or moved in another.
  if known.size > 1 and known.any(form => form.letters.any(is_mark)) { return :all_patterns }
  :patterns_with_marks
}

// All the ways to read the forms, as steps between numbered points. Every way starts at point 0,
// and the steps to a point are listed before those from it.
pub type LooseFit { steps: List<Step>, finishes: List<Finish> }

// Reads one letter of the stem, and if that's the first of its piece, the affixes before it too.
data Step { from: Size, to: Size, letter: Char, piece: Size, is_first: Bool, letters_read: Size }

// A point at which all of every form has been read.
data Finish { point: Size, stem_size: Size }

// A form of which `letters[..end]` is unread, and then `cluster`. That's only empty when all is
// read.
data Unread { end: Size, cluster: Letters }

// A known form, with the affixes that the pattern gives it. If it's open, only its end is read, up
// to the stem's first letter.
data Clue { letters: Letters, affixes: List<Affix>, is_open: Bool = false }

data Point {
  pieces_left: Size,
  unread: List<Unread>,
  owed: Size,              // The marks in the guide's cluster that the stem has passed over.
  is_doubled: Bool,        // Whether some form has the next letter twice.
  first_letters: Letters,  // The stem's latest to be read, as many as the pattern may copy.
}

// No letter is made of more code points than this.
const most_parts = 4

// Returns none if no stem is found.
pub fn loose_fit(pattern: Pattern, known: [KnownForm]) -> LooseFit? {
  proved require every form in known { form.slot < pattern.templates.size }

  var clues = List<Clue>()
  for form in known {
    if pattern.templates[form.slot] is some(template) {
      clues.push_unique(Clue { letters: form.letters, affixes: template.affixes })
    } else if not form.letters.is_empty() {
      return none
    }
  }

  var found = LooseFit { steps: [], finishes: [] }
  if clues.first_where(clue => clue.copies_stem()) is some(copier) {
    for guide, clue in clues {
      // The guide's own copy is preferred, so that a form that's confirmed can't spoil it.
      wholes = if clue.copies_stem() {
        wholes_by_own_copy(clue)
      } else {
        wholes_by_other_copy(clue, copier, pattern)
      }

      for whole in wholes {
        filled = with_whole_stem(clues, whole, pattern.piece_count)
        start = start_of(filled, pattern.piece_count) else continue
        found.explore(Walk.new(filled, guide, pattern.min_stem_size), start)
      }
    }
  } else {
    start = try start_of(clues, pattern.piece_count)
    for guide in 0..clues.size {
      found.explore(Walk.new(clues, guide, pattern.min_stem_size), start)
    }
  }

  if found.finishes.is_empty() { none } else { found }
}

// The point at which only the suffixes have been read.
fn start_of(clues: [Clue], piece_count: Size) -> Point? {
  proved require have_pieces(clues, piece_count)
  claim if result is some(point) { is_among(point, clues) }

  whole = clues.map(clue => unread_of(clue.letters))
  Point {
    pieces_left: piece_count,
    unread: try past_affixes(clues, whole, piece_count, []),
    owed: 0,
    is_doubled: clues.any(clue => clue.doubles(piece_count)),
    first_letters: [],
  }
}

// One guide's way of leading through the forms. `marks` is what `marks_before_pieces` gives for it.
type Walk { clues: [Clue], guide: Size, marks: List<Letters>, min_stem_size: Size }
  claim @guide < @clues.size and @marks.size == @clues[@guide].affixes.size

fn Walk.new(clues: [Clue], guide: Size, min_stem_size: Size) -> Walk {
  proved require guide < clues.size
  claim result.clues == clues

  Walk { clues, guide, marks: marks_before_pieces(clues[guide].affixes), min_stem_size }
}

// The points that are reached by one number of the stem's letters, each with its own number.
type Frontier = Map<Point, Size>

// Adds all the ways of one walk, a letter of the stem at a time.
fn LooseFit.explore(edit self, walk: Walk, start: Point) {
  proved require is_among(start, walk.clues)

  var frontier = Frontier()
  frontier[start] = 0
  for letters_read in 0..=parts_of(walk.clues[walk.guide].letters).size {
    invariant are_among(frontier, walk.clues)

    var next = Frontier()
    for point, number in frontier {
      if point.pieces_left > 0 {
        @add_steps(walk, point, number, letters_read, edit next)
      } else if letters_read >= walk.min_stem_size and are_all_read(walk.clues, point.unread) {
        @finishes.push(Finish { point: number, stem_size: letters_read })
      }
    }

    if next.is_empty() { break }
    frontier = next
  }
}

// Adds the steps from a point. Each letter that may be next is either inside its piece or its
// first.
fn LooseFit.add_steps(
  edit self,
  walk: Walk,
  point: Point,
  from: Size,
  letters_read: Size,
  edit next: Frontier,
) {
  proved require point.pieces_left > 0 and is_among(point, walk.clues)
  proved require are_among(next, walk.clues)
  claim are_among(next, walk.clues)

  piece = point.pieces_left - 1
  cluster = point.unread[walk.guide].cluster
  for (letter, owed) in stem_letters(cluster, walk.marks[piece], point.owed) {
    inside = walk.inside_piece(point, letter, owed) else continue
    step = Step {
      from,
      to: @number_of(inside, edit next),
      letter,
      piece,
      is_first: false,
      letters_read,
    }

    @steps.push(step)

    before = walk.before_piece(inside) else continue
    @steps.push(Step { ..step, to: @number_of(before, edit next), is_first: true })
  }
}

// A new point is numbered after the step that's about to reach it, so no two have one number.
fn LooseFit.number_of(self, point: Point, edit frontier: Frontier) -> Size {
  frontier.get_or_insert(point, @steps.size + 1)
}

// The point after one more letter of the piece that's being read.
fn Walk.inside_piece(self, point: Point, letter: Char, owed: Size) -> Point? {
  proved require is_among(point, @clues)
  claim if result is some(next) {
    is_among(next, @clues) and next.pieces_left == point.pieces_left
  }

  Point {
    pieces_left: point.pieces_left,
    unread: try past_letter(@clues, point, letter),
    owed,
    is_doubled: false,
    first_letters: @first_letters_after(point, letter),
  }
}

// The point after the affixes before the piece, if the letter that was just read is its first.
fn Walk.before_piece(self, inside: Point) -> Point? {
  proved require inside.pieces_left > 0 and is_among(inside, @clues)
  claim if result is some(next) { is_among(next, @clues) }

  piece = inside.pieces_left - 1
  Point {
    pieces_left: piece,
    unread: try past_affixes(@clues, inside.unread, piece, inside.first_letters),
    owed: max(inside.owed - @clues[@guide].affixes[piece].size, 0),
    is_doubled: @clues.any(clue => clue.doubles(piece)),
    first_letters: inside.first_letters,
  }
}

// A stem only has a least size so that it has the first letters which the pattern copies, so that
// size is also how many of them a prefix may ask for. Remembering more would keep points apart that
// go on in the same ways.
fn Walk.first_letters_after(self, point: Point, letter: Char) -> Letters {
  remembered = @min_stem_size
  if remembered == 0 { [] } else { [letter] + point.first_letters.first_items(remembered - 1) }
}

fn are_all_read(clues: [Clue], unread: [Unread]) -> Bool {
  proved require unread.size == clues.size

  for at, clue in clues {
    if not clue.is_open and not unread[at].cluster.is_empty() { return false }
  }

  true
}

// What the stem's pieces may join up to, judging by the last copy of them in the guide itself.
fn wholes_by_own_copy(guide: Clue) -> List<Letters> {
  proved require guide.copies_stem()

  clues: List<Clue> = [guide.last_copy(1)]
  wholes_in(clues, piece_count: 1, min_stem_size: 0, copier: guide)
}

// The same for a guide that has no such copy, and so is read beside the last one in another form.
fn wholes_by_other_copy(guide: Clue, copier: Clue, pattern: Pattern) -> List<Letters> {
  proved require guide.affixes.size == pattern.piece_count + 1 and copier.copies_stem()

  clues: List<Clue> = [guide, copier.last_copy(pattern.piece_count)]
  wholes_in(clues, pattern.piece_count, pattern.min_stem_size, copier)
}

// Lists the joined stems to which the first clue leads.
fn wholes_in(clues: [Clue], piece_count: Size, min_stem_size: Size, copier: Clue) -> List<Letters> {
  proved require clues.size > 0 and have_pieces(clues, piece_count)

  var found = LooseFit { steps: [], finishes: [] }
  start = start_of(clues, piece_count) else return []
  found.explore(Walk.new(clues, 0, min_stem_size), start)

  aims = List.filled(piece_count, Aim { place: :from_start(0) })
  ways = found.finishes_for(copier).filter_map(finish => found.best_way(finish, aims))
  Set.of(ways.map(way => letters_of(text_of(whole_of(way.stem))))).keys()
}

// The copy could start anywhere, but only these finishes leave room for the rest of its form.
fn LooseFit.finishes_for(self, copier: Clue) -> List<Finish> {
  (least, most) = copier.stem_parts()
  var parts = Map<Size, Int>()
  parts[0] = 0
  for step in @steps {
    if parts.get(step.from) is some(before) and before <= most {
      parts[step.to] = before + parts_of([step.letter]).size
    }
  }

  @finishes.filter(finish => parts.get(finish.point) is some(count) and least <= count <= most)
}

// The fewest and most parts that the stem may have, as `parts_of` counts them.
fn Clue.stem_parts(self) -> (Int, Int) {
  all = @affixes.flat_map(affix => affix)
  stems = all.count(added => added is :stem) + 1
  singles = all.count(added => added is :double | :nth(_))
  left = parts_of(@letters).size - parts_of(all.filter_map(added => added.fixed())).size
  ((left - singles * most_parts) / stems, (left - singles) / stems)
}

// The form, open at its last copy of the stem. That has no affixes between its pieces.
fn Clue.last_copy(self, piece_count: Size) -> Clue {
  proved require @copies_stem()
  claim result.affixes.size == piece_count + 1

  all = @affixes.flat_map(affix => affix)
  at = all.find_last_where(added => added is :stem) else panic("it copies the stem")
  var affixes = List.filled(piece_count + 1, Affix())
  affixes[0] = copy all[..at]
  affixes[piece_count] = copy all[at + 1..]
  Clue { letters: @letters, affixes, is_open: true }
}

// The clues with these letters for each copy of the stem, and one more that holds the stem to them.
fn with_whole_stem(clues: [Clue], whole: [Char], piece_count: Size) -> List<Clue> {
  proved require have_pieces(clues, piece_count)
  claim result.size == clues.size + 1 and have_pieces(result, piece_count)

  filled = clues.map(clue => Clue {
    letters: clue.letters,
    affixes: clue.affixes.map(affix => affix.flat_map(added => {
      if added is :stem { affix_of(whole) } else { List.filled(1, added) }
    })),
  })

  filled + [Clue { letters: whole, affixes: List.filled(piece_count + 1, Affix()) }]
}

fn Clue.copies_stem(self) -> Bool { @affixes.any(affix => affix.has(:stem)) }

// Whether the form doubles the letter before this gap.
fn Clue.doubles(self, gap: Size) -> Bool {
  proved require gap < @affixes.size

  @affixes[gap].first() is some(:double)
}

// For each piece, the marks that the pattern adds before it with no other letter of its own after
// them, from the nearest back. Any of those may be in one cluster with the piece's letters.
fn marks_before_pieces(affixes: [Affix]) -> List<Letters> {
  claim result.size == affixes.size

  var marks = Letters(), by_piece = List<Letters>()
  for affix in affixes {
    for added in affix {
      letter = added.fixed() else continue
      if is_mark(letter) { marks.push(letter) } else { marks.clear() }
    }

    by_piece.push(marks.reversed())
  }

  by_piece
}

// The letters that the stem may end with here, each with the number of `marks` that it passes over.
// Those stay passed over, or a cluster of many marks could be read in countless orders.
fn stem_letters(cluster: [Char], marks: [Char], owed: Size) -> List<(Char, Size)> {
  var left = copy cluster, found = List<(Char, Size)>()
  for passed in 0..=marks.size {
    letter = left.last() else break
    if passed >= owed and not found.any(each => each.0 == letter) { found.push((letter, passed)) }
    mark = marks.get(passed) else break
    left = without_last(left, mark) else {
      if mark_above(left, mark) is some(above) { found.push((above, max(passed + 1, owed))) }
      break
    }
  }

  found
}

fn past_letter(clues: [Clue], point: Point, letter: Char) -> List<Unread>? {
  proved require is_among(point, clues)
  claim if result is some(left) { left.size == clues.size }

  var left = List<Unread>()
  for at, clue in clues {
    form = try point.unread[at].past(clue.letters, letter)
    is_twice = point.is_doubled and clue.doubles(point.pieces_left)
    left.push(if is_twice { try form.past(clue.letters, letter) } else { form })
  }

  left
}

// Reads the affix that each form has before a piece, or its suffix if that's the piece count. A
// doubled letter is left, to be read with the letter that it doubles.
fn past_affixes(
  clues: [Clue],
  unread: [Unread],
  piece: Size,
  first_letters: [Char],
) -> List<Unread>? {
  proved require unread.size == clues.size and every clue in clues { piece < clue.affixes.size }
  claim if result is some(left) { left.size == clues.size }

  var left = List<Unread>()
  for at, clue in clues {
    var form = copy unread[at]
    if piece > 0 or not clue.is_open {
      for added in reverse clue.affixes[piece] {
        if added is :double { continue }
        letter = try if added is :nth(ordinal) { first_letters.get(ordinal) } else { added.fixed() }
        form = try form.past(clue.letters, letter)
      }
    }

    left.push(form)
  }

  left
}

fn unread_of(letters: [Char]) -> Unread {
  end = cluster_start(letters)
  Unread { end, cluster: copy letters[end..] }
}

fn Unread.past(self, letters: [Char], letter: Char) -> Unread? {
  cluster = try without_last(@cluster, letter)
  if cluster.is_empty() {
    unread_of(letters.first_items(@end))
  } else {
    Unread { end: @end, cluster }
  }
}

spec fn is_among(point: Point, clues: [Clue]) -> Bool {
  point.unread.size == clues.size and every clue in clues { point.pieces_left < clue.affixes.size }
}

spec fn are_among(frontier: Frontier, clues: [Clue]) -> Bool {
  every point, _ in frontier { is_among(point, clues) }
}

spec fn have_pieces(clues: [Clue], piece_count: Int) -> Bool {
  every clue in clues { clue.affixes.size == piece_count + 1 }
}
