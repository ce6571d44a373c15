// Works a pattern backward, as `fit` does, where Unicode may have joined or moved a mark. It's much
// slower, so `Tangles` says when it's needed.
//
// The forms are read together from their ends, a letter at a time. One of them, the guide, says
// what the stem's next letter is, and the others only have to read the same as the pattern's
// spelling. So a form that's confirmed can't spoil a fit. The guide gives up its letters whole,
// apart from marks that the pattern adds, so that the "a" of Hand isn't found in Bär. Each form is
// tried as the guide.

import ./fit { KnownForm }
import ./letters { Letters }
import ./marks { cluster_start, has_other_spellings, is_mark, mark_above, parts_of, without_last }
import ./pattern { Pattern }
import ./placing { Aim }
import ./stem { Stem }

// Which patterns may fit the known forms in ways that `fit` would miss.
pub type Tangles = no_patterns | patterns_with_marks | all_patterns

pub fn tangles_in(known: [KnownForm]) -> Tangles {
  if not known.any(form => has_other_spellings(form.letters)) { return :no_patterns }

  // A stem's own mark may stand alone in one form, and be joined or moved in another.
  if known.size > 1 and known.any(form => form.letters.any(is_mark)) { return :all_patterns }
  :patterns_with_marks
}

// All the ways to read the forms, as steps between numbered points. Every way starts at point 0,
// and the steps to a point are listed before those from it.
pub type LooseFit { steps: List<Step>, finishes: List<Finish> }

// Reads one letter of the stem, and if that's the first of its piece, the affixes before it too.
data Step { from: Size, to: Size, letter: Char, piece: Size, is_first: Bool, letters_read: Size }

// A point at which all of every form has been read.
data Finish { point: Size, stem_size: Size }

// A form of which `letters[..end]` is unread, and then `cluster`. That's only empty when all is
// read.
data Unread { end: Size, cluster: Letters }

// A known form, with the affixes that the pattern gives it.
data Clue { letters: Letters, affixes: List<Letters> }

// `owed` counts the marks in the guide's cluster that the stem has passed over, as the pattern's.
data Point { number: Size, pieces_left: Size, unread: List<Unread>, owed: Size }

// Returns none if no stem is found.
pub fn loose_fit(pattern: Pattern, known: [KnownForm]) -> LooseFit? {
  proved require every form in known { form.slot < pattern.templates.size }

  var clues = List<Clue>()
  for form in known {
    if pattern.templates[form.slot] is some(template) {
      clues.push_unique(Clue { letters: form.letters, affixes: template.letters() })
    } else if not form.letters.is_empty() {
      return none
    }
  }

  whole = clues.map(clue => unread_of(clue.letters))
  unread = try past_affixes(clues, whole, pattern.piece_count)
  start = Point { number: 0, pieces_left: pattern.piece_count, unread, owed: 0 }
  var found = LooseFit { steps: [], finishes: [] }
  for guide in 0..clues.size { found.explore(clues, guide, start) }
  if found.finishes.is_empty() { none } else { found }
}

// Adds the ways in which one guide can lead through the forms.
fn LooseFit.explore(edit self, clues: [Clue], guide: Size, start: Point) {
  proved require guide < clues.size and is_among(start, clues)

  marks = marks_before_pieces(clues[guide].affixes)
  var points: List<Point> = [start]
  for letters_read in 0..=parts_of(clues[guide].letters).size {
    invariant every point in points { is_among(point, clues) }

    // What's left of the guide settles what's left of the others.
    var next = Map<(Size, Unread, Size), Point>()
    for point in points {
      invariant every _, each in next { is_among(each, clues) }

      if point.pieces_left == 0 {
        if point.unread.all(form => form.cluster.is_empty()) {
          @finishes.push(Finish { point: point.number, stem_size: letters_read })
        }

        continue
      }

      piece = point.pieces_left - 1
      for (letter, owed) in stem_letters(point.unread[guide].cluster, marks[piece], point.owed) {
        unread = past_letter(clues, point.unread, letter) else continue
        for is_first in [false, true] {
          var reached = Point { number: @steps.size + 1, pieces_left: piece + 1, unread, owed }
          if is_first {
            reached.pieces_left = piece
            reached.unread = past_affixes(clues, unread, piece) else continue
            reached.owed = max(owed - clues[guide].affixes[piece].size, 0)
          }

          key = (reached.pieces_left, reached.unread[guide], reached.owed)
          to = next.get_or_insert(key, reached).number
          @steps.push(Step { from: point.number, to, letter, piece, is_first, letters_read })
        }
      }
    }

    if next.is_empty() { break }
    points = next.values()
  }
}

// For each piece, the marks that the pattern adds before it with no other letter of its own after
// them, from the nearest back. Any of those may be in one cluster with the piece's letters.
fn marks_before_pieces(affixes: [Letters]) -> List<Letters> {
  claim result.size == affixes.size

  var marks = Letters(), by_piece = List<Letters>()
  for affix in affixes {
    for letter in affix {
      if is_mark(letter) { marks.push(letter) } else { marks.clear() }
    }

    by_piece.push(marks.reversed())
  }

  by_piece
}

// The letters that the stem may end with here, each with the number of `marks` that it passes over.
// Those stay passed over, or a cluster of many marks could be read in countless orders.
fn stem_letters(cluster: [Char], marks: [Char], owed: Size) -> List<(Char, Size)> {
  var left = copy cluster, found = List<(Char, Size)>()
  for passed in 0..=marks.size {
    letter = left.last() else break
    if passed >= owed and not found.any(each => each.0 == letter) { found.push((letter, passed)) }
    mark = marks.get(passed) else break
    left = without_last(left, mark) else {
      if mark_above(left, mark) is some(above) { found.push((above, max(passed + 1, owed))) }
      break
    }
  }

  found
}

fn past_letter(clues: [Clue], unread: [Unread], letter: Char) -> List<Unread>? {
  proved require unread.size == clues.size
  claim if result is some(left) { left.size == clues.size }

  var left = List<Unread>()
  for at, clue in clues { left.push(try unread[at].past(clue.letters, letter)) }
  left
}

// Reads the affix that each form has before a piece, or its suffix if that's the piece count.
fn past_affixes(clues: [Clue], unread: [Unread], piece: Size) -> List<Unread>? {
  proved require unread.size == clues.size and every clue in clues { piece < clue.affixes.size }
  claim if result is some(left) { left.size == clues.size }

  var left = List<Unread>()
  for at, clue in clues {
    var form = copy unread[at]
    for letter in reverse clue.affixes[piece] { form = try form.past(clue.letters, letter) }
    left.push(form)
  }

  left
}

fn unread_of(letters: [Char]) -> Unread {
  end = cluster_start(letters)
  Unread { end, cluster: copy letters[end..] }
}

fn Unread.past(self, letters: [Char], letter: Char) -> Unread? {
  cluster = try without_last(@cluster, letter)
  if cluster.is_empty() {
    unread_of(letters.first_items(@end))
  } else {
    Unread { end: @end, cluster }
  }
}

// How far a way of reading is from its aims, from the last piece back. The least is the best.
data Misses { letters: List<Bool>, places: List<(Int, Size)> }

Misses is Ordered

// Returns the stem that best meets the aims, by the same rules as `Fit.stem_for`.
pub fn LooseFit.stem_for(self, aims: [Aim]) -> Stem? {
  stems = @finishes.filter_map(finish => @best_way(finish, aims))
  (try stems.min_by(each => each.0)).1
}

fn LooseFit.best_way(self, finish: Finish, aims: [Aim]) -> (Misses, Stem)? {
  // For each point, the least misses of a way there, and which step that way ends with.
  var best = Map<Size, (Misses, Size?)>()
  best[0] = (Misses { letters: [], places: [] }, none)
  for at, step in @steps {
    var misses = copy (try best.get(step.from)).0
    if step.is_first {
      aim = try aims.get(step.piece)
      offset = finish.stem_size - step.letters_read - 1
      misses.letters.push(aim.letter is some(letter) and letter != step.letter)
      misses.places.push(((offset - aim.offset(finish.stem_size)).abs(), step.letters_read))
    }

    if best.get(step.to) is some((least, _)) and least <= misses { continue }
    best[step.to] = (misses, some(at))
  }

  // Going back over the steps reads the word from its start.
  var stem = Stem(), point = finish.point
  for at, step in reverse @steps {
    if step.to != point or best.get(point)?.1 != at { continue }
    if step.is_first { stem.push([]) }
    edit piece = try stem.last()
    piece.push(step.letter)
    point = step.from
  }

  ((try best.get(finish.point)).0, stem)
}

spec fn is_among(point: Point, clues: [Clue]) -> Bool {
  point.unread.size == clues.size and every clue in clues { point.pieces_left < clue.affixes.size }
}
