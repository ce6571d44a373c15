// Chooses where a new word's changes go, if its pattern fits in several places.
//
// habits.stet has found what the examples have in common, and fit.stet all the stems that fit. Here
// `aims_for` turns the habits and the model word into an aim for each piece, and `placed_stem`
// chooses the stem that best meets the aims.

import ./fit { Fit, distance }
import ./habits { Habit }
import ./letters { Letters }
import ./stem { Stem, size_of, total_size }

// What's wanted of one piece of a new stem. Leads count most, then letters and then places.
pub data Aim {
  lead: Letters? = none,  // All of the stem's letters before it.
  letter: Char? = none,   // Its own first letter.
  place: Place,
}

// After so many of the stem's letters, or as far from the end as that is in the model word's stem.
pub type Place = from_start(Size) | from_end(start: Size, model_size: Size)

pub fn Aim.offset(self, stem_size: Size) -> Int {
  match @place {
    :from_start(start) => start
    :from_end(start, model_size) => stem_size - (model_size - start)
  }
}

// A change is as far from the end as the model's is, so Nachklang follows Hang in changing its last
// "a". But an infix, like "um" in sumulat and bumili, is counted from the start if that's what the
// examples have in common, and another change follows their lead, like the "i" of izitsha and
// izikole. Neither holds if the word ends in its model, as repensar does in pensar.
pub fn aims_for(habits: [Habit], model: [Letters], ends_in_model: Bool) -> List<Aim> {
  proved require habits.size == model.size and total_size(model) <= 1 << 48
  claim result.size == model.size

  model_size = size_of(model)
  List.filled_by(model.size, piece => {
    like_model = Place.from_end(size_of(model[..piece]), model_size)
    match habits[piece] {
      :lead(lead) if not ends_in_model => Aim { lead, place: like_model }
      :lead(_) | :nothing => Aim { place: like_model }
      :infix(start, letter) => Aim {
        letter,
        place: match start {
          :not_shared => like_model
          :from_start(offset) if not ends_in_model => :from_start(offset)
          :from_start(offset) | :from_both_ends(offset) => :from_end(offset, model_size)
        },
      }
    }
  })
}

// Returns the fitting stem that best meets the aims, one for each piece. If two leads, letters or
// places can't both be met, the later piece's is.
pub fn placed_stem(found: Fit, aims: [Aim]) -> Stem {
  proved require aims.size == found.piece_count
  claim found.allows(result)

  // Most patterns have only places to aim for, and needn't pay for a shortlist.
  if aims.all(aim => aim.lead is none and aim.letter is none) {
    return found.stem_near(aims.map(aim => aim.offset(found.stem_size)))
  }

  var shortlist = Shortlist { found, lead: [], can_start: found.can_start }
  for piece, aim in reverse aims {
    if aim.lead is some(lead) { shortlist.prefer_lead(piece, lead) }
  }

  for piece, aim in reverse aims {
    if aim.letter is some(letter) { shortlist.prefer_letter(piece, letter) }
  }

  shortlist.nearest(aims)
}

// The fitting stems that are still in the running. They're those that start with `lead`, and have
// each piece at an offset that `can_start` marks.
type Shortlist { found: read Fit, lead: Letters, can_start: List<List<Bool>> }
  claim is_table_for(@can_start, @found)

// Keeps just the stems that have this lead before the piece, unless there are none.
fn Shortlist.prefer_lead(edit self, piece: Size, lead: [Char]) {
  proved require piece < @found.piece_count

  // If a later piece's lead was met, it starts with this one.
  longest = if @lead.is_empty() { copy lead } else { copy @lead }
  starts = List.filled_by(@found.stem_size + 1, offset => offset == lead.size)
  @can_start = @narrowed(longest, piece, starts) else return
  @lead = longest
}

// Keeps just the stems whose piece starts with this letter, unless there are none.
fn Shortlist.prefer_letter(edit self, piece: Size, letter: Char) {
  proved require piece < @found.piece_count

  starts = List.filled_by(@found.stem_size + 1, offset => @found.letter_in(piece, offset) == letter)
  @can_start = @narrowed(@lead, piece, starts) else return
}

// Returns `can_start` for just the stems that start with `lead`, and have the piece at one of the
// offsets that `starts` marks. It's none if there are no such stems.
fn Shortlist.narrowed(self, lead: [Char], piece: Size, starts: [Bool]) -> List<List<Bool>>? {
  proved require piece < @found.piece_count and starts.size == @found.stem_size + 1
  claim if result is some(rows) { is_table_for(rows, @found) }

  var rows = copy @can_start
  keep_only(edit rows[piece], starts)
  for at in 0..@found.piece_count {
    var ends = @found.ends_of(at, rows[at])
    if not lead.is_empty() {
      keep_only(edit ends, ends_within(@found, lead, at, rows[at]))
    }

    keep_only(edit rows[at + 1], ends)
  }

  if rows[@found.piece_count][@found.stem_size] { rows } else { none }
}

// Returns the stem in the running whose pieces start nearest to their aims' places. Later pieces
// choose first, and a tie goes to the later offset.
fn Shortlist.nearest(self, aims: [Aim]) -> Stem {
  proved require aims.size == @found.piece_count
  claim @found.allows(result)

  var cuts = List.filled(@found.piece_count + 1, @found.stem_size)
  for piece, aim in reverse aims {
    // The shortlist only says which starts are preferred, so a slip in it can't spoil the fit.
    invariant @found.is_cut_from(piece, cuts)

    // The table may mark an offset before `earliest`, for a piece that ends sooner.
    end = cuts[piece + 1]
    earliest = earliest_start(@found, @lead, piece, end)
    target = aim.offset(@found.stem_size)
    cuts[piece] = @found.starts_of(piece, end).min_by(offset => {
      is_out = offset < earliest or not @can_start[piece][offset]
      (is_out, distance(offset, target))
    }) else panic("a place that can be reached has a piece that leads to it")
  }

  @found.stem_at(cuts)
}

// Given the offsets at which a piece can start, marks those that it reaches by the lead's letters.
fn ends_within(found: Fit, lead: [Char], piece: Size, starts: [Bool]) -> List<Bool> {
  proved require piece < found.piece_count
  claim result.size == starts.size

  var ends = List.filled(starts.size, false), is_in_piece = false
  for offset in 0..starts.size - 1 {
    is_in_piece = (is_in_piece or starts[offset]) and keeps_to(found, lead, piece, offset)
    ends[offset + 1] = is_in_piece
  }

  ends
}

// How far back a piece that ends at `end` has the lead's letters.
fn earliest_start(found: Fit, lead: [Char], piece: Size, end: Size) -> Size {
  proved require piece < found.piece_count

  for offset in reverse 0..min(end, lead.size) {
    if not keeps_to(found, lead, piece, offset) { return offset + 1 }
  }

  0
}

// Whether the piece has the lead's letter at this offset, or the lead has ended.
fn keeps_to(found: Fit, lead: [Char], piece: Size, offset: Size) -> Bool {
  proved require piece < found.piece_count

  offset >= lead.size or found.letter_in(piece, offset) == lead[offset]
}

fn keep_only(edit marks: [Bool], wanted: [Bool]) {
  proved require marks.size == wanted.size

  for at, is_wanted in wanted { marks[at] = marks[at] and is_wanted }
}

// Whether there's a row for each piece and for the word's end, with a mark for each offset.
spec fn is_table_for(rows: [List<Bool>], found: Fit) -> Bool {
  rows.size == found.piece_count + 1 and every row in rows { row.size == found.stem_size + 1 }
}
