// Finds the letters that stay constant across a word's forms.

import ./letters { Letters, has_at, occurs_at }

// A stem is a list of runs of letters, called pieces, that every form has in the same order. The
// stem of sing, sang and sung is "s" and "ng". Forms that share no letter have a stem of no pieces.
pub type Stem = List<Letters>

// Finding the longest stem of many forms is NP-hard, so the search keeps only this many drafts at a
// time. Real words need far fewer. If it does miss the longest, it still finds a true stem.
const wide_search_drafts = 64

// A stem so far.
data Draft {
  pieces: Stem,
  size: Size,
  starts: List<Int>,  // The step of the search at which each piece began.
  ends: List<Int>,    // Where it ends in each form, with every piece as far left as it can go.
  room: Size,         // The fewest letters that any form has after its end.
}

// Returns the longest stem, and of those the one in the fewest pieces.
pub fn find_stem(forms: [Letters]) -> Stem {
  claim every piece in result { piece.size > 0 }
  claim every form in forms { has_pieces(form, result, form.size) }

  first = forms.first() else return []
  shared = first.filter(letter => forms.all(form => form.has(letter)))

  // A quick pass finds a size to beat, which lets the wide one drop most drafts early.
  quick = search(forms, shared, 1, 0) else panic("every draft reaches a size of 0")
  if quick.size == shared.size and quick.pieces.size <= 1 { return quick.pieces }
  wide = search(forms, shared, wide_search_drafts, quick.size) else return quick.pieces
  if cost(wide) <= cost(quick) { wide.pieces } else { quick.pieces }
}

// Each of `letters` in turn is left out of a draft, added to its last piece or made a new piece.
fn search(forms: [Letters], letters: [Char], max_drafts: Size, min_size: Int) -> Draft? {
  proved require forms.size > 0
  claim if result is some(draft) { is_sound(forms, draft, letters.size) }
  claim if max_drafts > 0 and min_size <= 0 { result is not none }

  ends = List.filled(forms.size, 0)
  empty = Draft { pieces: [], size: 0, starts: [], ends, room: room_after(forms, ends) }
  var drafts: List<Draft> = [empty]
  for step, letter in letters {
    invariant every draft in drafts { is_sound(forms, draft, step) }
    invariant if max_drafts > 0 and min_size <= 0 { drafts.size > 0 }

    var next = List<Draft>()
    for at, draft in take drafts {
      invariant next.size >= at and every each in next { is_sound(forms, each, step + 1) }

      if with_longer_piece(forms, draft, letter) is some(longer) { next.push(longer) }
      if with_new_piece(forms, draft, letter, step) is some(longer) { next.push(longer) }
      next.push(draft)
    }

    drafts = most_promising(next, letters.size - step - 1, min_size)
    drafts.truncate(max_drafts)
  }

  try drafts.min_by(cost)
}

// Drops the drafts that can't reach `min_size`, and puts the best first.
fn most_promising(take drafts: List<Draft>, letters_left: Size, min_size: Int) -> List<Draft> {
  claim every kept in result { (old drafts).has(kept) }
  claim if (old drafts).size > 0 and min_size <= 0 { result.size > 0 }

  drafts.retain(draft => reach(draft, letters_left) >= min_size)
  drafts.sort_by(draft => (-reach(draft, letters_left), draft.pieces.size, draft.starts))
  without_repeats(drafts)
}

fn with_new_piece(forms: [Letters], draft: Draft, letter: Char, step: Int) -> Draft? {
  proved require step < 1 << 48 and is_sound(forms, draft, step)
  claim if result is some(longer) { is_sound(forms, longer, step + 1) }

  var ends = List<Int>()
  for at, form in forms {
    ends.push((try find_from(form, [letter], draft.ends[at])) + 1)
  }

  pieces = draft.pieces + [[letter]]
  Draft {
    pieces,
    size: draft.size + 1,
    starts: draft.starts + [step],
    ends,
    room: room_after(forms, ends),
  }
}

fn with_longer_piece(forms: [Letters], draft: Draft, letter: Char) -> Draft? {
  proved require draft.size < 1 << 48 and is_sound(forms, draft, draft.size)
  claim if result is some(longer) { is_sound(forms, longer, draft.size + 1) }

  last = try draft.pieces.last()
  piece = last + [letter]
  var ends = List<Int>()
  for at, form in forms {
    ends.push((try find_from(form, piece, draft.ends[at] - last.size)) + piece.size)
  }

  pieces = draft.pieces[..draft.pieces.size - 1] + [piece]
  Draft { pieces, size: draft.size + 1, starts: draft.starts, ends, room: room_after(forms, ends) }
}

fn room_after(forms: [Letters], ends: [Int]) -> Size {
  proved require 0 < forms.size == ends.size
    and every at, form in forms { 0 <= ends[at] <= form.size }

  var room = forms[0].size
  for at, form in forms { room = min(room, form.size - ends[at]) }
  room
}

// The most letters that a draft could end up with.
fn reach(draft: Draft, letters_left: Size) -> Int { draft.size + min(draft.room, letters_left) }

// Drafts whose last pieces are in the same places can grow in the same ways, so only the first of
// them is kept.
fn without_repeats(take drafts: List<Draft>) -> List<Draft> {
  claim every draft in result { (old drafts).has(draft) }
  claim if (old drafts).size > 0 { result.size > 0 }

  var seen = Set<(List<Int>, Int)>(), kept = List<Draft>()
  for at, draft in take drafts {
    invariant if at == 0 { seen.size == 0 } else { kept.size > 0 }

    if seen.add((draft.ends, draft.pieces.last()?.size else 0)) { kept.push(draft) }
  }

  kept
}

// Of two equal stems, the earlier one wins, since what it leaves out is likelier to be an affix.
// That picks seg+l over seg+e in segel, seglen, seglet, and k+t+b over a+t+b in kataba, yaktubu.
fn cost(draft: Draft) -> (Int, Int, i128, List<Int>) {
  (-draft.size, draft.pieces.size, draft.ends.sum(end => i128(end)), draft.starts)
}

// Returns the first place at or after `from` where the form has the piece.
pub fn find_from(form: [Char], piece: [Char], from: Size) -> Int? {
  claim if result is some(found) { from <= found and has_at(form, piece, found) }
  claim every at in from..(result else form.size + 1) { not has_at(form, piece, at) }

  for at in from..=form.size - piece.size {
    if occurs_at(form, piece, at) { return at }
  }

  none
}

// Where each piece of a new stem should start, to be as far from the end as the model's is.
pub fn cuts_like(model: [Letters], stem_size: Size) -> List<Int> {
  proved require total_size(model) <= 1 << 48
  claim result.size == model.size

  var cuts = List<Int>(), start = stem_size - size_of(model)
  for piece in model {
    cuts.push(start)
    start += piece.size
  }

  cuts
}

pub fn size_of(pieces: [Letters]) -> Size {
  proved require total_size(pieces) <= 1 << 48
  claim result == total_size(pieces)

  pieces.sum(piece => piece.size)
}

// The stem's pieces, joined.
pub fn whole_of(stem: [Letters]) -> Letters {
  claim result == whole(stem)

  var letters = Letters()
  for piece in stem { letters.extend(piece) }
  letters
}

pub spec fn whole(stem: [Letters]) -> [Char] {
  claim result.size == total_size(stem)

  last = stem.last() else return []
  whole(stem[..stem.size - 1]) + last
}

pub proof fn whole_has_piece(stem: [Letters], at: Int) {
  require 0 <= at < stem.size
  claim has_at(whole(stem), stem[at], total_size(stem[..at]))
  claim total_size(stem[..at + 1]) == total_size(stem[..at]) + stem[at].size

  if at < stem.size - 1 { whole_has_piece(stem[..stem.size - 1], at) }
}

pub spec fn total_size(parts: [Letters]) -> Int { parts.sum(part => part.size) }

// Whether the form has the pieces in order, all of them before `end`.
pub spec fn has_pieces(form: [Char], pieces: [Letters], end: Int) -> Bool {
  last = pieces.last() else return true
  any start in 0..=end - last.size {
    has_at(form, last, start) and has_pieces(form, pieces[..pieces.size - 1], start)
  }
}

// Whether every form has the draft, which has at most `limit` letters.
spec fn is_sound(forms: [Letters], draft: Draft, limit: Int) -> Bool {
  draft.size <= limit
    and 0 < forms.size == draft.ends.size
    and (every piece in draft.pieces { piece.size > 0 })
    and every at, form in forms { ends_at(form, draft.pieces, draft.ends[at]) }
}

spec fn ends_at(form: [Char], pieces: [Letters], end: Int) -> Bool {
  last = pieces.last() else return end == 0
  has_at(form, last, end - last.size)
    and has_pieces(form, pieces[..pieces.size - 1], end - last.size)
}
