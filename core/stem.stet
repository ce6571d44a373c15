// Finds the letters that stay constant across a word's forms.
import ./letters { Letters, occurs_at }

// A stem is a list of runs of letters, called pieces, that every form has in the same order. The
// stem of sing, sang and sung is "s" and "ng". Forms that share no letter have a stem of no pieces.
pub type Stem = List<Letters>

// Finding the longest stem of many forms is NP-hard, so the search keeps only this many drafts at a
// time. Real words need far fewer. If it does miss the longest, it still finds a true stem.
const search_width = 64

// A stem so far.
data Draft {
  pieces: Stem,
  size: Int,
  starts: List<Int>,  // The step of the search at which each piece began.
  ends: List<Int>,    // Where it ends in each form, with every piece as far left as it can go.
}

// Returns the longest stem, and of those the one in the fewest pieces.
pub fn find_stem(forms: [Letters]) -> Stem {
  first = forms.first() else return []
  shared = first.filter(letter => forms.all(form => form.has(letter)))

  // A quick pass finds a size to beat, which lets the wide one drop most drafts early.
  quick = search(forms, shared, 1, 0) else panic("every draft reaches a size of 0")
  if quick.size == shared.size and quick.pieces.size <= 1 { return quick.pieces }
  wide = search(forms, shared, search_width, quick.size) else return quick.pieces
  if cost(wide) <= cost(quick) { wide.pieces } else { quick.pieces }
}

// Each of `letters` in turn is left out of a draft, added to its last piece or made a new piece.
fn search(forms: [Letters], letters: [Char], width: Size, min_size: Int) -> Draft? {
  empty = Draft { pieces: [], size: 0, starts: [], ends: List.filled(forms.size, 0) }
  var drafts: List<Draft> = [empty]
  for step, letter in letters {
    var next = List<Draft>()
    for draft in take drafts {
      if with_longer_piece(forms, draft, letter) is some(longer) { next.push(longer) }
      if with_new_piece(forms, draft, letter, step) is some(longer) { next.push(longer) }
      next.push(draft)
    }

    letters_left = letters.size - step - 1
    next.retain(draft => reach(forms, draft, letters_left) >= min_size)
    next.sort_by(draft => (-reach(forms, draft, letters_left), draft.pieces.size, draft.starts))
    drafts = without_repeats(next)
    drafts.truncate(width)
  }

  try drafts.min_by(cost)
}

fn with_new_piece(forms: [Letters], draft: Draft, letter: Char, step: Int) -> Draft? {
  var ends = List<Int>()
  for at, form in forms {
    ends.push((try find_from(form, [letter], draft.ends[at])) + 1)
  }

  pieces = draft.pieces + [[letter]]
  Draft { pieces, size: draft.size + 1, starts: draft.starts + [step], ends }
}

fn with_longer_piece(forms: [Letters], draft: Draft, letter: Char) -> Draft? {
  last = try draft.pieces.last()
  piece = last + [letter]
  var ends = List<Int>()
  for at, form in forms {
    ends.push((try find_from(form, piece, draft.ends[at] - last.size)) + piece.size)
  }

  pieces = draft.pieces[..draft.pieces.size - 1] + [piece]
  Draft { pieces, size: draft.size + 1, starts: draft.starts, ends }
}

// The most letters that a draft could end up with.
fn reach(forms: [Letters], draft: Draft, letters_left: Int) -> Int {
  var room = letters_left
  for at, form in forms { room = min(room, form.size - draft.ends[at]) }
  draft.size + room
}

// Drafts whose last pieces are in the same places can grow in the same ways, so only the first of
// them is kept.
fn without_repeats(take drafts: List<Draft>) -> List<Draft> {
  var seen = Set<(List<Int>, Int)>()
  drafts.retain(draft => seen.add((draft.ends, draft.pieces.last()?.size else 0)))
  drafts
}

// Of two equal stems, the earlier one wins, since what it leaves out is likelier to be an affix.
// That picks seg+l over seg+e in segel, seglen, seglet, and k+t+b over a+t+b in kataba, yaktubu.
fn cost(draft: Draft) -> (Int, Int, Int, List<Int>) {
  (-draft.size, draft.pieces.size, draft.ends.sum(), draft.starts)
}

// Returns the first place at or after `from` where the form has the piece.
pub fn find_from(form: [Char], piece: [Char], from: Int) -> Int? {
  for at in from..=form.size - piece.size {
    if occurs_at(form, piece, at) { return at }
  }

  none
}

// Where each piece of a new stem should start, to be as far from the end as the model's is. So
// Nachklang follows Hang in changing its last "a".
pub fn cuts_like(model: [Letters], stem_size: Int) -> List<Int> {
  var cuts = List<Int>(), start = stem_size - size_of(model)
  for piece in model {
    cuts.push(start)
    start += piece.size
  }

  cuts
}

pub fn size_of(pieces: [Letters]) -> Int { pieces.sum(piece => piece.size) }
