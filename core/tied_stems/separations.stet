// Lists the ways to separate a table that are as good as the one that `separate` chooses.
//
// There can be exponentially many, so each list is cut off at a `limit`.

import ../letters { Letters }
import ../stem { Stem, find_from }

// What one form has before, between and after the pieces of a stem.
pub type Layout = List<Letters> where it.size > 0

// The work for each item of a list grows with the square of the forms' length, and a list gets
// about this much work. That's some 2,400 items for forms of 20 letters, which can have their stem
// in hundreds of places. Real words need far fewer.
const work_per_list = 1 << 20

// From 256 letters on, that work would buy fewer items than this, and in the end none. A few are
// enough for a long form whose stems seldom tie, and only multiply its time by a constant.
const least_limit = 16

// How many items each list may have for this table.
pub fn limit_for(table: [Letters]) -> Size {
  size = 1 + (table.map(form => form.size).max() else 0)
  max(least_limit, work_per_list / size / size)
}

// A stem's first pieces.
data Draft {
  earlier: Frozen<Stem>,  // Most drafts are dropped, so they share all but their last piece.
  last: Letters,
  missing: Size,     // How many letters it still needs.
  ends: List<Size>,  // Where it ends in each form, with every piece as far left as it can go.
  spare: Int,        // How many more letters it could pass over in every form.
}

// Returns the stems that are as long as `best`, and in as many pieces. No stem may be better.
pub fn tied_stems(table: [Letters], best: [Letters], limit: Size) -> List<Stem> {
  forms = table.filter(form => not form.is_empty()).sorted_by(form => form.size)
  if forms.is_empty() { return [] }
  missing = best.flat_map(piece => piece).size
  ends = forms.map(_ => Size(0))
  var drafts: List<Draft> = [
    Draft { earlier: Frozen.of(Stem()), last: [], missing, ends, spare: 0 },
  ]
  for left in reverse 0..best.size {
    invariant every draft in drafts { draft.ends.size == forms.size }

    next = drafts.flat_map(draft => with_next_piece(forms, draft, left == 0, limit))
    drafts = most_promising(next)
    drafts.truncate(limit)
  }

  drafts.map(draft => draft.pieces())
}

fn Draft.pieces(self) -> Stem {
  if @last.is_empty() { [] } else { @earlier[..] + [@last] }
}

fn with_next_piece(forms: [Letters], draft: Draft, is_last: Bool, limit: Size) -> List<Draft> {
  proved require 0 < forms.size == draft.ends.size
  claim every longer in result { longer.ends.size == forms.size }

  earlier = Frozen.of(draft.pieces())
  var found = List<Draft>()
  for start in draft.ends[0]..=forms[0].size - draft.missing {
    if found.size >= limit { break }
    var starts = copy draft.ends
    for size in 1..=draft.missing {
      piece = forms[0][start..start + size]
      spare = move_to(piece, forms, edit starts, draft.missing) else break

      // A piece is only taken from its first place, and not if it could join the one before it.
      if starts[0] != start or (starts == draft.ends and not earlier.is_empty()) { continue }
      if is_last != (size == draft.missing) { continue }
      found.push(Draft {
        earlier,
        last: piece,
        missing: draft.missing - size,
        ends: starts.map(each => Size(each + size)),
        spare,
      })
    }
  }

  found
}

// Each form has all of the piece but its last letter at its start. Moves those on to where they
// have all of it, and returns how many letters are then spare. It's none if `needed` wouldn't fit.
fn move_to(piece: [Char], forms: [Letters], edit starts: List<Size>, needed: Size) -> Size? {
  proved require piece.size > 0 and 0 < forms.size == starts.size
  claim starts.size == forms.size
  claim if result is not none {
    every at, start in starts { start + needed <= forms[at].size }
  }

  var spare: Size = forms[0].size
  for at, form in forms {
    if form.get(starts[at] + piece.size - 1) != piece.last() {
      starts[at] = try find_from(form, piece, starts[at])
    }

    spare = min(spare, try Size.of(form.size - starts[at] - needed))
  }

  spare
}

// Puts the best first, and drops a draft if a longer one ends in the same places.
fn most_promising(take drafts: List<Draft>) -> List<Draft> {
  claim every kept in result { (old drafts).has(kept) }

  drafts.sort_by(draft => (draft.spare, -draft.missing))
  var least = Map<List<Size>, Size>(), kept = List<Draft>()
  for draft in reverse drafts {
    if least.get_or_insert(draft.ends, draft.missing) == draft.missing { kept.push(draft) }
  }

  kept
}

// Returns a layout for each way in which the form has the stem.
pub fn layouts_of(form: [Char], stem: [Letters], limit: Size) -> List<Layout> {
  // Each draft ends in the rest of the form. Those that are cut off have the least of it left, so
  // they can't be the only ones with room for the other pieces.
  var drafts: List<Layout> = [[copy form]]
  for piece in stem {
    drafts = drafts.flat_map(draft => cut_at(piece, draft, limit))
    drafts.sort_by(draft => -draft[draft.size - 1].size)
    drafts.truncate(limit)
  }

  drafts
}

// Takes the piece out of the layout's last affix, at each of the first places that have it.
fn cut_at(piece: [Char], layout: Layout, limit: Size) -> List<Layout> {
  rest = layout[layout.size - 1]
  var found = List<Layout>(), from: Size = 0
  for _ in 0..limit {
    at = find_from(rest, piece, from) else break
    found.push(layout[..layout.size - 1] + [copy rest[..at], copy rest[at + piece.size..]])
    from = at + 1
  }

  found
}
