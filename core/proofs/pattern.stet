part of pattern

// A form is its affixes and pieces joined, if each lies next to the one before.
pub proof fn joins_up(
  form: [Char],
  affixes: [Letters],
  stem: [Letters],
  starts: [Int],
  count: Int,
) {
  require affixes.size == stem.size + 1 and starts.size == affixes.size and 0 <= count <= stem.size
  require starts[0] == affixes[0].size and has_at(form, affixes[0], 0)
  require every at, piece in stem {
    has_at(form, piece, starts[at])
      and has_at(form, affixes[at + 1], starts[at] + piece.size)
      and starts[at + 1] == starts[at] + piece.size + affixes[at + 1].size
  }

  claim 0 <= starts[count] <= form.size and joined(affixes, stem, count) == form[..starts[count]]

  if count > 0 { joins_up(form, affixes, stem, starts, count - 1) }
}

proof fn has_first_pieces(form: [Char], pieces: [Letters], end: Int, count: Int) {
  require 0 <= count <= pieces.size and has_pieces(form, pieces, end)
  claim has_pieces(form, pieces[..count], end)

  if count < pieces.size {
    has_first_pieces(form, pieces[..pieces.size - 1], end, count)
  }
}

// The other way around: a joined form has each piece and affix where their sizes put it.
pub proof fn lies_in(form: [Char], affixes: [Letters], stem: [Letters], at: Int) {
  require affixes.size == stem.size + 1 and 0 <= at <= stem.size
  require joined(affixes, stem, stem.size) == form
  claim has_at(form, affixes[at], total_size(affixes[..at]) + total_size(stem[..at]))
  claim if at < stem.size {
    has_at(form, stem[at], total_size(affixes[..at + 1]) + total_size(stem[..at]))
  }

  if at < stem.size { starts_with_joined(affixes, stem, at + 1, stem.size) }
}

proof fn starts_with_joined(affixes: [Letters], stem: [Letters], fewer: Int, count: Int) {
  require affixes.size == stem.size + 1 and 0 <= fewer <= count <= stem.size
  claim joined(affixes, stem, fewer).is_prefix_of(joined(affixes, stem, count))

  if fewer < count { starts_with_joined(affixes, stem, fewer, count - 1) }
}
