part of pattern

// A form is its affixes and pieces joined, if each lies next to the one before.
pub proof fn joins_up(
  form: [Char],
  affixes: [Letters],
  stem: [Letters],
  starts: [Int],
  count: Int,
) {
  require affixes.size == stem.size + 1 and starts.size == affixes.size and 0 <= count <= stem.size
  require starts[0] == affixes[0].size and has_at(form, affixes[0], 0)
  require every at, piece in stem {
    has_at(form, piece, starts[at])
      and has_at(form, affixes[at + 1], starts[at] + piece.size)
      and starts[at + 1] == starts[at] + piece.size + affixes[at + 1].size
  }

  claim 0 <= starts[count] <= form.size and joined(affixes, stem, count) == form[..starts[count]]

  if count > 0 { joins_up(form, affixes, stem, starts, count - 1) }
}

proof fn has_first_pieces(form: [Char], pieces: [Letters], end: Int, count: Int) {
  require 0 <= count <= pieces.size and has_pieces(form, pieces, end)
  claim has_pieces(form, pieces[..count], end)

  if count < pieces.size {
    has_first_pieces(form, pieces[..pieces.size - 1], end, count)
  }
}

// The other way around: a joined form has each piece and affix where their sizes put it.
pub proof fn lies_in(form: [Char], affixes: [Letters], stem: [Letters], at: Int) {
  require affixes.size == stem.size + 1 and 0 <= at <= stem.size
  require joined(affixes, stem, stem.size) == form
  claim has_at(form, affixes[at], total_size(affixes[..at]) + total_size(stem[..at]))
  claim if at < stem.size {
    has_at(form, stem[at], total_size(affixes[..at + 1]) + total_size(stem[..at]))
  }

  if at < stem.size { starts_with_joined(affixes, stem, at + 1, stem.size) }
}

proof fn starts_with_joined(affixes: [Letters], stem: [Letters], fewer: Int, count: Int) {
  require affixes.size == stem.size + 1 and 0 <= fewer <= count <= stem.size
  claim joined(affixes, stem, fewer).is_prefix_of(joined(affixes, stem, count))

  if fewer < count { starts_with_joined(affixes, stem, fewer, count - 1) }
}

pub proof fn plain_fills_alike(template: Template, a: [Letters], b: [Letters]) {
  require not template.has_copies and template.affixes.size == a.size + 1 == b.size + 1
  claim all_filled(template.affixes, a) == all_filled(template.affixes, b)

  prove every gap, letters in all_filled(template.affixes, a) {
    letters == all_filled(template.affixes, b)[gap]
  } by {
    fills_as_it_is(template.affixes[gap], whole(a), total_size(a[..gap]))
    fills_as_it_is(template.affixes[gap], whole(b), total_size(b[..gap]))
  }
}

proof fn can_fill_all(template: Template, stem: [Letters]) {
  require template.takes(stem)
  claim every gap, affix in template.affixes {
    can_fill(affix, total_size(stem), total_size(stem[..gap]))
  }
}

// Only the last affix can have the whole stem, so the others have a letter for each thing they add.
proof fn sizes_add_up(template: Template, stem: [Letters], count: Int) {
  require template.takes(stem) and 0 <= count <= stem.size
  claim total_size(all_filled(template.affixes, stem)[..count])
    == added_count(template.affixes[..count])

  if count > 0 {
    sizes_add_up(template, stem, count - 1)
    can_fill_all(template, stem)
    width_without_stems(template.affixes[count - 1], total_size(stem))
  }
}

// A form ends with its last affix.
pub proof fn ends_with_suffix(template: Template, stem_size: Int) {
  spec last = template.affixes.size - 1
  claim template.form_size(stem_size)
    == stem_size + added_count(template.affixes[..last]) + width(template.affixes[last], stem_size)
  claim added_count(template.affixes[..last]) == template.size - template.affixes[last].size

  width_counts(template.affixes[last], stem_size)
}

pub spec fn gap_start(affixes: [Affix], stem: [Letters], gap: Int) -> Int {
  require affixes.size == stem.size + 1 and 0 <= gap <= stem.size

  total_size(stem[..gap]) + added_count(affixes[..gap])
}

pub spec fn has_piece_at(form: [Char], affixes: [Affix], stem: [Letters], piece: Int) -> Bool {
  require affixes.size == stem.size + 1 and 0 <= piece < stem.size

  has_at(form, stem[piece], total_size(stem[..piece]) + added_count(affixes[..piece + 1]))
}

pub spec fn has_affix_at(form: [Char], affixes: [Affix], stem: [Letters], gap: Int) -> Bool {
  require affixes.size == stem.size + 1 and 0 <= gap <= stem.size

  start = gap_start(affixes, stem, gap)
  has_outline(form, affixes[gap], start, total_size(stem))
    and copies_match(form, affixes[gap], start, whole(stem))
}

// A doubled letter is right if the piece before it is.
proof fn has_filled_gap(form: [Char], template: Template, stem: [Letters], gap: Int) {
  require template.takes(stem) and 0 <= gap <= stem.size
  require gap == 0 or has_piece_at(form, template.affixes, stem, gap - 1)
  claim has_affix_at(form, template.affixes, stem, gap)
    == has_at(form, all_filled(template.affixes, stem)[gap], gap_start(template.affixes, stem, gap))

  spec start = gap_start(template.affixes, stem, gap)
  if gap > 0 { whole_has_piece(stem, gap - 1) }

  has_filled(form, template.affixes[gap], start, whole(stem), total_size(stem[..gap]))
}

pub proof fn has_form_size(template: Template, stem: [Letters]) {
  require template.takes(stem)
  claim spelling(template.affixes, stem).size == template.form_size(total_size(stem))

  sizes_add_up(template, stem, stem.size)
  ends_with_suffix(template, total_size(stem))
}

pub proof fn is_within_spelling(template: Template, stem: [Letters]) {
  require template.affixes.size == stem.size + 1
  claim total_size(stem) <= spelling(template.affixes, stem).size
}

pub proof fn spelling_has_piece(form: [Char], template: Template, stem: [Letters], piece: Int) {
  require template.takes(stem)
    and spelling(template.affixes, stem) == form
    and 0 <= piece < stem.size
  claim has_piece_at(form, template.affixes, stem, piece)

  lies_in(form, all_filled(template.affixes, stem), stem, piece)
  sizes_add_up(template, stem, piece + 1)
}

pub proof fn spelling_has_affix(form: [Char], template: Template, stem: [Letters], gap: Int) {
  require template.takes(stem)
    and spelling(template.affixes, stem) == form
    and 0 <= gap <= stem.size
  claim has_affix_at(form, template.affixes, stem, gap)

  lies_in(form, all_filled(template.affixes, stem), stem, gap)
  sizes_add_up(template, stem, gap)
  if gap > 0 { spelling_has_piece(form, template, stem, gap - 1) }
  has_filled_gap(form, template, stem, gap)
}

// The other way around: a form that has every piece and affix starts with their spelling.
pub proof fn starts_with_spelling(form: [Char], template: Template, stem: [Letters], count: Int) {
  require template.takes(stem) and 0 <= count <= stem.size
  require every piece in 0..stem.size { has_piece_at(form, template.affixes, stem, piece) }
  require every gap in 0..=stem.size { has_affix_at(form, template.affixes, stem, gap) }
  claim has_at(form, joined(all_filled(template.affixes, stem), stem, count), 0)

  has_filled_gap(form, template, stem, count)
  if count > 0 {
    starts_with_spelling(form, template, stem, count - 1)
    sizes_add_up(template, stem, count)
  }
}
