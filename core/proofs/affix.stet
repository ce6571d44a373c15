// When a form has an affix, in terms that `fit` can check one letter of the stem at a time.
part of affix

// Whether each copy of the stem, or of one of its first letters, has the stem's letters.
pub spec fn copies_match(form: [Char], affix: [Added], start: Int, whole: [Char]) -> Bool {
  every offset, letter in whole { echoes(form, affix, start, whole.size, offset, letter) }
}

pub proof fn has_filled(form: [Char], affix: [Added], start: Int, whole: [Char], offset: Int) {
  require can_fill(affix, whole.size, offset) and (whole.size > 0 or not affix.has(:stem))
  require every at, added in affix {
    if added is :double { at == 0 and form.get(start - 1) == whole[offset - 1] }
  }

  claim has_at(form, filled(affix, whole, offset), start)
    == (has_outline(form, affix, start, whole.size) and copies_match(form, affix, start, whole))

  if affix.last() is some(last) {
    spec before = affix[..affix.size - 1]
    has_filled(form, before, start, whole, offset)
  }
}

pub proof fn width_counts(affix: [Added], stem_size: Int) {
  claim width(affix, stem_size)
    == affix.size + affix.count(added => added is :stem) * (stem_size - 1)

  if affix.size > 0 { width_counts(affix[..affix.size - 1], stem_size) }
}

pub proof fn width_without_stems(affix: [Added], stem_size: Int) {
  require not affix.has(:stem)
  claim width(affix, stem_size) == affix.size

  if affix.size > 0 { width_without_stems(affix[..affix.size - 1], stem_size) }
}

// An affix with no copies is the same for every stem.
pub proof fn fills_as_it_is(affix: [Added], whole: [Char], offset: Int) {
  require every added in affix { added is :letter(_) }
  claim filled(affix, whole, offset).size == affix.size
  claim every at, letter in filled(affix, whole, offset) { affix[at] == :letter(letter) }

  if affix.size > 0 { fills_as_it_is(affix[..affix.size - 1], whole, offset) }
}
