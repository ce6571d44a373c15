// When a form has an affix, in terms that `fit` can check one letter of the stem at a time.
part of affix

// Whether each copy of the stem, or of one of its first letters, has the stem's letters.
pub spec fn copies_match(form: [Char], affix: [Added], start: Int, whole: [Char]) -> Bool {
  every offset, letter in whole { echoes(form, affix, start, whole.size, offset, letter) }
}

pub proof fn has_filled(form: [Char], affix: [Added], start: Int, whole: [Char], offset: Int) {
  require can_fill(affix, whole.size, offset) and (whole.size > 0 or not affix.has(:stem))
  require every at, added in affix {
    if added is :double { at == 0 and form.get(start - 1) == whole[offset - 1] }
  }

  claim has_at(form, filled(affix, whole, offset), start)
    == (has_outline(form, affix, start, whole.size) and copies_match(form, affix, start, whole))

  if affix.last() is some(last) {
    spec before = affix[..affix.size - 1]
    spec at = start + width(before, whole.size)
    has_filled(form, before, start, whole, offset)
    has_letters_for(form, last, at, whole, offset)
    prove every done in 0..affix.size { affix[..done] == before[..done] }
    prove has_outline(form, affix, start, whole.size)
      == (has_outline(form, before, start, whole.size)
        and is_outlined(form, last, at)
        and start + width(affix, whole.size) <= form.size)

    prove copies_match(form, affix, start, whole)
      == (copies_match(form, before, start, whole)
        and every k, letter in whole { is_echo(form, last, at, k, letter) })

    has_both(form, filled(before, whole, offset), letters_for(last, whole, offset), start)
  }
}

proof fn has_letters_for(form: [Char], added: Added, at: Int, whole: [Char], offset: Int) {
  require can_fill([added], whole.size, offset) and (whole.size > 0 or added is not :stem)
  require if added is :double { form.get(at - 1) == whole[offset - 1] }
  claim has_at(form, letters_for(added, whole, offset), at)
    == (is_outlined(form, added, at)
      and at + width([added], whole.size) <= form.size
      and every k, letter in whole { is_echo(form, added, at, k, letter) })
}

pub proof fn has_both(form: [Char], a: [Char], b: [Char], start: Int) {
  claim has_at(form, a + b, start) == (has_at(form, a, start) and has_at(form, b, start + a.size))
}

pub proof fn width_counts(affix: [Added], stem_size: Int) {
  claim width(affix, stem_size)
    == affix.size + affix.count(added => added is :stem) * (stem_size - 1)

  if affix.size > 0 { width_counts(affix[..affix.size - 1], stem_size) }
}

pub proof fn width_without_stems(affix: [Added], stem_size: Int) {
  require not affix.has(:stem)
  claim width(affix, stem_size) == affix.size

  if affix.size > 0 { width_without_stems(affix[..affix.size - 1], stem_size) }
}

// An affix with no copies is the same for every stem.
pub proof fn fills_as_it_is(affix: [Added], whole: [Char], offset: Int) {
  require every added in affix { added is :letter(_) }
  claim filled(affix, whole, offset).size == affix.size
  claim every at, letter in filled(affix, whole, offset) { affix[at] == :letter(letter) }

  if affix.size > 0 { fills_as_it_is(affix[..affix.size - 1], whole, offset) }
}
