// What a form adds to a stem: letters of its own, and copies of the stem's.

part proofs/affix

import ./letters { Letters, has_at }

// A position among the stem's first three letters, from 0.
pub type Ordinal = Int where 0 <= it <= 2

pub type Added =
  | letter(Char)
  | stem    // All of the stem's pieces, joined.
  | double  // The last letter of the piece before it.
  | nth(Ordinal)

pub type Affix = List<Added>

pub fn affix_of(letters: [Char]) -> Affix {
  claim result.size == letters.size and every at, added in result { added == :letter(letters[at]) }

  letters.map(letter => Added.letter(letter))
}

// Whether it can be at this place in an affix. A form's gaps are numbered from 0, which is before
// the stem's first piece, to `piece_count`, which is after its last.
pub fn Added.is_allowed(self, gap: Int, at: Int, piece_count: Int) -> Bool {
  match self {
    :letter(_) => true
    :stem => 0 < gap == piece_count
    :double => gap > 0 and at == 0
    :nth(_) => 0 == gap < piece_count
  }
}

// Returns none for a copy.
pub fn Added.fixed(self) -> Char? {
  if self is :letter(letter) { letter } else { none }
}

// How `patterns` shows it.
pub fn Added.shown(self) -> Text {
  match self {
    :letter(letter) => "{letter}"
    :stem => `{stem}`
    :double => `{double}`
    :nth(0) => `{first}`
    :nth(1) => `{second}`
    :nth(_) => `{third}`
  }
}

// Adds an affix to a form, after `offset` letters of the stem whose pieces joined are `whole`.
pub fn add_affix(edit form: Letters, affix: [Added], whole: [Char], offset: Int) {
  proved require can_fill(affix, whole.size, offset)
  claim form == old form + filled(affix, whole, offset)

  for added in affix {
    match added {
      :letter(letter) => form.push(letter)
      :stem => form.extend(whole)
      :double => form.push(whole[offset - 1])
      :nth(at) => form.push(whole[at])
    }
  }
}

// Whether the form has the affix's fixed and doubled letters, and room for its other copies.
pub fn has_added(form: [Char], affix: [Added], start: Int, stem_size: Size) -> Bool {
  claim result == has_outline(form, affix, start, stem_size)

  if start < 0 { return false }
  var at = start
  for added in affix {
    letter = form.get(at) else return false
    match added {
      :letter(fixed) => if letter != fixed { return false }
      :double => if form.get(at - 1) != letter { return false }
      :stem | :nth(_) => {}
    }

    at += added.width(stem_size)
  }

  at <= form.size
}

// Whether the form has `letter` wherever the affix copies the stem's letter at this offset.
pub fn copies_agree(
  form: [Char],
  affix: [Added],
  start: Size,
  stem_size: Size,
  offset: Size,
  letter: Char,
) -> Bool {
  proved require start + width(affix, stem_size) <= form.size
  claim result == echoes(form, affix, start, stem_size, offset, letter)

  var at = Int(start)
  for added in affix {
    match added {
      :stem => if form.get(at + offset) != letter { return false }
      :nth(ordinal) => if ordinal == offset and form.get(at) != letter { return false }
      :letter(_) | :double => {}
    }

    at += added.width(stem_size)
  }

  true
}

// How many letters it stands for.
pub fn Added.width(self, stem_size: Size) -> Size {
  if self is :stem { stem_size } else { 1 }
}

pub spec fn width(affix: [Added], stem_size: Int) -> Int {
  affix.sum(added => if added is :stem { stem_size } else { 1 })
}

pub spec fn has_outline(form: [Char], affix: [Added], start: Int, stem_size: Int) -> Bool {
  0 <= start <= form.size - width(affix, stem_size) and every done, added in affix {
    is_outlined(form, added, start + width(affix[..done], stem_size))
  }
}

spec fn is_outlined(form: [Char], added: Added, at: Int) -> Bool {
  letter = form.get(at) else return false
  match added {
    :letter(fixed) => letter == fixed
    :double => form.get(at - 1) == letter
    :stem | :nth(_) => true
  }
}

pub spec fn echoes(
  form: [Char],
  affix: [Added],
  start: Int,
  stem_size: Int,
  offset: Int,
  letter: Char,
) -> Bool {
  every done, added in affix {
    is_echo(form, added, start + width(affix[..done], stem_size), offset, letter)
  }
}

spec fn is_echo(form: [Char], added: Added, at: Int, offset: Int, letter: Char) -> Bool {
  match added {
    :stem => form.get(at + offset) == letter
    :nth(ordinal) => ordinal != offset or form.get(at) == letter
    :letter(_) | :double => true
  }
}

// The letters that an affix stands for, after `offset` letters of the stem.
pub spec fn filled(affix: [Added], whole: [Char], offset: Int) -> [Char] {
  claim if can_fill(affix, whole.size, offset) { result.size == width(affix, whole.size) }

  last = affix.last() else return []
  filled(affix[..affix.size - 1], whole, offset) + letters_for(last, whole, offset)
}

spec fn letters_for(added: Added, whole: [Char], offset: Int) -> [Char] {
  match added {
    :letter(letter) => [letter]
    :stem => whole
    :double => if whole.get(offset - 1) is some(letter) { [letter] } else { [] }
    :nth(at) => if whole.get(at) is some(letter) { [letter] } else { [] }
  }
}

// Whether the stem has every letter that the affix copies.
pub spec fn can_fill(affix: [Added], stem_size: Int, offset: Int) -> Bool {
  every added in affix {
    (if added is :double { 0 < offset <= stem_size }) and if added is :nth(at) { at < stem_size }
  }
}

// How many letters and copies the affixes have.
pub spec fn added_count(affixes: [Affix]) -> Int { affixes.sum(affix => affix.size) }

// Whether the affixes have no copies.
pub spec fn are_plain(affixes: [Affix]) -> Bool {
  every affix in affixes {
    every added in affix { added is :letter(_) }
  }
}
