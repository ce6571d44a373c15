// A slow, plain reading of the rules, which tries every stem. It shares no code with the package,
// and uses only what the package shows its callers.
import analogy { Pattern }
import unicode

pub type Word = List<Char>

// The letters of a form, as NOTES.md defines them.
pub fn word(form: Str) -> Word {
  unicode.nfc(form).char_list().flat_map(letter => {
    if letter is '가'..='힣' { unicode.nfd("{letter}").char_list() } else { List.filled(1, letter) }
  })
}

pub fn words(forms: [Text]) -> List<Word> { forms.map(form => word(form)) }

pub fn written(table: [Word]) -> List<Text> {
  table.map(form => unicode.nfc(form.map(letter => "{letter}").join("")))
}

// A table as a reader sees it, however its accents are encoded.
pub fn as_read(forms: [Text]) -> List<Text> { forms.map(form => unicode.nfc(form)) }

// In an affix, a letter that no test uses stands for each kind of copy. They're in order of
// preference.
pub const copy_names: List<Text> = ["stem", "double", "first", "second", "third"]
pub const copy_signs: Word = ['①', '②', '③', '④', '⑤']

// What's around the numbers in a template such as "ge{1}u{2}en".
pub fn affixes_of(template: Str) -> List<Word> {
  var text = "{template}"
  for at, name in copy_names { text = text.replace("\{{name}}", "{copy_signs[at]}") }
  text.split('{').map(part => word(part.cut('}').1 else part))
}

// The letters that a copy stands for, after so many of the stem's pieces.
pub fn copied(sign: Char, stem: [Word], pieces_before: Int) -> Word? {
  whole = stem.flat_map(piece => piece)
  match sign {
    '①' => whole
    '②' => [try (try stem.get(pieces_before - 1)).last()]
    '③' => [try whole.get(0)]
    '④' => [try whole.get(1)]
    '⑤' => [try whole.get(2)]
    else => [sign]
  }
}

// What's left of a form after an affix, if its copies may be any letters at all.
fn rests_after(form: [Char], affix: [Char]) -> List<Word> {
  sign = affix.first() else return [copy form]
  if form.is_empty() or (form[0] != sign and not copy_signs.has(sign)) { return [] }
  List
    .filled_by(if sign == '①' { form.size } else { 1 }, at => at + 1)
    .flat_map(size => rests_after(form[size..], affix[1..]))
}

// Every stem that makes a word out of these affixes, with no regard to what their copies copy.
fn stems_of(form: [Char], affixes: [Word]) -> List<List<Word>> {
  var stems = List<List<Word>>()
  for rest in rests_after(form, affixes[0]) {
    if affixes.size == 1 {
      if rest.is_empty() { stems.push([]) }
      continue
    }

    for end in 1..=rest.size {
      for others in stems_of(rest[end..], affixes[1..]) { stems.push([copy rest[..end]] + others) }
    }
  }

  stems
}

fn is_long_enough(stem: [Word], templates: [List<Word>]) -> Bool {
  templates.all(affixes => affixes[0].all(sign => copied(sign, stem, 0) is not none))
}

fn filled(affixes: [Word], stem: [Word]) -> Word {
  var form = Word()
  for at, affix in affixes {
    if at > 0 { form += stem[at - 1] }
    for sign in affix {
      if copy_signs.has(sign) {
        form += copied(sign, stem, at) else panic("the stem is long enough")
      } else {
        form.push(sign)
      }
    }
  }

  form
}

pub fn table_of(pattern: Pattern, stem: [Word]) -> List<Word> {
  pattern.templates.map(template => filled(affixes_of(template), stem))
}

// Every stem from which the pattern spells `table`'s forms in the given slots.
pub fn fitting_stems(pattern: Pattern, table: [Word], given: [Size]) -> List<List<Word>> {
  stems_for(pattern.templates.map(template => affixes_of(template)), table, given)
}

pub fn stems_for(templates: [List<Word>], table: [Word], given: [Size]) -> List<List<Word>> {
  first = given.first_where(slot => not table[slot].is_empty()) else panic("a form is given")
  Set.of(stems_of(table[first], templates[first])).keys().filter(stem => {
    is_long_enough(stem, templates)
      and given.all(slot => filled(templates[slot], stem) == table[slot])
  })
}

// Every sequence of letters that reads the same as the form.
pub fn spellings(form: [Char]) -> List<Word> {
  normal = written([form])
  var found: List<Word> = [unicode.nfd(normal[0]).char_list()], done = 0
  var seen = Set.of(found)
  while done < found.size {
    letters = copy found[done]
    for at in 1..letters.size {
      (before, a, b, after) = (letters[..at - 1], letters[at - 1], letters[at], letters[at + 1..])
      swapped = before + [b, a] + after
      if not seen.has(swapped) and written([swapped]) == normal and seen.add(swapped) {
        found.push(swapped)
      }

      if unicode.compose_chars(a, b) is some(both) and both is not '가'..='힣' {
        if seen.add(before + [both] + after) { found.push(before + [both] + after) }
      }
    }

    done += 1
  }

  found
}

// Every stem from which the pattern spells forms that read the same as the given ones. `spelled`
// has the spellings of each of the table's forms.
pub fn possible_stems(pattern: Pattern, spelled: [List<Word>], given: [Size]) -> List<List<Word>> {
  first = given.filter(slot => not spelled[slot][0].is_empty()).min_by(slot => spelled[slot].size)
    else panic("a form is given")
  templates = pattern.templates.map(template => affixes_of(template))
  Set.of(spelled[first].flat_map(form => stems_of(form, templates[first]))).keys().filter(stem => {
    is_long_enough(stem, templates)
      and given.all(slot => written([filled(templates[slot], stem)]) == written([spelled[slot][0]]))
  })
}

// Those of them that have to be found: in one of the given forms, Unicode has joined or moved
// nothing but marks that the pattern adds, and has joined nothing onto those.
pub fn evident_stems(
  possible: [List<Word>],
  pattern: Pattern,
  table: [Word],
  given: [Size],
) -> List<List<Word>> {
  possible.filter(stem => given.any(slot => {
    affixes = affixes_of(pattern.templates[slot])
    not table[slot].is_empty()
      and (filled(affixes, stem) == table[slot] or only_marks_are_tangled(affixes, stem))
  }))
}

fn only_marks_are_tangled(affixes: [Word], stem: [Word]) -> Bool {
  for at, piece in stem {
    if affixes[at].last() is some(last) and unicode.compose_chars(last, piece[0]) is not none {
      return false
    }
  }

  unmarked = filled(affixes.map(affix => affix.filter(letter => not is_mark(letter))), stem)
  words(written([unmarked])) == [unmarked]
}

pub fn is_mark(letter: Char) -> Bool { unicode.category(letter).label.starts_with("M") }

pub fn spells(pattern: Pattern, table: [Word]) -> Bool {
  not fitting_stems(pattern, table, List.filled_by(table.size, slot => Size(slot))).is_empty()
}

// The longest ending that an example shares with one of the given forms.
pub fn ending(example: [Word], table: [Word], given: [Size]) -> Int {
  var longest = 0
  for slot in given {
    for size in 1..=table[slot].size {
      if example[slot].last_items(size) == table[slot].last_items(size) {
        longest = max(longest, size)
      }
    }
  }

  longest
}

// The longest shared ending, whether an example has all the given forms, and how many examples.
pub fn support(
  examples: [List<Word>],
  pattern: Pattern,
  table: [Word],
  given: [Size],
) -> (Int, Bool, Int) {
  longest = pattern.indexes.map(index => ending(examples[index], table, given)).max() else 0
  is_example = pattern.indexes.any(index => given.all(slot => examples[index][slot] == table[slot]))
  (longest, is_example, pattern.indexes.size)
}

// Every list that takes one item from each of the others.
pub fn combinations<T: Copy + Owned>(options: [List<T>]) -> List<List<T>> {
  var found: List<List<T>> = [[]]
  for items in options {
    found = found.flat_map(start => items.map(item => start + [item]))
  }

  found
}
