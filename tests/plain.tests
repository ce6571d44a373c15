// A slow, plain reading of the rules, which tries every stem. It shares no code with the package,
// and uses only what the package shows its callers.
import analogy { Pattern }
import unicode

pub type Word = List<Char>

// The letters of a form, as NOTES.md defines them.
pub fn word(form: Str) -> Word {
  unicode.nfc(form).char_list().flat_map(letter => {
    if letter is '가'..='힣' { unicode.nfd("{letter}").char_list() } else { List.filled(1, letter) }
  })
}

pub fn words(forms: [Text]) -> List<Word> { forms.map(form => word(form)) }

pub fn written(table: [Word]) -> List<Text> {
  table.map(form => unicode.nfc(form.map(letter => "{letter}").join("")))
}

// A table as a reader sees it, however its accents are encoded.
pub fn as_read(forms: [Text]) -> List<Text> { forms.map(form => unicode.nfc(form)) }

// What's around the numbers in a template such as "ge{1}u{2}en".
pub fn affixes_of(template: Str) -> List<Word> {
  template.split('{').map(part => word(part.cut('}').1 else part))
}

// Every stem that makes a word out of these affixes.
fn stems_of(form: [Char], affixes: [Word]) -> List<List<Word>> {
  if form.first_items(affixes[0].size) != affixes[0] { return [] }
  rest = form[affixes[0].size..]
  if affixes.size == 1 {
    return if rest.is_empty() { [[]] } else { [] }
  }

  var stems = List<List<Word>>()
  for end in 1..=rest.size {
    for others in stems_of(rest[end..], affixes[1..]) { stems.push([copy rest[..end]] + others) }
  }

  stems
}

fn filled(affixes: [Word], stem: [Word]) -> Word {
  var form = Word()
  for at, affix in affixes {
    form += (if at == 0 { Word() } else { stem[at - 1] }) + affix
  }

  form
}

pub fn table_of(pattern: Pattern, stem: [Word]) -> List<Word> {
  pattern.templates.map(template => filled(affixes_of(template), stem))
}

// Every stem from which the pattern spells `table`'s forms in the given slots.
pub fn fitting_stems(pattern: Pattern, table: [Word], given: [Size]) -> List<List<Word>> {
  first = given.first_where(slot => not table[slot].is_empty()) else panic("a form is given")
  templates = pattern.templates.map(template => affixes_of(template))
  stems_of(table[first], templates[first])
    .filter(stem => given.all(slot => filled(templates[slot], stem) == table[slot]))
}

// Every sequence of letters that reads the same as the form.
fn spellings(form: [Char]) -> List<Word> {
  normal = written([form])
  var found: List<Word> = [unicode.nfd(normal[0]).char_list()], done = 0
  while done < found.size {
    letters = copy found[done]
    for at in 1..letters.size {
      (before, a, b, after) = (letters[..at - 1], letters[at - 1], letters[at], letters[at + 1..])
      if written([before + [b, a] + after]) == normal { found.push_unique(before + [b, a] + after) }
      if unicode.compose_chars(a, b) is some(both) and both is not '가'..='힣' {
        found.push_unique(before + [both] + after)
      }
    }

    done += 1
  }

  found
}

// Every stem from which the pattern spells forms that read the same as the given ones.
pub fn possible_stems(pattern: Pattern, table: [Word], given: [Size]) -> List<List<Word>> {
  first = given.first_where(slot => not table[slot].is_empty()) else panic("a form is given")
  templates = pattern.templates.map(template => affixes_of(template))
  spellings(table[first]).flat_map(form => stems_of(form, templates[first])).filter(stem => {
    given.all(slot => written([filled(templates[slot], stem)]) == written([table[slot]]))
  })
}

// Those of them that have to be found: in one of the given forms, Unicode has joined or moved
// nothing but marks that the pattern adds, and has joined nothing onto those.
pub fn evident_stems(pattern: Pattern, table: [Word], given: [Size]) -> List<List<Word>> {
  possible_stems(pattern, table, given).filter(stem => given.any(slot => {
    affixes = affixes_of(pattern.templates[slot])
    not table[slot].is_empty()
      and (filled(affixes, stem) == table[slot] or only_marks_are_tangled(affixes, stem))
  }))
}

fn only_marks_are_tangled(affixes: [Word], stem: [Word]) -> Bool {
  for at, piece in stem {
    if affixes[at].last() is some(last) and unicode.compose_chars(last, piece[0]) is not none {
      return false
    }
  }

  unmarked = filled(affixes.map(affix => affix.filter(letter => not is_mark(letter))), stem)
  words(written([unmarked])) == [unmarked]
}

pub fn is_mark(letter: Char) -> Bool { unicode.category(letter).label.starts_with("M") }

pub fn spells(pattern: Pattern, table: [Word]) -> Bool {
  not fitting_stems(pattern, table, List.filled_by(table.size, slot => Size(slot))).is_empty()
}

// The longest ending that an example shares with one of the given forms.
pub fn ending(example: [Word], table: [Word], given: [Size]) -> Int {
  var longest = 0
  for slot in given {
    for size in 1..=table[slot].size {
      if example[slot].last_items(size) == table[slot].last_items(size) {
        longest = max(longest, size)
      }
    }
  }

  longest
}

// The longest shared ending, whether an example has all the given forms, and how many examples.
pub fn support(
  examples: [List<Word>],
  pattern: Pattern,
  table: [Word],
  given: [Size],
) -> (Int, Bool, Int) {
  longest = pattern.indexes.map(index => ending(examples[index], table, given)).max() else 0
  is_example = pattern.indexes.any(index => given.all(slot => examples[index][slot] == table[slot]))
  (longest, is_example, pattern.indexes.size)
}
