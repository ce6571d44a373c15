// Builds models from compact text, for the tests in this folder.
import analogy { Model }
import ../core/samples { row }

// The first line names the slots, and each of the others is an example.
pub fn learned(lines: [Text], copying: Bool = false) -> Model {
  analogy.learn(row(lines[0]), lines[1..].map(line => row(line)), copying)
}

// The same, in a run of the test for each order of the examples, with and without copying.
pub fn learned_in_any_order(lines: [Text]) -> Model {
  learned(lines[..1] + in_any_order(lines[1..]), copying: each(false, true))
}

pub fn in_any_order(items: [Text]) -> List<Text> {
  var left = copy items
  List.filled_by(items.size, _ => left.remove(each(0..left.size)))
}

// Each pattern as its templates and its words, as in "{1} {1}s: cat dog".
pub fn listed(model: Model) -> List<Text> {
  model.patterns().map(each => "{each.templates.join(" ")}: {each.words.join(" ")}")
}

// Reads forms such as "base=sing past=sang".
pub fn known(forms: Str) -> List<(Text, Text)> {
  forms.words().map(pair => {
    (slot, form) = pair.cut('=')
    ("{slot}", "{form else ""}")
  })
}

// Each proposal as its forms and its model word, as in "ring rang like sing".
pub fn proposed(model: Model, forms: Str, capitals: Bool = false) -> List<Text> {
  proposals = model.inflect(known(forms), capitals).proposals
  proposals.map(each => "{each.forms.join(" ")} like {each.model_word}")
}

// Each proposal as its forms alone, as in "ring rang".
pub fn guessed(model: Model, forms: Str) -> List<Text> {
  model.inflect(known(forms)).proposals.map(each => each.forms.join(" "))
}
