// Builds models from compact text, and shows their answers in the same way. Forms have a space
// between them, so a space inside a form is written as an underscore, as in "der_Hund".
import analogy { Inflection, Model }
import ../core/samples { row }

// The first line names the slots, and each of the others is an example.
pub fn learned(lines: [Text], copying: Bool = false) -> Model {
  analogy.learn(row(lines[0]), lines[1..].map(line => row(line)), copying)
}

// The same, in a run of the test for each order of the examples, with and without copying.
pub fn learned_in_any_order(lines: [Text]) -> Model {
  learned(lines[..1] + in_any_order(lines[1..]), copying: each(false, true))
}

fn in_any_order(items: [Text]) -> List<Text> {
  var left = copy items
  List.filled_by(items.size, _ => left.remove(each(0..left.size)))
}

// Each pattern as its templates and its words, as in "{1} {1}s: cat dog".
pub fn listed(model: Model) -> List<Text> {
  model.patterns().map(each => "{shown(each.templates)}: {shown(each.words)}")
}

fn shown(forms: [Text]) -> Text { forms.map(form => form.replace(" ", "_")).join(" ") }

// Inflects the word that has forms such as "base=sing past=sang".
pub fn asked(model: Model, forms: Str, capitals: Bool = false) -> Inflection {
  known = row(forms).map(pair => {
    (slot, form) = pair.cut('=')
    ("{slot}", "{form else ""}")
  })

  model.inflect(known, capitals)
}

// Each proposal as its forms and its model word, as in "ring rang like sing".
pub fn proposed(model: Model, forms: Str, capitals: Bool = false) -> List<Text> {
  proposals = asked(model, forms, capitals).proposals
  proposals.map(each => "{shown(each.forms)} like {shown([each.model_word])}")
}

// The same without the model words, for tests in which those vary or don't matter.
pub fn guessed(model: Model, forms: Str, capitals: Bool = false) -> List<Text> {
  proposed(model, forms, capitals).map(line => "{line.cut_text(" like ").0}")
}
