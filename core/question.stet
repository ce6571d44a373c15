// Chooses the form that's most worth asking about.
import unicode
import ./ranking { Proposal }

// Returns the slot whose form best tells the proposals apart, or none if they agree on every form.
// A tie goes to the earlier slot.
pub fn best_question(proposals: [Proposal], slot_count: Size) -> Size? {
  proved require every each in proposals { each.forms.size == slot_count }
  claim if result is some(slot) { slot < slot_count and is_disputed(proposals, slot) }
  claim if result is none {
    every slot in 0..slot_count { not is_disputed(proposals, slot) }
  }

  if proposals.size < 2 { return none }
  var disputed = List<Size>()
  for slot in 0..slot_count {
    // Stating this keeps the proof quick.
    invariant disputed.size > 0 or every done in 0..slot { not is_disputed(proposals, done) }

    answers = answers_for(proposals, slot)
    if answers.any(answer => answer != answers[0]) { disputed.push(slot) }
  }

  try disputed.min_by(slot => doubt_left(answers_for(proposals, slot)))
}

// Each proposal's form as a person would read it. An example keeps the encoding that it was given
// in, which may not be a guess's.
fn answers_for(proposals: [Proposal], slot: Size) -> List<Text> {
  proved require every each in proposals { slot < each.forms.size }
  claim result.size == proposals.size
    and every at, each in proposals { result[at] == unicode.nfc(each.forms[slot]) }

  proposals.map(each => unicode.nfc(each.forms[slot]))
}

// How much of the field is expected to survive the answer. Each proposal is taken to be half as
// likely as the one above it, so that a crowd of poor ones can't outweigh the few that matter.
fn doubt_left(answers: [Text]) -> F64 {
  var chance_by_form = Map<Text, F64>(), chance = 1.0
  for answer in answers {
    chance /= 2.0
    chance_by_form.get_or_insert(answer, 0.0) += chance
  }

  var doubt = 0.0
  for _, total in chance_by_form { doubt += total * total }
  doubt
}

// Whether a reader could tell two of the proposals apart by this form.
pub spec fn is_disputed(proposals: [Proposal], slot: Int) -> Bool {
  require every each in proposals { 0 <= slot < each.forms.size }

  any other in proposals {
    unicode.nfc(other.forms[slot]) != unicode.nfc(proposals[0].forms[slot])
  }
}
