// Chooses where a new word's changes go, if its pattern fits in several places.
//
// habits.stet has found what the examples have in common, and fit.stet all the stems that fit. Here
// `aims_for` turns the habits and the model word into an aim for each piece, and `Fit.stem_for`
// chooses the stem that best meets the aims.

import ./habits { Habit }
import ./letters { Letters }
import ./stem { size_of, total_size }

// What's wanted of one piece of a new stem. Leads count most, then letters and then places.
pub data Aim {
  lead: Letters? = none,  // All of the stem's letters before it.
  letter: Char? = none,   // Its own first letter.
  place: Place,
}

// After so many of the stem's letters, or as far from the end as that is in the model word's stem.
pub type Place = from_start(Size) | from_end(start: Size, model_size: Size)

pub fn Aim.offset(self, stem_size: Size) -> Int {
  match @place {
    :from_start(start) => start
    :from_end(start, model_size) => stem_size - (model_size - start)
  }
}

// A change is as far from the end as the model's is, so Nachklang follows Hang in changing its last
// "a". But an infix, like "um" in sumulat and bumili, is counted from the start if that's what the
// examples have in common, and another change follows their lead, like the "i" of izitsha and
// izikole. Neither holds if the word ends in its model, as repensar does in pensar.
pub fn aims_for(habits: [Habit], model: [Letters], ends_in_model: Bool) -> List<Aim> {
  proved require habits.size == model.size and total_size(model) <= 1 << 48
  claim result.size == model.size

  model_size = size_of(model)
  List.filled_by(model.size, piece => {
    like_model = Place.from_end(size_of(model[..piece]), model_size)
    match habits[piece] {
      :lead(lead) if not ends_in_model => Aim { lead, place: like_model }
      :lead(_) | :nothing => Aim { place: like_model }
      :infix(start, letter) => Aim {
        letter,
        place: match start {
          :not_shared => like_model
          :from_start(offset) if not ends_in_model => :from_start(offset)
          :from_start(offset) | :from_both_ends(offset) => :from_end(offset, model_size)
        },
      }
    }
  })
}
