// Works out from the examples where a new word's changes should go, if they fit in several places.

import ./letters { Letters }
import ./stem { size_of, total_size }

// What all of a pattern's examples have in common about the change before one piece of the stem.
pub data Habit {
  // These are for an infix.
  start: Size? = none,  // The fewest of the stem's letters that they can all have before it.
  is_from_start: Bool = false,  // Whether the number of letters after it then varies.
  letter: Char? = none,  // The stem's letter right after it.

  // This is for any other change.
  lead: Letters? = none,  // All of the stem's letters before it.
}

// Where one piece of a new stem should start.
pub data Aim { place: Place, letter: Char? = none, lead: Letters? = none }

// After so many of the stem's letters, or as far from the end as that is in the model word's stem.
pub type Place = from_start(Size) | from_end(start: Size, model_size: Size)

pub fn Aim.offset(self, stem_size: Size) -> Int {
  match @place {
    :from_start(start) => start
    :from_end(start, model_size) => stem_size - (model_size - start)
  }
}

// A change is as far from the end as the model's is, so Nachklang follows Hang in changing its last
// "a". But an infix, like "um" in sumulat and bumili, is counted from the start if that's what the
// examples have in common, and another change follows their lead, like the "i" of izitsha and
// izikole. Neither holds if the word ends in its model, as repensar does in pensar.
pub fn aims_for(habits: [Habit], model: [Letters], ends_in_model: Bool) -> List<Aim> {
  proved require habits.size == model.size and total_size(model) <= 1 << 48
  claim result.size == model.size

  List.filled_by(model.size, piece => {
    habit = habits[piece]
    start = habit.start else size_of(model[..piece])
    Aim {
      place: if habit.is_from_start and not ends_in_model {
        :from_start(start)
      } else {
        :from_end(start, size_of(model))
      },
      letter: habit.letter,
      lead: if ends_in_model { none } else { habit.lead },
    }
  })
}
