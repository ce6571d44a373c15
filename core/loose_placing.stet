// Chooses among the ways of a loose fit, by the same rules as `placed_stem` in placing.stet.
part of loose_fit

// How far a way is from its aims, with an item for each piece from the last back. The least is the
// best, so letters count before places.
data Misses { letters: List<Bool>, places: List<PlaceMiss> }

// Of two starts that are as near to their place, the later wins.
data PlaceMiss { distance: Int, letters_after: Size }

Misses is Ordered
PlaceMiss is Ordered

// The best way to a point, by the position of the step that it ends with. Point 0 has none.
data Arrival { misses: Misses, last_step: Size? }

data Way { misses: Misses, stem: Stem }

// Returns the stem that best meets the aims. A lead is given up if no stem has both it and the
// later leads that were met.
pub fn LooseFit.stem_for(self, aims: [Aim]) -> Stem? {
  var met = aims.map(aim => Aim { ..aim, lead: none })
  for piece, aim in reverse aims {
    if aim.lead is none { continue }
    met[piece].lead = aim.lead
    if @best_stem(met) is none { met[piece].lead = none }
  }

  @best_stem(met)
}

// Returns none unless a stem has the lead of every aim.
fn LooseFit.best_stem(self, aims: [Aim]) -> Stem? {
  ways = @finishes.filter_map(finish => @best_way(finish, aims))
  (try ways.min_by(way => way.misses)).stem
}

fn LooseFit.best_way(self, finish: Finish, aims: [Aim]) -> Way? {
  arrivals = @best_arrivals(finish.stem_size, aims)
  misses = (try arrivals.get(finish.point)).misses
  Way { misses, stem: try @stem_to(finish.point, arrivals) }
}

// Returns the best way to each point that a stem of this size can reach with the aims' leads.
fn LooseFit.best_arrivals(self, stem_size: Size, aims: [Aim]) -> Map<Size, Arrival> {
  var best = Map<Size, Arrival>()
  best[0] = Arrival { misses: Misses { letters: [], places: [] }, last_step: none }
  longest_lead = aims.filter_map(aim => aim.lead).last() else []
  for at, step in @steps {
    aim = aims.get(step.piece) else continue
    if not step.keeps_leads(aim, longest_lead, stem_size) { continue }
    var misses = copy (best.get(step.from) else continue).misses
    if step.is_first { misses.add_piece(step, aim, stem_size) }
    if best.get(step.to) is some(other) and other.misses <= misses { continue }
    best[step.to] = Arrival { misses, last_step: at }
  }

  best
}

// Whether its letter is the longest lead's, and it only starts a piece where that one's lead ends.
fn Step.keeps_leads(self, aim: Aim, longest_lead: [Char], stem_size: Size) -> Bool {
  offset = @offset(stem_size)
  if longest_lead.get(offset) is some(letter) and letter != @letter { return false }
  not (@is_first and aim.lead is some(lead) and lead.size != offset)
}

// Adds how far a piece that starts with this step is from its aim.
fn Misses.add_piece(edit self, step: Step, aim: Aim, stem_size: Size) {
  distance = (step.offset(stem_size) - aim.offset(stem_size)).abs()
  @letters.push(aim.letter is some(letter) and letter != step.letter)
  @places.push(PlaceMiss { distance, letters_after: step.letters_read })
}

// Where its letter is in a stem of this size.
fn Step.offset(self, stem_size: Size) -> Int { stem_size - @letters_read - 1 }

// The stem of the best way to a point. Going back over the steps reads the word from its start.
fn LooseFit.stem_to(self, end: Size, arrivals: Map<Size, Arrival>) -> Stem? {
  var stem = Stem(), point = end
  for at, step in reverse @steps {
    if step.to != point or arrivals.get(point)?.last_step != at { continue }
    if step.is_first { stem.push([]) }
    edit piece = try stem.last()
    piece.push(step.letter)
    point = step.from
  }

  stem
}
