// Chooses the patterns with copies by which groups are merged.
//
// A variant of a pattern has copies in place of some of its added letters. There are exponentially
// many, and there may be a group for every word, so neither variants nor pairs of groups are
// listed. Instead all the patterns are drafted together, one added letter at a time, and each draft
// keeps the groups that it may still spell. A draft is dropped as soon as it has only one group, or
// is no longer a variant of any of their patterns.
//
// A step can only lose words, and the drafts with the most words go first. So the first to be
// finished is the best merger, and most of the others have lost their groups before their turn.

import ../affix { Added }
import ../groups { Group }
import ../pattern { Pattern, Table, Template }
import ./party { Examples, Party }
import ./reader { Site }

// All that matters to the rest of a draft.
data Progress {
  piece_count: Size,
  gap: Size,
  slot: Size,           // Whose affix is next in that gap. It's past the last if they're all done.
  shifts: List<Size?>,  // How many letters each form's earlier affixes have, if there is that form.
  parties: List<Party>,
}

// What a draft has added.
data Entry { gap: Size, slot: Size, added: Added }

// Of the drafts that have made the same progress, only the cheapest is kept.
type Drafts = Map<Progress, List<Entry>>

type Search {
  examples: Examples,
  waiting: Map<i128, Drafts> = Map(),  // By their number of words.
  taken: Set<Size> = Set(),            // The groups that have been merged.
}

// Returns the pattern of the merger with the most words, then that of the best among the groups
// that are left, and so on. A tie goes to the earlier groups, and then to the cheaper pattern.
pub fn best_patterns(groups: [Group], tables: [Table]) -> List<Pattern> {
  var search = Search { examples: Examples.new(groups, tables) }
  for progress in take first_drafts(groups) { search.offer(progress, []) }

  var patterns = List<Pattern>()
  for word_count in reverse 0..=tables.size {
    var finished = search.finish(i128(word_count))
    finished.sort_by(((progress, entries)) => (progress.groups(), cost_of(entries)))
    for (progress, entries) in take finished {
      if search.has_lost(progress) {
        search.offer_rest(progress, entries)
      } else if pattern_from(progress, entries) is some(pattern) {
        search.taken.extend(progress.groups())
        patterns.push(pattern)
      }
    }
  }

  patterns
}

// Words can only share a pattern if they lack the same forms, and it has as many pieces as one of
// their own.
fn first_drafts(groups: [Group]) -> List<Progress> {
  positions = List.filled_by(groups.size, at => Size(at))
  batches = positions.group_by(at => groups[at].pattern.templates.map(each => each is not none))
  var drafts = List<Progress>()
  for has_forms, batch in batches {
    for piece_count in Set.of(batch.map(at => groups[at].pattern.piece_count)) {
      if piece_count == 0 { continue }
      shifts = has_forms.map(has_form => if has_form { some(Size(0)) } else { none })
      parties = batch.map(at => Party.new(at, groups[at], piece_count))
      drafts.push(Progress { piece_count, gap: 0, slot: 0, shifts, parties })
    }
  }

  drafts
}

// Returns the finished drafts that have this many words. Those that lose some wait for their turn.
fn Search.finish(edit self, word_count: i128) -> List<(Progress, List<Entry>)> {
  var finished = List<(Progress, List<Entry>)>()

  // The drafts move in step, so that equal ones meet. None takes more steps than a list could hold.
  for _ in 0..Size.max_items() {
    drafts = @waiting.swap_remove(word_count) else break
    for (progress, entries) in take drafts.into_list() {
      if @has_lost(progress) {
        @offer_rest(progress, entries)
      } else if progress.slot < progress.shifts.size {
        @add_to_affix(progress, entries)
      } else if progress.gap < progress.piece_count {
        parties = @examples.past_piece(progress.parties, progress.shifts)
        @offer(Progress { ..progress, gap: progress.gap + 1, slot: 0, parties }, entries)
      } else {
        finished.push((progress, entries))
      }
    }
  }

  finished
}

// Offers a draft for each way in which the affix may go on or end.
fn Search.add_to_affix(edit self, take progress: Progress, entries: [Entry]) {
  proved require progress.slot < progress.shifts.size

  Progress { piece_count, gap, slot, shifts, parties } = take progress
  shift = shifts[slot]
    else return @offer(Progress { piece_count, gap, slot: slot + 1, shifts, parties }, entries)

  steps = @examples.past_steps(parties, Site { gap, piece_count, slot, shift })
  for (step, able) in take steps.into_list() {
    var next = Progress { piece_count, gap, slot, shifts: copy shifts, parties: able }
    if step is :add(added) {
      @offer(next, entries + [Entry { gap, slot, added }])
    } else {
      next.slot = slot + 1
      if gap < piece_count {
        next.shifts[slot] = entries.count(entry => entry.slot == slot)
      }

      @offer(next, entries)
    }
  }
}

fn Search.offer(edit self, take progress: Progress, entries: [Entry]) {
  if progress.parties.size < 2 or not progress.parties.any(party => party.is_owner()) { return }
  word_count = progress.parties.sum(party => i128(party.word_count()))
  edit drafts = @waiting.get_or_insert(word_count, Drafts())
  edit kept = drafts.get_or_insert(progress, entries)
  if cost_of(entries) < cost_of(kept) { kept = copy entries }
}

fn Search.has_lost(self, progress: Progress) -> Bool {
  progress.parties.any(party => @taken.has(party.group))
}

fn Search.offer_rest(edit self, take progress: Progress, entries: [Entry]) {
  progress.parties.retain(party => not @taken.has(party.group))
  @offer(progress, entries)
}

fn Progress.groups(self) -> List<Size> { @parties.map(party => party.group) }

// The ranks of a draft's copies, highest first. Of two that spell the same words the cheaper is
// preferred, so a letter stays fixed if it can, or else is the first kind of copy that will do.
fn cost_of(entries: [Entry]) -> List<Int> {
  ranks = entries.filter_map(entry => match entry.added {
    :letter(_) => none
    :stem => some(0)
    :double => some(1)
    :nth(ordinal) => some(2 + ordinal)
  })

  ranks.sorted().reversed()
}

fn pattern_from(progress: Progress, entries: [Entry]) -> Pattern? {
  templates = List.filled_by(progress.shifts.size, slot => progress.shifts[slot].map(_ => {
    in_form = entries.filter(entry => entry.slot == slot)
    Template.new(List.filled_by(progress.piece_count + 1, gap => {
      in_form.filter(entry => entry.gap == gap).map(entry => entry.added)
    }))
  }))

  Pattern.of(progress.piece_count, templates)
}
