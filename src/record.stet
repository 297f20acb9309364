// What the trainer has learned about which kinds of error slip past the reader.
import json { Json }
import ./kind { Kind }

// Only this many of each kind are remembered, so that the trainer notices when she improves.
pub const memory = 6

pub type Outcome = caught | missed

// The latest outcomes for each kind, with the oldest first.
pub type Record { recent: Map<Kind, List<Outcome>> = Map() }
  claim every _, outcomes in @recent { outcomes.size <= memory }

pub Record is Json { is_saved = true }

pub fn Record.new() -> Record { Record {} }

pub fn Record.outcomes(self, kind: Kind) -> List<Outcome> {
  if @recent.get(kind) is some(outcomes) { outcomes } else { [] }
}

pub fn Record.misses(self, kind: Kind) -> Size {
  @outcomes(kind).count(outcome => outcome is :missed)
}

// A kind's chance of being drawn is in proportion to this.
pub fn Record.weight(self, kind: Kind) -> Int {
  // No kind ever stops coming up, and none crowds the others out.
  claim 1 <= result <= 7

  1 + @misses(kind)
}

pub proof fn missed_more_weighs_more(record: Record, one: Kind, other: Kind) {
  require record.misses(one) > record.misses(other)
  claim record.weight(one) > record.weight(other)
}

pub fn Record.note(edit self, kind: Kind, outcome: Outcome) {
  // A miss never makes its kind rarer, and a catch never makes it more common.
  claim if outcome is :missed {
    @weight(kind) >= (old self).weight(kind) and @weight(kind) > 1
  }

  claim if outcome is :caught { @weight(kind) <= (old self).weight(kind) }
  claim @outcomes(kind) == last_six((old self).outcomes(kind) + [outcome])
  claim every other: Kind {
    other == kind or @outcomes(other) == (old self).outcomes(other)
  }

  var outcomes = @outcomes(kind)
  if outcomes.size == memory { _ = outcomes.remove(0) }
  outcomes.push(outcome)
  @recent[kind] = outcomes
}

spec fn last_six(outcomes: [Outcome]) -> [Outcome] { outcomes[max(outcomes.size - 6, 0)..] }

// What's remembered of one kind, once these results have followed the earlier ones.
pub spec fn remembered(earlier: [Outcome], results: [(Kind, Outcome)], kind: Kind) -> [Outcome] {
  last_six(earlier + results.filter(each => each.0 == kind).map(each => each.1))
}

pub fn Record.note_all(edit self, results: [(Kind, Outcome)]) {
  claim every kind: Kind {
    @outcomes(kind) == remembered((old self).outcomes(kind), results, kind)
  }

  for index, (kind, outcome) in results {
    invariant every each: Kind {
      @outcomes(each) == remembered((old self).outcomes(each), results[..index], each)
    }

    @note(kind, outcome)
  }
}

// Takes out the latest miss of this kind, if there is one.
pub fn Record.strike(edit self, kind: Kind) {
  claim is_strike(old self, self, kind)

  // Whichever outcome goes, it's no catch, and her record is no worse for it.
  claim every each: Kind { @catches(each) == (old self).catches(each) }
  claim @misses(kind) == max((old self).misses(kind) - 1, 0)

  var outcomes = @outcomes(kind)
  latest = outcomes.find_last(:missed) else return
  _ = outcomes.remove(latest)
  @recent[kind] = outcomes
  @recent.retain((_, left) => not left.is_empty())
}

// This kind has lost its latest miss, if it had one, and nothing else has changed.
pub spec fn is_strike(before: Record, after: Record, kind: Kind) -> Bool {
  every each: Kind {
    after.outcomes(each)
      == if each == kind { without_last_miss(before.outcomes(each)) } else { before.outcomes(each) }
  }
}

spec fn without_last_miss(outcomes: [Outcome]) -> [Outcome] {
  last = outcomes.find_last_where(outcome => outcome is :missed) else return outcomes
  outcomes[..last] + outcomes[last + 1..]
}

spec fn Record.catches(self, kind: Kind) -> Int {
  @outcomes(kind).count(outcome => outcome is :caught)
}

// The kinds that she has missed lately, with the most missed first.
pub fn Record.overlooked(self) -> List<Kind> {
  Kind.all.filter(kind => @misses(kind) > 0).sorted_by(kind => -@misses(kind))
}
