// A run is a set of a journal's months, kept as the unbroken stretches that make it up. All that
// the page says about coverage and losses is arithmetic on runs.
import ./months { Month }

// Both ends are included.
pub data Stretch { first: Month, last: Month } where first <= last

pub fn Stretch.has(self, month: Int) -> Bool { @first <= month <= @last }

pub fn Stretch.length(self) -> Int { @last - @first + 1 }

// The stretches are in order, and at least one month is missing between any two of them. So every
// break that's shown is a real gap.
pub type Run { pub readonly stretches: List<Stretch> }
  claim every later in 0..@stretches.size {
    every earlier in 0..later { @stretches[earlier].last + 1 < @stretches[later].first }
  }

// A run is saved as its stretches, and is put in order again as it's loaded.
pub Run is StandIn {
  fn stand_in(self) -> List<Stretch> { @stretches }

  fn from_stand_in(take stretches: List<Stretch>) -> Run? { of(stretches) }
}

pub fn Run.has(self, month: Int) -> Bool { @stretches.any(stretch => stretch.has(month)) }

pub fn Run.is_empty(self) -> Bool {
  claim result == every month: Int { not @has(month) }

  prove if @stretches.size > 0 { @has(@stretches[0].first) }
  @stretches.is_empty()
}

// How many months a run has, when they're counted one at a time.
pub spec fn count_of(run: Run) -> Int { months.all().count(month => run.has(month)) }

pub fn Run.length(self) -> Int {
  claim result == count_of(self)

  proof lengths_count_months(@stretches)
  @stretches.sum(stretch => stretch.length())
}

// No month is in two stretches, so adding up their lengths counts each month once.
proof fn lengths_count_months(stretches: [Stretch]) {
  require every later in 0..stretches.size {
    every earlier in 0..later { stretches[earlier].last < stretches[later].first }
  }

  claim stretches.sum(it => it.length())
    == months.all().count(month => stretches.any(it => it.has(month)))

  if stretches.last() is some(last) {
    rest = stretches[..stretches.size - 1]
    lengths_count_months(rest)
    counted_before(last, months.latest + 1)
  }
}

proof fn counted_before(stretch: Stretch, end: Int) {
  require end >= months.earliest
  claim range_list(months.earliest, end).count(month => stretch.has(month))
    == max(0, min(end, stretch.last + 1) - stretch.first)
  decreases end

  if end > months.earliest { counted_before(stretch, end - 1) }
}

pub fn empty() -> Run { Run { stretches: [] } }

// The run is empty if `last` comes before `first`.
pub fn between(first: Month, last: Month) -> Run {
  claim every month: Int { result.has(month) == (first <= month <= last) }

  if first > last { empty() } else { Run { stretches: [Stretch { first, last }] } }
}

// Stretches are joined only if they touch or overlap, so a gap of even one month stays a gap.
pub fn of(stretches: [Stretch]) -> Run {
  claim every month: Int {
    result.has(month) == stretches.any(stretch => stretch.has(month))
  }

  sorted = stretches.sorted_by(it => it.first)
  var joined = List<Stretch>()
  for at, stretch in sorted {
    invariant every month: Int {
      joined.any(it => it.has(month)) == sorted[..at].any(it => it.has(month))
    }

    invariant every it in joined {
      every later in sorted[at..] { it.first <= later.first }
    }

    if joined.last() is some(previous) and stretch.first <= previous.last + 1 {
      joined[joined.size - 1] = Stretch {
        first: previous.first,
        last: max(previous.last, stretch.last),
      }
    } else {
      joined.push(stretch)
    }
  }

  Run { stretches: joined }
}

pub fn Run.plus(self, other: Run) -> Run {
  claim every month: Int { result.has(month) == (@has(month) or other.has(month)) }

  of(@stretches + other.stretches)
}

pub fn union(parts: [Run]) -> Run {
  claim every month: Int { result.has(month) == parts.any(part => part.has(month)) }

  of(parts.flat_map(part => part.stretches))
}

// Every month that this run doesn't have.
pub fn Run.opposite(self) -> Run {
  claim every month: Month { result.has(month) != @has(month) }

  var missing = List<Stretch>(), next: Int = months.earliest
  for stretch in @stretches {
    if next < stretch.first {
      missing.push(Stretch { first: next, last: stretch.first - 1 })
    }

    next = stretch.last + 1
  }

  if next <= months.latest { missing.push(Stretch { first: next, last: months.latest }) }
  Run { stretches: missing }
}

pub fn Run.minus(self, other: Run) -> Run {
  claim every month: Int { result.has(month) == (@has(month) and not other.has(month)) }

  @opposite().plus(other).opposite()
}

pub fn Run.shared_with(self, other: Run) -> Run {
  claim every month: Int { result.has(month) == (@has(month) and other.has(month)) }

  @minus(other.opposite())
}

pub fn Run.meets(self, other: Run) -> Bool {
  claim result == any month: Month { @has(month) and other.has(month) }

  not @shared_with(other).is_empty()
}

// The months that pass a test. It asks about each one, so it's only for short runs.
pub fn Run.filter(self, is_wanted: pure fn(Month) -> Bool) -> Run {
  claim every month: Month { result.has(month) == (@has(month) and is_wanted(month)) }

  var kept = List<Stretch>()
  for at, stretch in @stretches {
    for next in Int(stretch.first)..stretch.last + 1 {
      invariant every month: Month {
        kept.any(it => it.has(month))
          == ((@stretches[..at].any(it => it.has(month)) or stretch.first <= month < next)
            and is_wanted(month))
      }

      if is_wanted(next) { kept.push(Stretch { first: next, last: next }) }
    }
  }

  of(kept)
}

// The months that are missing between the run's first and its last.
pub fn Run.gaps(self) -> Run {
  claim every month: Int {
    result.has(month)
      == (not @has(month)
        and @stretches.any(it => it.last < month)
        and @stretches.any(it => it.first > month))
  }

  (some(first), some(last)) = (@stretches.first(), @stretches.last()) else return empty()
  between(first.first, last.last).minus(self)
}
