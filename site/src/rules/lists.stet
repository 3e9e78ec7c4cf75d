// A title list as it has been read from a file, for a package or a collection.
import ./holdings { Holding, Supplier }
import ./journals { Name }
import ./months { Month }
import ./runs { Run }

// `unpaid` has the months that the file states, but that were cut from the holding.
pub data Line { number: Int, name: Name, holding: Holding, unpaid: Run = runs.empty() }

// Whether the file gave it no last date.
pub fn Line.is_open(self) -> Bool {
  @holding.years.has(months.latest) or @unpaid.has(months.latest)
}

// A line that wasn't used, and why.
pub data Skipped { key number: Int, reason: Text }

pub type TitleList {
  pub readonly supplier: Supplier,
  pub readonly lines: List<Line>,
  pub readonly skipped: List<Skipped>,
}
  // A list has only its own package's or collection's years.
  claim every line in @lines { line.holding.supplier() == @supplier }

pub fn of(supplier: Supplier, take lines: List<Line>, take skipped: List<Skipped>) -> TitleList {
  proved require every line in lines { line.holding.supplier() == supplier }

  TitleList { supplier, lines, skipped }
}

// Cuts each line at the last month that's been paid for, and leaves out any with nothing left.
pub fn TitleList.paid_through(self, last: Month) -> TitleList {
  claim result.supplier == @supplier
  claim every kept in result.lines {
    any line in @lines { is_cut_from(kept, line, last) }
  }

  claim every line in @lines {
    every month: Month {
      if line.holding.years.has(month) and month <= last {
        any kept in result.lines { is_cut_from(kept, line, last) }
      }
    }
  }

  paid = runs.between(months.earliest, last)
  var lines = List<Line>(), skipped = copy @skipped
  for line in @lines {
    years = line.holding.years.shared_with(paid)
    if years.is_empty() {
      reason = "It begins after {months.text(last)}, the last month that's paid for."
      skipped.push(Skipped { number: line.number, reason })
    } else {
      unpaid = line.holding.years.minus(paid)
      lines.push(Line { ..line, holding: Holding { ..line.holding, years }, unpaid })
    }
  }

  TitleList { supplier: @supplier, lines, skipped }
}

pub spec fn is_cut_from(kept: Line, line: Line, last: Month) -> Bool {
  kept.number == line.number
    and kept.name == line.name
    and kept.holding.source == line.holding.source
    and every month: Month {
      kept.holding.years.has(month) == (line.holding.years.has(month) and month <= last)
    }
}
