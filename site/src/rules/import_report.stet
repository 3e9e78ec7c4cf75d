// The counts and the warnings of an import's preview, which are gathered as its lines are used.
import ./doubts { Doubt }
import ./journals { JournalId }
import ./lists { Line, Skipped, TitleList }
import ./register { Register }

// The supplier ends up with `known` journals that the register had and `added` new ones, and no
// longer has the `dropped` ones. Each of the `namesakes` added a journal whose title another has.
// `cut` counts the used lines that had unpaid months.
pub data Outcome {
  known: Int,
  added: Int,
  dropped: Int,
  skipped: List<Skipped>,
  namesakes: List<Line> = [],
  doubts: List<Doubt> = [],
  cut: Int = 0,
}

// A line that can be read may still be left out, if it matches two journals.
pub fn Outcome.uses_a_line(self) -> Bool { @known + @added > 0 }

// The supplier `had` some journals before the import, and has the `listed` ones so far.
pub type Report {
  size_before: Int,
  had: List<JournalId>,
  pub readonly listed: Set<JournalId> = Set(),
  pub readonly skipped: List<Skipped>,
  namesakes: List<Line> = [],
  doubts: List<Doubt> = [],
  cut: Int = 0,
}

// `library` still has the supplier's old years.
pub fn Report.new(library: Register, list: TitleList) -> Report {
  var had = List<JournalId>()
  for id, journal in library.journals {
    if journal.is_from(list.supplier) { had.push(id) }
  }

  Report { size_before: library.journals.size, had, skipped: list.skipped }
}

pub fn Report.leave_out(edit self, line: Line, reason: Str) {
  @skipped.push(Skipped { number: line.number, reason })
}

// This comes before the line is used, since its journal may then gain its title and its ISSNs.
pub fn Report.look_over(
  edit self,
  line: Line,
  library: Register,
  matched: JournalId?,
  is_new_title: Bool,
) {
  if matched is some(id) {
    @doubts.extend(doubts.of(line, library.journals[id]))
  } else if not is_new_title {
    @namesakes.push(line)
  }
}

// `id` is the journal that the line went to.
pub fn Report.count(edit self, line: Line, id: JournalId) {
  @listed.add(id)
  if not line.unpaid.is_empty() { @cut += 1 }
}

// `library` has all the list's years.
pub fn Report.outcome(self, library: Register) -> Outcome {
  added = library.journals.size - @size_before
  Outcome {
    known: @listed.size - added,
    added,
    dropped: @had.count(id => not @listed.has(id)),
    skipped: @skipped.sorted_by(it => it.number),
    namesakes: @namesakes,
    doubts: @doubts,
    cut: @cut,
  }
}
