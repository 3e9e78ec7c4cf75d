// The lines of a title list that are used, but may give a journal years that it hasn't got.
import ./kbart { Line }

// A line that `runs_on` has no last date, under a former title. One that's `reworded` was matched
// by its title alone, which differs in minor words.
pub type Reason = runs_on | reworded

// `journal` is the latest title of the journal that the line goes to.
pub data Doubt { line: Line, journal: Text, reason: Reason }
