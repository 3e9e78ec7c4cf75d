fn tidied(text: Str) -> Text { run_text(read_run(text)) }

test "years are read in the ways that people write them" {
  expect tidied("1971-1984; 1987") == "1971–1984, 1987"
  expect tidied(" june 1987 to Sept. 1990 , 1995-") == "Jun 1987–Sep 1990, 1995–present"
  expect tidied("Mar — Jun 1990, Aug 1990,") == "Mar–Jun 1990, Aug 1990"
  expect tidied("1980–Feb 1981, Oct 2001–Present") == "Jan 1980–Feb 1981, Oct 2001–present"
}

test "a year that's missing stays missing, and years that touch are one stretch" {
  expect tidied("1990-1994, 1996-1999") == "1990–1994, 1996–1999"
  expect tidied("1995-1999, 1990-1994") == "1990–1999"
  expect tidied("1990-Nov 1994, 1995") == "Jan 1990–Nov 1994, 1995"
}

test "what could be misread is refused" {
  for text in [
    "", " , ", "2001-06", "1971-84", "-1990", "1990-1995-2000", "Ju 1990", "v. 12", "199",
  ] {
    expect read_run(text) fails Mistake { .. }
  }

  expect read_run("1990-1980") fails Mistake { message: "“1990-1980” ends before it begins." }
  expect read_run("Nov-Feb 1990") fails Mistake { message: "“Nov-Feb 1990” ends before it begins." }
}

test "any run reads back as it was written" (first: Stretch, others: List<Stretch>) {
  run = runs.of([first] + others)
  expect read_run(run_text(run)) == run
}

test "any short stretch reads back as it was written" {
  for first in 2000 * 12..2002 * 12 {
    for last in first..2003 * 12 {
      run = runs.between(first, last)
      expect read_run(run_text(run)) == run
    }
  }
}
