# Reviews

## January 9, 2027, at 4aa55a3

Tried through the page, in Chromium and the simulated browser: some 55 citations; lists and backups that were cut short, repeated or malformed; joins; two tabs; Undo of a deletion and of "Start empty"; a damaged register; full storage; a phone's screen; 400 random steps; and 10,000 titles in five packages. On 60 random registers, "Tick what we can spare" and the figure for today's loss agreed with a separate month-by-month model. No fault was found in the button itself, or in the arithmetic of losses.

Each case starts from the example library, in March 2027. In a KBART list, `|` stands for a tab.

### Bugs, worst first

**1. A KBART list that's cut short gives its last title every year to the present.** Add a package at $500, and import this. It's a file whose last line was `Revue d’économie rurale|1968|1981|`, cut off after 1968, with no final line break.

    publication_title|date_first_issue_online|date_last_issue_online|embargo_info
    Coastal Systems|1996|1996|
    Revue d’économie rurale|1968

- Right: the line is left out or pointed out. It has no cell for its last date or its embargo, so it doesn't say that it's open. With the whole file, canceling Omnia Academic Search loses the Revue's 1999–2003.
- Seen: the preview has no warning, and the package gets "1968–present". The Revue's 1996, which nothing has, "can be read today". The button ticks Omnia, and says that $28,700 is saved and nothing more is lost. The same happens with a longer heading, of KBART's first 14 columns.

**2. An author's name is read as the citation's month.** Paste this, in Chicago's author-date style:

    Li, Jun. 1983. “Empty halls.” Annals of Applied Acoustics 25 (3): 45–67.

- Right: "Only part of 1983 can be read", as it says for "Li, Wei." The citation has only a year, which README.md says means all of its months, and July to October are missing.
- Seen: "Jun 1983 can be read today", so the gap is hidden. So too for "Novak, Jan. 1983.", "Bloch, Marc. 1983.", "Cyert, R., and J. March. 1983." and "Smith, A., and R. M. May, 1983:".

**3. Another date in the citation wins over the article's own.** Each of these cites 1985:

| Citation | Seen |
|-|-|
| `Smith, John. 1985. “A Reply to Jones (1984).” Estuarine Research Quarterly 14 (2): 45–67.` | 1984 can be read today |
| `Smith, J.: Comment on Jones (1984), Estuarine Research Quarterly, 14, 45–67, 1985.` | 1984 can be read today |
| `Smith, J. (1985). Salt wedges. Estuarine Research Quarterly, 14(2), 45–67. Published online: 3 March 2010.` | Mar 2010 can be read today |
| The same, ending `Date of access: 3 Mar. 2020.` or `Downloaded on 3 March 2020.` | Mar 2020 can be read today |
| `Smith, J. (1985). Salt wedges. Estuarine Research Quarterly, Vol. 14, page 1990.` | 1990 can be read today |

- Right: "1985 can't be read here today", since that year is a gap on the shelf. None of these is among the misreadings that README.md admits.

**4. A join stops a package's years from counting, and doesn't say so first.** Add the journals Old Tides, which began in 1972, and New Tides, with no dates. Add a package at $3,000 with New Tides from 1960 to 1971. It "Would lose 12 years". On Old Tides, record a name change to New Tides in 1998, and join them.

- Right: the question names 1960–1971, since README.md says that a join "says first which years that will drop". For owned or shelved years, it says that such a join is refused.
- Seen: the question says only "They'll be one journal, with the names and the holdings of both." Afterward none of the journal can be read, and the button ticks the package as losing nothing. The journal's page does then point the years out.

### For the owner to decide

These follow README.md or look deliberate, but could hurt. In the first seven, the button says that nothing more is lost, and Cancellations shows no doubt.

1. **Should part of a month or a year count as all of it?** A weekly's lines that end on 1995-06-03 and begin again on 1995-07-29 become one run, 1990–2000. "Tide Weekly, July 8, 1995" can be read, and the button ticks the only package that has those eight weeks. Lines that end with issue 1 of "1995" and begin with issue 4 of "1996" join too. SPEC.md says that gaps are never smoothed over, and a catalog statement with such a gap is left out.
2. **Should the button tick a package whose list had lines left out?** One with a single used line and 52 left out was ticked, though the only copy of a journal was among those, with its date written 3/1/1990. The preview also names just the first 50, so a line that matches two journals can be hidden in "And 1 more."
3. **Should it tick one whose years fall outside the journal's dates?** A backfile of Urban Transport Studies for 1960–1990 counts for nothing, since the journal began in 1991. Neither the preview nor the package's page says so. Publishers often list a predecessor's years under the present title.
4. **Should a record with no ISSN take every line with its title?** After a print collection's "Genetics" with no ISSN, two packages' lines for Genetics with different ISSNs both go to it, unwarned, and cover for each other. It learns neither ISSN, so a search for 0016-6731 finds nothing.
5. **Should a supplement count for its parent?** An open line for "Revue d’économie rurale Supplement", with the Revue's ISSN, covers the Revue itself, and the preview doesn't list it. That hides the loss of the Revue's 1999–2003 with Omnia.
6. **Should typed owned years have a limit?** A slip such as 2004-2041 is accepted, and the button ticks the journal's current subscription. An import's paid-through date can't be later than next year.
7. **Is next year far enough?** A package with years from 2026 and a three-year embargo is ticked, though nothing else will ever have them.
8. **Should importing the same list twice give the same years?** Take three lines for Genetics: one with an ISSN, one with none, and one with another ISSN. All are used the first time. The second time the middle one is left out, and its years go. The preview counts it as left out.
9. **The misreadings that README.md admits do happen, and most aren't called a guess.** "Brain, Behavior, and Immunity, 26" and "Nature Reviews. Cancer, 12" are answered as readable for *Immunity* and *Cancer*. "1983 Jun-Aug" in Annals of Applied Acoustics is called readable for June, though July and August are missing. "12 (1845)" is read as that year.
10. **The README's open question stands.** One package at $1,000 is ticked ahead of two at $600 that have the same years.

## January 9, 2027, second review, at 5b93312

This one looked where the first didn't. The code hasn't changed, so the four bugs above still stand.

Tried on the release build, in Chromium: joins out of order and by ISSN; some 150 citations, with split years, links, errata and look-alike titles; 20 odd files, with stray quotes, old line endings, other scripts and two lists in one; another tab's deletion or restore under an open form; the same ticks in later months; sorting inside the acceptance form; a double click; Undo's limit; future dates; odd prices and addresses; formulas in the spreadsheet; 300 packages; and a list of 30,000 titles, which overfills storage. Nothing panicked, and the arithmetic of losses showed no fault.

Each case starts from the example library, in March 2027. A KBART line is given as title, print ISSN, first date and last date, with a dash for a blank.

### Bugs, worst first

**1. Joining a journal's middle title hides a loss, and doesn't say so first.** Add the journal Old Tides, and record a name change to New Tides in 2005. Add the package Current, at $3,000, with (New Tides, –, 2005, –). Add Backfile, at $500, with (Middle Tides, –, 1990, –). Current "Would lose 22 years 3 months". On New Tides, record a name change to Middle Tides in 1990, and join them.

- Right: the question says that Backfile's run will count for New Tides too, since README.md says that a join warns "of each run with no end that carries on".
- Seen: it warns only of Current's run, which was New Tides' all along, and never names Backfile. Afterward Backfile covers 1990 to the present, and the button ticks Current as losing nothing. The question's advice, to enter when the old title ceased, doesn't help. If Middle Tides ceased in 2004, the join is refused, because of "the name change in 2005".
- Such a join also erases the journal's end. Give Old Tides the Ceased date 2015, and end Backfile's line in 2004. After the join, with no warning, the journal is "Still published", and its gap runs to March 2027.

**2. An author's ORCID is read as an ISSN, and wins over the cited title.** Add a package with (Journal of the American Chemical Society, 0002-7863, 1879, –). Paste this, in the form that university repositories give:

    Smith, J. ORCID: https://orcid.org/0000-0002-7863-1238 (1985) Salt wedges. Estuarine Research Quarterly, 14 (2). pp. 45-67.

- Right: "1985 can't be read here today", as it says without the ORCID. README.md says that an unlabeled ISSN that could be part of a link is only offered.
- Seen: it answers for the chemistry journal, "Found by its ISSN", and says "1985 can be read today". The cited journal is only offered.

**3. A join by ISSN throws away the title that was entered.** Add the journal Old Tides, and a package with (JTS Online, 9900-9099, 1998, –). On Old Tides, record a name change to Journal of Tidal Science, ISSN 9900-9099, in 1998, and join them.

- Right: the journal is found as Journal of Tidal Science. README.md says that it "takes the name and ISSNs that were entered", and SPEC.md that a renamed journal is found under either name.
- Seen: its names are Old Tides and JTS Online, and it has no other title. The entered title, alone or in a citation, gets "No journal in the register has that title."

**4. A citation's split year or numeric date is misread, which hides a gap.** Nothing has this journal's 1985 or 1986. Unlike bug 3 above, the first two have no rival date, only a year in the article's title.

| Citation | Seen |
|-|-|
| `Smith, J. “The Flood of 1972.” Estuarine Research Quarterly 14 (1985–86): 45–67.` | 1972 can be read today |
| `Smith J. The flood of 1972. Estuarine Research Quarterly. 1985-03-01;14:45.` | 1972 can be read today |
| `Smith, J. “Salt Wedges.” Estuarine Research Quarterly 13 (1984/85): 45–67.` | 1984 can be read today |

- Right: the first two can't be read, and only part of the third can. Asking "Which year?" would also do, as it does for "(1984-85)" when the article's title has no year. README.md admits this only of an issue of two months.

**5. A series under one ISSN takes minutes to import.** Make a list of 8,000 lines, (Proceedings of Workshop N on Things, 0302-9743, Y, Y), with N from 0 to 7,999 and Y from 1975 to 2024. Import it into a new package. Then import it into a second, with "workshop" in lower case, as another supplier might write it.

- Right: about a second. The same 8,000 lines with no ISSN take that for the preview and the save together.
- Seen: the first import takes 10 seconds to preview and 10 to save. The second takes 105 and 93, with the page frozen.

### For the owner to decide

These follow README.md or look deliberate, but could hurt.

1. **Should "next year" mean all of it?** One package, at $5,000, has a journal with the embargo P6M, and another, at $500, has it with P1Y. In March the button ticks the first, which "loses nothing more, today or next year". With the same ticks the page shows a month lost in July 2027, and six in December. Only the two Marches are compared.
2. **Should a KBART line with a last volume, but no last date, run to the present?** A line for the Revue from 1968, with `num_last_vol_online` 14, becomes "1968–present" with no warning. With Coastal Systems' 1996 in the same list, the button then ticks Omnia, as in the first review's bug 1.
3. **Should a gap count when it's written on two rows?** `v.1(1972)-v.13(1984)` and `v.15(1985)-v.20(1990)` would be left out if they were in one cell, since volume 14's gap would vanish. On two rows they're used, unwarned, and 1985 "can be read today".
4. **Should "Delete journal" ask first?** One click deletes Coastal Systems with its owned and shelved years, and after a reload Undo is gone. Taking such years by way of a collection needs a tick.
5. **Should a package's preview say which years it takes?** A list that cuts each of Lantern Archive's three journals to two years is previewed as 3 known, 0 added and 0 leaving. A list whose only line matches two journals is saved, and empties the package, though one with no readable line is refused.
6. **Should an open preview or question outlast another tab's change?** A preview opened for Meridian stayed open while another tab restored a backup, and then replaced the years of the backup's first package. A join's question didn't gain its warning when another tab gave the old title a run to the present.
7. **Should a line break in a collection's cell be pointed out?** Two ditto marks (`"`) in the Place column of a handwritten file make the rows between them one place. Their years aren't imported, and no line is reported as left out.
8. **One misreading that README.md admits happens even when the cited journal is in the register.** With both *Chemical Physics* and *Journal of Chemical Physics* recorded, `Smith A 2005 Tides in water J. Chem. Phys. 12 45`, in IOP's style, is answered for the former, and isn't called a guess.
