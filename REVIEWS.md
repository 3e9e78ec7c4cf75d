# Reviews

## January 9, 2027, at 4aa55a3

Tried through the page, in Chromium and the simulated browser: some 55 citations; lists and backups that were cut short, repeated or malformed; joins; two tabs; Undo of a deletion and of "Start empty"; a damaged register; full storage; a phone's screen; 400 random steps; and 10,000 titles in five packages. On 60 random registers, "Tick what we can spare" and the figure for today's loss agreed with a separate month-by-month model. No fault was found in the button itself, or in the arithmetic of losses.

Each case starts from the example library, in March 2027. In a KBART list, `|` stands for a tab.

### Bugs, worst first

**1. A KBART list that's cut short gives its last title every year to the present.** Add a package at $500, and import this. It's a file whose last line was `Revue d’économie rurale|1968|1981|`, cut off after 1968, with no final line break.

    publication_title|date_first_issue_online|date_last_issue_online|embargo_info
    Coastal Systems|1996|1996|
    Revue d’économie rurale|1968

- Right: the line is left out or pointed out. It has no cell for its last date or its embargo, so it doesn't say that it's open. With the whole file, canceling Omnia Academic Search loses the Revue's 1999–2003.
- Seen: the preview has no warning, and the package gets "1968–present". The Revue's 1996, which nothing has, "can be read today". The button ticks Omnia, and says that $28,700 is saved and nothing more is lost. The same happens with a longer heading, of KBART's first 14 columns.

**2. An author's name is read as the citation's month.** Paste this, in Chicago's author-date style:

    Li, Jun. 1983. “Empty halls.” Annals of Applied Acoustics 25 (3): 45–67.

- Right: "Only part of 1983 can be read", as it says for "Li, Wei." The citation has only a year, which README.md says means all of its months, and July to October are missing.
- Seen: "Jun 1983 can be read today", so the gap is hidden. So too for "Novak, Jan. 1983.", "Bloch, Marc. 1983.", "Cyert, R., and J. March. 1983." and "Smith, A., and R. M. May, 1983:".

**3. Another date in the citation wins over the article's own.** Each of these cites 1985:

| Citation | Seen |
|-|-|
| `Smith, John. 1985. “A Reply to Jones (1984).” Estuarine Research Quarterly 14 (2): 45–67.` | 1984 can be read today |
| `Smith, J.: Comment on Jones (1984), Estuarine Research Quarterly, 14, 45–67, 1985.` | 1984 can be read today |
| `Smith, J. (1985). Salt wedges. Estuarine Research Quarterly, 14(2), 45–67. Published online: 3 March 2010.` | Mar 2010 can be read today |
| The same, ending `Date of access: 3 Mar. 2020.` or `Downloaded on 3 March 2020.` | Mar 2020 can be read today |
| `Smith, J. (1985). Salt wedges. Estuarine Research Quarterly, Vol. 14, page 1990.` | 1990 can be read today |

- Right: "1985 can't be read here today", since that year is a gap on the shelf. None of these is among the misreadings that README.md admits.

**4. A join stops a package's years from counting, and doesn't say so first.** Add the journals Old Tides, which began in 1972, and New Tides, with no dates. Add a package at $3,000 with New Tides from 1960 to 1971. It "Would lose 12 years". On Old Tides, record a name change to New Tides in 1998, and join them.

- Right: the question names 1960–1971, since README.md says that a join "says first which years that will drop". For owned or shelved years, it says that such a join is refused.
- Seen: the question says only "They'll be one journal, with the names and the holdings of both." Afterward none of the journal can be read, and the button ticks the package as losing nothing. The journal's page does then point the years out.

### For the owner to decide

These follow README.md or look deliberate, but could hurt. In the first seven, the button says that nothing more is lost, and Cancellations shows no doubt.

1. **Should part of a month or a year count as all of it?** A weekly's lines that end on 1995-06-03 and begin again on 1995-07-29 become one run, 1990–2000. "Tide Weekly, July 8, 1995" can be read, and the button ticks the only package that has those eight weeks. Lines that end with issue 1 of "1995" and begin with issue 4 of "1996" join too. SPEC.md says that gaps are never smoothed over, and a catalog statement with such a gap is left out.
2. **Should the button tick a package whose list had lines left out?** One with a single used line and 52 left out was ticked, though the only copy of a journal was among those, with its date written 3/1/1990. The preview also names just the first 50, so a line that matches two journals can be hidden in "And 1 more."
3. **Should it tick one whose years fall outside the journal's dates?** A backfile of Urban Transport Studies for 1960–1990 counts for nothing, since the journal began in 1991. Neither the preview nor the package's page says so. Publishers often list a predecessor's years under the present title.
4. **Should a record with no ISSN take every line with its title?** After a print collection's "Genetics" with no ISSN, two packages' lines for Genetics with different ISSNs both go to it, unwarned, and cover for each other. It learns neither ISSN, so a search for 0016-6731 finds nothing.
5. **Should a supplement count for its parent?** An open line for "Revue d’économie rurale Supplement", with the Revue's ISSN, covers the Revue itself, and the preview doesn't list it. That hides the loss of the Revue's 1999–2003 with Omnia.
6. **Should typed owned years have a limit?** A slip such as 2004-2041 is accepted, and the button ticks the journal's current subscription. An import's paid-through date can't be later than next year.
7. **Is next year far enough?** A package with years from 2026 and a three-year embargo is ticked, though nothing else will ever have them.
8. **Should importing the same list twice give the same years?** Take three lines for Genetics: one with an ISSN, one with none, and one with another ISSN. All are used the first time. The second time the middle one is left out, and its years go. The preview counts it as left out.
9. **The misreadings that README.md admits do happen, and most aren't called a guess.** "Brain, Behavior, and Immunity, 26" and "Nature Reviews. Cancer, 12" are answered as readable for *Immunity* and *Cancer*. "1983 Jun-Aug" in Annals of Applied Acoustics is called readable for June, though July and August are missing. "12 (1845)" is read as that year.
10. **The README's open question stands.** One package at $1,000 is ticked ahead of two at $600 that have the same years.
