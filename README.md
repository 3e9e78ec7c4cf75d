# Journal Coverage Register

This is a register of a library's journals, for its access librarian. One journal may reach a library through several packages, a print run and years that are owned for good. The register shows which years can be read where, and what canceling some packages would really lose. It's a web page with no server, and keeps its data in your browser.

## Try it

You need Stet, and Node 22.15 or later. Run `stet run --watch` in this folder, and open http://127.0.0.1:8080. A first visit shows an invented library, which these examples use.

**Look up a citation.** Paste this under "Where can I read it?":

    Okafor, N. (1993). Salt wedges. Estuarine Research Quarterly, 22(2), 45–67.

The page finds the journal under its present title, Coastal Systems, and says "1993 can be read today". It lists two places: online in Omnia Academic Search, and in print at Level 2, GC96 .E8. Change "Cited date" to 1985, which is a gap on that shelf, and it says "1985 can't be read here today".

**Try a cancellation.** Open Cancellations, and tick Omnia Academic Search. That would save $21,900 a year, and lose 6 years from 2 journals: 1999–2003 of Revue d’économie rurale, and 1996 of Coastal Systems. Now tick Meridian Science Complete too. Materials Letters and Methods loses 1986–2004, among other years. Either package alone would have kept its 2001–2004, and it keeps 2005–2014 because those are owned. Ticks change nothing in the register.

When you're ready, "Start your own register", at the foot of the page, empties it. Record titles and their years under Journals, and prices under Packages. You can import a publisher's title list, in the KBART format, into a package, and lists of owned years or print runs under Collections.

## What's proved, and what's only tested

For every register, selection and date, it's proved that a loss has exactly the months that would vanish, that owned and shelved years survive any cancellation, and that no gap of a month or more is smoothed over. The answer to a citation is proved right for the journal and the date that were read. It's also proved that an import changes no holdings but its own.

Those proofs go by what the register records. Reading a file, a citation or what's typed in a form is only tested, and a misreading can hide a loss. The screens are only tested too, both in what they pass to the rules and in what they show. So are comparing titles, saving, Undo, two tabs at once, and that nothing panics.

## The rules

**A rule is only tested unless it's listed as proved,** and so is that a sound join, list or backup is accepted. Most of the limits can hide a loss or a gap, and so make a package look spare.

### Years and holdings

A holding is a package's years of a journal, a print run, or years that are owned. Write years as `1971–1984, Jun 1987–1990, 1995–present`. Time is counted in months, and volume numbers aren't used.

Months from before a journal began or after it ceased are never readable, and so never lost. Until it's marked as ceased, the years after its last holding are a gap. A print run may be open, and is then taken to keep arriving.

A package may withhold its latest months or calendar years, offer only its latest, or both. The present month or year counts as one, so in March a 12-month embargo ends with last March. Days are rounded to months in the direction that promises less, give or take the few days by which months differ. So P30D withholds this month and the last.

Proved, in runs.stet, journals.stet, overview.stet, axis.stet, losses.stet and entries.stet:

- Combining holdings adds no month and drops none. A journal's gaps are exactly the months that have come out and can't be read. If its beginning isn't recorded, they're counted from its first holding or name change.
- A journal's line in the list gets each gap, and each readable month in the safest color that applies. No axis cuts off a gap there, or a lost month on a loss's card.
- The forms refuse owned years with no end, which would go on growing after a cancellation.

Limits:

- Part of a month counts as all of it, and a list's bare year as all twelve months, so a shorter gap isn't seen.
- Only a journal's own page points out years that are recorded outside its dates.
- Owned years that are typed or corrected may end at any date, so a slip such as 2004-2041 covers for a subscription.

### Titles and journals

Forms and imports compare titles, and packages' and collections' names, without case, accents, punctuation or minor words such as "of". There and in every search, a word's final "'s" is the same with either apostrophe or with none. Two names *match* if they share an ISSN, or share a title when either has no ISSN. So two journals may share a title only if both have ISSNs and those differ. The placeholder 0000-0000 is refused in a form, and ignored in a list, a citation, or an older register or backup.

A journal may also have *other titles*, which it gets from imports and joins. Its page shows them under "Also listed as", where one can be removed, though a later list can bring it back. An other title finds the journal as a name does, in a citation or a table's search. It has no date or ISSN, and matches nothing in a form or a list. It stays through imports, joins and backups, and goes if it becomes one of the journal's names.

Proved, in edits.stet and words.stet:

- The forms refuse a new name that matches another journal's.
- Changing a journal's details or names takes no holding, though new dates can stop its years from counting. Changing a holding takes no other.
- The placeholder is never read as an ISSN.

Limits:

- "Delete journal" takes owned and shelved years without asking.
- Journals that the placeholder once merged stay as one until they're corrected by hand.

### Canceling

Ticking packages shows the saving, and each stretch that would vanish today and next year. The stretches can be downloaded as a spreadsheet.

"Lost next year" compares canceling with keeping, in the same month next year. So it includes issues that are still to come, and leaves out years that a rolling window would have dropped anyway. Prices are taken to stay the same.

**"Tick what we can spare"** adds ordinary ticks. It tries the most expensive package first, and goes alphabetically where prices are equal. Each tick, yours or its own, counts as a cancellation, so of two packages that only cover for each other, it ticks the first and keeps the second. That isn't always the largest saving: if one package at $1,000 has the same years as two at $600, it ticks the one. Tick either of the two by hand first, and it adds the other.

The page then reports what those ticks save together, or says "Nothing more can be spared." The message goes when the ticks or the register next change, in any tab, and Undo doesn't bring it back. It also goes at a reload, and when the month turns.

Proved, in losses.stet, runs.stet, loss_sheet.stet, register.stet and sparing.stet:

- Each owned or shelved month that has come out stays readable after any cancellation, and stays in the register when a package is deleted.
- A month is lost exactly when it can be read with every package, and can't without the ticked ones. So two canceled packages never cover for each other. No journal that loses a month, today or next year, is left out.
- The totals count each lost month and journal once. Each package's own figure is how much its tick changes the total of months, given the other ticks. The notes under a loss have just the months that they describe.
- The spreadsheet has a row for each lost stretch and no other, and the rows add up to the totals. A row's text is only tested.
- The saving is the sum of the ticked packages' prices, each counted once.
- The button loses nothing more, today or next year. It never unticks, and ticks no package that's free or has no years recorded. Any other that it leaves would lose another month, and a second press ticks nothing.
- The button reports just the packages that it ticked, and each unticked one with no years whatever its price, the most expensive first.

Limit: a loss in another month of next year, or in a later year, isn't shown.

### A citation's journal

An ISSN is answered at once, and so is just a title or the beginnings of its words, with or without a date. But an ISSN that could be pages, such as 1432-1440, a PubMed number or part of a link is only offered, unless it's labeled "ISSN" or has nothing but a date with it. No part of an author's ORCID is an ISSN, with or without its link. The page says how it recognized the journal.

A title that's seen inside a citation, in full or abbreviated, is answered unasked only if all of these hold:

1. It's set apart from the words around it by punctuation, a number, or a few labels such as "vol".
2. Straight after it, apart from punctuation, comes a number, a volume or issue label, a date, an ISSN or the end of the text. A label that's also an ordinary word, such as "volume" or "no", needs its number, and so does a month or a season.
3. Straight before it there's no lone word ending in a period, such as "J." or "Mol.". A lone word is made of letters, and has punctuation or the start of the text just before it. A minor word in between, as in "J. of Cancer", doesn't hide it, and it counts even if it could be a month, as in "Mar. Drugs 2014".
4. It isn't made just of months, seasons, numbers or labels, as *October*, *Volume* and *19* are.
5. No likelier title, which takes it in or comes after it, was held back just by a lone word. The longer title is the likelier, and then the later.

Any other title that's seen is offered under "Did you mean", and answered once it's picked. So a one-word article title may cost a click. With only offers, the page says "Not sure which journal this is." A title that has only minor words or punctuation is found only when it's typed alone.

A title of several words is also offered when they appear in order and side by side, each whole or cut short, even to one letter, and one keeps three letters or more, as in "N Engl J Med". Minor words are ignored, unless one begins the title's next word and has a period or nothing after it, as in "Mater. Des." Inside a citation, an abbreviation that only this rule knows is never answered unasked.

Of two titles that differ only in minor words, such as *Nature* and *La Nature*, the one that's written wins. A title that's typed alone, letter for letter, wins over one that differs in case or punctuation. The journals' order makes no difference. These are ties, in which each journal is offered: "Phys Rev" for *Physical Review* and *Physiological Reviews*, a title that two journals share, and two journals' ISSNs with neither's title. Offers that would look alike are told apart by an ISSN, then by the journal's latest title, and then by the number in its page's address.

Proved, in titles.stet and sightings.stet:

- A journal is found under each of its names and other titles, when one is typed alone, just as it's recorded. It's answered if just one journal has had that title, unless the title has an ISSN in it.
- Until you pick one, a journal is answered only if it ranks above every other that was found. The ranking itself is only tested.
- Until you pick one, a journal is answered only for its ISSN, for its title or the beginnings of its words typed alone, or for a title that meets conditions 1 to 4. Recognizing the words, abbreviations, punctuation, labels, dates and ISSNs that they speak of is only tested.

Limits: these can be misread, mostly when the cited journal isn't in the register.

- The end of a longer title, after a comma or after a period that ends no lone word. "Brain, Behavior, and Immunity, 26" is answered for *Immunity*, and "Br J. Cancer 107" for *Cancer*.
- The end of an abbreviation that has no punctuation before it. "Tides in water J. Chem. Phys. 12" is answered for *Chemical Physics*, even if *Journal of Chemical Physics* is in the register.
- A title in the article's own, with a number after it, as in "Lee K. Cancer, 1990 to now." That can also win over a journal in the register whose title is shorter, or is only offered.
- A citation with no author or article, whose words all begin those of another title. "J. Appl. Phys. 48" is answered for *Japanese Journal of Applied Physics*, and the page calls that a guess.

### A citation's date

Any number from 1665 to five years ahead could be the article's year, unless it's in the journal's title, or is plainly a page, an issue, a volume, part of an ISSN or a link, or a day of access. That includes a year in the article's own title, as in "The 1918 pandemic", and a lone page or volume with no label, as in "12(3), 1845". If there are dates in different years, none is answered. The page asks "Which year?", and offers each as a button.

A year alone means all its months that have come out. Before the journal's title, a month counts only in brackets with its year, or when just a date and a title are typed. If the journal is found by its ISSN alone, any month may be before its title.

A span of months counts whole, as in "1983 Jun-Aug" or "Dec 1984–Jan 1985", and so does a split year in brackets, as in "(1984/85)". Outside brackets, a split year asks which. "1985-03-01" is March 1985. A season, or a date such as "01/03/1985", is its whole year.

Of several dates in one year, those after the journal's title count, unless they're labeled "online", "published" or the like. If there are none, they all count. The answer is for the first of their months to the last.

Proved, in cited_date.stet and access.stet:

- No date that was read is passed over for another year's, however unlikely it is.
- The cited months are called readable, partly readable, unreadable or unpublished just when that's so, and exactly the holdings that have them today are offered.
- Each embargo that's listed has just the withheld months that will open, and the date when the first does. So it leaves out any that a rolling window will drop first.

Limits: these can be misread, so look at "Cited date", which you can correct.

- The article's year may be passed over, and then any other date is answered unasked. That happens if it's written as an issue or a page would be, as in "14(1985)", "14: 1985", "no. 1985" or "1985 – 14", is joined to a word or a link, or comes just after a word such as "cited" or "viewed". A year of two digits, or in Roman numerals, isn't seen at all.
- If the citation doesn't give the article's year, another is answered, such as one in its title, or an issue's number that stands apart, as in "12 (1845)".
- A name is read as a month if it's next to the year in brackets or after the journal's title, as in "(Li, Jun. 1983)".
- Outside brackets, "1984-86" and "2005-09" are taken for pages. "Dec–Jan 1985" is taken to begin in 1984, and "Winter 1985" not to. Of a span that has a season, or a month that isn't in English, only the English months count.

### Joining two records

Recording a name change to a title that has its own record offers to join the two. The other record may be a middle title. A join cuts each record's holdings to its own dates, so that a ceased title's "to the present" doesn't spread over the next one's years. If the records matched by ISSN, the other's own title becomes an other title, unless it counts as the same as the one that was entered.

Proved, in joining.stet:

- The journal takes the title and ISSNs that were entered, from the date that was entered, though a record that's matched by title alone keeps its spelling. It ceases when the record with its latest title does.
- It keeps every title of both records, or one of any that count as the same. It keeps each record's years within that record's dates, from the same package, place or collection. No other journal changes, and a refused join changes nothing.
- A join is refused unless the new name matches the other record's first, comes before its later ones and matches no third journal. So a merger of two journals can't be recorded as a join.
- A join is refused if it would cut owned or shelved months, or leave them outside the joined journal's dates, so correct the holding or the dates first. Only a run with no end may stop, where its record or the joined journal ceased.
- The question names the package years that will be dropped, apart from a ceased title's "to the present".
- It also names just the open runs that will newly count for a later title. That's a run "to the present" of either record, if a month of it will count while the journal has a later title from the other. So one is named even if its record ceased after that title began, or, since a holding records no title, if it begins before a middle title ends.
- A join isn't saved unless each such run was named.

Limits:

- The question doesn't warn of package years that fall outside the joined journal's dates, and so stop counting. Nor does it name a run that has an end, or one that reaches back to an earlier title, though those count for the other record's titles too.
- If another tab changes a record while the question is up, only the open runs are checked again, and not the years that will be dropped. If those runs have changed, the join is refused, and Save asks again.

### Importing a list

An import replaces a package's or a collection's years, after a preview. A package imports a KBART list, and a collection imports that or a comma-separated file. Files have to be UTF-8, which Excel calls "CSV UTF-8".

**Lines that are left out.** A line that can't be read is left out whole. So is a KBART line for a book, or one whose depth isn't blank or "fulltext", whatever its case and spaces. The preview counts them all, and lists them by number with the heading as 1, though for a package only the first 50. A list with no usable line is refused. So is a KBART list whose last line isn't blank, has no line break and has fewer cells than the heading. The page says that it seems cut short, and at which line.

**What a journal gains.** When a line shares an ISSN with one of a journal's names, that name gains the line's other valid ISSN, unless the journal has it already. If several names share it, the one with the line's title gains, or else the earliest. The new ISSN counts for later lines, later lists and searches. If the line's title is none of the journal's, it's kept once, as an other title. A line that's matched by title alone adds no ISSN.

**Warnings.** These lines are used, but the preview lists each by number and title:

- A line with no last date, under a former title of its journal, which counts for the later titles too. So does one with a former name's ISSN and another title, which is listed unless it has the journal's latest title or one of that name's ISSNs. The warning names the last title that the line reaches. An owned line that's cut at the paid-through date is listed only if it still reaches a later one.
- A line that's matched by title alone, and differs in minor words from the title that it matched, as *La Nature* does from *Nature*. The warning names its journal. A leading "The", or "and" for "&", is no difference.
- A line whose title is in the register, but only with different ISSNs or as an other title, which is added as a second journal. If it's really the same, close the preview and add the ISSN or the name change on the journal's page first. Otherwise the two records won't cover for each other, and may show a false loss.

Proved of the lines that were read, in importing.stet, name_index.stet and collecting.stet:

- The package or collection gets just its list's years, and no old year stays unless a line has it.
- Each line goes to a journal whose name it matches, which is one already in the register if any matches, and that journal is then known by the line's title too. The exception is a line that matches two journals, counting those that the list adds, and it's reported as left out. That a collection's import passes on every line is only tested.
- An import changes no other holding, and no journal's dates. It takes no journal, title or ISSN, and never gives one ISSN to two journals.
- A list never empties a package, and one that's refused changes nothing.

Limits:

- Some cuts in a file can't be seen, so compare its end with the publisher's. A cut at the end of a line just loses the later titles. One inside the last column, or just before its text, may give a line years that it hasn't got, if that column is the last date, the embargo or the depth. No cut is seen in a file that has since been saved with a line break or blank cells added, or in a comma-separated file, where `1971-1984` may become `1971-`.
- A line that's left out counts for nothing, and "Tick what we can spare" doesn't know of it.
- A line with no last date runs to the present, even if it has a last volume.
- A record with no ISSN takes every line with its title, so two journals can cover for each other. A supplement with its parent's ISSN covers for the parent.
- A line with no ISSN may be used once, and left out of the next import because two journals now have its title.
- A package's preview doesn't say which years it takes. If another tab restores a backup while it's open, it may replace another package's.
- The page can freeze on a list with thousands of titles under one ISSN, or on joining two such series. 8,000 titles take about 20 seconds, and over three minutes if a second list spells them in another case.

### Collections

A collection is owned or print, which is fixed when it's added. It has no price and can't be canceled. Its years count everywhere as typed ones do, under the line's place, or else the collection's present name. One of its holdings can be corrected or removed on the journal's page, and the next import replaces it all the same. A collection leaves out a KBART line that has an embargo or a rolling window.

**A comma-separated file** needs the columns Title and Years, and may have ISSN and Place, in any order and case. Others are ignored, and a file that has one of those four twice is refused. An ISSN cell may have several, and whatever isn't a valid ISSN is ignored, as in a KBART list. A row is left out if it has a misplaced quote, or text beyond the heading's last column. A blank one is passed over.

**Its years** are written as in the holding form, or as a catalog writes whole volumes: `v.1(1971)-v.14(1984), v.17(1987)-`. Only the bracketed years count, and each counts whole. Nothing more is guessed, so a catalog statement is left out if it has:

- issue numbers, as in `v.1:no.3(1971)`, or split years, as in `v.1(1971/72)`;
- a note, as in `v.1(1971)-v.14(1984) lacks v.5`, or any other part that isn't a volume with its year;
- two parts with no whole year between them, as in `v.1(1971)-v.5(1973), v.7(1974)-`, since its gap would vanish.

**Paid through.** Each import into an owned collection needs the year or month that's been paid through, and a year means its December. Each line is cut there, and one with nothing left is left out and adds no journal. The preview counts the used lines that were cut.

**What stops being safe.** A month is safe from any cancellation if it has come out, and is owned or on a shelf. Importing into a collection, or deleting it, first shows each journal's stretches that would stop being safe. They can be downloaded as a spreadsheet, and are accepted with a tick, which is cleared whenever they change.

Proved, in collecting.stet, safety.stet, lists.stet, register.stet and edits.stet:

- A collection is imported or deleted only once you accept what stops being safe. What you accept has each such month and no other, names each journal once, and says truly which months couldn't then be read at all today. The totals count each month once, and a refusal changes nothing.
- An import gives a collection no owned month after the paid-through date, which is no later than next year. Cutting a line there keeps all its earlier months.
- Deleting a collection takes all its holdings and no other, and no journal. Changing or deleting a package takes none of a collection's.
- A corrected holding keeps its kind and its collection. A collection isn't given another's name, and renaming it changes no holding and no kind.

Limits: a missing volume isn't seen if the years on either side are on separate rows. Two stray quotes make the rows between them one cell, and those aren't reported.

### Saved work

The browser has room for about 5 MB, and holds the only copy, so download a backup. A backup that breaks the forms' rules can be restored, after a warning that names its first mistake. No register is loaded if a holding names an unknown package, or a collection that's unknown or of the other kind. That's checked on every load.

Undo goes back 30 changes, until the page is reloaded or another tab makes one. An import or a deletion is one change. Undo and Redo untick a package that they remove or rename. A tab that couldn't save, and has since fallen behind another, keeps its own copy and doesn't save it over the other's.

If the saved register can't be read, the example is shown, and the damaged text is kept. Every screen says so for as long as the browser holds it, and offers to download or discard each such text. One that's too large to keep beside a new register stops changes from being saved until it's discarded.

Proved, in app.stet, audit.stet and edits.stet:

- A backup, the example or an empty register replaces yours only after a yes, and a damaged text is discarded only after one.
- A backup in which no mistake is found has no name that matches another journal's, and no owned years without an end.
- Saving a form replaces only what was opened, and not what another tab has put there since.

Limits:

- "Delete journal" and "Delete package" don't check for another tab's changes.
- A tab that a damaged text kept from saving, and that has since fallen behind another, puts that text back at its next change, so reload it first.

## The code

    stet test       # runs the tests
    stet prove      # proves the claims
    stet release    # writes the site to site/dist

Serve site/dist at the top of a site, from a host that answers unknown paths, such as /cancel, with index.html. Stet's pages are experimental, and have been tried mostly in Chromium.

In site/src, rules/ has the types and plain functions, with no page in them. library.stet, damaged.stet, selection.stet and calendar.stet have the state. screens/ draws the addresses, forms/ the dialogs, and parts/ what several of them share.

Tests are beside what they test, and their shared helpers are in steps.tests and rules/helpers.tests. The page tests compare its figures with answers worked out by hand, and go up to 2,000 titles in three packages, and 3,000 in a collection. One measures the bars of ten registers in a real browser, and compares each month with a model.

The page uses Stet's look, data_table, undo, dialog, toasts, tooltips, uploads and icons. It leaves out combobox, because a citation is pasted whole and its matches should stay in view, and a library has few enough packages for a plain select. It leaves out tabs and menus, since each screen has an address, and shortcuts, since it has none of its own.
