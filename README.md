# Journal Coverage Register

A library's register of journals, packages and print runs. It shows which years can be read where, and what a cancellation would really lose. It's a web page with no server, written in Stet, whose pages are experimental and have been tried mostly in Chromium.

    stet run --watch    # serves it at http://127.0.0.1:8080 (needs Node 22.15 or later)
    stet test           # runs the tests
    stet prove          # proves the claims
    stet release        # writes the site to site/dist, to serve at the top of a site

A host should answer unknown paths, such as /cancel, with index.html.

## Using it

A first visit shows an invented library. "Start your own register", at the foot of the page, empties it.

- **Find.** Paste a citation, or type a journal and a year, to see where it can be read today and when an embargo will lift. The page says how it recognized the journal, and the date that it read can be corrected.
- **Cancellations.** Tick packages to see the saving, and each stretch that would vanish today and in the same month next year. Each package says what ticking it would change, given the other ticks. The stretches can be downloaded as a spreadsheet. A button ticks the packages that would lose nothing more. See "Tick what we can spare" below.
- **Journals.** Record titles, name changes, and holdings: a package's years, a print run, or years that are owned. Write years as `1971–1984, Jun 1987–1990, 1995–present`. A name change to a title that has its own record offers to join the two, and says first which years that will drop or carry on. See "Joining two records" below.
- **Packages.** Record prices, and import a publisher's KBART title list, which replaces that package's years.
- **Collections.** Import a publisher's list of years that are owned, or the catalog's list of print runs. See "Collections" below.
- **Backup.** The register is kept only in this browser, which has room for about 5 MB, so download a copy. Undo goes back 30 changes, until the page is reloaded or another tab makes one. A backup that breaks the forms' rules can be restored, after a warning that names its first mistake.
- **A damaged register.** If the saved register can't be read, the example is shown, and the text is kept. Every screen says so for as long as the browser holds it, and offers to download it as it is, or to discard it after a yes. If there are several, each is offered. One that's too large to keep beside a new register stops changes from being saved until it's discarded. A tab that couldn't save for that reason, and has since fallen behind another, puts the text back at its next change, so reload it first.

## Tick what we can spare

This button, on Cancellations, ticks packages whose cancellation would lose nothing more, today or next year. What's already ticked stays ticked, and counts as canceled. It changes nothing in the register, and a second press ticks nothing more. Its ticks are ordinary ones.

It tries the most expensive package first, and goes alphabetically where prices are equal. That order is settled, though it isn't always the largest saving: if one package at $1,000 has the same years as two at $600, it ticks the one. Tick either of the two by hand first, and it adds the other.

Each one that it ticks counts as canceled for the rest, so of two that only cover for each other, it ticks the first and keeps the second. It leaves alone a package with a price of zero, and one with no years recorded.

The page then names the packages that it ticked, in that order, and what those save together, or says "Nothing more can be spared." Either way it names each unticked package that has no years recorded, whatever its price. The message goes when the ticks or the register next change, in any tab, and Undo doesn't bring it back. It also goes at a reload, and when the month turns, since it may then be untrue.

## When a citation is answered

An ISSN is answered at once, and so is just a title or the beginnings of its words, with or without a date. But one that could be pages, such as 1432-1440, a PubMed number or part of a link is only offered, unless it's labeled "ISSN" or has nothing but a date with it. No part of an author's ORCID is an ISSN, with or without its link.

A title that's seen inside a citation, in full or abbreviated, is answered unasked only if all of these hold:

- It's set apart from the words around it by punctuation or a number.
- Straight after it, apart from punctuation, comes a number, a volume or issue label, a date, an ISSN or the end of the text. A label that's also an ordinary word, such as "volume" or "no", needs its number, and so does a month or a season.
- Straight before it there's no lone word ending in a period, such as "J." or "Mol.". A lone word is made of letters, and has punctuation or the start of the text just before it. A minor word in between, as in "J. of Cancer", doesn't hide it, and it counts even if it could be a month, as in "Mar. Drugs 2014".
- It isn't made just of months, seasons, numbers or labels, as *October*, *Volume* and *19* are. Those could be the citation's own.
- No likelier title, which takes it in or comes after it, was held back just by a lone word. The longer title is the likelier, and then the later.

Any other title that's seen is only offered under "Did you mean", and is answered once it's picked. So a one-word article title may cost a click. Of two titles that differ only in minor words, such as *Nature* and *La Nature*, the one that's written is answered. With offers and no answer, the page says "Not sure which journal this is."

A title that has only minor words or punctuation isn't seen inside a citation, but is found when it's typed alone.

A title of several words is also offered when they appear in order and side by side, each whole or cut short, even to one letter, and one keeps three letters or more, as in "N Engl J Med". Minor words such as "of" are ignored, unless one begins the title's next word and has a period or nothing after it, as in "Mater. Des." Inside a citation, an abbreviation that only this rule knows is never answered unasked.

When the likeliest journals fit equally, none is answered and each is offered. That's so of "Phys Rev" for *Physical Review* and *Physiological Reviews*, of a title that two journals share, and of a citation with two journals' ISSNs and neither's title. A title that's typed alone, letter for letter, wins over one that differs in case or punctuation. Offers that would look alike are told apart by an ISSN, then by the journal's latest title, and then by the number in its page's address.

These can still be misread, mostly when the cited journal isn't in the register:

- The end of a longer title, after a comma or after a period that ends no lone word. "Brain, Behavior, and Immunity, 26" is answered for *Immunity*, and "Br J. Cancer 107" for *Cancer*.
- The end of an abbreviation that has no punctuation before it. "Tides in water J. Chem. Phys. 12" is answered for *Chemical Physics*, even if *Journal of Chemical Physics* is in the register.
- A title in the article's own, with a number after it, as in "Lee K. Cancer, 1990 to now." That can also win over a journal in the register whose title is shorter, or is only offered.
- A citation with no author or article, whose words all begin those of another title. "J. Appl. Phys. 48" is answered for *Japanese Journal of Applied Physics*, and the page calls that a guess.

## A citation's date

If dates in different years could each be the article's, none is answered. The page asks "Which year?", and offers each as a button. Any number from 1665 to five years ahead could be, unless it's in the journal's title, or is plainly a page, an issue, a volume, part of an ISSN or a link, or a day of access. So a year in the article's own title is offered, even in a phrase such as "The 1918 pandemic". That costs a click, and so does a lone page or volume with no label, as in "12(3), 1845".

Before the journal's title, a month counts only in brackets with its year, or when just a date and a title are typed. Otherwise the whole year is taken. If the journal is found by its ISSN alone, any month may be before its title.

A span of months counts whole, as in "1983 Jun-Aug" or "Dec 1984–Jan 1985", and so does a split year in brackets, as in "(1984/85)". Outside brackets, a split year asks which. "1985-03-01" is March 1985. A season, or a date such as "01/03/1985", is its whole year.

Of several dates in one year, those after the journal's title count, unless they're labeled "online", "published" or the like. If there are none, they all count. The answer is for the first of their months to the last.

These can still be misread, so look at "Cited date":

- The article's year may be passed over, and then any other date is answered unasked. That happens if it's written as an issue or a page would be, as in "14(1985)", "14: 1985", "no. 1985" or "1985 – 14", is joined to a word or a link, or comes just after a word such as "cited" or "viewed". A year of two digits, or in Roman numerals, isn't seen at all.
- If the citation doesn't give the article's year, another is answered, such as one in its title, or an issue's number that stands apart, as in "12 (1845)".
- A name is read as a month if it's next to the year in brackets or after the journal's title, as in "(Li, Jun. 1983)".
- Outside brackets, "1984-86" and "2005-09" are taken for pages. "Dec–Jan 1985" is taken to begin in 1984, and "Winter 1985" not to. Of a span that has a season, or a month that isn't in English, only the English months count.

## Joining two records

A join cuts each record's holdings to its own dates, so that a ceased title's "to the present" doesn't spread over the next one's years. A package's years outside those dates are dropped. If owned or shelved years would be, or would fall outside the joined journal's dates, the join is refused until the holding or the dates are corrected. It's also refused unless the new name is the other record's first and fits no third, so a merger of two journals can't be recorded as a join.

If an ISSN that's entered is the other record's, the name change has the title that was entered, and the record's own is kept under "Also listed as", unless the two count as the same. If only the title matches, the record keeps its spelling.

The other record may be a middle title. The joined journal ceases when the record with its latest title does.

The question names just the open runs that will newly count for a later title. That's a run "to the present" of either record, if a month of it will count while the journal has a later title from the other. So one is still named if its record ceased after that title began. A holding doesn't record which title it came under, so one that begins before a middle title ends is named too. If another tab changes which runs those are while the question is up, the join is refused, and Save asks again.

## A list that's cut short

A KBART list, for a package or a collection, is refused if its last line has no line break and fewer cells than the heading. The page says that it seems cut short, and at which line. A blank line doesn't count. These cuts can't be seen, so compare the file's end with the publisher's:

- One at the end of a line. The later titles are just missing.
- One inside the last column, or just before its text. If that column is the last date, the embargo or the depth, the line may get years that it hasn't got.
- One in a file that has since been saved again, with a line break or blank cells added.
- Any in a comma-separated file, where `1971-1984` may become `1971-`.

## How a title list is matched

A KBART line is used only if its depth is blank or "fulltext", whatever its case and spaces.

A line belongs to the journal that has one of its ISSNs, or that has its title if either of them has no ISSN. A line that matches two journals is left out, and the preview says so. A list with no line left is refused.

Two kinds of line are counted though they may hide a loss, and the preview lists each by number, with its title and its journal's:

- A line with no last date, under a former title of its journal. It counts for the later titles too. So does one with a former name's ISSN and another title, which is listed unless it has the journal's latest title or one of that name's ISSNs. An owned line that's cut at the paid-through date is listed only if it still reaches a later title, and the last that it reaches is named.
- A line that's matched by title alone, and differs in minor words from the title that it matched, as *La Nature* does from *Nature*. A leading "The", or "and" for "&", is no difference.

The placeholder 0000-0000 is no ISSN. It's ignored in a list or a citation, refused in a form, and left out when an older register or backup is opened. Journals that it merged before stay as one until they're corrected by hand.

When a line shares an ISSN with one of a journal's names, that name gains the line's other valid ISSN, unless the journal already has it. If several names share it, the one with the line's title gains, or else the earliest. The new ISSN counts for later lines, later lists and searches, and Undo takes it back with the import. A line that's matched by title alone adds no ISSN.

If a line matches by ISSN and its title is none of the journal's, the title is kept, once. The journal's page shows it under "Also listed as", where it can be removed, though a later list can bring it back. Such an *other title* finds the journal as a name does, in a citation or a table's search. It has no date or ISSN, blocks no name in a form, and matches no line. It stays through imports, joins and backups, and goes if it becomes one of the journal's names. Undo takes it back.

A line whose title is in the register, but only with different ISSNs or as an other title, may really be another journal, so it's added as one. The preview lists each line that will do that, by number and title. If it's the same journal, close the preview and add the ISSN or the name change on the journal's page first. Otherwise the two records won't cover for each other, and a cancellation may show a loss that isn't real.

## Collections

A collection is owned or print, which is fixed when it's added. It has no price and can't be canceled. Its name is one that no other collection has. Its years count everywhere as typed ones do, under the line's place, or else the collection's present name. One of its holdings can be corrected or removed on the journal's page, but keeps its kind and its collection, so the next import replaces it too.

**Files.** A collection imports a KBART list or a comma-separated file, in UTF-8, which Excel calls "CSV UTF-8". Their lines are matched as a package's are. One that can't be read is left out whole, and each is listed by its row number, with the heading as 1. So is a KBART line with an embargo or a rolling window. A file with no usable line is refused.

A comma-separated file needs the columns Title and Years, and may have ISSN and Place, in any order and case. Others are ignored. A file that has one of those four twice is refused. An ISSN cell may have several, and whatever in it isn't a valid ISSN is ignored, as in a KBART list. A row is left out if it has a misplaced quote, or text beyond the heading's last column. A blank one is passed over.

**Years** are written as in the holding form, or as a catalog writes whole volumes: `v.1(1971)-v.14(1984), v.17(1987)-`. Only the bracketed years count, and each counts whole. Nothing more is guessed, so a catalog statement is left out if it has:

- issue numbers, as in `v.1:no.3(1971)`, or split years, as in `v.1(1971/72)`;
- a note, as in `v.1(1971)-v.14(1984) lacks v.5`, or any other part that isn't a volume with its year;
- two parts with no whole year between them, as in `v.1(1971)-v.5(1973), v.7(1974)-`, since its gap would vanish.

**Paid through.** Each import into an owned collection needs the year or month that's been paid through, no later than next year. A year means its December. Each line is cut there, and one with nothing left is left out and adds no journal. The preview counts the used lines that were cut. Print runs may stay open.

**Importing again** replaces the collection's years, and deleting it removes them and keeps the journals. Both first show each journal's stretches that would stop being safe from any cancellation, and which of those couldn't then be read at all today. A month is safe if it has come out, and is owned or on a shelf. If there are any, they can be downloaded as a spreadsheet, and have to be accepted with a tick, which is cleared whenever they change. Undo takes back either in one step.

## Limits

Each of these can hide a loss or a gap, and so make a package look spare. REVIEWS.md has examples of most. The cuts that can't be seen in a list, and what can be misread in a citation, are in their own sections above.

Time:

- Part of a month counts as all of it, and a list's bare year as all twelve months, so a shorter gap isn't seen.
- "Next year" is only the same month next year. A loss in another month, or in a later year, isn't shown.
- Typed owned years have no limit, so a slip such as 2004-2041 covers for a subscription.

Lists:

- A line that's left out counts for nothing, and the button doesn't know of it. A package's preview names only the first 50.
- Years outside a journal's dates count for nothing, and only the journal's page says so.
- A line with no last date runs to the present, even if it has a last volume.
- A record with no ISSN takes every line with its title, so two journals can cover for each other. A supplement with its parent's ISSN covers for the parent.
- A line with no ISSN may be used once, and left out of the next import because two journals now have its title.
- A package's preview doesn't say which years it takes. If another tab restores a backup while it's open, it may replace another package's.
- In a collection's file, a missing volume isn't seen if the years on either side are on separate rows. Two stray quotes make the rows between them one cell, and those aren't reported.

Journals:

- A join doesn't warn of package years that fall outside the joined journal's dates, and so stop counting. Nor does it name a run that has an end, or one that reaches back to an earlier title, though those count for the other record's titles too.
- If another tab changes a record while a join's question is up, only the open runs are checked again, and not the package years that it will drop.
- "Delete journal" takes owned and shelved years without asking, and Undo is gone after a reload.

**The page can freeze** on a list with thousands of titles under one ISSN. 8,000 take about 20 seconds, and over three minutes if a second list spells them in another case. So can joining two such series.

## The rules, and what's proved

The rules below are proved for every register, selection and date, of the code in site/src/rules. They share these limits:

- **They go by what the register records.** Reading a file, a citation's date, or typed years and prices is only tested. A line that's misread or left out can hide a loss, or make a package look spare. See "Limits" above.
- **They count whole months, within a journal's dates.** A list's date counts as its whole month, or its whole year if it names no month, so a shorter gap isn't seen. Years from before a journal began or after it ceased are never readable, and so never lost.
- **They don't cover the screens.** What a screen passes to the rules, and all that it draws or says, is only tested. So is that nothing panics.
- **When two titles count as the same** is only tested.

### Canceling

- **Owned and shelved years survive any cancellation.** Each such month that has come out stays readable, and stays in the register when a package is deleted. (losses.stet, register.stet)
- **Losses are for the whole selection.** A month is lost exactly when it can be read with every package, and can't without the ticked ones. So two canceled packages never cover for each other. No journal that loses a month, today or next year, is left out. (losses.stet)
- **The totals count each lost month and journal once.** A package's own figure is how much its tick changes the total of months. The notes under a loss have just the months that they describe. (losses.stet, runs.stet)
- **The spreadsheet** has a row for each lost stretch and no other, and the rows add up to the totals. A row's text is only tested. (loss_sheet.stet)
- **The saving** is the sum of the ticked packages' prices, each counted once. (register.stet)
- **"Tick what we can spare" loses nothing more,** today or in the same month next year. It never unticks, and ticks no package that's free or has no years. Any other that it leaves would lose another month, and a second press ticks nothing. It reports just the packages that it ticked, and the unticked ones with no years, the most expensive first. Only tested: which it picks of those that cover for each other, the alphabetical order, when the message goes, and that the register is left alone. (sparing.stet)

### Finding a citation

- **The answer is right for the journal and the date that were read.** The months are called readable, partly readable, unreadable or unpublished just when that's so. Exactly the holdings that have them today are offered. Each embargo that's listed has just the withheld months that will open, and the date when the first does. (access.stet)
- **No date that was read from a citation is passed over for another year's,** however unlikely it is. Only tested: reading the dates, which months of a year count, and that the page asks when there are several. (cited_date.stet)
- **A renamed journal is found under each of its titles,** and each that it's also listed as. This is proved for a title that's typed alone, just as it's recorded. It's answered if just one journal has had that title, unless the title has an ISSN in it. Only tested: a title with a year or inside a citation, other case or accents, a final "'s", abbreviations and ISSNs. (titles.stet)
- **A tie isn't answered.** Until you pick one, a journal is answered only if it ranks above every other that was found. Only tested: the ranking itself, that the journals' order makes no difference, and that offers look different. (titles.stet, offers.stet)
- **A doubtful title is only offered.** Until you pick one, a journal is answered only for its ISSN, for its title or the beginnings of its words typed alone, or for a title that meets the first four conditions under "When a citation is answered". Only tested: the fifth, and recognizing the words, abbreviations, punctuation, labels, dates and ISSNs that the conditions speak of. (titles.stet)

### Importing

A line that's a book, hasn't the full text or can't be read is left out before these rules apply. A package's preview counts all the lines that are left out, but names only the first 50.

- **An import gives a package or a collection just its list's years.** No old year stays unless a line has it. Each line goes to a journal that it matches, which is one already in the register if any matches, and that journal is then known by the line's title too. The exception is a line that matches two journals, counting those that the list adds, and it's reported as left out. That a collection's import passes on every line is only tested. (importing.stet, name_index.stet)
- **A list never empties a package,** and one that's refused changes nothing. That a sound one is accepted is only tested. (importing.stet)
- **An import changes no other holding,** whether it's typed, or another package's or collection's. It changes no journal's dates, takes no journal, title or ISSN, and never gives one ISSN to two journals. Only tested: which journals are added, which ISSNs and other titles they gain, that typing a line's title finds its journal, and the preview's counts and warnings. (importing.stet, collecting.stet)
- **The placeholder 0000-0000 is never read as an ISSN,** in a list, a citation or a form. Leaving it out of an older register is only tested. (words.stet)

### Collections

- **A collection is imported or deleted only once you accept what stops being safe.** What you accept has each such month and no other, names each journal once, and says truly which months can't then be read. The totals count each month once, and a refusal changes nothing. Only tested: that the preview and its spreadsheet show those stretches, and that the tick is enough. (collecting.stet, safety.stet)
- **An import gives a collection no owned month after the paid-through date,** which is no later than next year. Cutting a line there keeps all its earlier months. Years that are typed or corrected on a journal's page have no such limit. Only tested: the count of cut lines, and refusing a file with no usable line. (collecting.stet, lists.stet)
- **Deleting a collection takes all its holdings and no other,** and no journal. Changing or deleting a package takes none of a collection's. (collecting.stet, register.stet, edits.stet)
- **A collection's holding keeps its kind and its collection** when it's corrected. A collection isn't given another's name, and renaming it changes no holding and no kind. (edits.stet)

### Journals and forms

- **A gap of a whole month or more is never smoothed over.** Combining holdings adds no month and drops none. A journal's gaps are exactly the months that have come out and can't be read. If its beginning isn't recorded, they're counted from its first holding or name change. (runs.stet, journals.stet)
- **A timeline hides no gap.** A journal's line in the list gets each gap, and each readable month in the safest color that applies. No axis cuts off a gap there, or a lost month on a loss's card. (overview.stet, axis.stet, losses.stet)
- **Joining two records keeps every title, and each record's years within its own dates,** from the same package, place or collection. The journal takes the title and ISSNs that were entered, from the date that was entered, though a record that's matched by title alone keeps its spelling. Of titles that count as the same, it may keep only one, and that the rest still find it is only tested. No other journal changes, and a refused join changes nothing. That a sound join is accepted is only tested. (joining.stet, edits.stet)
- **A join loses no owned or shelved month,** except that a run with no end stops where its record or the joined journal ceased. (edits.stet)
- **A join names just the open runs that it carries on to a later title,** and isn't saved unless each of them was named. The joined journal ceases when the record with its latest title does. (joining.stet, edits.stet)
- **A join warns of the package years that it removes,** apart from a ceased title's "to the present". It doesn't warn of package years that stay recorded but stop counting, because they're outside the joined journal's dates. The journal's page points those out afterward. (joining.stet, journals.stet)
- **Changing a journal's details or names takes no holding,** though new dates can stop its years from counting. Changing a holding takes no other. (edits.stet)
- **The forms refuse a new name that another journal has, and owned years with no end.** A backup in which no mistake is found has neither. That a sound backup gets no warning is only tested. (edits.stet, entries.stet, audit.stet)
- **Saving a form replaces only what was opened,** and not what another tab has put there since. "Delete journal" and "Delete package" make no such check. (edits.stet)

### Saved work

It's proved, in app.stet, that a backup, the example or an empty register replaces yours only after a yes, and that a damaged register is discarded only after one. That no save loses a damaged register is only tested.

**Checked at run time:** a saved register or a backup isn't loaded if a holding names an unknown package, or a collection that's unknown or of the other kind.

**Only tested,** besides what's named above: the checks on a journal's dates, saving, backups, Undo, the ticks, and two tabs at once. The page tests compare its figures with answers worked out by hand, and they go up to 2,000 titles in three packages, and 3,000 in a collection. One measures the bars of ten registers in a real browser, and compares each month with a model.

## Where the brief was silent

- Time is counted in months. A citation with only a year means all of that year's months that have come out. Volume numbers aren't used.
- A package may withhold its latest months or calendar years, offer only its latest, or both. The present month or year counts as one, so in March a 12-month embargo ends with last March. An embargo or a window that's given in days is rounded to months in the direction that promises less, give or take the few days by which months differ. So P30D withholds this month and the last.
- "Lost next year" compares canceling with keeping, in the same month next year. So it includes issues that are still to come, and leaves out years that a rolling window would have dropped anyway. Prices are taken to stay the same.
- Owned years need an end, since ownership "to the present" would go on growing after a cancellation. A print run may be open, and is then taken to keep arriving.
- Months before a journal began or after it ceased don't count, and its page points out any that are recorded. Until a journal is marked as ceased, the years after its last holding are a gap.
- A month that a rolling window will drop before its embargo lifts isn't listed as opening.
- Undo and Redo untick a package that they remove or rename.
- A tab that couldn't save, and has since fallen behind another, keeps its own copy and doesn't save it over the other's.
- Forms and imports compare titles without case, accents, punctuation or minor words, and packages' and collections' names too. There and in every search, a word's final "'s" is the same with either apostrophe or with none.
- Two journals may share a title only if both have ISSNs and those differ.

## The code

In site/src, rules/ has the types and plain functions, with no page in them. library.stet, damaged.stet, selection.stet and calendar.stet have the state. screens/ has the addresses, forms/ the dialogs, and parts/ the timeline and other shared views. Tests are beside what they test.

The page uses Stet's look, data_table, undo, dialog, toasts, tooltips, uploads and icons. It leaves out combobox, because a citation is pasted whole and its matches should stay in view, and a library has few enough packages for a plain select. It leaves out tabs and menus, since each screen has an address, and shortcuts, since it has none of its own.
