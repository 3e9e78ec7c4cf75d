// The forms for a journal's own details and for its changes of name.
import router
import widgets/dialog
import ../library
import ../rules/edits { Details }
import ../rules/entries
import ../rules/joining { Carried }
import ../rules/journals { Journal, JournalId, Rename }
import ../rules/notation { Mistake }
import ./form_dialog { Field, FormDialog }

// With no `journal`, this adds one.
pub view JournalForm(journal: Journal?, on.close) {
  // `journal` follows the register, which another tab may change.
  var opened = journal.map(edits.details_of)
  var title: Text = journal?.first_name.title else ""
  var issns = journal?.first_name.issns.join(", ") else ""
  var began = journal?.began.map(notation.start_text) else ""
  var ceased = journal?.ceased.map(notation.end_text) else ""
  var problem: Text? = none
  live is_renamed = journal?.renames.is_empty() == false

  fn save() {
    details = Details {
      name: entries.name(@title, @issns),
      began: entries.date(@began)?.first,
      ceased: entries.date(@ceased)?.last,
    }

    if journal?.id is some(id) and copy @opened is some(before) {
      library.change("Saved the journal.", it => edits.set_details(edit it, id, before, details))
    } else {
      added =
        library.change("Added {details.name.title}.", it => edits.add_journal(edit it, details))
      router.push("/journals/{Int(added)}")
    }

    on.close()
  }

  fn remove() {
    existing = journal else return
    id = existing.id
    library.change("Deleted {existing.title()}. Undo brings it back.", it => it.remove_journal(id))
    router.push("/journals")
  }

  <FormDialog
    title={if journal is none { "New journal" } else { "Journal details" }}
    problem={@problem}
    remove={if journal is not none { "Delete journal" } else { none }}
    on.save={save() catch mistake { @problem = mistake.message }}
    on.remove={remove() catch mistake { @problem = mistake.message }}
    on.close={on.close()}
  >
    <NameFields
      label={if @is_renamed { "Original title" } else { "Title" }}
      title={edit @title}
      issns={edit @issns}
    />
    <div class="pair">
      <Field label="Began" text={edit @began} hint="A year or a month, if it's known."/>
      <Field label="Ceased" text={edit @ceased} hint="Blank while it's published."/>
    </div>
    if journal is none {
      <p class="muted">
        "If it has been renamed, enter its first title here, and the later ones next."
      </p>
    }
  </FormDialog>
}

// With no `rename`, this records a new one.
pub view RenameForm(id: JournalId, rename: Rename?, on.close) {
  var title: Text = rename?.name.title else ""
  var issns = rename?.name.issns.join(", ") else ""
  var since = rename.map(it => notation.start_text(it.since)) else ""
  var problem: Text? = none

  fn save() {
    name = entries.name(@title, @issns)
    start = entries.date(@since)
      else fail Mistake { message: "Enter when the new title was first used." }

    change = Rename { since: start.first, name }
    if rename is none and edits.namesake(library.register, change.name, [id]) is some(later) {
      await offer_to_join(copy later, change)
    } else {
      replace_with(change, "Saved the name change.")
    }
  }

  // Title lists give a journal's old and new titles a line each, so both may have a record.
  fn offer_to_join(later: Journal, change: Rename) {
    earlier = library.register.journal(id)
    carried = joining.carried_on(earlier, later, change.since)
    question = "{later.title()} already has a record. Join the two?"
    detail = join_detail(earlier, later, carried)
    if not await dialog.confirm(question, detail: detail, accept: "Join them") { return }

    library.change(
      "Joined the two records.",
      it => joining.join(edit it, earlier.id, later.id, change, carried),
    )
    await on.close()
  }

  fn replace_with(after: Rename?, done: Str) {
    (journal, before) = (id, copy rename)
    library.change(done, it => edits.replace_rename(edit it, journal, before, after))
    on.close()
  }

  <FormDialog
    title="Name change"
    problem={@problem}
    remove={if rename is not none { "Delete name change" } else { none }}
    on.save={await save() catch Mistake(mistake) { @problem = mistake.message }}
    on.remove={replace_with(none, "Deleted the name change.") catch mistake {
      @problem = mistake.message
    }}
    on.close={on.close()}
  >
    <NameFields label="New title" title={edit @title} issns={edit @issns}/>
    <Field
      label="First used in"
      text={edit @since}
      hint="A year or a month, such as 1998 or Jul 1998."
    />
  </FormDialog>
}

// What a join will do, including what it does to years that the two records had.
fn join_detail(earlier: Journal, later: Journal, carried: [Carried]) -> Text {
  var detail = "They'll be one journal, with the names and the holdings of both."
  for record in [earlier, later] {
    dropped = joining.dropped(record)
    if dropped.is_empty() { continue }
    detail.add(
      " It will drop {notation.run_text(dropped)}, which a package has of {record.title()} outside that record's dates."
    )
  }

  for record in [earlier, later] {
    own = carried.filter(it => it.record == record.id)
    first = own.map(it => it.since).min() else continue
    places = each_once(own.map(it => library.register.label(it.holding)))
    (old_title, new_title): (Text, Text) = if record.id == earlier.id {
      ("the old title", "the new title")
    } else {
      (record.title(), each_once(own.map(it => earlier.name_in(it.since).title)))
    }

    // A record can't cease before its own last name change.
    remedy: Text = if record.renames.any(it => it.since > first) {
      "correct those years"
    } else {
      "enter when {old_title} ceased"
    }

    detail.add(
      " {record.title()} runs “to the present” in {places}, and that will count for {new_title} too. If it shouldn't, cancel and {remedy}."
    )
  }

  detail
}

fn each_once(names: [Text]) -> Text { Set.of(names).keys().join(" and ") }

view NameFields(label: Str, edit title: Text, edit issns: Text) {
  <Field label={label} text={edit @title} autofocus/>
  <Field label="ISSNs" text={edit @issns} hint="Optional. Put a comma between print and online."/>
}
