// The form for a package's years, a print run, or years that are owned.
import ../calendar
import ../library
import ../rules/edits
import ../rules/entries
import ../rules/holdings { CollectionId, Holding, PackageId, Source, Terms, Unit, Wall }
import ../rules/journals { Journal }
import ../rules/notation { Mistake }
import ./form_dialog { Field, FormDialog }

table Kind | label: Str {
  package  | "In a package"
  shelf    | "On the shelf"
  owned    | "Owned permanently"
}

data WallEntry { length: Text = "", unit: Unit = :months }

// What the form holds. The fields of the kinds that aren't chosen are kept, but aren't saved.
data Entry {
  kind: Kind,
  package: Int? = none,
  collection: CollectionId? = none,
  place: Text = "",
  years: Text = "",
  withholds: WallEntry = WallEntry {},
  offers_only: WallEntry = WallEntry { unit: :years },
}

fn entry_for(holding: Holding) -> Entry {
  years = notation.run_text(holding.years)
  match holding.source {
    :shelf(place) => Entry { kind: :shelf, collection: holding.collection, place, years }
    :owned(place) => Entry { kind: :owned, collection: holding.collection, place, years }
    :package(terms) => Entry {
      kind: :package,
      package: Int(terms.package),
      years,
      withholds: terms.withholds.map(wall_entry) else WallEntry {},
      offers_only: terms.offers_only.map(wall_entry) else WallEntry { unit: :years },
    }
  }
}

fn wall_entry(wall: Wall) -> WallEntry { WallEntry { length: "{wall.length}", unit: wall.unit } }

fn Entry.holding(self) -> Holding {
  source: Source = match @kind {
    :shelf => :shelf(@place.trim())
    :owned => :owned(@place.trim())
    :package => :package(Terms {
      package: PackageId(@package else fail Mistake { message: "Choose a package." }),
      withholds: entries.wall(@withholds.length, @withholds.unit),
      offers_only: entries.wall(@offers_only.length, @offers_only.unit),
    })
  }

  entries.holding(source, @years, collection: @collection)
}

// With no `holding`, this adds one.
pub view HoldingForm(journal: Journal, holding: Holding?, on.close) {
  var entry = holding.map(entry_for)
    else Entry { kind: if library.packages.is_empty() { :shelf } else { :package } }
  var problem: Text? = none

  fn replace_with(after: Holding?, done: Str) {
    (id, before) = (journal.id, copy holding)
    library.change(done, it => edits.replace_holding(edit it, id, before, after))
    on.close()
  }

  <FormDialog
    title={if holding is none { "New holding" } else { "Holding" }}
    problem={@problem}
    remove={if holding is not none { "Delete holding" } else { none }}
    on.save={replace_with(@entry.holding(), "Saved the holding.") catch mistake {
      @problem = mistake.message
    }}
    on.remove={replace_with(none, "Deleted the holding.") catch mistake {
      @problem = mistake.message
    }}
    on.close={on.close()}
  >
    if @entry.collection is some(id) {
      <InCollection id={id}/>
    } else {
      <div class="segmented" role="group" aria-label="How it's held">
        for kind in Kind.all {
          <button type="button" aria-pressed={@entry.kind == kind} on.click={@entry.kind = kind}>
            {kind.label}
          </button>
        }
      </div>
    }
    match @entry.kind {
      :package => <PackageField package={edit @entry.package}/>
      :shelf => <Field
        label="Location"
        text={edit @entry.place}
        hint="The room or the shelf mark."
      />
      :owned => <Field
        label="Where it's read"
        text={edit @entry.place}
        hint="The platform or the archive. These years survive any cancellation."
      />
    }
    <Field
      label="Years"
      text={edit @entry.years}
      hint="List each unbroken stretch, as in 1971–1984, Jun 1987–1990, 1995–present."
    />
    if @entry.kind is :package {
      <div class="pair">
        <WallField label="Withholds the latest" wall={edit @entry.withholds}/>
        <WallField label="Offers only the latest" wall={edit @entry.offers_only}/>
      </div>
    }
    <output class="alert">{preview(journal, @entry)}</output>
  </FormDialog>
}

fn preview(journal: Journal, entry: Entry) -> Text {
  holding = entry.holding() catch _ { return "What this supplies will show here." }
  supplied = journal.supplied_by(holding, calendar.today)
  "Today this supplies {if supplied.is_empty() { "nothing" } else { notation.run_text(supplied) }}."
}

// Another tab may have deleted the collection.
view InCollection(id: CollectionId) {
  collection = library.register.collections.get(id) else return

  <p class="muted">
    "{collection.kind.label}, in the collection {collection.name}. Its next import will replace this holding."
  </p>
}

view PackageField(edit package: Int?) {
  <label>
    "Package"
    <select aria-label="Package" value={edit @package}>
      <option value="">"Choose…"</option>
      for each in library.packages { <option value={Int(each.id)}>{each.name}</option> }
    </select>
    if library.packages.is_empty() { <small>"There are none yet. Add one under Packages."</small> }
  </label>
}

view WallField(label: Str, edit wall: WallEntry) {
  <div class="wall">
    <Field label={label} text={edit @wall.length} inputmode="numeric"/>
    <select aria-label="{label}, in" value={edit @wall.unit}>
      <option value="months">"months"</option>
      <option value="years">"calendar years"</option>
    </select>
  </div>
}
