// A journal's title in a table, with the titles that it had before.
pub view JournalLink(id: Int, title: Str, former: Str) {
  <div class="titles">
    <a class="journal-title" href="/journals/{id}">{title}</a>
    if not former.is_empty() { <small class="muted">"Formerly {former}"</small> }
  </div>
}
