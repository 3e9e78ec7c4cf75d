import icons { Icon }
import router
import widgets/dialog
import widgets/toasts
import widgets/tooltips
import ../library
import ../parts/damage_warning { DamageWarnings }
import ../selection
import ./backup

pub view Layout(children: view()) {
  <div class="shell">
    <header>
      <a class="brand" href="/"><Icon name={icons.library_big}/>"Coverage Register"</a>
      <nav>
        <Section href="/" segment="" icon={icons.search}>"Find"</Section>
        <Section href="/cancel" segment="cancel" icon={icons.scissors}>"Cancellations"</Section>
        <Section href="/journals" segment="journals" icon={icons.book_open}>"Journals"</Section>
        <Section href="/packages" segment="packages" icon={icons.package}>"Packages"</Section>
        <Section href="/collections" segment="collections" icon={icons.library}>
          "Collections"
        </Section>
        <Section href="/backup" segment="backup" icon={icons.archive}>"Backup"</Section>
      </nav>
      <div class="row tools">
        <button
          class="ghost icon"
          aria-label="Undo"
          data-tip="Undo"
          disabled={not library.can_undo}
          on.click={undo()}
        >
          <Icon name={icons.undo_2}/>
        </button>
        <button
          class="ghost icon"
          aria-label="Redo"
          data-tip="Redo"
          disabled={not library.can_redo}
          on.click={redo()}
        >
          <Icon name={icons.redo_2}/>
        </button>
      </div>
    </header>
    <main class="flow">
      <DamageWarnings/>
      if library.has_save_failed {
        <p class="alert danger" role="alert">
          "This browser couldn't save the latest changes. Download a backup before you close the page."
        </p>
      }
      children()
      if library.is_example { <ExampleNote/> }
    </main>
    <dialog.ConfirmDialog/>
    <toasts.ToastList/>
    <tooltips.Tooltips/>
  </div>
}

fn undo() {
  before = copy library.packages
  library.undo_change()
  selection.untick_replaced(before)
}

fn redo() {
  before = copy library.packages
  library.redo_change()
  selection.untick_replaced(before)
}

view Section(href: Href, segment: Str, icon: icons.Drawing, children: view()) {
  <a href={href} aria-current={if (router.segments().first() else "") == segment { "page" }}>
    <Icon name={icon}/>children()
  </a>
}

view ExampleNote() {
  <p class="example-note">
    "This library is invented, for you to explore. "
    <button class="link" on.click={await backup.start_empty()}>"Start your own register"</button>
  </p>
}
