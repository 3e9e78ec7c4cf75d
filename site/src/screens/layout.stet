import icons { Icon }
import router
import widgets/dialog
import widgets/toasts
import widgets/tooltips
import ../library

pub view Layout(children: view()) {
  live section = router.segments().first() else ""

  <div class="shell">
    <header>
      <a class="brand" href="/"><Icon name={icons.library_big}/>"Coverage Register"</a>
      <nav>
        <a href="/" aria-current={if @section == "" { "page" }}>
          <Icon name={icons.search}/>"Find"
        </a>
        <a href="/cancel" aria-current={if @section == "cancel" { "page" }}>
          <Icon name={icons.scissors}/>"Cancellations"
        </a>
        <a href="/journals" aria-current={if @section == "journals" { "page" }}>
          <Icon name={icons.book_open}/>"Journals"
        </a>
      </nav>
      <div class="row tools">
        <button
          class="ghost icon"
          aria-label="Undo"
          data-tip="Undo"
          disabled={not library.can_undo}
          on.click={library.undo_change()}
        >
          <Icon name={icons.undo_2}/>
        </button>
        <button
          class="ghost icon"
          aria-label="Redo"
          data-tip="Redo"
          disabled={not library.can_redo}
          on.click={library.redo_change()}
        >
          <Icon name={icons.redo_2}/>
        </button>
      </div>
    </header>
    <main class="flow">children()</main>
    <dialog.ConfirmDialog/>
    <toasts.ToastList/>
    <tooltips.Tooltips/>
  </div>
}
