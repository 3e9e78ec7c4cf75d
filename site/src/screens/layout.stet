import icons { Icon }
import router
import widgets/tooltips

pub view Layout(children: view()) {
  live section = router.segments().first() else ""

  <div class="shell">
    <header>
      <a class="brand" href="/"><Icon name={icons.library_big}/>"Coverage Register"</a>
      <nav>
        <a href="/" aria-current={if @section == "" { "page" }}>
          <Icon name={icons.search}/>"Find"
        </a>
        <a href="/cancel" aria-current={if @section == "cancel" { "page" }}>
          <Icon name={icons.scissors}/>"Cancellations"
        </a>
        <a href="/journals" aria-current={if @section == "journals" { "page" }}>
          <Icon name={icons.book_open}/>"Journals"
        </a>
      </nav>
    </header>
    <main class="flow">children()</main>
    <tooltips.Tooltips/>
  </div>
}
