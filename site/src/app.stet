// A solar installer's job book. The rules are in rules/, and the screens are in views/.
import icons { Icon }
import router
import widgets/dialog
import widgets/toasts
import widgets/tooltips
import ./state
import ./views/customer_list
import ./views/job_list
import ./views/job_sheet
import ./views/product_list
import ./views/settings
import ./views/swap_screen
import ./views/unreadable_book { UnreadableWarning }

// Only these save, so no screen can go around the claims in rules/step.stet.
claim never uses Storage.set except [
  state.change,
  state.sell,
  state.cancel_sale,
  state.install,
  state.delete_job,
  state.replace_book,
  state.undo_change,
  state.redo_change,
]

pub view Layout(children: view()) {
  live section = router.segments().first() else "jobs"

  <div class="shell">
    <header>
      <a class="brand" href="/"><Icon name={icons.sun}/>"Rooftop Solar Job Book"</a>
      <nav>
        <a href="/" aria-current={if @section == "jobs" { "page" }}>
          <Icon name={icons.house}/>"Jobs"
        </a>
        <a href="/swap" aria-current={if @section == "swap" { "page" }}>
          <Icon name={icons.arrow_left_right}/>"Swap"
        </a>
        <a href="/products" aria-current={if @section == "products" { "page" }}>
          <Icon name={icons.grid_3x3}/>"Products"
        </a>
        <a href="/customers" aria-current={if @section == "customers" { "page" }}>
          <Icon name={icons.users}/>"Customers"
        </a>
        <a href="/settings" aria-current={if @section == "settings" { "page" }}>
          <Icon name={icons.settings}/>"Settings"
        </a>
      </nav>
      <UndoButtons/>
    </header>
    <main class="flow">
      <UnreadableWarning/>
      if state.is_unsaved {
        <div class="alert danger row screen-only" role="alert">
          if state.is_overtaken {
            "Another tab has changed the book, so this tab's latest changes couldn't be saved, and it takes no more. A backup from here lacks the other tab's changes, and reloading drops this tab's."
          } else {
            "Your latest changes couldn't be saved on this device, and will be lost if this tab is closed."
          }
          <a href="/settings">"Download a backup in Settings"</a>
        </div>
      }
      children()
    </main>
    <dialog.ConfirmDialog/>
    <toasts.ToastList/>
    <tooltips.Tooltips/>
  </div>
}

view UndoButtons() {
  <div class="row screen-only">
    <button
      class="icon ghost"
      aria-label="Undo"
      data-tip="Undo"
      disabled={not state.can_undo}
      on.click={state.undo_change()}
    >
      <Icon name={icons.undo_2}/>
    </button>
    <button
      class="icon ghost"
      aria-label="Redo"
      data-tip="Redo"
      disabled={not state.can_redo}
      on.click={state.redo_change()}
    >
      <Icon name={icons.redo_2}/>
    </button>
  </div>
}

view NotFound() at else in Layout {
  <title>"Not found"</title>
  <div class="empty"><h1>"There's nothing here"</h1><a href="/">"Back to the jobs"</a></div>
}
