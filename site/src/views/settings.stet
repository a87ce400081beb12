// The usual temperatures and limits, and backups of the book.
import browser
import icons { Icon }
import json
import locale
import uploads
import widgets/toasts
import ../app { Layout }
import ../consent
import ../rules/book { Book }
import ../rules/electrics { Conditions }
import ../sample
import ../state
import ./conditions_card { ConditionsCard }
import ./unreadable_book { SetAside }

view Settings() at "/settings" in Layout {
  <title>"Settings"</title>
  <header><h1>"Settings"</h1></header>
  <div class="columns">
    <ConditionsCard
      title="New jobs start with"
      conditions={state.book.usual}
      on.change={set_usual(value)}
    />
    <section class="card stack">
      <h2>"Backup"</h2>
      <p>
        "The book is kept only in this browser. Download a copy to keep it safe, or to move it to another device."
      </p>
      <div class="row">
        <button class="primary" on.click={download_backup()}>
          <Icon name={icons.download}/>"Download"
        </button>
        <RestoreButton/>
      </div>
      if not state.is_unreadable { <SetAside/> }
    </section>
    <section class="card stack">
      <h2>"Start again"</h2>
      <p>
        "Either of these replaces every product, customer and job. The sample's products and people are invented."
      </p>
      <div class="row">
        <button on.click={await start_again(Book(), "an empty one")}>"Empty the book"</button>
        <button on.click={await start_again(sample.sample_book(), "the sample")}>
          "Load the sample"
        </button>
      </div>
    </section>
  </div>
}

fn set_usual(conditions: Conditions) { state.change((edit book) => book.set_usual(conditions)) }

fn download_backup() {
  name = if locale.local_date(Clock.now()) is some(today) {
    "job-book-{today}.json"
  } else {
    "job-book.json"
  }

  Files.download(File([json.encode(state.book)], name))
}

view RestoreButton() {
  var chosen: Book? = none

  action restore(file: File) {
    restart if running

    // This ends any earlier offer, even one whose save was refused.
    @chosen = none
    @chosen = if await Files.read_text(file) is some(text) {
      json.try_decode<Book>(text)
    } else {
      none
    }

    if @chosen is none {
      toasts.show("That file isn't a backup that can be read. Nothing has changed.", kind: :error)
    }
  }

  // A task asks, since a question from the file field's own handler is withdrawn at once.
  task offer_backup {
    run while @chosen is not none

    backup = copy (@chosen else return)
    await replace_book(backup, "a backup of {backup.jobs.size.with_noun("job", "jobs")}")
    @chosen = none
  }

  <uploads.FileButton
    accept=".json"
    multiple={false}
    on.files={for file in value { restore(file) }}
  >
    "Restore from a file"
  </uploads.FileButton>
}

// The usual conditions belong to the installer's district, and not to the records.
fn start_again(take fresh: Book, description: Text) {
  fresh.set_usual(state.book.usual)
  await replace_book(fresh, description)
}

fn replace_book(other: Book, description: Text) {
  if await consent.ask("Replace this book with {description}?", "Replace") is some(yes) {
    state.replace_book(other, yes)
    toasts.show("The book has been replaced.")
  }
}
