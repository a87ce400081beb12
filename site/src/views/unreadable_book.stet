// Offers a saved book that can't be read as a download, so that someone can still mend it.
import browser
import ../saving
import ../state

// Every screen has this, until something is saved in that book's place.
pub view UnreadableWarning() {
  if state.is_unreadable {
    <div class="alert danger row" role="alert">
      "The book that's saved in this browser can't be read, so this is the sample."
      <button class="link" on.click={download(saving.saved_text())}>
        "Download the unreadable book"
      </button>
    </div>
  }
}

// Settings has this from then on. It looks in the storage once, as it appears.
pub view SetAside() {
  var is_there = saving.set_aside_text() is not none

  if @is_there {
    <div class="alert warning row">
      "An earlier book couldn't be read, and has been set aside."
      <button class="link" on.click={download(saving.set_aside_text())}>
        "Download the unreadable book"
      </button>
    </div>
  }
}

fn download(book: Text?) {
  text = book else return
  Files.download(File([text], "unreadable-job-book.json"))
}
