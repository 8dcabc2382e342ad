// Says when the browser's storage has let her answers down, on every screen.
import browser
import icons { Icon }
import widgets/dialog
import ../store

pub view StorageWarnings() {
  for text in store.unread_texts {
    <div class="alert danger screen-only" role="alert">
      <div class="stack">
        <p>
          "What this browser had saved couldn't be read, so the page started again from the sample. Download it to have the elder's answers rescued, or open a backup if you have one."
        </p>
        <div class="row">
          <button on.click={Files.download(File([text], "cherokee-lessons-unreadable.txt"))}>
            <Icon name={icons.download}/>"Download what was saved"
          </button>
          <button class="ghost" on.click={ask_to_erase(text)}>"Dismiss this warning"</button>
        </div>
      </div>
    </div>
  }
  if store.is_unsaved {
    <p class="alert danger screen-only" role="alert">
      "This browser couldn't save your latest changes. Download a backup before you close the page."
    </p>
  }
}

action ask_to_erase(text: Text) {
  skip if running

  is_sure = await dialog.confirm(
    "Dismiss the warning, and erase what couldn't be read?",
    detail: "It may have answers of hers that are nowhere else. Download it first to keep them.",
    accept: "Erase it",
    is_destructive: true,
  )
  if is_sure { store.erase_unread(text) }
}
