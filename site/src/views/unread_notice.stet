import browser
import icons { Icon }
import widgets/dialog
import ../state/unread

pub view UnreadNotice() {
  action discard() {
    skip if running

    offered = copy unread.texts
    which = if offered.size == 1 { "the old text" } else { "all {offered.size} old texts" }
    detail = "This can't be undone, so download anything that you may need. Your present jobs stay."
    if await dialog.confirm("Discard {which}?", detail, accept: "Discard", is_destructive: true) {
      unread.discard(offered)
    }
  }

  if unread.texts.is_empty() { return }

  <div class="alert warning unread" role="alert">
    <p>
      "What was saved in this browser couldn't be read, so it wasn't loaded. Its text has been kept."
    </p>
    for at, text in unread.texts key at {
      name = if unread.texts.size == 1 { "old text" } else { "old text {at + 1}" }
      <button class="small" on.click={Files.download(File([text], "Hiring Stages {name}.txt"))}>
        <Icon name={icons.download}/>"Download {name}"
      </button>
    }
    if unread.can_discard {
      <button class="small" on.click={discard()}>
        <Icon name={icons.trash_2}/>"Discard old text"
      </button>
    }
  </div>
}
