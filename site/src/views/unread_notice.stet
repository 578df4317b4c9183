import browser
import icons { Icon }
import ../state/unread

pub view UnreadNotice() {
  if unread.texts.is_empty() { return }

  <div class="alert warning unread" role="alert">
    <p>
      "What was saved in this browser couldn't be read, so the page began again from the sample."
    </p>
    for at, text in unread.texts key at {
      name = if unread.texts.size == 1 { "old text" } else { "old text {at + 1}" }
      <button class="small" on.click={Files.download(File([text], "Hiring Stages {name}.txt"))}>
        <Icon name={icons.download}/>"Download {name}"
      </button>
    }
  </div>
}
