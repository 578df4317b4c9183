import icons { Icon }
import widgets/toasts
import ../rules/skill { Skill }

// Copies an interview's title, and then each of its skills with the question to ask.
pub view CopyBrief(title: Str, topics: [(Skill, Text)], ...button) {
  action copy_brief() {
    skip if running

    lines = topics.map(((skill, question)) => "- {skill.name}: {question}")
    was_copied = await Clipboard.write("{title}\n{lines.join("\n")}")
    toasts.show(
      if was_copied { "Copied, ready to send." } else { "This browser wouldn't copy it." }
    )
  }

  <button class="ghost small" on.click={copy_brief()} ...>
    <Icon name={icons.clipboard_copy}/>"Copy brief"
  </button>
}
