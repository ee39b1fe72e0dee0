// Downloading the register, and the two ways of replacing all of it.
import browser
import json
import router
import widgets/dialog
import widgets/toasts
import ./forms/forms
import ./rules/daybook { Daybook }
import ./store

pub fn download() {
  Files.download(File([store.saved_text()], "issues-owed-{store.check_the_date()}.json"))
}

var chosen: Daybook? = none

pub action restore(file: File) {
  restart if running

  text = await Files.read_text(file)
  @chosen = json.try_decode<Daybook>(text else "")
  if @chosen is none {
    toasts.show("That file isn't a backup of a register, or it's damaged.", kind: :error)
  }
}

// A task asks, since a question that comes from the file button's own handler can be withdrawn
// before it's answered.
task ask_to_restore {
  run while @chosen is not none

  backup = copy (@chosen else return)
  question = "Restore this backup of {backup.register.magazine.name}?"
  _ = await ask_to_replace(backup, question, "Restore")
  @chosen = none
}

pub action start_afresh() {
  skip if running

  if await ask_to_replace(Daybook(), "Start an empty register?", "Erase and start") {
    forms.open(:magazine)
  }
}

// The snapshot is taken before the question, so a yes can't erase what it wasn't about. Returns
// whether the register was replaced.
fn ask_to_replace(replacement: Daybook, question: Str, accept: Str) -> Bool {
  seen = store.snapshot()
  if not await dialog.confirm(
    question,
    detail: what_is_lost(),
    accept: accept,
    is_destructive: true,
  ) {
    return false
  }

  if not store.replace_all(replacement, seen) {
    toasts.show(
      "The register has changed since you were asked, so it wasn't erased. Check it, and try again.",
      kind: :warning,
      duration: 15s,
    )
    return false
  }

  router.push("/")
  true
}

fn what_is_lost() -> Text {
  if store.is_unreadable {
    return "This replaces the saved register that couldn't be read, so download that first."
  }

  if store.daybook.is_sample {
    return "This erases the sample, with any changes that you've made to it."
  }

  "This erases the register of {store.register.magazine.name} that's in this browser, and can't be undone."
}
