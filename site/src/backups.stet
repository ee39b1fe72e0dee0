// Downloading the register, and the two ways of replacing all of it.
import browser
import json
import router
import widgets/dialog
import widgets/toasts
import ./forms/forms
import ./rules/daybook { Daybook }
import ./store

pub fn download() {
  Files.download(File([store.saved_text()], "issues-owed-{store.today}.json"))
}

var chosen: Daybook? = none

pub action restore(file: File) {
  restart if running

  text = await Files.read_text(file)
  @chosen = json.try_decode<Daybook>(text else "")
  if @chosen is none {
    toasts.show("That file isn't a backup of a register, or it's damaged.", kind: :error)
  }
}

// A task asks, since a question that comes from the file button's own handler can be withdrawn
// before it's answered.
task ask_to_restore {
  run while @chosen is not none

  backup = copy (@chosen else return)
  question = "Restore this backup of {backup.register.magazine.name}?"
  if await dialog.confirm(
    question,
    detail: what_is_lost(),
    accept: "Restore",
    is_destructive: true,
  ) {
    store.replace_all(backup)
    router.push("/")
  }

  @chosen = none
}

pub action start_afresh() {
  skip if running

  question = "Start an empty register?"
  if await dialog.confirm(
    question,
    detail: what_is_lost(),
    accept: "Erase and start",
    is_destructive: true,
  ) {
    store.replace_all(Daybook())
    router.push("/")
    forms.open(:magazine)
  }
}

fn what_is_lost() -> Text {
  if store.is_unreadable {
    return "This replaces the saved register that couldn't be read, so download that first."
  }

  if store.daybook.is_sample {
    return "This erases the sample, with any changes that you've made to it."
  }

  "This erases the register of {store.register.magazine.name} that's in this browser, and can't be undone."
}
