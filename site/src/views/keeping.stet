// Backups, and the ways to start again.
import browser
import json
import uploads { FileButton }
import widgets/dialog
import widgets/toasts
import ../rules/snapshot { Snapshot }
import ../rules/wardrobe { Wardrobe }
import ../state/changes { Refused }
import ../state/closet
import ../state/messages
import ../state/saving
import ../state/today
import ./calendar { show_a_day_that_counts }

pub view Keeping() {
  <section aria-labelledby="keeping-title">
    <h2 id="keeping-title">"Your closet"</h2>
    <p>
      "It's saved in this browser, and isn't sent anywhere. Keep a backup, or use one to move it."
    </p>
    <div class="row">
      <button on.click={download_backup()}>"Download a backup"</button>
      <FileButton
        accept=".json,application/json"
        multiple={false}
        on.files={for file in value { open_backup(file) }}
      >
        "Open a backup"
      </FileButton>
      <button disabled={closet.wardrobe.garments.is_empty()} on.click={start_empty()}>
        "Empty the closet"
      </button>
      <button on.click={swap_for(closet.sample(), "Load the sample?")}>"Load the sample"</button>
    </div>
  </section>
}

// This says whose clothes are on the line, if they aren't the person's own.
pub view SampleNote() {
  if saving.is_unreadable {
    <p class="alert danger damaged" role="alert">
      <span>"Your saved closet couldn't be read, so this is the sample."</span>
      <button class="small" on.click={download_damaged()}>"Download what was saved"</button>
    </p>
  } else if closet.current.is_sample {
    <p class="sample-note">
      "A sample closet."
      <button class="small" on.click={start_empty()}>"Start my own"</button>
    </p>
  }
}

fn start_empty() {
  swap_for(Snapshot { wardrobe: Wardrobe() }, "Start with an empty closet?")
}

fn download_backup() {
  if changes.sync_with_storage() == :unreadable {
    download_damaged()
    messages.warn_below_figures(
      "Your saved closet couldn't be read, so this download is what was saved, damage and all."
    )
  } else {
    Files.download(File([json.encode(closet.current)], "clothesline-{today.date}.json"))
  }
}

fn download_damaged() {
  text = saving.saved_text() else return
  Files.download(File([text], "clothesline-damaged-{today.date}.json"))
}

action open_backup(file: File) {
  skip if running

  if json.try_decode<Snapshot>(await Files.read_text(file) else "") is some(backup) {
    swap_for(backup, "Open this backup?")
  } else {
    toasts.show("That file isn't a backup from this page, so nothing has changed.", kind: :error)
  }
}

action swap_for(other: Snapshot, question: Text) {
  skip if running

  changes.sync_with_storage()
  seen = copy closet.current
  if closet.has_work_to_lose(seen) and not await confirm_loss(question, seen) { return }
  await changes.replace_with(other, seen) catch Refused(_) { return }
  show_a_day_that_counts()
  Window.scroll_into_view("masthead")
}

pub fn confirm_loss(question: Str, seen: Snapshot) -> Bool {
  claim if result { dialog.confirm returned true }

  garments = seen.wardrobe.garments.size.with_noun("garment", "garments")
  days = seen.wardrobe.diary.size.with_noun("day", "days")
  detail = "This replaces the {garments} and {days} that are here now. "
    + "You can undo it until you leave or reload the page, change the closet in another tab, or make {changes.max_undo_steps} more changes."
  await dialog.confirm(question, detail: detail, accept: "Replace", is_destructive: true)
}
