// Says when work couldn't be saved, or couldn't be read back.
import ../archive
import ../boxes
import ../rules/shelf { Carton }
import ../session

pub view SavingNotices() {
  if archive.has_failed_to_save {
    <p class="saving-notice alert warning" role="alert">
      "This browser won't save your work. You can carry on, but a reload or closing the tab will lose what isn't saved."
    </p>
  }
  for carton in Carton.all {
    if boxes.was_damaged(carton) and (archive.is_at_shelf or carton == session.find.carton) {
      <p class="saving-notice alert warning" role="alert">
        "What was saved for “{carton.title}” is damaged, so that box starts afresh."
      </p>
    }
  }
}
