// Says when work couldn't be saved, couldn't be read back, or has given way to another tab's.
import ../archive
import ../boxes
import ../marks
import ../rules/shelf { Carton }
import ../session

pub view SavingNotices() {
  if boxes.has_unsaved or marks.has_unsaved {
    <Notice>
      "This browser won't save your work. You can carry on, but a reload or closing the tab will lose what isn't saved."
    </Notice>
  }
  for carton in Carton.all {
    if not archive.is_at_shelf and carton != session.find.carton { continue }
    if boxes.was_damaged(carton) {
      <Notice>"What was saved for “{carton.title}” is damaged, so that box starts afresh."</Notice>
    }
    if boxes.has_lost_work(carton) {
      <Notice>
        "Another tab changed “{carton.title}”, so the work that this tab couldn't save there is gone."
      </Notice>
    }
  }
}

view Notice(children: view()) {
  <p class="saving-notice alert warning" role="alert">children()</p>
}
