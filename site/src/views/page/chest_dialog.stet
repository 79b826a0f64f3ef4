// The belts that are unfinished, and those that have been restored, each with a piece of its band.
import icons { Icon }
import storage
import widgets/dialog
import ../../state/address
import ../../state/chest
import ../../state/saved_marks
import ../shared/progress { Progress }
import ../shared/stitches { Sample }

// `on.resume` says that an unfinished belt was chosen. If that's the open belt, the address stays
// as it is, though its band may be showing in place of its board.
pub view ChestDialog(on.close, on.resume) {
  var unfinished = chest.find_unfinished()
  live restored = chest.find_restored()
  live other_tabs =
    storage.watch(saved_marks.key_prefix, on.outside_change: @unfinished = chest.find_unfinished())

  fn resume() {
    on.resume()
    on.close()
  }

  <dialog.Dialog aria-label="Your chest" class="wide-dialog" on.close={on.close()}>
    <header>
      <h2>"Your chest"</h2>
      <button class="ghost icon" aria-label="Close" on.click={on.close()}>
        <Icon name={icons.x}/>
      </button>
    </header>
    if not @unfinished.is_empty() {
      <h3>"Unfinished"</h3>
      <ul class="unfinished">
        for entry in @unfinished row_height 70 {
          <li>
            <a href={address.link(entry.id)} on.click={resume()}>
              <span class="title">{entry.id.title()}</span>
              <Progress loom={entry.loom} marks={entry.marks}/>
            </a>
          </li>
        }
      </ul>
      if not @restored.is_empty() { <h3>"Restored"</h3> }
    } else if @restored.is_empty() {
      <p class="empty">
        "It's empty. Each belt that you restore is kept here, to look at or print again."
      </p>
    }
    <ul class="restored">
      for id in @restored.reversed() key id row_height 140 {
        <li>
          <a href={address.link(id)} on.click={on.close()}>
            <span class="title">{id.title()}</span><Sample draft={id.answer()}/>
          </a>
        </li>
      }
    </ul>
  </dialog.Dialog>
}
