// Saves the show to a file, opens one, or starts another. Each can be undone, so none asks first.
import browser
import icons { Icon }
import json
import uploads
import widgets/menus
import widgets/toasts
import ../cursor
import ../desk
import ../rules/production { Production }
import ../rules/sample
import ../rules/show { Show }
import ../screens { Screen }

pub view ShowMenu() {
  <uploads.FileButton
    class="ghost icon"
    aria-label="Open a file"
    data-tip="Open a file"
    accept=".json"
    multiple={false}
    on.files={for file in value { open_file(file) }}
  >
    <Icon name={icons.folder_open}/>
  </uploads.FileButton>
  <menus.Menu class="ghost icon" aria-label="More">
    view label() { <Icon name={icons.ellipsis}/> }
    <menus.MenuItem on.click={save_file()}>"Save to a file"</menus.MenuItem>
    <menus.MenuItem on.click={switch_to(blank(), :setup)}>"Start a new show"</menus.MenuItem>
    <menus.MenuItem on.click={switch_to(Production.of(sample.revue()), :plot)}>
      "Load the sample revue"
    </menus.MenuItem>
  </menus.Menu>
}

fn blank() -> Production {
  var show = Show { title: "Untitled revue" }
  show.hire_dresser(:left)
  show.hire_dresser(:right)
  Production.of(show)
}

fn switch_to(next: Production, screen: Screen) {
  if next != desk.production {
    toasts.show("Opened {next.show.title}. Undo brings back {desk.show.title}, until you reload.")
  }

  desk.replace_with(next)
  cursor.clear()
  screens.open(screen)
}

fn save_file() {
  Files.download(File([json.encode(desk.production)], "{desk.show.title}.json"))
}

action open_file(file: File) {
  queue if running

  if await Files.read_text(file) is some(text) and Production.read(text) is some(opened) {
    switch_to(opened, :plot)
  } else {
    toasts.show(
      "That isn't a show that was saved from this page, so nothing has changed.",
      kind: :error,
    )
  }
}
