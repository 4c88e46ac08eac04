import icons { Icon }
import site
import widgets/shortcuts { Command }
import widgets/tabs
import widgets/toasts
import widgets/tooltips
import ./desk
import ./screens { Screen }
import ./views/cue_screen { CueScreen }
import ./views/handover_screen { HandoverScreen }
import ./views/plot_screen { PlotScreen }
import ./views/run_screen { RunScreen }
import ./views/setup_screen { SetupScreen }
import ./views/show_menu { ShowMenu }
import ./views/summary { Summary }
import ./views/understudy_dialog { UnderstudyDialog }

const config = site.Config { wasm: ["site/src/rules/repair"] }

type Step = back | forward

const history_keys: List<Command<Step>> = [
  Command { id: :back, label: "Undo", keys: "mod+z" },
  Command { id: :forward, label: "Redo", keys: "mod+shift+z" },
]

view Page() {
  var listener = shortcuts.Listener()

  fn press(event: KeyEvent) {
    step = @listener.press(event, history_keys) else return
    match step {
      :back => desk.step_back()
      :forward => desk.step_forward()
    }
  }

  <div class="page" on.keydown={press(event)}>
    <Masthead/>
    <main>
      if desk.is_unreadable {
        <p class="alert warning" role="alert">
          "The show that was saved in this browser couldn't be read, so this is the sample."
        </p>
      }
      <div class="screen-bar">
        <tabs.Tabs
          id="screens"
          aria-label="Screens"
          items={Screen.all}
          selected={screens.current}
          on.select={screens.open(value)}
        >
          view label(screen) { {screen.label} }
        </tabs.Tabs>
        <Summary/>
      </div>
      <tabs.Panel id="screens">
        match screens.current {
          :plot => <PlotScreen/>
          :run_through => <RunScreen/>
          :handovers => <HandoverScreen/>
          :cue_lists => <CueScreen/>
          :setup => <SetupScreen/>
        }
      </tabs.Panel>
    </main>
    <toasts.ToastList/>
    <tooltips.Tooltips/>
  </div>
}

view Masthead() {
  var is_recasting = false

  <header class="masthead">
    <span class="emblem"><Icon name={icons.mic_vocal}/></span>
    <hgroup><p>"Stage Microphone Plot"</p><h1>{desk.show.title}</h1></hgroup>
    <div class="tools">
      <button
        class="ghost icon"
        aria-label="Undo"
        data-tip="Undo"
        disabled={not desk.can_undo}
        on.click={desk.step_back()}
      >
        <Icon name={icons.undo_2}/>
      </button>
      <button
        class="ghost icon"
        aria-label="Redo"
        data-tip="Redo"
        disabled={not desk.can_redo}
        on.click={desk.step_forward()}
      >
        <Icon name={icons.redo_2}/>
      </button>
      <ShowMenu/>
      <button class="call" disabled={desk.show.cast.is_empty()} on.click={@is_recasting = true}>
        <Icon name={icons.thermometer}/>
        "Someone's sick"
      </button>
    </div>
  </header>
  if @is_recasting { <UnderstudyDialog on.close={@is_recasting = false}/> }
}
