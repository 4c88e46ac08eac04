// Everything about the show that isn't in the grid.
import ../desk
import ./cast_list { CastList }
import ./crew { Dressers, Rack, Timings }
import ./fields { NameField }
import ./running_order { RunningOrder }

pub view SetupScreen() {
  <div class="setup">
    <div class="stack">
      <section class="panel">
        <label>
          "Title of the show"
          <NameField
            name={desk.show.title}
            on.rename={desk.change(show => show.title = copy value)}
          />
        </label>
      </section>
      <RunningOrder/>
    </div>
    <CastList/>
    <div class="stack">
      <Rack/>
      <Timings/>
      <Dressers/>
    </div>
  </div>
}
