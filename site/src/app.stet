import icons { Icon }
import ./desk
import ./views/grid { Grid }
import ./views/summary { Summary }

view Page() {
  <div class="page">
    <header class="masthead">
      <span class="emblem"><Icon name={icons.mic_vocal}/></span>
      <hgroup><p>"Stage Microphone Plot"</p><h1>{desk.show.title}</h1></hgroup>
    </header>
    <main>
      <Summary/>
      <Grid/>
    </main>
  </div>
}
