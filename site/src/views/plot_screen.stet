// The main screen: the grid, and beside it the selected part and whatever needs attention.
import icons { Icon }
import ../desk
import ../screens
import ./absences { Absences }
import ./agreed_plot { AgreedPlot }
import ./grid { Grid }
import ./inspector { Inspector, KeyHint }
import ./trouble { Cuts, Trouble }

pub view PlotScreen() {
  if desk.show.cast.is_empty() or desk.show.numbers.is_empty() {
    <div class="empty">
      <h2>"The stage is bare"</h2>
      <p>"Add the cast and the numbers, and then come back here to say who does what."</p>
      <button class="primary" on.click={screens.open(:setup)}>"Set up the show"</button>
    </div>
    if desk.agreed is not none { <AgreedPlot/> }
    return
  }

  <div class="plot-screen">
    <div>
      <Grid/>
      <Legend/>
    </div>
    <aside>
      <Inspector/>
      <Trouble/>
      <Cuts/>
      <Absences/>
      <AgreedPlot/>
      <KeyHint/>
    </aside>
  </div>
}

view Legend() {
  <ul class="legend">
    <li><Icon name={icons.music}/>"Sings"</li>
    <li><Icon name={icons.message_circle}/>"Speaks"</li>
    <li><Icon name={icons.footprints}/>"Dances"</li>
    <li>"◂ ▸ Leaves by that wing"</li>
    <li><Icon name={icons.pin}/>"Pinned"</li>
    if desk.agreed is not none { <li>"◤ Changed from the agreed plot"</li> }
    <li><Icon name={icons.spline}/>"Each line is a mic, and it changes rows at a handover"</li>
  </ul>
}
