// The main screen: the grid, and beside it the selected part and whatever needs attention.
import icons { Icon }
import ./grid { Grid }
import ./inspector { Inspector }

pub view PlotScreen() {
  <div class="plot-screen">
    <div>
      <Grid/>
      <Legend/>
    </div>
    <aside><Inspector/></aside>
  </div>
}

view Legend() {
  <ul class="legend">
    <li><Icon name={icons.music}/>"Sings"</li>
    <li><Icon name={icons.message_circle}/>"Speaks"</li>
    <li><Icon name={icons.footprints}/>"Dances"</li>
    <li>"◂ ▸ Leaves by that wing"</li>
    <li><Icon name={icons.pin}/>"Pinned"</li>
    <li><Icon name={icons.spline}/>"Each line is a mic, and it changes rows at a handover"</li>
  </ul>
}
