// Agrees the plot, or drops the one that was agreed.
import ../desk

pub view AgreedPlot() {
  <section class="panel agreed-plot">
    <h2>"Agreed plot"</h2>
    if desk.production.agreed is none {
      <p class="muted">"There's none. Agree one, and later nights will stay close to it."</p>
    }
    <div class="row">
      <button class="small" on.click={desk.agree()}>"Agree this plot"</button>
      if desk.production.agreed is not none {
        <button class="small" on.click={desk.drop_agreed()}>"Drop the agreed plot"</button>
      }
    </div>
  </section>
}
