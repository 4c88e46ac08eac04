// Agrees the plot or drops it, and lists the parts that have changed since it was agreed.
import ../cursor
import ../desk
import ./wording { PartChange }

pub view AgreedPlot() {
  <section class="panel agreed-plot">
    <h2>"Agreed plot"</h2>
    if desk.agreed is none {
      <p class="muted">"There's none. Agree one, and later nights will stay close to it."</p>
    }
    <div class="row">
      <button class="small" on.click={desk.agree()}>"Agree this plot"</button>
      if desk.agreed is not none {
        <button class="small" on.click={desk.drop_agreed()}>"Drop the agreed plot"</button>
      }
    </div>
    if not desk.changed_parts.is_empty() {
      <h3>"Changed parts"</h3>
      <ol class="changed-parts">
        for part in desk.changed_parts key part.cell {
          <li>
            <button
              class="plain"
              disabled={not cursor.exists(part.cell)}
              on.click={cursor.go_to(part.cell)}
            >
              <PartChange part={part}/>
            </button>
          </li>
        }
      </ol>
    }
  </section>
}
