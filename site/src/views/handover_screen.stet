// Every handover, with the sum that shows there's time for it.
import fields
import extra/data_table { column }
import ../desk
import ../rules/clock
import ../rules/cues
import ../rules/plot { Handover }
import ../rules/show { Mic }
import ./marks { MicTag }

// The times are in seconds, so that they sort as numbers.
data Row {
  start: Int,
  moment: Text,
  mic: Mic,
  giver: Text,
  receiver: Text,
  route: Text,
  dresser: Text,
  takes: Int,
  spare: Int,
}

Row is fields.Fields

fn row_for(it: Handover, spare: Int) -> Row {
  Row {
    start: it.during.start,
    moment: cues.moment(desk.show, desk.plot, it.during.start),
    mic: it.mic,
    giver: desk.show.name_of(it.giver),
    receiver: desk.show.name_of(it.receiver),
    route: if it.from == it.to { it.from.label } else { "Across, {it.from.name} to {it.to.name}" },
    dresser: it.dresser.name,
    takes: it.during.end - it.during.start,
    spare,
  }
}

pub view HandoverScreen() {
  live columns = [
    column("start", "Starts", width: 80),
    column("moment", "Cue", sortable: false, width: 270),
    column("mic", "Mic", width: 80),
    column("giver", "From", width: 135),
    column("receiver", "To", width: 100),
    column("route", "Where", width: 160),
    column("dresser", "Dresser", width: 90),
    column("takes", "Takes", width: 90),
    column("spare", "To spare", width: 170),
  ]
  live rows = List.filled_by(
    desk.plot.handovers.size,
    at => row_for(desk.plot.handovers[at], desk.spare_times[at]),
  )
  live table = data_table.table(
    @rows,
    row => "{row.mic}-{row.start}",
    @columns,
    default_sort: "start",
    is_paged: false,
  )

  <div class="panel">
    <p class="muted">
      "Both performers are offstage for the whole of each handover. The time to spare is how late it "
      "could finish before anyone misses an entrance, counting the handovers that it would hold up."
    </p>
    <data_table.Table
      table={@table}
      label="Handovers"
      empty="Nobody hands over a microphone tonight."
    >
      view cell(row, field) {
        match field {
          "start" => <strong>{clock.write(row.start)}</strong>
          "mic" => <MicTag mic={row.mic}/>
          "takes" => "{clock.write(row.takes)}"
          "spare" => <Spare takes={row.takes} spare={row.spare}/>
          else => "{@table.cell_text(row, field)}"
        }
      }
    </data_table.Table>
  </div>
}

// The bar is the time that there is, and its filled part is the time that's needed.
view Spare(takes: Int, spare: Int) {
  <span class="spare" class.is-tight={spare < cues.tight_below}>
    <span class="bar"><span style.width="{100 * takes / (takes + spare)}%"></span></span>
    {clock.write(spare)}
    if spare < cues.tight_below { " tight" }
  </span>
}
