// Plays the show through at speed, so that the technician can watch the microphones travel.
import icons { Icon }
import ../desk
import ../rules/clock
import ../rules/cues
import ../rules/plot { Handover }
import ./marks { MicTag, tape_of }
import ./stage_plan { StagePlan }

// A second of the show takes this long to play.
const beat = 50ms

pub view RunScreen() {
  var position = 0
  var is_playing = false
  live end = desk.plot.night.end()

  // An Undo may have made the show shorter.
  live time = min(@position, @end)
  live next = desk.plot.handovers.first_where(it => it.during.start > @time)

  task play {
    run while @is_playing

    if @time == @end { @position = 0 }
    while @time < @end {
      await sleep(beat)
      @position = @time + 1
    }

    @is_playing = false
  }

  <div class="run">
    <div class="row">
      <button class="primary play" disabled={@end == 0} on.click={@is_playing = not @is_playing}>
        if @is_playing {
          <Icon name={icons.pause}/> "Pause"
        } else {
          <Icon name={icons.play}/> "Play"
        }
      </button>
      <button disabled={@next is none} on.click={@position = @next?.during.start else @time}>
        <Icon name={icons.skip_forward}/>
        "Next handover"
      </button>
      <p class="now">
        <strong>{clock.write(@time)}</strong>" {cues.moment(desk.show, desk.plot, @time)}"
      </p>
    </div>
    <div class="timeline">
      if @end > 0 { <Strip end={@end}/> }
      <input
        type="range"
        aria-label="Time in the show"
        aria-valuetext={clock.write(@time)}
        min="0"
        max={@end}
        value={@time}
        on.input={@position = value}
      />
    </div>
    <div class="house"><StagePlan time={@time}/></div>
    <ul class="under-way">
      for handover in desk.plot.handovers.filter(it => it.during.has(@time)) key handover.mic {
        <Progress handover={handover} time={@time}/>
      }
    </ul>
  </div>
}

fn percent(time: Int, end: Int) -> F64 { 100.0 * F64(time) / F64(end) }

// The numbers and the handovers, to the same scale as the slider.
view Strip(end: Int) {
  live places = desk.show.places_tonight()

  <div class="strip" aria-hidden="true">
    for turn, on in desk.plot.night.numbers key turn {
      <span
        class="block"
        style.left="{percent(on.start, end)}%"
        style.width="{percent(on.end - on.start, end)}%"
      >
        {desk.show.numbers[@places[turn]].title}
      </span>
    }
    for it in desk.plot.handovers key it {
      <span
        class="tick tape-{tape_of(it.mic)}"
        class.is-right={it.dresser.wing == :right}
        style.left="{percent(it.during.start, end)}%"
        style.width="{percent(it.during.end - it.during.start, end)}%"
      ></span>
    }
  </div>
}

view Progress(handover: Handover, time: Int) {
  <li>
    <MicTag mic={handover.mic}/>
    " {desk.show.name_of(handover.giver)} to {desk.show.name_of(handover.receiver)}, "
    "by {handover.dresser.name}. {clock.write(handover.during.end - time)} to go."
  </li>
}
