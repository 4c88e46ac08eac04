// A drawing of the stage and its wings, at one second of the show.
import ../desk
import ../rules/blocking { Figure, Pack, Zone, width, wing_width }
import ./marks { RoleIcon, tape_of }

pub view StagePlan(time: Int) {
  live scene = blocking.at(desk.show, desk.plot, time)
  live passage = blocking.crossover_y(desk.show)

  <svg
    class="stage-plan"
    viewBox="0 0 {width} {@passage + 50}"
    role="group"
    aria-label="Plan of the stage"
  >
    <Scenery passage={@passage}/>
    for figure in @scene.performers { <PerformerFigure figure={figure}/> }
    for figure in @scene.dressers { <DresserFigure figure={figure}/> }
    for pack in @scene.packs { <PackFigure pack={pack}/> }
  </svg>
}

view Scenery(passage: Int) {
  live back = passage - 42

  <g aria-hidden="true">
    <path
      class="boards"
      d="M{wing_width + 15} {@back} V70 Q{width / 2} 10 {width - wing_width - 15} 70 V{@back} Z"
    />
    for y in 100..@back by 26 {
      <path class="plank" d="M{wing_width + 15} {y} H{width - wing_width - 15}"/>
    }
    <path
      class="footlights"
      d="M{wing_width + 30} 67 Q{width / 2} 11 {width - wing_width - 30} 67"
    />
    <path class="curtain" d="M{wing_width + 8} 56 V{@back} M{width - wing_width - 8} 56 V{@back}"/>
    <path class="passage" d="M{wing_width} {passage} H{width - wing_width}"/>
    <text class="sign" x={width / 2} y="24">"AUDIENCE"</text>
    <text class="sign" x={wing_width / 2} y="44">"STAGE LEFT"</text>
    <text class="sign" x={width - wing_width / 2} y="44">"STAGE RIGHT"</text>
    <text class="sign" x={width / 2} y={passage - 20}>"CROSSOVER"</text>
  </g>
}

fn whereabouts(zone: Zone) -> Str {
  match zone {
    :stage => "on stage"
    :wing(:left) => "in the left wing"
    :wing(:right) => "in the right wing"
    :crossover => "crossing"
  }
}

view PerformerFigure(figure: Figure) {
  live is_uncovered = figure.appearance is some(it) and desk.uncovered.has(it)

  <g
    class="figure performer"
    class.is-on={figure.zone == :stage}
    class.is-uncovered={@is_uncovered}
    role="img"
    aria-label="{figure.name} {whereabouts(figure.zone)}{if @is_uncovered { ", uncovered" } else { "" }}"
    style.translate="{figure.at.x}px {figure.at.y}px"
  >
    <circle r="19"/>
    if figure.appearance is some(appearance) {
      <svg x="-12" y="-10" width="22" height="22" viewBox="0 0 24 24">
        <RoleIcon role={appearance.role}/>
      </svg>
    }
    <text y="36">{shortened(figure.name)}</text>
  </g>
}

view DresserFigure(figure: Figure) {
  <g
    class="figure dresser"
    role="img"
    aria-label="{figure.name} {whereabouts(figure.zone)}"
    style.translate="{figure.at.x}px {figure.at.y}px"
  >
    <rect x="-13" y="-13" width="26" height="26" rx="6"/>
    <text y="28">{shortened(figure.name)}</text>
  </g>
}

view PackFigure(pack: Pack) {
  live holder = if pack.wearer is some(id) {
    "on {desk.show.name_of(id)}"
  } else {
    "changing hands"
  }

  <g
    class="figure pack tape-{tape_of(pack.mic)}"
    role="img"
    aria-label="Mic {pack.mic} {@holder}"
    style.translate="{pack.at.x}px {pack.at.y}px"
  >
    <circle r="12"/>
    <text y="5">"{pack.mic}"</text>
  </g>
}

// A longer name would run into its neighbor's.
fn shortened(name: Str) -> Text {
  if name.size <= 11 { name } else { "{name.first_bytes(10)}…" }
}
