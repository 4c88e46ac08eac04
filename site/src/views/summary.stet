// The figures that say, at a glance, whether tonight will work.
import icons { Icon }
import ../desk
import ../rules/clock
import ../rules/cover { Voices }

pub view Summary() {
  live troubles = list_troubles()
  live handovers = desk.plot.handovers
  live skipped = desk.skipped.size

  <ul class="summary">
    <li class="verdict" class.is-trouble={not @troubles.is_empty()} role="status">
      if @troubles.is_empty() {
        <Icon name={icons.circle_check}/>
        "Every voice has a mic"
      } else {
        <Icon name={icons.mic_off}/>
        {@troubles.join("; ")}
      }
    </li>
    <li>{@handovers.size.with_noun("handover", "handovers")}</li>
    <li>"{@handovers.count(it => it.from != it.to)} across the stage"</li>
    <li>{desk.plot.night.mics.size.with_noun("working mic", "working mics")}</li>
    <li>"Runs {clock.write(desk.plot.night.end())}"</li>
    if @skipped > 0 {
      <li class="skipped">"{@skipped.with_noun("number", "numbers")} skipped"</li>
    }
    if desk.agreed is not none { <Standing/> }
  </ul>
}

view Standing() {
  live count = desk.changed_parts.size
  live is_as_agreed = @count == 0 and desk.markups.all(it => it.is_clean())

  <li class="agreement" class.is-changed={not @is_as_agreed} role="status">
    if @is_as_agreed {
      "As agreed"
    } else if @count == 0 {
      "Only the cue lists differ"
    } else {
      "{@count.with_noun("part", "parts")} changed"
    }
  </li>
}

fn list_troubles() -> List<Text> {
  var troubles = List<Text>()
  if not desk.uncovered.is_empty() {
    singers = desk.uncovered.count(it => it.role == :sings)
    troubles.push(shortfall(singers, desk.uncovered.size - singers))
  }

  if not desk.cuts.is_empty() {
    troubles.push("{Voices.among(desk.cuts.map(it => it.role)).in_words()} cut")
  }

  troubles
}

fn shortfall(singers: Int, others: Int) -> Text {
  sung = singers.with_noun("sung part", "sung parts")
  if others == 0 { return "{sung} uncovered" }
  if singers == 0 {
    return "{others.with_noun("part", "parts")} uncovered, none sung"
  }

  "{sung} and {others.with_noun("other", "others")} uncovered"
}
