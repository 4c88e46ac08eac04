// Everyone who's uncovered, with the reason and the changes that would help, and every cut part.
import ../cursor
import ../desk
import ../rules/advice { Offer, Remedy }
import ../rules/clock
import ../rules/night { Appearance }
import ../rules/show { Cell }
import ./wording { who_and_where, whose_and_where }

pub view Trouble() {
  if desk.uncovered.is_empty() { return }

  <section class="panel trouble">
    <h2>"Uncovered"</h2>
    <ul class="uncovered">
      for appearance in desk.uncovered key appearance.cell {
        <li>
          <button
            class="plain"
            on.click={cursor.go_to(Cell { ..appearance.cell, performer: appearance.performer })}
          >
            <strong>{who_and_where(appearance)}</strong>
            " "
            <small>{explain(appearance)}</small>
          </button>
        </li>
      }
    </ul>
    <Remedies/>
  </section>
}

fn explain(uncovered: Appearance) -> Text {
  match advice.reason_for(desk.plot, uncovered) {
    :dead_pin(mic) => "Pinned to mic {mic}, which is dead or out of the rack."
    :pin_out_of_reach(mic) => "Pinned to mic {mic}, and no way was found to get it there in time."
    :all_in_use => "There's no working mic left over in this number."
    :no_dresser => "There's no dresser to hand a mic over."
    :no_time => "No way was found to get a mic there in time."
  }
}

pub view Cuts() {
  if desk.cuts.is_empty() { return }

  <section class="panel trouble">
    <h2>"Cut"</h2>
    <ul class="cut">
      for cut in desk.cuts key cut.cell {
        owner = desk.show.performer(cut.cell.performer) else panic("a cut part is in the grid")
        <li>
          <button class="plain" on.click={cursor.go_to(cut.cell)}>
            <strong>{whose_and_where(cut)}</strong>
            " "
            <small>"{desk.show.name_of(owner.player())} plays another part in this number."</small>
          </button>
        </li>
      }
    </ul>
  </section>
}

view Remedies() {
  var offers = List<Offer>()
  var is_looking = true

  // Each trial replans the show, so this waits for a lull, and lets the page breathe between them.
  task look {
    restart on desk.production

    (@offers, @is_looking) = ([], true)
    await sleep(300ms)
    for alternatives in advice.candidates(desk.show, desk.uncovered) {
      for remedy in alternatives {
        await sleep(20ms)
        @offers.push(advice.try_out(desk.production, remedy) else continue)
        break
      }
    }

    @is_looking = false
  }

  <h3>"What would help"</h3>
  for offer in @offers key offer.remedy {
    <button class="remedy" on.click={desk.change(show => offer.remedy.apply(edit show))}>
      <span>{describe(offer.remedy)}</span>
      " "
      <small>
        if offer.still_uncovered == 0 and desk.cuts.is_empty() {
          "Covers everyone"
        } else {
          "Leaves {offer.still_uncovered} uncovered"
        }
      </small>
    </button>
  }
  if @is_looking {
    <p class="muted">"Trying some changes…"</p>
  } else if @offers.is_empty() {
    <p class="muted">"None of the simple changes helps. Try moving a number, a pin or an exit."</p>
  }
}

fn describe(remedy: Remedy) -> Text {
  match remedy {
    :mend(mic) => "Mend mic {mic}"
    :add_mic => "Find one more mic"
    :add_dresser(wing) => "Add a dresser {wing.place}"
    :pause(after, seconds) => "Pause for {clock.write(seconds)} after {desk.show.title_of(after)}"
  }
}
