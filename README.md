# Stage Microphone Plot

A page for a sound technician who has more performers than wireless microphones. Type who sings,
speaks or dances in each number, and it shares the microphones out, books handovers that there's
time to make, and prints a cue list for each wing. It has no server, and saves in the browser.

It's written in Stet, whose pages are experimental. It has only been tried in Chromium.

    stet run --watch    # serves it at http://127.0.0.1:8080
    stet release        # writes the site to site/dist

## Using it

It opens on a sample revue, with fourteen performers and nine microphones. The ⋯ menu starts a new
show or saves this one to a file, and every change can be undone until the page is reloaded.

- **Plot** is the grid. Choose a cell and type S (sings), T (talks), D (dances) or Delete, L or R
  for the exit, and P to pin the microphone. Each colored line is one microphone. Anyone who's
  uncovered is listed with the reason, and with changes that were tried and would help. Unless every
  plot is ruled out, the reason says only that no way was found. A sung or spoken part is **cut** if
  nobody plays it, because an understudy has two in a number. Those are listed too, and the summary
  counts them as trouble. A part that's being covered shows in the understudy's row, and is pinned
  there. Changing its role or exit there, or removing it, is refused, and the page says whose row to
  do that in.
- **Run-through** plays the show on a plan of the stage.
- **Handovers** says how long each one takes, and how long there is to spare.
- **Cue lists** prints a list for each wing, each starting on a new page. Both name every part
  that's uncovered or cut, and every pin that's **set aside** for an understudy's other pin. Every
  printed page names the show, and its wing or the sound desk. Each list closes with "End of list".
- **Set-up** has the running order with its "Skip tonight" switches, the cast, the microphones, the
  dressers and the times. The page refuses a performer's name that another performer has, and a
  dresser's that another dresser has, even in other capitals. It checks a performer's against the
  cast that this tab has seen, so a tab that missed another's save can give two performers one name.
  A show that was saved with such names still opens, and can be edited.
- **Someone's sick** shows how the night would go with each understudy, and sends one on. The
  "Best fit" has the fewest sung parts cut or uncovered, then the fewest spoken ones, which a
  dancer's unmet pin counts with, then the fewest cut dances, and then the fewest handovers. Ties
  share it. A forecast is for the whole night, so it includes what earlier absences have cost. It
  warns of pins that would be set aside, which don't affect the ranking.

## Edits that cost nothing

The crew has learned the plot, so these edits don't reshuffle it, even after a reload or in a show
that was opened from a file.

- **A new name** changes only the name, even if a better plot exists.
- **An understudy from outside the cast** takes exactly the sick performer's place, with the same
  microphones and handovers, and the performer takes it back on their return. The show is planned
  again if the sick performer was covering for someone, or if the understudy is chosen from the
  cast, which an outsider joins by going on. A return is planned again if the understudy has parts
  of their own, or is still covering for someone.
- **A longer pause or running time** brings a new plot only if it's better: it misses fewer pins,
  then singers, then speakers, or failing that has fewer handovers. It also has to meet every pin
  that's met now. Otherwise every part keeps its microphone, and the handovers keep their order and
  are put off only as far as they have to be.

After any other edit but skipping a number, a new plot competes with the old one, which is tried at
its old times and with its handovers booked again. If they tie, the one that moves fewer parts wins.
With a plot agreed, the rules under "The agreed plot" come first.

## Skipping a number

Each number in the running order has a "Skip tonight" switch. It can be undone, survives a reload,
and travels in the show's file. Older files have nothing skipped.

- **A skipped number takes no time.** Its parts need no microphone, and aren't uncovered or cut, on
  any screen or in any forecast. No cue is timed by it, and the run-through leaves it out.
- **A pause of 5:00 or more is an interval.** When its number is skipped, it stays whole, on top of
  any pause before it, so long as some number is played before it and some number after it. A shorter
  pause goes with its number. A show that was saved while a skip dropped its interval opens with the
  interval back, and its later cues put off to match.
- **It stays in the grid,** dimmed and labeled "Skipped", with its parts and pins. Its cells can't be
  edited until it's put back.
- **The summary counts the skipped numbers.** Both cue lists and the desk's page name them, as in
  "Skipped tonight: Deckhand Stomp".
- **Skipping disturbs the plot as little as it can.** The other parts keep their microphones, and
  the later cues move up with their numbers. Fewer handovers are no reason to change a part's
  microphone, though covering more pins or voices is. Putting a number back is planned like any
  other edit.
- **With a plot agreed,** the next section's rules come first. Which numbers are skipped is part of
  the agreed show. In the list of changed parts, a skipped number keeps its place, with "(skipped)"
  after its title.

## The agreed plot

"Agree this plot", on the Plot screen, keeps the show and its plot as they stand, and agreeing again
replaces them. "Drop the agreed plot" forgets them, and plans the show again. Both can be undone.
The agreed plot survives a reload, and travels in the show's file. The sample, new shows and older
files have none.

- **Coming back.** Whenever an edit leaves the show as it was agreed, the plot is the agreed one,
  with the same microphones, handovers, times and dressers. That outranks every other rule for
  edits, even if a better plot exists. Names don't count, nor does anyone who has no parts and
  covers for nobody. A dresser who's replaced in the same wing counts as renamed. A performer or
  number that's removed and typed again is a new one.
- **A part has changed** if its microphone isn't its agreed one. A part that's uncovered, cut,
  skipped, absent from the grid or an unpinned dance has "none". An understudy on the part's agreed
  microphone hasn't changed it.
- **Staying close.** While the show differs, a plot is better if it misses fewer pins, then singers,
  then speakers, then changes fewer parts, then has fewer handovers, and then marks fewer cues.
  Nobody wears a second microphone just to avoid a change. By pins, then singers, then speakers, an
  edit does no worse than it would with nothing agreed. A longer pause or running time goes by this
  ranking too. Each understudy's forecast says how many parts would be changed, which doesn't affect
  "Best fit".
- **The Plot screen** lists the changed parts in running order, with those of removed numbers last,
  and the grid marks their cells. The summary counts them, or says that only the cue lists differ,
  or says "As agreed" if no part has changed and no line is marked or dropped.
- **On paper,** each wing's fittings, cues and collections are compared with its agreed list. A line
  with the same microphone, people, dresser, wings and time is unmarked, whatever its wording or
  time to spare. A cue that differs only in its time says when it was, and any other line is "New".
  Agreed lines that are left over go under "Not tonight". If any part has changed, printing adds a
  page for the sound desk.

## The rules, and what's proved

The planner only proposes steps. The page shows a `Plot` (site/src/rules/plot.stet), which refuses
any step that would break a rule, even one that comes from a saved file.

The proofs say that a plot can be carried out, and that whoever goes without is listed. They don't
say that it covers all that it could, or moves as few parts as it could, and sometimes it doesn't.
See "The search's limit".

### Proved of every plot

Here the grid and the running order leave out any skipped numbers, but not their intervals.

- **No microphone is on two people at once,** and one that's dead or out of the rack is on nobody. A
  microphone only moves by a handover.
- **Every sung or spoken part in the grid is played on a microphone for the whole number, or is on
  the uncovered list, or is on the list of cuts.** That list has only the parts that nobody plays.
- **Both performers are offstage for the whole of a handover,** which lasts at least the fitting
  time, plus the crossing time if they're in different wings. It has one of the show's dressers. No
  performer or dresser is in two at once, and a dresser has time to walk between them.
- **Those rules go by what was typed.** Each number starts when the running times and pauses before
  it add up to. A performer is in the wing that they last left by, and an understudy has the part
  and the pin that "What it assumes" gives them.
- **A performer with a pin is never given another microphone for that number.** They have that one,
  or are listed as uncovered. An understudy with two pins in a number keeps only one of them.
- **Every pin in the grid is met, or its wearer is on the uncovered list, or it's on the list of
  pins set aside,** with the pinned microphone that takes its place.
- **A wing's cue list** has each handover that concerns that wing, once, at the right time and in
  order. Each microphone in use is fitted in just one wing and collected in just one, which is where
  its wearer is. The time to spare never runs past either performer's next entrance, and leaves
  time for the later handovers that need those performers or that dresser.
- **A plot comes back from its steps just as it was.** Writing them as JSON is only tested.

### Proved of edits

There's one exception to these: an edit that leaves the show as it was agreed brings the agreed plot.

- **Setting a role or an exit in one performer's row, or clearing a cell, changes nobody else's
  part.** It's refused just when the cell shows a part that they're covering. Pinning changes only
  pins.
- **Planning never changes a pin.** Nor does changing a role, sending on an understudy, removing
  another performer or changing the rack.
- **A new pin** is on the microphone that was asked for, and is met. It's refused if another pin
  would go unmet for it. Pinning or unpinning changes no pin but that performer's in that number.
- **Pins that were met stay met, if the old handovers still meet them at the same clock times.**
  Otherwise an edit loses no more of them than those handovers would. That includes a pin that an
  understudy brings to another part. It says little of an edit that shifts the times, such as a skip
  or a new opening number, where keeping pins met is only tested.
- **Planning leaves nobody uncovered while a microphone that would do for them stays in the rack all
  night.** That doesn't cover a microphone that's idle on someone else. Nor does it cover a plot from
  a file, an agreed one, or one that's carried over by an edit that costs nothing.
- **A new name, an outsider or a return changes nothing else in the plot,** in the cases under
  "Edits that cost nothing".
- **A new dresser's name is one that no other has,** and renaming is refused just when another
  dresser has the name.

### Proved of the agreed plot

- **When the show is as it was agreed, the plot is the agreed one,** after any edit or pin and when a
  file is opened. It has the same microphones, handovers and times. Each dresser's handovers are
  their own if they're still in that wing, and otherwise all go to one other there. No edit changes
  the agreed show or its plot.
- **A part is on the list of changes just if its microphone isn't its agreed one,** and the list has
  both microphones right. Its order, and who plays each part, are only tested.
- **A line is unmarked just if the agreed list has it,** and a time that it "was" at is an agreed one
  for that cue. Every other agreed line is left over for "Not tonight". That's proved of the
  comparison. Turning a cue list into lines to compare, and back, is only tested, and so is that a
  cue which has only moved is never called "New".
- **While the show differs, an edit misses no more pins, then singers, then speakers, than the same
  edit to the same plot would with nothing agreed.** It's only tested that agreeing a plot never gets
  a new pin refused.

### Proved of skipping

- **Skipping a number and putting it back changes nothing that was typed.** If the show is then as
  it was agreed, so is the plot. Otherwise it's planned again, and may move parts or cover fewer than
  before. Undo brings back the old plot.
- **A skipped number takes no time, and nor does its pause unless that's an interval.** Nobody
  appears in it, and none of its parts or pins is uncovered, cut or set aside.
- **Skipping never loses an interval between two numbers that are played.**
- **Changing a role, an exit or a pin in a skipped number changes nothing in the show.**
- **The list that the cue lists print from has every skipped number, and no other.** Printing it is
  only tested.

### What those proofs leave out

- Recognizing that a show is as it was agreed is only tested. Every rule that brings back the agreed
  plot depends on it.
- Many of them take it that the show is well formed, with no id used twice and no understudy who's
  out. That's checked whenever a show is opened or edited.
- None says that an edit finishes without an internal error (a panic).

### Checked on every such edit

The edit is refused if one of these checks fails. That they always pass is only tested.

- **A longer pause or running time never makes the plot worse, or costs a pin that was met.**
  Recognizing such an edit and ranking the two plots are proved. With a plot agreed, this covers pins
  and voices, and the rest of the ranking is only tested.
- **A show that's taken to be as agreed has the agreed parts, players, times and microphones.**

### Only tested

A plot that covered nobody would keep most of those rules, so the rest matters too.

- How good the plot is. The planner puts the pins that were met first, then other pins, singers,
  speakers, few handovers, few changes from the last plot, and few crossings. On generated shows
  with time to spare, it has as few handovers as an exhaustive search. On a hundred that are short
  of time, it covers as much as one.
- That the handovers are put in whichever order works, however the cast is listed. On generated
  shows with up to five handovers competing for a dresser, everyone is covered and every pin is
  accepted.
- That pins stay met, and the plot gets no worse, when an edit moves the times but leaves every
  handover possible, as a new opening number does.
- How close the plot stays to the agreed one, and that nobody wears a second microphone for it. On a
  hundred small shows with time to spare, and in 140 edits to shows that are short of it, it changes
  as few parts as an exhaustive search.
- How little a skip disturbs. On generated plots whose handovers still work when they're moved up,
  nothing else changes unless that covers more. A skip covers as much as removing the number would.
- That a microphone isn't handed over after its last use, unless that keeps the plot closer to an
  agreed one or to the one before a skip, and that the time to spare is all there is.
- That a pin is accepted. A show's first pin is, and so is one on the microphone that a part has.
  When time is short, the search may refuse another that could have been met.
- The figures in the summary and in each forecast, and who is the "Best fit".
- That unpinning clears the pin that's in force.
- That more time moves no microphone unless the plot is better for it, and that removing an outsider
  from the cast gives the old plot back. Those are tried on generated plots, both planned and
  written by hand.
- That each control makes the right edit, and that a role or an exit that isn't refused is set.
- That saving, Undo and a second tab lose nothing, and that a show which was saved without a skipped
  number's interval opens with its plot.
- All that's drawn, worded or printed, including each cue's sentence. Page tests read it back, and
  generated shows are played through a second at a time. On generated shows, they also find every
  uncovered part, cut part and pin set aside, on the Plot screen and on both cue lists, and just the
  skipped numbers on both lists.
- That every printed page says whose list it is. site/test/printing.mjs prints to PDF in Chromium, on
  many lengths of paper, and reads each page back. No test sees the browser's print dialog.

## What it assumes

The brief leaves these open. The owner has confirmed those on wearing two microphones, understudies,
clashing pins, returns and saving, and all of those on the agreed plot and on skipping.

- Performers wait in the wing that they left by, and enter from it. Before their first number, they
  wait in the wing that they'll leave it by. They're on stage for the whole of a number that they're
  in, and everyone is off during a pause.
- One dresser does a whole handover, carries the microphone across if need be, and then goes back to
  their own wing. Costume changes aren't counted.
- A microphone goes on its first wearer before the show, and stays on, muted, until it's handed
  over.
- Wearing two microphones is better than going without. Pins can leave two on someone, and so can a
  spare, covering one more voice, or handovers that had to be reordered. The cue lists show both.
- Of two clashing pins, the one that's met keeps the microphone through later edits, even if meeting
  the other would cover more singers. Unpinning it lets the other have it.
- An understudy inherits the parts and their pins. One who's already in a number plays the part that
  most needs a microphone, or in a tie the one that they're covering, and the other is cut. They
  keep any pin of their own. Of two inherited pins, they have that of whoever comes first in the
  cast. A pin on another microphone is then set aside. The page lists each such clash.
- An understudy from the cast, and a return, are planned as "Edits that cost nothing" says.
- With a plot agreed, a new name, an outsider and a return still carry the plot over exactly, unless
  they leave the show as it was agreed. It's a longer pause or running time that goes by the ranking.
- Staying close doesn't take a met pin's microphone for another pin. A second microphone that the
  agreed plot doesn't have counts for more than any number of changed parts, and less than a voice.
- One more voice outranks any number of changed parts.
- Two dressers who trade wings have replaced each other. One who changes wings and isn't replaced is
  still the same dresser. A cue's time is the one in its margin, and not its "Done by".
- The grid marks a changed part in its owner's row, even if an understudy plays it.
- A file whose agreed plot breaks a rule is refused whole, as any other damaged file is.
- The browser keeps one show, and files keep the others. Starting or opening another replaces it,
  and Undo only brings it back until a reload or another tab's edit. A browser crash can lose the
  last minute's edits, too.
- A show has up to 40 performers, 40 numbers, 32 microphones and 8 dressers.

On skipping:

- With nothing agreed, a part keeps its microphone even if its performer then has to wear two. A
  handover that was for the skipped number stays, if it can still be made at its time.
- Only the skip itself is planned that way. Later edits follow their usual rules.
- The show ends with the last number that's played, without the pause after it.
- A skipped number can still be renamed, retimed, moved or removed, which leaves the plot alone
  unless that changes an interval, or the show is then as it was agreed. Removing a performer takes
  their parts out of it too.
- Each skipped number has its own line on paper. If a number that's still on has the same title, the
  line gives its place in the running order.
- A skip doesn't add the desk's page, or end "As agreed", unless a part or a line has changed.

The reviews' other questions are settled too:

- To keep a skip's plot through later edits, or to see what it moved, agree the plot first.
- Removing an understudy from the cast puts the sick performer back on.
- A pin may bring a second microphone.
- The search needn't look for relays.

## The search's limit

It's a search with a fixed amount of work, so it may miss a better plot. It plans the show from start
to finish, and then repairs that plot by trading stretches of the show between microphones: to cover
more if anyone goes without, and to stay close to an agreed plot or the one before a skip.

slow/survey.stet makes every single edit of these kinds to the sample, and has an exhaustive search
try to beat each plot, without relays or second microphones. These are with the plot agreed.

| Edit                                    | Tried | Covers less | Changes a part too many | Undecided |
| --------------------------------------- | ----: | ----------: | ----------------------: | --------: |
| Sending on an understudy from the cast  |   182 |           0 |                       2 |         4 |
| A pin that's accepted                   |   383 |           0 |                       1 |         0 |
| Setting or clearing a role              |   504 |           0 |                       1 |        23 |
| An exit                                 |    79 |           0 |                       0 |         0 |
| Fitting or Crossing, from 10 to 150     |    28 |           0 |                       0 |         6 |
| A skip                                  |    12 |           0 |                       0 |         1 |
| A dead microphone                       |     9 |           0 |                       0 |         9 |
| Moving a number                         |   121 |           0 |                       0 |        34 |
| All                                     | 1,318 |           0 |                       4 |        77 |

"Undecided" means that the exhaustive search gave up before it found a better plot or ruled one out,
so those may hide more misses. With nothing agreed, none of the 1,318 was seen to cover less, no skip
was seen to move more than it had to, and 65 were undecided.

- Of 2,000 generated shows of ten performers that are short of time, it covered less than it could
  have in at least 5.
- It doesn't look for a relay, by way of someone who doesn't need the microphone. In 700 skips with
  time to spare, it moved a part in 2, each for want of one.
- It doesn't reorder a dresser's handovers just to mark fewer cues.
- A large show that leaves dozens uncovered can use up the work while there's still more to find.
  One more voice outranks any number of changed parts, so a small edit to such a show can cover
  more, and change a hundred parts.

In Chromium, an edit to the sample took up to 0.45 seconds, and one to the largest show up to 1.3,
agreed or not. The repair runs as WebAssembly for that.

## The code

site/src/rules has the rules, with no page in them:

- `show` is what's typed, `row` edits it from the grid, and `night` lays it out in time.
- `planner` searches, and `diary` finds times for its handovers. `mending` then calls on `repair`,
  which makes `trades` in a `layout`, with a `timetable` for the handovers and a `puzzle` of lookups.
- `plot` checks the steps, `carry` keeps a plot through an edit that costs nothing, `skipping`
  chooses the plot after a skip, and `cover` says what an understudy costs.
- `agreement` keeps the agreed plot, `closeness` measures others against it, and `changes` and
  `markup` say what's different.
- `older` opens what earlier releases saved.
- `promises` states the rules from the typed show through to the plot, and rules/proofs has the
  lemmas behind them. `exhaustive` is the slow search that tests compare with.

`desk` and `cursor` hold the page's state, and views/ draws it. To check it all, run
`stet prove --thorough` and `stet test --thorough --scripts`. After changing the search, run
`stet build slow/survey.stet && tmp/survey` for the table above.

The page uses Stet's look, data_table, sortable, undo, uploads, icons, dialog, toasts, tabs, menus,
tooltips and shortcuts. It leaves these:

- **data_table and its grid, for the plot.** Their columns are the fields of a record, where these
  are the show's numbers, and the lines need every cell to be the same size.
- **data_table, for the cue lists and the changed parts,** which are sentences in a fixed order, for
  paper and for the narrow side panel.
- **diff_view, for the marks on a cue list,** since it compares text, where a cue's wording doesn't
  count and dropped lines have to be kept apart.
- **combobox, for the understudy,** since the point is to compare all the candidates at once.
- **panes,** since the side panel has one useful width.
