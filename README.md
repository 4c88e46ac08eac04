# Stage Microphone Plot

This page is for a sound technician who has more performers than wireless microphones. You type who
sings, speaks or dances in each number, and it makes the **plot**, which says who wears each
microphone and when. It books only the handovers that there's time to make, and prints a cue list
for each wing. It has no server, and saves your work in the browser.

## Starting it

Run this in the project's folder, and open http://127.0.0.1:8080.

    stet run --watch

To put the page on a host, run `stet release`, which writes the site to site/dist.

## An example: Celeste is sick

The page opens on a sample revue, with fourteen performers and nine microphones.

1. Press **Agree this plot**, to record the plot that the crew has learned. The summary says "As
   agreed".
2. Press **Someone's sick**, and choose Celeste. The page forecasts the night with each understudy.
   Kiki alone is the "Best fit", with "All covered, 11 handovers, cuts 3 dances, changes 0 parts".
3. Press **Kiki** to send her on. The summary says "Only the cue lists differ".
4. Open **Cue lists**. Between them, the two lists have five lines marked "New", each naming Kiki,
   and five under "Not tonight", each naming Celeste. No part has changed its microphone, so there's
   no page for the sound desk. **Print both lists** prints them.
5. Go back to **Plot**, and press **Celeste is back**. The summary says "As agreed" again.

For your own show, choose **Start a new show** in the ⋯ menu. Add the cast and the numbers in
**Set-up**, and then fill in the grid in **Plot**.

## What is proved, and what is only tested

The search only proposes steps, and the plot refuses any step that would break a rule, even one from
a saved file. So these are proved of every plot. They leave out skipped numbers, but not their
intervals.

- **No microphone is on two people at once,** and one that's dead or out of the rack is on nobody. A
  microphone only moves by a handover.
- **Every sung or spoken part has a microphone for the whole number, or is listed** as uncovered or
  as cut. A part is cut just if nobody plays it, which happens when an understudy has two.
- **Both performers are offstage for the whole of a handover.** It lasts at least the fitting time,
  plus the crossing time if they're in different wings, and it has one of the show's dressers. No
  performer or dresser is in two at once, and a dresser has time to walk between them.
- **A performer with a pin is never given another microphone for that number.** Every pin is met, or
  its wearer is listed as uncovered, or it's listed as set aside for an understudy's other pin,
  along with the microphone that takes its place.
- **A wing's cue list has each handover that concerns that wing,** once, at the right time and in
  order. Each microphone in use is fitted in just one wing and collected in just one, which is where
  its wearer is. The time to spare never runs past either performer's next entrance, and leaves time
  for the later handovers that need those performers or that dresser.

The proofs say that a plot can be carried out, and that whoever goes without is listed. A plot that
covered nobody would keep most of them. These things are only tested:

- **How good a plot is** is tested against an exhaustive search, and sometimes it isn't the best.
  "The search's limit" says how often.
- **All that's drawn, worded or printed** is read back by page tests, as is the edit that each
  control makes. Generated shows are played through a second at a time, and every uncovered part,
  cut part, pin set aside and skipped number in them is looked for on both cue lists. The first
  three are looked for on the Plot screen too.
- **Printing** is tested on PDFs from Chromium, on many lengths of paper. No test sees the browser's
  print dialog.

The proofs have three more gaps. Recognizing that a show is as it was agreed is only tested, and
every rule that brings back the agreed plot depends on it. Many proofs take it that no id is used
twice and no understudy is out, which is checked whenever a show is opened or edited. And none says
that an edit finishes without an internal error (a panic).

The rest of the rules follow, by subject. Each is only tested, unless it's said to be proved. Where
a rule is **checked on every edit**, the edit is refused if the check fails, and it's only tested
that the check always passes.

## The screens

- **Plot** is the grid. Choose a cell and type S (sings), T (talks), D (dances) or Delete, L or R
  for the exit, and P to pin the microphone. Each colored line is one microphone. Anyone who's
  uncovered is listed with the reason, and with changes that were tried and would help. Unless every
  plot is ruled out, the reason says only that no way was found. Cut songs and speeches are listed
  too, and the summary counts them as trouble.
- **Run-through** plays the show on a plan of the stage.
- **Handovers** says how long each one takes, and gives all the time that there is to spare.
- **Cue lists** prints a list for each wing. Both name every part that's uncovered or cut, and every
  pin that's set aside. Each list starts on a new page, and closes with "End of list". Every printed
  page names the show, and its wing or the sound desk.
- **Set-up** has the running order, the cast, the microphones, the dressers and the times. It
  refuses a performer's name that's in the cast already, even in other capitals. It's proved that a
  new dresser gets a name that no other has, and that renaming one is refused just when another
  dresser has the name in any capitals.

## Making a plot

- Performers are on stage for the whole of a number that they're in, and everyone is off during a
  pause. They enter from the wing that they wait in.
- One dresser does a whole handover, carries the microphone across if need be, and then goes back to
  their own wing. Costume changes aren't counted.
- A microphone goes on its first wearer before the show, and stays on, muted, until it's handed
  over. It isn't handed over after its last use, unless that keeps the plot closer to an agreed one
  or to the one before a skip.
- The planner puts the pins that were met first, and then other pins, singers, speakers, few
  handovers, few changes from the last plot, and few crossings. It puts the handovers in whichever
  order works, however the cast is listed.
- Wearing two microphones is better than going without. Pins can leave two on someone, and so can a
  spare, covering one more voice, or handovers that had to be reordered. The cue lists show both.

**Proved**

- Each number starts when the running times and pauses before it add up to.
- Performers wait in the wing that they last left by. Before their first number, they wait in the
  wing that they'll leave it by.
- Planning leaves nobody uncovered while a microphone that would do for them stays in the rack all
  night. That says nothing of a microphone that's idle on someone else, or of a plot that's from a
  file, agreed, or carried over by an edit that costs nothing.

## Pins

- A show's first pin is accepted, and so is one on the microphone that a part has. When time is
  short, the search may refuse another that could have been met.
- Unpinning clears the pin that's in force.
- Of two clashing pins, the one that's met keeps the microphone through later edits, even if meeting
  the other would cover more singers. Unpinning it lets the other have it.

**Proved**

- Planning never changes a pin. Nor does changing a role, sending on an understudy, removing another
  performer or changing the rack.
- A new pin is on the microphone that was asked for, and is met. It's refused if another pin would
  go unmet for it. Pinning or unpinning changes nothing that was typed but that performer's pin in
  that number.
- Pins that were met stay met, if the old handovers still meet them at the same clock times.
  Otherwise an edit loses no more of them than those handovers would. That includes a pin that an
  understudy brings to another part. It says little of an edit that shifts the times, such as a skip
  or a new opening number.

## Understudies

- "Someone's sick" forecasts the whole night with each understudy, including what earlier absences
  have cost. The "Best fit" has the fewest sung parts cut or uncovered, then the fewest spoken ones,
  which a dancer's unmet pin counts with, then the fewest cut dances, and then the fewest handovers.
  Ties share it. A forecast also gives the pins that would be set aside and, with a plot agreed, how
  many parts would change. Neither affects the ranking.
- A part that's being covered shows in the understudy's row, and is pinned there. Its role and exit
  are changed in its owner's row, and the page says so to anyone who tries in the understudy's.
- The page lists each number in which an understudy's parts or pins clash.
- Removing an understudy from the cast puts the sick performer back on.

**Proved**

- An understudy inherits the parts and their pins. One who's already in a number plays the part that
  most needs a microphone, or in a tie the one that they're covering, and the other is cut.
- An understudy keeps any pin of their own. Of two inherited pins, they have that of whoever comes
  first in the cast. A pin on another microphone is then set aside.
- Setting a role or an exit in one performer's row, or clearing a cell, changes nobody else's part.
  It's refused just when the cell shows a part that they're covering.

## Edits

The crew has learned the plot, so three kinds of edit **cost nothing**, even after a reload or in a
show that was opened from a file.

- **A new name** changes only the name, even if a better plot exists. That's proved.
- **An understudy from outside the cast** takes exactly the sick performer's place, with the same
  microphones and handovers, and the performer takes it back on their return. That's proved, and
  it's tested that removing the outsider does the same. The show is planned again if the sick
  performer was covering for someone, or if the understudy is chosen from the cast, which an
  outsider joins by going on. A return is planned again if the understudy has parts of their own, or
  is still covering for someone.
- **A longer pause or running time** brings a new plot only if it's better, which means that it
  misses fewer pins, then singers, then speakers, or failing that has fewer handovers. It also has
  to meet every pin that's met now. Otherwise every part keeps its microphone, and the handovers
  keep their order and are put off only as far as they have to be. Recognizing such an edit and
  ranking the two plots are proved. That the plot gets no worse, and loses no pin, is checked on
  every edit of this kind.

After any other edit but a skip, a new plot competes with the old one, which is tried at its old
times and with its handovers booked again. If they tie, the one that moves fewer parts wins. So if
an edit moves the times but leaves every handover possible, as a new opening number does, pins stay
met and the plot gets no worse.

## Skipping a number

Each number in the running order has a "Skip tonight" switch.

- A skipped number stays in the grid with its parts and pins, dimmed and labeled "Skipped". No cue
  is timed by it, no forecast counts its parts, and the run-through leaves it out.
- It can still be renamed, retimed, moved or removed, which leaves the plot alone unless that
  changes an interval. Removing a performer takes their parts out of it too.
- The summary counts the skipped numbers. Both cue lists and the desk's page have a line for each,
  as in "Skipped tonight: Deckhand Stomp". If a number that's still on has the same title, the line
  gives the skipped one's place in the running order.
- A skip disturbs the plot as little as it can, and covers as much as removing the number would. The
  later cues move up with their numbers. A handover that was for the skipped number stays, if it can
  still be made at its time.
- The other parts keep their microphones. Covering more pins or voices is a reason to move one, but
  fewer handovers aren't. With nothing agreed, a part keeps its microphone even if its performer
  then has to wear two.
- Only the skip itself is planned that way. Later edits follow their usual rules, and so does
  putting the number back, which may move parts or cover fewer than before. Undo brings back the old
  plot. To keep a skip's plot through later edits, or to see what it moved, agree the plot first.

**Proved**

- A skipped number takes no time. Nobody appears in it, and none of its parts or pins is uncovered,
  cut or set aside.
- A pause of 5:00 or more is an **interval**. When its number is skipped, it stays whole, on top of
  any pause before it, so long as some number is played before it and some number after it. A
  shorter pause goes with its number. The show ends with the last number that's played, without the
  pause after it.
- A role, an exit or a pin in a skipped number can't be changed. Skipping a number and putting it
  back changes nothing that was typed.
- The list that the cue lists print from has every skipped number, and no other.

## The agreed plot

"Agree this plot" keeps the show and its plot as they stand, and agreeing again replaces them. "Drop
the agreed plot" forgets them, and plans the show again. The sample and new shows have none. With a
plot agreed, the rules here come first in choosing the next one. Coming back to it outranks every
rule above about the plot after an edit or a pin, even the proved ones.

### Coming back to it

- A show is **as it was agreed** if it differs only in names, or in people who have no parts and
  cover for nobody. Which numbers are skipped counts, and a performer or number that's removed and
  typed again is a new one. That such a show has the agreed parts, players, times and microphones is
  checked on every edit that leads to one.
- A dresser who's replaced in the same wing counts as renamed, and two who trade wings have replaced
  each other. One who changes wings and isn't replaced is still the same dresser.

**Proved**

- When the show is as it was agreed, the plot is the agreed one, even if a better plot exists. That
  holds after any edit or pin, and when a file is opened. It has the same microphones, handovers and
  times. Each dresser's handovers are their own if they're still in that wing, and otherwise all go
  to one other there.
- No edit changes the agreed show or its plot.

### Staying close to it

- While the show differs, a plot is better if it misses fewer pins, then singers, then speakers,
  then changes fewer parts, then has fewer handovers, and then marks fewer cues. So one more voice
  outranks any number of changed parts.
- Nobody wears a second microphone just to avoid a change, though a pin may bring one. A second
  microphone that the agreed plot doesn't have counts for more than any number of changed parts, and
  less than a voice.
- Staying close doesn't take a met pin's microphone for another pin, or get a new pin refused.
- A new name, an outsider and a return still carry the plot over exactly. A longer pause or running
  time goes by the ranking here, and its check covers only the pins and voices.

**Proved**

- While the show differs, an edit misses no more pins, then singers, then speakers, than the same
  edit to the same plot would with nothing agreed.

### What has changed since

- The Plot screen lists the changed parts in running order, with who plays each. Those of removed
  numbers come last, and a skipped number keeps its place, with "(skipped)" after its title. The
  grid marks a changed part in its owner's row, even if an understudy plays it.
- The summary counts the changed parts, or says that only the cue lists differ. It says "As agreed"
  if no part has changed and no line is marked or dropped, even with a number skipped.
- On paper, each wing's fittings, cues and collections are compared with its agreed list. Two lines
  are the same if they have the same microphone, people, dresser, wings and time, whatever their
  wording or time to spare. A cue's time is the one in its margin, and not its "Done by". A cue that
  differs only in its time says when it was, and any other line that wasn't agreed is "New".
- Printing adds a page for the sound desk if a part has changed, but not for a skip alone.

**Proved**

- A part is listed as **changed** just if its microphone isn't its agreed one, and the list has both
  microphones right. A part that's uncovered, cut, skipped, absent from the grid or an unpinned
  dance has "none". An understudy on the part's agreed microphone hasn't changed it.
- A line is unmarked just if the agreed list has it, and a time that it "was" at is an agreed one
  for that cue. Every other agreed line is left over for "Not tonight". That's proved of the
  comparison. Turning a cue list into lines to compare, and back, is only tested.

## Saving and Undo

- Every change is saved, and can be undone until the page is reloaded or another tab makes an edit.
  That includes a skip, agreeing or dropping a plot, and replacing the show. Two tabs keep each
  other's edits. A browser crash can lose the last minute's.
- The browser keeps one show, and starting or opening another replaces it. The ⋯ menu saves a show
  to a file, with its plot, its skips and its agreed plot.
- A damaged file is refused whole, and so is one whose agreed plot breaks a rule.
- A file from before there were skips or agreed plots has none. One that was saved while a skip
  dropped its interval opens with the interval back, and its later cues put off to match. One in
  which people share a name still opens, and can be edited.

**Proved**

- A plot comes back from its steps just as it was. Writing them as JSON is only tested.

## Limits

- A show has up to 40 performers, 40 numbers, 32 microphones and 8 dressers.
- A performer's name is checked against the cast that this tab has seen. So a tab that missed
  another's save can give two performers one name.
- The page is written in Stet, whose pages are experimental. It has only been tried in Chromium.

### The search's limit

The search does a fixed amount of work, so it may miss a better plot. It plans the show from start
to finish, and then repairs that plot by trading stretches of the show between microphones: to cover
more if anyone goes without, and to stay close to an agreed plot or the one before a skip.

The tests hold it to these results, on generated shows:

- With time to spare, it has as few handovers as an exhaustive search. In a hundred shows that are
  short of time, it covers as much as one.
- With up to five handovers competing for a dresser, everyone is covered and every pin is accepted.
- In a hundred small shows with time to spare, and in 140 edits to shows that are short of it, it
  changes as few parts as an exhaustive search.
- If the handovers still work when they're moved up, a skip changes nothing else unless that covers
  more.

slow/survey.stet makes every single edit of these kinds to the sample, and has an exhaustive search
try to beat each plot, without relays or second microphones. These are with the plot agreed.

| Edit                                    | Tried | Covers less | Changes a part too many | Undecided |
| --------------------------------------- | ----: | ----------: | ----------------------: | --------: |
| Sending on an understudy from the cast  |   182 |           0 |                       2 |         4 |
| A pin that's accepted                   |   383 |           0 |                       1 |         0 |
| Setting or clearing a role              |   504 |           0 |                       1 |        23 |
| An exit                                 |    79 |           0 |                       0 |         0 |
| Fitting or Crossing, from 10 to 150     |    28 |           0 |                       0 |         6 |
| A skip                                  |    12 |           0 |                       0 |         1 |
| A dead microphone                       |     9 |           0 |                       0 |         9 |
| Moving a number                         |   121 |           0 |                       0 |        34 |
| All                                     | 1,318 |           0 |                       4 |        77 |

"Undecided" means that the exhaustive search gave up before it found a better plot or ruled one out,
so those may hide more misses. With nothing agreed, none of the 1,318 was seen to cover less, no skip
was seen to move more than it had to, and 65 were undecided.

- Of 2,000 generated shows of ten performers that are short of time, it covered less than it could
  have in at least 5.
- By design, it doesn't look for a relay, by way of someone who doesn't need the microphone. In 700
  skips with time to spare, it moved a part in 2, each for want of one.
- It doesn't reorder a dresser's handovers just to mark fewer cues.
- A large show that leaves dozens uncovered can use up the work while there's still more to find.
  One more voice outranks any number of changed parts, so a small edit to such a show can cover
  more, and change a hundred parts.

In Chromium, an edit to the sample took up to 0.45 seconds, and one to the largest show up to 1.3,
agreed or not. The repair runs as WebAssembly for that.

## The code

site/src/rules has the rules, with no page in them.

- **What's typed:** `show` holds it, `row` edits it from the grid, and `night` lays it out in time.
  `sample` is written with `sketch`.
- **The plot:** `plot` checks every step, and `part_mics` says which microphone a part has.
- **What's saved:** `production` holds a show and its plot. `reading` opens one, and `older` opens
  an earlier release's.
- **After an edit:** `revising` chooses the next plot, by the order in `ranking`. It calls on
  `skipping` for a skip, and on `keeping_close` if a plot is agreed. `pinning` accepts or refuses a
  pin.
- **Reusing the old plot:** `carry` keeps it exactly, and `retiming` moves its handovers.
  `closeness` has the yardstick for staying near it, or near the agreed one.
- **The planner:** `planner` searches through `draft`s, each with a `diary` of handovers.
- **The repair:** `mending` calls on `repair`, which makes `trades` in a `layout`, with a
  `timetable` of handovers and a `puzzle` of lookups.
- **Both searches:** `needs` lists who needs a microphone, and `slots` finds when a handover can be
  made.
- **The agreed plot:** `agreement` keeps it, and `changes` and `markup` say what's different.
- **What's shown:** `cues` writes the lists, `cover` says what an understudy costs, and `advice`
  says what would help. `chart` and `blocking` place the drawings, and `clock` writes times.
- **Checks:** `promises` states the rules from the typed show through to the plot, and proofs/ has
  the lemmas. `exhaustive` is the slow search that tests compare with.

In site/src, `desk` and `cursor` hold the page's state, and views/ draws it. The sentences that
views share are in views/wording. Tests are filed by subject, and their helpers are in driver.tests
for the page and rules/helpers.tests for the rules. These two commands check it all:

    stet prove --thorough
    stet test --thorough --scripts

After changing the search, run `stet build slow/survey.stet && tmp/survey` for the table above.

The page uses Stet's look, data_table, sortable, undo, uploads, icons, dialog, toasts, tabs, menus,
tooltips and shortcuts. It leaves these:

- **data_table and its grid, for the plot.** Their columns are the fields of a record, where these
  are the show's numbers, and the lines need every cell to be the same size.
- **data_table, for the cue lists and the changed parts,** which are sentences in a fixed order, for
  paper and for the narrow side panel.
- **diff_view, for the marks on a cue list,** since it compares text, where a cue's wording doesn't
  count and dropped lines have to be kept apart.
- **combobox, for the understudy,** since the point is to compare all the candidates at once.
- **panes,** since the side panel has one useful width.
