# Reviews

## 2027-01-09, after "Skip a number tonight"

I skipped each number of the sample, and each pair, agreed and not, and compared the plots with a
separate search of my own. I skipped and put back each number with each understudy from the cast,
each dead microphone, and pins all night. I also tried 240 random runs of up to 14 edits, generated
shows of up to 40 performers and 40 numbers, and in Chromium two tabs, Undo, reloads, a file cut
short, full storage, odd titles and times, and 400 random steps. I saw no panic, no lost data, and
no proved rule broken. I didn't print on paper.

### Bugs

The page accepted the better plot for each of these, when I opened it as a file.

**1. One skip in a large show leaves 21 speeches without a microphone, though all can be covered.**
Open this show with `open_show`, from site/src/driver.tests. It has 20 microphones, and no number has
more than 13 voices. The summary says "Every voice has a mic". Then skip N26, agreed or not.

```stet
var show = Show { title: "Big", mic_count: 20 }, dice = random.new(14)
for count in 1..=30 { show.add_performer("P{count}") }
for count in 0..6 { show.hire_dresser(Wing.all[count % 2]) }
for place in 0..30 {
  show.add_number("N{place + 1}", 150 + 10 * dice.below(12), 10 + 5 * dice.below(4))
  for performer in 1..=30 {
    role = Role.all.get(dice.below(8)) else continue
    show.numbers[place].parts[performer] = Part { role, exit: Wing.all[dice.below(2)] }
  }
}
```

- **Right:** every voice keeps a microphone, since the ticket says that the other parts keep theirs,
  and that covering voices comes first. One such plot has 37 handovers, as before, and moves five
  parts: P8 in N27 to mic 3, P16 in N28 and N29 to 18, P22 in N28 to 13, and P29 in N28 to 10.
- **It did:** "21 parts uncovered, none sung", and eight more parts on other microphones. Seventeen
  of the 21 come before the skipped number, where no time has changed. The first is P15 in N3, which
  has two voices, and its reason is "No mic could be spared and handed over in time", which is false.
- **It isn't only skips.** Make the same show with seed 0, 40 performers, 40 numbers, 24 microphones
  and 8 dressers, and type its parts in one at a time (I did that through `Production.revised`). It
  ends with 75 speeches uncovered. Skip N19 and put it back, and the very same show has 19.

**2. In the sample, skipping Purser's Lament moves two parts where one would do.** This is much
smaller. It's the same with the plot agreed.

- **Right:** at most one part moves, since the ticket says to disturb the plot as little as possible.
  Only Mei's song in Havana After Dark has to, from mic 3 to mic 8. That takes 11 handovers, and no
  relay or second microphone. Keep the fittings and the first four handovers. Then Pip moves mic 3
  from Mei to Imani at 9:25, 8 from Hugo to Mei at 12:25, 7 from Gia to Luca at 26:45, 6 from Finn to
  Dmitri at 28:25, and 2 from Esme to Finn at 29:25. Odile moves 5 from Jonas to Beto at 12:25, and 3
  from Imani to Jonas at 26:45.
- **It did:** moved Imani in Sirens from mic 3 to 9, and Noor in Storm Ballet from 9 to 6, with 13
  handovers.

### For the owner to decide

README.md names each of these gaps, but they could hurt. Each starts from the sample.

- **Should the search look for relays?** Agree the plot, and skip Deckhand Stomp and then Postcards
  Home. Five other parts change, three of them before the first skipped number. None has to, if mic 2
  waits on Kiki on its way from Beto to Esme. Skipping Postcards Home alone moves five, where two
  would do with a relay.
- **Should a skip's plot outlast the next edit?** With nothing agreed, skip Deckhand Stomp, and no
  part moves. Lengthen the pause after Last Night at Sea by one second, and ten do.
- **Should a skip say which parts it moved, with nothing agreed?** Skipping Lighthouse moves eight.
  No cue is marked, and there's no page for the sound desk. Put it back, and six parts aren't on the
  microphones that they started with. In generated shows that are short of time, putting a number
  back sometimes leaves a song uncovered that was covered before the skip. Undo avoids both.
- **Should the sound desk always hear of a skip?** Add a last number that's only danced, agree the
  plot, and skip that number. The summary says "1 number skipped" and "As agreed", and the desk gets
  no page, though the ticket says that its page names the skipped numbers.

## 2027-01-09, a second look, at everything but skipping

I made about 2,400 single edits to the sample, agreed and not: every understudy from the cast, pin,
role, move of a number and dead microphone, and a range of fitting and crossing times. I compared
each plot with a search of my own, which uses no relays, and did the same for 550 runs of several
edits and 200 generated shows of 14 performers. In Chromium I printed to PDF (Letter, A4 and dark
mode), and tried double clicks, unfinished entries, odd fitting times, editing and removing people
while an understudy is on, and the forecasts for the largest show, which took 8 seconds in all. I
saw no panic and no proved rule broken. My search could meet none of the pins that were refused.

### Bugs

Each starts from the sample, and was seen in Chromium. The page accepted each better plot when I
opened it as a file. The wider counts come from my search, and I didn't open all of those plots.

**1. In the sample, one ordinary edit leaves voices without a microphone, though all can be
covered.** In Set-up, change Crossing from 40 to 80 seconds.

- **Right:** "Every voice has a mic", since README.md puts singers and speakers ahead of few
  handovers. It warns that the search may miss when time is short, but this is the owner's own size
  of show, and this plot has 11 handovers, none of them tight, and no second microphone. Fit mics 1
  to 9 on Amara, Hugo, Finn, Gia, Esme, Dmitri, Noor, Celeste and Beto. Then:
  - Odile moves 5 from Esme to Mei at 3:30, 3 from Finn to Dmitri at 12:25, 6 from Hugo to Luca at
    23:10, and 5 from Esme to Jonas at 29:25.
  - Pip moves 2 from Hugo to Jonas at 3:30, 6 from Dmitri to Hugo at 5:40, 5 from Mei to Esme at
    9:25, 2 from Jonas to Mei at 12:25, 9 from Beto to Imani at 19:55, 4 from Gia to Beto at 26:40,
    and 9 from Imani to Finn at 30:20.
- **It did:** "2 parts uncovered, none sung", which are Noor's in All Aboard! and Captain's Welcome.
  The reason, "No mic could be spared and handed over in time", is false. The only remedies offered
  are to lengthen a pause or find a tenth microphone.
- **Other ways to see it.** Noor loses the same two if Fitting is 100 instead, or if Luca sings in
  Moon over Martinique. Two speeches are lost at every crossing time that I tried from 80 to 150.
- **It costs songs too.** Set Fitting to 120 and then Crossing to 120. Jonas's song in Deckhand Stomp
  and Hugo's speech in Purser's Lament are uncovered, where only the speech need be. Of the 200
  generated shows, 4 lost a song that they needn't have, and 24 more lost a speech.

**2. With the sample agreed, an understudy or a pin changes many more parts than it has to.** Agree
the plot, choose Esme as the one who's out, and send on Luca.

- **Right:** "Only the cue lists differ", since "Staying close" puts fewer changed parts ahead of
  fewer handovers. Keep the fittings, with Luca in Esme's place. Then:
  - Odile moves 3 from Celeste to Mei at 3:30, 2 from Beto to Luca at 5:40, 5 from Jonas to Beto at
    12:25, 6 from Finn to Dmitri at 14:45, 3 from Mei to Imani at 19:55, 8 from Hugo to Mei at 29:25,
    and 7 from Gia to Luca at 30:25.
  - Pip moves 5 from Luca to Jonas at 3:30, 4 from Dmitri to Celeste at 5:40, 2 from Luca to Finn at
    29:25, and 3 from Imani to Jonas at 31:05.
- **It did:** "4 parts changed", as Luca's forecast had said. Finn and Luca trade mics 2 and 7 in the
  last two numbers.
- **It's common, and can be large.** README.md reports one or two parts too many, in 8 of 300 small
  shows. In the sample, 67 of the 182 choices of understudy change too many, and so do 180 of the 383
  pins that are accepted. Each of these starts from the agreed sample:

  | Edit | Parts changed | Would do |
  |-|-|-|
  | Pin Hugo to mic 5 in Deckhand Stomp | 13 | 2: his, and Jonas's there to mic 8, with no tight handover |
  | Send on Esme for Finn | 8, with 11 handovers | 2, with 9 handovers: Esme's cut song, and Deckhand Stomp on mic 2 |
  | Set Fitting to 80 | 3, with 12 handovers | None, with 11 handovers |

### For the owner to decide

Each starts from the sample.

- **Should typing in an understudy's row change the sick performer's part for good?** Send on Kiki
  for Amara. In Kiki's cell in All Aboard!, press Delete and then S, as if mending a slip. Kiki sings
  on mic 1 again. But Delete took Amara's song and its pin, and S turned Kiki's own dance into a song.
  Press "Amara is back", and she's out of the opening number, while the summary says "Every voice has
  a mic". With Celeste on instead, typing D leaves her cell singing, and turns Amara's song into a
  dance. The side panel does say "in Amara's part" beforehand, and Undo works until a reload.
- **Should a list's second page say which wing it's for?** Mark mic 5 dead, and print. That's four
  pages, on Letter or A4. On Letter, each wing's last handover and its collections are on a page with
  no wing, title or page number, and nothing on the first page says that there's more. The two are
  easily swapped or left behind. With the plot agreed and Celeste on for Amara, it's each wing's "Not
  tonight" that's alone on such a page.
- **Should removing an understudy put the sick performer back on without a word?** Send on Kiki for
  Amara, and remove Kiki from the cast. Stage left's list now fits mic 1 on Amara, and neither list
  says that she's out.
- **Should a pin bring a second microphone where none is needed?** Agree the plot, and pin Amara to
  mic 7 in Moon over Martinique. She wears mic 1 as well, and one part changes. Another plot has no
  second microphone, and changes four. README.md says that pins can leave two on someone, but also
  that nobody wears a second just to avoid a change.
