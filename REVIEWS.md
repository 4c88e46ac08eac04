# Reviews

## 2027-01-09, after "Skip a number tonight"

I skipped each number of the sample, and each pair, agreed and not, and compared the plots with a
separate search of my own. I skipped and put back each number with each understudy from the cast,
each dead microphone, and pins all night. I also tried 240 random runs of up to 14 edits, generated
shows of up to 40 performers and 40 numbers, and in Chromium two tabs, Undo, reloads, a file cut
short, full storage, odd titles and times, and 400 random steps. I saw no panic, no lost data, and
no proved rule broken. I didn't print on paper.

### Bugs

The page accepted the better plot for each of these, when I opened it as a file.

**1. One skip in a large show leaves 21 speeches without a microphone, though all can be covered.**
Open this show with `open_show`, from site/src/driver.tests. It has 20 microphones, and no number has
more than 13 voices. The summary says "Every voice has a mic". Then skip N26, agreed or not.

```stet
var show = Show { title: "Big", mic_count: 20 }, dice = random.new(14)
for count in 1..=30 { show.add_performer("P{count}") }
for count in 0..6 { show.hire_dresser(Wing.all[count % 2]) }
for place in 0..30 {
  show.add_number("N{place + 1}", 150 + 10 * dice.below(12), 10 + 5 * dice.below(4))
  for performer in 1..=30 {
    role = Role.all.get(dice.below(8)) else continue
    show.numbers[place].parts[performer] = Part { role, exit: Wing.all[dice.below(2)] }
  }
}
```

- **Right:** every voice keeps a microphone, since the ticket says that the other parts keep theirs,
  and that covering voices comes first. One such plot has 37 handovers, as before, and moves five
  parts: P8 in N27 to mic 3, P16 in N28 and N29 to 18, P22 in N28 to 13, and P29 in N28 to 10.
- **It did:** "21 parts uncovered, none sung", and eight more parts on other microphones. Seventeen
  of the 21 come before the skipped number, where no time has changed. The first is P15 in N3, which
  has two voices, and its reason is "No mic could be spared and handed over in time", which is false.
- **It isn't only skips.** Make the same show with seed 0, 40 performers, 40 numbers, 24 microphones
  and 8 dressers, and type its parts in one at a time (I did that through `Production.revised`). It
  ends with 75 speeches uncovered. Skip N19 and put it back, and the very same show has 19.

**2. In the sample, skipping Purser's Lament moves two parts where one would do.** This is much
smaller. It's the same with the plot agreed.

- **Right:** at most one part moves, since the ticket says to disturb the plot as little as possible.
  Only Mei's song in Havana After Dark has to, from mic 3 to mic 8. That takes 11 handovers, and no
  relay or second microphone. Keep the fittings and the first four handovers. Then Pip moves mic 3
  from Mei to Imani at 9:25, 8 from Hugo to Mei at 12:25, 7 from Gia to Luca at 26:45, 6 from Finn to
  Dmitri at 28:25, and 2 from Esme to Finn at 29:25. Odile moves 5 from Jonas to Beto at 12:25, and 3
  from Imani to Jonas at 26:45.
- **It did:** moved Imani in Sirens from mic 3 to 9, and Noor in Storm Ballet from 9 to 6, with 13
  handovers.

### For the owner to decide

README.md names each of these gaps, but they could hurt. Each starts from the sample.

- **Should the search look for relays?** Agree the plot, and skip Deckhand Stomp and then Postcards
  Home. Five other parts change, three of them before the first skipped number. None has to, if mic 2
  waits on Kiki on its way from Beto to Esme. Skipping Postcards Home alone moves five, where two
  would do with a relay.
- **Should a skip's plot outlast the next edit?** With nothing agreed, skip Deckhand Stomp, and no
  part moves. Lengthen the pause after Last Night at Sea by one second, and ten do.
- **Should a skip say which parts it moved, with nothing agreed?** Skipping Lighthouse moves eight.
  No cue is marked, and there's no page for the sound desk. Put it back, and six parts aren't on the
  microphones that they started with. In generated shows that are short of time, putting a number
  back sometimes leaves a song uncovered that was covered before the skip. Undo avoids both.
- **Should the sound desk always hear of a skip?** Add a last number that's only danced, agree the
  plot, and skip that number. The summary says "1 number skipped" and "As agreed", and the desk gets
  no page, though the ticket says that its page names the skipped numbers.
