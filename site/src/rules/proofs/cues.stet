part of cues

// A microphone's first stint settles who fits it, and its last who collects it.
proof fn lists_mic(show: Show, plot: Plot, wing: Wing, stint: Stint) {
  require plot.stints.has(stint)
  claim if sheet_for(show, plot, wing) returns sheet {
    plot.stints.first_where(it => it.mic == stint.mic) is some(first)
      and plot.night.wing_of(first.performer, 0) is some(start)
      and sheet.presets.any(it => it.mic == stint.mic) == (start == wing)
  }

  claim if sheet_for(show, plot, wing) returns sheet {
    plot.stints.last_where(it => it.mic == stint.mic) is some(last)
      and plot.night.wing_of(last.performer, plot.night.end()) is some(end)
      and sheet.returns.any(it => it.mic == stint.mic) == (end == wing)
  }

  if sheet_for(show, plot, wing) returns sheet {
    if plot.stints.first_where(it => it.mic == stint.mic) is some(first) {
      prove first.worn.start == 0
      prove every it in plot.stints { it.mic != stint.mic or it.worn.start != 0 or it == first }
      prove sheet.presets.has(first) == (plot.night.wing_of(first.performer, 0) == wing)
      prove every it in sheet.presets { plot.stints.has(it) and it.worn.start == 0 }
    }

    if plot.stints.last_where(it => it.mic == stint.mic) is some(last) {
      prove last.worn.end == plot.night.end()
      prove every it in plot.stints {
        it.mic != stint.mic or it.worn.end != plot.night.end() or it == last
      }

      prove sheet.returns.has(last)
        == (plot.night.wing_of(last.performer, plot.night.end()) == wing)
      prove every it in sheet.returns { plot.stints.has(it) and it.worn.end == plot.night.end() }
    }
  }
}

// Whether the handover at `at` can use its time to spare, and leave each of the first `count`
// theirs.
spec fn is_clear_of(plot: Plot, spares: [Int], at: Int, count: Int) -> Bool {
  0 <= at < spares.size
    and spares.size == plot.handovers.size
    and every j, second in plot.handovers {
      if j < count and slack_between(plot.night, plot.handovers[at], second) is some(slack) {
        spares[at] <= slack + spares[j]
      }
    }
}
