// Opening what was saved, whether it's whole, damaged or from an earlier release.
import json
import ./helpers { Recipe, agreed_sample, edited, quartet }
import ./planner { Preset, Steps }
import ./production { Production }

test "a production reads back as it was saved" (recipe: Recipe) {
  production = Production.of(recipe.show())
  expect Production.read(json.encode(production)) == production
}

test "a saved handover that has been tampered with isn't followed" {
  var production = Production.of(quartet(1, [(100, 60, "S< -"), (100, 0, "- S<")]))
  production.steps.handovers[0].during.start = 90
  expect Production.read(json.encode(production))?.plot().uncovered().size == 1
  production.steps.handovers[0].during.start = -9_000_000_000_000_000
  expect Production.read(json.encode(production)) is none
}

test "a file is refused if its agreed plot has been altered to break a rule" {
  var production = edited(agreed_sample(), show => show.set_working(5, false))
  expect Production.read(json.encode(production)) == production
  edit agreed = production.agreed else panic("it was agreed")
  match each(0..6) {
    0 => agreed.steps.presets.push(Preset { mic: 2, performer: agreed.show.cast[8].id })
    1 => agreed.steps.handovers[0].during.start -= 1
    2 => agreed.steps.handovers[0].during.start = -9_000_000_000_000_000_000
    3 => agreed.show.dead_mics.push(3)
    4 => agreed.show.cast[1].id = agreed.show.cast[0].id
    else => agreed.show.next_id += 1
  }

  expect Production.read(json.encode(production)) is none
}

test "a file whose show is as agreed opens with the agreed plot, whatever other it holds" {
  first = agreed_sample()
  expect Production.read(json.encode(Production { ..first, steps: Steps {} })) == first
}

test "a file from before numbers could be skipped opens with both its plots, and nothing skipped" {
  production = edited(agreed_sample(), show => show.set_working(5, false))
  text = json.encode(production).replace(`,"is_skipped":false`, "")
  expect not text.contains("skip") and Production.read(text) == production
}

test "a file from when a skip dropped the interval opens with its cues put off, and reads back" {
  show = `{"title":"Old","cast":[{"id":1,"name":"Ana"},{"id":2,"name":"Bo"}],"numbers":[`
    + `{"id":4,"title":"A","running_time":100,"parts":[[1,{"role":"sings","exit":"left"}]]},`
    + `{"id":5,"title":"B","running_time":50,"pause":600,"is_skipped":true},`
    + `{"id":6,"title":"C","running_time":100,"pause":60,"parts":[[1,{"role":"sings","exit":"left"}]]},`
    + `{"id":7,"title":"D","running_time":100,"parts":[[2,{"role":"sings","exit":"left"}]]}],`
    + `"dressers":[{"id":3,"name":"Lou","wing":"left"}],"mic_count":MICS,"next_id":8}`
  steps = `{"presets":[{"mic":1,"performer":1}],"handovers":[{"mic":1,"giver":1,"receiver":2,`
    + `"from":"left","to":"left","during":{"start":200,"end":260},`
    + `"dresser":{"id":3,"name":"Lou","wing":"left"}}]}`
  text = `{"show":`
    + show.replace("MICS", each("1", "2"))
    + `,"steps":`
    + steps
    + `,"agreed":{"show":`
    + show.replace("MICS", "1")
    + `,"steps":`
    + steps
    + `}}`
  opened = Production.read(text) else panic("it's a show")
  for plot in [opened.plot(), opened.agreed?.plot() else panic("it was agreed")] {
    expect plot.uncovered().is_empty() and plot.handovers.map(it => it.during.start) == [800]
  }

  expect Production.read(json.encode(opened)) == opened
}

test "a file from before there were agreed plots opens with its own plot, and nothing agreed" {
  text = `{"show":{"title":"Old","cast":[{"id":1,"name":"Ana"}],"numbers":[{"id":2,"title":"Solo",`
    + `"running_time":60,"pause":0,"parts":[[1,{"role":"sings","exit":"left"}]]}],"dressers":[],`
    + `"mic_count":9,"dead_mics":[],"fitting_time":60,"crossing_time":45,"next_id":3},`
    + `"steps":{"presets":[{"mic":7,"performer":1}],"handovers":[]}}`
  opened = Production.read(text) else panic("it's a show")
  expect opened.agreed is none and opened.plot().stints.map(it => it.mic) == [7]
}
