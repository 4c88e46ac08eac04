// The production that's open, which is saved in the browser, and all that follows from it. Other
// files change it only through the functions here, so every change is replanned and can be undone.
import storage
import extra/undo
import widgets/toasts
import ./rules/changes { ChangedPart }
import ./rules/cover
import ./rules/cues
import ./rules/markup { Markup }
import ./rules/night { Appearance }
import ./rules/production { Production }
import ./rules/sample
import ./rules/show { Mic, Show, Wing }

var history = undo.History<Production>.new(max_steps: 200)

// Undo would erase another tab's work, so its history ends when one saves. A frozen tab doesn't
// hear of that, so each function here that saves reads the store again first.
live store = storage.slot(
  "production",
  Production.of(sample.revue()),
  from_text: Production.read,
  on.outside_change: @history.clear(),
)

pub live production = @store.value
pub live show = @production.show
pub live skipped = @show.skipped_numbers()
pub live plot = @production.plot()
pub live uncovered = @plot.uncovered()
pub live cuts = cover.cuts(@show, @plot.night)
pub live pins_set_aside = cover.pins_set_aside(@show, @plot.night)
pub live spare_times = cues.spare_times(@plot)
pub live agreed = @production.agreed
live agreed_plot = @agreed.map(it => it.plot())

pub live changed_parts: List<ChangedPart> = if @agreed is some(it) and @agreed_plot is some(was) {
  changes.changed_parts(it.show, was, @show, @plot)
} else {
  []
}

pub live changes_by_cell = Map.of(@changed_parts, it => (it.cell, it))

// These two are by wing. With nothing agreed, a sheet is compared with itself, and has no marks.
pub live sheets = Wing.all.map(wing => cues.sheet_for(@show, @plot, wing))

pub live markups = Wing.all.map(wing => {
  tonight = @sheets[Int(wing)]
  if @agreed is some(it) and @agreed_plot is some(was) {
    Markup.of(markup.agreed_sheet(it, was, @show, wing), tonight)
  } else {
    Markup.of(tonight, tonight)
  }
})

pub live is_unreadable = @store.is_unreadable
pub live can_undo = @history.can_undo()
pub live can_redo = @history.can_redo()

pub fn replace_with(next: Production) {
  // Any other show would be refused at the next reload.
  require next.show.is_well_formed()

  @store.read_again()
  if next == @production { return }
  @history.record(@production)
  @store.set(next)
}

pub fn change(make_change: fn(edit Show)) {
  @store.read_again()
  var changed = copy @show
  make_change(edit changed)

  // A control checks the limits against what it has drawn, and another tab may have added more.
  if not changed.is_well_formed() {
    toasts.show("The show has no room for that, so it wasn't added.", kind: :warning)
    return
  }

  replace_with(@production.revised(changed))
}

// Returns false, and changes nothing, if the pin can't be met.
pub fn pin(appearances: [Appearance], mic: Mic) -> Bool {
  @store.read_again()
  replace_with(@production.pinned(appearances, mic) else return false)
  true
}

pub fn agree() {
  @store.read_again()
  replace_with(@production.with_plot_agreed())
}

pub fn drop_agreed() {
  @store.read_again()

  // Another tab may have dropped it already.
  if @agreed is not none { replace_with(@production.with_nothing_agreed()) }
}

pub fn step_back() {
  @store.read_again()
  var restored = copy @production
  if @history.undo(edit restored) { @store.set(restored) }
}

pub fn step_forward() {
  @store.read_again()
  var restored = copy @production
  if @history.redo(edit restored) { @store.set(restored) }
}
