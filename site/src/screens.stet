// Which of the page's screens is showing.

pub table Screen | label: Str {
  plot           | "Plot"
  run_through    | "Run-through"
  handovers      | "Handovers"
  cue_lists      | "Cue lists"
  setup          | "Set-up"
}

pub var current = Screen.plot

pub fn open(screen: Screen) { @current = screen }
