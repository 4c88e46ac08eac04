// The revue that a first visit opens with: fourteen performers, and nine microphones.
import ./show { Show }
import ./sketch { add }

const cast = "Amara Beto Celeste Dmitri Esme Finn Gia Hugo Imani Jonas Kiki Luca Mei Noor"

pub fn revue() -> Show {
  var show = Show { title: "Ports of Call", mic_count: 9, fitting_time: 60, crossing_time: 40 }
  for name in cast.words() { show.add_performer(name) }
  show.add_dresser("Odile", :left)
  show.add_dresser("Pip", :right)

  // The parts are in the order of the cast, from Amara to Noor.
  add(edit show, "All Aboard!", 210, 10, "S<1 S> S< S> S< S> S< S> D< D> D< D> - T<")
  add(edit show, "Captain's Welcome", 120, 5, "- T> - T> - - - - - - - - - T<")
  add(edit show, "Moon over Martinique", 220, 10, "S<1 - - - - - - - D< D> - - S< -")
  add(edit show, "Deckhand Stomp", 170, 10, "- - - D> - S> - S> - S> D< D> - -")
  add(edit show, "Postcards Home", 190, 10, "- - S< - S< - S> - D< - - - - T<")
  add(edit show, "Havana After Dark", 240, 45, "S<1 S> - D> - D> - D< - D> D< D> S< -")
  add(edit show, "Purser's Lament", 150, 10, "- - - S> - - - T< - - - - - T>")
  add(edit show, "Sirens", 200, 5, "- - S< - S> - S< - S> - D< - D< -")
  add(edit show, "Storm Ballet", 160, 10, "- - - - D> D> - D< D< D> D< D> - T>")
  add(edit show, "Lighthouse", 210, 10, "S<1 S> - - - - - - - - - - - -")
  add(edit show, "Last Night at Sea", 180, 15, "- - - - - S> D< D< - S> - S> S< -")
  add(edit show, "Homeward Bound", 260, 0, "S<1 S> S< S> D< S> D< D> D< S> D< S> S< T<")
  show
}
