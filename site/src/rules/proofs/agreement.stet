// Giving each dresser's handovers to another in the same wing breaks none of a plot's rules.
part of agreement

import ../plot { is_allowed, is_history }

proof fn posts_keep_history(
  plot: Plot,
  night: Night,
  posts: Map<Id, Dresser>,
  handovers: [Handover],
) {
  require night == Night { ..plot.night, dressers: night.dressers }
  require are_posts(plot.night.dressers, night.dressers, posts)
  require handovers.size == plot.handovers.size and every at, it in plot.handovers {
    posts.get(it.dresser.id) is some(dresser) and handovers[at] == Handover { ..it, dresser }
  }

  claim is_history(night, plot.stints, handovers)
  claim every at, it in plot.handovers {
    is_heir(night.dressers, it.dresser, handovers[at].dresser)
  }

  prove every at, it in plot.handovers {
    is_heir(night.dressers, it.dresser, handovers[at].dresser)
  }

  prove every it in handovers { is_allowed(night, it) }
}
