stet 56 sha384:658c0ceddce032c2ec93ad0d6c2df790ca35b82e3f3ce2910de0543e517042ed50e513aa28f6096ac7d51be6bb79e9c1

// The sites that the page may load from or send to. It checks each address against this as it runs (stet doc NEEDS, Pages).
limits site
  may connect to self

  // No drill is changed without clearing the rounds.
  only site/src/state/teams may use site/src/state/drill.choose

  // The simulation's answer reaches the page only through the records, the reports and the debrief.
  only site/src/state/teams, site/src/views/debrief may use site/src/state/drill.truth
  only site/src/state/drill may use site/src/drill/structure.respond
  only site/src/views/debrief may use site/src/drill/structure.weak_span

ui site/
