import widgets/dialog
import widgets/shortcuts
import ../state/commands

pub view Help(on.close) {
  <dialog.Sheet side={:right} aria-label="How to read this page" on.close={on.close()}>
    <div class="stack">
      <div class="row">
        <h2>"How to read this page"</h2>
        <button class="end" on.click={on.close()}>"Close"</button>
      </div>
      <Term name="Lean">
        "How far one floor was to the side of another at the same instant, over the height "
        "between them. Even a measured lean can be off by 8% and a third of a millimeter, so one "
        "that's just under the limit may really be over it."
      </Term>
      <Term name="Estimate (est.)">
        "The span lacks a sensor on its floor or its ceiling, so it gets the average lean "
        "between the nearest two. It may have leaned more or less than its figure."
      </Term>
      <Term name="Lower bound (≥)">
        "A sensor was shaken beyond its range. The lean counts only the time before that, so "
        "the real peak may be far higher. On an estimate, ≥ bounds only the average between its "
        "sensors, and not the span itself. A figure with ≥ has the same error as any other "
        "reading, so it can also be too high."
      </Term>
      <Term name="Can't be ruled out">
        "The span didn't read as over the limit, but may be. A sensor saturated, or the lean is too "
        "close to call, or it's an estimate that would be over if one story took the whole shift."
      </Term>
      <Term name="Reports">
        "A team sees damage, and never a figure. Its report goes by how far the span really leaned, "
        "whatever your limit and sensors. It's Severe over 1/100, Heavy over 1/150, Moderate over "
        "1/200 and Light over 1/300. Otherwise the team sees nothing, but finishes can hide damage. "
        "A report changes no figure, rank or standing."
      </Term>
      <Term name="Worse than it read">
        "The report is graver than the span's present figure would give, even if that figure is an "
        "estimate or a lower bound."
      </Term>
      <Term name="Critical">
        "The Data center, Settlements and Dealing room spans, which come first among those still to visit."
      </Term>
      <Term name="Critical departments">
        "Each line takes the further lean, the graver standing and the graver report of its two "
        "spans. Its figure has est. or ≥ if either span's does, since that span may really have "
        "leaned further."
      </Term>
      <Term name="Rhythm">
        "The time that the tower itself takes for one sway. Each dot is fitted to ten seconds, "
        "and is left out where the fit is poor or a sensor saturated."
      </Term>
      <Term name="Gal">"An acceleration of 1 cm/s². Gravity is 981 gal."</Term>
      <h3>"Getting around"</h3>
      <p>
        "Drag across the traces, or use the arrow keys there. Pinch or Ctrl-scroll to zoom, and"
        " Shift-drag to pan. To jump to a span's peak, click it in the sketch, or click its name in"
        " the ranking, the log of reports, the debrief, Still to visit or the lists under the headline."
      </p>
      <shortcuts.Sheet commands={commands.all}/>
    </div>
  </dialog.Sheet>
}

view Term(name: Str, children: view()) {
  <p><b>"{name}: "</b>children()</p>
}
