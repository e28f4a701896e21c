// How the Building Swayed: a drill in deciding which floors to inspect first after an earthquake.
import widgets/dialog
import widgets/toasts
import ./state/commands
import ./state/layout
import ./views/critical_departments { CriticalDepartments }
import ./views/decision { Decision }
import ./views/findings { Findings }
import ./views/masthead { Masthead }
import ./views/ranking_table { RankingTable }
import ./views/rhythm_card { RhythmCard }
import ./views/sketch { Sketch }
import ./views/still_to_visit { StillToVisit }
import ./views/traces { Traces }

view Page() {
  <div on.keydown={commands.press(event)}>
    <Masthead/>
    <main>
      <div
        class="summary"
        style.height={if layout.summary_height is some(height) { "{height}px" } else { "auto" }}
      >
        <CriticalDepartments/><Findings/><RhythmCard/>
      </div>
      <div class="workbench"><Sketch/><Traces/></div>
      <div class="planning" id="planning">
        <RankingTable/>
        <div class="rounds"><Decision/><StillToVisit/></div>
      </div>
    </main>
    <dialog.ConfirmDialog/>
    <toasts.ToastList/>
  </div>
}
