// The panel of traces, which all share one time axis.
import widgets/tabs
import ../rules/trace { Stage }
import ../rules/wording { amount_text }
import ../state/replay
import ./lanes { LeanLane, RhythmLane, SensorLanes, ShadingKey }
import ./measure { Measurements }
import ./scrubber { Scrubber }
import ./transport { PlayButtons, ZoomControls }

pub view Traces() {
  <section class="panel traces" aria-label="Traces">
    <header>
      <PlayButtons/>
      <tabs.Tabs
        id="stages"
        aria-label="Stage"
        items={Stage.all}
        selected={replay.stage}
        on.select={replay.set_stage(value)}
      >
        view label(stage) { {stage.title} }
      </tabs.Tabs>
      <ZoomControls/>
    </header>
    <tabs.Panel id="stages" class="stage">
      <p class="note scale">
        <b>"Drag across the traces to bend the tower. "</b>
        "{replay.stage.summary} Each trace spans ±{amount_text(lanes.full_scale)} {replay.stage.unit}."
      </p>
      <div class="lanes">
        <small class="figures">"Peak shaking, A–B"</small>
        <SensorLanes/>
        <LeanLane/>
        <RhythmLane/>
        <Scrubber/>
      </div>
      <ShadingKey/>
    </tabs.Panel>
    <Measurements/>
  </section>
}
