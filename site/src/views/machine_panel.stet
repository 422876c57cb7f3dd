// The machine at the playhead, with the buttons that play the run.
import icons { Icon }
import ../rules/durations { clock }
import ../rules/timing { Spell }
import ../rules/wording
import ../state/plan
import ../state/playhead
import ./scene { Scene }

pub view MachinePanel() {
  <section class="machine panel dark" aria-label="Machine">
    if playhead.spell is some(spell) {
      <div class="stage">
        <Scene job={plan.job} schedule={plan.schedule} spell={spell} progress={playhead.progress}/>
        <Alarm spell={spell}/>
      </div>
      <footer>
        <Transport/>
        <Readout spell={spell}/>
      </footer>
    } else {
      <p class="idle">"The machine has nothing to cut yet."</p>
    }
  </section>
}

view Alarm(spell: Spell) {
  if spell.activity == :cutting and plan.problems_by_step[spell.step].first() is some(problem) {
    <p class="alarm"><Icon name={icons.triangle_alert}/>{wording.headline(problem)}</p>
  }
}

view Transport() {
  <div class="transport">
    <button
      class="ghost icon"
      aria-label="Previous cut"
      data-tip="Previous cut"
      on.click={playhead.skip(-1)}
    >
      <Icon name={icons.chevron_left}/>
    </button>
    <button
      class="play icon"
      aria-label={if playhead.is_playing { "Pause" } else { "Play" }}
      on.click={playhead.toggle_playing()}
    >
      <Icon name={if playhead.is_playing { icons.pause } else { icons.play }}/>
    </button>
    <button
      class="ghost icon"
      aria-label="Next cut"
      data-tip="Next cut"
      on.click={playhead.skip(1)}
    >
      <Icon name={icons.chevron_right}/>
    </button>
    <button
      class="ghost icon"
      aria-label="Play faster"
      data-tip="Play faster"
      aria-pressed={playhead.is_fast}
      on.click={playhead.toggle_speed()}
    >
      <Icon name={icons.fast_forward}/>
    </button>
  </div>
}

view Readout(spell: Spell) {
  live cut = plan.schedule.steps[spell.step].cut

  <div class="readout">
    <strong>{wording.doing(plan.job, plan.schedule.steps, spell)}</strong>
    <small>
      if spell.activity == :cutting {
        "{plan.job.tool(@cut.tool).label()} · {@cut.position.label} · "
      }
      "takes {clock(spell.seconds)}"
    </small>
  </div>
  <time>{clock(playhead.seconds.floor().to_int_clamped(0, plan.seconds))}</time>
}
