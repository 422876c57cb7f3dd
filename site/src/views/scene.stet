// Paints the fixture, the parts and the spindle. Lengths are in half-widths of a part.
import ../drawing/fixture { Patch }
import ../drawing/pose { Pose }
import ../drawing/space { Frame, Vector }
import ../rules/faces { Seating }
import ../rules/job { Job }
import ../rules/timing { Schedule, Spell }
import ./symbols

const clear_height = 2.3

pub view Scene(job: Job, schedule: Schedule, spell: Spell, progress: F64) {
  live step = schedule.steps[spell.step]
  live clamping = job.clamping(@step.cut.clamping)
  live now = pose.pose_at(schedule, spell, progress)

  // These change far less often than the pose, so the parts aren't worked out again at each frame.
  live degrees = @now.degrees
  live made = pose.steps_made(spell, progress)
  live stations = timing.parts_loaded(schedule.steps, spell.step)
    .map(part => fixture.station_after(schedule.steps[..@made], @clamping, part))
  live patches = fixture.patches(job.parts, @clamping.seating, @degrees, @stations)
  live reach = fixture.half_length(job.parts)

  <svg
    class="scene"
    viewBox="{-0.92 * @reach - 2.8} {-0.22 * @reach - 3.6} {1.84 * @reach + 4.1} {0.44 * @reach + 6.3}"
    role="img"
    aria-label="The parts on the fixture, under the spindle"
  >
    for i, patch in @patches key i { <Shape patch={patch}/> }
    for part in 1..=job.parts {
      (x, y) = space.project(Vector { x: fixture.station_x(F64(part), job.parts), z: -3.2 })
      <text x={x} y={y} font-size={0.25 + 0.04 * @reach} class.current={part == @step.part}>
        "{part}"
      </text>
    }
    <Spindle
      job={job}
      now={@now}
      depth={fixture.depth_of(@clamping.seating.facing_spindle(@step.cut.position))}
      progress={progress}
    />
  </svg>
}

// One part by itself, to show how it's seated.
pub view SeatedPart(seating: Seating) {
  <svg class="seated" viewBox="-1.9 -1.8 3.8 3.6" aria-hidden="true">
    for i, facet in fixture.bracket(Frame { seating }) key i {
      <Shape patch={Patch { facet, material: :part }}/>
    }
  </svg>
}

view Shape(patch: Patch) {
  <polygon
    points="{patch.facet.corners.map(((x, y)) => "{x.to_fixed(3)},{y.to_fixed(3)}").join(" ")}"
    class="material-{patch.material.name}"
    data-tint={patch.tool.map(tool => symbols.tint(tool))}
    style.--light="{(100.0 * patch.facet.light).round()}%"
  />
}

view Spindle(job: Job, now: Pose, depth: F64, progress: F64) {
  live is_cutting = now.lift == 0.0
  live feed = 0.45 * (progress * 14.0).sin() * max(0.0, 1.0 - 4.0 * now.lift)
  live height = if now.lift < 1.0 {
    depth + (clear_height - depth) * now.lift
  } else {
    clear_height * now.lift
  }

  live tip =
    space.project(Vector { x: fixture.station_x(now.station, job.parts) + @feed, z: @height })

  <g class="spindle" data-tint={symbols.tint(now.tool)} transform="translate({@tip.0} {@tip.1})">
    <rect class="housing" x="-0.8" y="-40" width="1.6" height="37.3" rx="0.2"/>
    <path class="holder" d="M-0.6 -2.7h1.2v0.3l-0.25 0.15l-0.1 0.75h-0.5l-0.1 -0.75l-0.25 -0.15z"/>
    <rect class="cutter" x="-0.15" y="-1.5" width="0.3" height="1.5" rx="0.04"/>
    <path class="flutes" d="M-0.15 -0.1l0.3 -0.2m-0.3 -0.1l0.3 -0.2m-0.3 -0.1l0.3 -0.2"/>
    if @is_cutting {
      for chip in 0..9 {
        flight = (progress * 5.0 + F64(chip) * 0.37) % 1.0
        <circle
          class="swarf"
          cx={(F64(chip) - 4.0) * 0.32 * flight}
          cy={flight * (1.5 * flight - 1.9)}
          r={0.08 * (1.1 - flight)}
        />
      }
    }
  </g>
}
