// The job's name and the machine's times. Each is saved as its field is left.
import widgets/toasts
import ../rules/durations { Seconds }
import ../rules/job { Job, Machine, Name }
import ../rules/readings
import ../state/document
import ../state/plan

fn rename(typed: Str) {
  name = Name.of(typed.trim()) else return toasts.show("The job needs a name.", kind: :warning)
  document.set_job(Job { ..plan.job, name })
}

fn set_machine(machine: Machine) { document.set_job(Job { ..plan.job, machine }) }

pub view JobSettings() {
  live machine = plan.job.machine
  live name: Text = plan.job.name

  <section class="settings panel" aria-label="Job and machine">
    <label class="job-name">"Job name" <input value={@name} on.change={rename(value)}/></label>
    <MachineTime
      label="Tool change"
      seconds={@machine.tool_change}
      on.set={set_machine(Machine { ..plan.job.machine, tool_change: value })}
    />
    <MachineTime
      label="Quarter turn"
      seconds={@machine.quarter_turn}
      on.set={set_machine(Machine { ..plan.job.machine, quarter_turn: value })}
    />
    <MachineTime
      label="Move to a part"
      seconds={@machine.travel}
      on.set={set_machine(Machine { ..plan.job.machine, travel: value })}
    />
    <MachineTime
      label="Replace a worn tool"
      seconds={@machine.replacement}
      on.set={set_machine(Machine { ..plan.job.machine, replacement: value })}
    />
  </section>
}

view MachineTime(label: Str, seconds: Seconds, on.set: Seconds) {
  fn enter(typed: Str) {
    if durations.read_clock(typed) is some(entered) {
      on.set(entered)
    } else {
      toasts.show("“{typed}” isn't a time. {readings.time_hint}", kind: :warning)
    }
  }

  <label>
    {label} <input value={durations.clock(seconds)} autocomplete="off" on.change={enter(value)}/>
  </label>
}
