import codec
import sha256
import ./examples
import ./job { Job }
import ./savings { schedule_of }
import ./sketches { grouping_of, spelled }

const bracket = examples.hinge_bracket()

// A digest of the sequence and the time in each nesting, with the switch on and off.
fn fingerprint(job: Job) -> Text {
  runs = List.filled_by(48, at => {
    schedule = schedule_of(job, grouping_of(at / 2, keeps_order: at % 2 == 0))
    "{spelled(schedule.steps)} {schedule.total()}"
  })

  codec.hex(sha256.sha256(runs.join("\n").bytes)[..8])
}

test "a job with nothing ticked runs as it did before a cut could be ticked" {
  unordered = sketches.unordered_bracket()
  jobs: List<Job> = [
    bracket,
    Job { ..unordered, cuts: unordered.cuts.reversed() },
    examples.faulty_clip(),
    sketches.circular_bracket(),
    Job { ..sketches.large_job(), parts: 2 },
  ]
  expect jobs.map(fingerprint) == [
    "f60bd7685cf53149", "63e6dc5564f35068", "8bc8820a77ee889d", "f60bd7685cf53149",
    "d3640321bb04dc34",
  ]
}
