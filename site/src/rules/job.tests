import json
import ./examples

test "each example reads back from its file" {
  job = each(examples.hinge_bracket(), examples.faulty_clip(), examples.blank())
  expect json.decode<Job>(json.encode(job)) == job
}

test "a file whose parts don't fit together is refused, with the reason" {
  (written, damaged, reason) = each(
    (`"tool":5`, `"tool":50`, "a cut's tool is missing"),
    (`"clamping":2`, `"clamping":3`, "a cut's clamping is missing"),
    (`"after":[11]`, `"after":[13]`, "a cut waits for itself"),
    (`"after":[11]`, `"after":[14]`, "one that's missing"),
    (`"removes":[2]`, `"removes":[3]`, "a removed surface is missing"),
    (`"grips":[2]`, `"grips":[3]`, "a gripped surface is missing"),
    (`"loading":30,"after":[1]`, `"loading":30,"after":[2]`, "a clamping waits for itself"),
    (`"loading":30,"after":[1]`, `"loading":30,"after":[3]`, "one that's missing"),
    (`"number":6`, `"number":5`, "two tools have the same number"),
    (`"id":12`, `"id":11`, "two cuts have the same id"),
    (`"forward":"back"`, `"forward":"top"`, "must be next to the upper one"),
    (`"parts":4`, `"parts":0`, "must be from 1 to 12"),
  )
  text = json.encode(examples.hinge_bracket()).replace(written, damaged)
  var message = "It was accepted."
  _ = json.decode<Job>(text) catch error { message = "{error}" }
  expect message.contains(reason)
}
