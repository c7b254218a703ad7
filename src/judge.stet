// What can go wrong on one step.
import ./square { Square }
import ./staging { Staging }

pub type Fault = missed_mark

// One step by one role. `number` counts the steps of a cue from 1.
pub data Stride { role: Size, number: Size, to: Square }

pub fn faults(staging: Staging, stride: Stride) -> List<Fault> {
  claim result.has(:missed_mark)
    == (stride.number == staging.steps and stride.to != staging.cue.marks[stride.role])

  var found = List<Fault>()
  is_cue = stride.number == staging.steps
  if is_cue and stride.to != staging.cue.marks[stride.role] { found.push(:missed_mark) }
  found
}
