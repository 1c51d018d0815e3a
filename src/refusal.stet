// Why a request was refused. The console gets "ERR", the case's name and its explanation.
pub table Refusal | explanation: Str {
  blank           | "that line is empty"
  unknown         | "that isn't a command"
  usage           | "the command takes other arguments"
  range           | "a number is malformed or out of range"
  occupied        | "there's already a plate in the machine"
  overlap         | "the plate is longer than a circle of that radius"
  no_numbers      | "the plate numbers have run out"
  no_plate        | "there's no plate in the machine"
  wrong_plate     | "the plate was changed, or its target was widened"
  too_deep        | "that move would aim tighter than the target"
  run_out         | "the plate would leave the rolls"
  force           | "the rolls would exceed their force limit"
  too_tight       | "the plate would be bent tighter than the top roll"
  unsupported     | "the plate isn't supported"
  loaded          | "the top roll isn't raised"
  bearing_open    | "the end bearing is open"
  bearing_closed  | "the end bearing is closed"
}
