// The folds that a run for one division alone would print, for a longer sequence to borrow.
import ./geometry { Line }
import ./marking { Parts }
import ./paper { Fold, Landmark, Press, Step, Trace }
import ./plan { Plan }
import ./ratio { Ratio }

// A division is known by how many parts it is from the near edge.
pub data Run { division: Int, steps: List<RunStep>, steepness: F64 }

// `division` is none if the step is only a guide.
pub data RunStep { step: Step, line: Line, division: Int? }

pub fn Run.new(plan: Plan, parts: Parts, division: Int) -> Run {
  creases = plan.paper.creases
  part = plan.paper.sheet.length(plan.axis).div(Ratio(parts))
  var run = Run { division, steps: [], steepness: 1.0 }
  for crease in creases {
    count = crease.line.position(plan.axis).map(position => position.div(part))
    run.steps.push(RunStep { step: crease.step, line: crease.line, division: whole_number(count) })
    for press in crease.step.presses {
      :pinch(:crease(crossed)) = press else continue
      run.steepness = crease.line.steepness(creases[crossed].line).to_float()
    }
  }

  run
}

pub fn Run.presses(self, division: Int, press: Press) -> Bool {
  @steps.any(own => own.division == division and own.step.presses.has(press))
}

fn whole_number(count: Ratio?) -> Int? {
  number = try count
  if number.denominator.to_int() == 1 { number.numerator.to_int() } else { none }
}

// Returns the step as it reads in a sequence where each earlier crease `i` is `numbers[i]`.
pub fn renumbered(step: Step, numbers: [Size]) -> Step {
  fold: Fold = match step.fold {
    :edge_to_line(edge, trace) => :edge_to_line(edge, new_trace(trace, numbers))
    :edge_to_landmark(edge, landmark) => :edge_to_landmark(edge, new_landmark(landmark, numbers))
    :pinch_to_pinch(lower, higher, edge) => :pinch_to_pinch(numbers[lower], numbers[higher], edge)
    :square_to(axis, landmark) => :square_to(axis, new_landmark(landmark, numbers))
    :through(start, end) => :through(new_landmark(start, numbers), new_landmark(end, numbers))
  }

  Step { fold, presses: step.presses.map(press => new_press(press, numbers)) }
}

fn new_trace(trace: Trace, numbers: [Size]) -> Trace {
  if trace is :crease(index) { :crease(numbers[index]) } else { trace }
}

fn new_landmark(landmark: Landmark, numbers: [Size]) -> Landmark {
  Landmark {
    first: new_trace(landmark.first, numbers),
    second: new_trace(landmark.second, numbers),
  }
}

fn new_press(press: Press, numbers: [Size]) -> Press {
  if press is :pinch(trace) { :pinch(new_trace(trace, numbers)) } else { press }
}
