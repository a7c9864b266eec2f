// Puts a plan's steps into words. A pinch or a crease is named by the step that made it.
import ./angle { degrees_between }
import ./geometry { Axis, Line, Point }
import ./paper { Crease, Fold, Landmark, Paper, Press, Trace }
import ./ratio { Ratio }
import ./sheet { Edge, Sheet }

// Returns two lines for each step: how to line the paper up, and where to press it.
pub fn instructions(paper: Paper) -> Text {
  var text = ""
  number_width = "{paper.creases.size}".size + 2
  for index, crease in paper.creases {
    number = "{index + 1}".pad_start(number_width)
    text.add(
      "{number}. {fold_text(paper, crease.step.fold)}{position_text(paper.sheet, crease.line)}.\n"
    )

    presses = crease.step.presses.map(press => press_text(paper, crease, press))
    verb = if crease.is_full() { "Crease" } else { "Pinch" }
    text.add("{" ".repeat(number_width)}  {verb} {presses.join(", and ")}.\n")
  }

  text
}

pub fn mark_name(paper: Paper, index: Size) -> Text {
  if paper.creases[index].is_full() { "crease {index + 1}" } else { "pinch {index + 1}" }
}

fn fold_text(paper: Paper, fold: Fold) -> Text {
  match fold {
    :edge_to_line(edge, trace) => "Bring the {edge.name} edge to {trace_text(paper, trace)}"
    :edge_to_landmark(edge, landmark) =>
      "Bring the {edge.name} edge to {landmark_text(paper, landmark)}"
    :pinch_to_pinch(lower, higher, edge) => {
      (from, to) = (mark_name(paper, lower), mark_name(paper, higher))
      "Bring {from} to {to}, along the {edge.name} edge"
    }
    :square_to(axis, landmark) => {
      edge = Edge.usual_end(axis)
      "Fold the {edge.name} edge onto itself, through {landmark_text(paper, landmark)}"
    }
    :through(start, end) =>
      "Fold through {landmark_text(paper, start)} and {landmark_text(paper, end)}"
  }
}

fn trace_text(paper: Paper, trace: Trace) -> Text {
  match trace {
    :edge(edge) => "the {edge.name} edge"
    :crease(index) => mark_name(paper, index)
  }
}

// No line of a crossing is ever a division, so both are always pinches.
fn landmark_text(paper: Paper, landmark: Landmark) -> Text {
  match (landmark.first, landmark.second) {
    (:edge(first), :edge(second)) => "the {first.name} {second.name} corner"
    (:crease(index), :edge(edge)) | (:edge(edge), :crease(index)) =>
      "{mark_name(paper, index)} at the {edge.name} edge"
    (:crease(first), :crease(second)) => "the crossing of pinches {first + 1} and {second + 1}"
  }
}

// Says where a fold that's parallel to an edge lies, so that the designer can check it.
fn position_text(sheet: Sheet, line: Line) -> Text {
  for axis in Axis.all {
    position = line.position(axis) else continue
    return " ({position.div(sheet.length(axis))} {direction(axis)})"
  }

  ""
}

fn direction(axis: Axis) -> Str {
  if axis == :width { "across" } else { "up" }
}

fn press_text(paper: Paper, crease: Crease, press: Press) -> Text {
  match press {
    :pinch(:edge(edge)) => "at the {edge.name} edge"
    :pinch(:crease(index)) => {
      degrees = degrees_between(crease.line, paper.creases[index].line)
      "where it crosses pinch {index + 1}, at {degrees.to_fixed(1)} degrees"
    }
    :by_eye(center) => {
      (across, up) =
        (share_text(paper.sheet, center, :width), share_text(paper.sheet, center, :height))
      "by eye around {across} and {up}"
    }
    :full => "from edge to edge"
  }
}

fn share_text(sheet: Sheet, point: Point, axis: Axis) -> Text {
  share = point.along(axis).div(sheet.length(axis))
  percentage = share.mul(Ratio(100)).decimal(percentage_places(sheet, axis))
  "{share} {direction(axis)} ({percentage}%)"
}

// With this many decimal places, rounding moves a pinch by at most a tenth of its reach.
fn percentage_places(sheet: Sheet, axis: Axis) -> Size {
  leeway = sheet.reach.div(Ratio(10))
  var places = 0, rounding = sheet.length(axis).div(Ratio(200))  // half of one percent
  while leeway.is_below(rounding) {
    places += 1
    rounding = rounding.div(Ratio(10))
  }

  places
}
