// All that the command prints on standard output.
import ./approximate { approximates }
import ./finish { Extra }
import ./geometry { Axis }
import ./guides { guides, warnings }
import ./instructions { instructions, mark_name }
import ./marking { Division, Marking }
import ./paper { Paper }
import ./plan { Plan, lands_on }
import ./ratio { Ratio, parse }
import ./room { fits_no_pinch, fits_usual_pinch, has_free_stretch }
import ./sheet { Edge, Sheet }

const most_approximations = 3

// The approximations come with the simplest first, and are printed with the closest first.
pub fn report(
  sheet: Sheet,
  axis: Axis,
  target: Ratio,
  exact: Plan?,
  approximations: [Plan],
) -> Text {
  proved require if exact is some(plan) {
    plan.paper.sheet == sheet and plan.axis == axis and lands_on(plan.paper, axis, target)
  }

  proved require every plan in approximations { approximates(plan, sheet, axis, target, exact) }

  // Each sequence is put into words just as it was given, and is for this job.
  claim before section(plan, goal) {
    (exact == plan or approximations.has(plan))
      and plan.paper.sheet == sheet
      and plan.axis == axis
      and goal == target
  }

  // None hits the target under "No exact sequence", and each that misses is shorter than the exact
  // one.
  claim before section(plan, _) {
    if exact is some(longest) {
      lands_on(plan.paper, axis, target) != (plan.paper.creases.size < longest.paper.creases.size)
    } else {
      not lands_on(plan.paper, axis, target)
    }
  }

  var sections: List<Text> = [introduction(sheet, axis, target)]
  sections.push(
    if exact is some(plan) {
      section(plan, target) + remarks(plan)
    } else {
      no_exact(sheet, axis, target)
    }
  )
  for plan in reverse approximations.last_items(most_approximations) {
    sections.push(section(plan, target) + remarks(plan))
  }

  sections.join("\n")
}

fn introduction(sheet: Sheet, axis: Axis, target: Ratio) -> Text {
  opening(sheet, "{target} of {side_text(sheet, axis)}, {distance_text(sheet, axis, target)}")
}

fn side_text(sheet: Sheet, axis: Axis) -> Text {
  "the {axis.name} of a {measure(sheet.length(:width))} x {measure(sheet.length(:height))} sheet"
}

fn distance_text(sheet: Sheet, axis: Axis, share: Ratio) -> Text {
  "{measure(share.mul(sheet.length(axis)))} from the {Edge.near(axis).name} edge"
}

fn opening(sheet: Sheet, target: Str) -> Text {
  by_eye = sheet.reach_by_eye()
  """
    Target: {target}.
    Line each fold up loosely, press only where it says, and unfold.
    A pinch runs {measure(sheet.reach)} each way from its center, or {measure(by_eye)} if it's placed by eye.

    """
}

fn section(plan: Plan, target: Ratio) -> Text {
  claim result.starts_with("Exact") == lands_on(plan.paper, plan.axis, target)

  folds = plan.fold_count().with_noun("fold", "folds")
  heading = if plan.is_exact(target) {
    "Exact, in {folds}: {target}"
  } else {
    "Approximate, in {folds}: {plan.share}\n{error_text(plan, target)}"
  }

  prove heading.size > 0 and (heading[0] == 'E') == lands_on(plan.paper, plan.axis, target)
  "{heading}\n{instructions(plan.paper)}"
}

fn error_text(plan: Plan, target: Ratio) -> Text {
  error = plan.error(target)
  offset = offset_text(plan.axis, error.mul(plan.paper.sheet.length(plan.axis)))
  "Error: {error} of the {plan.axis.name}, which is {offset} the target."
}

// Returns the sentences that follow a plan's steps.
fn remarks(plan: Plan) -> Text {
  refused = plan.finish.refused(plan.paper.creases[plan.mark()], plan.axis)
  refused.map(extra => "{last_fold_refusal(extra)}\n").join("")
    + warnings_text(plan.paper, plan.axis, [plan.mark()])
}

table last_fold_refusal(extra: Extra) -> Str {
  :full_crease => "The last fold stays a pinch, since a full crease would enter a protected area."
  :both_ends   => "The last fold isn't pinched at both ends, since that would enter a protected area."
}

fn warnings_text(paper: Paper, axis: Axis, marks: [Size]) -> Text {
  var text = ""
  for warning in warnings(paper, axis, marks) {
    position = paper.creases[warning.mark].line.position(axis) else panic("it's beside a guide")
    (offset, share) = (offset_text(axis, warning.offset), position.div(paper.sheet.length(axis)))
    text.add("Step {warning.guide + 1} is only a guide, and lies {offset} {share}.\n")
  }

  text
}

fn offset_text(axis: Axis, offset: Ratio) -> Text {
  side = match Edge.of(axis, offset.is_positive()) {
    :left => "left of"
    :right => "right of"
    :bottom => "below"
    :top => "above"
  }

  "{measure(offset.abs())} {side}"
}

// The report for `--divide`: the steps, and then a list of the divisions.
pub fn report_divisions(marking: Marking) -> Text {
  // The marking is put into words just as it was given.
  claim before instructions(paper) { paper == marking.paper }
  claim before division_text(listed, _) { listed == marking }

  (sheet, axis) = (marking.paper.sheet, marking.axis)
  each_part = measure(sheet.length(axis).div(Ratio(marking.parts)))
  target = "{marking.parts} equal parts of {side_text(sheet, axis)}, each {each_part}"
  var sections: List<Text> = [opening(sheet, target)]

  marked = marking.divisions.count(division => division.step is not none)
  if marked > 0 {
    folds = marking.paper.creases.size.with_noun("fold", "folds")
    heading = "Exact, in {folds}: {marked} of {marking.divisions.size} marked"
    sections.push("{heading}\n{instructions(marking.paper)}")
  }

  var list = marking.divisions.map(division => division_text(marking, division))
  numbers = guides(marking.paper, marking.marks()).map(step => "{step + 1}")
  if not numbers.is_empty() { list.push("Only guides: {numbers.join(", ")}.\n") }
  list.push(warnings_text(marking.paper, axis, marking.marks()))
  sections.push(list.join(""))
  sections.join("\n")
}

fn division_text(marking: Marking, division: Division) -> Text {
  (sheet, axis, share) = (marking.paper.sheet, marking.axis, division.share)
  step = division.step else return "{share}: {no_exact(sheet, axis, share)}"
  var text = "{share}: {mark_name(marking.paper, step)}, {distance_text(sheet, axis, share)}."
  for extra in marking.finish.refused(marking.paper.creases[step], axis) {
    text.add(" {division_refusal(extra)}")
  }

  "{text}\n"
}

table division_refusal(extra: Extra) -> Str {
  :full_crease => "A full crease would enter a protected area."
  :both_ends   => "Pinching both ends would enter a protected area."
}

fn no_exact(sheet: Sheet, axis: Axis, target: Ratio) -> Text {
  // The designer is sent away with no advice only if no pinch at all could mark the target.
  claim result.ends_with("may help.\n")
    or fits_no_pinch(sheet, axis, target.mul(sheet.length(axis)))

  if not has_free_stretch(sheet, axis, target.mul(sheet.length(axis))) {
    "No exact sequence: the protected areas leave no room to mark {target} of the {axis.name}.\n"
  } else if not fits_usual_pinch(sheet, axis, target) {
    "No exact sequence: the protected areas leave no room for a pinch this long at {target} of the {axis.name}. A shorter --pinch may help.\n"
  } else {
    "No exact sequence was found. A shorter --pinch, a lower --min-angle or less to keep clean may help.\n"
  }
}

// Gives a length as a decimal if that's short and exact. If not, it gives the fraction too.
fn measure(length: Ratio) -> Text {
  short = length.decimal(6)
  if parse(short) == length { return short }

  // Beyond the zeros that it starts with, a small length needs a few places.
  zeros = max("{length.denominator}".size - "{length.numerator}".size, 0)
  "{length} (about {length.decimal(zeros + 3)})"
}

test "a length is never rounded without saying so" {
  expect measure(Ratio(17, 2)) == "8.5"
  expect measure(Ratio(210, 13)) == "210/13 (about 16.154)"
  expect measure(Ratio(1, 3_000_000)) == "1/3000000 (about 0.000000333)"
}
