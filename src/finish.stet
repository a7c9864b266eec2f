// What `--crease` and `--both-ends` do. A sequence is finished once all of its folds are settled,
// so no fold can come to rely on either. Only its marks are pressed further: the last fold for one
// fraction, or each marked division. `marks` is always a list of their steps.
import ./geometry { Axis }
import ./meaning { is_creased_in_full, keeps_presses, only_adds_presses }
import ./paper { Crease, Paper }

// What the designer wants for each mark, wherever it stays clean.
pub data Finish { full_crease: Bool = false, both_ends: Bool = false }

pub type Extra = full_crease | both_ends

// The folds are the same, and a step is pressed differently only if it's a mark, and only on
// request.
pub spec fn is_finish_of(was: Paper, now: Paper, marks: [Size], finish: Finish) -> Bool {
  now.sheet == was.sheet
    and now.creases.size == was.creases.size
    and every turn, crease in was.creases {
      now.creases[turn] == crease
        or (marks.has(turn)
          and finish.full_crease
          and is_creased_in_full(crease, now.creases[turn]))
        or (marks.has(turn) and finish.both_ends and keeps_presses(crease, now.creases[turn]))
    }
}

pub fn Finish.apply(self, paper: Paper, axis: Axis, marks: [Size]) -> Paper {
  require every mark in marks { mark < paper.creases.size }
  claim is_finish_of(paper, result, marks, self)

  creased = if @full_crease { with_full_creases(paper, marks) } else { paper }
  if @both_ends { with_both_ends(creased, axis, marks) } else { creased }
}

// With `--both-ends`, the designer gets the folds that she'd get without it, and loses no pinch. A
// full crease gets nothing more.
pub proof fn both_ends_only_adds(finish: Finish, paper: Paper, axis: Axis, marks: [Size]) {
  require every mark in marks { mark < paper.creases.size }

  claim if Finish { ..finish, both_ends: false }.apply(paper, axis, marks) returns without {
    if finish.apply(paper, axis, marks) returns finished {
      only_adds_presses(without.creases, finished.creases)
        and leaves_full_creases_alone(without, finished)
    }
  }
}

spec fn leaves_full_creases_alone(was: Paper, now: Paper) -> Bool {
  now.creases.size == was.creases.size and every turn, crease in was.creases {
    if crease.step.presses.has(:full) { now.creases[turn] == crease }
  }
}

fn with_full_creases(paper: Paper, marks: [Size]) -> Paper {
  require every mark in marks { mark < paper.creases.size }
  claim is_finish_of(paper, result, marks, Finish { full_crease: true })

  var creased = paper
  for mark in marks { creased.crease_if_clean(mark) }
  creased
}

fn with_both_ends(paper: Paper, axis: Axis, marks: [Size]) -> Paper {
  require every mark in marks { mark < paper.creases.size }
  claim is_finish_of(paper, result, marks, Finish { both_ends: true })
  claim leaves_full_creases_alone(paper, result)

  var pinched = paper
  for mark in marks { pinched.pinch_ends(mark, axis) }
  pinched
}

// Returns what a finished mark had to go without, because it would enter a protected area.
pub fn Finish.refused(self, mark: Crease, axis: Axis) -> List<Extra> {
  Extra.all.filter(extra => match extra {
    :full_crease => @full_crease and not mark.is_full()
    :both_ends => @both_ends and not mark.bare_ends(axis).is_empty()
  })
}
