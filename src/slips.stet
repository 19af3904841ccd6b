// Compares a customer's presses with a theme's contour. A slip is one press that's wrong, missing
// or extra. Both begin at the first note, and either may run out first at no cost, since a customer
// can remember more of a piece than the seller entered, or less.
import ../share/contour { Step }

// The fewest slips that explain the presses from `i` on, if they were meant for the tune from `j`
// on.
pub spec fn fewest(presses: [Step], tune: [Step], i: Int, j: Int) -> Int {
  claim 0 <= result <= max(presses.size - i, 0)
  decreases presses.size + tune.size - i - j

  if not (0 <= i < presses.size and 0 <= j < tune.size) { return 0 }
  if_paired = fewest(presses, tune, i + 1, j + 1) + (if presses[i] == tune[j] { 0 } else { 1 })
  if_extra = fewest(presses, tune, i + 1, j) + 1
  if_missing = fewest(presses, tune, i, j + 1) + 1
  min(if_paired, min(if_extra, if_missing))
}

fn count(presses: [Step], tune: [Step]) -> Int {
  claim result == fewest(presses, tune, 0, 0)

  count_from_each_note(presses, tune)[0]
}

// Gives the slips for each of the tune's notes, as if it began there. One pass finds them all.
pub fn count_from_each_note(presses: [Step], tune: [Step]) -> List<Int> {
  claim result.size == tune.size + 1
  claim every start in 0..=tune.size { result[start] == fewest(presses, tune[start..], 0, 0) }

  // This works back from the last press. `costs[j]` is for the presses so far and the tune from `j`
  // on.
  var costs = List.filled(tune.size + 1, 0)
  for i in reverse 0..presses.size {
    invariant every k in 0..=tune.size { costs[k] == fewest(presses, tune, i, k) }

    var after_pair = 0
    for j in reverse 0..tune.size {
      invariant after_pair == fewest(presses, tune, i + 1, j)

      if_paired = after_pair + (if presses[i] == tune[j] { 0 } else { 1 })
      after_pair = costs[j]
      costs[j] = min(if_paired, min(costs[j], costs[j + 1]) + 1)
    }
  }

  prove every start in 0..=tune.size { costs[start] == fewest(presses, tune[start..], 0, 0) } by {
    only_the_rest_matters(presses, tune, 0, start, 0, 0)
  }

  costs
}

// What became of a press, or of a step of the tune that had none.
pub type Mark = right | wrong | missing | extra

// Says where the slips were, in order. If there's a choice, it trusts the earlier presses.
pub fn explain(presses: [Step], tune: [Step]) -> List<Mark> {
  claim explains(result, presses, tune)

  var marks = List<Mark>(), i = 0, j = 0
  while i < presses.size and j < tune.size {
    invariant i == presses_in(marks) and j == steps_in(marks)
    invariant i <= presses.size and j <= tune.size
    invariant marks.count(it => it is not :right) + fewest(presses[i..], tune[j..], 0, 0)
      == fewest(presses, tune, 0, 0)

    mark = first_mark(presses[i..], tune[j..])
    marks.push(mark)
    if mark is not :missing { i += 1 }
    if mark is not :extra { j += 1 }
  }

  marks
}

// Whether the marks follow the presses and the tune until one runs out, call a press right just
// when it matches, and have no more slips than are needed.
pub spec fn explains(marks: [Mark], presses: [Step], tune: [Step]) -> Bool {
  marks.count(mark => mark is not :right) == fewest(presses, tune, 0, 0)
    and (presses_in(marks) == presses.size or steps_in(marks) == tune.size)
    and every k, mark in marks {
      (i, j) = (presses_in(marks[..k]), steps_in(marks[..k]))
      i < presses.size and j < tune.size and (mark is :right) == (presses[i] == tune[j])
    }
}

// How many presses these marks account for, and how many of the tune's steps.
spec fn presses_in(marks: [Mark]) -> Int { marks.count(mark => mark is not :missing) }
spec fn steps_in(marks: [Mark]) -> Int { marks.count(mark => mark is not :extra) }

fn first_mark(presses: [Step], tune: [Step]) -> Mark {
  claim fewest(presses, tune, 0, 0) == match result {
    :right => fewest(presses[1..], tune[1..], 0, 0)
    :wrong => fewest(presses[1..], tune[1..], 0, 0) + 1
    :missing => fewest(presses, tune[1..], 0, 0) + 1
    :extra => fewest(presses[1..], tune, 0, 0) + 1
  }

  proof only_the_rest_matters(presses, tune, 1, 1, 0, 0)
  proof only_the_rest_matters(presses, tune, 0, 1, 0, 0)
  proof only_the_rest_matters(presses, tune, 1, 0, 0, 0)
  proof skipping_adds_one_slip_at_most(presses, tune, 1, 0)
  proof skipping_adds_one_slip_at_most(presses, tune, 0, 1)
  if presses[0] == tune[0] { return :right }
  later_slips = count(presses, tune) - 1
  if count(presses[1..], tune[1..]) == later_slips { return :wrong }
  if count(presses, tune[1..]) == later_slips { :missing } else { :extra }
}

proof fn only_the_rest_matters(presses: [Step], tune: [Step], i: Size, j: Size, a: Size, b: Size) {
  claim if i <= presses.size and j <= tune.size {
    fewest(presses[i..], tune[j..], a, b) == fewest(presses, tune, i + a, j + b)
  }

  decreases presses.size + tune.size - a - b

  if i + a < presses.size and j + b < tune.size {
    only_the_rest_matters(presses, tune, i, j, a + 1, b + 1)
    only_the_rest_matters(presses, tune, i, j, a + 1, b)
    only_the_rest_matters(presses, tune, i, j, a, b + 1)
  }
}

// This is why a press that matches can always be taken as right.
proof fn skipping_adds_one_slip_at_most(presses: [Step], tune: [Step], i: Size, j: Size) {
  claim fewest(presses, tune, i + 1, j) <= fewest(presses, tune, i, j) + 1
  claim fewest(presses, tune, i, j + 1) <= fewest(presses, tune, i, j) + 1
  decreases presses.size + tune.size - i - j

  if i < presses.size and j < tune.size {
    skipping_adds_one_slip_at_most(presses, tune, i + 1, j)
    skipping_adds_one_slip_at_most(presses, tune, i, j + 1)
  }
}

// ## One mistake counts as one slip at most

// Whether the presses from `i` on are just the tune from `j` on, for as long as both last.
pub spec fn agree(presses: [Step], tune: [Step], i: Int, j: Int) -> Bool {
  0 <= i
    and 0 <= j
    and every k in i..presses.size { k - i + j >= tune.size or presses[k] == tune[k - i + j] }
}

// Whether `presses` is `meant`, but for one press at `at` that's wrong, missing or extra.
pub spec fn has_one_mistake(presses: [Step], meant: [Step], at: Size) -> Bool {
  if at > presses.size or at > meant.size or presses[..at] != meant[..at] { return false }
  is_wrong = at < presses.size and at < meant.size and presses[at + 1..] == meant[at + 1..]
  is_missing = at < meant.size and presses[at..] == meant[at + 1..]
  is_extra = at < presses.size and presses[at + 1..] == meant[at..]
  is_wrong or is_missing or is_extra
}

// If that definition were too narrow, the proof below would promise less than the brief does.
pub proof fn each_mistake_counts(start: [Step], end: [Step], press: Step, other: Step) {
  claim has_one_mistake(start + [other] + end, start + [press] + end, start.size)
  claim has_one_mistake(start + end, start + [press] + end, start.size)
  claim has_one_mistake(start + [other] + end, start + end, start.size)
}

pub proof fn one_mistake_is_one_slip(presses: [Step], meant: [Step], at: Size, tune: [Step]) {
  require agree(meant, tune, 0, 0) and has_one_mistake(presses, meant, at)
  claim fewest(presses, tune, 0, 0) <= 1

  right_start_is_free(presses, tune, 0, at)

  // After a wrong press, a missing one or an extra one, the rest is free too.
  if agree(presses, tune, at + 1, at + 1) { no_mistake_is_no_slip(presses, tune, at + 1, at + 1) }
  if agree(presses, tune, at, at + 1) { no_mistake_is_no_slip(presses, tune, at, at + 1) }
  if agree(presses, tune, at + 1, at) { no_mistake_is_no_slip(presses, tune, at + 1, at) }
}

pub proof fn no_mistake_is_no_slip(presses: [Step], tune: [Step], i: Int, j: Int) {
  require 0 <= i and 0 <= j
  claim (fewest(presses, tune, i, j) == 0) == agree(presses, tune, i, j)
  decreases presses.size - i

  if i < presses.size and j < tune.size { no_mistake_is_no_slip(presses, tune, i + 1, j + 1) }
}

proof fn right_start_is_free(presses: [Step], tune: [Step], from: Size, to: Size) {
  require from <= to <= presses.size
  require every k in from..to { k >= tune.size or presses[k] == tune[k] }
  claim fewest(presses, tune, from, from) <= fewest(presses, tune, to, to)
  decreases to - from

  if from < to { right_start_is_free(presses, tune, from + 1, to) }
}
