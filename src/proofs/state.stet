// Why saving a shelf's new marks leaves it with all of them.
part of state

spec fn keeps_rows(marks: Marks, earlier: Marks) -> Bool {
  every key: (Name, Name, Int) {
    if earlier.row(key) is some(mark) { marks.row(key) == mark }
  }
}

spec fn has_saved(marks: Marks, firing: Name, earned: NewMarks) -> Bool {
  every number in earned.first..earned.first + earned.marks.size {
    marks.row((firing, earned.shelf, number)) == earned.marks[number - earned.first]
  }
}

proof fn saving_adds_marks(
  marks: Marks,
  more: Marks,
  firing: Name,
  earned: NewMarks,
  was: Tally,
  now: Tally,
) {
  require keeps_rows(more, marks) and has_saved(more, firing, earned) and earned.leads(was, now)
  require has_marks_up_to(marks, firing, earned.shelf, was)
  claim has_marks_up_to(more, firing, earned.shelf, now)
}
