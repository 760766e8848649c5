// Why two totals are enough to tell whether any period between them gained.
part of spoilage

proof fn a_rise_is_in_some_period(shelf: Shelf, marks: [Mark], first: Size, end: Size) {
  decreases end

  spec before = total_after(shelf, marks, first)
  spec after = total_after(shelf, marks, end)
  claim if first <= end and after.low > before.low {
    any number in first..min(end, marks.size + 1) { work_in(shelf, marks, number).0 > 0 }
  }

  claim if first <= end and after.high > before.high {
    any number in first..min(end, marks.size + 1) { work_in(shelf, marks, number).1 > 0 }
  }

  if first < end { a_rise_is_in_some_period(shelf, marks, first, end - 1) }
}
