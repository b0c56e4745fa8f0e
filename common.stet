// Says when faults are so common that they may be a load.
//
// The readings can't always tell the two apart, so this goes by one rule: a load is common if one
// meter in five has it, and at least eight do, in the same four adjacent columns.

pub const width = 4

pub type Grade = clean | missing | faulty

pub fn is_common(count: Int, meters: Size) -> Bool { count >= 8 and 5 * i128(count) >= meters }

// The other meters are too broken to say what's common.
pub fn is_mostly_clean(grades: [Grade]) -> Bool {
  2 * grades.count(grade => grade is :clean) > grades.size
}

pub fn count_faults(grades: [Grade]) -> Size { grades.count(grade => grade is :faulty) }

// Whether the four cells from `start` on are faults, but for one that may be missing.
pub fn has_whole_run(grades: [Grade], start: Size) -> Bool {
  proved require start + width <= grades.size

  cells = grades[start..start + width]
  not cells.has(:clean) and count_faults(cells) >= width - 1
}
