// The selected row of a list, and the rows that are marked for the next key to act on.

// Both are positions in the list, so drop the marks whenever its rows may have changed.
pub data Marking { selected: Size = 0, marked: Set<Size> = Set() }

// Marks the selected row or unmarks it, and goes on to the next of the list's `size` rows.
pub fn Marking.toggle(edit self, size: Size) {
  if not @marked.swap_remove(@selected) { @marked.add(@selected) }
  if @selected + 1 < size { @selected += 1 }
}

pub fn Marking.mark_all(edit self, size: Size) {
  for at in 0..size { @marked.add(at) }
}

pub fn Marking.drop_marks(edit self) { @marked.clear() }

// Returns the marked rows, or the selected one if none are marked.
pub fn Marking.chosen(self) -> Set<Size> {
  if @marked.is_empty() { Set.of([@selected]) } else { @marked }
}

// Returns what's shown before a row.
pub fn Marking.box_at(self, at: Size) -> Str {
  if @marked.has(at) { "[x]" } else { "[ ]" }
}
