// The line of years below the chart and the tree, with a mark wherever the climate was changed.
import extra/tui { Frame }
import ./chronicle { Chronicle }
import ./paint
import ./world { year_of }

// Takes two rows, starting at `row`.
pub fn draw(
  edit frame: Frame,
  left: Int,
  row: Int,
  columns: Size,
  years: (Int, Int),
  chronicle: Chronicle,
) {
  (first, last) = years
  frame.put(left, row, "─".repeat(columns), paint.faint)
  frame.put(left, row + 1, "year {first}", paint.faint)
  frame.put(left + columns - "{last}".size, row + 1, "{last}", paint.faint)
  changes = chronicle.climate_changes
    .map(change => year_of(change.step))
    .filter(year => first <= year <= last)
  for year in changes {
    frame.put(left + (year - first) * (columns - 1) / max(last - first, 1), row, "▲", paint.accent)
  }

  if not changes.is_empty() and columns >= 42 {
    frame.put(left + columns / 2 - 8, row + 1, "▲ climate changed", paint.faint)
  }
}
