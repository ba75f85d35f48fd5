// The family tree, with the story of the selected species below it.
import extra/tui { Frame, Run, Style }
import ./branches
import ./creature { SpeciesId }
import ./looks
import ./paint
import ./story
import ./time_axis
import ./world { World, year_of }

const name_width = 23
const portrait_width = 20
const axis_rows = 2

// Room is kept for a typical story, so that the tree holds still while the selection moves.
const usual_story_rows = 8

pub fn draw(edit frame: Frame, world: World, selected: SpeciesId) {
  (order, position) = world.tree.locate(selected)
  text = story.of_species(world, selected).join("\n")
  story_rows = tui.wrap([Run { text }], max(frame.columns - portrait_width, 1))
  rows = min(frame.rows - max(story_rows.size, usual_story_rows) - axis_rows, order.size)
  columns = frame.columns - name_width - 1
  if rows < 1 or columns < 10 {
    return frame.put(1, 0, "There's no room for the tree.", paint.faint)
  }

  // The selection stays in the middle, except near the ends.
  first = (position - rows / 2).clamp(0, order.size - rows)
  diagram = branches.lay_out(world.tree, order, first, first + rows, world.now, columns)
  lineage = world.tree.lineage(selected)
  for row, marks in diagram.rows {
    id = order[first + row]
    name = tui.truncate(world.tree.name(id), name_width - 3)
    pointer = if id == selected { "▸" } else { " " }
    frame.put(0, row, "{pointer} {name} ", Style {
      ..style_of(world, id, lineage),
      reverse: id == selected,
    })

    for column, cell in marks {
      mark = cell else continue
      frame.put(name_width + column, row, "{mark.character}", style_of(world, mark.owner, lineage))
    }
  }

  years = (year_of(diagram.first_step), year_of(diagram.last_step))
  time_axis.draw(edit frame, name_width, rows, columns, years, world.chronicle)
  frame.put(2, rows, "{position + 1} of {order.size}", paint.faint)

  top = rows + axis_rows
  typical = world.chronicle.records[selected].typical
  looks.draw_portrait(edit frame, 1, top, typical, looks.style(world.tree, selected))
  for index, line in story_rows { frame.put_row(portrait_width, top + index, line) }
}

// The selected species and its ancestors stand out, and other extinct ones fade.
fn style_of(world: World, id: SpeciesId, lineage: [SpeciesId]) -> Style {
  if lineage.has(id) { return Style { ..looks.style(world.tree, id), bold: true } }
  if world.tree.is_living(id) { looks.style(world.tree, id) } else { paint.faint }
}
