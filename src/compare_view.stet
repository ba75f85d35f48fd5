// Two species side by side.
import extra/tui { Frame, Run }
import ./body
import ./climate
import ./creature { SpeciesId }
import ./genome { Gene, Genome }
import ./looks
import ./paint
import ./story
import ./world { World, year_of }

const label_width = 11
const side_width = 29
const first_gene_row = 7

// A difference of this many points is picked out.
const notable_difference = 10

pub fn draw(edit frame: Frame, world: World, left: SpeciesId, right: SpeciesId) {
  draw_side(edit frame, label_width, world, left)
  draw_side(edit frame, label_width + side_width, world, right)
  (a, b) = (world.chronicle.records[left].typical, world.chronicle.records[right].typical)
  for index, gene in Gene.all {
    difference = looks.score(b, gene) - looks.score(a, gene)
    style = if difference.abs() >= notable_difference { paint.accent } else { paint.faint }
    frame.put(1, first_gene_row + index, gene.name, paint.plain)
    frame.put(
      label_width + 2 * side_width - 3,
      first_gene_row + index,
      climate.signed(difference).pad_start(4),
      style,
    )
  }

  row = first_gene_row + Gene.all.size
  frame.put(1, row, "likes", paint.plain)
  text = "{story.of_kinship(world.tree, left, right)} {drift(a, b)}"
  for index, line in tui.wrap([Run { text }], max(frame.columns - 1, 1)) {
    frame.put_row(1, row + 1 + index, line)
  }
}

fn draw_side(edit frame: Frame, column: Int, world: World, id: SpeciesId) {
  genes = world.chronicle.records[id].typical
  fur = looks.style(world.tree, id)
  fate = if world.tree.species[id].ending is some(ending) {
    "† {year_of(ending.step)}"
  } else {
    "{world.members(id).size} alive"
  }

  frame.put(column, 0, world.tree.name(id), fur)
  frame.put(column, 1, "{looks.kind(genes)}, {fate}", paint.faint)
  looks.draw_portrait(edit frame, column, 2, genes, fur)
  for index, gene in Gene.all {
    score = looks.score(genes, gene)
    paint.put_spans(edit frame, column, first_gene_row + index, [
      (paint.bar(score, 20), fur),
      (" {score}", paint.plain),
    ])
  }

  comfort = "{body.ideal_temperature(genes) / 10}°C, moisture {body.water_need(genes)}+"
  frame.put(column, first_gene_row + Gene.all.size, comfort, paint.plain)
}

fn drift(a: Genome, b: Genome) -> Text {
  ratio = F64(genome.distance(a, b)) / F64(genome.breeding_limit)
  "In body and song, they're {ratio.to_fixed(1)} times as far apart as two mates can be."
}
