// The card for the animal that's being followed.
import extra/tui { Frame }
import ./app { App }
import ./body
import ./creature { Creature }
import ./genome { Gene }
import ./looks
import ./paint

pub fn draw(edit frame: Frame, app: App, animal: Creature) {
  world = app.world()
  fur = looks.style(world.tree, animal.species)
  frame.put(1, 0, world.tree.name(animal.species), fur)
  frame.put(1, 1, "no. {animal.id}, {animal.children.with_noun("child", "children")}", paint.faint)
  looks.draw_portrait(edit frame, 2, 2, animal.genes, fur)
  if animal.death is some(cause) {
    frame.put(1, 7, cause.obituary, paint.accent)
    frame.put(
      1,
      8,
      if app.heir() is none { "It has no living child." } else { "f follows its child." },
      paint.plain,
    )
  } else {
    years = F64(animal.age(world.now)) / F64(body.steps_per_year)
    frame.put(1, 7, animal.activity.title, paint.strong)
    frame.put(1, 8, "{years.to_fixed(1)} years, {discomfort(app, animal)}", paint.plain)
    frame.put(1, 9, "energy   {paint.bar(animal.fullness(), 10)}", paint.plain)
  }

  for index, gene in Gene.all {
    score = looks.score(animal.genes, gene)
    paint.put_spans(edit frame, 1, 10 + index, [
      (gene.name.pad_end(9), paint.plain),
      (paint.bar(score, 10), fur),
      (" {score}", paint.plain),
    ])
  }

  paint.put_keys(edit frame, 19, [(" f", "next"), ("esc", "let go")])
}

fn discomfort(app: App, animal: Creature) -> Str {
  weather = app.world().land.weather(animal.place)
  if body.cold_strain(animal.genes, weather) > 0 { return "cold" }
  if body.heat_strain(animal.genes, weather) > 0 { return "too hot" }
  if body.thirst_strain(animal.genes, weather) > 0 { "thirsty" } else { "at ease" }
}
