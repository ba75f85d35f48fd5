// What the animals do in one step. Each acts on its genes and on what's around it, and nothing here
// ranks them: the ones that manage to eat and breed are the ones that leave children.
import random { Rng }
import ./body
import ./creature { Activity, Creature, Step }
import ./crowd { Crowd }
import ./food { Food, Larder }
import ./genome { Genome }
import ./grid { Place }
import ./land { Land }

// Everything that the animals change as they act.
pub data Wildlife { creatures: List<Creature>, larder: Larder, rng: Rng, next_id: Size }

// What stays the same throughout a step.
data Scene { land: read Land, now: Step, everyone: Crowd }

const fullness_to_breed = 80
const courting_range = 3
const wading_range = 3

// An animal with no mate in sight calls further afield, once in this many steps.
const steps_per_call = 4
const calling_range = 9

// Gives each animal a turn, and returns those that died.
pub fn Wildlife.live(edit self, land: Land, now: Step) -> List<Creature> {
  @larder.grow(land, now)
  scene = Scene { land, now, everyone: Crowd(@creatures, _ => true) }

  // The newborn are added at the end, and get their first turn in the next step.
  count = @creatures.size
  for index in 0..count {
    if @creatures[index].death is none { @take_turn(index, scene) }
  }

  dead = @creatures.filter(animal => animal.death is not none)
  @creatures.retain(animal => animal.death is none)
  dead
}

fn Wildlife.take_turn(edit self, index: Int, scene: Scene) {
  if not scene.land.is_dry(@creatures[index].place) {
    @wade(index, scene)
  } else if not @court(index, scene) {
    @forage(index, scene)
  }

  edit animal = @creatures[index]
  if animal.death is not none { return }
  animal.endure(scene.land.weather(animal.place), scene.now)
  if animal.death is not none { @larder.add_meat(animal.place, body.carcass(animal.genes)) }
}

// An animal that the sea has reached scrambles to the nearest shore, or drowns.
fn Wildlife.wade(edit self, index: Int, scene: Scene) {
  edit animal = @creatures[index]
  for distance in 1..=wading_range {
    for (east, south) in grid.directions {
      shore = animal.place.offset(east * distance, south * distance) else continue
      if scene.land.is_dry(shore) {
        (animal.place, animal.activity) = (shore, :wading)
        return
      }
    }
  }

  animal.death = :drowning
}

// A well-fed adult breeds with a mate that's near, or sets off toward one that's further away.
// Returns whether that took its turn.
fn Wildlife.court(edit self, index: Int, scene: Scene) -> Bool {
  mother = @creatures[index]
  if not mother.is_adult(scene.now) or mother.fullness() < fullness_to_breed { return false }
  if @find_mate(mother, courting_range, scene) is some(mate) {
    father = @creatures[mate]
    child = @creatures[index].bear(father, @next_id, scene.now, edit @rng)
    @creatures[mate].children += 1
    @creatures.push(child)
    @next_id += 1
    return true
  }

  if (scene.now + mother.id) % steps_per_call != 0 { return false }
  mate = @find_mate(mother, calling_range, scene) else return false
  @run_toward(index, @creatures[mate].place, 3)
  @creatures[index].activity = :courting
  true
}

// Of the mates within reach, an animal prefers the one whose diet is most like its own.
fn Wildlife.find_mate(self, seeker: Creature, range: Int, scene: Scene) -> Int? {
  var best: Int? = none, best_distance = Int.max_value()
  scene.everyone.each_near(seeker.place, range, index => {
    other = @creatures[index]
    if seeker.place.steps_to(other.place) > range or not seeker.accepts(other, scene.now) { return }
    distance = (seeker.genes.level(:diet) - other.genes.level(:diet)).abs()
    if distance < best_distance and scene.land.can_walk(seeker.place, other.place) {
      (best, best_distance) = (index, distance)
    }
  })

  best
}

// The way has to be dry.
fn Wildlife.run_toward(edit self, index: Int, goal: Place, steps: Int) {
  edit animal = @creatures[index]
  for _ in 0..steps { animal.place = animal.place.toward(goal) }
}

data Meal { food: Food, amount: Int, energy: Int }

// An animal eats one kind of food in a step.
fn Wildlife.best_meal(self, genes: Genome, place: Place) -> Meal {
  var best = Meal { food: :grass, amount: 0, energy: 0 }
  for food in Food.all {
    amount = min(@larder.amount(place, food) * body.reach(genes, food) / 100, body.bite(genes))
    if amount == 0 { continue }
    energy = body.nourishment(genes, food, amount)
    if energy > best.energy { best = Meal { food, amount, energy } }
  }

  best
}

table eating(food: Food) -> Activity {
  :grass   => :grazing
  :berries => :browsing
  :meat    => :scavenging
}

// Looks at a few places nearby, moves to the one with the best meal for the least discomfort, and
// eats there.
fn Wildlife.forage(edit self, index: Int, scene: Scene) {
  genes = @creatures[index].genes
  start = @creatures[index].place
  var place = start, meal = @best_meal(genes, start)
  var best_worth = meal.energy - body.strain(genes, scene.land.weather(start))
  for _ in 0..body.places_searched(genes) {
    other = start.offset(@rng.below(5) - 2, @rng.below(3) - 1) else continue
    if not scene.land.can_walk(start, other) { continue }
    other_meal = @best_meal(genes, other)
    worth = other_meal.energy - body.strain(genes, scene.land.weather(other))
    if worth >= best_worth { (place, meal, best_worth) = (other, other_meal, worth) }
  }

  @creatures[index].place = place
  @eat(index, meal)
}

fn Wildlife.eat(edit self, index: Int, meal: Meal) {
  edit animal = @creatures[index]
  room = body.reserve(animal.genes) - animal.energy
  if room <= 0 {
    animal.activity = :resting
    return
  }

  @larder.remove(animal.place, meal.food, meal.amount)
  animal.energy += min(meal.energy, room)
  animal.activity = if meal.energy * 4 < body.upkeep(animal.genes) {
    :searching
  } else {
    eating(meal.food)
  }
}
