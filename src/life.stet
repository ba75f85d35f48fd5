// What the animals do in one step. Each acts on its genes and on what's around it, and nothing here
// ranks them: the ones that manage to eat and breed are the ones that leave children.
import random { Rng }
import ./body
import ./creature { Activity, Creature, SpeciesId, Step }
import ./crowd { Crowd }
import ./food { Food, Larder }
import ./genome { Genome }
import ./grid { Place }
import ./hunting
import ./land { Land }

// Everything that the animals change as they act.
pub data Wildlife { creatures: List<Creature>, larder: Larder, next_id: Size }

// What stays the same throughout a step.
data Scene { land: read Land, now: Step, everyone: Crowd, hunters: Crowd }

// The index has the hunters where they began the step, and one that's chasing has run since then.
fn Scene.each_hunter_near(self, place: Place, range: Int, visit: fn(Int)) {
  @hunters.each_near(place, range + hunting.longest_stride, visit)
}

const fullness_to_breed = 80
const courting_range = 3
const wading_range = 3
const herding_range = 2

// An animal with no mate in sight calls further afield, once in this many steps.
const steps_per_call = 4
const calling_range = 9

// It's one of the earlier animals, with the genes that it had, and it was in `species`.
pub spec fn was_among(animal: Creature, earlier: [Creature], species: SpeciesId) -> Bool {
  any was in earlier {
    creature.is_same_animal(animal, was) and was.species == species
  }
}

// It's the child of two of the earlier animals, who could breed and were in `species`.
pub spec fn was_born_to(animal: Creature, earlier: [Creature], species: SpeciesId) -> Bool {
  any mother in earlier {
    any father in earlier {
      creature.is_child_of(animal, mother, father) and mother.species == species
    }
  }
}

// It's a survivor or a newborn of `species`. There's no other way to be on the island.
pub spec fn comes_from(animal: Creature, earlier: Wildlife, species: SpeciesId) -> Bool {
  opaque

  was_among(animal, earlier.creatures, species)
    or (animal.id >= earlier.next_id and was_born_to(animal, earlier.creatures, species))
}

// Each of the earlier animals is still at its position in the list, and in its species. None has
// come back to life, or been wiped out.
spec fn keeps_everyone(later: [Creature], earlier: [Creature]) -> Bool {
  later.size >= earlier.size and every i in 0..earlier.size {
    creature.is_same_animal(later[i], earlier[i])
      and later[i].species == earlier[i].species
      and (earlier[i].death is none or later[i].death is not none)
      and (earlier[i].death is :wiped_out or later[i].death is not :wiped_out)
  }
}

spec fn has_same_animals(later: Wildlife, earlier: Wildlife) -> Bool {
  keeps_everyone(later.creatures, earlier.creatures)
    and later.creatures.size == earlier.creatures.size
    and later.next_id == earlier.next_id
}

spec fn has_one_birth(later: Wildlife, earlier: Wildlife, now: Step) -> Bool {
  if later.creatures.size != earlier.creatures.size + 1 { return false }
  child = later.creatures[earlier.creatures.size]
  keeps_everyone(later.creatures, earlier.creatures)
    and was_born_to(child, earlier.creatures, child.species)
    and child.born == now
    and child.death is none
    and child.id == earlier.next_id
    and later.next_id == earlier.next_id + 1
}

// Nobody's energy has changed but that of the animal at `index`, which has gained `gain` at most.
spec fn gains_at_most(later: [Creature], earlier: [Creature], index: Int, gain: Int) -> Bool {
  later.size >= earlier.size and every i in 0..earlier.size {
    gained = later[i].energy - earlier[i].energy
    if i == index { gained <= gain } else { gained == 0 }
  }
}

// Any newborn has some energy, and less than the animal at `index` has lost.
spec fn pays_for_birth(later: [Creature], earlier: [Creature], index: Int) -> Bool {
  every i in earlier.size..later.size {
    0 < later[i].energy < earlier[index].energy - later[index].energy
  }
}

spec fn is_within(range: Int, a: Place, b: Place) -> Bool {
  -range <= a.x - b.x <= range and -range <= a.y - b.y <= range
}

// Any newborn's mother is the animal at `index`, and its father was at most three places from her.
spec fn are_born_to_neighbors(later: [Creature], earlier: [Creature], index: Int) -> Bool {
  every i in earlier.size..later.size {
    any father in earlier {
      later[i].parents == (earlier[index].id, father.id)
        and is_within(3, earlier[index].place, father.place)
    }
  }
}

spec fn best_balance(genes: Genome) -> Int { body.fullest_meal(genes) - body.upkeep(genes) }

// If it's one of the earlier animals, it has paid its upkeep, and gained no more than the fullest
// meal that its own genes allow.
pub spec fn has_paid_its_way(animal: Creature, earlier: [Creature]) -> Bool {
  every was in earlier {
    was.id != animal.id or animal.energy <= was.energy + best_balance(was.genes)
  }
}

// Gives each animal a turn, and returns those that died.
pub fn Wildlife.live(edit self, land: Land, now: Step, edit rng: Rng) -> List<Creature> {
  proved require creature.are_numbered(@creatures, @next_id)
  proved require every animal in @creatures { animal.death is none }

  claim creature.are_numbered(@creatures, @next_id) and @next_id >= old @next_id
  claim every animal in @creatures {
    animal.death is none and comes_from(animal, old self, animal.species)
  }

  claim every animal in @creatures { has_paid_its_way(animal, old @creatures) }
  claim every animal in @creatures {
    animal.energy > 0 and (animal.id < old @next_id or animal.born == now)
  }

  claim every animal in result { animal.death is not none and animal.death is not :wiped_out }

  // Nobody goes missing.
  claim every was in old @creatures {
    was_among(was, @creatures, was.species) or was_among(was, result, was.species)
  }

  @larder.grow(land, now)
  scene = Scene {
    land,
    now,
    everyone: Crowd(@creatures, _ => true),
    hunters: Crowd(@creatures, animal => hunting.is_hunter(animal.genes)),
  }

  // The newborn are added at the end, and get their first turn in the next step.
  count = @creatures.size
  for index in 0..count {
    invariant keeps_everyone(@creatures, old @creatures)
    invariant creature.are_numbered(@creatures, @next_id) and @next_id >= old @next_id
    invariant every i in 0..count {
      was = (old @creatures)[i]
      @creatures[i].death is not none
        or @creatures[i].energy <= was.energy + if i < index { best_balance(was.genes) } else { 0 }
    }

    invariant every i in 0..index { @creatures[i].death is not none or @creatures[i].energy > 0 }
    invariant every i in count..@creatures.size {
      @creatures[i].born == now
        and @creatures[i].energy > 0
        and @creatures[i].death is not :wiped_out
        and @creatures[i].id >= old @next_id
        and was_born_to(@creatures[i], old @creatures, @creatures[i].species)
    }

    if @creatures[index].death is none { @take_turn(index, scene, edit rng) }
  }

  prove every animal in @creatures { comes_from(animal, old self, animal.species) }

  prove every animal in @creatures {
    animal.death is not none or has_paid_its_way(animal, old @creatures)
  }

  dead = @creatures.filter(animal => animal.death is not none)
  @creatures.retain(animal => animal.death is none)
  dead
}

spec fn dues(animal: Creature, land: Land) -> Int {
  if animal.death is not none { return 0 }
  body.upkeep(animal.genes) + body.strain(animal.genes, land.weather(animal.place))
}

fn Wildlife.take_turn(edit self, index: Int, scene: Scene, edit rng: Rng) {
  claim has_same_animals(self, old self) or has_one_birth(self, old self, scene.now)
  claim pays_for_birth(@creatures, old @creatures, index)
  claim are_born_to_neighbors(@creatures, old @creatures, index)
  claim @creatures[index].energy > 0 or @creatures[index].death is not none

  // An animal that lives through its turn has paid for the weather where it stands, too.
  claim gains_at_most(
    @creatures,
    old @creatures,
    index,
    body.fullest_meal(@creatures[index].genes) - dues(@creatures[index], scene.land),
  )

  if not scene.land.is_dry(@creatures[index].place) {
    @wade(index, scene)
  } else if not @flee(index, scene, edit rng) and not @court(index, scene, edit rng) {
    pasture = @choose_pasture(index, scene, edit rng)
    if not @hunt(index, pasture.meal, scene, edit rng) { @forage(index, pasture) }
  }

  edit animal = @creatures[index]
  if animal.death is not none { return }
  animal.endure(scene.land.weather(animal.place), scene.now)
  if animal.death is not none { @larder.add_meat(animal.place, animal.carcass(scene.now)) }
}

// An animal that the sea has reached scrambles to the nearest shore, or drowns.
fn Wildlife.wade(edit self, index: Int, scene: Scene) {
  claim has_same_animals(self, old self)
  claim gains_at_most(@creatures, old @creatures, index, 0)

  edit animal = @creatures[index]
  for distance in 1..=wading_range {
    for south in -distance..=distance {
      for east in -distance..=distance {
        shore = animal.place.offset(east, south) else continue
        if scene.land.is_dry(shore) {
          (animal.place, animal.activity) = (shore, :wading)
          return
        }
      }
    }
  }

  animal.death = :drowning
}

// An animal that notices a hunter runs from it, and goes without food for that step. Returns
// whether it ran.
fn Wildlife.flee(edit self, index: Int, scene: Scene, edit rng: Rng) -> Bool {
  claim has_same_animals(self, old self)
  claim gains_at_most(@creatures, old @creatures, index, 0)
  claim @creatures[index].energy == (old @creatures)[index].energy

  threat = @nearest_threat(@creatures[index], scene) else return false
  edit animal = @creatures[index]
  if rng.below(100) >= hunting.alertness(animal.genes) { return false }
  for _ in 0..hunting.stride(animal.genes) {
    from = animal.place
    for (east, south) in grid.directions {
      next = from.offset(east, south) else continue
      is_further = next.squared_distance(threat) > animal.place.squared_distance(threat)
      if is_further and scene.land.is_dry(next) { animal.place = next }
    }
  }

  animal.activity = :fleeing
  true
}

fn Wildlife.nearest_threat(self, animal: Creature, scene: Scene) -> Place? {
  var nearest: Place? = none, range = hunting.alarm_range
  scene.each_hunter_near(animal.place, range, index => {
    other = @creatures[index]
    steps = animal.place.steps_to(other.place)
    if steps <= range
        and other.death is none
        and other.activity is :chasing
        and hunting.can_prey_on(other.genes, animal.genes) {
      (nearest, range) = (other.place, steps)
    }
  })

  nearest
}

// A hungry hunter goes after the nearest prey that it can see, if that promises more than the meal
// that it's sure of, and strikes if it gets there. Returns whether that took its turn.
fn Wildlife.hunt(edit self, index: Int, sure_meal: Meal, scene: Scene, edit rng: Rng) -> Bool {
  claim has_same_animals(self, old self)
  claim gains_at_most(
    @creatures,
    old @creatures,
    index,
    if result { body.fullest_meal(@creatures[index].genes) } else { 0 },
  )

  hunter = @creatures[index]
  if not hunting.is_hunter(hunter.genes) or not hunter.is_hungry() { return false }
  if sure_meal.food is :meat and sure_meal.energy > body.upkeep(hunter.genes) { return false }
  target = @spot_prey(hunter, scene, edit rng) else return false
  prey = @creatures[target]
  rivals = @rivals(index, scene)
  odds = hunting.kill_chance(hunter.genes, prey.genes, hunting.Strike { rivals })
  prize = body.nourishment(hunter.genes, :meat, prey.carcass(scene.now))
  if prize * odds / 100 <= sure_meal.energy { return false }

  @run_toward(index, prey.place, hunting.stride(hunter.genes))
  is_kill =
    @creatures[index].place == prey.place and @strike(index, target, rivals, scene, edit rng)

  // After a miss, it makes do with whatever is at its feet.
  @eat(index, @best_meal(hunter.genes, @creatures[index].place))
  @creatures[index].activity = if is_kill { :feasting } else { :chasing }
  true
}

// Returns whether the prey was killed.
fn Wildlife.strike(
  edit self,
  index: Int,
  target: Int,
  rivals: Size,
  scene: Scene,
  edit rng: Rng,
) -> Bool {
  claim has_same_animals(self, old self)
  claim gains_at_most(@creatures, old @creatures, index, 0)

  @creatures[index].activity = :chasing
  strike = hunting.Strike {
    has_company: @has_company(target, @creatures[target].place, scene),
    is_noticed: @flee(target, scene, edit rng),
    rivals,
  }

  prey = @creatures[target].genes
  if rng.below(100) >= hunting.kill_chance(@creatures[index].genes, prey, strike) { return false }
  @creatures[target].death = :hunters
  @larder.add_meat(@creatures[index].place, @creatures[target].carcass(scene.now))
  true
}

// Returns the nearest prey that a hunter picks out, unless there are few enough for all to hide.
fn Wildlife.spot_prey(self, hunter: Creature, scene: Scene, edit rng: Rng) -> Int? {
  var nearest: Int? = none, nearest_steps = hunting.sight_range + 1, count = 0
  scene.everyone.each_near(hunter.place, hunting.sight_range, index => {
    other = @creatures[index]
    steps = hunter.place.steps_to(other.place)
    if steps > hunting.sight_range or other.death is not none { return }
    if not hunting.can_prey_on(hunter.genes, other.genes) { return }
    count += 1
    if steps >= nearest_steps or not scene.land.can_walk(hunter.place, other.place) { return }
    if rng.below(100) < hunting.visibility(other.genes, scene.land.weather(other.place)) {
      (nearest, nearest_steps) = (index, steps)
    }
  })

  if count > hunting.hiding_places { nearest } else { none }
}

fn Wildlife.rivals(self, index: Int, scene: Scene) -> Size {
  place = @creatures[index].place
  var count = 0
  scene.each_hunter_near(place, hunting.territory, other => {
    is_rival = @creatures[other].activity is :chasing | :feasting
    if is_rival
        and other != index
        and place.steps_to(@creatures[other].place) <= hunting.territory {
      count += 1
    }
  })

  count
}

// Whether it would be beside one of its own kind there. That both protects it and costs it.
fn Wildlife.has_company(self, index: Int, place: Place, scene: Scene) -> Bool {
  @companion(index, place, 1, scene) is not none
}

// Returns where one of its own kind is, if there's any within range of the place.
fn Wildlife.companion(self, index: Int, place: Place, range: Int, scene: Scene) -> Place? {
  animal = @creatures[index]
  found = try scene.everyone.first_near(place, range, other_index => {
    other = @creatures[other_index]
    place.steps_to(other.place) <= range and animal.accepts(other, scene.now)
  })

  @creatures[found].place
}

// A well-fed adult breeds with a mate that's near, or sets off toward one that's further away.
// Returns whether that took its turn.
fn Wildlife.court(edit self, index: Int, scene: Scene, edit rng: Rng) -> Bool {
  claim has_same_animals(self, old self) or (result and has_one_birth(self, old self, scene.now))
  claim pays_for_birth(@creatures, old @creatures, index)
  claim gains_at_most(@creatures, old @creatures, index, 0)
  claim are_born_to_neighbors(@creatures, old @creatures, index)

  mother = @creatures[index]
  if not mother.is_adult(scene.now) or mother.fullness() < fullness_to_breed { return false }
  if @find_mate(mother, courting_range, scene) is some(mate) {
    father = @creatures[mate]
    child = @creatures[index].bear(father, @next_id, scene.now, edit rng)
    @creatures[mate].children += 1
    @creatures.push(child)
    @next_id += 1
    return true
  }

  if (scene.now + mother.id) % steps_per_call != 0 { return false }
  mate = @find_mate(mother, calling_range, scene) else return false
  @run_toward(index, @creatures[mate].place, 3)
  @creatures[index].activity = :courting
  true
}

// Of the mates within reach, an animal prefers the one whose diet is most like its own.
fn Wildlife.find_mate(self, seeker: Creature, range: Int, scene: Scene) -> Int? {
  proved require scene.now - seeker.born >= body.adult_age(seeker.genes)

  claim if result is some(mate) {
    0 <= mate < @creatures.size
      and creature.could_mate(seeker, @creatures[mate], scene.now)
      and is_within(range, seeker.place, @creatures[mate].place)
  }

  var best: Int? = none, best_distance = Int.max_value()
  scene.everyone.each_near(seeker.place, range, index => {
    other = @creatures[index]
    if seeker.place.steps_to(other.place) > range or not seeker.accepts(other, scene.now) { return }
    distance = (seeker.genes.level(:diet) - other.genes.level(:diet)).abs()
    if distance < best_distance and scene.land.can_walk(seeker.place, other.place) {
      (best, best_distance) = (index, distance)
    }
  })

  best
}

// The way has to be dry.
fn Wildlife.run_toward(edit self, index: Int, goal: Place, steps: Int) {
  claim has_same_animals(self, old self)
  claim gains_at_most(@creatures, old @creatures, index, 0)

  edit animal = @creatures[index]
  for _ in 0..steps { animal.place = animal.place.toward(goal) }
}

data Meal { food: Food, amount: Int, energy: Int }

// An animal eats one kind of food in a step.
fn Wildlife.best_meal(self, genes: Genome, place: Place) -> Meal {
  claim result.energy == body.nourishment(genes, result.food, result.amount)
  claim result.energy <= body.fullest_meal(genes)

  var best = Meal { food: :grass, amount: 0, energy: 0 }
  for food in Food.all {
    amount = min(@larder.amount(place, food) * body.reach(genes, food) / 100, body.bite(genes))
    if amount == 0 { continue }
    energy = body.nourishment(genes, food, amount)
    if energy > best.energy { best = Meal { food, amount, energy } }
  }

  best
}

table eating(food: Food) -> Activity {
  :grass   => :grazing
  :berries => :browsing
  :meat    => :scavenging
}

data Pasture { place: Place, meal: Meal, has_company: Bool }

// Looks at a few places nearby, and returns the one that appeals most.
fn Wildlife.choose_pasture(self, index: Int, scene: Scene, edit rng: Rng) -> Pasture {
  claim result.meal.energy <= body.fullest_meal(@creatures[index].genes)

  genes = @creatures[index].genes
  start = @creatures[index].place
  var place = start, meal = @best_meal(genes, start)
  companion = @companion(index, start, herding_range, scene)
  var best_worth = appeal(genes, meal, start, companion, scene)
  for _ in 0..body.places_searched(genes) {
    other = start.offset(rng.below(5) - 2, rng.below(3) - 1) else continue
    if not scene.land.can_walk(start, other) { continue }
    other_meal = @best_meal(genes, other)
    worth = appeal(genes, other_meal, other, companion, scene)
    if worth >= best_worth { (place, meal, best_worth) = (other, other_meal, worth) }
  }

  Pasture { place, meal, has_company: @has_company(index, place, scene) }
}

fn Wildlife.forage(edit self, index: Int, pasture: Pasture) {
  claim has_same_animals(self, old self)
  claim gains_at_most(
    @creatures,
    old @creatures,
    index,
    max(pasture.meal.energy, 0)
      - if pasture.has_company { body.jostling(@creatures[index].genes) } else { 0 },
  )

  @creatures[index].place = pasture.place
  @eat(index, pasture.meal)
  edit animal = @creatures[index]
  if pasture.has_company { animal.energy -= body.jostling(animal.genes) }
}

// How good a place looks to an animal, in energy. One that herds will pass up food to have company.
fn appeal(genes: Genome, meal: Meal, place: Place, companion: Place?, scene: Scene) -> Int {
  is_beside = companion is some(other) and place.steps_to(other) <= 1
  company = if is_beside { genes.level(:herding) } else { 0 }
  meal.energy - body.strain(genes, scene.land.weather(place)) + company
}

fn Wildlife.eat(edit self, index: Int, meal: Meal) {
  claim has_same_animals(self, old self)
  claim gains_at_most(@creatures, old @creatures, index, max(meal.energy, 0))

  edit animal = @creatures[index]
  room = body.reserve(animal.genes) - animal.energy
  if room <= 0 {
    animal.activity = :resting
    return
  }

  @larder.remove(animal.place, meal.food, meal.amount)
  animal.energy += min(meal.energy, room)
  animal.activity = if meal.energy * 4 < body.upkeep(animal.genes) {
    :searching
  } else {
    eating(meal.food)
  }
}
