// The state of the interface, and what the user can do to it. This module draws nothing.
import ./chart { Chart }
import ./climate { Dial, Direction }
import ./creature { Creature, SpeciesId }
import ./grid { Place }
import ./save_file { SaveFile }
import ./save_format { Stored }
import ./timelines { Timelines }
import ./world { World, year_of }

// At each beat, the world takes this many steps.
pub table Speed | title: Str   | beat: Duration | steps: Int {
  stroll        | "slow"       | 400ms          | 1
  walk          | "steady"     | 125ms          | 1
  trot          | "1 year/s"   | 125ms          | 3
  gallop        | "5 years/s"  | 100ms          | 12
  race          | "25 years/s" | 100ms          | 60
}

pub type Screen =
  | map
  | chart
  | tree
  | help
  | timelines
  // The selected species beside this other one.
  | comparison(SpeciesId)

// The year to go back to. A digit replaces one that's just been offered or refused.
pub data YearEntry { digits: Text, state: EntryState }
pub type EntryState = offered | typed | refused

// Time stands still while one of these is being asked.
pub type Question = quit | reload | year(YearEntry) | erase | wipe_out

// `shown_at` is when it reached the screen. So each new one has its own time, whatever it says.
pub data Notice { text: Text, shown_at: Duration? = none }

// What to do about a dead island.
pub const way_back = "Press b to go back."
const all_dead = "Nothing is left alive. {way_back}"

pub data App {
  timelines: Timelines,
  file: SaveFile = SaveFile(),
  question: Question? = none,
  screen: Screen = :map,
  chart: Chart = Chart {},
  // The species that's selected in the tree.
  selected: SpeciesId = 0,
  // The position of the one that's selected in the list of timelines.
  selected_timeline: Size = 0,
  speed: Speed = :walk,
  is_paused: Bool = false,
  cursor: Place = Place { x: 38, y: 25 },
  is_zoomed: Bool = false,
  // The animal that's being followed, as it is now or as it was when it died.
  followed: Creature? = none,
  // The latest thing that the user should know.
  notice: Notice? = none,
}

pub fn App.new(seed: Int) -> App {
  App {
    timelines: Timelines(seed),
    notice: Notice {
      text: "A new island. Turn the dials above, press 5 to race ahead, or ? for help.",
    },
  }
}

// A world that's loaded starts paused, at the moment when it was saved or kept.
pub fn App.resumed(stored: Stored, take file: SaveFile) -> App {
  timelines = stored.newest()
  year = timelines.world().year()
  text = if stored.unsaved is none {
    "Resumed in year {year}. {how_to_go_on(timelines.world())}"
  } else {
    advice = how_to_go_on(timelines.world(), "Space carries on.")
    "Resumed in year {year}, unsaved. The save is of year {stored.save.world().year()}. {advice}"
  }

  App { timelines, file, is_paused: true, notice: Notice { text } }
}

fn how_to_go_on(world: World, if_alive: Str = "Press space to carry on.") -> Text {
  if world.creatures().is_empty() { way_back } else { if_alive }
}

// The world of the running timeline.
pub fn App.world(self) -> read World { @timelines.world() }

pub fn App.is_running(self) -> Bool { not @is_paused and @question is none }

pub fn App.notify(edit self, take text: Text) { @notice = Notice { text } }

// A screen's key opens it, or goes back to the map if it's open already.
pub fn App.toggle(edit self, screen: Screen) {
  @screen = if @screen == screen { :map } else { screen }
}

pub fn App.set_speed(edit self, speed: Speed) { (@speed, @is_paused) = (speed, false) }

// Runs the world for one beat.
pub fn App.advance(edit self) {
  news = @timelines.run(@speed.steps)
  @keep_up(news.flat_map(events => events.dead))
  for events in news {
    for id in events.arisen { @notify(birth_notice(@world(), id)) }
    for id in events.ended { @notify(extinction_notice(@world(), id)) }
    if not events.ended.is_empty() and @world().creatures().is_empty() { @is_paused = true }
  }
}

fn birth_notice(world: World, id: SpeciesId) -> Text {
  origin = world.tree.species[id].origin
  parent = origin.parent else panic("a new species has a parent")
  "Year {year_of(origin.step)}: the {origin.name} has branched off from the {world.tree.name(parent)}."
}

fn extinction_notice(world: World, id: SpeciesId) -> Text {
  death = "last {world.tree.name(id)} has died."

  // A dead island is paused, so the top row has the year, and there's no room for it here.
  if world.creatures().is_empty() { return "The {death} {all_dead}" }
  ending = world.tree.species[id].ending else panic("it has died out")
  "Year {year_of(ending.step)}: the {death}"
}

fn App.keep_up(edit self, dead: [Creature]) {
  followed = @followed else return
  if followed.death is not none { return }
  latest = @world().creatures().first_where(animal => animal.id == followed.id)
    else dead.first_where(animal => animal.id == followed.id)
    else panic("an animal is either alive or among the dead")
  (@followed, @cursor) = (latest, latest.place)
}

// The youngest living child of the animal that's being followed.
pub fn App.heir(self) -> Creature? {
  parent = try @followed
  @world().creatures().last_where(animal => {
    animal.parents is some((mother, father)) and (mother == parent.id or father == parent.id)
  })
}

// Follows the animal that's nearest to the cursor. If one is being followed already, it moves on to
// that one's youngest child, or else to its nearest neighbor.
pub fn App.follow_next(edit self) {
  others = @world().creatures().filter(animal => some(animal.id) != @followed?.id)
  next = @heir() else others.min_by(animal => animal.place.squared_distance(@cursor))
  if next is some(animal) { @follow(animal) } else { @notify("There's nobody to follow.") }
}

// A whole life would go by in a blink at any higher speed.
fn App.follow(edit self, animal: Creature) {
  if @followed is none { (@is_zoomed, @speed) = (true, :stroll) }
  (@followed, @cursor) = (animal, animal.place)
}

pub fn App.stop_following(edit self) { (@followed, @is_zoomed) = (none, false) }

// Moves the selection up or down the tree's rows, as far as it can go.
pub fn App.move_selection(edit self, rows: Int) {
  order = @world().tree.in_order()
  position = order.find(@selected) else panic("every species is in the tree")
  @selected = order[(position + rows).clamp(0, order.size - 1)]
}

pub fn App.select_parent(edit self) {
  if @world().tree.parent(@selected) is some(parent) { @selected = parent }
}

// Goes on down the tree to a living species, and round to the top if need be.
pub fn App.select_next_living(edit self) {
  order = @world().tree.in_order()
  position = order.find(@selected) else panic("every species is in the tree")
  onward = order[position + 1..] + order[..position]
  if onward.first_where(id => @world().tree.is_living(id)) is some(id) { @selected = id }
}

// Sets the selected species beside the one that's a row up or down from `from` in the tree.
pub fn App.compare_with_next(edit self, from: SpeciesId, rows: Int) {
  order = @world().tree.in_order()
  if order.size == 1 {
    @notify("There's only one species so far.")
    return
  }

  var position = order.find(from) else panic("every species is in the tree")
  loop {
    position = (position + rows).floor_mod(order.size)
    if order[position] != @selected { break }
  }

  @screen = :comparison(order[position])
}

// Goes to the map, and follows the youngest member of the selected species.
pub fn App.follow_selected(edit self) {
  animal = @world().members(@selected).last() else {
    @notify("The {@world().tree.name(@selected)} is extinct.")
    return
  }

  (@screen, @followed) = (:map, none)
  @follow(animal)
}

pub fn App.ask_to_wipe_out(edit self) {
  if @world().tree.is_living(@selected) {
    @question = :wipe_out
  } else {
    @notify("The {@world().tree.name(@selected)} is extinct already.")
  }
}

pub fn App.wipe_out_selected(edit self) {
  dead = @timelines.wipe_out(@selected)
  @keep_up(dead)
  var news = "You wiped out the {@world().tree.name(@selected)}."
  if @world().creatures().is_empty() { (news, @is_paused) = ("{news} {all_dead}", true) }
  @notify(news)
}

// The cursor stops at the edge of the map.
pub fn App.move_cursor(edit self, east: Int, south: Int) {
  @followed = none
  stride = if @is_zoomed { 1 } else { 2 }
  if @cursor.offset(east * stride, south * stride) is some(next) { @cursor = next }
}

pub fn App.turn(edit self, dial: Dial, direction: Direction) {
  next = @world().land.climate.turned(dial, direction) else {
    @notify("That dial goes no further.")
    return
  }

  islands_before = @world().land.island_count()
  @timelines.set_climate(next)
  islands = @world().land.island_count()
  @notify(
    if islands > islands_before and islands > 1 {
      "The land has split into {islands} islands."
    } else if islands != islands_before {
      "That leaves {islands.with_noun("island", "islands")}."
    } else {
      "Climate: {next.summary()}."
    }
  )
}

// Changes the rain in the valley that's nearest to the cursor.
pub fn App.turn_rain(edit self, direction: Direction) {
  @turn(:valley(@world().land.nearest_valley(@cursor)), direction)
}

pub fn App.ask_for_year(edit self) {
  earliest = @timelines.earliest_year() else {
    @notify("There's no year to go back to yet. The first will be year {@world().year() + 1}.")
    return
  }

  if @timelines.is_full() {
    @notify("There are eight timelines. Erase a timeline first: press v, and then e.")
    return
  }

  @question = :year(YearEntry { digits: "{max(@year_to_offer(), earliest)}", state: :offered })
}

const years_before_ending = 25

fn App.year_to_offer(self) -> Int {
  if @screen is :tree and @world().tree.species[@selected].ending is some(ending) {
    return year_of(ending.step) - years_before_ending
  }

  year_of(@world().chronicle.climate_changes.last()?.step else 0)
}

pub fn App.go_back(edit self, year: Size) {
  @timelines.go_back(year)
  @enter_timeline()
  @notify(
    "Timeline {@timelines.current().number} begins in year {year}. Space runs it, and v lists the timelines."
  )
}

pub fn App.toggle_timelines(edit self) {
  @toggle(:timelines)
  @selected_timeline = @timelines.running
}

// Moves the selection up or down the list, as far as it can go.
pub fn App.move_timeline_selection(edit self, rows: Int) {
  @selected_timeline = (@selected_timeline + rows).clamp(0, @timelines.all.size - 1)
}

pub fn App.selected_number(self) -> Size { @timelines.all[@selected_timeline].number }

pub fn App.resume_selected(edit self) {
  if @selected_timeline != @timelines.running {
    @timelines.resume(@selected_timeline)
    @enter_timeline()
  }

  (@screen, @is_paused) = (:map, true)
  @notify(
    "Resumed timeline {@selected_number()} in year {@world().year()}. {how_to_go_on(@world())}"
  )
}

pub fn App.ask_to_erase(edit self) {
  if @selected_timeline == @timelines.running {
    @notify("Timeline {@selected_number()} is running, so it can't be erased.")
  } else {
    @question = :erase
  }
}

pub fn App.erase_selected(edit self) {
  @notify("Erased timeline {@selected_number()}.")
  @timelines.erase(@selected_timeline)
  @selected_timeline = min(@selected_timeline, @timelines.all.size - 1)
}

// The animals and species of the timeline that was left may not be in this one.
fn App.enter_timeline(edit self) {
  if @followed is not none { @stop_following() }
  if @screen is :comparison(_) { @screen = :tree }
  (@selected, @selected_timeline, @is_paused) = (0, @timelines.running, true)
}
