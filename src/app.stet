// The state of the interface. Each part has what the user can do to it in one feature. This module
// draws nothing.
part dials, following, timeline_actions, tree_actions

import ./chart { Chart }
import ./climate { Dial, Direction }
import ./creature { Creature, SpeciesId }
import ./grid { Place }
import ./news
import ./save_file { SaveFile }
import ./save_format { Stored }
import ./timelines { Timelines }
import ./world { World, year_of }

// At each beat, the world takes this many steps.
pub table Speed | title: Str   | beat: Duration | steps: Int {
  stroll        | "slow"       | 400ms          | 1
  walk          | "steady"     | 125ms          | 1
  trot          | "1 year/s"   | 125ms          | 3
  gallop        | "5 years/s"  | 100ms          | 12
  race          | "25 years/s" | 100ms          | 60
}

pub type Screen =
  | map
  | chart
  | tree
  | help
  | timelines
  // The selected species beside this other one.
  | comparison(SpeciesId)

// The year to go back to. A digit replaces one that's just been offered or refused.
pub data YearEntry { digits: Text, state: EntryState }
pub type EntryState = offered | typed | refused

// Time stands still while one of these is being asked.
pub type Question = quit | reload | year(YearEntry) | erase | wipe_out

// `shown_at` is when it reached the screen. So each new one has its own time, whatever it says.
pub data Notice { text: Text, shown_at: Duration? = none }

pub data App {
  timelines: Timelines,
  file: SaveFile = SaveFile(),
  question: Question? = none,
  screen: Screen = :map,
  chart: Chart = Chart {},
  // The species that's selected in the tree.
  selected: SpeciesId = 0,
  // The position of the one that's selected in the list of timelines.
  selected_timeline: Size = 0,
  speed: Speed = :walk,
  is_paused: Bool = false,
  cursor: Place = Place { x: 38, y: 25 },
  is_zoomed: Bool = false,
  // The animal that's being followed, as it is now or as it was when it died.
  followed: Creature? = none,
  // The latest thing that the user should know.
  notice: Notice? = none,
}

pub fn App.new(seed: Int) -> App {
  App {
    timelines: Timelines(seed),
    notice: Notice {
      text: "A new island. Turn the dials above, press 5 to race ahead, or ? for help.",
    },
  }
}

// A world that's loaded starts paused, at the moment when it was saved or kept.
pub fn App.resumed(stored: Stored, take file: SaveFile) -> App {
  timelines = stored.newest()
  year = timelines.world().year()
  text = if stored.unsaved is none {
    "Resumed in year {year}. {news.how_to_go_on(timelines.world())}"
  } else {
    advice = news.how_to_go_on(timelines.world(), "Space carries on.")
    "Resumed in year {year}, unsaved. The save is of year {stored.save.world().year()}. {advice}"
  }

  App { timelines, file, is_paused: true, notice: Notice { text } }
}

// The world of the running timeline.
pub fn App.world(self) -> read World { @timelines.world() }

pub fn App.is_running(self) -> Bool { not @is_paused and @question is none }

pub fn App.notify(edit self, take text: Text) { @notice = Notice { text } }

// A screen's key opens it, or goes back to the map if it's open already.
pub fn App.toggle(edit self, screen: Screen) {
  @screen = if @screen == screen { :map } else { screen }
}

pub fn App.set_speed(edit self, speed: Speed) { (@speed, @is_paused) = (speed, false) }

// Runs the world for one beat.
pub fn App.advance(edit self) {
  steps = @timelines.run(@speed.steps)
  @keep_up(steps.flat_map(events => events.dead))
  for events in steps {
    for id in events.arisen { @notify(news.birth(@world(), id)) }
    for id in events.ended { @report_ending(news.extinction(@world(), id)) }
  }
}

// Says that a species has ended. If it was the last, this pauses, and says what to do.
fn App.report_ending(edit self, take text: Text) {
  advice = news.way_back(@world()) else return @notify(text)
  @is_paused = true
  @notify("{text} Nothing is left alive. {advice}")
}
