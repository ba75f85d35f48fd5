// Going back to a year, and selecting a timeline to resume or erase.
part of app

pub fn App.ask_for_year(edit self) {
  earliest = @timelines.earliest_year() else {
    @notify("There's no year to go back to yet. The first will be year {@world().year() + 1}.")
    return
  }

  if @timelines.is_full() {
    @notify("There are eight timelines. Erase a timeline first: press v, and then e.")
    return
  }

  @question = :year(YearEntry { digits: "{max(@year_to_offer(), earliest)}", state: :offered })
}

const years_before_ending = 25

fn App.year_to_offer(self) -> Int {
  if @screen is :tree and @world().tree.species[@selected].ending is some(ending) {
    return year_of(ending.step) - years_before_ending
  }

  year_of(@world().chronicle.climate_changes.last()?.step else 0)
}

pub fn App.go_back(edit self, year: Size) {
  @timelines.go_back(year)
  @enter_timeline()
  @notify(
    "Timeline {@timelines.current().number} begins in year {year}. Space runs it, and v lists the timelines."
  )
}

pub fn App.toggle_timelines(edit self) {
  @toggle(:timelines)
  @selected_timeline = @timelines.running
}

// Moves the selection up or down the list, as far as it can go.
pub fn App.move_timeline_selection(edit self, rows: Int) {
  @selected_timeline = (@selected_timeline + rows).clamp(0, @timelines.all.size - 1)
}

pub fn App.selected_number(self) -> Size { @timelines.all[@selected_timeline].number }

pub fn App.resume_selected(edit self) {
  if @selected_timeline != @timelines.running {
    @timelines.resume(@selected_timeline)
    @enter_timeline()
  }

  (@screen, @is_paused) = (:map, true)
  @notify(
    "Resumed timeline {@selected_number()} in year {@world().year()}. {news.how_to_go_on(@world())}"
  )
}

pub fn App.ask_to_erase(edit self) {
  if @selected_timeline == @timelines.running {
    @notify("Timeline {@selected_number()} is running, so it can't be erased.")
  } else {
    @question = :erase
  }
}

pub fn App.erase_selected(edit self) {
  @notify("Erased timeline {@selected_number()}.")
  @timelines.erase(@selected_timeline)
  @selected_timeline = min(@selected_timeline, @timelines.all.size - 1)
}

// The animals and species of the timeline that was left may not be in this one.
fn App.enter_timeline(edit self) {
  if @followed is not none { @stop_following() }
  if @screen is :comparison(_) { @screen = :tree }
  (@selected, @selected_timeline, @is_paused) = (0, @timelines.running, true)
}
