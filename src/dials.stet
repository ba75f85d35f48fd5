// Turning the climate's dials.
part of app

pub fn App.turn(edit self, dial: Dial, direction: Direction) {
  next = @world().land.climate.turned(dial, direction) else {
    @notify("That dial goes no further.")
    return
  }

  islands_before = @world().land.island_count()
  @timelines.set_climate(next)
  islands = @world().land.island_count()
  @notify(
    if islands > islands_before and islands > 1 {
      "The land has split into {islands} islands."
    } else if islands != islands_before {
      "That leaves {islands.with_noun("island", "islands")}."
    } else {
      "Climate: {next.summary()}."
    }
  )
}

// Changes the rain in the valley that's nearest to the cursor.
pub fn App.turn_rain(edit self, direction: Direction) {
  @turn(:valley(@world().land.nearest_valley(@cursor)), direction)
}
