// What tests in other files need of main.stet.

// What a start does before the screen opens.
pub fn start(seed: Int?) -> App { open("island.world", seed) }

// What a signal does after the screen has closed.
pub fn close(edit app: App) { keep_running_world(edit app, "island.world") }
