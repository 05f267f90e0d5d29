// A player for tests, who types keys and reads the screen. A Session runs the view with no
// terminal.
import extra/term_ui as ui
import ./app { App }
import ./built_in
import ./screens { full_size }
import ./view

pub data Player { app: App, session: ui.Session = ui.Session.new(full_size) }

pub fn Player.new() -> Player { Player { app: App.new(built_in.all_scenes()) } }

// Returns the text on the screen after these keys are typed, as if with a pause after each Esc.
pub fn Player.press(edit self, keys: Str) -> Text {
  @session.send_keys(keys, uses_alt: false)
  @session.render((edit provider) => with ui.View = edit provider { view.show(edit @app) }).text()
}

pub fn screen_after(keys: Str) -> Text {
  var player = Player.new()
  player.press(keys)
}
