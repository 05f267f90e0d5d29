// A player and a designer for tests, who type keys and get back the screen. A Session runs a view
// with no terminal.
import colors
import screen_io { ScreenIo }
import extra/term_ui as ui
import ./app { App }
import ./built_in
import ./samples
import ./scene_files { SceneFile }
import ./screens { full_size }
import ./view
import ./workshop { Workshop }
import ./workshop_view

// Returns the text that a view shows after these keys are typed, as if with a pause after each Esc.
fn press_in(edit session: ui.Session, keys: Str, show: fn(edit ui.ViewProvider)) -> Text {
  session.send_keys(keys, uses_alt: false)
  session.render(show).text()
}

pub data Player { app: App, session: ui.Session = ui.Session.new(full_size) }

pub fn Player.new() -> Player { Player { app: App.new(built_in.all_scenes()) } }

pub fn Player.press(edit self, keys: Str) -> Text {
  press_in(edit @session, keys, (edit provider) => with ui.View = edit provider {
    view.show(edit @app)
  })
}

// Returns the screen of a new game, after these keys.
pub fn screen_after(keys: Str) -> Text {
  var player = Player.new()
  player.press(keys)
}

// A test that has one of these provides a fake disk, and `Unwatched` as its terminal.
pub data Designer {
  shop: Workshop,
  file: SceneFile,
  session: ui.Session = ui.Session.new(full_size),
}

// Opens the design that `file` is the text of, to be saved as scene.txt.
pub fn designer_of(file: Str) -> Designer {
  Designer {
    shop: Workshop.new(samples.design(file)),
    file: scene_files.load_or_begin("scene.txt").1,
  }
}

pub fn Designer.press(edit self, keys: Str) -> Text {
  press_in(edit @session, keys, (edit provider) => with ui.View = edit provider {
    workshop_view.show(edit @shop, edit @file)
  })
}

// A search is announced straight to the terminal. commands.tests looks at that.
pub data Unwatched {}

pub Unwatched is ScreenIo {
  fn size(self) -> (Int, Int) { full_size }
  fn palette(self) -> colors.ColorSupport { :true_color }
  fn is_full_screen(self) -> Bool { true }
  fn hold(self) {}
  fn release(self) {}
  fn draw(self, _text: Str) -> ScreenIo.draw { :done }
  fn write(self, _text: Str) {}
  fn read(self, _max_bytes: Size) -> ScreenIo.read { :closed }
  fn wait_for_resize(self) -> ScreenIo.wait_for_resize { :resized }
  fn suspend(self) -> ScreenIo.suspend { :unavailable }
}
