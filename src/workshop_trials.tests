// Tests the workshop's p: its verdict, and the trial of a design that has a par.
import io
import random
import screen_io { ScreenIo }
import system { FakeDisk }
import ./app { App }
import ./keystrokes { down, enter, escape, left, right, up }
import ./players { Player, Unwatched, designer_of }
import ./samples { design, ford, no_boat, shut_yard }
import ./screens { help_seen, speech_seen }

with ScreenIo = Unwatched {}, Fs, Disk, FileInfo, FileControl = FakeDisk.new()

test "a scene with no way is mended, played, saved, and brought back by undo" {
  var designer = designer_of(no_boat)
  refused = designer.press("p")
  expect speech_seen(refused) == "There's no way to shelter in this scene."
    and refused.contains("Workshop")

  trial = designer.press("{down.repeat(4)}{right.repeat(3)}x coat{enter}p")
  expect trial.contains("Moves 0  Par 3") and trial.contains("Esc back to the design")
  expect designer.press(" oo  ").contains("B │ O │ A │ T")

  back = designer.press(escape)
  expect back.contains("B │ A │ T") and back.contains("[C]│ O │ A │ T")
  expect speech_seen(back) == "This scene is par 3." and Fs.files.is_empty()
  _ = designer.press("s")
  expect io.read_text("scene.txt") == ford

  expect designer.press("uu").contains("[R]│ O │ C │ K")
  expect designer.press("q").contains("Quit without saving?")
}

test "p stays in the workshop if it can't tell" {
  set_time_limit(120s)
  var designer = designer_of(shut_yard)
  for keys in ["p", "p".repeat(29), "{down}p", "t II{enter}p"] {
    expect speech_seen(designer.press(keys)).starts_with("I can't tell")
      and designer.shop.mode is :designing
  }
}

test "p's verdict outlasts a new title, and follows a removal and its undo" {
  var designer = designer_of(ford)
  expect designer.press("p oo  ").contains("Moves 1  Par 3")
  retitled = designer.press("{escape}t II{enter}p")
  expect retitled.contains("PLACE   The Ford II") and retitled.contains("Moves 0  Par 3")
  expect speech_seen(designer.press("{escape}xp")) == "There's no way to shelter in this scene."
  expect designer.press("up").contains("Par 3")
}

test "p plays with the new title and story, and there t and w do nothing" {
  io.save("scene.txt", ford)
  var designer = designer_of(ford)
  (keys, story) = each(
    ("", "I need something that floats."),
    ("w Now!{enter}", "I need something that floats. Now!"),
  )
  trial = designer.press("t II{enter}{keys}p")
  expect trial.contains("PLACE   The Ford II") and trial.contains("1 The Ford II")
  expect trial.contains("Par 3") and speech_seen(trial) == story
  expect designer.press("t") == trial and designer.press("w") == trial
  expect designer.press("{escape}q").contains("Quit without saving?")
  _ = designer.press("y")
  expect designer.session.has_quit() and io.read_text("scene.txt") == ford
}

test "in a trial, Esc first does what it does in the game" {
  (keys, presses) =
    each(("", 1), ("?", 2), (" ", 2), (" oo ", 3), (" oo  {right}{right}{up.repeat(4)}", 1))
  var designer = designer_of(ford)
  expect not designer.press("p{keys}").contains("…")
  expect not designer.press(escape.repeat(presses - 1)).contains("Workshop")
  expect designer.press(escape).contains("Workshop")
}

test "a trial that's won offers only the way back, and its star isn't kept" {
  win = " oo  {right}{right}{up.repeat(4)}"
  var designer = designer_of(ford)
  won = designer.press("p{win}")
  expect won.contains("The Ford ★")
  expect help_seen(won)
    == ["The end.", "u undo  r restart  Esc back to the design  ? rules and word list  q quit"]
  again = designer.press("{escape}p")
  expect again.contains("Moves 0") and not again.contains("★")

  var player = Player { app: App.new([samples.scene(ford)]) }
  expect help_seen(player.press(win)) == [
    "The end. Can you earn a ★ in every scene?",
    "u undo  r restart  1 scene  ? rules and word list  q quit",
  ]
}

test "q asks about unsaved work during a trial too, and n goes on with the trial" {
  var designer = designer_of(ford)
  before = designer.press("{down}{down}@p{each("", "?", " oo ")}")
  expect designer.press("q").contains("Quit without saving?") and not designer.session.has_quit()
  expect designer.press(each("n", escape)) == before
}

test "no keys in a trial touch the design, its undo or its file" {
  keys = [up, down, left, right, " ", " ", "hh", "hh   ", "u", "r", "1", "s", "x", "@", "p", enter]
  var designer = designer_of(ford), rng = random.new(each(1, 2, 3))
  _ = designer.press("{down}{down}@p")
  edited = copy designer.shop.design
  for _ in 0..150 { _ = designer.press(keys[rng.below(keys.size)]) }
  expect designer.press(escape.repeat(3)).contains("Workshop")
  expect designer.shop.design == edited and Fs.files.is_empty()
  _ = designer.press("u")
  expect designer.shop.design == design(ford)
}
