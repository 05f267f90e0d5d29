// What the workshop shows, and what each of its keys does.
import screen_io { ScreenIo }
import extra/term_ui as ui
import extra/tui { Frame, Run, Style }
import ./app { Note }
import ./designs { Design }
import ./landscape
import ./layout { key_row }
import ./pressed
import ./scene_files { NotSaved, SceneFile }
import ./view
import ./workshop { Draft, Workshop }

// This runs again after every key or timer, so it changes the state only inside a handler.
pub fn show(edit shop: Workshop, edit file: SceneFile) {
  layout.centered(() => match shop.mode {
    :designing => designing_page(edit shop, edit file)
    :typing(typed) => typing_page(edit shop, typed)
    :writing(draft) => writing_page(edit shop, draft)
    :playing(_) => trial_page(edit shop)
  })

  if ui.is_pressed(:char('q')) {
    if shop.has_unsaved_work() { shop.ask_to_quit() } else { ui.quit() }
  }

  if shop.question == :quit { quit_dialog(edit shop) }
  if shop.question == :replace { replace_dialog(edit shop, edit file) }
}

// Every page but the trial's begins with this.
fn show_design(shop: Workshop, speech: Note, panel: fn()) {
  layout.heading(shop.design.title, "Workshop")
  layout.board_row((edit frame, beat) => draw_board(edit frame, shop, beat), panel)
  layout.speech(speech)
}

fn draw_board(edit frame: Frame, shop: Workshop, beat: Int) {
  var picture = landscape.draw(shop.design.board, [], beat)
  if shop.mode is :typing(typed) {
    landscape.mark_typing(edit picture, shop.cursor, typed)
  } else {
    landscape.mark_square(edit picture, shop.design.board, shop.cursor)
  }

  frame.put_frame(0, 0, picture)
}

fn note_or_story(shop: Workshop) -> Note { shop.note else Note { text: shop.design.story } }

fn designing_page(edit shop: Workshop, edit file: SceneFile) {
  show_design(shop, note_or_story(shop), layout.legend)
  designing_keys(edit shop, edit file)
}

fn designing_keys(edit shop: Workshop, edit file: SceneFile) {
  claim before SceneFile.save(_, _) { last ui.is_pressed(:char('s'), _, _) returned true }

  key_row([
    ("Arrows", "move"),
    ("Space", "begin a word"),
    ("x", "remove a word"),
    ("@", "put the traveler here"),
  ])
  key_row([
    ("t", "edit title"),
    ("w", "edit story"),
    ("u", "undo"),
    ("p", "check and play"),
    ("s", "save"),
    ("q", "quit"),
  ])
  if pressed.arrow() is some(direction) { shop.go(direction) }
  if ui.is_pressed(:char(' ')) { shop.begin_word() }
  if ui.is_pressed(:char('x')) { shop.remove_word() }
  if ui.is_pressed(:char('@')) { shop.place_traveler() }
  if ui.is_pressed(:char('t')) { shop.begin_draft(:title) }
  if ui.is_pressed(:char('w')) { shop.begin_draft(:story) }
  if ui.is_pressed(:char('u')) { shop.undo() }
  if ui.is_pressed(:char('p')) { try_out(edit shop) }
  if ui.is_pressed(:char('s')) { save(edit shop, design => file.save(design)) }
}

fn typing_page(edit shop: Workshop, typed: Str) {
  show_design(shop, note_or_story(shop), () => suggestion_panel(typed))
  typing_keys(edit shop)
}

// What's been typed is shown here too, since it may run off the board.
fn suggestion_panel(typed: Str) {
  ui.label("Word: {typed}_", style: Style { bold: true })
  matches = workshop.suggestions(typed)
  shown = matches.first_items(layout.board_rows - 1)
  for word in shown {
    ui.styled_text([
      Run { text: word.text(), style: Style { color: landscape.look(word.family()).color } },
      Run { text: " {word.kind().name}" },
    ])
  }

  if matches.is_empty() { ui.text("No listed word begins that way.") }
  if matches.size > shown.size { ui.label("and {matches.size - shown.size} more") }
}

fn typing_keys(edit shop: Workshop) {
  key_row([("a-z", "type a word"), ("Backspace", "erase a letter"), ("Arrows", "move it")])
  key_row([("Enter", "lay it"), ("Esc", "give up")])
  if pressed.arrow() is some(direction) { shop.go(direction) }
  if pressed.letter() is some(capital) { shop.type_letter(capital) }
  if ui.is_pressed(:backspace) { shop.erase_letter() }
  if ui.is_pressed(:enter) { shop.lay_word() }
  if ui.is_pressed(:escape) { shop.give_up() }
}

// The draft takes the place of the traveler's speech, so a refusal is shown beside the board.
fn writing_page(edit shop: Workshop, draft: Draft) {
  written = Note { text: layout.in_full_rows("{draft.text}_") }
  show_design(shop, written, () => draft_panel(draft, shop.note))
  writing_keys(edit shop, draft.prose.name)
}

fn draft_panel(draft: Draft, refusal: Note?) {
  ui.label("Writing the {draft.prose.name}", style: Style { bold: true })
  ui.label("{draft.text.size} of {draft.prose.max_size} characters")
  ui.label("")
  if refusal is some(note) { ui.text(note.text, Style { color: :red }) }
}

fn writing_keys(edit shop: Workshop, name: Str) {
  key_row([("Type", "at the end of the {name}"), ("Backspace", "erase a character")])
  key_row([("Enter", "keep it"), ("Esc", "give up")])
  ui.on_event(event => {
    match event {
      :key(:char(character), :plain) => shop.add_to_draft("{character}")
      :paste(text) => shop.add_to_draft(text)
      else => return false
    }

    true
  })

  if ui.is_pressed(:backspace) { shop.erase_from_draft() }
  if ui.is_pressed(:enter) { shop.keep_draft() }
  if ui.is_pressed(:escape) { shop.give_up() }
}

fn try_out(edit shop: Workshop) {
  if shop.current_finding() is none { announce_search(shop) }
  shop.try_out()
}

// term_ui paints only once it has handled every key that has arrived, so this paints for itself.
// Putting the search off until after a frame would let the keys behind p overtake it.
fn announce_search(shop: Workshop) {
  var session = ui.Session.new(ScreenIo.size())
  frame = session.render((edit provider) => with ui.View = edit provider {
    layout.centered(() => searching_page(shop))
  })

  var display = tui.Display.new(tui.Modes { palette: ScreenIo.palette() })
  _ = ScreenIo.draw(display.draw(frame))
  ui.repaint()
}

fn searching_page(shop: Workshop) {
  note = Note { text: "Searching for a way to shelter. This can take a few seconds." }
  show_design(shop, note, layout.legend)
}

fn trial_page(edit shop: Workshop) {
  shop.play_trial((edit trial) => {
    view.game_page(edit trial)
    view.key_help(trial, way_out: ("Esc", "back to the design"))
  })

  // The guide and a letter's cursor have each had their chance to take Esc by now.
  if ui.is_pressed(:escape) { shop.end_trial() }
}

// Has `write` put the design in its file, and tells the designer how that went.
fn save(edit shop: Workshop, write: fn(Design) fails NotSaved) {
  write(shop.design) catch reason {
    return match reason {
      :changed => shop.ask_to_replace()
      :unreadable(cause) => shop.refuse("I couldn't save: the file can't be read: {cause}.")
      :unwritable(cause) => shop.refuse("I couldn't save: {cause}.")
    }
  }

  shop.mark_saved()
}

fn replace_dialog(edit shop: Workshop, edit file: SceneFile) {
  ui.dialog("replace", "Replace the file?", () => {
    ui.text("The file has been changed or created elsewhere, so nothing has been written yet.")
    replacing_keys(edit shop, edit file)
  })
}

fn replacing_keys(edit shop: Workshop, edit file: SceneFile) {
  claim before SceneFile.replace(_, _) { last ui.is_pressed(:char('y'), _, _) returned true }

  key_row([("y", "replace it"), ("n or Esc", "go back")])
  if is_declined() { shop.close_question() }
  if ui.is_pressed(:char('y')) {
    shop.close_question()
    save(edit shop, design => file.replace(design))
  }
}

fn quit_dialog(edit shop: Workshop) {
  ui.dialog("quit", "Quit without saving?", () => {
    ui.text("The design has unsaved changes.")
    key_row([("y", "quit and lose them"), ("n or Esc", "go back")])
    if ui.is_pressed(:char('y')) { ui.quit() }
    if is_declined() { shop.close_question() }
  })
}

fn is_declined() -> Bool { ui.is_pressed(:char('n')) or ui.is_pressed(:escape) }
