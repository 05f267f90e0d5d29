// The state of the workshop, and what the designer can do to it. It knows nothing about keys, the
// screen or files.
import ./app { App, Note }
import ./designs { Design, Prose }
import ./grid { Direction, Square }
import ./narration
import ./scenes { Finding }
import ./solver
import ./words { Word }
import ./work

// A title or a story that's being written. It isn't part of the design until it's kept.
pub data Draft { prose: Prose, text: Text }

pub type Mode =
  | designing
  | typing(Text)  // The capitals of a word that's been begun at the cursor.
  | writing(Draft)
  | playing(App)  // This trial has a board of its own, so the play can't touch the design.

// What has to be answered before anything else can be done. It leaves the mode as it is.
pub type Question = quit | replace

pub type Workshop {
  pub readonly design: Design,
  // The design as it was opened or last saved.
  saved: Design,
  // The design as it was just before each edit, oldest first.
  history: List<Design> = [],
  pub readonly cursor: Square = Square { column: 0, row: 0 },
  pub readonly mode: Mode = :designing,
  pub readonly question: Question? = none,
  pub readonly note: Note? = none,
  // What the last search found. The map may have been edited since.
  finding: Finding? = none,
}
  // Whatever changes the design either adds one step to the history or takes the newest back, and
  // nothing else touches the history.
  claim every method {
    if @design == old @design {
      @history == old @history
    } else {
      @history == old @history + [old @design] or @history + [@design] == old @history
    }
  }
  // No step of the history is one that changed nothing.
  claim @history.last() != @design
    and every i in 1..@history.size { @history[i - 1] != @history[i] }
  claim if @finding is some(finding) { finding.work_limit == work.limit }

// Whether the history has gained just the edit, if any, that led here from `earlier`.
spec fn Workshop.follows(self, earlier: Workshop) -> Bool {
  @history
    == if @design == earlier.design { earlier.history } else { earlier.history + [earlier.design] }
}

pub fn Workshop.new(design: Design) -> Workshop { Workshop { design, saved: design } }

pub fn Workshop.go(edit self, direction: Direction) {
  next = @cursor.toward(direction)
  if @design.board.grid.has(next) { (@cursor, @note) = (next, none) }
}

pub fn Workshop.begin_word(edit self) { (@mode, @note) = (:typing(""), none) }

pub fn Workshop.type_letter(edit self, capital: u8) {
  :typing(typed) = edit @mode else return
  typed.push(capital)
  @note = none
}

pub fn Workshop.erase_letter(edit self) {
  :typing(typed) = edit @mode else return
  _ = typed.pop()
  @note = none
}

// A word that's refused stays as it was typed, so that it can be mended or moved.
pub fn Workshop.lay_word(edit self) {
  claim @follows(old self)

  :typing(typed) = @mode else return
  if typed.is_empty() { return @refuse("Type a word first.") }
  @change_to(@design.with_word(typed, @cursor) catch e { return @refuse(narration.bad_edit(e)) })
  @mode = :designing
}

pub fn Workshop.remove_word(edit self) {
  claim @follows(old self)

  edited = @design.without_word_at(@cursor) catch e { return @refuse(narration.bad_edit(e)) }
  if edited == @design { @refuse("There's no word here to remove.") } else { @change_to(edited) }
}

pub fn Workshop.place_traveler(edit self) {
  claim @follows(old self)

  @change_to(@design.with_traveler(@cursor) catch e { return @refuse(narration.bad_edit(e)) })
}

pub fn Workshop.begin_draft(edit self, prose: Prose) {
  claim @design == old @design

  (@mode, @note) = (:writing(Draft { prose, text: @design.text_of(prose) }), none)
}

// What the design couldn't take is refused now, so that it needn't be found and erased later.
pub fn Workshop.add_to_draft(edit self, more: Str) {
  claim @design == old @design

  :writing(draft) = @mode else return
  text = draft.text + more
  _ = @design.with_prose(draft.prose, text) catch e { return @refuse(narration.bad_edit(e)) }
  (@mode, @note) = (:writing(Draft { ..draft, text }), none)
}

pub fn Workshop.erase_from_draft(edit self) {
  claim @design == old @design

  :writing(draft) = edit @mode else return
  _ = draft.text.pop()
  @note = none
}

pub fn Workshop.keep_draft(edit self) {
  // A verdict is worked out from the board alone.
  claim identical(@design.board, old @design.board)
  claim @follows(old self)

  :writing(Draft { prose, text }) = @mode else return
  @change_to(@design.with_prose(prose, text) catch e { return @refuse(narration.bad_edit(e)) })
  @mode = :designing
}

// Drops the word that's being typed, or the draft that's being written.
pub fn Workshop.give_up(edit self) {
  claim @design == old @design

  (@mode, @note) = (:designing, none)
}

fn Workshop.change_to(edit self, edited: Design) {
  if edited != @design { @history.push(@design) }
  (@design, @note) = (edited, none)
}

pub fn Workshop.undo(edit self) {
  // It takes back the newest edit, and no other.
  claim if (old @history).is_empty() {
    @design == old @design and @history.is_empty()
  } else {
    @history + [@design] == old @history
  }

  @design = @history.pop() else return @refuse("There's nothing to undo.")
  @note = none
}

// Returns what's been found about the map as it now stands.
pub fn Workshop.current_finding(self) -> Finding? {
  if @finding?.start == @design.board { @finding } else { none }
}

// Gives the verdict, and begins a trial if there's a par.
pub fn Workshop.try_out(edit self) {
  // The verdict is the one that a new search would give.
  claim match solver.solve(@design.board).verdict {
    :way(way) => @mode is :playing(trial)
      and trial.game.scene.start == @design.board
      and trial.game.scene.fewest_moves == way.moves
    :no_way => @note?.text == narration.no_par(:no_way)
    :cannot_tell => @note?.text == narration.no_par(:cannot_tell)
  }

  // Asking again about the same map costs no search.
  claim @finding?.start == @design.board
  claim if (old @finding)?.start == old @design.board { solver.solve never called }

  finding = @current_finding() else Finding.new(@design.board)
  @finding = finding
  scene = finding.scene(@design.title, @design.story) catch reason {
    return @refuse(narration.no_par(reason))
  }

  @mode = :playing(App.new([scene]))
  @note = Note { text: "This scene is par {scene.fewest_moves}." }
}

pub fn Workshop.play_trial(edit self, play: fn(edit App)) {
  if edit @mode is :playing(trial) { play(edit trial) }
}

// The note stays, since it has the verdict.
pub fn Workshop.end_trial(edit self) { @mode = :designing }

pub fn Workshop.has_unsaved_work(self) -> Bool {
  @design != @saved or (@mode is :writing(draft) and draft.text != @design.text_of(draft.prose))
}

pub fn Workshop.mark_saved(edit self) {
  (@saved, @note) = (@design, Note { text: "Saved.", tone: :triumph })
}

pub fn Workshop.ask_to_quit(edit self) { @question = :quit }

// An earlier "Saved." mustn't be taken for this save's.
pub fn Workshop.ask_to_replace(edit self) { (@question, @note) = (:replace, none) }

pub fn Workshop.close_question(edit self) { @question = none }

pub fn Workshop.refuse(edit self, text: Str) { @note = Note { text, tone: :refusal } }

// Returns the listed words that begin this way, in alphabetical order.
pub fn suggestions(typed: Str) -> List<Word> {
  Word.all().filter(word => word.text().starts_with(typed))
}
