// The garden that's on the page, with its steps of Undo and its clock.
import format { Flat }
import json { Json }
import storage
import widgets/dialog
import ./art/details { Details }
import ./art/label { Label }
import ./art/paper { Backing }
import ./rules/cones { Sun }
import ./rules/frames { Frame }
import ./rules/garden { Garden, WordsAt, ticks_per_second }
import ./rules/jobs { Job }
import ./rules/leaves { LeafSize }
import ./rules/lettering
import ./rules/point { Point }
import ./rules/shears
import ./undo_steps { Change, UndoSteps }

// The pause is saved with the garden, so that no tab gets one without the other. It isn't part of
// the garden, or Undo would take it back. Flat lets a garden that was saved by itself be read too.
data Saved is Json { garden: Flat<Garden>, is_paused: Bool = false }

live saved = storage.slot(
  "garden",
  Saved { garden: Flat(first_garden()) },
  on.outside_change: follow_other_tab(),
)

live saved_label = storage.slot("label", Label {})

pub var garden = @saved.value.garden.value
pub var steps = UndoSteps()
pub var is_paused = @saved.value.is_paused
pub live season = @garden.season()
pub live label = @saved_label.value

// This is for what's saved or printed, and isn't kept through a reload.
pub var backing = Backing.paper

// A reload would always bring back a pause, and the very picture that's paused.
tested claim @is_paused == @saved.value.is_paused
tested claim not @is_paused or @garden == @saved.value.garden.value

// Every tab grows a garden in the same way, so only the one that last changed it saves the growth.
var made_last_change = false

fn first_garden() -> Garden {
  lettering.spell("Hops") catch _ { panic("every letter of Hops has a shape") }
}

fn change(kind: Change, apply: fn(edit Garden)) {
  @steps.make(edit @garden, kind, apply)
  save()
}

fn save() {
  @made_last_change = true
  @saved.set(Saved { garden: Flat(@garden), is_paused: @is_paused })
}

// Undo starts afresh, or it would erase the other tab's work.
fn follow_other_tab() {
  @made_last_change = false
  @garden = @saved.value.garden.value
  @is_paused = @saved.value.is_paused
  @steps = UndoSteps()
}

pub fn start_from(frame: Frame) { offer(frame.planted()) }
pub fn spell(name: Str) { offer(lettering.spell(name)) }

// Stet drops the rest of the double click or the held Enter that opens a question, so neither can
// answer it.
action offer(fresh: Garden) {
  skip if running

  if @garden.is_drawing() {
    is_agreed = await dialog.confirm(
      "Replace your drawing?",
      detail: "Undo can bring it back only until the page is reloaded or closed.",
      accept: "Replace",
      decline: "Keep it",
      is_destructive: true,
    )

    if not is_agreed { return }
  }

  replace_garden(fresh)
}

fn replace_garden(fresh: Garden) { change(:work, it => it = Garden { ..fresh, sun: it.sun }) }

pub fn add_wire(points: [Point]) { change(:work, it => it.add_wire(points)) }
pub fn plant(points: [Point]) { change(:work, it => it.plant(points)) }
pub fn carry_out(job: Job) { change(:work, it => shears.carry_out(job, edit it)) }
pub fn move_sun(sun: Sun) { change(:setting(:sun), it => it.move_sun(sun)) }
pub fn resize_leaves(size: LeafSize) { change(:setting(:leaf_size), it => it.resize_leaves(size)) }
pub fn move_words(place: WordsAt) { change(:setting(:words), it => it.words_at = place) }

pub fn flip() {
  if not @garden.is_bare() { change(:flip, it => it.flip()) }
}

pub fn set_label(edited: Label) { @saved_label.set(edited) }
pub fn set_details(details: Details) { set_label(Label { ..@label, details }) }
pub fn set_backing(chosen: Backing) { @backing = chosen }

pub fn undo() {
  if @steps.undo(edit @garden) { save() }
}

pub fn redo() {
  if @steps.redo(edit @garden) { save() }
}

pub fn pause_or_resume() {
  @is_paused = not @is_paused
  save()
}

pub fn finish_growing() {
  @garden.finish_growing()
  if @is_paused { save() }
}

task save_growth {
  run while @season == :grown

  if @made_last_change { save() }
}

task grow {
  run while @season != :grown and not @is_paused

  var last_frame = await Window.next_frame(), ticks_due = 0.0
  loop {
    now = await Window.next_frame()

    // A hidden tab gets no frames, and shouldn't make up for them all when it's shown again.
    ticks_due += min(now - last_frame, 250.0) / 1000.0 * F64(ticks_per_second)
    last_frame = now
    if Window.matches_media("(prefers-reduced-motion: reduce)") { finish_growing() }
    while ticks_due >= 1.0 {
      @garden.tick()
      ticks_due -= 1.0
    }
  }
}
