// Which changes to a garden make one step of Undo.
import extra/undo { History }
import ./rules/garden { Garden }

pub type Setting = sun | leaf_size | words

// `work` is the use of a tool, or a new frame or name.
pub type Change = work | flip | setting(Setting)

// `latest` is the last change, unless there has been an Undo since.
pub type UndoSteps { history: History<Garden>, latest: Change? = none }

pub fn UndoSteps.new() -> UndoSteps { UndoSteps { history: History<Garden>.new(max_steps: 60) } }

pub fn UndoSteps.can_undo(self) -> Bool { @history.can_undo() }
pub fn UndoSteps.can_redo(self) -> Bool { @history.can_redo() }

pub fn UndoSteps.make(edit self, edit garden: Garden, change: Change, apply: fn(edit Garden)) {
  match change {
    // A run of changes to one setting is one step, or a held key would push out all the others.
    :setting(_) if @latest == change => apply(edit garden)

    // A flip is a step even if the garden is the same on both sides.
    :flip => {
      @history.record(garden)
      apply(edit garden)
    }

    // Anything else is a step if it makes a difference.
    :work | :setting(_) => @history.change(edit garden, apply)
  }

  @latest = change
}

// These two return false if there's no step to take.
pub fn UndoSteps.undo(edit self, edit garden: Garden) -> Bool {
  @latest = none
  @history.undo(edit garden)
}

// This needn't end a setting's run. A new step leaves nothing to redo, so the Undo that made
// something to redo has ended it already.
pub fn UndoSteps.redo(edit self, edit garden: Garden) -> Bool { @history.redo(edit garden) }
