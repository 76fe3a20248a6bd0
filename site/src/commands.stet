// What the toolbar's buttons do. Each has a key too.
import widgets/shortcuts { Command, Keys }
import ./hand
import ./studio
import ./tools { Tool }

pub type Action = pick_up(Tool) | undo | redo | pause | finish | flip | cancel | help

pub var shows_help = false

fn command(id: Action, label: Str, keys: Keys) -> Command<Action> { Command { id, label, keys } }

pub live all = [
  command(:pick_up(:wire), "Wire", "1"),
  command(:pick_up(:shoot), "Shoot", "2"),
  command(:pick_up(:snip), "Snip", "3"),
  command(:pick_up(:remove), "Remove", "4"),
  command(:undo, "Undo", "mod+z"),
  command(:redo, "Redo", "mod+shift+z"),
  command(:pause, if studio.is_paused { "Resume" } else { "Pause" }, "p"),
  command(:finish, "Finish growing", "f"),
  command(:flip, "Flip", "m"),
  command(:cancel, "Drop a stroke", "escape"),
  command(:help, "Help", "?"),
]

pub fn run(action: Action) {
  match action {
    :pick_up(tool) => hand.pick_up(tool)
    :undo => studio.undo()
    :redo => studio.redo()
    :pause => studio.pause_or_resume()
    :finish => studio.finish_growing()
    :flip => studio.flip()
    :cancel => hand.cancel()
    :help => @shows_help = true
  }
}

pub fn close_help() { @shows_help = false }
