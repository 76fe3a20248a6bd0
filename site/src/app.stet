import icons { Icon }
import widgets/dialog
import widgets/shortcuts
import widgets/toasts
import widgets/tooltips
import ./bars { StatusBar, Toolbar }
import ./commands
import ./help { Help }
import ./panel { Panel }
import ./preview { Preview }
import ./rules/garden { Garden }
import ./rules/shears
import ./rules/vines { Vines }
import ./sheet { Sheet }
import ./shield { Shield }
import ./studio

// No handler can cut or lengthen a stem except through the functions whose claims state the rules.
claim never uses Vines.cut_to except [shears.carry_out]
claim never uses Vines.extend except [Garden.tick, Garden.add_wire, shears.carry_out]

// Nor can one flip the vines and leave their wires.
claim never uses Vines.flip except [Garden.flip]

// A frame or a name only replaces a drawing after the answer "Replace", and has no other way in.
claim before studio.replace_garden(_) {
  Garden.is_drawing returned false or dialog.confirm returned true
}

claim never uses studio.change except [
  studio.replace_garden,
  studio.add_wire,
  studio.plant,
  studio.carry_out,
  studio.move_sun,
  studio.resize_leaves,
  studio.move_words,
  studio.flip,
]

view Page() {
  var listener = shortcuts.Listener()

  <div
    class="page dark"
    class.printable={not preview.is_refused}
    on.keydown={
      // A key gets here from the preview if nothing in it has the focus.
      if preview.is_open { return preview.hear_key(event) }
      action = @listener.press(event, commands.all) else return

      // A held key would flip to and fro, and push all else out of the history.
      if not (action == :flip and event.repeat) { commands.run(action) }
    }
  >
    <header>
      <h1><Icon name={icons.hop}/>"Hops Up the Wires"</h1>
      <p>"String a frame, flick in shoots, grow a label."</p>
    </header>
    <main>
      <Toolbar/>
      <Sheet/>
      <StatusBar/>
    </main>
    <Panel/>
    if commands.shows_help { <Help/> }
    if preview.is_open { <Preview/> }
    <dialog.ConfirmDialog/>
    <Shield/>
    <toasts.ToastList/>
    <tooltips.Tooltips/>
  </div>
}
