import widgets/dialog
import widgets/shortcuts
import ./commands

pub view Help() {
  <dialog.Dialog aria-label="How it grows" on.close={commands.close_help()}>
    <h2>"How it grows"</h2>
    <ol>
      <li>"String some wires, or start from a frame or a name."</li>
      <li>
        "Flick shoots in beneath them. Each tip sweeps about, takes the first wire that it touches, "
        "and winds round it clockwise, as real hops do."
      </li>
      <li>"Snip a vine near a bare wire, and its side shoots may reach it."</li>
      <li>"Add your words, and save the label."</li>
    </ol>
    <shortcuts.Sheet commands={commands.all}/>
    <p class="muted">
      "To draw with keys, tab to the sheet. The arrows move, and Enter uses the tool, or starts and "
      "ends a wire. With Snip or Remove, it takes only what's marked in red."
    </p>
    <footer><button on.click={commands.close_help()}>"Close"</button></footer>
  </dialog.Dialog>
}
