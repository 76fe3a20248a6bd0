// The settings beside the sheet.
import ./rules/frames { Frame }
import ./rules/lettering { Refusal }
import ./studio

pub view Panel() {
  <aside aria-label="Settings">
    <section>
      <h2>"Start from a frame"</h2>
      <NameForm/>
      <div class="frames">
        for frame in Frame.all {
          <button class="plain" on.click={studio.start_from(frame)}>
            <Sketch frame={frame}/>{frame.label}
          </button>
        }
      </div>
    </section>
  </aside>
}

view NameForm() {
  var name = ""
  var refusal: Refusal? = none

  <form class="name" on.submit={studio.spell(@name) catch reason { @refusal = reason }}>
    <input
      aria-label="Name to spell"
      placeholder="Spell a name"
      maxlength="40"
      autocomplete="off"
      value={edit @name}
      on.input={@refusal = none}
    />
    <button>"String it"</button>
  </form>
  if @refusal is some(refusal) { <p class="danger" role="alert">{explain(refusal)}</p> }
}

fn explain(refusal: Refusal) -> Text {
  match refusal {
    :blank => "Type a name first."
    :too_long => "That's too long. About twelve letters fit on each of two lines."
    :no_shape(letter) => "There's no wire shape for “{letter}”. Leave it out, and draw it by hand."
  }
}

view Sketch(frame: Frame) {
  <svg viewBox="0 0 1200 800" aria-hidden="true">
    for i, wire in frame.wires() key i {
      <polyline points={wire.map(it => "{it.x.round()},{it.y.round()}").join(" ")}/>
    }
  </svg>
}
