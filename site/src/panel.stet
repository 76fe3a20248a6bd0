// The settings beside the sheet.
import icons { Icon }
import ./art/details { Details }
import ./art/label { Label }
import ./art/paper { Paper }
import ./download { Downloads }
import ./entry { Entry }
import ./preview
import ./rules/frames { Frame }
import ./rules/garden { WordsAt }
import ./rules/lettering { Refusal }
import ./studio

pub view Panel() {
  <aside aria-label="Settings">
    <section>
      <h2>"Start from a frame"</h2>
      <NameForm/>
      <div class="frames">
        for frame in Frame.all {
          <button class="plain" on.click={studio.start_from(frame)}>
            <Sketch frame={frame}/>{frame.label}
          </button>
        }
      </div>
    </section>
    <section>
      <h2>"Growth"</h2>
      <GrowthSettings/>
    </section>
    <section>
      <h2>"Label"</h2>
      <LabelSettings/>
    </section>
    <section>
      <h2>"Harvest"</h2>
      <Downloads/>
      <button on.click={preview.open()}><Icon name={icons.printer}/>"Print labels"</button>
    </section>
  </aside>
}

view NameForm() {
  var name = ""
  var refusal: Refusal? = none

  <form class="name" on.submit={studio.spell(@name) catch reason { @refusal = reason }}>
    <input
      aria-label="Name to spell"
      placeholder="Spell a name"
      maxlength="40"
      autocomplete="off"
      value={edit @name}
      on.input={@refusal = none}
    />
    <button>"String it"</button>
  </form>
  if @refusal is some(refusal) { <p class="danger" role="alert">{explain(refusal)}</p> }
}

fn explain(refusal: Refusal) -> Text {
  match refusal {
    :blank => "Type a name first."
    :too_long => "That's too long. About twelve letters fit on each of two lines."
    :no_shape(letter) => "There's no wire shape for “{letter}”. Leave it out, and draw it by hand."
  }
}

view Sketch(frame: Frame) {
  <svg viewBox="0 0 1200 800" aria-hidden="true">
    for i, wire in frame.wires() key i {
      <polyline points={wire.map(it => "{it.x.round()},{it.y.round()}").join(" ")}/>
    }
  </svg>
}

view GrowthSettings() {
  <label class="setting">
    <span>"Leaf size"</span>
    <input
      type="range"
      min="14"
      max="56"
      value={studio.garden.leaf_size}
      on.change={studio.resize_leaves(value)}
    />
  </label>
  <p class="muted">
    "Cones form where the light reaches. Drag the sun along the top to move them."
  </p>
}

view LabelSettings() {
  <label class="setting">
    <span>"Title"</span>
    <input
      maxlength="60"
      value={studio.label.title}
      on.input={studio.set_label(Label { ..studio.label, title: value })}
    />
  </label>
  <label class="setting">
    <span>"Subtitle"</span>
    <input
      maxlength="80"
      value={studio.label.subtitle}
      on.input={studio.set_label(Label { ..studio.label, subtitle: value })}
    />
  </label>
  <DetailSettings/>
  <label class="setting">
    <span>"Words"</span>
    <select value={studio.garden.words_at} on.change={studio.move_words(value)}>
      for place in WordsAt.all { <option value={place.name}>"At the {place.name}"</option> }
    </select>
  </label>
  <div class="papers" role="group" aria-label="Paper">
    for choice in Paper.all {
      <button
        aria-pressed={studio.label.paper == choice}
        style.background-color={choice.color(:paper)}
        style.color={choice.color(:lettering)}
        on.click={studio.set_label(Label { ..studio.label, paper: choice })}
      >
        {choice.label}
      </button>
    }
  </div>
}

view DetailSettings() {
  live details = studio.label.details

  <Entry
    name="Strength"
    refusal={@details.strength_refusal()}
    inputmode="decimal"
    placeholder="% ABV"
    value={@details.strength}
    on.input={studio.set_details(Details { ..@details, strength: value })}
  />
  <Entry
    name="Volume"
    refusal={@details.volume_refusal()}
    value={@details.volume}
    on.input={studio.set_details(Details { ..@details, volume: value })}
  />
  <label class="setting">
    <span>"Bottled"</span>
    <input
      type="date"
      max="9999-12-31"
      value={@details.bottled}
      on.input={studio.set_details(Details { ..@details, bottled: value })}
    />
  </label>
}
