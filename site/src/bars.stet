// The tools above the sheet, and the words below it.
import icons { Drawing, Icon }
import ./commands { Action }
import ./hand
import ./rules/garden { Season }
import ./rules/tally { Tally }
import ./studio
import ./tools { Tool }

pub view Toolbar() {
  <div class="toolbar">
    <div class="tools" role="group" aria-label="Tools">
      <ToolButton tool={:wire} icon={icons.spline}/>
      <ToolButton tool={:shoot} icon={icons.sprout}/>
      <ToolButton tool={:snip} icon={icons.scissors}/>
      <ToolButton tool={:remove} icon={icons.eraser}/>
    </div>
    <div>
      <IconButton action={:pause} icon={if studio.is_paused { icons.play } else { icons.pause }}/>
      <IconButton action={:finish} icon={icons.fast_forward} disabled={studio.season == :grown}/>
      <IconButton action={:flip} icon={icons.flip_vertical_2} disabled={studio.garden.is_bare()}/>
      <IconButton action={:undo} icon={icons.undo_2} disabled={not studio.steps.can_undo()}/>
      <IconButton action={:redo} icon={icons.redo_2} disabled={not studio.steps.can_redo()}/>
      <IconButton action={:help} icon={icons.circle_question_mark}/>
    </div>
  </div>
}

fn label_of(action: Action) -> Text {
  (commands.all.first_where(it => it.id == action) else panic("every action has a command")).label
}

view ToolButton(tool: Tool, icon: Drawing) {
  <button aria-pressed={hand.tool == tool} on.click={hand.pick_up(tool)}>
    <Icon name={icon}/>{label_of(:pick_up(tool))}
  </button>
}

view IconButton(action: Action, icon: Drawing, ...button) {
  <button
    class="ghost icon"
    aria-label={label_of(action)}
    data-tip={label_of(action)}
    on.click={commands.run(action)}
    ...
  >
    <Icon name={icon}/>
  </button>
}

pub view StatusBar() {
  live tally = Tally(studio.garden)

  <footer>
    <p class="hint">
      {hand.tool.hint}
      if @tally.stranded > 0 {
        <em>
          "{@tally.stranded.with_noun("shoot", "shoots")} found nothing to hold. String a wire close to the tip."
        </em>
      }
    </p>
    <p class="muted">
      <strong role="status">{progress(studio.is_paused, @tally.vines, studio.season)}</strong>
      <span class="tally">{describe(@tally)}</span>
    </p>
  </footer>
}

table progress(is_paused: Bool, vines: Int, season: Season) -> Str {
  true | _ | _         => "Paused"
  _    | 0 | _         => "Nothing planted"
  _    | _ | :climbing => "Climbing"
  _    | _ | :ripening => "Ripening"
  _    | _ | :grown    => "Full grown"
}

fn describe(tally: Tally) -> Text {
  counts = [
    (tally.wires, "wire", "wires"),
    (tally.vines, "vine", "vines"),
    (tally.side_shoots, "side shoot", "side shoots"),
    (tally.leaves, "leaf", "leaves"),
    (tally.cones, "cone", "cones"),
  ]

  counts.filter(it => it.0 > 0).map(((count, one, many)) => count.with_noun(one, many)).join(" · ")
}
