// The preview of a batch's pages.
import browser
import icons { Icon }
import storage
import extra/zoomable { Zoomable }
import widgets/dialog
import widgets/toasts
import ./art/label { Label }
import ./art/png { png_of }
import ./art/scene
import ./art/svg
import ./batch/layout { Batch, PageSize }
import ./batch/pages { Pages }
import ./batch/settings { Settings }
import ./entry { Entry }
import ./page_view { PageView }
import ./rules/garden { Garden }
import ./studio

// The garden and its words, as they lay when the preview opened.
data Snapshot { garden: Garden, label: Label }

var snapshot: Snapshot? = none
var chosen_page: Size = 0

live saved_settings = storage.slot("batch", Settings {})
live settings = @saved_settings.value

pub live is_open = @snapshot is not none

// Every change that a person makes to the garden ends in `studio.save`.
pub fn open() {
  claim never uses studio.save

  @snapshot = Snapshot { garden: studio.garden, label: studio.label }
  @chosen_page = 0
}

fn close() {
  claim never uses studio.save

  @snapshot = none
}

// A browser takes the keys for Undo to mean the last field that was typed in, wherever the focus
// is.
pub fn hear_key(event: KeyEvent) {
  if (event.ctrl or event.meta) and event.key is "z" | "Z" and not event.in_text_field {
    event.prevent_default()
  }
}

live artwork = scene.unlettered(@snapshot?.garden else Garden {}, studio.backing)

live pages: Pages? = match (@snapshot, @settings.batch()) {
  (some(taken), some(batch)) => Pages {
    batch,
    is_numbered: @settings.is_numbered,
    label: Label { ..taken.label, paper: studio.label.paper },
    words_at: taken.garden.words_at,
    backing: studio.backing,
  }
  else => none
}

live page_count = @pages?.batch.page_count() else 1
live shown_page = min(@chosen_page, @page_count - 1)

live refused_details: List<Text> = match @snapshot?.label.details {
  some(details) => [details.strength_refusal(), details.volume_refusal()].filter_map(it => it)
  none => []
}

pub live is_refused = @pages is none or not @refused_details.is_empty()

// On the screen and in print, the labels share one PNG of the garden. A browser would take too long
// to draw every leaf again for each of them.
var artwork_address: ObjectUrl? = none

// This is about 450 dots an inch. Any more would only slow the printer.
const pixels_per_mm = 18

task paint_artwork {
  restart on studio.label.paper, @pages?.batch.label_width

  width = @pages?.batch.label_width else return

  // Each label lays any paper for itself, behind this.
  bytes = png_of(@artwork, studio.label.paper, :see_through, width * pixels_per_mm)
    else return apologize()
  address = URL.create_object_url(Blob([Uint8Array(bytes)], type: "image/png"))
  on_exit(() => {
    @artwork_address = none
    URL.revoke_object_url(address)
  })

  // It's only handed out once it has loaded, or Print could find the labels without it.
  image = document.create_element("img")
  image.src = address
  await image.decode()
  @artwork_address = address
  await until false
}

fn apologize() {
  toasts.show("This browser couldn't draw the garden on the labels. Try Save page.", kind: :error)
}

action print_pages() {
  skip if running

  claim never uses studio.save

  await until @artwork_address is not none or @is_refused
  await next_draw()
  if not @is_refused { Window.print() }
}

fn save_page() {
  claim never uses studio.save

  text = (@pages else return).file(@shown_page, svg.artwork(@artwork, studio.label.paper))
  Files.download(File([text], "hops-labels-page-{@shown_page + 1}.svg", type: "image/svg+xml"))
}

pub view Preview() {
  <dialog.Dialog
    class="preview"
    aria-label="Labels for a batch"
    on.close={close()}
    on.keydown={hear_key(event)}
  >
    <div class="choices">
      <h2>"Labels for a batch"</h2>
      <SettingFields/>
      for refusal in @refused_details {
        <p class="danger" role="alert">"{refusal} Close the preview to mend it."</p>
      }
      <div role="status">
        if @pages is some(pages) {
          <p class="summary">{summarize(pages.batch)}</p>
          for caption in pages.too_small() {
            <p class="warning">"The {caption.name} would print too small, at under 5 points."</p>
          }
        }
      </div>
      <div class="row">
        <button class="primary" disabled={@is_refused} on.click={print_pages()}>
          <Icon name={icons.printer}/>"Print"
        </button>
        <button disabled={@is_refused} on.click={save_page()}>"Save page"</button>
        <button class="ghost" on.click={close()}>"Close"</button>
      </div>
      <p class="muted">"For labels of their true size, print at a scale of 100%."</p>
    </div>
    <div class="shown">
      if @pages is some(pages) { <ShownPage pages={pages}/> }
    </div>
  </dialog.Dialog>
  if @pages is some(pages) and not @is_refused { <Printout pages={pages}/> }
}

// This only shows on paper. It's kept ready, so that the browser's own Print command works too.
view Printout(pages: Pages) {
  <div class="printout {pages.batch.page_size.name}">
    for page in 0..pages.batch.page_count() {
      <div><PageView pages={pages} page={page} artwork={@artwork_address} scope="printed"/></div>
    }
  </div>
}

fn summarize(batch: Batch) -> Text {
  labels = batch.bottles.with_noun("label", "labels")
  "{labels} on {batch.page_count().with_noun("page", "pages")}, {batch.per_page()} to a page"
}

view SettingFields() {
  <Entry
    name="Bottles"
    refusal={@settings.bottles_refusal()}
    inputmode="numeric"
    value={@settings.bottles}
    on.input={@saved_settings.set(Settings { ..@settings, bottles: value })}
  />
  <Entry
    name="Label width"
    unit="mm"
    refusal={@settings.width_refusal()}
    inputmode="numeric"
    value={@settings.label_width}
    on.input={@saved_settings.set(Settings { ..@settings, label_width: value })}
  />
  <label class="setting">
    <span>"Page"</span>
    <select
      value={@settings.page_size}
      on.change={@saved_settings.set(Settings { ..@settings, page_size: value })}
    >
      for size in PageSize.all { <option value={size.name}>{size.label}</option> }
    </select>
  </label>
  <label>
    <input
      type="checkbox"
      checked={@settings.is_numbered}
      on.change={@saved_settings.set(Settings { ..@settings, is_numbered: checked })}
    />
    "Number the bottles"
  </label>
}

view ShownPage(pages: Pages) {
  <div class="pager">
    <button
      class="ghost icon"
      aria-label="Previous page"
      disabled={@shown_page == 0}
      on.click={@chosen_page = @shown_page - 1}
    >
      <Icon name={icons.chevron_left}/>
    </button>
    <span role="status">"Page {@shown_page + 1} of {@page_count}"</span>
    <button
      class="ghost icon"
      aria-label="Next page"
      disabled={@shown_page + 1 == @page_count}
      on.click={@chosen_page = @shown_page + 1}
    >
      <Icon name={icons.chevron_right}/>
    </button>
  </div>
  <Zoomable
    class="zoom"
    label="Pages"
    index={@shown_page}
    count={@page_count}
    on.swipe={@chosen_page = value}
  >
    <PageView pages={pages} page={@shown_page} artwork={@artwork_address} scope="shown"/>
  </Zoomable>
}
