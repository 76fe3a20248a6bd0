// A field whose entry may be outside its limits, and the message that then gives them.
pub view Entry(name: Str, refusal: Text?, unit: Str? = none, ...input) {
  <label class="setting">
    <span>{name}</span>
    <input autocomplete="off" aria-invalid={refusal is not none} .../>
    if unit is some(words) { <small aria-hidden="true">{words}</small> }
  </label>
  if refusal is some(message) { <p class="danger" role="alert">{message}</p> }
}
