// The buttons that act on the whole form.
import browser
import icons { Icon }
import widgets/toasts
import ../entries { Entries }
import ../presets { Example }
import ../state/numbers
import ../state/sets

action copy_link() {
  skip if running

  link = "{window.location.origin}{window.location.pathname}?{numbers.typed.query()}"
  if await Clipboard.write(link) {
    toasts.show("Copied a link to these numbers.", kind: :success)
  } else {
    toasts.show("This browser wouldn’t copy the link.", kind: :error)
  }
}

pub view Toolbar() {
  <div class="toolbar" tabindex="-1">
    <SetButton set={sets.for_my_numbers} classes="my-numbers primary">
      <Icon name={icons.undo_2}/>"My numbers"
    </SetButton>
    <SetButton set={sets.for_earlier_numbers} classes="earlier-numbers">
      <Icon name={icons.history}/>"Earlier numbers"
    </SetButton>
    <span class="muted wide-only" id="examples">"Examples"</span>
    <div class="segmented" role="group" aria-labelledby="examples">
      for example in Example.all {
        <button
          class="small"
          aria-pressed={numbers.typed == example.entries()}
          on.click={sets.show(example.entries())}
        >
          {example.label}
        </button>
      }
    </div>
    <button class="small ghost" disabled={numbers.is_stale} on.click={copy_link()}>
      <Icon name={icons.link}/>"Copy link"
    </button>
  </div>
  <toasts.ToastList/>
}

// Once she has earlier sets, a button with nothing to show still keeps its room. So nothing moves
// under her finger as she steps through them.
view SetButton(set: Entries?, classes: Literal, children: view()) {
  if set is some(entries) {
    <button class="small {classes}" on.click={sets.show(entries)}>children()</button>
  } else if sets.has_several {
    <button class="small {classes} vacant">children()</button>
  }
}
