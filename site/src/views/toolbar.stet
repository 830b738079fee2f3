// The buttons that act on the whole form.
import browser
import icons { Icon }
import widgets/toasts
import ../entries { Entries }
import ../presets { Example }
import ../state

action copy_link() {
  skip if running

  link = "{window.location.origin}{window.location.pathname}?{state.typed.query()}"
  if await Clipboard.write(link) {
    toasts.show("Copied a link to these numbers.", kind: :success)
  } else {
    toasts.show("This browser wouldn’t copy the link.", kind: :error)
  }
}

pub view Toolbar() {
  <div class="toolbar" tabindex="-1">
    <SetButton set={state.set_aside} look="primary">
      <Icon name={icons.undo_2}/>"My numbers"
    </SetButton>
    <SetButton set={state.older} look="earlier">
      <Icon name={icons.history}/>"Earlier numbers"
    </SetButton>
    <span class="muted wide-only" id="examples">"Examples"</span>
    <div class="segmented" role="group" aria-labelledby="examples">
      for example in Example.all {
        <button
          class="small"
          aria-pressed={state.typed == example.entries()}
          on.click={state.show(example.entries())}
        >
          {example.label}
        </button>
      }
    </div>
    <button class="small ghost" disabled={state.is_stale} on.click={copy_link()}>
      <Icon name={icons.link}/>"Copy link"
    </button>
  </div>
  <toasts.ToastList/>
}

// Once she has earlier sets, a button with nothing to show still keeps its room. So nothing moves
// under her finger as she steps through them.
view SetButton(set: Entries?, look: Literal, children: view()) {
  if set is some(entries) {
    <button class="small {look}" on.click={state.show(entries)}>children()</button>
  } else if state.has_earlier {
    <button class="small {look} vacant">children()</button>
  }
}
