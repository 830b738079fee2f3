// The buttons that act on the whole form.
import browser
import icons { Icon }
import widgets/toasts
import ../presets { Example }
import ../state

action copy_link() {
  skip if running

  link = "{window.location.origin}{window.location.pathname}?{state.typed.query()}"
  if await Clipboard.write(link) {
    toasts.show("Copied a link to these numbers.", kind: :success)
  } else {
    toasts.show("This browser wouldn’t copy the link.", kind: :error)
  }
}

pub view Toolbar() {
  <div class="toolbar" tabindex="-1">
    if state.set_aside is some(saved) {
      <button class="small primary" on.click={state.show(saved)}>
        <Icon name={icons.undo_2}/>"My numbers"
      </button>
    }
    if state.older is some(older) {
      <button class="small earlier" on.click={state.show(older)}>
        <Icon name={icons.history}/>"Earlier numbers"
      </button>
    }
    <span class="muted wide-only" id="examples">"Examples"</span>
    <div class="segmented" role="group" aria-labelledby="examples">
      for example in Example.all {
        <button
          class="small"
          aria-pressed={state.typed == example.entries()}
          on.click={state.show(example.entries())}
        >
          {example.label}
        </button>
      }
    </div>
    <button class="small ghost" disabled={state.is_stale} on.click={copy_link()}>
      <Icon name={icons.link}/>"Copy link"
    </button>
  </div>
  <toasts.ToastList/>
}
