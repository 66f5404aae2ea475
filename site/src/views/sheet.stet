// The frame that all of the page's dialogs share.
import icons { Icon }
import widgets/dialog

pub view Sheet(title: Str, subtitle: Str, on.close, children: view()) {
  <dialog.Dialog class="panel" aria-label={title} on.close={on.close()}>
    <div class="contents">
      <div class="top">
        <hgroup><h2>{title}</h2><p>{subtitle}</p></hgroup>
        <button class="ghost icon" aria-label="Close" on.click={on.close()}>
          <Icon name={icons.x}/>
        </button>
      </div>
      children()
    </div>
  </dialog.Dialog>
}
