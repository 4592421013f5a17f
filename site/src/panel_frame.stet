import icons { Icon }
import widgets/dialog
import ./panels

pub view PanelFrame(title: Str, children: view()) {
  <dialog.Dialog class="panel" aria-label={title} on.close={panels.close()}>
    <div class="heading">
      <h3>{title}</h3>
      <button type="button" class="ghost icon" aria-label="Close" on.click={panels.close()}>
        <Icon name={icons.x}/>
      </button>
    </div>
    children()
  </dialog.Dialog>
}
