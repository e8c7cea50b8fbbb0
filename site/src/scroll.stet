// A dialog of something to read.
import icons { Icon }
import widgets/dialog

pub view Scroll(heading: Str, on.close, children: view()) {
  <dialog.Dialog class="scroll" aria-label={heading} on.close={on.close()}>
    <div class="top">
      <h2>{heading}</h2>
      <button class="ghost icon" aria-label="Close" on.click={on.close()}>
        <Icon name={icons.x}/>
      </button>
    </div>
    <div class="text">children()</div>
  </dialog.Dialog>
}
