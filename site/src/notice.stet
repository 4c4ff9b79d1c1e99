// The notices that stay until they're dismissed.
import ./game

pub view Notice(children: view(), on.dismiss, tone: Literal = "warning", ...div) {
  <div class="alert {tone} notice" role="alert" ...>
    <p>children()</p>
    <button
      class="small"
      on.click={
        on.dismiss()
        Window.focus("hill")
      }
    >
      "Dismiss"
    </button>
  </div>
}

// A sheet hides the page, so while one is open, it has this in the page's place.
pub view SaveNotice() {
  // The player may be far down the page.
  task come_into_view { Window.scroll_into_view("save-notice") }

  <Notice id="save-notice" on.dismiss={game.dismiss_save_notice()}>
    "Your changes couldn't be saved on this device."
  </Notice>
}
