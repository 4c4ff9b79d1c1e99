// The notices at the top of the page. Each stays until it's dismissed, or is withdrawn by the file
// that posted it.
import ./sheets

// They're shown in this order.
pub table Kind | tone: Literal {
  damage       | "warning"
  failed_save  | "warning"
  refused_link | "warning"
  improvement  | "success"
}

// The keys give each a button of its own, or a double click would dismiss two.
data Notice { key kind: Kind, key number: Int, sentence: Text }

var posted: List<Notice> = []

// Improvements pile up, and any other notice takes the place of the last of its kind.
pub fn post(kind: Kind, sentence: Str) {
  if kind is not :improvement { withdraw(kind) }
  number = (@posted.last_where(it => it.kind == kind)?.number else 0) + 1
  @posted.push(Notice { kind, number, sentence })
  @posted.sort_by(it => Int(it.kind))
}

pub fn withdraw(kind: Kind) { @posted.retain(it => it.kind != kind) }

fn dismiss(notice: Notice) {
  @posted.retain(it => it != notice)
  Window.focus("hill")
}

// A sheet hides the page, so while one is open, it takes the notice of a failed save.
fn belongs_in_sheet(kind: Kind) -> Bool { kind is :failed_save and sheets.is_open }

pub view Notices(is_in_sheet: Bool = false) {
  for notice in @posted if belongs_in_sheet(notice.kind) == is_in_sheet { <Alert notice={notice}/> }
}

view Alert(notice: Notice) {
  // When a save fails, the player may be far down the page.
  task come_into_view {
    if notice.kind is :failed_save { Window.scroll_into_view("save-notice") }
  }

  <div
    id={if notice.kind is :failed_save { "save-notice" }}
    class="alert {notice.kind.tone} notice"
    class.damage-notice={notice.kind is :damage}
    role="alert"
  >
    <p>{notice.sentence}</p>
    <button class="small" on.click={dismiss(notice)}>"Dismiss"</button>
  </div>
}
