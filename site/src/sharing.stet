// Sending a hill in a link, and opening one that has come in the page's address.
import browser
import icons { Icon }
import router
import ./catching_up { hill_outlasts_save }
import ./game
import ./hills/diary { most_made_hills }
import ./hills/link { BadLink, code_for, hill_in }
import ./hills/place { Place }
import ./notice
import ./sheets
import ./hills/made { Made }

// The hill goes in the fragment, which a browser sends to no server.
const marker = "hill="

pub const no_room = "You already have {most_made_hills} hills of your own. Remove one to make room."

task hear_links {
  restart on router.fragment()

  fragment = router.fragment()
  code = fragment.strip_prefix(marker) else return
  open_link(code)
}

action open_link(code: Str) {
  overlap if running

  sheets.close()
  notice.withdraw(:refused_link)
  if await receive(code) is some(refusal) { notice.post(:refused_link, refusal) }

  // The link leaves the address, so that a reload or Back doesn't open it again.
  router.replace(Href.on_this_site(router.url.cut('#').0) else "#")
}

// Returns why the link is refused, if it is.
fn receive(code: Str) -> Text? {
  made = hill_in(code) catch fault { return sentence_for(fault) }

  // If another tab's save ousts the hill, the link is tried again on the list that it left. With no
  // room there, it's refused, and otherwise the hill is added. Only a newer save can oust it again,
  // in the moment before this tab's own, so this ends as soon as the other tabs pause.
  while try_to_open(made) {
    if await hill_outlasts_save() { return none }
  }

  "That link’s hill wasn’t added. {no_room}"
}

// This is false if there's no room for the hill.
fn try_to_open(made: Made) -> Bool {
  receipt = game.receive(made)
  if receipt is :improved(from, to) {
    notice.post(:improvement, "The maker’s fold on {made.plan.title} is now {to}, up from {from}.")
  }

  receipt is not :no_room
}

table sentence_for(fault: BadLink) -> Text {
  :unreadable   => "That link can’t be read. Part of it may be missing, so ask for it again."
  :not_finished => "That link’s hill couldn’t have been finished, so it wasn’t added."
}

// This is none until the browser has answered.
var was_copied: Bool? = none

action copy_link(place: Place) {
  restart if running

  made = game.diary.made(place) else panic("only a player's hill has a link")
  link = "{window.location.href.cut('#').0}#{marker}{code_for(made)}"
  @was_copied = none
  sheets.open(:link(made.plan.title, link))
  @was_copied = await Clipboard.write(link)
}

pub view CopyLink(place: Place, ...button) {
  <button class="ghost small" on.click={copy_link(place)} ...>
    <Icon name={icons.link}/>"Copy link"
  </button>
}

pub view Link(link: Str) {
  <p role="status">
    match @was_copied {
      some(true) => <strong>"The link is copied. "</strong>
      some(false) => <strong>"This browser wouldn’t copy the link, so copy it from here. "</strong>
      none => {}
    }
    "It carries the hill and its maker’s fold, but none of your own play."
  </p>
  <textarea
    class="link-text"
    aria-label="Link"
    readonly
    value={link}
    on.mount={select_on_focus(element)}
  ></textarea>
}

fn select_on_focus(field: HTMLTextAreaElement) { field.on_focus(_ => field.select()) }
