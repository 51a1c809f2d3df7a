// The button that passes a finished game's towers on.
import browser
import icons { Icon }
import ./address
import ./game { Game }
import ./link

// A test's browser always copies, so the clipboard is behind a port that a test can make refuse.
pub port Copier {
  write(text: Str) within 5s -> copied | refused
}

pub data BrowserCopier {}

pub BrowserCopier is Copier {
  fn write(self, text: Str) -> Copier.write {
    if await Clipboard.write(text) { :copied } else { :refused }
  }
}

type Copying = untried | copied | refused

// There's one clipboard, however many of these buttons there are.
var last_copied: Text? = none

pub view Challenge(game: Game) {
  var copying = Copying.untried

  action copy_link(text: Text) {
    restart if running

    @copying = :untried
    @copying = if await Copier.write(text) is :copied { :copied } else { :refused }
    if @copying == :copied { @last_copied = text }
  }

  tail = link.tail_of(game) else return
  whole = address.ending_in(tail)

  <div class="challenge">
    <button on.click={copy_link(whole)}><Icon name={icons.link}/>"Challenge a friend"</button>
    <p role="status">
      match @copying {
        :copied
          if @last_copied == whole => "The link was copied. It gives a friend these ten towers."
        :refused => "Your browser wouldn’t copy the link. Here it is, to copy yourself."
        else => {}
      }
    </p>
    if @copying == :refused {
      <input
        readonly
        autofocus
        aria-label="Link for a friend"
        value={whole}
        on.focus={browser.event_of(event.handle)?.target?.as<HTMLInputElement>()?.select()}
      />
    }
  </div>
}
