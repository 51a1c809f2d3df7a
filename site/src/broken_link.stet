// This isn't a toast, since on a phone one would cover the button that goes on with the game.
import ./address

pub view BrokenLink() {
  <div class="broken-link">
    <p role="alert">
      <strong>"This link doesn’t work."</strong>
      " It may have been cut short, so ask your friend for it again."
    </p>
    <button class="ghost" on.click={address.drop_link()}>"Dismiss"</button>
  </div>
}
