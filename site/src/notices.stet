// What the page says when the sound, a link or the clipboard has let you down.
import ./audio/speaker
import ./performance
import ./sharing

pub view Notices() {
  if speaker.trouble == :unavailable {
    <p role="alert">"This browser can’t make the sound here, so the window plays in silence."</p>
  } else if speaker.trouble == :not_loaded {
    <p role="alert">
      "The sound couldn’t be loaded. Check your connection, and then press "
      if performance.stage == :playing { "Pause and Listen." } else { "Listen." }
    </p>
  }
  if performance.is_link_broken and performance.stage == :waiting {
    <p role="alert">"The recipe in this link doesn’t add up, so here is Agnes’s instead."</p>
  }
  if sharing.outcome is some(:refused(address)) {
    <p role="alert">
      "This browser wouldn’t copy it, so here it is:"
      <input class="address" aria-label="The link to your recipe" readonly value={address}/>
    </p>
  }
}
