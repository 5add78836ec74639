// What the page says over the picture. It takes no room from the pen, so the view stays as it is.
import ./play

pub view Notices() {
  <div class="notices" role="status">
    if play.ready_for is some(number) {
      <p class="notice">
        <strong>"Ready for try {number}."</strong>
        <button class="primary" on.click={play.just_watch()}>"Just watch"</button>
      </p>
    }
    if play.is_peeking { <p class="notice">"Blue is damp air."</p> }
  </div>
}
