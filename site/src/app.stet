// The page: a canvas that fills the window, and the panels that lie on it.
import browser
import ./page/play

view Page() {
  <main class="light">
    <canvas
      role="img"
      aria-label="Woodlice and scraps of patterned cloth, in a pen of toy blocks on a sunny floor."
      on.mount={await play.run(element)}
    ></canvas>
    <div class="stage">
      if play.has_gpu == false {
        <p class="alert">"This page needs a browser with WebGPU."</p>
      }
    </div>
  </main>
}
