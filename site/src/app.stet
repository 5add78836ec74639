// The page: a canvas that fills the window, and the panels that lie on it.
import browser
import widgets/toasts
import ./page/bars { ToolBar, TopBar }
import ./page/hand
import ./page/play

view Page() {
  <main class="light">
    <canvas
      role="img"
      aria-label="Woodlice and scraps of patterned cloth, in a pen of toy blocks on a sunny floor."
      class="tool-{hand.tool.name}"
      on.mount={await play.run(element)}
      on.pointerdown={hand.press(event)}
      on.pointermove={hand.move(event)}
      on.pointerup={hand.release(event)}
      on.pointercancel={hand.cancel(event)}
      on.wheel={hand.turn_wheel(event)}
    ></canvas>
    <TopBar/>
    <div class="stage">
      if play.has_gpu == false {
        <p class="paper">"This page needs a browser with WebGPU."</p>
      }
    </div>
    <ToolBar/>
    <toasts.ToastList/>
  </main>
}
