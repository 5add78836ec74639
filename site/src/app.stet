// The page: a canvas that fills the window, and the panels that lie on it.
import browser
import widgets/dialog
import widgets/toasts
import ./page/bars { ToolBar, TopBar }
import ./page/going_back
import ./page/keys
import ./page/naming
import ./page/notebook { Notebook }
import ./page/notices { Notices }
import ./page/play
import ./page/pointer
import ./page/pins { Pins }
import ./page/tools

// Nothing on the page clears the room unless the child has said yes.
claim before play.start_again() { dialog.confirm returned true }

// Nor does anything go back past the latest start, which clears tries.
claim before play.go_back(_) { dialog.confirm returned true }

view Page() {
  var is_reading = false

  fn shut_notebook() {
    naming.keep()
    @is_reading = false
  }

  // On a small screen the notebook would hide the room that's waiting for her.
  action go_back(entry: Size) {
    skip if running

    if await going_back.ask_to_go_back(entry) { shut_notebook() }
  }

  <main class="light" on.keydown={keys.press(event)}>
    <canvas
      role="img"
      aria-label="Woodlice and scraps of patterned cloth, in a pen of toy blocks on a sunny floor."
      class="tool-{tools.tool.name}"
      on.mount={await play.run(element)}
      on.pointerdown={pointer.press(event)}
      on.pointermove={pointer.move(event)}
      on.pointerup={pointer.release(event)}
      on.pointercancel={pointer.cancel(event)}
      on.pointerleave={play.hover_over(none)}
      on.wheel={pointer.turn_wheel(event)}
    ></canvas>
    if play.has_gpu == true { <Pins/> }
    <TopBar on.open_notebook={@is_reading = true}/>
    <div class="stage">
      if play.has_gpu == false {
        <p class="paper">"This page needs a browser with WebGPU."</p>
      }
    </div>
    <Notices/>
    <aside class="paper" aria-label="Notebook"><Notebook on.go_back={go_back(value)}/></aside>
    <ToolBar/>
    if @is_reading {
      <dialog.Sheet
        side={:bottom}
        aria-label="Notebook"
        on.close={shut_notebook()}
        on.keydown={keys.curb_repeat(event)}
      >
        <header><h2>"Notebook"</h2><button on.click={shut_notebook()}>"Close"</button></header>
        <Notebook on.go_back={go_back(value)}/>
      </dialog.Sheet>
    }
    <keys.Help/>
    <dialog.ConfirmDialog/>
    <toasts.ToastList/>
  </main>
}
