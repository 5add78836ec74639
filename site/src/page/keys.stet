// The keyboard's shortcuts, and the dialog that lists them.
import shading { Vec2, vec2 }
import widgets/dialog
import widgets/shortcuts { Command, Listener }
import ./going_back
import ./keyed_hand
import ./play
import ./tools { Tool }

const zoom_step = 1.5

type Order = choose(Tool) | nudge(Vec2) | use_tool | zoom(F64) | peek | hurry | try_again | help

live commands = Tool.all.map(tool => Command {
  id: Order.choose(tool),
  label: tool.label,
  keys: tool.key,
})
  + [
    Command { id: Order.nudge(vec2(-1, 0)), label: "Move the hand left", keys: "left" },
    Command { id: Order.nudge(vec2(1, 0)), label: "Move the hand right", keys: "right" },
    Command { id: Order.nudge(vec2(0, -1)), label: "Move the hand up", keys: "up" },
    Command { id: Order.nudge(vec2(0, 1)), label: "Move the hand down", keys: "down" },
    Command { id: Order.use_tool, label: "Use the tool, or let go", keys: "x" },
    Command { id: Order.zoom(zoom_step), label: "Look closer", keys: "plus" },
    Command { id: Order.zoom(1.0 / zoom_step), label: "Stand back", keys: "-" },
    Command { id: Order.peek, label: "See through", keys: "s" },
    Command { id: Order.hurry, label: "Hurry", keys: "h" },
    Command { id: Order.try_again, label: "Try again", keys: "t" },
    Command { id: Order.help, label: "Show these keys", keys: "?" },
  ]

// Most keyboards type + with Shift, which makes it another shortcut, but not one that needs
// listing.
live heard =
  @commands + [Command { id: Order.zoom(zoom_step), label: "Look closer", keys: "shift+plus" }]

var listener = Listener()
var shows_help = false

pub fn press(event: KeyEvent) {
  // However long a key is held, it uses the tool, flips a switch or goes back only once.
  claim keyed_hand.use_tool.calls.size <= (if event.repeat { 0 } else { 1 })
  claim if event.repeat {
    play.toggle_peek never called
      and play.toggle_hurry never called
      and going_back.try_again never called
  }

  curb_repeat(event)
  order = @listener.press(event, @heard) else return
  if event.repeat and order is not :nudge(_) | :zoom(_) { return }
  match order {
    :choose(tool) => tools.choose(tool)
    :nudge(direction) => keyed_hand.nudge(direction)
    :use_tool => keyed_hand.use_tool()
    :zoom(growth) => keyed_hand.zoom(growth)
    :peek => play.toggle_peek()
    :hurry => play.toggle_hurry()
    :try_again => going_back.try_again()
    :help => @shows_help = true
  }
}

// The browser acts on these two itself, and would at every repeat. A dialog has to call this too,
// since no key leaves one.
pub fn curb_repeat(event: KeyEvent) {
  if event.repeat and event.key is "Escape" | "Tab" { event.prevent_default() }
}

pub view Help() {
  if @shows_help {
    <dialog.Dialog aria-label="Keys" on.close={@shows_help = false} on.keydown={curb_repeat(event)}>
      <header><h2>"Keys"</h2><button on.click={@shows_help = false}>"Close"</button></header>
      <shortcuts.Sheet commands={@commands}/>
    </dialog.Dialog>
  }
}
