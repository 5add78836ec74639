// The bar along the top of the page, and the tools along the bottom.
import icons { Drawing, Icon }
import ./going_back
import ./play
import ./tools { Tool }

pub view TopBar(on.open_notebook) {
  <header class="top-bar">
    <h1 class="paper">"Woodlouse " <em>"Blanket Fort"</em></h1>
    <div class="paper switches" role="group" aria-label="The room">
      <Switch
        label="See through"
        icon={icons.eye}
        is_on={play.is_peeking}
        on.toggle={play.toggle_peek()}
      />
      <Switch
        label="Hurry"
        icon={icons.fast_forward}
        is_on={play.is_hurrying}
        on.toggle={play.toggle_hurry()}
      />
      <button
        class="try-again"
        disabled={play.latest_start is none}
        on.click={going_back.try_again()}
      >
        <Icon name={icons.flask_conical}/>"Try again"
      </button>
      <button class="ghost" aria-label="Start again" on.click={going_back.ask_to_start_again()}>
        <Icon name={icons.rotate_ccw}/><span>"Start again"</span>
      </button>
      <button
        class="ghost opens-notebook"
        aria-label="Open the notebook"
        on.click={on.open_notebook()}
      >
        <Icon name={icons.notebook_pen}/>
      </button>
    </div>
  </header>
}

view Switch(label: Str, icon: Drawing, is_on: Bool, on.toggle) {
  <button class="ghost" aria-label={label} aria-pressed={is_on} on.click={on.toggle()}>
    <Icon name={icon}/><span>{label}</span>
  </button>
}

fn icon_of(tool: Tool) -> Drawing {
  match tool {
    :slide => icons.move
    :lift => icons.hand
    :join => icons.link
    :drape => icons.layers
    :crumb => icons.cookie
    :drip => icons.droplet
    :watch => icons.search
  }
}

pub view ToolBar() {
  <footer class="tool-bar paper">
    <div class="tools" role="group" aria-label="Tools">
      for tool in Tool.all {
        <button class="ghost" aria-pressed={tools.tool == tool} on.click={tools.choose(tool)}>
          <Icon name={icon_of(tool)}/>{tool.label}
        </button>
      }
    </div>
    <p class="hint">
      {tools.tool.hint}
      if tools.tool == :drip { " {play.report.drops_left.with_noun("drop", "drops")} left." }
    </p>
  </footer>
}
