// The button in a cloth's row, and the box that it opens for the cloth's name.
import browser
import icons { Icon }
import page
import ../room/cloth { Piece }
import ../room/names
import ./play
import ./report { Shelter }

// `box` is the id of the one that's open, since a phone has a second notebook.
data Draft { box: Text, piece: Piece, typed: Text }

// It's kept here, since a box that goes with its notebook isn't told that it has been left.
var draft: Draft? = none

pub fn keep() {
  done = @draft.take() else return
  play.name_cloth(done.piece, done.typed)
}

// A finger that drags a cloth doesn't move the focus, but it has left the box too.
task keep_at_a_press {
  run while @draft is not none

  await Window.wait_for_press_outside(".name-box")
  keep()
}

// A cloth that's in hand can be put away while she types, and the box goes with its row.
task keep_as_its_row_goes {
  run while @draft is some(draft) and not play.report.has_cloth(draft.piece)

  keep()
}

fn type_in(typed: Str, caret: Int) {
  edit open = @draft else return
  (before, after) = names.fit(typed[..caret], typed[caret..])
  open.typed = "{before}{after}"
  if open.typed != typed { Window.place_caret("name-{open.box}", before) }
}

pub view ClothName(shelter: Shelter) {
  var id = page.uuid()
  letter = cloth.letter(shelter.piece.id)

  fn open() {
    keep()
    @draft = Draft { box: @id, piece: shelter.piece, typed: shelter.name else "" }
    Window.focus("name-{@id}")
  }

  fn press(event: KeyEvent) {
    // The Enter that opened the box may still be down.
    if event.repeat { return }
    match event.key {
      "Enter" => keep()
      "Escape" => @draft = none
      else => return
    }

    // The button has the box's id, and takes the focus back. The key mustn't go on to press it, or
    // to shut a phone's notebook.
    event.prevent_default()
    Window.focus("name-{@id}")
  }

  if @draft is some(draft) and draft.box == @id {
    <input
      id="name-{@id}"
      class="name-box"
      aria-label="Name for cloth {letter}"
      placeholder={shelter.pattern.label}
      autocomplete="off"
      spellcheck="false"
      enterkeyhint="done"
      value={draft.typed}
      on.mount={element.select()}
      on.input={type_in(value, event.selection?.1 else value.size)}
      on.keydown={press(event)}
      on.blur={keep()}
    />
  } else {
    shown = shelter.name else shelter.pattern.label
    <button
      id="name-{@id}"
      class="plain name"
      aria-label="Name cloth {letter}: {shown}"
      on.click={open()}
    >
      {shown}<Icon name={icons.pencil}/>
    </button>
  }
}
