// The page's state: the world, and the loop that moves it on and draws it.
import browser
import gpu
import graphics
import page
import shading { Vec2, vec2 }
import url
import extra/gestures
import ../draw/picture
import ../room/cloth { Piece }
import ../room/deeds { Deed, Refusal }
import ../rules/water { LouseId }
import ../sitting { Sitting }
import ../world
import ./gaze { Gaze }
import ./report { Report }
import ./viewport { Viewport }

const step_ms = 1000.0 / world.steps_per_second
const hurried_speed = 4.0

// The world lives on the CPU, so it's still there if the browser takes its GPU away.
pub var sitting = Sitting(first_seed())
pub var report = report_on(@sitting)
pub var viewport = Viewport()
pub var has_gpu: Bool? = none
pub var is_hurrying = false
pub var is_peeking = false

// The place on the floor that the pointer is over.
var hover: Vec2? = none

var watched_id: LouseId? = none
pub live watched = @sitting.room.lice.first_where(louse => louse.id == @watched_id)

pub live latest_start = @sitting.latest_start()
pub live ready_for = @sitting.ready_for()

// An address with ?seed=7 always begins with the same woodlice in the same places.
fn first_seed() -> Int {
  address = Window.address()
  query = url.parse(address)?.query else ""
  url.find_param(query, "seed")?.to_int() else Random.below(1_000_000)
}

fn report_on(now: Sitting) -> Report { Report.of(now.room, now.names, now.listed_entries()) }

fn update_report() { @report = report_on(@sitting) }

pub fn perform(deed: Deed) -> Refusal? { @sitting.perform(deed) }

pub fn start_again() {
  @sitting = Sitting(Random.below(1_000_000))
  update_report()
  @watched_id = none
}

// After these two the report can't wait, since it may tell of cloths and entries that are no more.
pub fn go_back(entry: Size) {
  @sitting.go_back(entry)
  update_report()
}

pub fn try_again() {
  @sitting.try_again()
  update_report()
}

pub fn just_watch() { @sitting.just_watch() }

pub fn name_cloth(piece: Piece, typed: Str) {
  @sitting.name_cloth(piece, typed)
  update_report()
}

pub fn toggle_hurry() { @is_hurrying = not @is_hurrying }

pub fn toggle_peek() { @is_peeking = not @is_peeking }

pub fn hover_over(at: Vec2?) { @hover = at }

// Picks out the nearest woodlouse, or nobody if none is near.
pub fn watch_at(at: Vec2) {
  nearby = @sitting.room.lice.filter(louse => (louse.at - at).length() < 8)
  @watched_id = nearby.min_by(louse => (louse.at - at).length_squared().ordered_bits())?.id
}

pub fn move_view(motion: gestures.Motion) {
  to = vec2(F32(motion.x), F32(motion.y))
  @viewport.follow(to - vec2(F32(motion.dx), F32(motion.dy)), to, F32(motion.scale))
}

pub fn keep_in_sight(at: Vec2, margin: F32) { @viewport.keep_in_sight(at, margin) }

// A browser may take its GPU away, as after a long sleep, and then have none for a while.
task find_gpu {
  loop {
    @has_gpu = await gpu.start()
    if @has_gpu == true {
      await gpu.lost()
      @has_gpu = none
    }

    await sleep(2s)
  }
}

// Figures that changed at every frame would be too restless to read.
task keep_report {
  loop {
    await sleep(250ms)
    update_report()
  }
}

pub fn run(canvas: HTMLCanvasElement) {
  var last_frame = await Window.next_frame(), unspent_ms = step_ms / 4.0
  var gaze = Gaze {}
  loop {
    now = await Window.next_frame()

    // A hidden tab gets no frames, so the gap is limited.
    elapsed_ms = min(now - last_frame, 50.0)
    last_frame = now
    if @has_gpu != true { continue }

    unspent_ms += elapsed_ms * (if @is_hurrying { hurried_speed } else { 1.0 })
    while unspent_ms >= step_ms {
      @sitting.step()
      unspent_ms -= step_ms
    }

    // A cloth that's being held stays opaque, so that its folds show.
    lens = if @sitting.room.fort.grip is none { @hover } else { none }
    gaze.step(lens, @watched?.at, @is_peeking, F32(elapsed_ms / 1000.0))
    measure(canvas)
    picture.draw(canvas, @sitting.room, @viewport, gaze)
  }
}

fn measure(canvas: HTMLCanvasElement) {
  graphics.resize_to_display(canvas)
  stage = page.rect(".stage") else return
  @viewport.resize(
    vec2(F32(canvas.client_width), F32(canvas.client_height)),
    vec2(F32(stage.x), F32(stage.y)),
    vec2(F32(stage.width), F32(stage.height)),
  )
}
