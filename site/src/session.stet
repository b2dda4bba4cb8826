// What the page knows: the world, how fast it's going, and which part of it is in view.
import shading { Vec2 }
import storage
import extra/gestures { Motion }
import widgets/toasts
import ./camera { Camera }
import ./desk
import ./hand
import ./rules/attempt { Attempt }
import ./rules/bank { LaneId, Shop }
import ./rules/commission { Commission }
import ./rules/herd { Breed }
import ./rules/lane { Stalls }
import ./rules/plan { Plan }
import ./rules/records { Records }
import ./rules/workshop { Refusal, Workshop }
import ./words
import ./world/world { World }

// At each frame, the world is stepped this many times.
pub table Speed | label: Str | steps: Int | keys: Str {
  paused        | "Pause"    | 0          | "p"
  walk          | "Walk"     | 1          | "1"
  trot          | "Trot"     | 2          | "2"
  gallop        | "Gallop"   | 6          | "3"
}

pub var scene = World(1)

// The plans borrow the view for as long as they're open.
var own_lens = Camera()
pub live lens = if desk.opened == :plans { @own_lens.on_banks() } else { @own_lens }

// Someone who has asked for less motion starts with a still picture.
pub var speed: Speed = if Window.matches_media("(prefers-reduced-motion: reduce)") {
  :paused
} else {
  :walk
}

// The day as it stood when it was set aside for a commission.
data Day { scene: World, lens: Camera, speed: Speed }

var day: Day? = none

// This visit's finished attempts at all the commissions, with the earliest first.
pub var attempts: List<Attempt> = []

// The usual notice of a failed save would stay over the bar's buttons.
live saved = storage.slot("records", Records(), shows_notice: false)
pub live has_failed_to_save = @saved.has_failed
pub live records = @saved.value

pub fn set_speed(chosen: Speed) { @speed = chosen }

pub fn advance(seconds: F32) {
  had_ended = @scene.workshop.outcome() is not none
  for _ in 0..@speed.steps {
    for verdict in @scene.step(seconds) {
      toasts.show(
        words.verdict(verdict),
        kind: if verdict.tally.has_rosette() { :success } else { :info },
      )
    }
  }

  if not had_ended and @scene.workshop.outcome() is some(attempt) {
    @attempts.push(attempt)
    @saved.change(it => it.enter(attempt))
  }
}

pub fn resize(window: Vec2) { @own_lens.resize(window) }

pub fn pan(motion: Motion) { @own_lens.follow(motion) }

// ## What the player can do

pub fn stalls(shop: Shop, lane: LaneId) -> Stalls {
  @scene.workshop.line.bank(shop).lanes[lane].stalls
}

// Brings a lane as near to this length as it can, and says why if it falls short.
pub fn build(shop: Shop, lane: LaneId, wanted: Stalls) -> Refusal? {
  while stalls(shop, lane) != wanted {
    next = stalls(shop, lane) + (if stalls(shop, lane) < wanted { 1 } else { -1 })
    if @scene.workshop.resize(shop, lane, next) is some(refusal) { return refusal }
  }

  none
}

pub fn build_or_explain(shop: Shop, lane: LaneId, wanted: Stalls) {
  if build(shop, lane, wanted) is some(refusal) { explain(refusal) }
}

pub fn rebuild(plan: Plan) -> Refusal? { @scene.workshop.rebuild(plan) }

pub fn nudge(serial: Int) {
  if @scene.nudge(serial) is some(refusal) { explain(refusal) }
}

pub fn explain(refusal: Refusal) { toasts.show(words.refusal(refusal, @scene.workshop)) }

pub fn order_next(breed: Breed) { @scene.workshop.order_next(breed) }

// ## Commissions

pub fn take_on(commission: Commission) {
  left = change_scene(World.of(Workshop.take_on(commission)))
  if @day is none { @day = Day { scene: left, lens: @own_lens, speed: @speed } }
}

pub fn start() {
  @scene.workshop.start()
  if @speed == :paused { @speed = :walk }
}

pub fn try_again() {
  if @scene.workshop.again() is some(workshop) { _ = change_scene(World.of(workshop)) }
}

pub fn resume_day() {
  kept = @day.take() else return
  (@own_lens, @speed) = (kept.lens, kept.speed)
  _ = change_scene(kept.scene)
}

// Returns the scene that was showing. A press that came down on it mustn't act on the next.
fn change_scene(take next: World) -> World {
  hand.let_go()
  replace(edit @scene, next)
}
