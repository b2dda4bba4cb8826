// What the page knows: the world, how fast it's going, and which part of it is in view.
import shading { Vec2 }
import extra/gestures { Motion }
import widgets/toasts
import ./camera { Camera }
import ./rules/bank { LaneId, Shop }
import ./rules/herd { Breed }
import ./rules/lane { Stalls }
import ./rules/workshop { Refusal }
import ./words
import ./world/world { World }

// At each frame, the world is stepped this many times.
pub table Speed | label: Str | steps: Int | keys: Str {
  paused        | "Pause"    | 0          | "p"
  walk          | "Walk"     | 1          | "1"
  trot          | "Trot"     | 2          | "2"
  gallop        | "Gallop"   | 6          | "3"
}

pub var scene = World(1)
pub var lens = Camera()

// Someone who has asked for less motion starts with a still picture.
pub var speed: Speed = if Window.matches_media("(prefers-reduced-motion: reduce)") {
  :paused
} else {
  :walk
}

pub fn set_speed(chosen: Speed) { @speed = chosen }

pub fn advance(seconds: F32) {
  for _ in 0..@speed.steps {
    for verdict in @scene.step(seconds) {
      toasts.show(
        words.verdict(verdict),
        kind: if verdict.tally.has_rosette() { :success } else { :info },
      )
    }
  }
}

pub fn resize(window: Vec2) { @lens.resize(window) }

pub fn pan(motion: Motion) { @lens.follow(motion) }

// ## What the player can do

pub fn stalls(shop: Shop, lane: LaneId) -> Stalls {
  @scene.workshop.line.bank(shop).lanes[lane].stalls
}

// Brings a lane as near to this length as it can, and says why if it falls short.
pub fn build(shop: Shop, lane: LaneId, wanted: Stalls) -> Refusal? {
  while stalls(shop, lane) != wanted {
    next = stalls(shop, lane) + (if stalls(shop, lane) < wanted { 1 } else { -1 })
    if @scene.workshop.resize(shop, lane, next) is some(refusal) { return refusal }
  }

  none
}

pub fn build_or_explain(shop: Shop, lane: LaneId, wanted: Stalls) {
  refusal = build(shop, lane, wanted) else return
  match refusal {
    :no_timber =>
      toasts.show("You're out of timber. Shorten another lane, or finish a herd to earn more.")
    :last_stall => toasts.show("A bank needs at least one stall, or no horse could get through.")
    :started => toasts.show("The commission has started, so its banks are fixed.")
  }
}

pub fn nudge(serial: Int) { @scene.nudge(serial) }

pub fn order_next(breed: Breed) { @scene.workshop.order_next(breed) }
