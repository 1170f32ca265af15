// What the viewer has asked of the beach by its buttons.
import ./sand { CrabId }

pub table Pace | rate: F32 {
  paused       | 0
  natural      | 1
  hurried      | 5
}

// These two hold until the viewer changes them.
pub var pace = Pace.natural
pub var shows_claims = false

// Each of these is done once, in the next frame, however often it was asked for.
pub data Requests { watch_mover: Bool = false, call_tide: Bool = false, brush: CrabId? = none }

var waiting = Requests {}

pub fn take_waiting() -> Requests { replace(edit @waiting, Requests {}) }

pub fn toggle_claims() { @shows_claims = not @shows_claims }

pub fn toggle_pace(chosen: Pace) {
  @pace = if @pace == chosen { :natural } else { chosen }
}

pub fn watch_mover() { @waiting.watch_mover = true }

// The tide couldn't answer while the beach was paused.
pub fn call_tide() {
  @waiting.call_tide = true
  if @pace == :paused { @pace = :natural }
}

pub fn brush(watched: CrabId?) { @waiting.brush = watched }
