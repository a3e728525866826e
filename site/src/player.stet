// Takes the children along the studio's trip, and keeps the sound in time with them.
import ./arpeggio
import ./leaps { Leap, Pitch, Places }
import ./score { Style }
import ./speaker { Note, Speaker }
import ./stage { Flight }
import ./studio

// How many of the trip's leaps have been made.
pub var position = 0
pub var style = Style {}

// The pitch that the arpeggio has got to.
pub var ringing: Pitch? = none
var flight_progress: F64? = none

pub live is_playing = play.running
pub live places = studio.trip.stops[@position]

live is_at_end = @position == studio.trip.leaps.size

// Which of the trip's leaps is next. A trip either stops at its end or goes round again.
live next_index: Int? = if not @is_at_end {
  @position
} else if studio.goes_round and @position > 0 {
  0
} else {
  none
}

pub live coming: Leap? = @next_index.map(index => studio.trip.leaps[index])
pub live flight = flight_of(@coming, @flight_progress)

// Which leap brought the children to this stop. Leaps count from 0, so leap 0 lands on stop 1.
pub live landed_index: Int? = if @position > 0 { @position - 1 } else { none }

// `flown` goes from 0 to 1. A leap takes off from the stop that has its index, except that when a
// trip goes round, leap 0 takes off from the last.
pub data LatestLeap { index: Int, took_off_from: Int, flown: F64 }

// The leap that's in the air, or else the last to land. At the start it's leap 0, not yet flown.
pub live latest_leap = if @flight_progress is some(flown) and @next_index is some(index) {
  LatestLeap { index, took_off_from: @position, flown }
} else if @landed_index is some(index) {
  LatestLeap { index, took_off_from: index, flown: 1.0 }
} else {
  LatestLeap { index: 0, took_off_from: 0, flown: 0.0 }
}

live flight_time = min(@style.bar_length() * 9 / 20, 900ms)

fn flight_of(leap: Leap?, progress: F64?) -> Flight? {
  Flight { leap: try leap, progress: try progress }
}

pub fn set_style(style: Style) { @style = style }

pub fn toggle() {
  if @is_playing {
    pause()
  } else {
    play_from(if @is_at_end { 0 } else { @position })
  }
}

pub fn play_from(stop: Int) {
  pause()
  @position = stop
  if studio.has_trip { play() }
}

// A child who's in the air goes back to where they took off.
pub fn pause() {
  play.stop()
  hop.stop()
  follow_arpeggio.stop()
  @flight_progress = none
  @ringing = none
  Speaker.hush()
}

// Goes straight to a stop. The music carries on from there, or else its chord is strummed.
pub fn go_to(stop: Int) {
  if @is_playing { return play_from(stop) }
  pause()
  @position = stop
  strum(@places)
}

pub fn strum(places: Places) { Speaker.play(score.strum(places, @style)) }

pub fn pluck(pitch: Pitch) {
  Speaker.play([Note { key: arpeggio.key_from(60, pitch), voice: :lead(@style.instrument) }])
}

// Makes one of the trip's leaps at once, from wherever the children stand before it. Any music
// carries on from there.
pub fn show_leap(index: Int) {
  was_playing = @is_playing
  pause()
  @position = index
  if was_playing { play(leaps_at_once: true) } else { hop() }
}

// A leap that's still in the air counts as made, so it's the one that's taken back.
pub fn step_back() { go_to(@latest_leap.took_off_from) }

// Makes one leap, and stops there. A leap that's still in the air lands first, and if that was the
// last, its chord is strummed.
pub fn step() {
  if @flight_progress is not none { land() }
  pause()
  if @coming is none { strum(@places) } else { hop() }
}

action hop() {
  restart if running

  _ = await leap_and_land(Clock.monotonic() + @flight_time)
}

// A child takes off near the end of each bar, so as to land as the next begins.
action play(leaps_at_once: Bool = false) {
  restart if running

  var downbeat = if leaps_at_once {
    await leap_and_land(Clock.monotonic() + @flight_time)
  } else {
    Speaker.play(score.bar(@places, none, @style, 0s))
    follow_arpeggio(@style)
    Clock.monotonic() + @style.bar_length()
  }

  while @coming is not none {
    await sleep(downbeat - @flight_time - Clock.monotonic())
    downbeat = await leap_and_land(downbeat)
  }

  await sleep(downbeat - Clock.monotonic())
}

// The next bar is handed to the speaker at takeoff, so a busy page can't make it late. This returns
// when that bar ends. If the downbeat has all but gone, as after a laptop's sleep, it picks
// another.
fn leap_and_land(downbeat: MonotonicTime) -> MonotonicTime {
  takeoff = Clock.monotonic()
  landing = if downbeat - takeoff < 100ms { takeoff + @flight_time } else { downbeat }
  played_in = copy @style
  index = @next_index else panic("there's no leap to make")
  landed = studio.trip.stops[index + 1]
  Speaker.play(
    score.bar(landed, landed[studio.trip.leaps[index].leaper], played_in, landing - takeoff)
  )

  @flight_progress = 0.0
  fly(takeoff, landing)
  await sleep(landing - takeoff)
  land()
  follow_arpeggio(played_in)
  landing + played_in.bar_length()
}

fn land() {
  @flight_progress = none
  if @next_index is some(index) { @position = index + 1 }
}

// Only the picture follows the frames, since a hidden tab gets none and the music has to go on.
action fly(takeoff: MonotonicTime, landing: MonotonicTime) {
  restart if running

  if Window.matches_media("(prefers-reduced-motion: reduce)") { return }
  loop {
    _ = await Window.next_frame()
    if @flight_progress is none { return }
    flown = (Clock.monotonic() - takeoff).float_seconds() / (landing - takeoff).float_seconds()
    @flight_progress = min(flown, 1.0)
  }
}

action follow_arpeggio(style: Style) {
  restart if running

  for key in arpeggio.arpeggio(@places, style.pattern) {
    @ringing = arpeggio.pitch_of(key)
    await sleep(style.eighth_length())
  }

  @ringing = none
}
