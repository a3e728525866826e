// The browser moves a slider as soon as a finger lands on it, even if the finger goes on to scroll
// the page. This one waits until the finger has lifted or slid sideways.
import browser

// A finger that has landed holds back the value under it, which counts only if this is a tap.
type Finger = free | landed(on: Int?) | scrolling

// A touch can't be canceled while the page is scrolling, or still coasting from a swipe. That isn't
// so for a second finger, which may land while the first scrolls.
fn may_be_scrolling(event: BasicEvent) -> Bool {
  touch = browser.event_of(event.handle)?.as<browser.TouchEvent>() else panic("this isn't a touch")
  not touch.cancelable or touch.touches.size > 1
}

pub view Slider(at: Int, min: Int, max: Int, on.slide: Int, ...input) {
  var finger = Finger.free

  fn follow(to: Int) {
    match @finger {
      :free => on.slide(to)
      :landed(_) => @finger = :landed(to)
      :scrolling => {}
    }
  }

  // The range may have shrunk while the finger was down.
  fn lift() {
    if @finger is :landed(some(tapped)) and tapped <= max { on.slide(tapped) }
    @finger = :free
  }

  <input
    type="range"
    min={min}
    max={max}
    value={at}
    on.input={follow(value)}
    on.touchstart={@finger = if may_be_scrolling(event) { :scrolling } else { :landed(none) }}
    // The browser goes on sliding only if the finger set off sideways.
    on.touchmove={@finger = if may_be_scrolling(event) { :scrolling } else { :free }}
    on.touchend={if may_be_scrolling(event) { @finger = :free } else { lift() }}
    on.touchcancel={@finger = :free}
    ...
  />
}
