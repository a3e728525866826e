// A watcher, which is set up in the tab before the page loads. It sees whether anything scrolls, and
// whether the music changes on any frame.
{
  let tones = 0
  const { start } = AudioScheduledSourceNode.prototype
  AudioScheduledSourceNode.prototype.start = function (time) {
    tones++
    start.call(this, time)
  }

  const music = () => {
    const words = [...document.querySelectorAll(".ribbon p, .play, .tempo")].map(it => it.textContent)
    const values = [...document.querySelectorAll("input, select")].map(it => it.value + it.checked)
    return [tones, location.search, ...words, ...values].join()
  }

  let before, seen = {}
  addEventListener("scroll", () => { seen.scrolled = true }, { capture: true })
  requestAnimationFrame(function look() {
    if (music() !== before) seen.changed = true
    requestAnimationFrame(look)
  })

  window.watcher = {
    begin() {
      before = music()
      seen = { scrolled: false, changed: false }
    },

    report: () => hand.waitFrames(2).then(() => seen),
  }
}
