// A recording booth, which is set up in the tab before the page loads. The page's AudioContext plays
// onto a tape instead of a loudspeaker, and its timers move only as that tape does. So a recording
// comes out the same however busy the machine is.
{
  const sampleRate = 48000

  // A tape can be stopped only after a whole number of 128-sample blocks, and this is three.
  const stepMs = 8

  let nowMs = 0, lastTimer = 0
  const timers = new Map()
  performance.now = () => nowMs
  window.clearTimeout = id => timers.delete(id)
  window.setTimeout = (run, ms = 0) => {
    timers.set(++lastTimer, { run, dueMs: nowMs + ms })
    return lastTimer
  }

  let tape, rendered

  // Notes are heard only while the context is running. Like a phone's, it has to be resumed first.
  let state = "suspended"
  let refusal = null
  const roll = () => OfflineAudioContext.prototype.resume.call(tape)

  window.AudioContext = function () {
    return tape
  }

  // A browser works on each tone from when it's made until it stops, whether or not it's heard.
  const stopTimes = new Map()
  const { start, stop } = AudioScheduledSourceNode.prototype
  Object.assign(AudioScheduledSourceNode.prototype, {
    start(time) {
      stopTimes.set(this, Infinity)
      start.call(this, time)
    },
    stop(time = 0) {
      if (stopTimes.get(this) > tape.currentTime) stopTimes.set(this, time)
      stop.call(this, time)
    },
  })

  window.booth = {
    async load(seconds) {
      tape = new OfflineAudioContext(2, seconds * sampleRate, sampleRate)
      Object.defineProperty(tape, "state", { get: () => state })
      tape.resume = async () => {
        if (refusal) return refusal()
        state = "running"
      }

      const stopped = tape.suspend(0)
      rendered = tape.startRendering()
      await stopped
    },

    async wait(seconds) {
      for (const endMs = nowMs + seconds * 1000; nowMs < endMs; ) {
        await hand.settle()
        if (state === "running") {
          const stopped = tape.suspend((Math.round(tape.currentTime * 1000) + stepMs - 1) / 1000)
          await Promise.all([stopped, roll()])
        }

        nowMs += stepMs
        for (const [id, { run, dueMs }] of [...timers]) {
          if (dueMs <= nowMs && timers.delete(id)) run()
        }
      }

      await hand.settle()
    },

    tonesAtWork: () => [...stopTimes.values()].filter(time => time > tape.currentTime).length,

    // Suspends the sound, as a phone does for a call.
    interrupt() { state = "suspended" },

    // Keeps the sound suspended until `allow`. The page's requests to resume either fail, as they do
    // during a call, or get no answer, as before a browser's rules on autoplay have been met.
    withhold(how) {
      state = "suspended"
      refusal = {
        failing: () => Promise.reject(new DOMException("interrupted", "InvalidStateError")),
        unanswered: () => new Promise(() => {}),
      }[how]
    },

    allow() {
      state = "running"
      refusal = null
    },

    // Jumps the page's clock while the tape stands still, as a laptop's sleep does.
    oversleep(seconds) { nowMs += seconds * 1000 },

    // Plays the tape out with the page standing still, and returns each ear's samples in base64.
    async finish() {
      if (state !== "running") throw new Error("the page's sound is suspended")
      await roll()
      const buffer = await rendered
      return [0, 1].map(ear => {
        const bytes = new Uint8Array(buffer.getChannelData(ear).buffer)
        return btoa(Array.from(bytes, byte => String.fromCharCode(byte)).join(""))
      })
    },
  }
}
