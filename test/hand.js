// A hand, which is set up in the tab before the page loads. It works the page's controls.
// A target is a control's whole label, or else a selector that begins with "." or "[".
{
  const labelOf = control => control.ariaLabel ?? (control.labels[0] ?? control).textContent

  const look = target => /^[.[]/.test(target)
    ? document.querySelector(target)
    : [...document.querySelectorAll("button, input, select")].find(it => labelOf(it) === target)

  window.hand = {
    // Lets the page finish whatever is ready to run, all of which goes before a background task.
    settle: () => scheduler.postTask(() => {}, { priority: "background" }),

    async waitFrames(count) {
      for (let frame = 0; frame < count; frame++) await new Promise(requestAnimationFrame)
    },

    async waitFor(target) {
      while (!look(target)) await hand.waitFrames(1)
      return look(target)
    },

    find(target) {
      const element = look(target)
      if (!element) throw new Error(`the page has no ${target}`)
      return element
    },

    press(target) { hand.find(target).click() },

    // Gives a slider or a choice this value, with the events that a person would cause.
    set(target, value) {
      const control = hand.find(target)
      control.value = value
      for (const type of ["input", "change"]) control.dispatchEvent(new Event(type, { bubbles: true }))
    },
  }
}
