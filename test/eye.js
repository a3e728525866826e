// An eye, which is set up in the tab before the page loads. It counts the pixels that stand out in
// screenshots, which are those with the 3 to 1 contrast that WCAG asks of a mark.
{
  const linear = Array.from({ length: 256 }, (_, level) => {
    const part = level / 255
    return part <= 0.04045 ? part / 12.92 : ((part + 0.055) / 1.055) ** 2.4
  })

  const standsOut = (one, other) => (Math.max(one, other) + 0.05) / (Math.min(one, other) + 0.05) >= 3

  // Returns a function that gives the lightness of each pixel in a box.
  async function read(png) {
    const picture = await createImageBitmap(new Blob([Uint8Array.from(atob(png), it => it.charCodeAt(0))]))
    const canvas = new OffscreenCanvas(picture.width, picture.height).getContext("2d")
    canvas.drawImage(picture, 0, 0)
    return ({ x, y, width, height }) => {
      const { data } = canvas.getImageData(x, y, Math.ceil(width), Math.ceil(height))
      return Array.from({ length: data.length / 4 }, (_, at) =>
        0.2126 * linear[data[4 * at]] + 0.7152 * linear[data[4 * at + 1]] + 0.0722 * linear[data[4 * at + 2]])
    }
  }

  // The page's elements, apart from what's disabled or inside a picture. Each has a number that's
  // the same in any colors.
  const numberedElements = () => [...document.querySelectorAll("main *").entries()]
    .filter(([, element]) => !element.closest(":disabled, svg *"))

  // Gives the box of something that an element draws, or nothing if it isn't wholly in the window.
  function inSight(element, { x, y, width, height, bottom }, { what, ...rest }) {
    const onTop = document.elementFromPoint(x + width / 2, bottom - 1)
    if (width < 2 || !element.parentElement.contains(onTop)) return []
    const name = `${what} in .${element.closest("[class]:not(svg)")?.classList[0]}`
    return [{ name, x, y, width, height, ...rest }]
  }

  window.eye = {
    // The box of each mark that a selector matches. One that's an element has its ARIA role, and a
    // ::before or an ::after has its element's box.
    marksInSight(kind) {
      const [selector, pseudo] = kind.split("::")
      return numberedElements().flatMap(([number, element]) => {
        if (!element.matches(selector)) return []
        if (pseudo && getComputedStyle(element, `::${pseudo}`).content === "none") return []
        const about = { key: `${kind} ${number}`, what: kind, role: pseudo ? null : element.role }
        return inSight(element, element.getBoundingClientRect(), about)
      })
    },

    // The box of each run of words.
    wordsInSight: () => numberedElements().flatMap(([number, element]) => {
      const runs = [...element.childNodes].filter(node => node.nodeType === Node.TEXT_NODE && node.data.trim())
      return runs.flatMap((run, place) => {
        const range = new Range()
        range.selectNode(run)
        return inSight(element, range.getBoundingClientRect(), { key: `words ${number} ${place}`, what: run.data })
      })
    }),

    // Compares each box in two screenshots, of which one has a mark and the other hasn't.
    async countChanged(boxes, ...pngs) {
      const [one, other] = await Promise.all(pngs.map(read))
      return boxes.map(box => {
        const unmarked = other(box)
        return one(box).filter((lightness, at) => standsOut(lightness, unmarked[at])).length
      })
    },

    // Compares the pixels of each box of words with its middle lightness, which is their background's.
    async countInk(boxes, png) {
      const pixelsIn = await read(png)
      return boxes.map(pixelsIn).map(pixels => {
        const background = pixels.toSorted((one, other) => one - other)[pixels.length >> 1]
        return pixels.filter(lightness => standsOut(lightness, background)).length
      })
    },
  }
}
