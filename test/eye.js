// An eye, which is set up in the tab before the page loads. It counts the pixels that stand out in
// screenshots, which are those with the 3 to 1 contrast that WCAG asks of a mark.
{
  const linear = Array.from({ length: 256 }, (_, level) => {
    const part = level / 255
    return part <= 0.04045 ? part / 12.92 : ((part + 0.055) / 1.055) ** 2.4
  })

  const standsOut = (one, other) => (Math.max(one, other) + 0.05) / (Math.min(one, other) + 0.05) >= 3

  // Returns a function that gives the lightness of each pixel in a box.
  async function read(png) {
    const picture = await createImageBitmap(new Blob([Uint8Array.from(atob(png), it => it.charCodeAt(0))]))
    const canvas = new OffscreenCanvas(picture.width, picture.height).getContext("2d")
    canvas.drawImage(picture, 0, 0)
    return ({ x, y, width, height }) => {
      const { data } = canvas.getImageData(x, y, Math.ceil(width), Math.ceil(height))
      return Array.from({ length: data.length / 4 }, (_, at) =>
        0.2126 * linear[data[4 * at]] + 0.7152 * linear[data[4 * at + 1]] + 0.0722 * linear[data[4 * at + 2]])
    }
  }

  window.eye = {
    // Compares each box in two screenshots, of which one has a mark and the other hasn't.
    async countChanged(boxes, ...pngs) {
      const [one, other] = await Promise.all(pngs.map(read))
      return boxes.map(box => {
        const without = other(box)
        return one(box).filter((lightness, at) => standsOut(lightness, without[at])).length
      })
    },

    // Compares the pixels of each box of words with its middle lightness, which is their background's.
    async countInk(boxes, png) {
      const pixelsIn = await read(png)
      return boxes.map(pixelsIn).map(pixels => {
        const background = pixels.toSorted((one, other) => one - other)[pixels.length >> 1]
        return pixels.filter(lightness => standsOut(lightness, background)).length
      })
    },
  }
}
