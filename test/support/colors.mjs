// Reads colors from a picture of the page. A color is a list of its red, green and blue.

// WCAG's least contrasts for text, and for a shape that means something.
export const textContrast = 4.5;
export const shapeContrast = 3;

export function contrast(one, other) {
  const [darker, lighter] = [luminance(one), luminance(other)].sort((a, b) => a - b);
  return (lighter + 0.05) / (darker + 0.05);
}

function luminance(color) {
  const [red, green, blue] = color
    .map(part => part / 255)
    .map(part => part <= 0.04045 ? part / 12.92 : ((part + 0.055) / 1.055) ** 2.4);
  return 0.2126 * red + 0.7152 * green + 0.0722 * blue;
}

// For each box, the colors that are in it and how many pixels have each, with the commonest first.
export async function colorsIn(page, boxes) {
  const { data } = await page.send("Page.captureScreenshot", { optimizeForSpeed: true });
  return page.run(async (png, boxes) => {
    const picture = await createImageBitmap(new Blob([Uint8Array.from(atob(png), c => c.charCodeAt(0))]));
    const pen = new OffscreenCanvas(picture.width, picture.height).getContext("2d", { willReadFrequently: true });
    pen.drawImage(picture, 0, 0);
    return boxes.map(({ x, y, width, height }) => {
      const bytes = pen.getImageData(...[x, y, width, height].map(Math.round)).data;
      const counts = new Map();
      for (let at = 0; at < bytes.length; at += 4) {
        const color = bytes.subarray(at, at + 3).join();
        counts.set(color, (counts.get(color) ?? 0) + 1);
      }

      return [...counts]
        .map(([color, pixels]) => ({ color: color.split(",").map(Number), pixels }))
        .sort((a, b) => b.pixels - a.pixels);
    });
  }, data, boxes);
}

// How far the words in a box stand out from its commonest color, which is their background.
export function legibility(colors) {
  return Math.max(...colors.map(({ color }) => contrast(color, colors[0].color)));
}
