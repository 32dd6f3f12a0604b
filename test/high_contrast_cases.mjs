#!/usr/bin/env node
// Looks at the stars, the route, the poster and the box office in high contrast.
import assert from "node:assert/strict";
import { test } from "node:test";
import { sampleSave, withChromium } from "./support/chromium.mjs";
import { colorsIn, contrast, legibility, shapeContrast, textContrast } from "./support/colors.mjs";

// The colors in each match that shows, or just where its words are.
async function look(page, selector, { atWords = false } = {}) {
  const boxes = await page.run((selector, atWords) => {
    return [...document.querySelectorAll(selector)].filter(it => it.checkVisibility()).map(element => {
      const words = new Range();
      words.selectNodeContents(element);
      return (atWords ? words : element).getBoundingClientRect().toJSON();
    });
  }, selector, atWords);
  assert.notEqual(boxes.length, 0, `nothing matches ${selector}`);
  return colorsIn(page, boxes);
}

// How many pixels of Mabel's stars in a skill stand out. Each star that she has adds at least 10.
async function inkOfStars(page, skill) {
  const [colors] = await look(page, `.mabel .${skill} .level`);
  return colors
    .filter(({ color }) => contrast(color, colors[0].color) >= textContrast)
    .reduce((sum, { pixels }) => sum + pixels, 0);
}

const commonest = colors => colors[0].color.join();

await withChromium(async open => {
  for (const highContrast of ["light", "dark"]) {
    await test(`${highContrast}: Mabel has two stars, one and none, and a lesson adds one`, async () => {
      const page = await open({ highContrast });
      await page.press("Lessons");
      const two = await inkOfStars(page, "aerial");
      const one = await inkOfStars(page, "balance");
      const none = await inkOfStars(page, "juggling");
      assert(two >= one + 10 && one >= none + 10, `they have ${two}, ${one} and ${none} pixels`);
      await page.press("Teach Mabel juggling");
      assert.equal(await inkOfStars(page, "juggling"), one);
      await page.close();
    });

    const page = await open({ height: 1200, highContrast, save: sampleSave });

    await test(`${highContrast}: the route marks Kingsmarket, the third town`, async () => {
      const dots = (await look(page, ".itinerary .dot")).map(commonest);
      assert.deepEqual(dots.map(dot => dot === dots[2]), [false, false, true, false, false, false]);
    });

    for (const selector of ["[aria-current=true] .title", "[aria-current=true] .share", "[aria-selected=true]"]) {
      await test(`${highContrast}: ${selector} can be read`, async () => {
        const [colors] = await look(page, selector, { atWords: true });
        assert(legibility(colors) >= textContrast, `its contrast is ${legibility(colors).toFixed(1)}`);
      });
    }

    await page.press("Box office");

    await test(`${highContrast}: the key shows whose dot is whose`, async () => {
      const people = ["mabel", "bruno", "pip", "odile", "kofi", "suki"];
      const keys = await look(page, ".absent-key");
      for (const who of people) {
        const dot = commonest((await look(page, `.night circle.${who}`))[0]);
        assert.deepEqual(people.filter((_, i) => keys[i].some(({ color }) => color.join() === dot)), [who]);
      }
    });

    await test(`${highContrast}: Odile's 3rd star has a bar of three tours, with a mark for its fee`, async () => {
      // It's the most profitable lesson, so its row is the first.
      const row = ".training tbody tr:nth-child(1 of :has(.odile))";
      const [cell] = await look(page, `${row} td:last-child`);
      const tours = await look(page, `${row} .earned:is(.tour-3, .tour-4, .tour-5)`);
      assert.equal(new Set([cell, ...tours].map(commonest)).size, 4);

      const [mark] = await look(page, `${row} .mark`);
      assert(contrast(mark[0].color, cell[0].color) >= shapeContrast);
      assert.notEqual(commonest(mark), commonest(tours[0]));
    });

    await page.close();
  }
});
