#!/usr/bin/env node
// A finger can't open a tooltip. So on a phone and on a tablet, whatever one says has to be written
// on its screen, or to be written there once the thing that has it is tapped.
import assert from "node:assert/strict";
import { withChromium } from "./support/chromium.mjs";
import { visitEveryScene } from "./support/scenes.mjs";

// In the page: scrolls to the first tooltip from `start` on that isn't in writing. For one that
// gives amounts, those are what have to be. "Start over" only asks a question, which says as much.
function findUnwritten(start) {
  const written = document.body.innerText;
  const owners = [...document.querySelectorAll("[data-tip]:not([data-tip='Start over'])")];
  const index = owners.findIndex(({ dataset: { tip } }, i) => i >= start
    && owners[i].checkVisibility()
    && !(tip.match(/\$[\d,]+\.\d\d/g) ?? [tip]).every(part => written.includes(part)));
  if (index < 0 || document.querySelector("dialog[open]")) return null;
  owners[index].scrollIntoView({ block: "center", inline: "center" });
  const { x, y, width, height } = owners[index].getBoundingClientRect();
  return { index, tip: owners[index].dataset.tip, point: { x: x + width / 2, y: y + height / 2 } };
}

const faults = new Set();

await withChromium(open => Promise.all([390, 820].map(width =>
  visitEveryScene(open, { width, height: 1180, hasTouch: true }, async page => {
    let found = await page.run(findUnwritten, 0);
    while (found) {
      await page.drawn();
      await page.send("Input.dispatchTouchEvent", { type: "touchStart", touchPoints: [found.point] });
      await page.send("Input.dispatchTouchEvent", { type: "touchEnd", touchPoints: [] });
      await page.drawn();
      const still = await page.run(findUnwritten, found.index);
      if (still?.index === found.index) faults.add(`at ${width}, a finger can't get "${found.tip}"`);

      // A notice mustn't answer for the next tooltip too.
      await page.run(() => document.querySelectorAll(".toast button").forEach(it => it.click()));
      await page.drawn();
      found = await page.run(findUnwritten, found.index + 1);
    }
  }),
)));

assert.equal(faults.size, 0, [...faults].join("\n"));
