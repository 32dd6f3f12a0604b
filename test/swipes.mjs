#!/usr/bin/env node
// A swipe from the price's slider either scrolls the page or sets the price, and never does both.
// A page test can't make these, since it chooses neither a finger's speed nor its exact pixels.
import assert from "node:assert/strict";
import { setTimeout as sleep } from "node:timers/promises";
import { withChromium } from "./support/chromium.mjs";

const swipes = [
  // The slider and the page could each take this one for theirs.
  { name: "an exact diagonal", moves: [[20, 20], [40, 40], [60, 60], [80, 80]], isQuick: false },

  // This finger has lifted before the browser says that it was scrolling.
  { name: "a flick", moves: [[0, 40], [0, 90]], isQuick: true },
];

await withChromium(async open => {
  for (const { name, moves, isQuick } of swipes) {
    const page = await open({ width: 390, height: 844, hasTouch: true });
    await page.press("The bill");
    const { x, y, scrolled } = await page.run(() => {
      const slider = document.querySelector("input");
      slider.scrollIntoView({ block: "center" });
      const box = slider.getBoundingClientRect();
      return { x: Math.round(box.x + 200), y: Math.round(box.y + box.height / 2), scrolled: scrollY };
    });
    await page.drawn();

    const events = [
      { type: "touchStart", touchPoints: [{ x, y }] },
      ...moves.map(([dx, dy]) => ({ type: "touchMove", touchPoints: [{ x: x + dx, y: y + dy }] })),
      { type: "touchEnd", touchPoints: [] },
    ];
    const send = event => page.send("Input.dispatchTouchEvent", event);
    if (isQuick) await Promise.all(events.map(send));
    else for (const event of events) await send(event);

    await sleep(1000);
    await page.drawn();
    const hasScrolled = await page.run(() => scrollY) !== scrolled;
    const { price, slider, canUndo } = await page.run(() => ({
      price: document.querySelector("output").textContent,
      slider: document.querySelector("input").value,
      canUndo: !document.querySelector(".itinerary button").disabled,
    }));
    const outcome = `${name} ${hasScrolled ? "scrolled" : "didn't scroll"}, and left ${price}`;
    assert.equal(price === "$4.00", hasScrolled, outcome);
    assert.equal(canUndo, !hasScrolled, outcome);
    assert.equal(price, `$${(slider / 100).toFixed(2)}`);
    await page.close();
  }
});
