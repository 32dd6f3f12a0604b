#!/usr/bin/env node
// From 320 pixels up, on every screen and dialog, no words run out of their box or into others, and
// only the tables and the chart scroll sideways. A layout is tightest at the width where it begins,
// so those are read from the style sheets. The scroll bar takes 15 pixels more, as on a desktop.
import assert from "node:assert/strict";
import { withChromium } from "./support/chromium.mjs";
import { visitEveryScene } from "./support/scenes.mjs";

// In the page: the least width of each layout.
function findBreakpoints() {
  const conditions = [...document.styleSheets].flatMap(sheet => [...sheet.cssRules]).map(rule => rule.conditionText);
  const limits = conditions.join().matchAll(/width\s*(<=?)\s*([\d.]+)rem|([\d.]+)rem\s*(<=?)\s*width/g);
  return [...limits].map(([, below, top, bottom, above]) => (top ?? bottom) * 16 + (below === "<=" || above === "<"));
}

// In the page: what doesn't fit.
function findMisfits() {
  const misfits = [];
  const maySlide = ".data-table:has(thead), .scroller";
  const scrolls = box => box.scrollWidth > box.clientWidth && (box === document.documentElement || getComputedStyle(box).overflowX === "auto");
  for (const box of document.querySelectorAll(`:not(${innerWidth > 768 ? maySlide : ".scroller"})`)) {
    if (scrolls(box)) misfits.push(`${box.role ?? box.localName} scrolls sideways`);
  }

  const lines = [];
  const texts = document.createTreeWalker(document.querySelector("dialog[open]") ?? document.body, NodeFilter.SHOW_TEXT);
  while (texts.nextNode()) {
    const { data, parentElement } = texts.currentNode;
    if (!data.trim() || parentElement.closest("svg")) continue;
    const range = new Range();
    range.selectNodeContents(texts.currentNode);

    // The boxes that the words have to be inside, as far out as one that scrolls.
    const boxes = [];
    for (let box = parentElement; box && !scrolls(box); box = box.parentElement) {
      if (getComputedStyle(box).display !== "contents") boxes.push(box.getBoundingClientRect());
    }

    const isForScreenReaders = boxes.some(box => box.width <= 1);
    for (const line of isForScreenReaders ? [] : range.getClientRects()) {
      if (boxes.some(box => line.left < box.left - 1 || line.right > box.right + 1)) {
        misfits.push(`"${data}" runs out of its box`);
      }

      // A table's heading and last column are meant to cover what scrolls under them.
      if (!parentElement.closest(".ledger")) lines.push({ data, line, tab: parentElement.closest("[role=tab]") });
    }
  }

  for (const [i, one] of lines.entries()) {
    for (const other of lines.slice(0, i)) {
      const gap = Math.max(one.line.left, other.line.left) - Math.min(one.line.right, other.line.right);
      const shared = Math.min(one.line.bottom, other.line.bottom) - Math.max(one.line.top, other.line.top);
      const leastGap = one.tab && other.tab ? 8 : -1;
      if (gap < leastGap && shared > one.line.height / 2) misfits.push(`"${other.data}" runs into "${one.data}"`);
    }
  }

  return misfits;
}

const faults = new Map();
const devices = [{ hasTouch: false }, { hasTouch: true, highContrast: "light" }];

await withChromium(open => Promise.all(devices.map(device => visitEveryScene(open, device, async (page, scene) => {
  const breakpoints = await page.run(findBreakpoints);
  assert(breakpoints.includes(769), `the breakpoints weren't found: ${breakpoints}`);
  for (const width of new Set([320, 360, 390, 1024, ...breakpoints])) {
    await page.resize(width, 568);
    await page.run(() => scrollTo(0, 0));
    for (const misfit of await page.run(findMisfits)) {
      if (!faults.has(misfit)) faults.set(misfit, `${misfit}, at ${width} in ${scene}`);
    }
  }
}))));

assert.equal(faults.size, 0, [...faults.values()].join("\n"));
