#!/usr/bin/env node
// Goes through every screen and dialog in high contrast, light and dark. All the words have to be
// legible, and whatever a color shows in ordinary colors has to show there too.
import assert from "node:assert/strict";
import { withChromium } from "./support/chromium.mjs";
import { colorsIn, contrast, legibility, shapeContrast, textContrast } from "./support/colors.mjs";
import { visitEveryScene } from "./support/scenes.mjs";

// In the page: each line of text that isn't covered, scrolled out of its box or painted on a prop.
function findWords() {
  const found = [];
  const texts = document.createTreeWalker(document.body, NodeFilter.SHOW_TEXT);
  while (texts.nextNode()) {
    const { data, parentElement } = texts.currentNode;
    if (parentElement.closest(".tent")) continue;
    const range = new Range();
    range.selectNodeContents(texts.currentNode);
    for (const box of /[\p{L}\p{N}★☆]/u.test(data) ? range.getClientRects() : []) {
      const isOnTop = y => document.elementFromPoint(box.x + box.width / 2, y) === parentElement;
      if (isOnTop(box.top + 2) && isOnTop(box.bottom - 2)) found.push({ text: data, box: box.toJSON() });
    }
  }

  return found;
}

// In the page: each icon that isn't covered, and each button that's only a pattern.
function findIcons() {
  return [...document.querySelectorAll("button > svg, button:empty")].flatMap(icon => {
    const button = icon.closest("button");
    const box = icon.getBoundingClientRect();
    const isOnTop = button.contains(document.elementFromPoint(box.x + box.width / 2, box.y + box.height / 2));
    return isOnTop ? [{ name: button.ariaLabel ?? button.textContent, box: box.toJSON() }] : [];
  });
}

// In the page: each thing that has only its paint to speak for it. That's a shape in a chart, an
// empty box such as a dot or a bar, or a choice that's marked as the current one or not.
function findMarks() {
  const found = [];
  const groups = [...document.querySelectorAll("body, section, td, [role=tablist]")];
  const rgb = color => /^(none|rgba\(.*, 0\))$/.test(color) ? null : color.match(/[\d.]+/g).slice(0, 3).map(Number);
  for (const element of document.querySelectorAll("main *:not(.tent *, .portrait *)")) {
    if (!element.checkVisibility() || element.getBoundingClientRect().width === 0) continue;
    const isShape = element.matches("[role=img] :is(rect, circle, polygon)");
    for (const part of ["", "::before", "::after"]) {
      const style = getComputedStyle(element, part);
      const isMark = part
        ? style.content === '""' && !element.matches("button")
        : isShape || element.matches(":is(span, div):empty, button:is([aria-current], [aria-selected])");
      if (!isMark) continue;
      const edges = isShape
        ? [style.stroke]
        : ["borderTop", "outline"].filter(edge => style[`${edge}Style`] !== "none").map(edge => style[`${edge}Color`]);
      found.push({
        name: `${element.localName}.${[...element.classList].join(".")}${part}`,
        group: groups.indexOf(element.closest("body, section, td, [role=tablist]")),
        fill: rgb(isShape ? style.fill : style.backgroundColor),
        edges: edges.map(rgb).filter(Boolean),
      });
    }
  }

  return found;
}

// In the page: the labels of pictures that are made of the same characters as one that means
// something else, so that only their colors could tell them apart.
function findLookalikes() {
  const pictures = [...document.querySelectorAll("[role=img]:not(svg)")].filter(it => it.textContent.trim());
  return pictures
    .filter(one => pictures.some(other => other.textContent === one.textContent && other.ariaLabel !== one.ariaLabel))
    .map(it => it.ariaLabel);
}

const canvases = { light: [255, 255, 255], dark: [0, 0, 0] };
const faults = new Set();

await withChromium(open => visitEveryScene(open, { height: 2000 }, async (page, scene) => {
  for (const label of await page.run(findLookalikes)) faults.add(`"${label}" looks like something else`);
  const ordinary = await page.run(findMarks);
  for (const [theme, canvas] of Object.entries(canvases)) {
    await page.setHighContrast(theme);
    await page.drawn();

    const words = await page.run(findWords);
    assert(words.length >= 3, `${scene} has no words`);
    for (const [i, colors] of (await colorsIn(page, words.map(it => it.box))).entries()) {
      if (legibility(colors) < textContrast) faults.add(`${theme}: "${words[i].text}" can't be read`);
    }

    const icons = await page.run(findIcons);
    for (const [i, colors] of (await colorsIn(page, icons.map(it => it.box))).entries()) {
      if (legibility(colors) < shapeContrast) faults.add(`${theme}: the icon of "${icons[i].name}" can't be seen`);
    }

    const marks = await page.run(findMarks);
    assert.deepEqual(marks.map(it => it.name), ordinary.map(it => it.name));
    const fillOf = mark => `${mark.fill ?? canvas}`;
    for (const [i, mark] of marks.entries()) {
      const standsOut = [mark.fill ?? canvas, ...mark.edges].some(paint => contrast(paint, canvas) >= shapeContrast);
      if (ordinary[i].fill && !standsOut) faults.add(`${theme}: ${mark.name} can't be seen`);
      const twin = marks.find((other, j) => other.group === mark.group
        && fillOf(other) === fillOf(mark) && `${ordinary[j].fill}` !== `${ordinary[i].fill}`);
      if (twin) faults.add(`${theme}: ${mark.name} has the color of ${twin.name}`);
    }
  }

  await page.setHighContrast(undefined);
}));

assert.equal(faults.size, 0, [...faults].join("\n"));
