#!/usr/bin/env node
// In high contrast, the tablet still shows its labels, flourishes, muddles, dry text and edge. A
// mark shows if taking it away makes a strong change to enough of the screen's pixels.
import assert from "node:assert/strict";
import { withTab } from "./lib/chromium.mjs";

// For each kind of mark, there's the style that takes it away, and how many pixels that has to
// change for each pixel of the marked element's width. A label's are for each of its rows.
const marks = [
  { selector: ".marked small", without: { visibility: "hidden" }, ink: 2 },
  { selector: ".marked .flourish", without: { textDecoration: "none" }, ink: 0.3 },
  { selector: ".marked .muddle", without: { textDecoration: "none" }, ink: 0.6 },
  { selector: ".marked .dry", without: { background: "none", boxShadow: "none" }, ink: 1 },
  { selector: ".tablet", without: { boxShadow: "none", outline: "none" }, ink: 1.8 },
];

// Runs in the page. Returns each element whose mark is too faint, given pictures with and without.
async function tooFaint({ selector, ink }, pictures, clip) {
  const [marked, unmarked] = await Promise.all(pictures.map(async picture => {
    const bytes = Uint8Array.from(atob(picture), character => character.charCodeAt(0));
    const bitmap = await createImageBitmap(new Blob([bytes]));
    const pen = new OffscreenCanvas(bitmap.width, bitmap.height).getContext("2d");
    pen.drawImage(bitmap, 0, 0);
    return pen.getImageData(0, 0, bitmap.width, bitmap.height);
  }));

  // WCAG asks for a ratio of 3 between these, for a mark and what's round it.
  const brightness = ({ data, width }, x, y) => [0.2126, 0.7152, 0.0722].reduce(
    (sum, weight, channel) => sum + weight * (data[4 * (y * width + x) + channel] / 255) ** 2.2,
    0.05,
  );

  return [...document.querySelectorAll(selector)].filter(element => {
    const box = element.getBoundingClientRect();
    let changed = 0;
    for (let y = Math.floor(box.top - clip.y) - 1; y < box.bottom - clip.y + 4; y++) {
      for (let x = Math.floor(box.left) - 1; x < box.right + 1; x++) {
        const ratio = brightness(marked, x, y) / brightness(unmarked, x, y);
        if (ratio >= 3 || ratio <= 1 / 3) changed++;
      }
    }

    const rows = element.tagName === "SMALL" ? element.textContent.split("\n").length : 1;
    return changed < ink * rows * box.width;
  }).map(element => `${selector} “${element.textContent.slice(0, 20)}”`);
}

// Returns how many marks of each kind there are, and fails if any of them doesn't show.
async function expectMarksToShow(tab, where) {
  const clip = await tab.run(() => {
    document.activeElement.blur();
    const { y, height } = document.querySelector(".tablet").getBoundingClientRect();
    return { x: 0, y: Math.floor(y) - 8, width: innerWidth, height: Math.ceil(height) + 16 };
  });
  const restyle = (selector, style) => [...document.querySelectorAll(selector)].map(element => {
    for (const name in style) element.style[name] = style[name];
  }).length;

  const whole = await tab.picture(clip);
  const counts = [];
  const faint = [];
  for (const mark of marks) {
    counts.push(await tab.run(restyle, mark.selector, mark.without));
    const pictures = [whole, await tab.picture(clip)];
    const restored = Object.fromEntries(Object.keys(mark.without).map(name => [name, ""]));
    await tab.run(restyle, mark.selector, restored);
    faint.push(...await tab.run(tooFaint, mark, pictures, clip));
  }

  assert.equal(faint.join(", "), "", `${where}, ${faint.length} marks don't show`);
  return counts;
}

// Each kind of mark comes on many lines, wet and dry, and so do raised labels and those of groups.
const markedAllOver = "Alas, Kleon and Doris hit the dog. Zonk. They gave her it. It bit he. ";

for (const scheme of ["light", "dark"]) {
  await withTab(1, async tab => {
    await tab.turnOnHighContrast(scheme);
    await tab.visit("/?case=1");
    await tab.resize(390);
    await tab.write("Alas, Kleon took my goat. Doris saw him. Xyz. My goat bit him.");
    assert.deepEqual(await expectMarksToShow(tab, `In the ${scheme} scheme`), [2, 1, 1, 2, 1]);

    for (const width of [320, 700, 1280]) {
      await tab.resize(width);
      for (const number of [2, 5, 6]) {
        await tab.visit(`/?case=${number}`);
        await expectMarksToShow(tab, `In case ${number} at ${width} wide, in the ${scheme} scheme`);
      }

      await tab.visit("/?case=8");
      await tab.write(markedAllOver.repeat(5));
      const counts = await expectMarksToShow(tab, `At ${width} wide, in the ${scheme} scheme`);
      assert.deepEqual(counts.slice(0, 3), [25, 5, 10]);
    }
  });
}
