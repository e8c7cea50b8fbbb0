#!/usr/bin/env node
// A click on the tablet lands in the word that the player sees under it.
import assert from "node:assert/strict";
import { withTab } from "./lib/chromium.mjs";

// Runs in the page. Returns each word that shows, where it is in the speech, and a point in it.
function wordsShown() {
  const walker = document.createTreeWalker(document.querySelector(".marked"), NodeFilter.SHOW_TEXT);
  const places = [];
  while (walker.nextNode()) {
    const node = walker.currentNode;
    if (node.parentElement.closest("small")) continue;
    for (let offset = 0; offset < node.length; offset++) places.push({ node, offset });
  }

  const shown = places.map(({ node, offset }) => node.data[offset]).join("");
  return [...shown.matchAll(/\p{L}+/gu)].map(({ 0: text, index: from }) => {
    const { node, offset } = places[from + Math.floor(text.length / 2)];
    const range = new Range();
    range.setStart(node, offset);
    range.setEnd(node, offset + 1);
    const box = range.getBoundingClientRect();
    return { text, from, x: box.x + box.width / 2, y: box.y + box.height / 2 };
  });
}

function speechOn(tab) {
  return tab.run(() => document.querySelector("textarea").value);
}

async function expectDoubleClicksToSelect(tab, where) {
  const words = await tab.run(wordsShown);
  assert.deepEqual(words.map(word => word.text), (await speechOn(tab)).match(/\p{L}+/gu));
  const missed = [];
  for (const word of words) {
    await tab.doubleClick(word);
    const [from, to] = await tab.run(() => {
      const field = document.querySelector("textarea");
      return [field.selectionStart, field.selectionEnd];
    });
    if (from !== word.from || to !== from + word.text.length) missed.push(word.text);
  }

  assert.equal(missed.join(" "), "", `${where}, double clicks miss ${missed.length} words`);
}

await withTab(1, async tab => {
  await tab.visit("/?case=2");
  await tab.resize(375);
  await expectDoubleClicksToSelect(tab, "In case 2 at 375 wide");

  await tab.visit("/?lot=24");
  const speech = await speechOn(tab);
  const at = speech.lastIndexOf("Needless");
  for (const width of [1366, 1920]) {
    await tab.resize(width);
    await expectDoubleClicksToSelect(tab, `In lot 24 at ${width} wide`);
    await tab.doubleClick((await tab.run(wordsShown)).find(word => word.from === at));
    await tab.pressBackspace();
    assert.equal(await speechOn(tab), speech.slice(0, at) + speech.slice(at + "Needless".length));
    await tab.write(speech);
  }
});

await withTab(3, async tab => {
  await tab.visit("/?case=2");
  await tab.resize(393);
  await expectDoubleClicksToSelect(tab, "In case 2 at 393 wide and triple density");
});
