#!/usr/bin/env node
// A click on the tablet lands in the word that the player sees under it.
import assert from "node:assert/strict";
import { withTab } from "./lib/chromium.mjs";

// Runs in the page. Returns each word that shows, where it is in the speech, and a point in it.
// That's short of a letter's middle, as a double click past the last one's selects the next space.
function wordsShown() {
  const walker = document.createTreeWalker(document.querySelector(".marked"), NodeFilter.SHOW_TEXT);
  const places = [];
  while (walker.nextNode()) {
    const node = walker.currentNode;
    if (node.parentElement.closest("small")) continue;
    for (let offset = 0; offset < node.length; offset++) places.push({ node, offset });
  }

  const shown = places.map(({ node, offset }) => node.data[offset]).join("");
  return [...shown.matchAll(/\p{L}+/gu)].map(({ 0: text, index: from }) => {
    const { node, offset } = places[from + Math.floor((text.length - 1) / 2)];
    const range = new Range();
    range.setStart(node, offset);
    range.setEnd(node, offset + 1);
    const box = range.getBoundingClientRect();
    return { text, from, x: box.x + box.width / 3, y: box.y + box.height / 2 };
  });
}

function speechOn(tab) {
  return tab.run(() => document.querySelector("textarea").value);
}

async function expectDoubleClicksToSelect(tab, where) {
  const words = await tab.run(wordsShown);
  assert.deepEqual(words.map(word => word.text), (await speechOn(tab)).match(/\p{L}+/gu));
  const missed = [];
  for (const word of words) {
    await tab.doubleClick(word);
    const [from, to] = await tab.run(() => {
      const field = document.querySelector("textarea");
      return [field.selectionStart, field.selectionEnd];
    });
    if (from !== word.from || to !== from + word.text.length) missed.push(word.text);
  }

  assert.equal(missed.join(" "), "", `${where}, double clicks miss ${missed.length} words`);
}

await withTab(1, async tab => {
  await tab.visit("/?case=2");
  await tab.resize(375);
  await expectDoubleClicksToSelect(tab, "In case 2 at 375 wide");

  await tab.visit("/?lot=24");
  const speech = await speechOn(tab);
  const at = speech.lastIndexOf("Needless");
  for (const width of [1366, 1920]) {
    await tab.resize(width);
    await expectDoubleClicksToSelect(tab, `In lot 24 at ${width} wide`);
    await tab.doubleClick((await tab.run(wordsShown)).find(word => word.from === at));
    await tab.pressBackspace();
    assert.equal(await speechOn(tab), speech.slice(0, at) + speech.slice(at + "Needless".length));
    await tab.write(speech);
  }
});

await withTab(3, async tab => {
  await tab.visit("/?case=2");
  await tab.resize(393);
  await expectDoubleClicksToSelect(tab, "In case 2 at 393 wide and triple density");
});

// Runs in the page. Returns the words in which a click wouldn't put the caret.
function wordsMissed(words) {
  const scrolled = scrollY;
  return words.filter(({ text, from, x, y }) => {
    scrollTo(0, scrolled + y - 100);
    const caret = document.caretPositionFromPoint(x, scrolled + y - scrollY);
    if (caret?.offsetNode.tagName !== "TEXTAREA") return true;
    return caret.offset < from || caret.offset > from + text.length;
  }).map(word => word.text);
}

async function expectClicksToLand(tab, when) {
  const words = await tab.run(wordsShown);
  assert.deepEqual(words.map(word => word.text), (await speechOn(tab)).match(/\p{L}+/gu));
  const missed = await tab.run(wordsMissed, words);
  assert.equal(missed.join(" "), "", `${when}, clicks miss ${missed.length} words`);
  const spills = await tab.run(() => document.body.scrollWidth > document.body.clientWidth);
  assert.ok(!spills, `${when}, the page scrolls sideways`);
}

async function setFont(tab, font) {
  await tab.run(name => document.documentElement.style.setProperty("--font-sans", name), font);
  await tab.nextFrame();
}

// Runs in the page. Narrows the tablet until its longest line is within a hair of fitting, which is
// where two layouts of one text are likeliest to disagree.
function squeeze(hair) {
  const tablet = document.querySelector(".tablet");
  const words = [...tablet.querySelectorAll(".marked > span")].filter(it => it.textContent.trim());
  const end = Math.max(...words.map(word => word.getBoundingClientRect().right));
  const { left, width } = tablet.getBoundingClientRect();
  const margin = parseFloat(getComputedStyle(tablet.querySelector("textarea")).paddingRight);
  const narrower = end - left + margin - hair;

  // A window's width never changes by less than one of the screen's pixels.
  if (narrower < 200 || narrower > width - 1 / devicePixelRatio) return;
  tablet.style.width = `${narrower}px`;
}

// There's each kind of mark, and what wraps in its own way: hyphens, quotes, tabs, runs of spaces,
// long words, characters of two UTF-16 units, and scripts that have no spaces or run right to left.
const phrases = [
  "Kleon", "I", "it", "him", "them", "Doris and Myrto", "my nanny-goat", "made off with", "hit",
  "needless to say", "believe it or not", "your humble petitioner", "“it”", "(him)", "zonk",
  "Κλέων", "🐐", "山羊を盗んだ", "עז שלי, 12 גנב", "سرق عنزتي", "m".repeat(45),
];

const gaps = [" ", " ", " ", " ", ", ", ", ", ". ", ",", " - ", "—", "\u00a0", "\t", "      "];
const rareGaps = ["\n", "\n\n", " \n ", " ".repeat(90)];
const fonts = ["serif", "sans-serif", "monospace", "system-ui", "DejaVu Serif"];

// Each step changes just one of the speech, the width and the font.
async function expectClicksToLandAfterAnyChange(tab, density) {
  let seed = 100 * density;
  const below = limit => (seed = (seed * 48271) % 2147483647) % limit;
  const pick = choices => choices[below(choices.length)];
  const drawPhrase = () => pick(phrases) + pick(below(25) === 0 ? rareGaps : gaps);

  await tab.visit("/?lot=24");
  await tab.resize(1366);
  for (let step = 0; step < 200; step++) {
    const change = pick(["speech", "width", "fit", "fit", "font"]);
    if (change === "speech") {
      await tab.write(Array.from({ length: 1 + below(70) }, drawPhrase).join(""));
    } else if (change === "width") {
      await tab.run(() => document.querySelector(".tablet").style.removeProperty("width"));
      await tab.resize(320 + below(pick([120, 1100])));
    } else if (change === "fit") {
      await tab.run(squeeze, below(10) / 100);
      await tab.nextFrame();
    } else {
      await setFont(tab, pick(fonts));
    }

    await expectClicksToLand(tab, `At density ${density}, after step ${step} (${change})`);
  }
}

for (const density of [1, 1.25, 2, 3]) {
  await withTab(density, tab => expectClicksToLandAfterAnyChange(tab, density));
}

// Longer runs of those steps found these two.
await withTab(1, async tab => {
  await tab.visit("/");
  await tab.resize(404);
  await setFont(tab, "sans-serif");
  await tab.write("goat (him), Doris and Myrto\tmade off with it");
  await expectClicksToLand(tab, "With a tab that only just reaches its stop");

  await tab.write("Kleon, I\t");
  await tab.write("سرق عنزتي I, I, I");
  await expectClicksToLand(tab, "With a word of joined letters where a tab has just been");
});
