#!/usr/bin/env node
// The page has to fit whatever font the browser is set to. Stet's page tests can't set that.
import { withTab } from "./lib/chromium.mjs";

// This runs in the page, and lists what doesn't fit. A card's tag hangs over its edge on purpose.
function misfits() {
  const page = document.documentElement;
  const found = page.scrollWidth > page.clientWidth ? ["the page scrolls sideways"] : [];
  const texts = document.createTreeWalker(document.body, NodeFilter.SHOW_TEXT);
  while (texts.nextNode()) {
    const text = texts.currentNode;
    const holder = text.parentElement.closest("button, .button, nav a, .stage, .panel, section");
    if (!holder || text.parentElement.closest(".mark, .sr-only")) continue;
    const box = holder.getBoundingClientRect();
    const range = new Range();
    range.selectNodeContents(text);
    const spills = line => line.left < box.left - 0.5 || line.right > box.right + 0.5
      || (holder.tagName != "SECTION" && (line.top < box.top || line.bottom > box.bottom));
    if ([...range.getClientRects()].some(spills)) found.push(`"${text.data}" spills out`);
  }
  return found;
}

// Steps are named by their numbers, and other buttons by their labels.
async function press(...names) {
  for (const name of names) {
    const buttons = [...document.querySelectorAll("button")];
    const labelOf = button => button.ariaLabel ?? button.textContent;
    buttons.find(button => labelOf(button) == name || labelOf(button).startsWith(`${name}. `)).click();
    await new Promise(requestAnimationFrame);
  }
}

// The title is left out, since it goes by the window's width too.
function textSizes() {
  return [...document.querySelectorAll("main :is(h2, h3, p, li, button, span, small)")]
    .map(element => parseFloat(getComputedStyle(element).fontSize));
}

function fillStorage() {
  Storage.prototype.setItem = () => { throw new DOMException("full", "QuotaExceededError"); };
}

// A replay then stays under way, and doesn't change the page between one font and the next.
function stopTimers() {
  window.setTimeout = () => 0;
}

// Between them, these have every kind of button and the longest words. Saves count steps from 0.
const manyTries = Array.from({ length: 120 }, (_, i) => [0, 1, 2, 3, 4, 5, 7].filter((_, bit) => i + 1 >> bit & 1));
const won = { answer: [10, 11, 13, 17, 18], second: { answer: [7, 10, 11, 18, 19, 21, 23] } };
const screens = [
  { name: "a fresh board", morning: 1 },
  { name: "Monday's result", morning: 1, presses: ["None", 10, 22, "Give as answer"] },
  { name: "an impossible routine", morning: 2, presses: [15] },
  { name: "an unsaved replay", morning: 2, isFull: true, presses: [30, "Replay"] },
  { name: "an offer", morning: 5, save: { answer: [2, 16] } },
  { name: "a second hunt's refusal", morning: 5, save: { answer: [2, 16], second: {} }, presses: ["Give as answer"] },
  { name: "a long practice", morning: 5, save: { answer: [2, 16], practice: { tries: manyTries } } },
  { name: "a practice result", morning: 5, save: { answer: [2, 16], practice: { answer: [2, 16] } } },
  { name: "both comics", morning: 852, save: { ...won, practice: {} }, presses: ["First result"] },
];

async function open(tab, { morning, save, isFull, presses = [] }) {
  await tab.visit("/");
  await tab.run((key, save) => {
    localStorage.clear();
    if (save) localStorage.setItem(key, JSON.stringify(save));
  }, `llama.morning.${morning}`, save);
  await tab.visit(`/?morning=${morning}`);
  if (isFull) await tab.run(fillStorage);
  await tab.run(stopTimers);
  await tab.run(press, ...presses);
}

// A layout is tightest just past a breakpoint, whether that's in pixels or goes by the font.
const widths = [320, 340, 375, 401, 480, 561, 667, 701, 861, 900, 1024, 1076, 1291, 1920];
const failures = [];

await withTab(process.env.SITE, async tab => {
  for (const screen of screens) {
    await open(tab, screen);
    for (const width of widths) {
      await tab.resize(width, 700);
      let usualSizes;
      for (const font of [16, 17, 20, 24]) {
        await tab.setFont(font);
        const found = await tab.run(misfits);
        const sizes = await tab.run(textSizes);
        usualSizes ??= sizes;
        if (sizes.some((size, i) => size < usualSizes[i] * font / 16 - 0.01)) found.push("text didn't grow");
        if (found.length > 0) failures.push(`${screen.name}, font ${font}, ${width} wide: ${found.join(", ")}`);
      }
    }
  }
});

for (const failure of failures.slice(0, 20)) console.log(failure);
console.log(`${failures.length} didn't fit.`);
process.exitCode = failures.length > 0 ? 1 : 0;
