#!/usr/bin/env node
// The page has to fit whatever font the browser is set to. Stet's page tests can't set that.
import { withTab } from "./lib/chromium.mjs";

// This runs in the page, and lists what doesn't fit. A card's tag hangs over its edge on purpose.
function misfits() {
  const page = document.documentElement;
  const found = page.scrollWidth > page.clientWidth ? ["the page scrolls sideways"] : [];
  const texts = document.createTreeWalker(document.body, NodeFilter.SHOW_TEXT);
  while (texts.nextNode()) {
    const text = texts.currentNode;
    const holder = text.parentElement.closest("button, .button, nav a, .stage, .panel, section");
    if (!holder || text.parentElement.closest(".mark, .sr-only")) continue;
    const box = holder.getBoundingClientRect();
    const range = new Range();
    range.selectNodeContents(text);
    const spills = line => line.left < box.left - 0.5 || line.right > box.right + 0.5
      || (holder.tagName != "SECTION" && (line.top < box.top || line.bottom > box.bottom));
    if ([...range.getClientRects()].some(spills)) found.push(`"${text.data}" spills out`);
  }
  return found;
}

// Steps are named by their numbers, and other buttons by their labels.
async function press(...names) {
  for (const name of names) {
    const buttons = [...document.querySelectorAll("button")];
    const labelOf = button => button.ariaLabel ?? button.textContent;
    buttons.find(button => labelOf(button) == name || labelOf(button).startsWith(`${name}. `)).click();
    await new Promise(requestAnimationFrame);
  }
}

const failures = [];

async function expectFit(tab, screen, font, width) {
  await tab.setFont(font);
  await tab.resize(width, 700);
  const found = await tab.run(misfits);
  if (found.length > 0) failures.push(`${screen}, font ${font}, ${width} wide: ${found.join(", ")}`);
}

await withTab(process.env.SITE, async tab => {
  const sizes = [[24, 320], [24, 375], [24, 667], [24, 861], [24, 1024], [20, 900]];
  await tab.visit("/");
  for (const [font, width] of sizes) await expectFit(tab, "Monday", font, width);
  await tab.run(press, "None", 10, 22, "Give as answer");
  for (const [font, width] of sizes) await expectFit(tab, "Monday's result", font, width);
});

for (const failure of failures.slice(0, 20)) console.log(failure);
console.log(`${failures.length} didn't fit.`);
process.exitCode = failures.length > 0 ? 1 : 0;
