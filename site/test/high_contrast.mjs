#!/usr/bin/env node
// Looks at the built page with forced colors, as a Windows contrast theme sets them. A Stet page
// test can neither force colors nor read the screen's pixels, so this drives Chromium itself.
import assert from "node:assert/strict";
import { inChromium } from "./lib/chromium.mjs";

const lime = "[aria-label='Hop onto the plump lime']";
const coin = "[aria-label='Hop onto the rosy coin']";
const mark = time => `[aria-label='Go to ${time}']`;

function luminance(color) {
  const [r, g, b] = color.map(n => (n <= 10 ? n / 255 / 12.92 : ((n / 255 + 0.055) / 1.055) ** 2.4));
  return 0.2126 * r + 0.7152 * g + 0.0722 * b;
}

// WCAG asks for a contrast of 3 to 1 between a control's states.
function contrast(one, other) {
  const [dark, light] = [luminance(one), luminance(other)].sort((a, b) => a - b);
  return (light + 0.05) / (dark + 0.05) >= 3;
}

// The share of a part's pixels that contrast with the page, which is how filled in it looks.
async function ink(tab, selector) {
  tab.background ??= (await tab.pixels(".masthead"))[0];
  const pixels = await tab.pixels(selector);
  return pixels.filter(pixel => contrast(pixel, tab.background)).length / pixels.length;
}

async function theOpeningScreen(tab) {
  assert.ok((await ink(tab, lime)) > 2 * (await ink(tab, coin)), "the lime's button stands out");
  assert.ok((await ink(tab, ".timeline input")) > 0.15, "the timeline's track shows");
  await tab.press("w");
  assert.ok(Math.abs((await ink(tab, lime)) - (await ink(tab, coin))) < 0.1, "neither stands out");
  await tab.press("w");
  await tab.slideTo(30);
  for (const other of ["6:07", "6:37", "7:03"]) {
    const lead = (await ink(tab, mark("6:19"))) - (await ink(tab, mark(other)));
    assert.ok(lead > 0.15, `the 6:19 mark stands out from ${other}`);
  }
}

// Compares the lit button with how it looks once `putOut` has run, with the focus and without.
// Returns the button's name.
async function checkLitButton(tab, putOut) {
  const button = "[data-watched]";
  const name = await tab.run(() => {
    document.querySelector("[data-watched]")?.removeAttribute("data-watched");
    const lit = document.querySelector(".hinted");
    lit.setAttribute("data-watched", "");
    document.activeElement.blur();
    return lit.ariaLabel ?? lit.textContent;
  });
  const focus = () => tab.run(() => document.querySelector("[data-watched]").focus());

  const [lit, before] = [await ink(tab, button), await tab.pixels(button, 8)];
  await focus();
  const changed = (await tab.pixels(button, 8)).filter((pixel, n) => contrast(pixel, before[n]));
  assert.ok(changed.length > 100, `"${name}" can still show the focus`);

  await putOut();
  await tab.run(() => document.activeElement.blur());
  assert.ok(lit - (await ink(tab, button)) > 0.2, `"${name}" stands out when it's lit`);
  await focus();
  assert.ok(lit - (await ink(tab, button)) > 0.2, `"${name}" doesn't just look focused`);
  return name;
}

async function everyStepOfTwoQuests(tab) {
  const names = [];
  await tab.slideTo(30);
  await tab.press("w");
  for (const _ of [1, 2]) {
    while (await tab.run(() => !document.querySelector(".solved"))) {
      await tab.press("w");
      names.push(await checkLitButton(tab, () => tab.press("w")));
      await tab.click("[data-watched]");
    }
    await tab.click(".quest button");
  }

  for (const kind of ["Hop onto", "Go to", "Rewind", "Forward"]) {
    assert.ok(names.some(name => name.startsWith(kind)), `a "${kind}" button was tried`);
  }
}

async function everyStepOfALead(tab) {
  for (const step of ["Go to 6:37", "Hop onto the fish rumor"]) {
    await tab.press("n");
    await tab.click(".entry [value=fish_rumor]");
    await tab.click(".distance button");
    assert.equal(await checkLitButton(tab, () => tab.click(".lead button")), step);
    await tab.click("[data-watched]");
  }
}

await inChromium(async open => {
  for (const scheme of ["light", "dark"]) {
    console.log(`forced colors, ${scheme}`);
    const media = {
      "forced-colors": "active",
      "prefers-color-scheme": scheme,
      "prefers-reduced-motion": "reduce",
    };
    for (const test of [everyStepOfTwoQuests, everyStepOfALead, theOpeningScreen]) {
      await test(await open(media));
    }
  }
});
