#!/usr/bin/env node
// Looks at the built page with forced colors, as a Windows contrast theme sets them. A Stet page
// test can neither force colors nor read the screen's pixels, so this drives Chromium itself.
import assert from "node:assert/strict";
import { inChromium } from "./lib/chromium.mjs";

const lime = "[aria-label='Hop onto the plump lime']";
const coin = "[aria-label='Hop onto the rosy coin']";
const mark = time => `[aria-label='Go to ${time}']`;

function luminance(color) {
  const [r, g, b] = color.map(n => (n <= 10 ? n / 255 / 12.92 : ((n / 255 + 0.055) / 1.055) ** 2.4));
  return 0.2126 * r + 0.7152 * g + 0.0722 * b;
}

// WCAG asks for a contrast of 3 to 1 between a control's states.
function contrast(one, other) {
  const [dark, light] = [luminance(one), luminance(other)].sort((a, b) => a - b);
  return (light + 0.05) / (dark + 0.05) >= 3;
}

// The share of a part's pixels that contrast with the page, which is how filled in it looks.
async function ink(tab, selector) {
  const [page] = await tab.pixels(".masthead");
  const pixels = await tab.pixels(selector);
  return pixels.filter(pixel => contrast(pixel, page)).length / pixels.length;
}

async function theTicketsCase(tab) {
  assert.ok((await ink(tab, lime)) > 2 * (await ink(tab, coin)), "the lime's button stands out");
  assert.ok((await ink(tab, ".timeline input")) > 0.15, "the timeline's track shows");
  await tab.press("w");
  assert.ok(Math.abs((await ink(tab, lime)) - (await ink(tab, coin))) < 0.1, "neither stands out");
  await tab.press("w");
  await tab.slideTo(30);
  for (const other of ["6:07", "6:37", "7:03"]) {
    const lead = (await ink(tab, mark("6:19"))) - (await ink(tab, mark(other)));
    assert.ok(lead > 0.15, `the 6:19 mark stands out from ${other}`);
  }
}

await inChromium(async open => {
  for (const scheme of ["light", "dark"]) {
    console.log(`forced colors, ${scheme}`);
    const media = {
      "forced-colors": "active",
      "prefers-color-scheme": scheme,
      "prefers-reduced-motion": "reduce",
    };
    await theTicketsCase(await open(media));
  }
});
