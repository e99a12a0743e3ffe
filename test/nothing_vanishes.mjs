#!/usr/bin/env node
// Whatever the page paints has to survive a printer, and a high-contrast theme. This names no
// chart, so it covers one that's added later too.
import assert from "node:assert/strict";
import { withTab } from "./support/chromium.mjs";

// Between them, these have every line of the bridge, both its layouts, and a marked dot.
const addresses = [
  "/?group=Customers",
  "/?group=Commercial&service=1-2&reasons=resigned",
  "/?group=Brand&months=0-59&service=0-0",
  "/?group=Enterprise&chart=today&months=20-31",
];

// These run in the page.

function click(selector) {
  document.querySelector(selector).click();
  return new Promise((resolve) => setTimeout(resolve, 1000));
}

// The page's own tint is the one background that needn't print.
function clearTint() {
  for (const it of [document.documentElement, document.body]) it.style.background = "none";
}

// Returns what's painted in each bar, key, tag and line. Those are the things that get a color
// from the style sheet and hold no words, though they may hold a number.
function paints() {
  const paper = getComputedStyle(document.querySelector(".panel")).backgroundColor;
  return [...document.querySelectorAll("main *")].map((it) => {
    const style = getComputedStyle(it);
    const isFilled = style.backgroundImage != "none" || ![paper, "rgba(0, 0, 0, 0)"].includes(style.backgroundColor);
    const isControl = it.matches("button, input, select, mark, td, tr, .thumbs *");
    const isPainted = it.checkVisibility() && isFilled && !isControl;
    return {
      name: `${it.closest("[id]")?.id} ${it.localName}.${it.getAttribute("class")}`,
      isMark: it.localName == "polyline" || (isPainted && !/[a-z]/.test(it.textContent)),
      paint: [style.backgroundColor, style.backgroundImage, style.stroke].join(" "),
    };
  });
}

async function setTheme(tab, scheme, forced) {
  const features = [{ name: "prefers-color-scheme", value: scheme }, { name: "forced-colors", value: forced }];
  await tab.send("Emulation.setEmulatedMedia", { features });
}

async function checkPrintout(tab, faults) {
  await tab.run(clearTint);
  const [plain, full] = [await tab.print(false), await tab.print(true)];
  assert.ok(full.length > 100, "the PDF can be read");
  if (plain.join() != full.join()) faults.add("the printout depends on \"Background graphics\"");
}

async function checkHighContrast(tab, scheme, faults) {
  const usual = await tab.run(paints);
  await setTheme(tab, scheme, "active");
  const forced = await tab.run(paints);
  await setTheme(tab, scheme, "none");
  assert.ok(usual.filter((it) => it.isMark).length > 40, "the marks are found");
  for (const [at, it] of usual.entries()) {
    if (it.isMark && forced[at].paint != it.paint) faults.add(`high contrast paints over ${it.name}`);
  }
}

await withTab(async (tab) => {
  const faults = new Set();
  for (const [at, address] of addresses.entries()) {
    const scheme = at % 2 ? "dark" : "light";
    await setTheme(tab, scheme, "none");
    await tab.visit(address);

    // The list has keys too, and so has a career, which is printed in place of the page.
    for (const control of ["[role=tab]:nth-of-type(2)", "#details tbody button"]) {
      await tab.run(click, control);
      await checkPrintout(tab, faults);
      await checkHighContrast(tab, scheme, faults);
    }
  }

  assert.deepEqual([...faults], []);
});
