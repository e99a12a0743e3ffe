#!/usr/bin/env node
// Prints Customers without "Background graphics", and reads the bars back from the PDF.
import assert from "node:assert/strict";
import { withTab } from "./support/chromium.mjs";

// These are the style sheet's colors, as a PDF writes them.
const [ink, hire, departure] = [".2157 .2549 .3098", ".1843 .5804 .4392", ".8314 .3137 .2471"];

// Returns each filled shape's color, and its height if it's a plain rectangle.
function shapesIn(commands) {
  const shapes = [], saved = [];
  let color;
  for (const [at, command] of commands.entries()) {
    if (command == "q") saved.push(color);
    if (command == "Q") color = saved.pop();
    color = command.match(/(\S+ \S+ \S+) rg$/)?.[1] ?? color;
    if (command == "f") shapes.push({ color, height: commands[at - 1].match(/(\S+) re$/)?.[1] });
  }

  return shapes;
}

await withTab(async (tab) => {
  await tab.visit("/?group=Customers");
  const shapes = shapesIn(await tab.print(false));
  const inColor = (color) => shapes.filter((shape) => shape.color == color);
  assert.equal(inColor(hire).length, 1, "the bridge has its bar of hires");
  assert.equal(inColor(ink).length, 2 + 3, "the bridge has both ends, and the timeline its key, brush and brush's edges");
  assert.equal(
    inColor(departure).length,
    1 + 4 + (1 + 7) + (1 + 8),
    "departures have a bar in the bridge, one for each reason, and each turnover chart's key and bars",
  );

  const labels = await tab.run(() => [...document.querySelectorAll("#leavers .column")].map((it) => it.ariaLabel));
  assert.match(labels[3], /^Oct 2023 – Dec 2023: departures 26\.5%.*: departures 21\.8%$/);
  const heights = inColor(departure).slice(-8).map((bar) => Number(bar.height));
  for (const [at, label] of labels.entries()) {
    const rate = Number(label.match(/departures ([\d.]+)%/)[1]);
    assert.ok(Math.abs(heights[at] - heights[3] * rate / 26.5) <= 1.5, `the bar is to scale: ${label}`);
  }
});
