#!/usr/bin/env node
// Drags a step in a browser whose scrollbars take up room, which a page test's don't.
import assert from "node:assert/strict";
import { withChromium } from "./support/chromium.mjs";

const pixelsPerHour = 24;

// Takes the fox's examining by its middle, at 4 pm on Thursday.
async function grabExamining(tab) {
  const block = await tab.box("#step-5-0");
  const [x, y] = [block.x + block.width / 2, block.y + block.height / 2];
  const xOf = (hour) => x + (hour - 16) * pixelsPerHour;
  await tab.mouse("mousePressed", x, y);
  await tab.mouse("mouseMoved", x - 10, y);
  return {
    holdAt: (hour, wobble = 0) => tab.mouse("mouseMoved", xOf(hour), y + wobble),
    dropAt: (hour) => tab.mouse("mouseReleased", xOf(hour), y),
  };
}

async function landsWhereItIsHeld(tab, hour, from, to) {
  const before = await tab.box("#sheet");
  const step = await grabExamining(tab);
  for (const wobble of [0, 1, 0, -1, 0, 1, 0]) {
    await step.holdAt(hour, wobble);
    assert.deepEqual(await tab.texts(".ledge b"), [`Examining the fox · Thu Mar 4, ${from} to ${to}`]);
  }

  await step.dropAt(hour);
  assert.deepEqual(await tab.texts(".ledge p"), [`Examining the fox now starts Thu Mar 4, ${from}.`]);
  assert.equal((await tab.texts(".clashes li")).length, 4);
  assert.deepEqual(await tab.box("#sheet"), before);
  assert((await tab.box("html")).width < 1920, "the scrollbar should take up room");
  await tab.close();
}

await withChromium(async (open) => {
  await landsWhereItIsHeld(await open(1920, 940), 10, "10 am", "11 am");
  await landsWhereItIsHeld(await open(1920, 940), 12.5, "12:30 pm", "1:30 pm");
});
