#!/usr/bin/env node
// Drags a step in a browser whose scrollbars take up room, which a page test's don't.
import assert from "node:assert/strict";
import { withChromium } from "./support/chromium.mjs";

const pixelsPerHour = 24;

// Takes the fox's examining by its middle, at 4 pm on Thursday.
async function grabExamining(tab) {
  const block = await tab.box("#step-5-0");
  const [x, y] = [block.x + block.width / 2, block.y + block.height / 2];
  const xOf = (hour) => x + (hour - 16) * pixelsPerHour;
  await tab.mouse("mousePressed", x, y);
  await tab.mouse("mouseMoved", x - 10, y);
  return {
    holdAt: (hour, wobble = 0) => tab.mouse("mouseMoved", xOf(hour), y + wobble),
    dropAt: (hour) => tab.mouse("mouseReleased", xOf(hour), y),
  };
}

async function landsWhereItIsHeld(tab, hour, from, to) {
  const before = await tab.box("#sheet");
  const step = await grabExamining(tab);
  for (const wobble of [0, 1, 0, -1, 0, 1, 0]) {
    await step.holdAt(hour, wobble);
    assert.deepEqual(await tab.texts(".strip b"), [`Examining the fox · Thu Mar 4, ${from} to ${to}`]);
  }

  await step.dropAt(hour);
  assert.deepEqual(await tab.texts(".strip p"), [`Examining the fox now starts Thu Mar 4, ${from}.`]);
  assert.equal((await tab.texts(".clashes li")).length, 4);
  assert.deepEqual(await tab.box("#sheet"), before);
  assert((await tab.box("html")).width < 1920, "the scrollbar should take up room");
  await tab.close();
}

// Clashes come and go, first in a drag and then by their remedies, until there are none.
async function keepsItsPlace(tab, where) {
  const before = await tab.box("#scroller");
  async function expectInPlace(clashes) {
    assert.equal((await tab.texts(".clashes li")).length, clashes, where);
    const after = await tab.box("#scroller");
    for (const part of ["x", "y", "width"]) {
      const change = after[part] - before[part];
      assert.equal(change, 0, `${where}, with ${clashes} clashes, its ${part} changed by ${change}`);
    }
  }

  const step = await grabExamining(tab);
  for (const [hour, clashes] of [[15, 3], [12, 4], [13, 3]]) {
    await step.holdAt(hour);
    await expectInPlace(clashes);
  }

  await step.dropAt(13);
  await expectInPlace(3);
  for (const clashes of [2, 1, 0]) {
    await tab.call(".clashes li:last-child .remedies button", "click()");
    await expectInPlace(clashes);
  }

  await tab.close();
}

await withChromium(async (open) => {
  await landsWhereItIsHeld(await open(1920, 940), 10, "10 am", "11 am");
  await landsWhereItIsHeld(await open(1920, 940), 12.5, "12:30 pm", "1:30 pm");

  for (const width of [1920, 1280, 800, 390]) {
    const probe = await open(width, 2000);
    const pageHeight = Math.ceil((await probe.box("html")).height);
    await probe.close();

    // The page just fits, just doesn't, or is scrolled a long way to its end.
    for (const height of [pageHeight, pageHeight - 1, pageHeight - 200]) {
      const tab = await open(width, height);

      // The drag has to stay clear of the calendar's edges, where it's meant to scroll.
      await tab.call("#step-5-0", "scrollIntoView({ inline: 'center' })");
      await tab.call("#scroller", `scrollBy(${-2 * pixelsPerHour}, 0)`);
      await tab.call("html", `scrollTo(0, ${pageHeight})`);
      await keepsItsPlace(tab, `At ${width} by ${height}`);
    }
  }
});
