#!/usr/bin/env node
// Her computer sleeps through the start of the sanding. A page test's clock can't jump like this.
import assert from "node:assert/strict";
import { withChromium } from "./support/chromium.mjs";

const remediesForDust = ".clashes li:first-child .remedies button";

await withChromium(async (open) => {
  for (const event of ["visibilitychange", "focus"]) {
    const tab = await open(1280, 800);
    assert.equal((await tab.texts(remediesForDust)).length, 2);
    await tab.evaluate("Date.now = () => Date.UTC(2027, 2, 2, 13)");
    await tab.call("html", `dispatchEvent(new Event("${event}", { bubbles: true }))`);
    assert.deepEqual(await tab.texts(remediesForDust), []);
    await tab.close();
  }
});
