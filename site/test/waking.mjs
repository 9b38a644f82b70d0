#!/usr/bin/env node
// A device that sleeps overnight wakes on another date, with none of the page's timers having run.
import assert from "node:assert/strict";
import { findTable } from "./support/pictures.mjs";
import { withTab } from "./support/session.mjs";

async function shown(tab) {
  const table = await findTable(tab);
  return [await tab.run(() => document.querySelector(".days h2").innerText), table.stars()];
}

await withTab(async tab => {
  await tab.visit("/?lids=AAAA-BBCC-BBC.&tray=dozen");
  await tab.wakeNextDay();
  assert.deepEqual(await shown(tab), ["The egg for Mar 1", "....-....-..★."]);

  // This time nothing tells the page.
  await tab.skipDay();
  await tab.click("Today");
  assert.deepEqual(await shown(tab), ["Today's egg", "★...-....-...."]);
});
