#!/usr/bin/env node
// The player can always see which egg is wanted, and its star isn't in a lid's way.
import assert from "node:assert/strict";
import { withTab } from "./chromium.mjs";
import { findPictures } from "./pictures.mjs";

async function findTable(tab) { return (await findPictures(tab, "#play-table"))[0]; }

async function openPacked(tab, tray, lids) {
  await tab.visit(`/?lids=${lids}&tray=${tray}`);
  await tab.click("Show me how");
  await tab.waitForText("Packed, with just the right egg over!");
  return findTable(tab);
}

// The spots that the letter in a cell is painted on.
function ink(table, row, column) { return table.spots(row, column, 24, color => Math.max(...color) < 80); }

async function checkTheDayAfterAPacking(tab) {
  const packed = await openPacked(tab, "score", "AAAAA-AB.CC-BBCCC-BBCCC");
  assert.equal(packed.stars(), ".....-.★...-.....-.....");
  assert.equal(packed.painted(), "AAAAA-A.CCC-BBCCC-BBBCC");
  assert.notDeepEqual(ink(packed, 2, 3), []);

  await tab.click("Day after");
  await tab.waitForText("The starred egg has to stay bare.");
  let table = await findTable(tab);
  assert.equal(table.stars(), ".....-.....-...☆.-.....");
  assert.deepEqual(ink(table, 2, 3), ink(packed, 2, 3));
  assert.equal(table.shell(1, 1), "pale");

  await tab.drag(table.point(2, 3, 0, 28), table.point(2, 8));
  table = await findTable(tab);
  assert.equal(table.painted(), "AAAAA-A....-BB...-BBB..");
  assert.equal(table.stars(), ".....-.....-...★.-.....");
}

await withTab(async tab => {
  await checkTheDayAfterAPacking(tab);
});
