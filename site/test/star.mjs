#!/usr/bin/env node
// The player can always see which egg is wanted, and its star isn't in a lid's way.
import assert from "node:assert/strict";
import { findTable } from "./support/pictures.mjs";
import { withTab } from "./support/session.mjs";

async function openPacked(tab, tray, lids) {
  await tab.visit(`/?lids=${lids}&tray=${tray}`);
  await tab.click("Show me how");
  await tab.waitForText("Packed, with just the right egg over!");
  return findTable(tab);
}

// The spots that the letter in a cell is painted on.
function ink(table, row, column) { return table.spots(row, column, 24, color => Math.max(...color) < 80); }

async function checkTheDayAfterAPacking(tab) {
  const packed = await openPacked(tab, "score", "AAAAA-AB.CC-BBCCC-BBCCC");
  assert.equal(packed.stars(), ".....-.★...-.....-.....");
  assert.equal(packed.painted(), "AAAAA-A.CCC-BBCCC-BBBCC");
  assert.notDeepEqual(ink(packed, 2, 3), []);

  await tab.click("Day after");
  await tab.waitForText("The starred egg has to stay bare.");
  let table = await findTable(tab);
  assert.equal(table.stars(), ".....-.....-...☆.-.....");
  assert.deepEqual(ink(table, 2, 3), ink(packed, 2, 3));
  assert.equal(table.shell(1, 1), "pale");

  await tab.drag(table.point(2, 3, 0, 28), table.point(2, 8));
  table = await findTable(tab);
  assert.equal(table.painted(), "AAAAA-A....-BB...-BBB..");
  assert.equal(table.stars(), ".....-.....-...★.-.....");
}

// 2027-03-01 is day 20,878, and each day's egg is seven on from the last.
function wantedEgg({ rows, columns }, daysAhead) {
  const number = (20_878 + daysAhead) * 7 % (rows * columns);
  return [Math.floor(number / columns), number % columns];
}

function assertOnlyStar(table, egg, star) {
  assert.equal(table.stars(), table.spell((row, column) => row === egg[0] && column === egg[1] ? star : "."));
}

// The lids stay packed for the first day, so the star visits every part of each, and each letter.
async function checkARoundOfDays(tab, tray, lids) {
  const packed = await openPacked(tab, tray, lids);
  assertOnlyStar(packed, wantedEgg(packed, 0), "★");
  let lettersMet = 0;
  for (let daysAhead = 1; daysAhead < packed.rows * packed.columns; daysAhead++) {
    await tab.click("Day after");
    await tab.waitForText(`The egg for Mar ${daysAhead + 1}`);
    const [table, egg] = [await findTable(tab), wantedEgg(packed, daysAhead)];
    assertOnlyStar(table, egg, "☆");
    assert.deepEqual(ink(table, ...egg), ink(packed, ...egg));
    if (ink(table, ...egg).length > 0) lettersMet++;
  }

  assert.equal(lettersMet, packed.lids.length);
}

// Each lid in turn is dragged onto the wanted egg, by a part that's still in sight.
async function checkAPileOfLids(tab) {
  const packed = await openPacked(tab, "score", "AAAAA-AB.CC-BBCCC-BBCCC");
  const egg = wantedEgg(packed, 0);
  for (const grip of [[0, 2], [3, 1], [2, 3]]) {
    await tab.drag(packed.point(...grip), packed.point(...egg));
    const table = await findTable(tab);
    assertOnlyStar(table, egg, "☆");
    assert.equal(table.lidAt(...egg, 34, -34), packed.lidAt(...grip, 34, -34));
  }
}

await withTab(async tab => {
  await tab.resize(1100, 800);
  await checkTheDayAfterAPacking(tab);
  await checkAPileOfLids(tab);

  // Between them these have all six colors of lid, the widest letters, and the ones with tails.
  await checkARoundOfDays(tab, "flat", "WMMMMM-WMMJJJ-W.HOOJ-WHHOOJ-WHHHOJ");
  await tab.resize(360, 900);
  await tab.setMedia("screen", "dark");
  await checkARoundOfDays(tab, "dozen", "QQQQ-Q.XX-QXXX");
});
