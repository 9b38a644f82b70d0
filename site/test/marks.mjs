#!/usr/bin/env node
// A nudge's marks are painted on the eggs that it names, on any color of lid, and hide no letter.
import assert from "node:assert/strict";
import { findBoard } from "./support/pictures.mjs";
import { openCut } from "./support/saves.mjs";
import { withTab } from "./support/session.mjs";

const isInk = color => Math.max(...color) < 80;
const isWhite = color => Math.min(...color) >= 240;

// The eggs that the offer's sentences name, each with its new letter or a dot.
async function namedEggs(tab) {
  const offer = await tab.run(() => document.querySelector("#nudge").innerText);
  return [...offer.matchAll(/row (\d), column (\d)(?: to (\w))?/g)]
    .map(([, row, column, symbol]) => ({ row: row - 1, column: column - 1, symbol: symbol ?? "." }));
}

// A mark has a ring of ink and white dashes, and a dark badge with a white symbol in its corner.
function isMarked(board, row, column) {
  const ring = Array.from({ length: 60 }, (_, i) => board.color(row, column, 40 * Math.sin(i), 40 * Math.cos(i)));
  return ring.filter(isInk).length > 15 && ring.filter(isWhite).length > 5 && isInk(board.color(row, column, 48, -32));
}

// The white spots inside a badge, as [across, down] from its middle.
function symbolSpots(board, row, column) {
  const spots = board.spots(row, column, 50, color => Math.min(...color) > 150);
  return spots.map(([across, down]) => [across - 32, down + 32]).filter(spot => Math.hypot(...spot) < 16);
}

// The colors of the least box that holds a cell's letter, as it's painted on `plain`.
function letterBox(plain, board, row, column) {
  const ink = plain.spots(row, column, 26, isInk);
  const span = axis => {
    const [low, high] = [Math.min, Math.max].map(pick => pick(...ink.map(spot => spot[axis])));
    return Array.from({ length: high - low + 1 }, (_, i) => low + i);
  };

  return span(1).flatMap(down => span(0).map(across => board.color(row, column, across, down)));
}

async function checkTheFirstOffer(tab) {
  await tab.visit("/");
  await tab.waitForText("10 of 12 eggs can be left out");
  await tab.click("Nudge me");
  await tab.waitForText("Nudge 1 of 21");
  let board = await findBoard(tab);
  const marks = () => board.spell((row, column) => isMarked(board, row, column) ? "#" : ".");
  assert.equal(marks(), "..#.-....-....");

  // An A is a point at the top, and two feet with a gap between them.
  const spots = symbolSpots(board, 0, 2), downs = spots.map(spot => spot[1]);
  const line = down => spots.filter(spot => spot[1] === down).map(spot => Math.abs(spot[0]));
  const [top, feet] = [line(Math.min(...downs)), line(Math.max(...downs))];
  assert.ok(Math.max(...top) <= 4 && Math.max(...feet) >= 7 && !feet.includes(0), "the mark isn't an A");

  await tab.click("No thanks");
  board = await findBoard(tab);
  assert.equal(marks(), "....-....-....");
}

// Goes through the nudges, and reads each that's the first to mark a lid, a letter or the bare egg.
// Returns what it has met.
async function checkMarksOn(tab, tray, cut) {
  await openCut(tab, tray, cut);
  const plain = await findBoard(tab), met = new Set();
  const hasLetter = (row, column) => plain.spots(row, column, 20, isInk).length > 0;
  await tab.click("Nudge me");
  await tab.waitForText("Nudge 1 of");
  const count = await tab.run(() => Number(document.body.innerText.match(/Nudge 1 of (\d+)/)[1]));
  for (let number = 1; number <= count; number++, await tab.click("Another")) {
    await tab.waitForText(`Nudge ${number} of`);
    const eggs = await namedEggs(tab), known = met.size;
    for (const { row, column, symbol } of eggs) {
      met.add(`on ${cut.split("-")[row][column]}`).add(symbol === "." ? "as bare" : "as a lid");
      if (hasLetter(row, column)) met.add(`by ${cut.split("-")[row][column]}`);
    }

    if (met.size === known) continue;
    const board = await findBoard(tab);
    assert.equal(
      board.spell((row, column) => isMarked(board, row, column) ? "#" : "."),
      board.spell((row, column) => eggs.some(egg => egg.row === row && egg.column === column) ? "#" : "."),
    );

    for (const { row, column, symbol } of eggs) {
      // The sign for a bare egg is solid, and so is larger than any letter.
      const area = symbolSpots(board, row, column).length;
      assert.ok(area > 40 && (area > 300) === (symbol === "."), `${symbol} is painted on ${area} spots`);
      if (hasLetter(row, column)) assert.deepEqual(letterBox(plain, board, row, column), letterBox(plain, plain, row, column));
    }
  }

  return [...met].sort().join(", ");
}

await withTab(async tab => {
  await tab.resize(1100, 800);
  await checkTheFirstOffer(tab);

  // Between them these have all six colors of lid, the widest letter, and one with a tail.
  assert.equal(await checkMarksOn(tab, "dozen", "HHWW-H.WW-HXXX"), "as a lid, as bare, by W, on ., on H, on W, on X");
  await tab.resize(360, 900);
  await tab.setMedia("screen", "dark");
  assert.equal(await checkMarksOn(tab, "dozen", "MMJJ-M.JJ-MOOO"), "as a lid, as bare, by J, on ., on J, on M, on O");
});
