// Puts saves where the page will find them.
import assert from "node:assert/strict";
import { drawnCut } from "./pictures.mjs";

// What Stet puts before a key in localStorage, for each of its areas. Its guides don't promise these.
const prefixes = { local: "", unsent: "stet-account/:unsent/" };

export function store(tab, area, key, text) {
  return tab.run((key, text) => localStorage.setItem(key, text), prefixes[area] + key, text);
}

// Opens the page on a legal set of lids, whatever was saved before, and waits for the search to end.
export async function openCut(tab, tray, cut) {
  await tab.visit("/");
  await store(tab, "unsent", "one-egg-over/open", tray);
  await store(tab, "unsent", `one-egg-over/cut/${tray}`, cut);
  await tab.visit("/");
  assert.equal(await drawnCut(tab), cut);
  await tab.waitForText("eggs can be left out");
}
