#!/usr/bin/env node
// A look for a nudge is quick and leaves the page free, which a page test's clock can't show.
import assert from "node:assert/strict";
import { setTimeout as sleep } from "node:timers/promises";
import { openCut } from "./support/saves.mjs";
import { withTab } from "./support/session.mjs";

// Of 1,600 random cuts of five lids, this took the most steps. A separate program counted its nudges.
const slowest = "AAAAEE-DDCA.E-DCCCCE-DDCBBE-DBBBBE";

const said = tab => tab.run(() => document.querySelector("#nudge-status").innerText);

// Presses "Nudge me", and times the look and the longest that the page kept a timer waiting.
function timeLook(tab) {
  return tab.run(async () => {
    const start = performance.now();
    let last = start, longestGap = 0;
    document.querySelector("#nudge-me").click();
    do {
      await new Promise(resolve => setTimeout(resolve, 10));
      longestGap = Math.max(longestGap, performance.now() - last);
      last = performance.now();
    } while (!document.querySelector("#nudge strong") && last - start < 50_000);
    return { ms: last - start, longestGap };
  });
}

async function checkALookThatCannotStart(tab) {
  await openCut(tab, "dozen", "AABB-A.BB-ACCC");
  const setOffline = offline => tab.send("Network.emulateNetworkConditions", { offline, latency: 0, downloadThroughput: -1, uploadThroughput: -1 });
  await tab.send("Network.enable");
  await setOffline(true);
  await tab.click("Nudge me");
  await tab.waitForText("The look couldn't start.");
  await setOffline(false);
  await tab.click("Nudge me");
  await tab.waitForText("Nudge 1 of 21");
}

// A page test lets the page settle after each step, so it can't do both of these in one turn.
async function checkALookThatFollowsAChoiceAtOnce(tab) {
  await openCut(tab, "dozen", "AABB-A.BB-ACCC");
  await tab.run(() => {
    const list = document.querySelector("#keep");
    list.selectedIndex = 1;
    for (const type of ["input", "change"]) list.dispatchEvent(new Event(type, { bubbles: true }));
    document.querySelector("#nudge-me").click();
  });
  await tab.waitForText("Nudge 1 of 7");
}

await withTab(async tab => {
  await checkALookThatCannotStart(tab);
  await checkALookThatFollowsAChoiceAtOnce(tab);

  await openCut(tab, "flat", "AABBBB-AAABBB-ACCBD.-CCCCDD-CCCDDD");
  const usual = await timeLook(tab);
  assert.match(await said(tab), /^Nudge 1 of 118\b/);
  assert.ok(usual.ms < 5000, `the look took ${usual.ms} ms`);

  await openCut(tab, "flat", slowest);
  const slow = await timeLook(tab);
  assert.match(await said(tab), /^Nudge 1 of 46\b/);
  assert.ok(slow.longestGap < slow.ms / 2, `the page was held up for ${slow.longestGap} of ${slow.ms} ms`);
  console.log(`The slowest look took ${Math.round(slow.ms)} ms.`);

  await tab.click("Nudge me");
  await tab.waitForText("Looking for a nudge…");
  await tab.click("Stop");
  await sleep(2 * slow.ms);
  assert.equal(await said(tab), "");
});
