#!/usr/bin/env node
// The page says so if the browser won't copy a puzzle's link. A page test's browser always copies.
import assert from "node:assert/strict";
import { withTab } from "./support/session.mjs";

function refuseToCopy() {
  Clipboard.prototype.writeText = () => Promise.reject(new DOMException("Refused", "NotAllowedError"));
  Document.prototype.execCommand = () => false;
}

await withTab(async tab => {
  await tab.runAsPagesOpen(refuseToCopy);
  await tab.visit("/?lids=AAAA-A.BB-ABBB&tray=dozen");
  await tab.click("Copy link");
  await tab.waitForText("This browser wouldn't copy it. Use the address bar instead.");
  assert.doesNotMatch(await tab.run(() => document.body.innerText), /Link copied/);
});
