// One tab of the browser: its settings, the player's steps in it, and what it shows.
import { setTimeout as sleep } from "node:timers/promises";
import { decodePng } from "./png.mjs";

export const patienceMs = 60_000;
const pixelRatio = 2;

// The point in the middle of a box, as [x, y].
export function middleOf({ x, y, width, height }) { return [x + width / 2, y + height / 2]; }

export class Tab {
  constructor(send, port) {
    this.send = send;
    this.port = port;
  }

  // Only what fits in the window can be clicked or read.
  resize(width, height) {
    return this.send("Emulation.setDeviceMetricsOverride", { width, height, deviceScaleFactor: pixelRatio, mobile: false });
  }

  // The page's buttons and text are larger on one.
  useTouchScreen() { return this.send("Emulation.setTouchEmulationEnabled", { enabled: true }); }

  // This is the browser's own setting, which is usually 16.
  setFontSize(size) { return this.send("Page.setFontSizes", { fontSizes: { standard: size } }); }

  // It's always 2027-03-01, as in the page tests, so that the day's egg is always the same one.
  async fixDate() {
    await this.send("Page.enable");
    await this.send("Emulation.setTimezoneOverride", { timezoneId: "UTC" });
    await this.runAsPagesOpen(() => Date.now = () => Date.parse("2027-03-01T09:00Z") + Math.floor(performance.now()));
  }

  // Like `run`, but in each page from now on, before its own script.
  runAsPagesOpen(code, ...args) {
    return this.send("Page.addScriptToEvaluateOnNewDocument", { source: `(${code})(...${JSON.stringify(args)})` });
  }

  // Puts the clock on by a day, without running any timer.
  skipDay() {
    return this.run(() => {
      const now = Date.now;
      Date.now = () => now() + 24 * 60 * 60 * 1000;
    });
  }

  // The page comes back into view a day later, as it does on a device that has slept overnight.
  async wakeNextDay() {
    await this.skipDay();
    await this.run(() => document.dispatchEvent(new Event("visibilitychange", { bubbles: true })));
  }

  setMedia(media, scheme) {
    return this.send("Emulation.setEmulatedMedia", { media, features: [{ name: "prefers-color-scheme", value: scheme }] });
  }

  async visit(address) {
    await this.send("Page.navigate", { url: `http://127.0.0.1:${this.port}${address}` });
    await this.waitForText("Always One Egg Over");
  }

  // Runs a function in the page. Its arguments and its result have to be plain data.
  async run(code, ...args) {
    const { result, exceptionDetails } = await this.send("Runtime.evaluate", {
      expression: `(${code})(...${JSON.stringify(args)})`, awaitPromise: true, returnByValue: true,
    });
    if (exceptionDetails) throw new Error(result.description);
    return result.value;
  }

  async waitForText(text, { isShown = true } = {}) {
    const deadline = Date.now() + patienceMs;
    while (await this.run(text => document.body?.innerText.includes(text), text) !== isShown) {
      if (Date.now() > deadline) throw new Error(`The page never ${isShown ? "said" : "stopped saying"} "${text}"`);
      await sleep(20);
    }
  }

  mouse(type, [x, y]) { return this.send("Input.dispatchMouseEvent", { type, x, y, button: "left", clickCount: 1 }); }

  async drag(from, to) {
    for (const [type, point] of [["mouseMoved", from], ["mousePressed", from], ["mouseMoved", to], ["mouseReleased", to]]) {
      await this.mouse(type, point);
    }
  }

  clickAt(x, y) { return this.drag([x, y], [x, y]); }

  async click(label) { await this.clickAt(...middleOf(await this.boxOfControl(label))); }

  // The type is touchStart or touchMove, or else touchEnd, which takes no point.
  touch(type, ...points) {
    return this.send("Input.dispatchTouchEvent", { type, touchPoints: points.map(([x, y]) => ({ x, y })) });
  }

  // A finger goes down on the first point, moves through any others, and is lifted. If it were lifted
  // on the move, Chromium would take that for a fling, and ignore the next tap.
  async swipe(from, ...rest) {
    await this.touch("touchStart", from);
    for (const point of rest) await this.touch("touchMove", point);
    if (rest.length > 0) await sleep(200);
    await this.touch("touchEnd");
  }

  boxOfControl(label) {
    return this.run(label => {
      const controls = [...document.querySelectorAll("button, label, a")];
      const control = controls.find(it => (it.ariaLabel ?? it.innerText.trim()) === label);
      return control.getBoundingClientRect().toJSON();
    }, label);
  }

  // Where an element is, once the page has had time to answer the last step.
  boxOf(selector) {
    return this.run(async selector => {
      for (let i = 0; i < 3; i++) await new Promise(requestAnimationFrame);
      return document.querySelector(selector).getBoundingClientRect().toJSON();
    }, selector);
  }

  scrollTo(selector, block = "center") {
    return this.run((selector, block) => document.querySelector(selector).scrollIntoView({ block }), selector, block);
  }

  waitUntilStill() {
    return this.run(async () => {
      do await new Promise(requestAnimationFrame);
      while (document.getAnimations().some(animation => animation.playState === "running"));
    });
  }

  // Returns a function from a point to its [r, g, b], once everything has stopped moving.
  async screenshot() {
    await this.waitUntilStill();
    const { data } = await this.send("Page.captureScreenshot", { optimizeForSpeed: true });
    const pixelAt = decodePng(Buffer.from(data, "base64"));
    return (x, y) => pixelAt(Math.floor(x * pixelRatio), Math.floor(y * pixelRatio));
  }
}
