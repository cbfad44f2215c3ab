#!/usr/bin/env node
// Presses the mouse's buttons together in the built page, which a page test can't do, and looks at
// the canvas to see whether the star is curled.
import assert from "node:assert/strict";
import { withTab } from "./support/chromium.mjs";

// The page only gets the frames that the test gives it, so a slow machine plays the same night.
function holdFrames() {
  let due = [], now = 0;
  window.requestAnimationFrame = callback => due.push(callback);
  window.passTime = async () => {
    for (let frame = 0; frame < 3; frame++) {
      now += 200;
      for (const callback of due.splice(0)) callback(now);
      await new Promise(resolve => setTimeout(resolve));
    }
  };
}

// How far the star's orange spreads, in pixels.
function measureStar() {
  const sea = document.querySelector(".sea");
  const { data } = sea.getContext("2d").getImageData(0, 0, sea.width, sea.height);
  const xs = [], ys = [];
  for (let at = 0; at < data.length; at += 4) {
    if (data[at] < 200 || data[at] < data[at + 2] + 60) continue;
    xs.push((at / 4) % sea.width);
    ys.push(Math.floor(at / 4 / sea.width));
  }

  return Math.max(Math.max(...xs) - Math.min(...xs), Math.max(...ys) - Math.min(...ys));
}

const bits = { left: 1, right: 2, middle: 4 };
let buttons = 0, place;

async function moveTo(tab, x, y) {
  place = { x, y };
  const button = Object.keys(bits).find(name => buttons & bits[name]) ?? "none";
  await tab.sendMouseEvent({ type: "mouseMoved", button, buttons, ...place });
}

// Presses a button that's up, or releases one that's down.
async function toggle(tab, button) {
  buttons ^= bits[button];
  const type = buttons & bits[button] ? "mousePressed" : "mouseReleased";
  await tab.sendMouseEvent({ type, button, buttons, clickCount: 1, ...place });
}

async function starIs(tab) {
  await tab.run(() => passTime());
  const size = await tab.run(measureStar);
  return size > 90 ? "open" : 30 < size && size < 65 ? "curled" : `${size} pixels across`;
}

// The mouse points up and upstream, which keeps the star clear of the first fan.
async function beginNight(tab) {
  await tab.visit("/?reef=1");
  await tab.run(async () => {
    while (!document.querySelector("button.primary")) await passTime();
    document.querySelector("button.primary").click();
    await passTime();
  });
  await moveTo(tab, 20, 90);
  assert.equal(await starIs(tab), "open");
}

async function testLeftWhileRightIsDown(tab) {
  await beginNight(tab);
  const seen = [];
  for (const button of ["right", "left", "right", "right", "left", "right"]) {
    await toggle(tab, button);
    seen.push(await starIs(tab));
  }

  assert.deepEqual(seen, ["open", "curled", "curled", "curled", "open", "open"]);
}

// Every button is pressed and released with every mix of the others held. They're pressed on the
// sea, and released there, over Pause or outside the window.
async function testEveryOrder(tab) {
  const names = Object.keys(bits);
  const orders = names.flatMap((_, first) => {
    const order = [...names.slice(first), ...names.slice(0, first)];
    return [order, order.toReversed()];
  });
  for (const order of orders) {
    for (const [x, y] of [[20, 90], [605, 30], [-40, 90]]) {
      await beginNight(tab);
      for (const [step, button] of [...order, ...order].entries()) {
        if (step === order.length) await moveTo(tab, x, y);
        await toggle(tab, button);
        const story = `step ${step + 1} of ${order} twice, released at ${x}, ${y}`;
        assert.equal(await starIs(tab), buttons & bits.left ? "curled" : "open", story);
      }
    }
  }
}

await withTab({ width: 640, height: 400, prepare: holdFrames }, async tab => {
  await testLeftWhileRightIsDown(tab);
  await testEveryOrder(tab);
});
