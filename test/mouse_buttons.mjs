#!/usr/bin/env node
// Presses the mouse's buttons together in the built page, which a page test can't do, and looks at
// the canvas to see whether the star is curled.
import assert from "node:assert/strict";
import { spawn } from "node:child_process";
import { once } from "node:events";
import { mkdtempSync, readFileSync, rmSync } from "node:fs";
import { createServer } from "node:http";
import { tmpdir } from "node:os";
import { extname, join } from "node:path";

const types = { ".html": "text/html", ".js": "text/javascript", ".css": "text/css" };
const server = createServer((request, response) => {
  const path = new URL(request.url, "http://127.0.0.1").pathname.replace(/\/$/, "/index.html");
  try {
    const body = readFileSync(join(process.env.SITE, path));
    response.writeHead(200, { "content-type": types[extname(path)] ?? "" }).end(body);
  } catch {
    response.writeHead(404).end();
  }
});
await once(server.listen(0, "127.0.0.1"), "listening");

const profile = mkdtempSync(join(tmpdir(), "mouse-buttons-"));
const chromium = spawn(
  process.env.CHROME ?? process.env.CHROME_PATH ?? "chromium",
  ["--headless", "--no-sandbox", "--remote-debugging-pipe", `--user-data-dir=${profile}`],
  { stdio: ["ignore", "ignore", "ignore", "pipe", "pipe"], timeout: 240_000 },
);

// Chromium's messages are JSON, each ended by a zero byte.
const waiting = new Map();
let unread = "", sessionId;
chromium.stdio[4].on("data", chunk => {
  const messages = (unread + chunk).split("\0");
  unread = messages.pop();
  for (const message of messages.map(text => JSON.parse(text))) waiting.get(message.id)?.(message);
});
const exited = once(chromium, "exit");

async function send(method, params) {
  const id = waiting.size + 1;
  chromium.stdio[3].write(JSON.stringify({ id, sessionId, method, params }) + "\0");
  const reply = await Promise.race([new Promise(resolve => waiting.set(id, resolve)), exited]);
  assert(reply.result && !reply.result.exceptionDetails, `${method}: ${JSON.stringify(reply)}`);
  return reply.result;
}

async function inPage(code) {
  const params = { expression: `(${code})()`, awaitPromise: true, returnByValue: true };
  return (await send("Runtime.evaluate", params)).result.value;
}

// The page only gets the frames that the test gives it, so a slow machine plays the same night.
function holdFrames() {
  let due = [], now = 0;
  window.requestAnimationFrame = callback => due.push(callback);
  window.passTime = async () => {
    for (let frame = 0; frame < 3; frame++) {
      now += 200;
      for (const callback of due.splice(0)) callback(now);
      await new Promise(resolve => setTimeout(resolve));
    }
  };
}

// How far the star's orange spreads, in pixels.
function measureStar() {
  const sea = document.querySelector(".sea");
  const { data } = sea.getContext("2d").getImageData(0, 0, sea.width, sea.height);
  const xs = [], ys = [];
  for (let at = 0; at < data.length; at += 4) {
    if (data[at] < 200 || data[at] < data[at + 2] + 60) continue;
    xs.push((at / 4) % sea.width);
    ys.push(Math.floor(at / 4 / sea.width));
  }

  return Math.max(Math.max(...xs) - Math.min(...xs), Math.max(...ys) - Math.min(...ys));
}

const bits = { left: 1, right: 2, middle: 4 };
let buttons = 0, place;

async function moveTo(x, y) {
  place = { x, y };
  const button = Object.keys(bits).find(name => buttons & bits[name]) ?? "none";
  await send("Input.dispatchMouseEvent", { type: "mouseMoved", button, buttons, ...place });
}

// Presses a button that's up, or releases one that's down.
async function toggle(button) {
  buttons ^= bits[button];
  const type = buttons & bits[button] ? "mousePressed" : "mouseReleased";
  await send("Input.dispatchMouseEvent", { type, button, buttons, clickCount: 1, ...place });
}

async function starIs() {
  await inPage(() => passTime());
  const size = await inPage(measureStar);
  return size > 90 ? "open" : 30 < size && size < 65 ? "curled" : `${size} pixels across`;
}

// The mouse points up and upstream, which keeps the star clear of the first fan.
async function beginNight() {
  await send("Page.navigate", { url: `http://127.0.0.1:${server.address().port}/?reef=1` });
  await inPage(async () => {
    while (!document.querySelector("button.primary")) await passTime();
    document.querySelector("button.primary").click();
    await passTime();
  });
  await moveTo(20, 90);
  assert.equal(await starIs(), "open");
}

try {
  const { targetId } = await send("Target.createTarget", { url: "about:blank" });
  ({ sessionId } = await send("Target.attachToTarget", { targetId, flatten: true }));
  await send("Page.enable");
  await send("Page.addScriptToEvaluateOnNewDocument", { source: `(${holdFrames})()` });
  const screen = { width: 640, height: 400, deviceScaleFactor: 1, mobile: false };
  await send("Emulation.setDeviceMetricsOverride", screen);

  await beginNight();
  const seen = [];
  for (const button of ["right", "left", "right", "right", "left", "right"]) {
    await toggle(button);
    seen.push(await starIs());
  }

  assert.deepEqual(seen, ["open", "curled", "curled", "curled", "open", "open"]);

  // Every button is pressed and released with every mix of the others held. They're pressed on the
  // sea, and released there, over Pause or outside the window.
  const names = Object.keys(bits);
  const orders = names.flatMap((_, first) => {
    const order = [...names.slice(first), ...names.slice(0, first)];
    return [order, order.toReversed()];
  });
  for (const order of orders) {
    for (const [x, y] of [[20, 90], [605, 30], [-40, 90]]) {
      await beginNight();
      for (const [step, button] of [...order, ...order].entries()) {
        if (step === order.length) await moveTo(x, y);
        await toggle(button);
        const story = `step ${step + 1} of ${order} twice, released at ${x}, ${y}`;
        assert.equal(await starIs(), buttons & bits.left ? "curled" : "open", story);
      }
    }
  }
} finally {
  sessionId = undefined;
  await send("Browser.close").catch(() => {});
  await exited;
  server.close();
  rmSync(profile, { recursive: true, force: true, maxRetries: 5 });
}
