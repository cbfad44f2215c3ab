// Serves the built site on the loopback address, and drives it in a headless Chromium.
import assert from "node:assert/strict";
import { spawn } from "node:child_process";
import { once } from "node:events";
import { mkdtempSync, readFileSync, rmSync } from "node:fs";
import { createServer } from "node:http";
import { tmpdir } from "node:os";
import { extname, join } from "node:path";

const types = { ".html": "text/html", ".js": "text/javascript", ".css": "text/css" };

// Gives `use` a tab of this size, and cleans up however that ends. `prepare` runs in each page that
// the tab visits, before the page's own code. `stet test --scripts` names the site in SITE.
export async function withTab({ width, height, prepare }, use) {
  const server = await serve(process.env.SITE);
  const chromium = launch();
  try {
    const { targetId } = await chromium.send("Target.createTarget", { url: "about:blank" });
    const { sessionId } = await chromium.send("Target.attachToTarget", { targetId, flatten: true });
    const send = (method, params) => chromium.send(method, params, sessionId);
    await send("Page.enable");
    await send("Page.addScriptToEvaluateOnNewDocument", { source: `(${prepare})()` });
    const screen = { width, height, deviceScaleFactor: 1, mobile: false };
    await send("Emulation.setDeviceMetricsOverride", screen);

    const origin = `http://127.0.0.1:${server.address().port}`;
    await use({
      visit: path => send("Page.navigate", { url: origin + path }),
      sendMouseEvent: event => send("Input.dispatchMouseEvent", event),

      // The function is sent as text, so it sees the page's names and none of the script's.
      async run(code) {
        const params = { expression: `(${code})()`, awaitPromise: true, returnByValue: true };
        return (await send("Runtime.evaluate", params)).result.value;
      },
    });
  } finally {
    await chromium.close();
    server.close();
  }
}

async function serve(folder) {
  const server = createServer((request, response) => {
    const path = new URL(request.url, "http://127.0.0.1").pathname.replace(/\/$/, "/index.html");
    try {
      const body = readFileSync(join(folder, path));
      response.writeHead(200, { "content-type": types[extname(path)] ?? "" }).end(body);
    } catch {
      response.writeHead(404).end();
    }
  });
  await once(server.listen(0, "127.0.0.1"), "listening");
  return server;
}

function launch() {
  const profile = mkdtempSync(join(tmpdir(), "basket-star-"));

  // Chromium won't start as root with its sandbox on, and CI often runs as root. Without the
  // sandbox a hostile page could do harm, so only ever visit this project's own site.
  const child = spawn(
    process.env.CHROME ?? process.env.CHROME_PATH ?? "chromium",
    ["--headless", "--no-sandbox", "--remote-debugging-pipe", `--user-data-dir=${profile}`],
    { stdio: ["ignore", "ignore", "ignore", "pipe", "pipe"], timeout: 240_000 },
  );
  const [requests, replies] = child.stdio.slice(3);
  const exited = once(child, "exit");

  // Chromium's messages are JSON, each ended by a zero byte.
  const waiting = new Map();
  let unread = "";
  replies.on("data", chunk => {
    const texts = (unread + chunk).split("\0");
    unread = texts.pop();
    for (const message of texts.map(text => JSON.parse(text))) waiting.get(message.id)?.(message);
  });

  async function send(method, params, sessionId) {
    const id = waiting.size + 1;
    requests.write(JSON.stringify({ id, sessionId, method, params }) + "\0");
    const reply = await Promise.race([new Promise(resolve => waiting.set(id, resolve)), exited]);
    assert(reply.result && !reply.result.exceptionDetails, `${method}: ${JSON.stringify(reply)}`);
    return reply.result;
  }

  async function close() {
    await send("Browser.close").catch(() => {});
    await exited;
    rmSync(profile, { recursive: true, force: true, maxRetries: 5 });
  }

  return { send, close };
}
