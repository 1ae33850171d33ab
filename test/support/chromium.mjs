// Serves the built site, and drives it in Chromium, for the scripts that need a real browser.
import assert from "node:assert/strict";
import { spawn } from "node:child_process";
import fs from "node:fs";
import http from "node:http";
import os from "node:os";
import path from "node:path";
import { setTimeout as sleep } from "node:timers/promises";

const types = { ".html": "text/html", ".css": "text/css", ".js": "text/javascript" };
const server = http.createServer((request, response) => {
  const file = path.join(process.env.SITE, request.url === "/" ? "index.html" : request.url);
  response.setHeader("content-type", types[path.extname(file)] ?? "application/octet-stream");
  fs.readFile(file, (error, body) => response.writeHead(error ? 404 : 200).end(body));
});
await new Promise(done => server.listen(0, "127.0.0.1", done));
server.unref();

export const folder = fs.mkdtempSync(path.join(os.tmpdir(), "sketcher-"));
const browser = spawn(
  process.env.CHROME_PATH ?? "chromium",
  ["--headless", "--no-sandbox", "--remote-debugging-pipe", `--user-data-dir=${folder}/profile`],
  { stdio: ["ignore", "ignore", "pipe", "pipe", "pipe"], timeout: 300_000 },
);

// Chromium's helpers share this pipe, so "close" waits until they've stopped writing to the folder.
browser.stderr.resume();

const replies = new Map();
let unread = "";
browser.stdio[4].setEncoding("utf8").on("data", text => {
  const messages = (unread + text).split("\0");
  unread = messages.pop();
  for (const message of messages.map(it => JSON.parse(it))) replies.get(message.id)?.(message);
});

let sessionId;
export async function send(method, params = {}) {
  const id = replies.size + 1;
  browser.stdio[3].write(`${JSON.stringify({ id, method, params, sessionId })}\0`);
  const { result, error } = await new Promise(done => replies.set(id, done));
  assert.ok(!error && !result.exceptionDetails, JSON.stringify(error ?? result.exceptionDetails));
  return result;
}

export async function inPage(code, ...values) {
  const expression = `(${code})(...${JSON.stringify(values)})`;
  return (await send("Runtime.evaluate", { expression, returnByValue: true })).result.value;
}

export async function until(what, isDone) {
  for (let tries = 0; !(await isDone()); tries++) {
    assert.ok(tries < 3000, `gave up waiting for ${what}`);
    await sleep(20);
  }
}

export function click(words) {
  return until(words, () => inPage(text => {
    const button = [...document.querySelectorAll("button:enabled")]
      .find(it => it.checkVisibility() && it.textContent.startsWith(text));
    button?.click();
    return button !== undefined;
  }, words));
}

// Opens the site, runs the steps, and cleans up. Files are saved in `folder`.
export async function onSite(steps) {
  try {
    await send("Browser.setDownloadBehavior", { behavior: "allow", downloadPath: folder });
    const { targetId } = await send("Target.createTarget", { url: "about:blank" });
    ({ sessionId } = await send("Target.attachToTarget", { targetId, flatten: true }));
    await send("Page.navigate", { url: `http://127.0.0.1:${server.address().port}/` });
    await steps();
  } finally {
    browser.kill();
    server.close();
    await new Promise(done => browser.on("close", done));
    fs.rmSync(folder, { recursive: true, force: true, maxRetries: 5 });
  }
}
