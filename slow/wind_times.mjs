#!/usr/bin/env node
// Times the wind on the built site, in Chromium with no GPU. A page test can't, since its clock
// stands still while the page is drawn. Run it on a quiet machine, after `stet build`:
//
//     SITE=site/tmp/site slow/wind_times.mjs
import { spawn } from "node:child_process";
import { once } from "node:events";
import fs from "node:fs";
import { createServer } from "node:http";
import { tmpdir } from "node:os";
import path from "node:path";
import { setTimeout as sleep } from "node:timers/promises";

// A move should take "about three seconds".
const limitSeconds = 3.5;
const sizes = [40, 100, 150, 400];

const shapes = `tee tank shirt blouse sweater hoodie cardigan blazer coat dress sundress jeans
  trousers shorts skirt sneakers boots heels scarf hat bag`.split(/\s+/);
const colors = `white cream gray black navy blue sky teal green olive mustard yellow orange red wine
  pink lilac camel brown`.split(/\s+/);
const patterns = ["plain", "striped", "dotted", "checked", "floral"];

// A year of diary, in which low numbers are worn most.
function savedCloset(size) {
  let seed = 1;
  const below = (limit) => (seed = (seed * 48271) % 2147483647) % limit;
  const garments = Array.from({ length: size }, (_, i) => [
    i + 1,
    { shape: shapes[i % 21], color: colors[i % 19], pattern: patterns[i % 5] },
  ]);
  const diary = {};
  for (let daysAgo = 1; daysAgo <= 365; daysAgo++) {
    const day = new Date(Date.now() - daysAgo * 86_400_000).toISOString().slice(0, 10);
    diary[day] = Array.from({ length: 4 }, () => 1 + below(1 + below(size)));
  }
  return JSON.stringify({ wardrobe: { garments, pinned: [], diary, next_id: size + 1 } });
}

// This runs in the page. It presses a goal, sets the slider or unticks March, and stops the clock
// once a frame with that many garments gone has been drawn.
async function timeMove(setting) {
  const slider = document.querySelector(".dial input");
  const blown = () => document.querySelectorAll(".garment.blown").length;
  const [from, start] = [blown(), performance.now()];
  if (setting === "March") {
    document.querySelector("#packing-for").click();
    await new Promise(requestAnimationFrame);
    document.querySelectorAll(".choice-panel input")[2].click();
    document.querySelector("#packing-for").click();
  } else if (typeof setting === "string") {
    document.querySelector(`[aria-label="Cover ${setting} of my days"]`).click();
  } else {
    slider.value = setting;
    slider.dispatchEvent(new Event("input", { bubbles: true }));
  }
  do await new Promise(requestAnimationFrame);
  while (blown() !== Number(slider.value));
  await new Promise(requestAnimationFrame);
  return { from, to: blown(), seconds: (performance.now() - start) / 1000 };
}

async function serveSite() {
  const types = { ".html": "text/html", ".js": "text/javascript", ".svg": "image/svg+xml" };
  const server = createServer((request, response) => {
    const file = path.join(process.env.SITE, request.url === "/" ? "index.html" : request.url);
    const type = types[path.extname(file)];
    if (!type || !fs.existsSync(file)) return response.writeHead(404).end();
    response.writeHead(200, { "content-type": type }).end(fs.readFileSync(file));
  });
  await once(server.listen(0, "127.0.0.1"), "listening");
  return `http://127.0.0.1:${server.address().port}`;
}

// Returns a function that sends a DevTools command to a new tab. The script ends with the browser.
async function openTab() {
  const profile = fs.mkdtempSync(path.join(tmpdir(), "wind-times-"));
  const flags = ["--headless", "--no-sandbox", "--disable-gpu", "--remote-debugging-pipe"];
  const browser = spawn(
    process.env.CHROME_PATH ?? "chromium",
    [...flags, `--user-data-dir=${profile}`],
    { stdio: ["ignore", "ignore", "ignore", "pipe", "pipe"], timeout: sizes.length * 180_000 },
  );
  browser.on("close", () => {
    fs.rmSync(profile, { recursive: true, maxRetries: 10 });
    process.exit();
  });

  const waiting = [];
  let unread = "";
  let sessionId;
  browser.stdio[4].setEncoding("utf8").on("data", (text) => {
    const messages = (unread + text).split("\0");
    unread = messages.pop();
    for (const reply of messages.map((message) => JSON.parse(message))) waiting[reply.id]?.(reply);
  });

  async function send(method, params) {
    browser.stdio[3].write(JSON.stringify({ id: waiting.length, method, params, sessionId }) + "\0");
    const reply = await new Promise((resolve) => waiting.push(resolve));
    if (reply.error || reply.result.exceptionDetails) throw new Error(JSON.stringify(reply));
    return reply.result;
  }

  const { targetId } = await send("Target.createTarget", { url: "about:blank" });
  ({ sessionId } = await send("Target.attachToTarget", { targetId, flatten: true }));
  return send;
}

process.exitCode = 1;
const url = await serveSite();
const send = await openTab();

async function inPage(code, argument) {
  const expression = `(${code})(${JSON.stringify(argument)})`;
  const options = { expression, awaitPromise: true, returnByValue: true };
  return (await send("Runtime.evaluate", options)).result.value;
}

const screen = { width: 1280, height: 800, deviceScaleFactor: 1, mobile: false };
await send("Emulation.setDeviceMetricsOverride", screen);
let failures = 0;
for (const size of sizes) {
  await send("Page.navigate", { url: `${url}/icon.svg` });
  await inPage((saved) => localStorage.setItem("wardrobe", saved), savedCloset(size));
  await send("Page.navigate", { url });
  do await sleep(500);
  while ((await inPage(() => document.querySelectorAll(".garment").length)) !== size);

  for (const setting of ["50%", 0, size, 0, "50%", "March", "50%", 0, size, 0]) {
    await sleep(4000); // The suitcase is folding.
    const { from, to, seconds } = await inPage(timeMove, setting);
    const hasFailed = from === to || seconds > limitSeconds;
    const verdict = hasFailed ? " FAILED" : "";
    const choice = await inPage(() => document.querySelector("#packing-for strong").textContent);
    console.log(`${size} garments, ${choice}, wind ${from} to ${to}: ${seconds.toFixed(1)} s${verdict}`);
    if (hasFailed) failures++;
  }
}

if (failures === 0) process.exitCode = 0;
await send("Browser.close");
