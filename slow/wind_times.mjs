#!/usr/bin/env node
// Times the wind on the built site, in Chromium with no GPU. A page test can't, since its clock
// stands still while the page is drawn. Run it on a quiet machine, after `stet build`:
//
//     SITE=site/tmp/site slow/wind_times.mjs
import { setTimeout as sleep } from "node:timers/promises";
import { openTab, serveSite } from "../site/test/support/chromium.mjs";

// A move should take "about three seconds".
const limitSeconds = 3.5;
const sizes = [40, 100, 150, 400];

const shapes = `tee tank shirt blouse sweater hoodie cardigan blazer coat dress sundress jeans
  trousers shorts skirt sneakers boots heels scarf hat bag`.split(/\s+/);
const colors = `white cream gray black navy blue sky teal green olive mustard yellow orange red wine
  pink lilac camel brown`.split(/\s+/);
const patterns = ["plain", "striped", "dotted", "checked", "floral"];

// A year of diary, in which low numbers are worn most.
function savedCloset(size) {
  let seed = 1;
  const below = (limit) => (seed = (seed * 48271) % 2147483647) % limit;
  const garments = Array.from({ length: size }, (_, i) => [
    i + 1,
    { shape: shapes[i % 21], color: colors[i % 19], pattern: patterns[i % 5] },
  ]);
  const diary = {};
  for (let daysAgo = 1; daysAgo <= 365; daysAgo++) {
    const day = new Date(Date.now() - daysAgo * 86_400_000).toISOString().slice(0, 10);
    diary[day] = Array.from({ length: 4 }, () => 1 + below(1 + below(size)));
  }
  return JSON.stringify({ wardrobe: { garments, pinned: [], diary, next_id: size + 1 } });
}

// This runs in the page. It presses a goal, sets the slider or unticks March, and stops the clock
// once a frame with that many garments gone has been drawn.
async function timeMove(setting) {
  const slider = document.querySelector(".dial input");
  const blown = () => document.querySelectorAll(".garment.blown").length;
  const [from, start] = [blown(), performance.now()];
  if (setting === "March") {
    document.querySelector("#packing-for").click();
    await new Promise(requestAnimationFrame);
    document.querySelectorAll(".choice-panel input")[2].click();
    document.querySelector("#packing-for").click();
  } else if (typeof setting === "string") {
    document.querySelector(`[aria-label="Cover ${setting} of my days"]`).click();
  } else {
    slider.value = setting;
    slider.dispatchEvent(new Event("input", { bubbles: true }));
  }
  do await new Promise(requestAnimationFrame);
  while (blown() !== Number(slider.value));
  await new Promise(requestAnimationFrame);
  return { from, to: blown(), seconds: (performance.now() - start) / 1000 };
}

process.exitCode = 1;
const url = await serveSite();
const { send, inPage } = await openTab(sizes.length * 180_000);

const screen = { width: 1280, height: 800, deviceScaleFactor: 1, mobile: false };
await send("Emulation.setDeviceMetricsOverride", screen);
let failures = 0;
for (const size of sizes) {
  await send("Page.navigate", { url: `${url}/icon.svg` });
  await inPage((saved) => localStorage.setItem("wardrobe", saved), savedCloset(size));
  await send("Page.navigate", { url });
  do await sleep(500);
  while ((await inPage(() => document.querySelectorAll(".garment").length)) !== size);

  for (const setting of ["50%", 0, size, 0, "50%", "March", "50%", 0, size, 0]) {
    await sleep(4000); // The suitcase is folding.
    const { from, to, seconds } = await inPage(timeMove, setting);
    const hasFailed = from === to || seconds > limitSeconds;
    const verdict = hasFailed ? " FAILED" : "";
    const choice = await inPage(() => document.querySelector("#packing-for strong").textContent);
    console.log(`${size} garments, ${choice}, wind ${from} to ${to}: ${seconds.toFixed(1)} s${verdict}`);
    if (hasFailed) failures++;
  }
}

if (failures === 0) process.exitCode = 0;
await send("Browser.close");
