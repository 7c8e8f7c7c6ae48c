#!/usr/bin/env node
// Looks at the built site's pixels with forced colors on, which a page test can't turn on.
import { setTimeout as sleep } from "node:timers/promises";
import { openTab, serveSite } from "./support/chromium.mjs";

process.exitCode = 1;
const url = await serveSite();
const { send, inPage } = await openTab(540_000);
let scheme;
let failures = 0;

function check(isRight, what) {
  if (isRight) return;
  console.log(`FAILED in ${scheme} colors: ${what}`);
  failures++;
}

// The first ten days of February 2027, seen on the first of March.
async function openCloset() {
  const looks = ["white tee", "blue jeans", "black dress", "navy jeans", "red skirt"];
  const garments = looks
    .map((look) => look.split(" "))
    .map(([color, shape], i) => [i + 1, { shape, color }]);
  const outfits = [[1, 2], [1, 2], [1, 4], [1, 4], [3], [3], [3], [1, 5], [1, 5], [1, 5]];
  const diary = Object.fromEntries(
    outfits.map((outfit, i) => [`2027-02-${String(i + 1).padStart(2, "0")}`, outfit]),
  );
  const saved = JSON.stringify({ wardrobe: { garments, pinned: [], diary, next_id: 6 } });
  await send("Page.navigate", { url: `${url}/icon.svg` });
  await inPage((saved) => localStorage.setItem("wardrobe", saved), saved);
  await send("Page.navigate", { url });
  do await sleep(200);
  while ((await inPage(() => document.querySelectorAll(".garment").length)) !== 5);

  // Nothing is to be pictured halfway through a change.
  await inPage(() => {
    const still = new CSSStyleSheet();
    still.replaceSync("* { transition: none !important; animation: none !important }");
    document.adoptedStyleSheets = [...document.adoptedStyleSheets, still];
  });
}

// An element is named by a selector, or by the words of its label or button.
function find(name) {
  const labeled = [...document.querySelectorAll("label, button, input")].findLast(
    (element) => (element.ariaLabel ?? element.textContent.trim()) === name,
  );
  return labeled ?? document.querySelector(name);
}

function withElement(name, code) {
  return inPage(`(name) => (${code})((${find})(name))`, name);
}

async function press(...names) {
  for (const name of names) {
    await withElement(name, (element) => element.click());
    await sleep(600);
  }
  await inPage(() => document.activeElement.blur());
}

function wholeBox(element) {
  return element.getBoundingClientRect().toJSON();
}

function textBox(element) {
  const range = new Range();
  range.selectNode(element.firstChild);
  return range.getBoundingClientRect().toJSON();
}

// The red, green and blue of each pixel of an element, and of a margin round it.
async function picture(name, margin = 0, measure = wholeBox) {
  const box = await withElement(name, measure);
  const [x, y] = [Math.round(box.x - margin), Math.round(box.y - margin)];
  const [width, height] = [Math.round(box.width + 2 * margin), Math.round(box.height + 2 * margin)];
  const { data } = await send("Page.captureScreenshot", { clip: { x, y, width, height, scale: 1 } });
  const bytes = await inPage(async (data) => {
    const image = await createImageBitmap(new Blob([Uint8Array.from(atob(data), (c) => c.charCodeAt())]));
    const canvas = new OffscreenCanvas(image.width, image.height).getContext("2d");
    canvas.drawImage(image, 0, 0);
    return canvas.getImageData(0, 0, image.width, image.height).data.join();
  }, data);
  const values = bytes.split(",").map(Number);
  const pixels = Array.from({ length: width * height }, (_, i) => values.slice(4 * i, 4 * i + 3));
  return { pixels, at: (x, y) => pixels[Math.floor(y * height) * width + Math.floor(x * width)] };
}

// As WCAG defines it. Marks need 3, and text needs 4.5.
function contrast(first, second) {
  const [a, b] = [first, second].map((pixel) => {
    const [red, green, blue] = pixel
      .map((byte) => byte / 255)
      .map((part) => (part <= 0.04045 ? part / 12.92 : ((part + 0.055) / 1.055) ** 2.4));
    return 0.2126 * red + 0.7152 * green + 0.0722 * blue + 0.05;
  });
  return Math.max(a / b, b / a);
}

function plainlyDiffer(first, second) {
  return first.pixels.filter((pixel, i) => contrast(pixel, second.pixels[i]) >= 3).length >= 3;
}

// Whether `change` plainly alters how an element looks. Doing it a second time has to take it back.
async function shows(name, change) {
  const before = await picture(name, 6);
  await withElement(name, change);
  const after = await picture(name, 6);
  await withElement(name, change);
  return plainlyDiffer(before, after);
}

// Its background is taken to be the commonest color.
async function isReadable(name) {
  const { pixels } = await picture(name, 0, textBox);
  const [background] = [...Map.groupBy(pixels, String).values()].sort((a, b) => b.length - a.length)[0];
  return pixels.filter((pixel) => contrast(pixel, background) >= 4.5).length >= 3;
}

function toggleTick(element) {
  const input = element.control ?? element;
  input.checked = !input.checked;
}

function toggleVisible(element) {
  element.style.visibility = element.style.visibility ? "" : "hidden";
}

function toggleState(element) {
  for (const name of ["aria-pressed", "aria-current"]) {
    const [value, other] = [element.getAttribute(name), element.getAttribute(`was-${name}`)];
    element.removeAttribute(value ? name : `was-${name}`);
    if (value ?? other) element.setAttribute(value ? `was-${name}` : name, value ?? other);
  }
}

// Marks one of each kind of tick, state, text and empty box that's showing inside `holder`, and
// returns what each is, with a selector for it.
function markEachKind(holder) {
  const kinds = new Map();
  for (const element of holder.querySelectorAll(":not(svg, svg *, :disabled, :disabled *)")) {
    const { width, height } = element.getBoundingClientRect();
    if (width < 2 || height < 2 || element.closest("[inert]")) continue;
    const { backgroundColor, backgroundImage } = getComputedStyle(element);
    const isClear = backgroundColor === "rgba(0, 0, 0, 0)" && backgroundImage === "none";
    const aspects = {
      tick: element.matches("[type=radio], [type=checkbox]"),
      state: element.matches("[aria-pressed=true], [aria-current]"),
      text: element.firstChild?.data?.trim(),
      box: element.matches("span:empty, div:empty") && !isClear,
    };
    for (const aspect of Object.keys(aspects).filter((aspect) => aspects[aspect])) {
      const path = [element.parentElement, element].map((part) =>
        [part.localName, ...part.classList, part.ariaCurrent, part.ariaPressed].filter(Boolean).join("."),
      );
      const kind = `${aspect} of ${path.join(" > ")}`;
      if (kinds.has(kind)) continue;
      element.dataset.probe ??= `${Math.random()}`;
      kinds.set(kind, [kind, aspect, `[data-probe="${element.dataset.probe}"]`]);
    }
  }
  return [...kinds.values()];
}

async function forceColors(isForced) {
  const features = [
    { name: "forced-colors", value: isForced ? "active" : "none" },
    { name: "prefers-color-scheme", value: scheme },
  ];
  await send("Emulation.setEmulatedMedia", { features });
}

// Whatever the ordinary look shows in this part of the page has to show plainly here too.
async function checkEverythingIn(holder) {
  await forceColors(false);
  const kinds = await withElement(holder, markEachKind);
  await forceColors(true);
  check(kinds.length >= 4, `there's too little to look at in ${holder}`);
  const changes = { tick: toggleTick, state: toggleState, box: toggleVisible };
  for (const [kind, aspect, selector] of kinds) {
    const isPlain = aspect === "text" ? isReadable(selector) : shows(selector, changes[aspect]);
    check(await isPlain, `the ${kind} doesn't show`);
  }
}

function boxStyle(element) {
  const { border, backgroundColor, backgroundImage } = getComputedStyle(element);
  return [border, backgroundColor, backgroundImage].join();
}

async function checkEditors() {
  await press("Add a garment");
  const colors = new Set();
  for (let place = 1; place <= 19; place++) {
    colors.add(`${(await picture(`.swatches input:nth-of-type(${place})`)).at(0.5, 0.5)}`);
  }
  check(colors.size === 19, `the 19 colors look like ${colors.size}`);
  for (const name of ["Tee", "Sky", "Plain"]) {
    check(await shows(name, toggleTick), `${name} isn't marked as picked`);
  }

  await press("Cancel", "#day-2027-02-01");
  for (const name of ["White tee", "Blue jeans", "Black dress", "Navy jeans", "Red skirt"]) {
    check(await shows(name, toggleTick), `${name} looks the same, ticked or not`);
  }
  await press("Cancel");
}

async function checkWindAndCalendar() {
  await press("#packing-for", "Sunday", "#packing-for", "More wind");
  const slider = await picture("Wind");
  check(contrast(slider.at(0.7, 0.79), slider.at(0.7, 0.97)) >= 3, "the slider has no track");
  for (const bar of [".bars .passed", ".bars .current", ".bars .current + span"]) {
    check(await shows(bar, toggleVisible), `${bar} can't be seen`);
  }

  const days = { lost: "01", covered: "03", uncounted: "07", blank: "11" };
  for (const [kind, day] of Object.entries(days)) {
    const key = `.legend .${kind}`;
    const style = await withElement(`#day-2027-02-${day}`, boxStyle);
    check(style === (await withElement(key, boxStyle)), `a ${kind} day doesn't match the key`);
    for (const other of Object.keys(days).filter((other) => other > kind)) {
      const isDistinct = plainlyDiffer(await picture(key), await picture(`.legend .${other}`));
      check(isDistinct, `${kind} and ${other} days look alike`);
    }
  }
  check(await isReadable("[aria-current] .date"), "today's date can't be read");
}

const screen = { width: 1280, height: 1800, deviceScaleFactor: 1, mobile: false };
await send("Emulation.setDeviceMetricsOverride", screen);
await send("Page.enable");
await send("Page.addScriptToEvaluateOnNewDocument", {
  source: `{
    const [now, shift] = [Date.now, Date.parse("2027-03-01T12:00") - Date.now()];
    Date.now = () => now() + shift;
  }`,
});

for (scheme of ["light", "dark"]) {
  await forceColors(true);
  await openCloset();
  await checkEditors();
  await checkWindAndCalendar();
  await checkEverythingIn("main");
  for (const [opener, holder, closer] of [
    ["Add a garment", ".editor", "Cancel"],
    ["#day-2027-02-01", ".editor", "Cancel"],
    ["#packing-for", ".choice-panel", "#packing-for"],
    [".garment", ".garment-card", ".garment"],
  ]) {
    await press(opener);
    await checkEverythingIn(holder);
    await press(closer);
  }
}

if (failures === 0) process.exitCode = 0;
await send("Browser.close");
