#!/usr/bin/env node
// Only a double click flips a zebra, and a drag never does. This is a script because a page test
// can't drag with the second press of a double click.
import assert from "node:assert/strict";
import { withTab } from "./support/chromium.mjs";

const plainWidth = 660;
const pose = (x, y, tilt, is_flipped = false) => ({ x, y, tilt, is_flipped });
const zara = pose(330, 240, 0);

await withTab(async ({ send, evaluate, until }) => {
  await send("Emulation.setDeviceMetricsOverride", {
    width: 1280, height: 800, deviceScaleFactor: 1, mobile: false,
  });

  async function load() {
    await evaluate("window.isStale = true");
    await send("Page.navigate", { url: `${process.env.URL}/?herd=1` });
    await until(`!window.isStale && document.querySelector("#plain")?.dataset.tags.length > 2`);
  }

  async function arrange(poses) {
    const save = JSON.stringify({ entries: { 1: { poses } } });
    await evaluate(`localStorage.progress = ${JSON.stringify(save)}`);
    await load();
  }

  const poses = () => evaluate(`JSON.parse(localStorage.progress).entries[1].poses`);
  const count = () => evaluate(`document.querySelector("#count").textContent`);

  // Where a place on the plain is on the screen.
  async function pixel(x, y) {
    const box = await evaluate(`document.querySelector("#plain").getBoundingClientRect().toJSON()`);
    return { x: box.x + x * box.width / plainWidth, y: box.y + y * box.width / plainWidth };
  }

  // Presses at the first pixel, and lets go at the last. A `clickCount` of 2 is how Chromium is told
  // that this press came so soon after another that they make a double click.
  async function press(clickCount, ...pixels) {
    const mouse = (type, at, more) => send("Input.dispatchMouseEvent", { type, ...at, button: "left", ...more });
    await mouse("mousePressed", pixels[0], { buttons: 1, clickCount });
    for (const at of pixels.slice(1)) await mouse("mouseMoved", at, { buttons: 1 });
    await mouse("mouseReleased", pixels.at(-1), { clickCount });
    await evaluate("new Promise((done) => requestAnimationFrame(done))");
  }

  await load();

  // A drag just after a click wins, and a double click then flips.
  await arrange([zara, pose(520, 140, -7)]);
  const [from, to] = [await pixel(500, 120), await pixel(352, 160)];
  await press(1, from);
  await press(2, from, to);
  assert.deepEqual([await poses(), await count()], [[zara, pose(372, 180, -7)], "1"]);
  await until(`document.querySelector("dialog")`);
  await evaluate(`document.querySelector("dialog .ghost").click()`);
  await press(1, to);
  await press(2, to);
  assert.deepEqual([await poses(), await count()], [[zara, pose(372, 180, 7, true)], "2"]);
});
