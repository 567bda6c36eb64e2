#!/usr/bin/env node
// Only a double click flips a zebra, and a drag never does. This is a script because a page test
// can't drag with the second press of a double click.
import assert from "node:assert/strict";
import { withTab } from "./support/chromium.mjs";

const plainWidth = 660;
const pose = (x, y, tilt, is_flipped = false) => ({ x, y, tilt, is_flipped });
const zara = pose(330, 240, 0);

await withTab(async ({ send, evaluate, until, site }) => {
  await send("Emulation.setDeviceMetricsOverride", {
    width: 1280, height: 800, deviceScaleFactor: 1, mobile: false,
  });

  async function load() {
    await evaluate("window.isStale = true");
    await send("Page.navigate", { url: `${site}/?herd=1` });
    await until(`!window.isStale && document.querySelector("#plain")?.dataset.tags.length > 2`);
  }

  async function arrange(poses) {
    const save = JSON.stringify({ entries: { 1: { poses } } });
    await evaluate(`localStorage.progress = ${JSON.stringify(save)}`);
    await load();
  }

  // This is quicker than loading the page again. It leaves Zara chosen.
  async function undoAll() {
    const undo = `document.querySelector("[aria-label=Undo]")`;
    await until(`${undo}.disabled || ${undo}.click()`);
    await evaluate(`document.querySelector(".herd button").click()`);
  }

  const poses = () => evaluate(`JSON.parse(localStorage.progress).entries[1].poses`);
  const count = () => evaluate(`document.querySelector("#count").textContent`);

  // Where a place on the plain is on the screen.
  async function pixel(x, y) {
    const box = await evaluate(`document.querySelector("#plain").getBoundingClientRect().toJSON()`);
    const scale = box.width / plainWidth;
    return { x: Math.round(box.x + x * scale), y: Math.round(box.y + y * scale) };
  }

  // Presses at the first pixel, and lets go at the last. A `clickCount` of 2 is how Chromium is told
  // that this press came so soon after another that they make a double click.
  async function press(clickCount, ...pixels) {
    const mouse = (type, at, more) => send("Input.dispatchMouseEvent", { type, ...at, button: "left", ...more });
    await mouse("mousePressed", pixels[0], { buttons: 1, clickCount });
    for (const at of pixels.slice(1)) await mouse("mouseMoved", at, { buttons: 1 });
    await mouse("mouseReleased", pixels.at(-1), { clickCount });
    await evaluate("new Promise((done) => requestAnimationFrame(done))");
  }

  await load();

  // A drag just after a click wins, and a double click then flips.
  await arrange([zara, pose(520, 140, -7)]);
  const [from, to] = [await pixel(500, 120), await pixel(352, 160)];
  await press(1, from);
  await press(2, from, to);
  assert.deepEqual([await poses(), await count()], [[zara, pose(372, 180, -7)], "1"]);
  await until(`document.querySelector("dialog")`);
  await evaluate(`document.querySelector("dialog .ghost").click()`);
  await press(1, to);
  await press(2, to);
  assert.deepEqual([await poses(), await count()], [[zara, pose(372, 180, 7, true)], "2"]);

  // Zara is chosen, and her knob is over Zeke. Each start names the zebra that's under it.
  const stacked = [pose(330, 290, 0), pose(330, 180, 0)];
  const starts = { zara: [330, 290, 0], zeke: [290, 170, 1], knob: [330, 182, 1], grass: [170, 290] };

  // Each path is in pixels from its start. README.md gives 5 as the most that a click may stray.
  const shakes = [[[1, 0]], [[0, -5]], [[3, 4], [-4, -3]], [[5, 0], [-5, 0], [5, 0], [0, 0]]];
  const drags = [[[6, 0]], [[-4, 4]], [[0, -20]], [[200, 0]], [[60, 0], [0, 0]], [[3, 0], [6, 0], [3, 0]]];

  await arrange(stacked);
  for (const [name, [x, y, under]] of Object.entries(starts)) {
    for (const path of [...shakes, ...drags]) {
      for (const moving of [1, 2]) {
        await undoAll();
        assert.deepEqual(await poses(), stacked);
        const start = await pixel(x, y);
        const moves = path.map(([dx, dy]) => ({ x: start.x + dx, y: start.y + dy }));
        for (const click of [1, 2]) await press(click, start, ...(click == moving ? moves : []));
        assert.deepEqual(
          (await poses()).map((it) => it.is_flipped),
          [0, 1].map((zebra) => shakes.includes(path) && zebra === under),
          `press ${moving} on ${name} went by ${JSON.stringify(path)}`,
        );
      }
    }
  }
});
