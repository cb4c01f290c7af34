#!/usr/bin/env node
// Looks at the folding steps on the screen, since a page test can't see an SVG's colors.
import assert from "node:assert/strict";
import { setTimeout as sleep } from "node:timers/promises";
import { withTab } from "./printing/chromium.mjs";

// This runs in the page. The arrow and the crease are redder, so they don't count.
async function orangeShare(png) {
  const picture = await createImageBitmap(new Blob([Uint8Array.from(atob(png), (it) => it.charCodeAt(0))]));
  const pen = new OffscreenCanvas(picture.width, picture.height).getContext("2d");
  pen.drawImage(picture, 0, 0);
  const { data } = pen.getImageData(0, 0, picture.width, picture.height);
  let count = 0;
  for (let i = 0; i < data.length; i += 4) {
    const [red, green, blue] = data.subarray(i, i + 3);
    if (red > 230 && green > 130 && green < 200 && blue < green - 40) count += 1;
  }

  return count / (picture.width * picture.height);
}

await withTab(process.env.SITE, async (send, address) => {
  const run = async (expression) =>
    (await send("Runtime.evaluate", { expression, awaitPromise: true, returnByValue: true })).result.value;

  await send("Emulation.setDeviceMetricsOverride", { width: 1400, height: 4000, deviceScaleFactor: 1, mobile: false });
  await send("Page.navigate", { url: address });
  while (!(await run(`document.querySelector(".whole-sheet") && !document.querySelector(".growing")`))) await sleep(50);

  for (const fold of [1, 2, 3, 4]) {
    const box = await run(
      `document.querySelector(".large-steps > li:nth-child(${fold + 1}) > svg").getBoundingClientRect().toJSON()`,
    );
    const { data } = await send("Page.captureScreenshot", { clip: { ...box, scale: 1 } });
    const share = await run(`(${orangeShare})("${data}")`);
    assert.ok(share > 0.05, `only ${share} of fold ${fold}'s picture is orange`);
  }
});
