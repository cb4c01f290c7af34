#!/usr/bin/env node
// Prints the built page to PDF and measures that, since a page test isn't split into pieces of paper.
import assert from "node:assert/strict";
import { setTimeout as sleep } from "node:timers/promises";
import { withTab } from "./printing/chromium.mjs";
import { pagesOf } from "./printing/pdf.mjs";

const papers = {
  standard: { side: 200, sizes: { A4: [210, 297], Letter: [215.9, 279.4] } },
  large: { side: 270, sizes: { A3: [297, 420], Tabloid: [279.4, 431.8] } },
};

const others = `Olivia Leo Mia Ava Ben Cy Di Ed Flo Gus Hal Ivy Jo Kai Lia Max Nia Omar Pia Raj Sam Tia Uma Vic Wen
  Yara Zoë`.split(/\s+/);

const isNear = (length, wanted) => Math.abs(length - wanted) < 0.2;

function hasSquare({ marks }, side) {
  return marks.some((it) => it.kind === "line" && isNear(it.right - it.left, side) && isNear(it.top - it.bottom, side));
}

function hasRuler({ marks }) {
  return marks.some((it) => it.kind === "patch" && isNear(it.right - it.left, 50) && it.top - it.bottom < 3);
}

function margin({ marks, width, height }) {
  return Math.min(...marks.map((it) => Math.min(it.left, it.bottom, width - it.right, height - it.top) - it.spread));
}

await withTab(process.env.SITE, async (send, address) => {
  const run = async (expression) => (await send("Runtime.evaluate", { expression })).result.value;

  async function until(condition) {
    while (!(await run(condition))) await sleep(50);
  }

  async function open(names, dials, growing = 0, print_as = "sheets") {
    await send("Page.navigate", { url: `${address}icon.svg` });
    await until(`document.documentElement?.tagName === "svg"`);
    await run(`localStorage["paper-snowflakes"] = ${JSON.stringify(JSON.stringify({ names: names.join("\n"), dials, print_as }))}`);
    await send("Page.navigate", { url: address });
    await until(`document.querySelectorAll(".pane").length === ${names.length}
      && document.querySelectorAll(".growing").length === ${growing}`);
  }

  // Whichever way up the dialog has the paper, each page is upright and of that paper's size.
  async function* printouts(sheet) {
    for (const [name, [width, height]] of Object.entries(papers[sheet].sizes)) {
      for (const landscape of [false, true]) {
        const { data } = await send("Page.printToPDF", {
          paperWidth: width / 25.4, paperHeight: height / 25.4, landscape,
          preferCSSPageSize: landscape, printBackground: true, displayHeaderFooter: true,
        });
        const [paper, pages] = [landscape ? `${name} in landscape` : name, pagesOf(Buffer.from(data, "base64"))];
        for (const page of pages) {
          assert.ok(Math.abs(page.width - width) < 0.5 && Math.abs(page.height - height) < 0.5,
            `a page on ${paper} is ${page.width} by ${page.height} mm`);
        }
        yield [paper, pages];
      }
    }
  }

  // Whichever of the dialog's boxes are ticked, and on both papers, it comes to so many pages.
  async function expectPages(sheet, sheetCount, noticeCount = 0) {
    const { side } = papers[sheet];
    for await (const [paper, pages] of printouts(sheet)) {
      assert.equal(pages.length, sheetCount + noticeCount, `the pages on ${paper}`);
      for (const [i, page] of pages.entries()) {
        const where = `page ${i + 1} on ${paper}`;
        assert.equal(hasSquare(page, side), i < sheetCount, `the square of ${where}`);
        assert.equal(hasRuler(page), i < sheetCount, `the ruler of ${where}`);
        assert.ok(page.marks.some((it) => it.kind === "letter"), `${where} has no words`);
        assert.ok(margin(page) >= 4, `${where} has ink ${margin(page)} mm from an edge`);
      }
    }
  }

  for (const sheet of ["standard", "large"]) {
    await open(["Olivia", "Noah", "Leo"], { sheet });
    await expectPages(sheet, 3);
    await open(["Wim".repeat(100), "Wim".repeat(100)], { sheet });
    await expectPages(sheet, 2);
    await open(["Olivia", "Mia", "Zoë"], { sheet, laciness: 0, has_thread_hole: true });
    assert.equal(await run(`document.querySelector("#printout").textContent.split("With thread holes").length - 1`), 3);
    await expectPages(sheet, 3);
    await open(["Olivia", "Mia", "Zoë"], { sheet }, 0, "templates");
    for await (const [paper, pages] of printouts(sheet)) assert.equal(pages.length, 1, `the templates on ${paper}`);
  }

  await open(["Noah", ...others], { sheet: "standard" });
  await expectPages("standard", 28);

  // From here on, the worker is never asked for Noah's flake.
  await send("Page.enable");
  await send("Page.addScriptToEvaluateOnNewDocument", {
    source: `const post = Worker.prototype.postMessage;
      Worker.prototype.postMessage = function (...args) {
        const text = JSON.stringify(args[0], (_, it) => typeof it === "bigint" ? 0 : it);
        if (!text.includes("Noah")) post.apply(this, args);
      };`,
  });
  await open([...others, "Noah"], { sheet: "standard" }, 1);
  await expectPages("standard", 27, 1);
  await open(["Noah"], { sheet: "standard" }, 1);
  await expectPages("standard", 0, 1);
});
