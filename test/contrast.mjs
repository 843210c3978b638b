#!/usr/bin/env node
// With forced colors, as in a Windows contrast theme, this reads the page back from its pixels.
import { withChromium } from "./support/chromium.mjs";
import { contrast } from "./support/picture.mjs";

// WCAG's least contrast for a shape, and for text.
const plain = 3, readable = 4.5;

function expect(isRight, what) {
  if (isRight) return;
  console.error(`failed: ${what}`);
  process.exitCode = 1;
}

// The words and the box of each element that matches.
const find = (page, selector) => page.run(selector => [...document.querySelectorAll(selector)].map(
  element => ({ name: element.textContent.trim(), ...element.getBoundingClientRect().toJSON() }),
), selector);

async function look(page) {
  const shadesIn = await page.picture();
  const [paper] = shadesIn({ x: 0, y: 0, width: 1, height: 1 });
  const inkIn = box => shadesIn(box).map(shade => contrast(shade, paper) >= plain);
  return {
    inkShare: box => inkIn(box).filter(Boolean).length / inkIn(box).length,
    contrastIn: box => contrast(shadesIn(box)[0], shadesIn(box).at(-1)),
  };
}

async function checkForm(page, theme) {
  for (const choice of [".swatch.floor-carpet", ".side-name:nth-child(2)", ".side-name:nth-child(1)"]) {
    await page.click(choice);
  }

  // A floor's swatch takes the top of its tile.
  const { inkShare, contrastIn } = await look(page);
  const filled = (await find(page, ".choice"))
    .filter(box => inkShare({ ...box, y: box.bottom - 24, height: 24 }) > 0.5)
    .map(box => box.name)
    .join(" ");
  expect(filled === "left top rear Carpet", `${theme}: the choices that look set are "${filled}"`);

  const counts = await find(page, "[role=tab] .count");
  expect(counts.map(count => count.name).join(" ") === "16 0 23 21", `${theme}: the tabs' counts`);
  for (const count of counts) {
    expect(contrastIn(count) >= readable, `${theme}: the count ${count.name} can be read`);
  }
}

// A bar is solid between its thumbs, and nowhere else. `wanted` has a mark for each tenth of it.
async function checkBars(page, theme, wanted) {
  const { inkShare } = await look(page);
  for (const bar of await find(page, ".range-slider")) {
    const drawn = [...wanted].map((mark, tenth) => {
      const x = bar.x + bar.width * (tenth + 0.5) / 10;
      if (mark === "o") return mark;  // A thumb is about there.
      return inkShare({ x, y: bar.y + bar.height / 2 - 2, width: 1, height: 4 }) === 1 ? "=" : "-";
    }).join("");
    expect(drawn === wanted, `${theme}: a filter's bar looks like ${drawn}, and not ${wanted}`);
  }
}

async function checkTrack(page, theme) {
  const { inkShare } = await look(page);
  const hasLine = box => inkShare(box) >= 0.24;  // The box is 4 px across.
  for (const floor of await find(page, ".floor")) {
    for (const y of [floor.top, floor.bottom - 4]) {
      expect(hasLine({ ...floor, y, height: 4 }), `${theme}: a lane has an edge`);
    }
  }

  for (const course of await find(page, ".floor .course")) {
    const aboveToy = { x: course.x - 2, y: course.y + 2, width: 4, height: 12 };
    expect(hasLine(aboveToy), `${theme}: a lane has a start line`);
  }
}

await withChromium(async open => {
  for (const theme of ["light", "dark"]) {
    const page = await open({ "forced-colors": "active", "prefers-color-scheme": theme });
    await page.resize(1366, 1100);
    await checkTrack(page, theme);
    await checkBars(page, theme, "o========o");
    await checkForm(page, theme);
  }
});
