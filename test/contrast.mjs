#!/usr/bin/env node
// With forced colors, as in a Windows contrast theme, this reads the page back from its pixels.
import { expect, withChromium } from "./support/chromium.mjs";
import { contrast } from "./support/picture.mjs";

// WCAG's least contrast for a shape, and for text.
const plain = 3, readable = 4.5;

// The words and the box of each element that matches.
const find = (page, selector) => page.run(selector => [...document.querySelectorAll(selector)].map(
  element => ({ name: element.textContent.trim(), ...element.getBoundingClientRect().toJSON() }),
), selector);

async function look(page) {
  const shadesIn = await page.picture();
  const [paper] = shadesIn({ x: 0, y: 0, width: 1, height: 1 });
  const inkIn = box => shadesIn(box).map(shade => contrast(shade, paper) >= plain);
  return {
    inkShare: box => inkIn(box).filter(Boolean).length / inkIn(box).length,
    contrastIn: box => contrast(shadesIn(box)[0], shadesIn(box).at(-1)),
  };
}

// Only the lower part counts, since a floor's swatch takes the top of its tile.
const looksFilled = (inkShare, box) => inkShare({ ...box, y: box.bottom - 24, height: 24 }) > 0.5;

async function checkForm(page, theme) {
  for (const choice of [".swatch.floor-carpet", ".side-name:nth-child(2)", ".side-name:nth-child(1)"]) {
    await page.click(choice);
  }

  const { inkShare, contrastIn } = await look(page);
  const filled = (await find(page, ".choice"))
    .filter(box => looksFilled(inkShare, box))
    .map(box => box.name)
    .join(" ");
  expect(filled === "left top rear Carpet", `${theme}: the choices that look set are "${filled}"`);

  const counts = await find(page, "[role=tab] .count");
  expect(counts.map(count => count.name).join(" ") === "16 0 23 21", `${theme}: the tabs' counts`);
  for (const count of counts) {
    expect(contrastIn(count) >= readable, `${theme}: the count ${count.name} can be read`);
  }
}

// `wanted` has a mark for each tenth of a bar: "o" for a thumb, "=" where it's solid, or else "-".
async function checkBars(page, theme, wanted, filter = ".filter") {
  const { inkShare } = await look(page);
  for (const bar of await find(page, `${filter} .range-slider`)) {
    const drawn = [...wanted].map((_, tenth) => {
      const x = bar.x + bar.width * (tenth + 0.5) / 10;
      const isSolid = height => inkShare({ x, y: bar.y + (bar.height - height) / 2, width: 1, height }) === 1;
      return isSolid(10) ? "o" : isSolid(4) ? "=" : "-";
    }).join("");
    expect(drawn === wanted, `${theme}: a filter's bar looks like ${drawn}, and not ${wanted}`);
  }
}

async function checkTrack(page, theme) {
  const { inkShare } = await look(page);
  const hasLine = box => inkShare(box) >= 0.24;  // The box is 4 px across.
  for (const floor of await find(page, ".floor")) {
    for (const y of [floor.top, floor.bottom - 4]) {
      expect(hasLine({ ...floor, y, height: 4 }), `${theme}: a lane has an edge`);
    }
  }

  for (const course of await find(page, ".floor .course")) {
    const aboveToy = { x: course.x - 2, y: course.y + 2, width: 4, height: 12 };
    expect(hasLine(aboveToy), `${theme}: a lane has a start line`);
  }
}

// This runs in the page. It lists what the open sheet has, or else the page, whatever that is.
function survey() {
  const root = document.querySelector("dialog") ?? document.body;
  const all = [...root.querySelectorAll("*")].filter(element => {
    const { width, height } = element.getBoundingClientRect();
    return width > 1 && height > 1 && element.checkVisibility({ opacityProperty: true, visibilityProperty: true })
      && !element.closest(":disabled, .toasts");
  });
  const boxOf = (part, name) => ({ name: name.trim(), ...part.getBoundingClientRect().toJSON() });
  const wordsIn = element => [...element.childNodes].filter(node => node.nodeType === Node.TEXT_NODE && node.data.trim());
  const isOn = ":has(> :checked), [aria-pressed=true], [aria-selected=true], [aria-current=true]";
  const canBeOn = "label:has(> [type=radio], > [type=checkbox]:not([role=switch])), [aria-pressed], [aria-selected], [aria-current]";
  return {
    toggles: all.filter(element => element.matches(canBeOn))
      .map(element => ({ ...boxOf(element, element.textContent), isOn: element.matches(isOn) })),
    words: all.flatMap(wordsIn).map(node => {
      const range = new Range();
      range.selectNode(node);
      return boxOf(range, node.data);
    }),
    shapes: all.filter(element => element instanceof HTMLElement && element.childNodes.length === 0)
      .map(element => boxOf(element, `${element.localName}.${element.className}`)),
  };
}

// Whatever is on is filled and whatever is off isn't, all words can be read, and all shapes show.
async function checkEverything(page, where) {
  const { inkShare, contrastIn } = await look(page);
  const { toggles, words, shapes } = await page.run(survey);
  expect(toggles.length > 0 && words.length > 0, `${where}: there's something to check`);
  for (const box of toggles) {
    expect(looksFilled(inkShare, box) === box.isOn, `${where}: "${box.name}" looks ${box.isOn ? "on" : "off"}`);
  }

  for (const box of words) expect(contrastIn(box) >= readable, `${where}: "${box.name}" can be read`);
  for (const box of shapes) expect(inkShare(box) > 0 || contrastIn(box) >= plain, `${where}: ${box.name} shows`);
}

async function checkBusyPage(page, theme) {
  await page.click("[aria-label='Must also work on Glazed tile']");
  await page.set("#allowance", 5);
  await page.set("[aria-label='Race time']", 12);
  await page.set("[aria-label='Least time']", 210);
  await page.set("[aria-label='Most time']", 630);
  await checkBars(page, theme, "--o====o--", "[data-measure=time]");
  for (const shelf of ["offered", "filtered", "still", "refused"]) {
    await page.click(`[role=tab] .shelf-${shelf}`);
    await checkEverything(page, `${theme}, ${shelf}`);
  }

  // "Nose up" is chosen, and then set aside.
  await page.click(".tray [aria-label^='Cricket 10:']");
  await page.click(".way:nth-child(4)");
  await page.click("dialog .primary");
  await checkEverything(page, `${theme}, a sheet`);
  await page.set(".cavity label:last-child input", 17);
  await checkEverything(page, `${theme}, a sheet with a choice set aside`);
}

await withChromium(async open => {
  for (const theme of ["light", "dark"]) {
    const media = { "forced-colors": "active", "prefers-color-scheme": theme };
    const page = await open(media);
    await page.resize(1366, 1100);
    await checkTrack(page, theme);
    await checkBars(page, theme, "o========o");
    await checkForm(page, theme);

    const busy = await open(media);
    await busy.resize(1366, 3200);
    await checkBusyPage(busy, theme);
  }
});
