#!/usr/bin/env node
// Each figure in the catalog has a name that shows. A card's labels come from a style sheet, where
// a page test can't read them.
import { expect, withChromium } from "./support/chromium.mjs";

// This runs in the page. It lists each figure with the heading that shows above it, or else the
// label that shows beside it.
function figures() {
  const table = document.querySelector(".motors").getBoundingClientRect();
  const isInside = box => box.width > 1 && box.left >= table.left - 1 && box.right <= table.right + 1;
  const headings = [...document.querySelectorAll(".motors th")].map(heading => ({
    name: heading.textContent.trim(),
    box: heading.getBoundingClientRect(),
    shows: heading.closest("thead").getBoundingClientRect().height > 1,
  }));
  const pen = new OffscreenCanvas(1, 1).getContext("2d");

  function labelFor(cell, box) {
    const { content, display, font } = getComputedStyle(cell, "::before");
    const name = content.match(/^"(.+?)"/)?.[1];
    const room = new DOMRect(cell.getBoundingClientRect().left, 0, 0, 0);
    room.width = box.left - room.left;
    pen.font = font;
    return name && display !== "none" && isInside(room) && pen.measureText(name).width <= room.width ? name : null;
  }

  return [...document.querySelectorAll("[data-figure]:not([data-figure=name])")].map(figure => {
    const box = figure.getBoundingClientRect();
    const heading = headings.find(({ shows, box: above }) =>
      shows && isInside(above) && above.left <= box.left && box.right <= above.right);
    return {
      motor: figure.closest("tr").querySelector(".motor-name").textContent,
      kind: figure.dataset.figure,
      text: figure.firstElementChild.textContent,
      name: heading?.name ?? labelFor(figure.closest("td"), box),
    };
  });
}

const names = {
  verdict: "Verdict", meters: "Distance", seconds: "Time", effort: "Winding", per_toy: "Per toy", total: "Order",
};

// A layout changes at a whole rem, so each of those is tried, and the pixel on either side of it.
const widths = Array.from({ length: 1122 }, (_, i) => 320 + i).filter(width => [15, 0, 1].includes(width % 16));

async function checkEveryWidth(page, shelf) {
  await page.click(`[role=tab] .shelf-${shelf}`);
  for (const width of [...widths, 2560]) {
    await page.resize(width, 1024);
    const found = await page.run(figures);
    const unnamed = found.filter(figure => figure.name !== names[figure.kind]);
    expect(found.length > 0 && unnamed.length === 0,
      `at ${width} px, ${unnamed.length} of the ${found.length} figures under "${shelf}" lack their names`);
  }
}

await withChromium(async open => {
  const page = await open();
  for (const width of [320, 735, 736, 768, 769, 1366]) {
    await page.resize(width, 1024);
    const carp = (await page.run(figures)).filter(figure => figure.motor === "Carp 23");
    for (const [text, name] of [["¥8.30", "Per toy"], ["¥16,600.00", "Order"], ["59 mN·m", "Winding"]]) {
      const found = carp.find(figure => figure.text === text).name;
      expect(found === name, `at ${width} px, Carp 23's ${text} is named ${found}`);
    }
  }

  // Ranges, long verdicts and a large order make the columns as wide as they get.
  await page.click("[aria-label='Must also work on Glazed tile']");
  await page.set("#allowance", 5);
  await page.set("#toys", 1_000_000);
  await page.set("[aria-label='Least distance']", 900);
  for (const shelf of ["offered", "filtered", "still", "refused"]) await checkEveryWidth(page, shelf);
});
