#!/usr/bin/env node
// Each figure in the catalog has a name that shows. A card's labels come from a style sheet, where
// a page test can't read them.
import { expect, withChromium } from "./support/chromium.mjs";

// This runs in the page. It lists each figure with the heading that shows above it, or else the
// label that shows beside it.
function figures() {
  const table = document.querySelector(".motors").getBoundingClientRect();
  const isInside = box => box.width > 1 && box.left >= table.left - 1 && box.right <= table.right + 1;
  const headings = [...document.querySelectorAll(".motors th")].map(heading => ({
    name: heading.textContent.trim(),
    box: heading.getBoundingClientRect(),
    shows: heading.closest("thead").getBoundingClientRect().height > 1,
  }));
  const pen = new OffscreenCanvas(1, 1).getContext("2d");

  function labelFor(cell, box) {
    const { content, display, font } = getComputedStyle(cell, "::before");
    const name = content.match(/^"(.+?)"/)?.[1];
    const room = new DOMRect(cell.getBoundingClientRect().left, 0, 0, 0);
    room.width = box.left - room.left;
    pen.font = font;
    return name && display !== "none" && isInside(room) && pen.measureText(name).width <= room.width ? name : null;
  }

  return [...document.querySelectorAll("[data-figure]:not([data-figure=name])")].map(figure => {
    const box = figure.getBoundingClientRect();
    const heading = headings.find(({ shows, box: above }) =>
      shows && isInside(above) && above.left <= box.left && box.right <= above.right);
    return {
      motor: figure.closest("tr").querySelector(".motor-name").textContent,
      kind: figure.dataset.figure,
      text: figure.firstElementChild.textContent,
      name: heading?.name ?? labelFor(figure.closest("td"), box),
    };
  });
}

await withChromium(async open => {
  const page = await open();
  for (const width of [320, 735, 736, 768, 769, 1366]) {
    await page.resize(width, 1024);
    const carp = (await page.run(figures)).filter(figure => figure.motor === "Carp 23");
    for (const [text, name] of [["¥8.30", "Per toy"], ["¥16,600.00", "Order"], ["59 mN·m", "Winding"]]) {
      const found = carp.find(figure => figure.text === text).name;
      expect(found === name, `at ${width} px, Carp 23's ${text} is named ${found}`);
    }
  }
});
