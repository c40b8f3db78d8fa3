#!/usr/bin/env node
// With forced colors, the browser paints every background as the page's own, and drops shadows.
// This checks that the drawings still say what they say in the ordinary look.
import { withPage } from "./support/chromium.mjs";

// This runs in the page. It describes each match, and any shape that its styles put before or after
// it. `marks` has the fill and the lines that stand out from the page, and leaves out the text.
function describe(selector) {
  const pen = new OffscreenCanvas(1, 1).getContext("2d", { willReadFrequently: true });
  const ground = getComputedStyle(document.body).backgroundColor;
  function brightness(color) {
    for (pen.fillStyle of [ground, color]) pen.fillRect(0, 0, 1, 1);
    const [r, g, b] = [...pen.getImageData(0, 0, 1, 1).data].map((value) => (value / 255) ** 2.2);
    return 0.2126 * r + 0.7152 * g + 0.0722 * b + 0.05;
  }

  const standsOut = (color, from = ground) =>
    Math.max(brightness(color) / brightness(from), brightness(from) / brightness(color)) >= 3;

  function shape(element, pseudo) {
    const style = getComputedStyle(element, pseudo);
    const fill = standsOut(style.backgroundColor) ? [`fill ${style.backgroundColor}`] : [];
    const lines = ["borderTop", "borderRight", "borderBottom", "borderLeft", "outline"]
      .filter((line) => style[`${line}Style`] !== "none" && parseFloat(style[`${line}Width`]) > 0)
      .filter((line) => standsOut(style[`${line}Color`]))
      .map((line) => `${line} ${style[`${line}Width`]} ${style[`${line}Style`]}`);
    const { left, right } = element.getBoundingClientRect();
    return { text: pseudo ? "" : element.textContent, marks: [...fill, ...lines].join(), left, right };
  }

  return [...document.querySelectorAll(selector)].filter((element) => element.checkVisibility()).map((element) => ({
    ...shape(element),
    extras: ["::before", "::after"]
      .filter((pseudo) => getComputedStyle(element, pseudo).content === '""')
      .map((pseudo) => shape(element, pseudo)),
  }));
}

const failures = new Set();

function expect(isTrue, claim) {
  if (!isTrue) failures.add(claim);
}

const force = (page, scheme, colors = "active") =>
  page.emulate({ "forced-colors": colors, "prefers-color-scheme": scheme, "prefers-reduced-motion": "reduce" });

async function checkTheOpeningVerdict(page, scheme) {
  await force(page, scheme);
  await page.open();
  await page.click("Yes");

  const bits = await page.run(describe, ".review .bit");
  const [device, other] = [bits.slice(0, 32), bits.slice(32)];
  const [network, host, marked] = [device[0].marks, device[31].marks, other[26].marks];
  expect(new Set([network, host, marked]).size === 3, "network, host and marked bits differ");
  expect(device.every((bit, at) => bit.marks === (at < 27 ? network : host)), "27 bits are network bits");
  expect(other.every((bit, at) => at === 26 || bit.marks === device[at].marks), "just the 27th is marked");
  for (const row of [device, other]) {
    expect(row.every((bit, at) => bit.extras.some((line) => line.marks) === (at === 26)), "a line follows the 27th bit");
  }

  const swatches = (await page.run(describe, ".review .legend i")).map((swatch) => swatch.marks);
  expect(swatches.every(Boolean) && `${swatches}` === `${[network, host, marked]}`, "the key looks like the bits");

  const [before, own, after] = await page.run(describe, ".review .block");
  expect([before, own, after].every((block) => block.marks), "each block is drawn");
  expect(own.text === ".64.95" && own.marks !== before.marks && own.marks !== after.marks, "the true block stands out");

  const [first, second] = await page.run(describe, ".review .stem");
  const pointsInto = (stem, block) => stem.marks && block.left < stem.left && stem.right < block.right;
  expect(pointsInto(first, own) && pointsInto(second, after), ".77 is pinned inside the block, and .98 outside");
}

await withPage(async (page) => {
  for (const scheme of ["light", "dark"]) {
    await checkTheOpeningVerdict(page, scheme);
  }
});

for (const claim of failures) console.error(`With forced colors, it isn't so that ${claim}.`);
process.exitCode = failures.size === 0 ? 0 : 1;
