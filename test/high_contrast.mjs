#!/usr/bin/env node
// With forced colors, the browser paints every background as the page's own, and drops shadows.
// This checks that the drawings still say what they say in the ordinary look.
import { withPage } from "./support/chromium.mjs";

// This runs in the page. It describes each match, and any shape that its styles put before or after
// it. `marks` has the fill and the lines that stand out from the page, and leaves out the text.
function describe(selector) {
  const pen = new OffscreenCanvas(1, 1).getContext("2d", { willReadFrequently: true });
  const ground = getComputedStyle(document.body).backgroundColor;
  function brightness(color) {
    for (pen.fillStyle of [ground, color]) pen.fillRect(0, 0, 1, 1);
    const [r, g, b] = [...pen.getImageData(0, 0, 1, 1).data].map((value) => (value / 255) ** 2.2);
    return 0.2126 * r + 0.7152 * g + 0.0722 * b + 0.05;
  }

  const standsOut = (color, from = ground) =>
    Math.max(brightness(color) / brightness(from), brightness(from) / brightness(color)) >= 3;

  // Things of one kind share their first class. A plain tag takes its kind from what it's in.
  function kindOf(element) {
    const isPlain = element.matches("i, b, li, :not([class])");
    return isPlain ? `${kindOf(element.parentElement)} ${element.localName}` : element.classList[0];
  }

  function shape(element, pseudo) {
    const style = getComputedStyle(element, pseudo);
    const fill = standsOut(style.backgroundColor) ? [`fill ${style.backgroundColor}`] : [];
    const lines = ["borderTop", "borderRight", "borderBottom", "borderLeft", "outline"]
      .filter((line) => style[`${line}Style`] !== "none" && parseFloat(style[`${line}Width`]) > 0)
      .filter((line) => standsOut(style[`${line}Color`]))
      .map((line) => `${line} ${style[`${line}Width`]} ${style[`${line}Style`]}`);
    const { left, right } = element.getBoundingClientRect();
    const text = pseudo ? "" : element.textContent;

    // Unless it's told not to, the browser lays a plate of the page's color under any text.
    const behind = fill.length > 0 && style.forcedColorAdjust === "none" ? style.backgroundColor : ground;
    return {
      kind: kindOf(element) + (pseudo ?? ""),
      name: `${element.localName}[${element.className}]${pseudo ?? ""}`,
      background: style.backgroundColor,
      isShape: pseudo !== undefined || !element.hasChildNodes(),
      isLegible: text === "" || standsOut(style.color, behind),
      marks: [...fill, ...lines].join(),
      text,
      left,
      right,
    };
  }

  return [...document.querySelectorAll(selector)].filter((element) => element.checkVisibility()).map((element) => ({
    ...shape(element),
    extras: ["::before", "::after"]
      .filter((pseudo) => getComputedStyle(element, pseudo).content === '""')
      .map((pseudo) => shape(element, pseudo)),
  }));
}

const failures = new Set();

function expect(isTrue, claim) {
  if (!isTrue) failures.add(claim);
}

const force = (page, scheme, colors = "active") =>
  page.emulate({ "forced-colors": colors, "prefers-color-scheme": scheme, "prefers-reduced-motion": "reduce" });

async function checkTheOpeningVerdict(page, scheme) {
  await force(page, scheme);
  await page.open();
  await page.click("Yes");

  const bits = await page.run(describe, ".review .bit");
  const [device, other] = [bits.slice(0, 32), bits.slice(32)];
  const [network, host, marked] = [device[0].marks, device[31].marks, other[26].marks];
  expect(new Set([network, host, marked]).size === 3, "network, host and marked bits differ");
  expect(device.every((bit, at) => bit.marks === (at < 27 ? network : host)), "27 bits are network bits");
  expect(other.every((bit, at) => at === 26 || bit.marks === device[at].marks), "just the 27th is marked");
  for (const row of [device, other]) {
    expect(row.every((bit, at) => bit.extras.some((line) => line.marks) === (at === 26)), "a line follows the 27th bit");
  }

  const swatches = (await page.run(describe, ".review .legend i")).map((swatch) => swatch.marks);
  expect(swatches.every(Boolean) && `${swatches}` === `${[network, host, marked]}`, "the key looks like the bits");

  const [before, own, after] = await page.run(describe, ".review .block");
  expect([before, own, after].every((block) => block.marks), "each block is drawn");
  expect(own.text === ".64.95" && own.marks !== before.marks && own.marks !== after.marks, "the true block stands out");

  const [first, second] = await page.run(describe, ".review .stem");
  const pointsInto = (stem, block) => stem.marks && block.left < stem.left && stem.right < block.right;
  expect(pointsInto(first, own) && pointsInto(second, after), ".77 is pinned inside the block, and .98 outside");
}

// Whatever the ordinary look shows by a background has to show without one. This finds those for
// itself, so it also covers a drawing that is added later.
async function checkAllThatIsOnShow(page, scheme) {
  async function shapes(colors) {
    await force(page, scheme, colors);
    const found = await page.run(describe, ".page :not(svg, svg *, img, input)");
    return found.flatMap((element) => [element, ...element.extras]);
  }

  const [ordinary, forced] = [await shapes("none"), await shapes("active")];
  const backgrounds = new Map();
  for (const [at, { kind, name, background, isShape }] of ordinary.entries()) {
    const { marks, isLegible } = forced[at];
    expect(isLegible, `${name} can be read`);
    if (isShape && background !== "rgba(0, 0, 0, 0)") expect(marks, `${name} in ${kind} is drawn`);

    // A wrong pin is only red, but its label says that it's hers.
    if (kind === "pin" || kind === "lane i") continue;
    const twin = backgrounds.get(`${kind} ${marks}`) ?? ordinary[at];
    backgrounds.set(`${kind} ${marks}`, twin);
    expect(twin.background === background, `${name} differs from ${twin.name} in ${kind}`);
  }
}

const at = (last) => ({ bits: 0x0a140400 + last });
const about = (ask) => ({ host: at(77), length: 27, ask });
const routes = [{ first: at(64), prefix: 27 }, { first: at(96), prefix: 28 }, { first: { bits: 0 }, prefix: 0 }];
const misses = [
  { question: about("last"), reply: { address: at(127) } },
  { question: about("first"), reply: { address: { bits: 1 } } },
  { question: about("mask"), reply: { address: { bits: 0xfffffff0 } } },
  { question: { ...about("length"), form: "masks" }, reply: { length: 26 } },
  { question: about({ two_masks: [at(98), 24] }), reply: { sides: "both" } },
  { question: about({ route: [at(70), routes] }), reply: { route: routes[1] } },
];

// She has a tile of every sort, and a step broken out.
const learner = {
  ladder: { broken: [["size", { rung: "prompt", length: 27, kind: "last" }]] },
  standings: [[27, { owed: ["after"] }], [26, { is_closing: true }], [25, { right: 1 }], [24, { right: 3, streak: 3 }]],
  mistakes: misses,
};

async function checkEveryScreen(page, scheme) {
  for (const miss of misses) {
    await page.open({ learner, round: { ...miss, pieces: ["block_size"], numbers: [16] } });
    expect((await page.run(describe, ".verdict.missed")).length === 1, "each saved miss opens");
    await checkAllThatIsOnShow(page, scheme);
  }

  for (const length of [27, 25, 24, 23]) {
    await page.open({ learner, round: { ...misses[0], pieces: [] }, scope: { only: length } });
    await checkAllThatIsOnShow(page, scheme);
  }

  for (const control of ["Explore", "Progress", "Wrong block size"]) {
    await page.click(control);
    await checkAllThatIsOnShow(page, scheme);
  }
}

await withPage(async (page) => {
  for (const scheme of ["light", "dark"]) {
    await checkTheOpeningVerdict(page, scheme);
    await checkEveryScreen(page, scheme);
  }
});

for (const claim of failures) console.error(`With forced colors, it isn't so that ${claim}.`);
process.exitCode = failures.size === 0 ? 0 : 1;
