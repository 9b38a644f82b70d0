// Reads the page's pictures back from a screenshot, in the spellings that the page tests use.
import assert from "node:assert/strict";

// Finds each picture that a selector matches. A cell is 100 wide, and (0, 0) is the middle of the
// tray's first cup, or of the top left cell if there's no tray.
export async function findPictures(tab, selector) {
  const colorAt = await tab.screenshot();
  const found = await tab.run(selector => [...document.querySelectorAll(selector)].map(svg => {
    const cups = [...svg.querySelectorAll(".cup")].map(cup => cup.getBoundingClientRect());
    const { a: scale, e: x, f: y } = svg.getScreenCTM();
    const { width, height } = svg.viewBox.baseVal;
    const lids = [...svg.querySelectorAll(".lid")].map(lid => ({
      letter: lid.textContent.trim(),
      color: getComputedStyle(lid.querySelector("path")).fill.match(/\d+/g).map(Number),
    }));
    if (cups.length === 0) return { scale, lids, x, y, rows: Math.floor(height / 100), columns: Math.floor(width / 100) };

    const [first, last] = [cups[0], cups.at(-1)];
    return {
      scale, lids, x: first.x + first.width / 2, y: first.y + first.height / 2,
      rows: Math.round((last.y - first.y) / scale / 100) + 1,
      columns: Math.round((last.x - first.x) / scale / 100) + 1,
    };
  }), selector);
  return found.map(place => new Picture(place, colorAt));
}

export async function findPicture(tab, selector) { return (await findPictures(tab, selector))[0]; }

export function findBoard(tab) { return findPicture(tab, "#cutting-board"); }

export function findTable(tab) { return findPicture(tab, "#play-table"); }

// Spells the cut from where each lid's bumps lie, since a scrap's pixels don't have its color.
export function drawnCut(tab) {
  return tab.run(() => {
    const all = selector => [...document.querySelectorAll(`#cutting-board ${selector}`)];
    const holds = (outer, inner) => outer.left < inner.left && inner.right < outer.right && outer.top < inner.top && inner.bottom < outer.bottom;
    return all(".cup").map((cup, i) => {
      const bump = all(".lid circle").find(it => holds(cup.getBoundingClientRect(), it.getBoundingClientRect()));
      return (i > 0 && cup.cx.baseVal.value === 0 ? "-" : "") + (bump?.closest(".lid").dataset.letter ?? ".");
    }).join("");
  });
}

// Colors are judged as an eye would, so the page's own shades can change.
export function colorName([r, g, b]) {
  if (g > r + 50 && g > b + 30) return "green";
  if (r > g + 100 && r > b + 100) return "red";
  return Math.min(r, g, b) > 215 ? "pale" : `rgb(${r} ${g} ${b})`;
}

class Picture {
  constructor(place, colorAt) {
    Object.assign(this, place);
    this.colorAt = colorAt;
  }

  point(row, column, across = 0, down = 0) {
    return [this.x + (column * 100 + across) * this.scale, this.y + (row * 100 + down) * this.scale];
  }

  color(...place) { return this.colorAt(...this.point(...place)); }

  spell(symbolAt) {
    const line = row => Array.from({ length: this.columns }, (_, column) => symbolAt(row, column)).join("");
    return Array.from({ length: this.rows }, (_, row) => line(row)).join("-");
  }

  shell(row, column) { return colorName(this.color(row, column, 8, -18)); }

  // An o is a green egg with a tick, an x is a red one with a cross, and a ? is a pale one.
  verdict(row, column) {
    const shell = this.shell(row, column);
    const [tick, cross] = [[-11, 7], [-8, -2]].map(spot => colorName(this.color(row, column, ...spot)));
    const colors = `${shell} ${tick} ${cross}`;
    if (shell === "pale") return "?";
    return { "green pale green": "o", "red red pale": "x" }[colors] ?? `(${colors})`;
  }

  verdicts() { return this.spell((row, column) => this.verdict(row, column)); }

  // The spots within `reach` of a cell's middle whose color passes a test, each as [across, down].
  spots(row, column, reach, isWanted) {
    const offsets = Array.from({ length: 2 * reach + 1 }, (_, i) => i - reach);
    const square = offsets.flatMap(down => offsets.map(across => [across, down]));
    return square.filter(spot => isWanted(this.color(row, column, ...spot)));
  }

  // Spells what's painted white in each cell. A ★ is a solid star, a ☆ is a hollow one, and a ? is
  // any other shape.
  stars() {
    const isWhite = color => Math.min(...color) >= 250;
    return this.spell((row, column) => {
      const spots = this.spots(row, column, 50, isWhite);
      if (!spots.some(spot => Math.hypot(...spot) < 40)) return ".";
      if (countPoints(spots) !== 5) return "?";
      return isWhite(this.color(row, column)) ? "★" : "☆";
    });
  }

  // The letter of the lid whose color shows at a point, or a dot if none does.
  lidAt(...place) {
    const color = this.color(...place);
    return this.lids.find(lid => lid.color.every((part, i) => Math.abs(part - color[i]) <= 8))?.letter ?? ".";
  }

  // Spells which lid is painted over each egg, looking between its bump and its edge. A ? is an egg
  // that's only partly covered, and a ! is one whose lid has a gap or a join where it shouldn't.
  painted() {
    const over = (row, column) => {
      const sides = [[36, 0], [-36, 0], [0, 36], [0, -36]].map(spot => this.lidAt(row, column, ...spot));
      return new Set(sides).size === 1 ? sides[0] : "?";
    };

    return this.spell((row, column) => {
      const own = over(row, column);
      const joins = [[0, 1], [1, 0], [0, -1], [-1, 0]].every(([down, across]) => {
        const isInPicture = 0 <= row + down && row + down < this.rows && 0 <= column + across && column + across < this.columns;
        const expected = isInPicture && over(row + down, column + across) === own ? own : ".";
        return this.lidAt(row, column, across * 50, down * 50) === expected;
      });
      return joins ? own : "!";
    });
  }
}

// How many times a shape's edge juts out, on the way round its middle.
function countPoints(spots) {
  const [x, y] = [0, 1].map(axis => spots.reduce((sum, spot) => sum + spot[axis], 0) / spots.length);
  const reaches = Array(30).fill(0);
  for (const [across, down] of spots) {
    const slice = Math.round((Math.atan2(across - x, y - down) / (2 * Math.PI) + 1) * reaches.length) % reaches.length;
    reaches[slice] = Math.max(reaches[slice], Math.hypot(across - x, down - y));
  }

  const juts = reaches.map(reach => reach > 1.3 * Math.min(...reaches));
  return juts.filter((isOut, i) => isOut && !juts.at(i - 1)).length;
}

// The same text for any two shapes of which one can be turned, flipped and slid onto the other.
export function shapeOf(spelling, letter) {
  let cells = spelling.split("-").flatMap((line, row) => [...line].flatMap((own, column) => own === letter ? [[row, column]] : []));
  const ways = Array.from({ length: 8 }, (_, i) => {
    cells = cells.map(([row, column]) => i === 4 ? [row, -column] : [column, -row]);
    const [top, left] = [0, 1].map(axis => Math.min(...cells.map(cell => cell[axis])));
    return cells.map(([row, column]) => `${row - top},${column - left}`).sort().join(" ");
  });
  return ways.sort()[0];
}

// The picture shows the very lids that were cut, over every egg but one.
export function assertPacking(painted, cut, row, column) {
  const message = `${painted} isn't ${cut} packed round row ${row}, column ${column}`;
  assert.equal(painted.split("-")[row][column], ".", message);
  assert.equal([...painted].sort().join(""), [...cut].sort().join(""), message);
  for (const letter of new Set(cut.match(/\w/g))) assert.equal(shapeOf(painted, letter), shapeOf(cut, letter), message);
}
