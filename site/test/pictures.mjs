// Reads the page's pictures back from a screenshot, in the spellings that the page tests use.

// Finds each picture that a selector matches. A cell is 100 wide, and (0, 0) is the middle of the
// tray's first cup, or of the top left cell if there's no tray.
export async function findPictures(tab, selector) {
  const colorAt = await tab.screenshot();
  const found = await tab.run(selector => [...document.querySelectorAll(selector)].map(svg => {
    const cups = [...svg.querySelectorAll(".cup")].map(cup => cup.getBoundingClientRect());
    const { a: scale, e: x, f: y } = svg.getScreenCTM();
    const { width, height } = svg.viewBox.baseVal;
    const lids = [...svg.querySelectorAll(".lid")].map(lid => ({
      letter: lid.textContent.trim(),
      color: getComputedStyle(lid.querySelector("path")).fill.match(/\d+/g).map(Number),
    }));
    if (cups.length === 0) return { scale, lids, x, y, rows: Math.floor(height / 100), columns: Math.floor(width / 100) };

    const [first, last] = [cups[0], cups.at(-1)];
    return {
      scale, lids, x: first.x + first.width / 2, y: first.y + first.height / 2,
      rows: Math.round((last.y - first.y) / scale / 100) + 1,
      columns: Math.round((last.x - first.x) / scale / 100) + 1,
    };
  }), selector);
  return found.map(place => new Picture(place, colorAt));
}

// Colors are judged as an eye would, so the page's own shades can change.
export function colorName([r, g, b]) {
  if (g > r + 50 && g > b + 30) return "green";
  if (r > g + 100 && r > b + 100) return "red";
  return Math.min(r, g, b) > 215 ? "pale" : `rgb(${r} ${g} ${b})`;
}

class Picture {
  constructor(place, colorAt) {
    Object.assign(this, place);
    this.colorAt = colorAt;
  }

  point(row, column, across = 0, down = 0) {
    return [this.x + (column * 100 + across) * this.scale, this.y + (row * 100 + down) * this.scale];
  }

  color(...place) { return this.colorAt(...this.point(...place)); }

  spell(symbolAt) {
    const line = row => Array.from({ length: this.columns }, (_, column) => symbolAt(row, column)).join("");
    return Array.from({ length: this.rows }, (_, row) => line(row)).join("-");
  }

  // An o is a green egg with a tick, an x is a red one with a cross, and a ? is a pale one.
  verdict(row, column) {
    const [shell, tick, cross] = [[8, -18], [-11, 7], [-8, -2]].map(spot => colorName(this.color(row, column, ...spot)));
    const look = `${shell} ${tick} ${cross}`;
    if (shell === "pale") return "?";
    return { "green pale green": "o", "red red pale": "x" }[look] ?? `(${look})`;
  }

  verdicts() { return this.spell((row, column) => this.verdict(row, column)); }
}
