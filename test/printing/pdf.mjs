// Finds the ink on each page of a PDF from Chromium, in millimeters from the bottom left corner.
import { inflateSync } from "node:zlib";

const mmPerPoint = 25.4 / 72;

export function pagesOf(pdf) {
  const source = pdf.toString("latin1");
  return [...source.matchAll(/\/Type \/Page\b[^]*?\/MediaBox \[0 0 (\S+) (\S+)\][^]*?\/Contents (\d+) 0 R/g)]
    .map(([, width, height, contents]) => {
      const start = source.indexOf("stream\n", source.indexOf(`\n${contents} 0 obj`)) + "stream\n".length;
      const drawing = inflateSync(pdf.subarray(start, source.indexOf("endstream", start))).toString("latin1");
      return { width: width * mmPerPoint, height: height * mmPerPoint, marks: marksIn(drawing) };
    });
}

const apply = ([a, b, c, d, e, f], x, y) => [a * x + c * y + e, b * x + d * y + f];

function compose(outer, [a, b, c, d, e, f]) {
  const turn = [...outer.slice(0, 4), 0, 0];
  return [...apply(turn, a, b), ...apply(turn, c, d), ...apply(outer, e, f)];
}

// Each mark is a box round a line, a patch that isn't white, or the start of a letter. `spread` is how
// far its ink may reach past that box.
function marksIn(drawing) {
  const marks = [], saved = [];
  let state = { matrix: [mmPerPoint, 0, 0, mmPerPoint, 0, 0], lineWidth: 1, isWhite: false };
  let numbers = [], points = [], line;
  const addPoints = (...xy) => {
    for (let i = 0; i < xy.length; i += 2) points.push(apply(state.matrix, xy[i], xy[i + 1]));
  };
  const mark = (kind, spread) => {
    const [xs, ys] = [0, 1].map((axis) => points.map((point) => point[axis]));
    marks.push({
      kind,
      left: Math.min(...xs), right: Math.max(...xs), bottom: Math.min(...ys), top: Math.max(...ys),
      spread: spread * Math.hypot(state.matrix[0], state.matrix[1]),
    });
  };
  for (const word of drawing.split(/\s+/)) {
    if (/^-?[\d.]+$/.test(word)) {
      numbers.push(Number(word));
      continue;
    }

    const [x, y, width, height] = numbers;
    switch (word) {
      case "q": saved.push({ ...state }); break;
      case "Q": state = saved.pop(); break;
      case "cm": state.matrix = compose(state.matrix, numbers); break;
      case "w": state.lineWidth = x; break;
      case "rg": state.isWhite = numbers.every((share) => share === 1); break;
      case "m": case "l": case "c": addPoints(...numbers); break;
      case "re": addPoints(x, y, x + width, y + height); break;
      case "S": case "B": case "B*": mark("line", state.lineWidth / 2); points = []; break;
      case "f": case "f*": if (!state.isWhite) mark("patch", 0); points = []; break;
      case "n": points = []; break;
      case "Tm": line = numbers; break;
      case "Td": line = compose(line, [1, 0, 0, 1, x, y]); break;
      case "Tj": addPoints(line[4], line[5]); mark("letter", 0); points = []; break;
    }

    numbers = [];
  }

  return marks;
}
