import zlib from "node:zlib"

// The text of a PDF that Chromium wrote, without its spaces. It won't read just any PDF.
export function textOf(pdf) {
  const raw = pdf.toString("latin1")
  const objects = new Map([...raw.matchAll(/(\d+) 0 obj\n([^]*?)\nendobj/g)].map(it => [it[1], it[2]]))
  const stream = id => {
    const bytes = objects.get(id).match(/stream\n([^]*)\nendstream/)[1]
    return zlib.inflateSync(Buffer.from(bytes, "latin1")).toString("latin1")
  }

  // A page names each glyph by a number, and its font says what letters those stand for.
  const fonts = new Map()
  for (const [, name, id] of raw.matchAll(/\/(F\d+) (\d+) 0 R/g)) {
    if (!fonts.has(name)) fonts.set(name, lettersIn(stream(objects.get(id).match(/\/ToUnicode (\d+)/)[1])))
  }

  let text = "", font
  for (const [, id] of raw.matchAll(/\/Contents (\d+) 0 R/g)) {
    for (const [, name, glyphs] of stream(id).matchAll(/\/(F\d+) [\d.]+ Tf|<([0-9A-F]+)> Tj/g)) {
      if (name) font = fonts.get(name)
      else for (const glyph of glyphs.match(/..../g)) text += font.get(parseInt(glyph, 16)) ?? "?"
    }
  }
  return text.replace(/\s/g, "")
}

function lettersIn(table) {
  const letters = new Map()
  const rows = table.split("endcodespacerange")[1].matchAll(/^<(\w+)>(?: <(\w+)>)? <(\w+)>$/gm)
  for (const [, first, last = first, codes] of rows) {
    const [from, to] = [parseInt(first, 16), parseInt(last, 16)]
    for (let glyph = from; glyph <= to; glyph++) {
      const units = codes.match(/..../g).map(code => parseInt(code, 16) + glyph - from)
      letters.set(glyph, String.fromCharCode(...units))
    }
  }
  return letters
}
