// The title, in wood type that's drawn here so that it doesn't depend on the device's fonts.
import math { pi }

const title = "WHO HAS MY TUNE"
const letter_gap = 7.0
const arch_radius = 2600.0

data Glyph { width: F64, outline: Literal }

table glyph(letter: Char) -> Glyph {
  'A'  => Glyph { width: 54.0, outline: "M12 0h25l12 64h5v16h-23v-16h6l-2-10h-16l-2 10h6v16h-23v-16h5l10-48h-3zM27 18l-6 26h12z" }
  'E'  => Glyph { width: 45.0, outline: "M0 0h45v27h-8l-3-11h-17v18h7l2-6h6v24h-6l-2-7h-7v19h17l3-12h8v28h-45v-16h5v-48h-5z" }
  'H'  => Glyph { width: 50.0, outline: "M0 0h22v16h-5v17h16v-17h-5v-16h22v16h-5v48h5v16h-22v-16h5v-19h-16v19h5v16h-22v-16h5v-48h-5z" }
  'M'  => Glyph { width: 66.0, outline: "M0 0h23l10 42 10-42h23v16h-5v48h5v16h-22v-16h5v-38l-12 46h-8l-12-46v38h5v16h-22v-16h5v-48h-5z" }
  'N'  => Glyph { width: 54.0, outline: "M0 0h19l20 46v-30h-6v-16h21v16h-5v64h-13l-21-48v32h6v16h-21v-16h5v-48h-5z" }
  'O'  => Glyph { width: 44.0, outline: "M22-1q22 0 22 24v34q0 24-22 24t-22-24v-34q0-24 22-24zM22 16q-10 0-10 10v28q0 10 10 10t10-10v-28q0-10-10-10z" }
  'S'  => Glyph { width: 42.0, outline: "M20-1q8 0 13 5l2-4h6v28h-8q-2-13-13-13q-7 0-7 7q0 5 11 11q18 9 18 25q0 23-21 23q-8 0-13-5l-2 4h-6v-30h8q2 15 14 15q7 0 7-7q0-6-11-12q-18-9-18-25q0-22 20-22z" }
  'T'  => Glyph { width: 48.0, outline: "M0 0h48v30h-8l-3-14h-7v48h7v16h-26v-16h7v-48h-7l-3 14h-8z" }
  'U'  => Glyph { width: 50.0, outline: "M0 0h22v16h-5v39q0 9 8 9t8-9v-39h-5v-16h22v16h-5v42q0 23-20 23t-20-23v-42h-5z" }
  'W'  => Glyph { width: 74.0, outline: "M0 0h22v16h-5l6 36 9-46h10l9 46 6-36h-5v-16h22v16h-5l-11 64h-13l-8-42-8 42h-13l-11-64h-5z" }
  'Y'  => Glyph { width: 52.0, outline: "M0 0h22v16h-4l8 20 8-20h-4v-16h22v16h-5l-15 32v16h7v16h-26v-16h7v-16l-15-32h-5z" }
  else => Glyph { width: 16.0, outline: "" }
}

data Letter { outline: Literal, transform: Text }

// Stands each letter on the arch, with the middle of the title at the top.
fn set_title() -> List<Letter> {
  var total = -letter_gap
  for letter in title.chars { total += glyph(letter).width + letter_gap }

  var letters = List<Letter>(), left = -total / 2.0
  for letter in title.chars {
    Glyph { width, outline } = glyph(letter)
    degrees = (left + width / 2.0) / arch_radius * 180.0 / pi
    transform = "rotate({degrees.to_fixed(2)} 0 {arch_radius + 40.0}) translate({-width / 2.0} 0)"
    letters.push(Letter { outline, transform })
    left += width + letter_gap
  }

  letters
}

pub view Title() {
  <h1 aria-label="Who Has My Tune">
    <svg viewBox="-400 -6 800 122" aria-hidden="true">
      for i, letter in set_title() key i {
        <g transform={letter.transform}>
          <path class="shade" d={letter.outline} transform="translate(4 4)"/>
          <path class="face" d={letter.outline}/>
        </g>
      }
    </svg>
  </h1>
}
