// The built-in styles. Their text is compiled as the package is built, so a program holds only
// their bytes.

pub module

import ./backingband { Style, compile_style }

const pop_text: Str = embed "styles/pop.txt"
const waltz_text: Str = embed "styles/waltz.txt"
const shuffle_text: Str = embed "styles/shuffle.txt"
const bossa_text: Str = embed "styles/bossa.txt"

const pop_bytes = compiled(pop_text)
const waltz_bytes = compiled(waltz_text)
const shuffle_bytes = compiled(shuffle_text)
const bossa_bytes = compiled(bossa_text)

pub fn pop() -> Style { decoded(pop_bytes) }
pub fn waltz() -> Style { decoded(waltz_bytes) }
pub fn shuffle() -> Style { decoded(shuffle_bytes) }
pub fn bossa() -> Style { decoded(bossa_bytes) }

pub fn all() -> List<Style> { [pop(), waltz(), shuffle(), bossa()] }

fn compiled(text: Str) -> List<u8> {
  compile_style(text) catch e { panic("a built-in style doesn't compile: {e}") }
}

fn decoded(bytes: [u8]) -> Style {
  Style.decode(bytes) catch e { panic("a built-in style doesn't decode: {e}") }
}
