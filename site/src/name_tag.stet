// A child's label on one line, however long it is. It's made smaller, down to half its size, and
// then the browser cuts the name short. A namesake's number is never cut.
import unicode
import ./roster { Child }

// A generous guess at a text's width in ems, since the fonts vary.
fn width_of(text: Str) -> F64 {
  text.chars.list().sum(char => {
    F64(unicode.char_width(char))
      * (if unicode.is_upper(char) or char is 'm' | 'w' { 0.85 } else { 0.55 })
  })
}

// `width` is that of the box that it's in, and `font_size` is the box's type, in the same units.
pub view NameTag(child: Child, width: F64, font_size: F64) {
  live room_in_ems = (width / font_size).round_to(1)
  live scale = (@room_in_ems / width_of(child.label())).clamp(0.5, 1.0)

  <span class="name-tag" style.font-size="{@scale.round_to(2)}em">
    <bdi>{child.name}</bdi>
    if child.namesakes > 0 { <span class="namesake">{child.suffix()}</span> }
  </span>
}
