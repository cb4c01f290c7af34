// How to fold the paper for a tape-on template. This is on the page, and at the top of the
// printout.

// `before` is the paper as the step finds it, `after` is as the step leaves it, and `creases` are
// where it's folded. Each is an SVG path in a box of 100 by 70.
table Step | words: Str                                  | before: Str                                 | after: Str            | creases: Str {
  diagonal | "Trim thin paper to a square, and fold it corner to corner." | "M50 3 82 35 50 67 18 35Z" | "M18 35 50 3 82 35Z"  | "M18 35H82"
  half     | "Fold the triangle in half."                | "M4 58 50 12 96 58Z"                        | "M50 58V12L96 58Z"    | "M50 58V12"
  thirds   | "Fold it in thirds from the square corner." | "M22 64V4L82 64Z"                           | "M22 64 60 42 44 26Z" | "M22 64 60 42M22 64 44 26"
  cut      | "Tape on the template, point to point, and cut away the gray." | "M6 58H96L63 25Z"        | "M6 58H30L35 54 40 58H78L66 50 62 40 55 46 48 40 46 35Z" | ""
}

pub view TapeOnSteps() {
  <ol>
    for step in Step.all {
      <li>
        <svg viewBox="0 0 100 70" aria-hidden="true">
          <path class="before" d={step.before}/>
          <path class="after" d={step.after}/>
          <path class="creases" d={step.creases}/>
        </svg>
        <p><b>"{Int(step) + 1}. "</b> {step.words}</p>
      </li>
    }
  </ol>
}
