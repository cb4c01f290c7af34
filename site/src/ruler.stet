// The bar on each printout by which a teacher can check that it's at its true size.

const length_mm = 50.0

// A sheet is also shown on the screen, at any size. So on one that's `sheet_mm` wide, the bar is a
// share of that width.
pub view Ruler(sheet_mm: F64? = none, ...p) {
  <p ...>
    "Print at 100%, so this is {length_mm / 10.0} cm long."
    match sheet_mm {
      some(mm) => <span
        class="ruler"
        style.width="{(100.0 * length_mm / mm).round_to(3)}cqw"
      ></span>
      none => <span class="ruler" style.width="{length_mm}mm"></span>
    }
  </p>
}
