# Notes

## Open questions about the spec
The brief doesn't give the marks or the house style. These are the choices that most need the owner's eye.

- **What are the marks?** `[[` and `]]`.
- **Are the zeros of `1500` significant?** Every digit that's typed counts, from the first that isn't zero. So `1500 fs` becomes `1.500 ps`, and `0.5 mJ` stays `0.5 mJ`, since `500 µJ` would claim two more digits.
- **How many digits does an uncertainty keep?** At most two, rounded to the nearest, with a tie going to the even digit.
- **What if the value has fewer decimals than its uncertainty?** It gains zeros, as in `5.00 ± 0.02`. The other way to make them end together would round the uncertainty away.
- **Should wavelengths stay in nanometres?** A mark doesn't say that a length is a wavelength, so `1064 nm` becomes `1.064 µm`.

## Rules that must always hold
1. Changing a prefix never changes my value or its significant digits, even for squared units.
2. A value and its uncertainty end at the same decimal place.
3. Rounding gives the nearest number at that place, and never makes my uncertainty vanish.
4. Both ends of a range share one unit.
5. A mark that can't be read stays as I typed it, and I'm told where it is.
6. Nothing outside the marks changes.
