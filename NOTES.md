# Notes

## Open questions about the spec
- Does a crease that only touches a protected area's border enter it? I decided that it doesn't, so
  that a panel's own border can be marked. A border that two areas share is protected.
- When is a full crease wanted? A pinch can do any of these folds' jobs, so I decided that a full
  crease is made only when the designer asks for one, and only as the last fold.

## Rules that must always hold
1. Every fold uses only edges and marks that are already on the sheet.
2. A sequence that's called exact lands precisely on the fraction that I asked for.
3. No crease enters an area that I protected.
4. No crossing that's shallower than my limit is used as a landmark.
5. An approximation takes fewer folds than the exact sequence, and its error is just what's printed.
