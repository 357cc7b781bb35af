# Notes

## Open questions
- **When is a panel needed, and not an outline?** Under the letters both have to be equally strong,
  and the outline covers less of the photo, so it's always the lighter one. A panel is therefore
  painted only on request (`--shading panel`), and then too only if shading is needed.
- **What lies "behind" a letter pixel?** It's taken to be the photo's pixel at the same position,
  after shading. Pixels beside a letter are shaded too, but don't decide how much.
- **What's "byte for byte" in a compressed file?** It's taken to mean each pixel's red, green and
  blue bytes, as decoded. So a banner is never written as a JPEG, which would change them.

## Rules that always hold
1. Every solid letter pixel has the contrast that I asked for with what lies behind it.
2. No lighter shading would have done, and there's none if the words can be read without it.
3. The areas that I protect come out identical to the original, byte for byte.
4. The headline goes on the calmest place that's free.
5. All of my wording appears, in order, or I'm told why it can't and nothing is written.
6. My photo is never overwritten.
