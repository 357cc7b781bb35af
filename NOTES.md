# Notes

## Rules that always hold
1. Every solid pixel of my title and its details has the contrast that I asked for with what lies
   behind it.
2. No outline or panel could be lighter, and there's none if the words can be read without it.
3. The areas that I protect come out identical to the original, byte for byte. Neither part changes
   one, and nor does its shading or the border.
4. The headline goes on the calmest place that's free.
5. Every visible word of my title and its details appears, in order, or I'm told why it can't and
   nothing is written.
6. My photo is never overwritten.
7. My title is always at least half as large again as its details, and stands clear above them.
8. The border never touches my words or their shading. To touch is to share a pixel.
9. Adding a border changes nothing inside it.
10. No wording makes the program crash.
11. Wording with unseen characters gives the same banner, byte for byte, as the wording typed
    plainly. Every soft hyphen (U+00AD), byte order mark (U+FEFF) and zero-width space (U+200B) is
    dropped, before trimming or joining accents, and none is a place to wrap. A narrow no-break
    space (U+202F) is an ordinary no-break space.

## Other rules

### Wording
- The title and the details are trimmed, broken into lines and refused in the same way. Each line is
  centered, and an empty one between others is kept. Lines wrap at spaces, but not at no-break
  spaces or inside words.
- Blank wording is refused with "the title is blank" or "the details are blank". If both parts have
  a fault, the message is about the title's.
- The font has Latin-1, Latin Extended-A, Romanian's ș and ț, and common punctuation. It lacks Welsh
  ẁ, ẃ, ẅ and ỳ.

### Size and place
- Without `--size`, the title starts at a tenth of the photo's shorter side or its least size,
  whichever is larger. It shrinks by a tenth at a time until there's room, stopping at its least.
- Each part is drawn as it would be alone at its size, and its ink is measured in whole pixels. Any
  details' ink starts half the title's size below the end of the title's. One box holds the whole
  headline, with a third of the title's size around it. Both fractions round down. The narrower part
  is centered, with any odd pixel on its right.
- The margin, which the box keeps from the photo's edges, is a 40th of the shorter side.
- A place is calm if its colors change little between nearby pixels. Brightness plays no part, so a
  calm place that needs shading beats a busy one that doesn't. Of equal places, the most central
  wins.
- Wrappings are compared by the whole box. Of two that are equally calm for their area, the one with
  fewer lines wins.

### Shading and the border
- A letter pixel is solid if the letter covers at least three quarters of it, or covers some of it
  and no more of any pixel around it.
- What lies "behind" a letter pixel is the photo's pixel at the same position, after shading. Pixels
  beside a letter are shaded too, but don't decide how much.
- One opacity, in 255ths, is used for a whole outline or panel. Dark wins a tie with pale.
- Each part's outline is for its own size. A panel is one panel over the whole box, with corners as
  for the title's size.
- If no panel serves both parts at the chosen place, it's refused, and no other place is tried. The
  refusal suggests an outline if each color could have the contrast alone. Otherwise it's "no
  shading gives that contrast".
- The border has square corners. Under 40 pixels on the shorter side its width is 0, so nothing is
  painted, but its line is still printed.

### Arguments
- A `--size` under the title's least size is a wrong option, as is `--detail-size` or
  `--detail-color` without a detail.
- A protected area may hang over the right or bottom edge.
- A LINE loses its unseen characters and is trimmed before it's tested for being four whole numbers,
  which may be of any size. If there's also a detail between two LINEs, the message is the one about
  `--keep`.
- A value that's joined to `-o` has to end in .png or .ppm, even if a later `--out` replaces it. So
  a LINE such as "-open day" is refused, but one with such an ending is taken for a file's name.

### Files
- "Byte for byte" means each pixel's red, green and blue bytes, as decoded. So a banner is never
  written as a JPEG, which would change them.
- A photo is first turned upright by its Exif tag, so `--keep` is measured as a viewer shows it.
  In a JPEG, only the first Exif segment counts, and no metadata that comes after the pixels.
- Where the JPEG standard leaves a choice, libjpeg's is followed: in filling in between chroma
  samples, and in telling RGB from luma and chroma.
- A JPEG whose scans send the same bits twice is refused as damaged.
- An incomplete JPEG is refused: one with no end marker, no Huffman tables (a frame from a webcam)
  or components that share an id.
- A PPM whose 255 is followed by CR LF is refused as damaged if any bytes are left over after the
  pixels. With none, the LF is the first pixel's red. In any other PPM, such bytes are ignored.
- Photos with transparent pixels, more than 8 bits for each channel or CMYK colors are refused, as
  are lossless and arithmetic-coded JPEGs, and PPMs whose largest level isn't 255.
