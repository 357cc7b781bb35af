# Notes

## Rules that always hold
1. Every solid pixel of my title and its details has the contrast that I asked for with what lies
   behind it.
2. No outline or panel could be lighter, and there's none if the words can be read without it.
3. The areas that I protect come out identical to the original, byte for byte. Neither part changes
   one, and nor does its shading or the border.
4. The headline goes on the calmest place that's free.
5. All of my visible wording appears, in order, or I'm told why it can't and nothing is written.
6. My photo is never overwritten.
7. My title is always at least half as large again as its details, and stands clear above them, with
   every word of both in order.
8. The border never touches my words or their shading. To touch is to share a pixel.
9. Adding a border changes nothing inside it.
10. No wording makes the program crash.
11. Wording with unseen characters (U+00AD, U+FEFF, U+200B or U+202F) gives the same banner, byte
    for byte, as the wording typed plainly.

## Other rules
- A panel is painted only on request (`--shading panel`), and then too only if shading is needed.
- What lies "behind" a letter pixel is the photo's pixel at the same position, after shading. Pixels
  beside a letter are shaded too, but don't decide how much.
- "Byte for byte" means each pixel's red, green and blue bytes, as decoded. So a banner is never
  written as a JPEG, which would change them.
- A place is calm if its colors change little between nearby pixels. Brightness plays no part, so a
  calm place that needs shading beats a busy one that doesn't. Of equal places, the most central
  wins.
- The headline's box has a third of the font's size around the letters. The whole box keeps off
  protected areas, and stays a 40th of the photo's shorter side away from its edges.
- Without `--size`, the font starts at a tenth of the shorter side, and shrinks by a tenth at a time
  until there's room. It's never under 12 pixels.
- Each LINE, and each line break in one, starts a centered line. Lines also wrap at spaces, but not
  at no-break spaces or inside words. The three widest even wrappings that have room are compared,
  and the calmest for its area wins, or in a tie the one with fewest lines.
- One opacity, in 255ths, is used for the whole outline or panel. Dark wins a tie with pale.
- A letter pixel is solid if the letter covers at least three quarters of it, or covers some of it
  and no more of any pixel around it. So even a small _ or accent has solid pixels.
- The font has Latin-1, Latin Extended-A, Romanian's ș and ț, and common punctuation. Any other
  character is refused, including Welsh ẁ, ẃ, ẅ and ỳ, and the message shows its word.
- Every soft hyphen (U+00AD), byte order mark (U+FEFF) and zero-width space (U+200B) is dropped,
  before trimming or joining accents, and none is a place to wrap. A narrow no-break space (U+202F)
  is an ordinary no-break space.
- A photo is first turned upright by its Exif tag, so `--keep` is measured as a viewer shows it.
  In a JPEG, only the first Exif segment counts, and no metadata that comes after the pixels.
- Where the JPEG standard leaves a choice, libjpeg's is followed: in filling in between chroma
  samples, and in telling RGB from luma and chroma.
- A JPEG whose scans send the same bits twice is refused as damaged.
- A PPM whose 255 is followed by CR LF is refused as damaged if any bytes are left over after the
  pixels. With none, the LF is the first pixel's red. In any other PPM, such bytes are ignored.
- An incomplete JPEG is refused: one with no end marker, no Huffman tables (a frame from a webcam)
  or components that share an id.
- A LINE loses its unseen characters and is trimmed before it's tested for being four whole numbers,
  which may be of any size. If there's also a detail between two LINEs, the message is the one about
  `--keep`.
- A value that's joined to `-o` has to end in .png or .ppm, even if a later `--out` replaces it. So
  a LINE such as "-open day" is refused, but one with such an ending is taken for a file's name.
- A protected area may hang over the right or bottom edge. One that covers no pixel is refused.
- Photos with transparent pixels, more than 8 bits for each channel or CMYK colors are refused, as
  are lossless and arithmetic-coded JPEGs, and PPMs whose largest level isn't 255.

### With details
The LINEs are the title, and the headline is the title and its details together.
- Details are trimmed, broken into lines and refused just as LINEs are.
- Blank wording is refused with "the title is blank" or "the details are blank". If both parts have
  a fault, the message is about the title's.
- Without `--detail-size`, the details are half the title's size, rounded down, but at least 12.
- The title's least size is one and a half times `--detail-size`, rounded up, or 18 without it. A
  smaller `--size` is a wrong option, as is `--detail-size` or `--detail-color` without a detail.
- Without `--size`, the title starts at a tenth of the shorter side or its least size, whichever is
  larger, and shrinks by the usual steps, stopping at its least. If nothing fits there, there's no
  room.
- Each part is drawn as it would be alone at its size, and its ink is measured in whole pixels. The
  details' ink starts half the title's size below the end of the title's. One box holds both, with a
  third of the title's size around them. Both fractions round down. The narrower part is centered,
  with any odd pixel on its right.
- At each size, the details take their widest even wrapping with which any wrapping of the title has
  room, so a date is never split just to reach a calmer place. With those details, the title's three
  widest wrappings that have room are compared by the whole box.
- With outlines, each part gets the outline of its own size, and its own lightest shade, or none.
- A panel is one panel over the whole box, with corners as for the title's size, in the lightest
  shade that serves both parts. If no shade does at the chosen place, it's refused, and no other is
  tried. The refusal only suggests an outline if each color could have the contrast alone. Otherwise
  it's "no shading gives that contrast", as with outlines.

### With a border
- The border is painted over the photo's outermost pixels, in one solid color with square corners,
  except on protected pixels. If any pixel is left out, its printed line ends with ", with a gap at
  a protected area".
- Its width is half the headline's margin, rounded up. Under 40 pixels on the shorter side that's 0,
  so nothing is painted, but its line is still printed.
- The headline's size, line breaks, place and shading are chosen from the photo without the border.
