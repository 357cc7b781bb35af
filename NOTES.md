# Notes

## Open questions
- **When is a panel needed, and not an outline?** Under the letters both have to be equally strong,
  and the outline covers less of the photo, so it's always the lighter one. A panel is therefore
  painted only on request (`--shading panel`), and then too only if shading is needed.
- **What lies "behind" a letter pixel?** It's taken to be the photo's pixel at the same position,
  after shading. Pixels beside a letter are shaded too, but don't decide how much.
- **What's "byte for byte" in a compressed file?** It's taken to mean each pixel's red, green and
  blue bytes, as decoded. So a banner is never written as a JPEG, which would change them.
  JPEG decoders may round differently, so another program's pixels can be a few levels away.
- **Should a photo's color profile be kept?** Pixels are taken to be sRGB, which the contrast ratio
  is defined on, and no profile or other metadata is copied. A wide-gamut photo keeps its bytes, but
  looks a little duller.
- **Should there be a largest photo?** There's none, and a pixel takes about 11 bytes, so a 31 KB PNG
  of 16000 by 16000 takes 2.8 GB. A limit would refuse such files, but also real panoramas.
- **Should incomplete JPEGs be read?** One with no end marker, no Huffman tables (a frame from a
  webcam) or components that share an id is refused. libjpeg guesses, and so could this.

## Rules that always hold
1. Every solid letter pixel has the contrast that I asked for with what lies behind it.
2. No lighter shading would have done, and there's none if the words can be read without it.
3. The areas that I protect come out identical to the original, byte for byte.
4. The headline goes on the calmest place that's free.
5. All of my wording appears, in order, or I'm told why it can't and nothing is written.
6. My photo is never overwritten.

## Other rules
- A place is calm if its colors change little between nearby pixels. Brightness plays no part, so a
  calm place that needs shading beats a busy one that doesn't. Of equal places, the most central wins.
- The headline's box has a third of the font's size around the letters. The whole box keeps off
  protected areas, and stays a 40th of the photo's shorter side away from its edges.
- Without `--size`, the font starts at a tenth of the shorter side, and shrinks by a tenth at a time
  until there's room. It's never under 12 pixels.
- Each LINE, and each line break in one, starts a centered line. Lines also wrap at spaces, but not at
  no-break spaces or inside words. The three widest even wrappings that have room are compared, and
  the calmest for its area wins, or in a tie the one with fewest lines.
- One opacity, in 255ths, is used for the whole outline or panel. Dark wins a tie with pale.
- A letter pixel is solid if the letter covers at least three quarters of it, or covers some of it
  and no more of any pixel around it. So even a small _ or accent has solid pixels.
- The font has Latin-1, Latin Extended-A, Romanian's ș and ț, and common punctuation. Any other
  character is refused, including Welsh ẁ, ẃ, ẅ and ỳ.
- A photo is first turned upright by its Exif tag, so `--keep` is measured as a viewer shows it.
  In a JPEG, only the first Exif segment counts, and no metadata that comes after the pixels.
- Where the JPEG standard leaves a choice, libjpeg's is followed: in filling in between chroma
  samples, and in telling RGB from luma and chroma.
- A JPEG whose scans send the same bits twice is refused as damaged.
- A protected area may hang over the right or bottom edge. One that covers no pixel is refused.
- Photos with transparent pixels, more than 8 bits for each channel or CMYK colors are refused, as
  are lossless and arithmetic-coded JPEGs, and PPMs whose largest level isn't 255.
