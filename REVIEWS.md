# Reviews

## 2027-01-07, after the border was added

### Bugs
1. **Wording that's only a byte order mark (U+FEFF) causes a panic.** That's what an empty notice
   holds if an editor saved it as "UTF-8 with BOM". With any photo:

       printf '\357\273\277\r\n' > details.txt
       banner photo.ppm "Harvest Supper" -d "$(cat details.txt)" -o notice.png

   - **Right answer:** a refusal with exit code 1, by rule 5 in NOTES.md ("or I'm told why it
     can't"). Without the mark, the same file gets "banner: the wording is blank".
   - **What it did:** it printed `Panic at src/wording.stet:80 "a wording isn't blank"` and a stack
     trace, and exited with 101. README.md says that 101 means the banner was saved, but nothing
     was, so last week's notice.png is still there. The same text as the only LINE panics too.

### For the owner to decide
README.md or NOTES.md names each of these, and each was seen.
- **A protected area cuts a gap in the border, and nothing says so.** On a 640 by 400 photo,
  `--border ffe9a8 -k 200,250,200,150` leaves out 200 pixels of the bottom edge, and prints "border
  at width 5". Protecting someone who stands at the bottom of a photo will often do this.
- **A panel can be refused though another place would do.** With a white title and black details,
  a photo whose calmer half had light and dark stripes got "no panel gives both colors that
  contrast". With that half protected, the words went on the other half and needed no shading.
- **A photo's color space is dropped without a word.** A PNG that's marked as Display P3 comes out
  unmarked, so even its protected areas will look duller.
- **A small file can take a lot of memory.** A 31 KB PNG of 16000 by 16000 took 2.9 GB and 7 s.

### What was tried, with no other bug found
- 900 random requests, each with and without a border, on photos from 30 to 260 pixels a side. A
  separate model checked the contrast, the lightest shade, protected areas, the border's pixels and
  the two refusals about contrast.
- 1,200 JPEGs from libjpeg, in 14 samplings, with progressive scans and restarts: all within 4
  levels of libjpeg's. 400 PNGs of every allowed kind and Exif turn: all exact. All 1,600 were
  refused when cut short, and 3,600 damaged JPEGs caused no panic.
- Each of the font's characters as a title and as a detail, and odd spaces and control characters.
  Each dot and accent has a solid pixel of its own at sizes 12 to 21.
- Wrong, repeated and extreme options, and lines that start with a dash. An output that's a folder,
  a link, a broken link, or the photo by another path or as standard input.
- Time, on 12 megapixels: under 2 s with 250 words or 100 protected areas, and 17 s with 1,000.
