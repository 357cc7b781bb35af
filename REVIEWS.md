# Reviews

## 2027-01-07, after the border was added

### Bugs
1. **Wording that's only a byte order mark (U+FEFF) causes a panic.** That's what an empty notice
   holds if an editor saved it as "UTF-8 with BOM". With any photo:

       printf '\357\273\277\r\n' > details.txt
       banner photo.ppm "Harvest Supper" -d "$(cat details.txt)" -o notice.png

   - **Right answer:** a refusal with exit code 1, by rule 5 in NOTES.md ("or I'm told why it
     can't"). Without the mark, the same file gets "banner: the wording is blank".
   - **What it did:** it printed `Panic at src/wording.stet:80 "a wording isn't blank"` and a stack
     trace, and exited with 101. README.md says that 101 means the banner was saved, but nothing
     was, so last week's notice.png is still there. The same text as the only LINE panics too.

### For the owner to decide
README.md or NOTES.md names each of these, and each was seen.
- **A protected area cuts a gap in the border, and nothing says so.** On a 640 by 400 photo,
  `--border ffe9a8 -k 200,250,200,150` leaves out 200 pixels of the bottom edge, and prints "border
  at width 5". Protecting someone who stands at the bottom of a photo will often do this.
- **A panel can be refused though another place would do.** With a white title and black details,
  a photo whose calmer half had light and dark stripes got "no panel gives both colors that
  contrast". With that half protected, the words went on the other half and needed no shading.
- **A photo's color space is dropped without a word.** A PNG that's marked as Display P3 comes out
  unmarked, so even its protected areas will look duller.
- **A small file can take a lot of memory.** A 31 KB PNG of 16000 by 16000 took 2.9 GB and 7 s.

### What was tried, with no other bug found
- 900 random requests, each with and without a border, on photos from 30 to 260 pixels a side. A
  separate model checked the contrast, the lightest shade, protected areas, the border's pixels and
  the two refusals about contrast.
- 1,200 JPEGs from libjpeg, in 14 samplings, with progressive scans and restarts: all within 4
  levels of libjpeg's. 400 PNGs of every allowed kind and Exif turn: all exact. All 1,600 were
  refused when cut short, and 3,600 damaged JPEGs caused no panic.
- Each of the font's characters as a title and as a detail, and odd spaces and control characters.
  Each dot and accent has a solid pixel of its own at sizes 12 to 21.
- Wrong, repeated and extreme options, and lines that start with a dash. An output that's a folder,
  a link, a broken link, or the photo by another path or as standard input.
- Time, on 12 megapixels: under 2 s with 250 words or 100 protected areas, and 17 s with 1,000.

## 2027-01-07, a second review, where the first didn't look
The code is the same, and the byte order mark above still causes a panic.

### Bugs
1. **A soft hyphen (U+00AD) is refused, though NOTES.md says that the font has Latin-1.** It's a
   small bug. Wording that's copied from a web page can hold one, unseen. With any photo:

       banner photo.ppm "$(printf 'Ernte\302\255dankfest')" -o notice.png

   - **Right answer:** a banner that reads "Erntedankfest", since U+00AD is in Latin-1. If the
     refusal is wanted, then NOTES.md is wrong. No other printable character of Latin-1 or Latin
     Extended-A is missing from the font.
   - **What it did:** it exited with 1 and "the font has no '' (U+00AD)", with the soft hyphen
     itself between the quotes. The message doesn't say which word has it.

### For the owner to decide
Each was seen, but an owner could fairly accept it.
- **A LINE that starts with `-d` loses its first two characters.** `"Summer Fair" "-dogs welcome"`
  exits with 0, and paints the detail "ogs welcome". That's how options are usually read, but
  `"-free entry"` is refused, with advice to put `--` first. README.md doesn't mention `--`.
- **"No room" can be given when the words would fit on uneven lines.** On a 640 by 400 photo,
  `"Harvest gift Fair" --size 60 -k 0,176,640,400 -k 480,0,200,400` is refused, but with
  `"Harvest gift" "Fair"` it fits. The even wrapping is 10 pixels taller, for the tail of its g.
- **It can take longer than the 25 s under "Limits".** With 96 faces protected on 48 megapixels, a
  12-word title and 100 words of details took 20 s, and 100 and 200 words took 97 s. Ten words in
  all took 4.5 s.
- **A time with a narrow no-break space (U+202F) is refused.** Some calendars put one in "7:00 PM",
  and it looks like any other space. The ordinary no-break space is accepted.
- **A carriage return with no line feed is a space, and not a line break.** Nothing says so.
- **A PPM whose header's lines end in CR LF gets the wrong colors, with no message.** A red photo
  (200,0,0) came out green (0,200,0), protected areas too. The format allows just one blank after
  the 255, so the file is at fault, but the byte that's left over at its end isn't noticed.

### What was tried, with no other bug found
- 1,500 random requests against a separate model of the size, the box, the place and its ties, and
  "no room", with details, blank lines and protected areas. It listed the even wrappings by trying
  every width, since that list isn't proved. All agreed.
- Real files from several programs: 33 JPEGs, all within 4 levels of libjpeg's, and about 60 PNGs,
  all the same as Go's decoder gives. Go also read a 12-megapixel PNG banner as equal to the PPM.
- A JPEG inside another (as a thumbnail, in a comment or after the end), XMP before Exif, and a
  banner used as the next photo. Of 240 JPEGs with a bit flipped or a stretch zeroed or repeated,
  all but one of those that libjpeg warns about were refused.
- Four runs at once with one output, 37 runs killed part way, and a write that fails for its size.
  The output was always a whole banner, and the next run removed the leftover hidden file.
- Options before the photo, odd file names, 10,000 words, size 2000, and photos of 30000 by 300 and
  300 by 30000.
