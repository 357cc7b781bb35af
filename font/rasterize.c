// Makes headline.bin, whose format src/font.stet describes, from DejaVu Sans Bold.
// It isn't part of the build. To change the typeface or add characters:
//
//   cc rasterize.c $(pkg-config --cflags --libs freetype2) -o rasterize
//   ./rasterize DejaVuSans-Bold.ttf > headline.bin
#include <assert.h>
#include <stdio.h>
#include <string.h>
#include <ft2build.h>
#include FT_FREETYPE_H

enum { EM = 200, BASELINE = 200 };

static const int ranges[][2] = {
  {0x20, 0x7e}, {0xa0, 0xac}, {0xae, 0x17f}, {0x218, 0x21b}, {0x2010, 0x2011}, {0x2013, 0x2014},
  {0x2018, 0x2022}, {0x2026, 0x2026}, {0x20ac, 0x20ac},
};

static void put_byte(int n) { assert(0 <= n && n <= 255); putchar(n); }
static void put_be16(int n) { put_byte(n >> 8); put_byte(n & 255); }

static int is_ink(const unsigned char *row, int width, int x) {
  return 0 <= x && x < width && (row[x / 8] >> (7 - x % 8) & 1);
}

static int encode_bands(const FT_Bitmap *bitmap, unsigned char *out) {
  int size = 0, width = bitmap->width, height = bitmap->rows, pitch = bitmap->pitch;
  for (int y = 0, rows; y < height; y += rows) {
    const unsigned char *row = bitmap->buffer + y * pitch;
    for (rows = 1; y + rows < height && !memcmp(row, row + rows * pitch, pitch); rows++) {}
    out[size++] = rows;
    int count_at = size++;
    for (int x = 0; x <= width; x++)
      if (is_ink(row, width, x) != is_ink(row, width, x - 1)) out[size++] = x;
    out[count_at] = (size - count_at - 1) / 2;
  }
  return size;
}

int main(int argc, char **argv) {
  FT_Library library;
  FT_Face face;
  if (argc != 2 || FT_Init_FreeType(&library) || FT_New_Face(library, argv[1], 0, &face)) return 1;
  if (FT_Set_Pixel_Sizes(face, 0, EM)) return 1;

  for (size_t i = 0; i < sizeof ranges / sizeof *ranges; i++) {
    for (int code = ranges[i][0]; code <= ranges[i][1]; code++) {
      if (!FT_Get_Char_Index(face, code)) return 1;
      if (FT_Load_Char(face, code, FT_LOAD_RENDER | FT_LOAD_MONOCHROME | FT_LOAD_NO_HINTING)) return 1;
      static unsigned char bands[1 << 16];
      FT_GlyphSlot glyph = face->glyph;
      int is_blank = glyph->outline.n_points == 0;
      int size = is_blank ? 0 : encode_bands(&glyph->bitmap, bands);
      put_be16(code);
      put_byte((glyph->advance.x + 32) / 64);
      put_byte(glyph->bitmap_left + 128);
      put_byte(BASELINE - glyph->bitmap_top);
      put_byte(is_blank ? 0 : glyph->bitmap.width);
      put_byte(is_blank ? 0 : glyph->bitmap.rows);
      put_be16(size);
      fwrite(bands, 1, size, stdout);
    }
  }
}
