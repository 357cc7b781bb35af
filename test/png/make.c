// Wrote the PNGs in this folder with libpng, so that the reader is tested on another program's
// output: cc make.c -lpng -o make && ./make. src/formats/png.tests has the same `sample`.
#include <png.h>
#include <stdio.h>

enum { WIDTH = 11, HEIGHT = 9 };

static int sample(int x, int y, int channel) { return (x * x * 7 + y * 29 + x * y * 13 + channel * 83) % 256; }

static void save(const char *name, int type, int depth, int filter, int interlace, int is_clear) {
  FILE *file = fopen(name, "wb");
  png_structp png = png_create_write_struct(PNG_LIBPNG_VER_STRING, 0, 0, 0);
  png_infop info = png_create_info_struct(png);
  png_init_io(png, file);
  png_set_filter(png, 0, filter);
  png_set_IHDR(png, info, WIDTH, HEIGHT, depth, type, interlace, 0, 0);

  png_color palette[16];
  for (int i = 0; i < 16; i++) palette[i] = (png_color){i, 2 * i, 3 * i};
  if (type == PNG_COLOR_TYPE_PALETTE) png_set_PLTE(png, info, palette, 16);
  int has_alpha = type & PNG_COLOR_MASK_ALPHA, channels = png_get_channels(png, info);
  if (is_clear && !has_alpha) png_set_tRNS(png, info, (png_byte[]){254}, 1, &(png_color_16){0, 0, 83, 166, 0});

  png_byte bytes[HEIGHT][WIDTH * 8] = {0}, *rows[HEIGHT];
  for (int y = 0; y < HEIGHT; y++) {
    rows[y] = bytes[y];
    for (int x = 0; x < WIDTH; x++)
      for (int c = 0; c < channels; c++)
        bytes[y][x * channels + c] =
            has_alpha && c == channels - 1 ? 255 - is_clear : sample(x, y, c) % (1 << depth);
  }
  png_set_rows(png, info, rows);
  png_write_png(png, info, PNG_TRANSFORM_PACKING, 0);
  fclose(file);
}

int main(void) {
  save("rgb-paeth.png", PNG_COLOR_TYPE_RGB, 8, PNG_FILTER_PAETH, 0, 0);
  save("rgb-interlaced-average.png", PNG_COLOR_TYPE_RGB, 8, PNG_FILTER_AVG, 1, 0);
  save("rgb-alpha-left.png", PNG_COLOR_TYPE_RGBA, 8, PNG_FILTER_SUB, 0, 0);
  save("gray-alpha-above.png", PNG_COLOR_TYPE_GA, 8, PNG_FILTER_UP, 0, 0);
  save("gray-8.png", PNG_COLOR_TYPE_GRAY, 8, PNG_FILTER_NONE, 0, 0);
  save("gray-2.png", PNG_COLOR_TYPE_GRAY, 2, PNG_FILTER_PAETH, 0, 0);
  save("gray-1-interlaced.png", PNG_COLOR_TYPE_GRAY, 1, PNG_FILTER_SUB, 1, 0);
  save("indexed-4.png", PNG_COLOR_TYPE_PALETTE, 4, PNG_FILTER_NONE, 0, 0);
  save("rgb-16.png", PNG_COLOR_TYPE_RGB, 16, PNG_FILTER_NONE, 0, 0);
  save("clear-alpha.png", PNG_COLOR_TYPE_RGBA, 8, PNG_FILTER_NONE, 0, 1);
  save("clear-rgb.png", PNG_COLOR_TYPE_RGB, 8, PNG_FILTER_NONE, 0, 1);
  save("clear-gray.png", PNG_COLOR_TYPE_GRAY, 2, PNG_FILTER_NONE, 0, 1);
  save("clear-indexed.png", PNG_COLOR_TYPE_PALETTE, 4, PNG_FILTER_NONE, 0, 1);
}
