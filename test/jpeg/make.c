// Wrote the JPEGs in this folder with libjpeg, each with a PPM of what libjpeg decodes from it:
// cc make.c -ljpeg -o make && ./make
#include <stdio.h>
#include <jpeglib.h>

// The size isn't a whole number of tiles, and leaves some blocks wholly outside the picture.
enum { WIDTH = 37, HEIGHT = 21 };

static struct jpeg_error_mgr errors;
static int quality = 85;

static FILE *open_file(const char *name, const char *suffix, const char *mode) {
  char path[99];
  snprintf(path, sizeof path, "%s%s", name, suffix);
  return fopen(path, mode);
}

static void encode(FILE *file, J_COLOR_SPACE space, int across, int down, int restart,
                   int is_progressive) {
  struct jpeg_compress_struct out = {.err = jpeg_std_error(&errors)};
  jpeg_create_compress(&out);
  jpeg_stdio_dest(&out, file);
  out.image_width = WIDTH, out.image_height = HEIGHT;
  out.input_components = 3, out.in_color_space = JCS_RGB;
  jpeg_set_defaults(&out);
  jpeg_set_colorspace(&out, space);
  jpeg_set_quality(&out, quality, FALSE);
  out.comp_info[0].h_samp_factor = across, out.comp_info[0].v_samp_factor = down;
  out.restart_interval = restart;
  if (is_progressive) jpeg_simple_progression(&out);
  jpeg_start_compress(&out, TRUE);
  for (int y = 0; y < HEIGHT; y++) {
    JSAMPLE row[3 * WIDTH];
    for (int x = 0; x < WIDTH; x++)  // It's smooth on the left, and busy on the right.
      for (int c = 0; c < 3; c++)
        row[3 * x + c] = x < 24 ? 20 + x * c * 3 + y * (4 - c) + (x > 15) * ((x + y) % 2) * 30
                                : x * x * 7 + x * y * 13 + c * 83;
    jpeg_write_scanlines(&out, (JSAMPROW[]){row}, 1);
  }
  jpeg_finish_compress(&out);
  fclose(file);
}

static void decode(FILE *file, FILE *ppm) {
  struct jpeg_decompress_struct in = {.err = jpeg_std_error(&errors)};
  jpeg_create_decompress(&in);
  jpeg_stdio_src(&in, file);
  jpeg_read_header(&in, TRUE);
  in.out_color_space = JCS_RGB;
  jpeg_start_decompress(&in);
  fprintf(ppm, "P6\n%d %d\n255\n", WIDTH, HEIGHT);
  for (int y = 0; y < HEIGHT; y++) {
    JSAMPLE row[3 * WIDTH];
    jpeg_read_scanlines(&in, (JSAMPROW[]){row}, 1);
    fwrite(row, 3, WIDTH, ppm);
  }
  fclose(ppm);
}

static void save(const char *name, J_COLOR_SPACE space, int across, int down, int restart) {
  encode(open_file(name, ".jpg", "wb"), space, across, down, restart, 0);
  encode(open_file(name, "-progressive.jpg", "wb"), space, across, down, restart, 1);
  decode(open_file(name, ".jpg", "rb"), open_file(name, ".ppm", "wb"));
}

int main(void) {
  save("410", JCS_YCbCr, 4, 2, 0);
  save("411", JCS_YCbCr, 4, 1, 0);
  save("420", JCS_YCbCr, 2, 2, 0);
  save("422-restarts", JCS_YCbCr, 2, 1, 1);
  save("440", JCS_YCbCr, 1, 2, 0);
  save("441", JCS_YCbCr, 1, 4, 0);
  save("444", JCS_YCbCr, 1, 1, 0);
  save("gray", JCS_GRAYSCALE, 2, 2, 4);
  save("rgb", JCS_RGB, 1, 1, 0);
  save("thirds", JCS_YCbCr, 2, 3, 0);

  quality = 15;  // Some steps then need 16 bits, which makes it an extended JPEG.
  save("extended", JCS_YCbCr, 1, 1, 0);
}
