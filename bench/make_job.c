// Writes an A3 job to time the command on. README.md says how to run it.
//
// Four stencils are fields that meet along curved seams, and the others are scattered shapes with
// soft edges. The drawing is a print in some permitted order, and every picture has a grain.
#include <math.h>
#include <stdio.h>
#include <stdlib.h>
#include <string.h>
#include <zlib.h>

enum { WIDTH = 3508, HEIGHT = 4961, AREA = WIDTH * HEIGHT, FIELDS = 4, BEST_FILTER = 5 };

static unsigned long long seed;

static int setting(const char *name, int usual) { return getenv(name) ? atoi(getenv(name)) : usual; }

static double between(double low, double high) {
  seed = seed * 6364136223846793005ULL + 1442695040888963407ULL;
  return low + (high - low) * (seed >> 11) / 9007199254740992.0;
}

static double clamp(double x, double low, double high) { return x < low ? low : x > high ? high : x; }

// Returns the coverage at this distance inside an edge.
static double soft(double inside, double width) { return clamp(inside / width + 0.5, 0, 1); }

static unsigned char grainy(double value, int grain) {
  return clamp(value + between(-grain, grain) / 2 + between(-grain, grain) / 2 + 0.5, 0, 255);
}

static int predict(int filter, int left, int above, int corner) {
  if (filter < 4) return filter == 0 ? 0 : filter == 1 ? left : filter == 2 ? above : (left + above) / 2;
  int a = abs(above - corner), b = abs(left - corner), c = abs(left + above - 2 * corner);
  return a <= b && a <= c ? left : b <= c ? above : corner;
}

// Returns the sum that libpng chooses a row's filter by.
static long filter_row(int filter, const unsigned char *row, int y, int step, unsigned char *out) {
  int size = WIDTH * step;
  long sum = 0;
  *out++ = filter;
  for (int i = 0; i < size; i++) {
    int left = i >= step ? row[i - step] : 0, corner = y && i >= step ? row[i - size - step] : 0;
    out[i] = row[i] - predict(filter, left, y ? row[i - size] : 0, corner);
    sum += abs((signed char)out[i]);
  }
  return sum;
}

static void put_be32(FILE *file, unsigned n) {
  for (int shift = 24; shift >= 0; shift -= 8) fputc(n >> shift & 255, file);
}

static void put_chunk(FILE *file, const char *kind, const void *data, unsigned size) {
  put_be32(file, size);
  fwrite(kind, 1, 4, file);
  fwrite(data, 1, size, file);
  put_be32(file, crc32(crc32(0, (const Bytef *)kind, 4), data, size));
}

static void save(const char *name, const unsigned char *samples, int step) {
  size_t size = WIDTH * step, total = (size + 1) * HEIGHT;
  unsigned char *rows = malloc(total), *packed = malloc(2 * total);
  for (int y = 0; y < HEIGHT; y++) {
    unsigned char *out = rows + y * (size + 1);
    int filter = setting("FILTER", BEST_FILTER);
    if (filter == BEST_FILTER) {
      long least = -1;
      for (int other = 0; other < BEST_FILTER; other++) {
        long sum = filter_row(other, samples + y * size, y, step, out);
        if (least < 0 || sum < least) least = sum, filter = other;
      }
    }
    filter_row(filter, samples + y * size, y, step, out);
  }

  z_stream stream = {.next_in = rows, .avail_in = total, .next_out = packed, .avail_out = 2 * total};
  deflateInit2(&stream, setting("LEVEL", 6), Z_DEFLATED, 15, 8, setting("STRATEGY", 0));
  deflate(&stream, Z_FINISH);

  unsigned char header[13] = {0, 0, WIDTH >> 8, WIDTH & 255, 0, 0, HEIGHT >> 8, HEIGHT & 255, 8, step - 1};
  FILE *file = fopen(name, "wb");
  fputs("\x89PNG\r\n\x1a\n", file);
  put_chunk(file, "IHDR", header, sizeof header);
  for (size_t at = 0, most = setting("CHUNK", 65536); at < stream.total_out; at += most) {
    put_chunk(file, "IDAT", packed + at, fmin(most, stream.total_out - at));
  }
  put_chunk(file, "IEND", "", 0);
  fclose(file);
  deflateEnd(&stream);
  free(rows);
  free(packed);
}

static void draw_field(int field, float *coverage) {
  int margin = setting("MARGIN", 120);
  for (int y = 0; y < HEIGHT; y++) {
    for (int x = 0; x < WIDTH; x++) {
      double right = soft(x - WIDTH / 2 - 380 * sin(y / 520.0) - 50 * sin(y / 97.0), 2);
      double below = soft(y - HEIGHT / 2 - 420 * sin(x / 430.0 + 1) - 40 * sin(x / 83.0), 2);
      double frame = soft(fmin(fmin(x + 1, WIDTH - x), fmin(y + 1, HEIGHT - y)) - margin, 2);
      coverage[y * WIDTH + x] = frame * (field & 1 ? right : 1 - right) * (field & 2 ? below : 1 - below);
    }
  }
}

static void draw_shape(float *coverage) {
  double cx = between(0, WIDTH), cy = between(0, HEIGHT), rx = between(40, 350);
  double ry = clamp(rx * between(0.7, 1.4), 40, 350), edge = between(4, setting("EDGE", 40));
  for (int y = fmax(0, cy - ry); y < fmin(HEIGHT, cy + ry); y++) {
    for (int x = fmax(0, cx - rx); x < fmin(WIDTH, cx + rx); x++) {
      double inside = (1 - hypot((x - cx) / rx, (y - cy) / ry)) * fmin(rx, ry) - edge / 2;
      coverage[y * WIDTH + x] = fmax(coverage[y * WIDTH + x], soft(inside, edge));
    }
  }
}

static void draw_cross(int cx, int cy, float *coverage) {
  for (int y = -50; y <= 50; y++) {
    for (int x = -50; x <= 50; x++) {
      float *pixel = &coverage[(cy + y) * WIDTH + cx + x];
      *pixel = fmax(*pixel, soft(fmin(3 - fmin(abs(x), abs(y)), 45 - fmax(abs(x), abs(y))), 2));
    }
  }
}

int main(void) {
  int count = setting("STENCILS", 14), grain = setting("GRAIN", 6), order[count];
  seed = setting("SEED", 1);
  float *coverage = malloc(AREA * sizeof(float)), *drawing = malloc(3L * AREA * sizeof(float));
  unsigned char *samples = malloc(3L * AREA), paper[3] = {0xf7, 0xf1, 0xe3}, colors[count][3];
  double opacities[count];
  for (long i = 0; i < 3L * AREA; i++) drawing[i] = paper[i % 3];
  for (int i = 0; i < count; i++) {
    int other = between(i < FIELDS ? 0 : setting("FIELDS_FIRST", 1) * FIELDS, i + 1);
    order[i] = i;
    order[i] = order[other];
    order[other] = i;
  }

  for (int step = 0; step < count; step++) {
    int stencil = order[step];
    memset(coverage, 0, AREA * sizeof(float));
    if (stencil < FIELDS) draw_field(stencil, coverage);
    else for (int i = 0; i < 25; i++) draw_shape(coverage);
    for (int i = 0; i < 4 * setting("CROSSES", 0); i++) {
      draw_cross(i & 1 ? WIDTH - 60 : 60, i & 2 ? HEIGHT - 60 : 60, coverage);
    }

    // The artist's paints are up to PAINT levels from the inks, and may be OPAQUE.
    opacities[stencil] = round(between(40, 95)) / 100;
    double hiding = setting("OPAQUE", 0) ? 1 : opacities[stencil], off = setting("PAINT", 8);
    for (int channel = 0; channel < 3; channel++) {
      colors[stencil][channel] = between(20, 236);
      double paint = colors[stencil][channel] + between(-off, off);
      for (long i = 0; i < AREA; i++) {
        drawing[3 * i + channel] += (paint - drawing[3 * i + channel]) * coverage[i] * hiding;
      }
    }

    char name[32];
    sprintf(name, "%d.png", stencil);
    for (long i = 0; i < AREA; i++) samples[i] = grainy(242 - 222 * coverage[i], grain);
    save(name, samples, 1);
  }

  for (long i = 0; i < 3L * AREA; i++) samples[i] = grainy(drawing[i], grain);
  save("drawing.png", samples, 3);

  // With an INSET of less than the grain, some of the grain prints.
  int inset = setting("INSET", grain + 2);
  FILE *job = fopen("job.json", "w");
  fprintf(job, "{\"paper\": \"#f7f1e3\", \"drawing\": \"drawing.png\", \"slip\": 12, \"stencils\": [\n");
  for (int i = 0; i < count; i++) {
    fprintf(job, "  {\"name\": \"ink%d\", \"scan\": \"%d.png\", \"color\": \"#%02x%02x%02x\", ", i, i,
            colors[i][0], colors[i][1], colors[i][2]);
    fprintf(job, "\"opacity\": %.2f, \"blank\": %d, \"solid\": %d}%s\n", opacities[i], 242 - inset,
            20 + inset, i + 1 < count ? "," : "");
  }
  fprintf(job, "], \"sequences\": [[\"ink%d\", \"ink%d\", \"ink%d\"]]}\n", order[1], order[count / 2],
          order[count - 2]);
  return fclose(job);
}
