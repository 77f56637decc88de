// A small caller of the library. Text stands in for the printer and the camera: a grid is a line for
// each row, with # for black and . for white. A grid that's read may also have ? for unsure.
//
//   label write ORCHARD GRADE YYYY-MM-DD [PERMITTED_SIDE [NUMBER]]
//   label read < GRID
#include <errno.h>
#include <inttypes.h>
#include <locale.h>
#include <stdio.h>
#include <stdlib.h>
#include <string.h>
#include <wchar.h>
#include <wctype.h>

#include "cartons.h"

enum { FAILED = 1, BAD_USAGE = 2 };

static const char *const level_names[] = {
    [cartons_Level_low] = "L",
    [cartons_Level_medium] = "M",
    [cartons_Level_quartile] = "Q",
    [cartons_Level_high] = "H",
};

static int usage(void) {
  fputs("usage: label write ORCHARD GRADE YYYY-MM-DD [PERMITTED_SIDE [NUMBER]]\n"
        "       label read < GRID\n",
        stderr);
  return BAD_USAGE;
}

static int refuse(cartons_Str why) {
  fprintf(stderr, "label: %.*s\n", (int)why.size, why.data);
  return FAILED;
}

// Output is buffered, so a failed write may not show until it's flushed.
static int finish_output(void) {
  if (fflush(stdout) == 0 && !ferror(stdout)) return 0;
  fputs("label: can't write the output\n", stderr);
  return FAILED;
}

// A capacity of 0 tells the library that the bytes are ours, and only lent.
static cartons_U8List lend(char *text) {
  return (cartons_U8List){.data = (uint8_t *)text, .size = strlen(text), .capacity = 0};
}

static bool parse_date(const char *text, cartons_Date *date) {
  // By itself, sscanf would take spaces and signs too.
  static const char shape[] = "0000-00-00";
  for (size_t at = 0; at < sizeof shape; at++) {
    bool is_digit = '0' <= text[at] && text[at] <= '9';
    if ((is_digit ? '0' : text[at]) != shape[at]) return false;
  }
  return sscanf(text, "%" SCNd64 "-%" SCNd64 "-%" SCNd64, &date->year, &date->month, &date->day) == 3;
}

static bool parse_number(const char *text, int64_t *number) {
  char *end;
  errno = 0;
  *number = strtoll(text, &end, 10);
  return errno == 0 && end != text && *end == '\0';
}

// A whole number that overflows isn't a usage error. strtoll gives its limit, which the library refuses.
static bool parse_carton_number(const char *text, int64_t *number) {
  const char *digits = text + (*text == '-' || *text == '+');
  *number = strtoll(text, NULL, 10);
  return *digits != '\0' && digits[strspn(digits, "0123456789")] == '\0';
}

static int write_label(const cartons_Record *carton, int64_t permitted_side) {
  cartons_SymbolOrEncodeError result = cartons_encode(carton, permitted_side);
  if (result.kind == cartons_SymbolOrEncodeError_failed) {
    return refuse(cartons_EncodeError_message(result.failed));
  }

  cartons_Symbol *symbol = &result.ok;
  for (int64_t row = 0; row < symbol->side; row++) {
    for (int64_t column = 0; column < symbol->side; column++) {
      putchar(symbol->squares.data[row * symbol->side + column] ? '#' : '.');
    }
    putchar('\n');
  }

  cartons_drop_Symbol(symbol);
  return finish_output();
}

// Anyone can print a label, so only what the locale calls printable may reach the terminal.
static void print_field(const char *name, cartons_U8List value) {
  printf("%-9s", name);
  for (size_t at = 0; at < value.size;) {
    wchar_t character;
    size_t left = value.size - at;
    size_t size = mbrtowc(&character, (char *)value.data + at, left, &(mbstate_t){0});
    if (size <= left && iswprint(character) && character != L'\\') {
      fwrite(value.data + at, 1, size, stdout);
      at += size;
    } else {
      printf("\\x%02X", value.data[at++]);
    }
  }
  putchar('\n');
}

// Reads a line without its ending, and returns false if there's none. Unlike fgets it gives the width,
// so a zero byte can't pass for the end. A line that doesn't fit is given a width of `room`, which is
// more than `line` holds of it.
static bool read_line(char *line, size_t room, size_t *width) {
  size_t size = 0;
  int byte;
  while ((byte = getchar()) != EOF && byte != '\n' && size < room - 1) line[size++] = (char)byte;
  if (byte == EOF && (size == 0 || ferror(stdin))) return false;

  bool fits = byte == EOF || byte == '\n';
  if (size > 0 && line[size - 1] == '\r') size--;
  line[size] = '\0';
  *width = fits ? size : room;
  return true;
}

static int read_label(void) {
  // These stand for the squares 0, 1 and 2.
  static const char marks[] = ".#?";
  uint8_t squares[cartons_max_side * cartons_max_side];
  size_t count = 0;
  int64_t side = 0;
  char line[cartons_max_side + sizeof "\r\n"];
  for (size_t width; read_line(line, sizeof line, &width);) {
    if (width == 0) continue;
    if (side == 0) side = (int64_t)width;
    if (width != (size_t)side || strspn(line, marks) != width || count + width > sizeof squares) {
      fputs("label: a grid is up to 33 equal rows of #, . and ?\n", stderr);
      return FAILED;
    }
    for (size_t at = 0; at < width; at++) squares[count++] = (uint8_t)(strchr(marks, line[at]) - marks);
  }
  if (ferror(stdin)) {
    fputs("label: can't read the input\n", stderr);
    return FAILED;
  }

  cartons_ScanOrDecodeError result = cartons_decode((cartons_Bytes){squares, count}, side);
  if (result.kind == cartons_ScanOrDecodeError_failed) {
    return refuse(cartons_DecodeError_message(result.failed));
  }

  cartons_Scan *scan = &result.ok;
  cartons_Date packed = scan->record.packed;
  print_field("orchard", scan->record.orchard);
  print_field("grade", scan->record.grade);
  printf("packed   %04" PRId64 "-%02" PRId64 "-%02" PRId64 "\n", packed.year, packed.month, packed.day);
  if (scan->record.number != 0) printf("carton   %" PRId64 "\n", scan->record.number);
  printf("level    %s\n", level_names[scan->level]);
  printf("turned   %" PRId64 " degrees\n", 90 * scan->quarter_turns);
  printf("repaired %" PRId64 " squares, %" PRId64 " codewords\n", scan->repaired_squares,
         scan->repaired_codewords);
  printf("unsure   %" PRId64 " squares, %" PRId64 " codewords\n", scan->unsure_squares,
         scan->unsure_codewords);
  printf("spare    %" PRId64 " codewords\n", scan->spare);
  cartons_drop_Scan(scan);
  return finish_output();
}

int main(int argc, char **argv) {
  setlocale(LC_CTYPE, "");
  if (argc == 2 && strcmp(argv[1], "read") == 0) return read_label();
  if (argc < 5 || argc > 7 || strcmp(argv[1], "write") != 0) return usage();

  cartons_Record carton = {.orchard = lend(argv[2]), .grade = lend(argv[3])};
  int64_t permitted_side = cartons_max_side;
  if (!parse_date(argv[4], &carton.packed)) return usage();
  if (argc >= 6 && !parse_number(argv[5], &permitted_side)) return usage();
  if (argc == 7 && !parse_carton_number(argv[6], &carton.number)) return usage();
  return write_label(&carton, permitted_side);
}
