// A small caller of the library. Text stands in for the printer and the camera: a grid is a line for
// each row, with # for black and . for white. A grid that's read may also have ? for unsure.
//
//   label write ORCHARD GRADE YYYY-MM-DD [PERMITTED_SIDE [NUMBER]]
//   label read < GRID
#include <errno.h>
#include <inttypes.h>
#include <locale.h>
#include <stdio.h>
#include <stdlib.h>
#include <string.h>
#include <wchar.h>
#include <wctype.h>

#include "cartons.h"

enum { FAILED = 1, BAD_USAGE = 2 };

static const char *const level_names[] = {
    [cartons_Level_low] = "L",
    [cartons_Level_medium] = "M",
    [cartons_Level_quartile] = "Q",
    [cartons_Level_high] = "H",
};

// These stand for the squares 0, 1 and 2, which are white, black and unsure.
static const char square_characters[] = ".#?";

static int usage(void) {
  fputs("usage: label write ORCHARD GRADE YYYY-MM-DD [PERMITTED_SIDE [NUMBER]]\n"
        "       label read < GRID\n",
        stderr);
  return BAD_USAGE;
}

static int refuse(cartons_Str why) {
  fprintf(stderr, "label: %.*s\n", (int)why.size, why.data);
  return FAILED;
}

static int complain(const char *why) {
  fprintf(stderr, "label: %s\n", why);
  return FAILED;
}

// Output is buffered, so a failed write may not show until it's flushed.
static int finish_output(void) {
  if (fflush(stdout) == 0 && !ferror(stdout)) return 0;
  return complain("can't write the output");
}

// A capacity of 0 tells the library that the bytes are ours, and only lent.
static cartons_U8List lend(char *text) {
  return (cartons_U8List){.data = (uint8_t *)text, .size = strlen(text), .capacity = 0};
}

static bool parse_date(const char *text, cartons_Date *date) {
  // By itself, sscanf would take spaces and signs too.
  static const char shape[] = "0000-00-00";
  for (size_t at = 0; at < sizeof shape; at++) {
    bool is_digit = '0' <= text[at] && text[at] <= '9';
    if ((is_digit ? '0' : text[at]) != shape[at]) return false;
  }
  return sscanf(text, "%" SCNd64 "-%" SCNd64 "-%" SCNd64, &date->year, &date->month, &date->day) == 3;
}

// Unlike a carton's number, a size may have white space before it, and is a usage error if it overflows.
static bool parse_permitted_side(const char *text, int64_t *side) {
  char *end;
  errno = 0;
  *side = strtoll(text, &end, 10);
  return errno == 0 && end != text && *end == '\0';
}

// This takes only digits, with or without a sign. A number that overflows isn't a usage error: strtoll
// gives its limit, which the library refuses.
static bool parse_carton_number(const char *text, int64_t *number) {
  const char *digits = text + (*text == '-' || *text == '+');
  *number = strtoll(text, NULL, 10);
  return *digits != '\0' && digits[strspn(digits, "0123456789")] == '\0';
}

static int write_label(const cartons_Record *carton, int64_t permitted_side) {
  cartons_SymbolOrEncodeError result = cartons_encode(carton, permitted_side);
  if (result.kind == cartons_SymbolOrEncodeError_failed) {
    return refuse(cartons_EncodeError_message(result.failed));
  }

  cartons_Symbol *symbol = &result.ok;
  for (int64_t row = 0; row < symbol->side; row++) {
    for (int64_t column = 0; column < symbol->side; column++) {
      putchar(square_characters[symbol->squares.data[row * symbol->side + column]]);
    }
    putchar('\n');
  }

  cartons_drop_Symbol(symbol);
  return finish_output();
}

// Anyone can print a label, so only what the locale calls printable may reach the terminal.
static void print_field(const char *name, cartons_U8List value) {
  printf("%-9s", name);
  for (size_t at = 0; at < value.size;) {
    wchar_t character;
    size_t left = value.size - at;
    size_t size = mbrtowc(&character, (char *)value.data + at, left, &(mbstate_t){0});
    if (size <= left && iswprint(character) && character != L'\\') {
      fwrite(value.data + at, 1, size, stdout);
      at += size;
    } else {
      printf("\\x%02X", value.data[at++]);
    }
  }
  putchar('\n');
}

static void print_scan(const cartons_Scan *scan) {
  cartons_Date packed = scan->record.packed;
  print_field("orchard", scan->record.orchard);
  print_field("grade", scan->record.grade);
  printf("packed   %04" PRId64 "-%02" PRId64 "-%02" PRId64 "\n", packed.year, packed.month, packed.day);
  if (scan->record.number != 0) printf("carton   %" PRId64 "\n", scan->record.number);
  printf("level    %s\n", level_names[scan->level]);
  printf("turned   %" PRId64 " degrees\n", 90 * scan->quarter_turns);
  printf("repaired %" PRId64 " squares, %" PRId64 " codewords\n", scan->repaired_squares,
         scan->repaired_codewords);
  printf("unsure   %" PRId64 " squares, %" PRId64 " codewords\n", scan->unsure_squares,
         scan->unsure_codewords);
  printf("spare    %" PRId64 " codewords\n", scan->spare);
}

// This is a line without its ending. It has its own width, so that a zero byte can't pass for the end.
typedef struct {
  char text[cartons_max_side + sizeof "\r\n"];
  size_t width;
} Line;

typedef enum { WHOLE_LINE, LINE_TOO_LONG, NO_MORE_LINES } LineOutcome;

static LineOutcome read_line(Line *line) {
  size_t size = 0;
  int byte;
  while ((byte = getchar()) != EOF && byte != '\n') {
    if (size == sizeof line->text - 1) return LINE_TOO_LONG;
    line->text[size++] = (char)byte;
  }
  if (byte == EOF && (size == 0 || ferror(stdin))) return NO_MORE_LINES;

  if (size > 0 && line->text[size - 1] == '\r') size--;
  line->text[size] = '\0';
  line->width = size;
  return WHOLE_LINE;
}

// The side is the width of the rows. It's for the library to say whether there are as many of them.
typedef struct {
  uint8_t squares[cartons_max_side * cartons_max_side];
  size_t count, side;
} Grid;

// Returns false if the line isn't all squares, differs in width from the rows above, or doesn't fit.
static bool add_row(Grid *grid, const Line *line) {
  if (grid->side == 0) grid->side = line->width;
  if (line->width != grid->side || strspn(line->text, square_characters) != line->width) return false;
  if (grid->count + line->width > sizeof grid->squares) return false;

  for (size_t at = 0; at < line->width; at++) {
    grid->squares[grid->count++] = (uint8_t)(strchr(square_characters, line->text[at]) - square_characters);
  }
  return true;
}

// Skips empty lines, and returns false at the first other line that isn't a row of the grid.
static bool read_grid(Grid *grid) {
  grid->count = grid->side = 0;
  Line line;
  LineOutcome outcome;
  while ((outcome = read_line(&line)) == WHOLE_LINE) {
    if (line.width > 0 && !add_row(grid, &line)) return false;
  }
  return outcome == NO_MORE_LINES;
}

static int read_label(void) {
  Grid grid;
  if (!read_grid(&grid)) return complain("a grid is up to 33 equal rows of #, . and ?");
  if (ferror(stdin)) return complain("can't read the input");

  cartons_ScanOrDecodeError result = cartons_decode((cartons_Bytes){grid.squares, grid.count}, (int64_t)grid.side);
  if (result.kind == cartons_ScanOrDecodeError_failed) {
    return refuse(cartons_DecodeError_message(result.failed));
  }

  print_scan(&result.ok);
  cartons_drop_Scan(&result.ok);
  return finish_output();
}

int main(int argc, char **argv) {
  setlocale(LC_CTYPE, "");
  if (argc == 2 && strcmp(argv[1], "read") == 0) return read_label();
  if (argc < 5 || argc > 7 || strcmp(argv[1], "write") != 0) return usage();

  cartons_Record carton = {.orchard = lend(argv[2]), .grade = lend(argv[3])};
  int64_t permitted_side = cartons_max_side;
  if (!parse_date(argv[4], &carton.packed)) return usage();
  if (argc >= 6 && !parse_permitted_side(argv[5], &permitted_side)) return usage();
  if (argc == 7 && !parse_carton_number(argv[6], &carton.number)) return usage();
  return write_label(&carton, permitted_side);
}
