// Tests the built library from C. A round trip would still pass if the writer and the reader shared
// a mistake, so this has its own plain account of the QR standard, and judges both by that.
#include <limits.h>
#include <stdio.h>
#include <stdlib.h>
#include <string.h>

#include "cartons.h"

#define EXPECT(condition) \
  ((condition) ? (void)0 : (printf("FAILED at line %d: %s\n", __LINE__, #condition), exit(1)))

enum { MAX_SIDE = cartons_max_side, MAX_CODEWORDS = 100, MAX_BLOCKS = 4, MAX_TEXT = 255, UNSURE = 2 };

typedef struct {
  int side;
  uint8_t squares[MAX_SIDE * MAX_SIDE];
} Grid;

#define AT(grid, x, y) ((grid).squares[(y) * (grid).side + (x)])

// ---- The standard ----

// These are by version, and then by level.
static const int codeword_counts[4] = {26, 44, 70, 100};
static const int block_counts[4][4] = {{1, 1, 1, 1}, {1, 1, 1, 1}, {1, 1, 2, 2}, {1, 2, 2, 4}};
static const int parity_counts[4][4] = {{7, 10, 13, 17}, {10, 16, 22, 28}, {15, 26, 36, 44}, {20, 36, 52, 64}};
static const int capacities[4][4] = {{2, 4, 6, 8}, {4, 8, 11, 14}, {7, 13, 9, 11}, {10, 9, 13, 8}};
static const int alignment_centers[4] = {-99, 18, 22, 26};

// These are by level, and then by mask.
static const int format_words[4][8] = {
    {0x77C4, 0x72F3, 0x7DAA, 0x789D, 0x662F, 0x6318, 0x6C41, 0x6976},
    {0x5412, 0x5125, 0x5E7C, 0x5B4B, 0x45F9, 0x40CE, 0x4F97, 0x4AA0},
    {0x355F, 0x3068, 0x3F31, 0x3A06, 0x24B4, 0x2183, 0x2EDA, 0x2BED},
    {0x1689, 0x13BE, 0x1CE7, 0x19D0, 0x0762, 0x0255, 0x0D0C, 0x083B},
};

static const char *const finder[7] = {"#######", "#.....#", "#.###.#", "#.###.#", "#.###.#", "#.....#", "#######"};
static const char *const alignment[5] = {"#####", "#...#", "#.#.#", "#...#", "#####"};
static const char alphanumerics[] = "0123456789ABCDEFGHIJKLMNOPQRSTUVWXYZ $%*+-./:";

static int version_index(const Grid *grid) { return (grid->side - 21) / 4; }

static bool is_data(const Grid *grid, int x, int y) {
  int far = grid->side - 8, center = alignment_centers[version_index(grid)];
  if ((x < 9 && y < 9) || (x >= far && y < 9) || (x < 9 && y >= far)) return false;
  return x != 6 && y != 6 && (abs(x - center) > 2 || abs(y - center) > 2);
}

static bool is_masked(int mask, int j, int i) {
  int values[8] = {(i + j) % 2, i % 2, j % 3, (i + j) % 3, (i / 2 + j / 3) % 2, i * j % 2 + i * j % 3,
                   (i * j % 2 + i * j % 3) % 2, (i * j % 3 + (i + j) % 2) % 2};
  return values[mask] == 0;
}

static int format_word(const Grid *grid, int copy) {
  static const int around[15] = {0, 1, 2, 3, 4, 5, 7, 8, 8, 8, 8, 8, 8, 8, 8};
  int word = 0;
  for (int bit = 0; bit < 15; bit++) {
    if (copy == 0) word |= AT(*grid, around[14 - bit], around[bit]) << bit;
    else if (bit < 8) word |= AT(*grid, grid->side - 1 - bit, 8) << bit;
    else word |= AT(*grid, 8, grid->side - 15 + bit) << bit;
  }
  return word;
}

// Reads one codeword more than the symbol has, which holds any squares that are left over.
static void read_codewords(const Grid *grid, int mask, uint8_t codewords[MAX_CODEWORDS + 1]) {
  memset(codewords, 0, MAX_CODEWORDS + 1);
  int bit = 0;
  for (int right = grid->side - 1; right > 0; right -= right == 8 ? 3 : 2) {
    for (int step = 0; step < 2 * grid->side; step++) {
      int x = right - step % 2, y = (right + 1) & 2 ? step / 2 : grid->side - 1 - step / 2;
      if (!is_data(grid, x, y)) continue;
      codewords[bit / 8] |= (AT(*grid, x, y) ^ is_masked(mask, x, y)) << (7 - bit % 8);
      bit++;
    }
  }
}

static int times_two_to_the(int power, int value) {
  while (power-- > 0) value = value & 0x80 ? (value << 1) ^ 0x11D : value << 1;
  return value;
}

// Checks a picture, and a white border of some width around it, as far as that's in the grid.
static void expect_picture(const Grid *grid, int left, int top, const char *const rows[], int size, int border) {
  for (int y = -border; y < size + border; y++) {
    for (int x = -border; x < size + border; x++) {
      if (left + x < 0 || left + x >= grid->side || top + y < 0 || top + y >= grid->side) continue;
      bool is_black = 0 <= x && x < size && 0 <= y && y < size && rows[y][x] == '#';
      EXPECT(AT(*grid, left + x, top + y) == is_black);
    }
  }
}

static void expect_patterns(const Grid *grid) {
  expect_picture(grid, 0, 0, finder, 7, 1);
  expect_picture(grid, grid->side - 7, 0, finder, 7, 1);
  expect_picture(grid, 0, grid->side - 7, finder, 7, 1);

  int center = alignment_centers[version_index(grid)];
  if (center > 0) expect_picture(grid, center - 2, center - 2, alignment, 5, 0);

  // The timing patterns start and end with black, and one square beside the format marks is black.
  for (int at = 8; at < grid->side - 8; at++) {
    EXPECT(AT(*grid, at, 6) == (at % 2 == 0) && AT(*grid, 6, at) == (at % 2 == 0));
  }
  EXPECT(AT(*grid, 8, grid->side - 8) == 1);
}

typedef struct {
  uint8_t bytes[MAX_TEXT + 1];
  int size;
} Text;

typedef struct {
  uint8_t codewords[MAX_CODEWORDS];
  int bit_count, next_bit;
} Stream;

static int data_bit_count(int version, int level) {
  return 8 * (codeword_counts[version] - parity_counts[version][level]);
}

static int take_bits(Stream *stream, int width) {
  EXPECT(stream->next_bit + width <= stream->bit_count);
  int number = 0;
  for (; width > 0; width--, stream->next_bit++) {
    number = 2 * number + (stream->codewords[stream->next_bit / 8] >> (7 - stream->next_bit % 8) & 1);
  }
  return number;
}

static void append(Text *text, int byte) {
  EXPECT(text->size < MAX_TEXT);
  text->bytes[text->size++] = (uint8_t)byte;
}

// Reads a group of characters that's packed as one number.
static void read_group(Stream *stream, Text *text, int width, int size, int radix) {
  int number = take_bits(stream, width), unit = 1;
  for (int at = 0; at < size; at++) unit *= radix;
  EXPECT(number < unit);
  for (unit /= radix; unit > 0; unit /= radix) append(text, alphanumerics[number / unit % radix]);
}

// Returns the text in a symbol's data, and checks the terminator and the padding after it.
static Text read_text(Stream *stream) {
  Text text = {0};
  for (int mode; stream->bit_count - stream->next_bit >= 4 && (mode = take_bits(stream, 4)) != 0;) {
    if (mode == 1) {
      for (int left = take_bits(stream, 10); left > 0; left -= 3) {
        read_group(stream, &text, left == 1 ? 4 : left == 2 ? 7 : 10, left < 3 ? left : 3, 10);
      }
    } else if (mode == 2) {
      for (int left = take_bits(stream, 9); left > 0; left -= 2) {
        read_group(stream, &text, left == 1 ? 6 : 11, left < 2 ? left : 2, 45);
      }
    } else {
      EXPECT(mode == 4);
      for (int left = take_bits(stream, 8); left > 0; left--) append(&text, take_bits(stream, 8));
    }
  }

  EXPECT(take_bits(stream, (stream->bit_count - stream->next_bit) % 8) == 0);
  for (int pad = 0; stream->next_bit < stream->bit_count; pad++) {
    EXPECT(take_bits(stream, 8) == (pad % 2 == 0 ? 0xEC : 0x11));
  }
  return text;
}

// Checks every square of a symbol: its patterns, format marks, parity and text. Returns its mask.
static int expect_standard(const Grid *grid, cartons_Level level, const Text *text) {
  expect_patterns(grid);

  int mask = 0, version = version_index(grid), blocks = block_counts[version][level];
  while (mask < 8 && format_words[level][mask] != format_word(grid, 0)) mask++;
  EXPECT(mask < 8 && format_word(grid, 1) == format_word(grid, 0));

  uint8_t codewords[MAX_CODEWORDS + 1];
  read_codewords(grid, mask, codewords);
  EXPECT(codewords[codeword_counts[version]] == 0);
  for (int block = 0; block < blocks; block++) {
    for (int root = 0; root < parity_counts[version][level] / blocks; root++) {
      int value = 0;
      for (int at = block; at < codeword_counts[version]; at += blocks) {
        value = times_two_to_the(root, value) ^ codewords[at];
      }
      EXPECT(value == 0);
    }
  }

  // The blocks take turns in the symbol, and follow one another in the data.
  Stream stream = {.bit_count = data_bit_count(version, level)};
  int data_size = stream.bit_count / 8;
  for (int at = 0; at < data_size; at++) {
    stream.codewords[at % blocks * (data_size / blocks) + at / blocks] = codewords[at];
  }
  Text found = read_text(&stream);
  EXPECT(found.size == text->size && memcmp(found.bytes, text->bytes, text->size) == 0);
  return mask;
}

// Returns the fewest bits that hold a text, by trying every first segment of each of its endings.
static int fewest_bits(const Text *text) {
  int fewest[MAX_TEXT + 1] = {0};
  for (int start = text->size - 1; start >= 0; start--) {
    bool are_digits = true, are_alphanumeric = true;
    fewest[start] = INT_MAX;
    for (int count = 1; start + count <= text->size; count++) {
      are_digits &= memchr(alphanumerics, text->bytes[start + count - 1], 10) != NULL;
      are_alphanumeric &= memchr(alphanumerics, text->bytes[start + count - 1], 45) != NULL;
      int width = are_digits         ? 14 + 10 * (count / 3) + (int[]){0, 4, 7}[count % 3]
                  : are_alphanumeric ? 13 + 11 * (count / 2) + 6 * (count % 2)
                                     : 12 + 8 * count;
      if (width + fewest[start + count] < fewest[start]) fewest[start] = width + fewest[start + count];
    }
  }
  return fewest[0];
}

typedef struct {
  int side, level;
} Choice;

// Returns the strongest level that fits and its smallest size, or a side of 0 if none fits.
static Choice best_choice(const Text *text, int permitted_side) {
  int bit_count = fewest_bits(text);
  for (int level = 3; level >= 0; level--) {
    for (int version = 0; version < 4 && 21 + 4 * version <= permitted_side; version++) {
      if (bit_count <= data_bit_count(version, level)) return (Choice){21 + 4 * version, level};
    }
  }
  return (Choice){0};
}

typedef struct {
  int wrong_squares, wrong_codewords, unsure_squares, unsure_codewords, spare;
  bool is_within_capacity;
} Damage;

static bool can_take(int version, int level, int unsure, int wrong) {
  int parity = parity_counts[version][level] / block_counts[version][level];
  return unsure + wrong <= capacities[version][level] || unsure + 2 * wrong <= parity - 3;
}

static Damage measure_damage(const Grid *clean, const Grid *scuffed, cartons_Level level) {
  Damage damage = {.spare = INT_MAX};
  Grid wrong = {.side = clean->side}, unsure = wrong;
  for (int at = 0; at < clean->side * clean->side; at++) {
    damage.unsure_squares += unsure.squares[at] = scuffed->squares[at] == UNSURE;
    damage.wrong_squares += wrong.squares[at] = scuffed->squares[at] == !clean->squares[at];
  }
  for (int copy = 0; copy < 2; copy++) {
    damage.is_within_capacity |=
        __builtin_popcount(format_word(&unsure, copy)) + 2 * __builtin_popcount(format_word(&wrong, copy)) <= 6;
  }

  // These all have the same mask on them, so a codeword with no square set is the same as a blank's.
  uint8_t blank[MAX_CODEWORDS + 1], wrong_bits[MAX_CODEWORDS + 1], unsure_bits[MAX_CODEWORDS + 1];
  read_codewords(&(Grid){.side = clean->side}, 0, blank);
  read_codewords(&wrong, 0, wrong_bits);
  read_codewords(&unsure, 0, unsure_bits);

  int version = version_index(clean), blocks = block_counts[version][level];
  for (int block = 0; block < blocks; block++) {
    int unsure_count = 0, wrong_count = 0, spare = -1;
    for (int at = block; at < codeword_counts[version]; at += blocks) {
      if (unsure_bits[at] != blank[at]) unsure_count++;
      else if (wrong_bits[at] != blank[at]) wrong_count++;
    }
    while (can_take(version, level, unsure_count, wrong_count + spare + 1)) spare++;

    damage.unsure_codewords += unsure_count;
    damage.wrong_codewords += wrong_count;
    if (spare < damage.spare) damage.spare = spare;
    if (spare < 0) damage.is_within_capacity = false;
  }
  return damage;
}

// ---- The packhouse ----

// This adds up all that the library asks for, even what it has freed again.
static size_t bytes_asked;

// No call asks for more than this, whatever its input.
enum { MAX_BYTES_ASKED = 2 * 1000 * 1000 };

static void *counted_malloc(size_t size) { return bytes_asked += size, malloc(size); }
static void *counted_calloc(size_t size) { return bytes_asked += size, calloc(size, 1); }
static void *counted_realloc(void *block, size_t size) { return bytes_asked += size, realloc(block, size); }

static const cartons_Allocator counted = {counted_malloc, counted_calloc, counted_realloc, free};

static int below(int limit) {
  static uint64_t state = 2027;
  state = state * 6364136223846793005u + 1442695040888963407u;
  return (int)((state >> 33) % (uint64_t)limit);
}

// The last two kinds are those that the camera notices.
enum { WASHED, SMEARED, SPECKLED, WET, DAMP, KIND_COUNT };

// A patch of the label is washed white, smeared black or speckled, or all or some of it is unsure.
static void scuff(Grid *grid, int kind_count) {
  int left = below(grid->side), top = below(grid->side), kind = below(kind_count);
  int right = left + below(12), bottom = top + below(12);
  for (int y = top; y <= bottom && y < grid->side; y++) {
    for (int x = left; x <= right && x < grid->side; x++) {
      AT(*grid, x, y) = kind == SPECKLED ? below(2) : kind == WET ? UNSURE : kind == DAMP ? below(3) : kind;
    }
  }
}

static void turn_clockwise(Grid *grid) {
  Grid before = *grid;
  for (int y = 0; y < grid->side; y++) {
    for (int x = 0; x < grid->side; x++) AT(*grid, grid->side - 1 - y, x) = AT(before, x, y);
  }
}

static bool same_bytes(cartons_U8List a, cartons_U8List b) {
  return a.size == b.size && memcmp(a.data, b.data, a.size) == 0;
}

static bool looks_like_date(int number) {
  int year = number / 10000, month = number / 100 % 100, day = number % 100;
  bool is_leap = year % 4 == 0 && (year % 100 != 0 || year % 400 == 0);
  int days[12] = {31, 28 + is_leap, 31, 30, 31, 30, 31, 31, 30, 31, 30, 31};
  return 1000 <= year && year <= 9999 && 1 <= month && month <= 12 && 1 <= day && day <= days[month - 1];
}

static Text text_of(const cartons_Record *carton) {
  Text text = {0};
  for (size_t at = 0; at < carton->orchard.size; at++) append(&text, carton->orchard.data[at]);
  append(&text, ':');
  for (size_t at = 0; at < carton->grade.size; at++) append(&text, carton->grade.data[at]);

  char date[40];
  cartons_Date packed = carton->packed;
  snprintf(date, sizeof date, ":%04d%02d%02d", (int)packed.year, (int)packed.month, (int)packed.day);
  for (const char *digit = date; *digit != 0; digit++) append(&text, *digit);
  if (carton->number == 0) return text;

  char number[40];
  snprintf(number, sizeof number, looks_like_date((int)carton->number) ? ":0%d" : ":%d", (int)carton->number);
  for (const char *digit = number; *digit != 0; digit++) append(&text, *digit);
  return text;
}

// This has any count of digits, and is often a date or nearly one.
static int some_number(void) {
  if (below(4) == 0) return 10000 * (1 + below(10999)) + 100 * below(14) + below(33);
  int limit = 10;
  for (int digits = below(9); digits > 0; digits--) limit *= 10;
  return 1 + below(limit - 1);
}

static int repaired_counts[4][4], refused_counts[4][4];

// This is by version, and then by mask.
static int mask_counts[4][8];

static void try_label(const cartons_Record *carton, const Text *text, const cartons_Symbol *symbol, int kind_count) {
  Grid clean = {.side = (int)symbol->side};
  EXPECT(symbol->squares.size == (size_t)(clean.side * clean.side));
  memcpy(clean.squares, symbol->squares.data, symbol->squares.size);
  mask_counts[version_index(&clean)][expect_standard(&clean, symbol->level, text)]++;

  Grid sampled = clean;
  for (int count = below(6); count > 0; count--) scuff(&sampled, kind_count);
  Damage damage = measure_damage(&clean, &sampled, symbol->level);
  int quarter_turns = below(4);
  for (int turn = 0; turn < quarter_turns; turn++) turn_clockwise(&sampled);

  bytes_asked = 0;
  cartons_ScanOrDecodeError result = cartons_decode((cartons_Bytes){sampled.squares, symbol->squares.size}, sampled.side);
  EXPECT(bytes_asked <= MAX_BYTES_ASKED);
  if (result.kind == cartons_ScanOrDecodeError_failed) {
    EXPECT(!damage.is_within_capacity && result.failed == cartons_DecodeError_unreadable);
    refused_counts[version_index(&clean)][symbol->level]++;
    return;
  }

  cartons_Scan *scan = &result.ok;
  EXPECT(damage.is_within_capacity);
  EXPECT(same_bytes(scan->record.orchard, carton->orchard) && same_bytes(scan->record.grade, carton->grade));
  EXPECT(memcmp(&scan->record.packed, &carton->packed, sizeof carton->packed) == 0);
  EXPECT(scan->record.number == carton->number);
  EXPECT(scan->text.size == (size_t)text->size && memcmp(scan->text.data, text->bytes, text->size) == 0);
  EXPECT(scan->level == symbol->level && scan->quarter_turns == quarter_turns);
  EXPECT(scan->repaired_squares == damage.wrong_squares && scan->repaired_codewords == damage.wrong_codewords);
  EXPECT(scan->unsure_squares == damage.unsure_squares && scan->unsure_codewords == damage.unsure_codewords);
  EXPECT(scan->spare == damage.spare);
  repaired_counts[version_index(&clean)][symbol->level]++;
  cartons_drop_Scan(scan);
}

static void test_scuffed_labels(int count, int kind_count, bool are_numbered) {
  memset(repaired_counts, 0, sizeof repaired_counts);
  memset(refused_counts, 0, sizeof refused_counts);

  static const char *const alphabets[] = {"0123456789", "ABCDEFGH 0123-:", "abcdefgh \xC3\xB4\xFF",
                                          "0123456789ABCDEFGHIJKLMNOPQRSTUVWXYZ $%*+-./:", "01234567890123456789Aa"};
  while (count > 0) {
    uint8_t orchard[180], grade[] = {'1' + below(3), 'A'};
    size_t size = 1 + below(1 + below(sizeof orchard));
    const char *alphabet = alphabets[below(5)];
    for (size_t at = 0; at < size; at++) orchard[at] = alphabet[below(strlen(alphabet))];
    cartons_Record carton = {{orchard, size, 0}, {grade, 1 + below(2), 0}, {below(10000), 1 + below(12), 1 + below(28)}, 0};
    if (are_numbered) carton.number = some_number();

    int permitted_side = 21 + below(16);
    Text text = text_of(&carton);
    Choice best = best_choice(&text, permitted_side);
    cartons_SymbolOrEncodeError result = cartons_encode(&carton, permitted_side);
    if (result.kind == cartons_SymbolOrEncodeError_failed) {
      EXPECT(best.side == 0 && result.failed == cartons_EncodeError_too_long);
      continue;
    }
    EXPECT(result.ok.side <= permitted_side);
    EXPECT(result.ok.side == best.side && (int)result.ok.level == best.level);
    try_label(&carton, &text, &result.ok, kind_count);
    cartons_drop_Symbol(&result.ok);
    count--;
  }

  // Even the shortest record is too long for the smallest size at the highest level.
  for (int version = 0; version < 4; version++) {
    for (int level = 0; level < (version == 0 ? 3 : 4); level++) {
      EXPECT(repaired_counts[version][level] > 0 && refused_counts[version][level] > 0);
    }
    for (int mask = 0; mask < 8; mask++) EXPECT(mask_counts[version][mask] > 0);
  }
}

static uint64_t checksum_of_labels(bool are_numbered) {
  static const char *const formats[] = {"D%d-07", "%d", "M\xC3\xB4reson blok %d", "A:1:20270108:%d"};
  static const char *const grades[] = {"1A", "Klas 1", "20270108"};
  uint64_t checksum = 0;
  for (int count = 0; count < 1200; count++) {
    char orchard[40];
    size_t size = (size_t)snprintf(orchard, sizeof orchard, formats[count % 4], count * count);
    const char *grade = grades[count % 3];
    cartons_Record carton = {.orchard = {(uint8_t *)orchard, size, 0},
                             .grade = {(uint8_t *)grade, strlen(grade), 0},
                             .packed = {2027, 1 + count % 11, 1 + count % 28},
                             .number = are_numbered ? 1 + count * count * count / 2 : 0};

    cartons_SymbolOrEncodeError written = cartons_encode(&carton, 21 + count % 13);
    checksum = 31 * checksum + (written.kind == cartons_SymbolOrEncodeError_ok);
    if (written.kind == cartons_SymbolOrEncodeError_failed) continue;
    for (size_t at = 0; at < written.ok.squares.size; at++) checksum = 31 * checksum + written.ok.squares.data[at];
    cartons_drop_Symbol(&written.ok);
  }
  return checksum;
}

// The first checksum is from the library as it was before records had numbers, and the second is from
// the first that had them.
static void test_labels_never_change(void) {
  EXPECT(checksum_of_labels(false) == 0xD9F4BC9ABE295903u);
  EXPECT(checksum_of_labels(true) == 0xE1C8C6451BFDA314u);
}

static void test_bad_arguments_fail_without_aborting(void) {
  cartons_Record carton = {0};
  cartons_SymbolOrEncodeError written = cartons_encode(&carton, 33);
  EXPECT(written.kind == cartons_SymbolOrEncodeError_failed && written.failed == cartons_EncodeError_no_orchard);

  carton.orchard = carton.grade = (cartons_U8List){(uint8_t[]){'1'}, 1, 0};
  carton.packed = (cartons_Date){INT64_MAX, INT64_MIN, INT64_MAX};
  written = cartons_encode(&carton, 33);
  EXPECT(written.kind == cartons_SymbolOrEncodeError_failed && written.failed == cartons_EncodeError_bad_date);

  carton.packed = (cartons_Date){2027, 1, 8};
  for (int end = 0; end < 2; end++) {
    carton.number = end == 0 ? INT64_MIN : INT64_MAX;
    written = cartons_encode(&carton, 33);
    EXPECT(written.kind == cartons_SymbolOrEncodeError_failed && written.failed == cartons_EncodeError_bad_number);
  }

  cartons_ScanOrDecodeError read = cartons_decode((cartons_Bytes){NULL, 0}, INT64_MIN);
  EXPECT(read.kind == cartons_ScanOrDecodeError_failed && read.failed == cartons_DecodeError_bad_size);
}

// ---- Memory ----

// Returns the memory that it took to refuse a record.
static size_t memory_to_refuse(cartons_Record carton, int permitted_side, cartons_EncodeError why) {
  bytes_asked = 0;
  cartons_SymbolOrEncodeError written = cartons_encode(&carton, permitted_side);
  EXPECT(written.kind == cartons_SymbolOrEncodeError_failed && written.failed == why);
  return bytes_asked;
}

static void test_huge_input_takes_no_memory(void) {
  size_t size = 500 * 1000 * 1000;
  cartons_U8List huge = {calloc(size, 1), size, 0}, small = {(uint8_t *)"1A", 2, 0}, empty = {0};
  cartons_Date day = {2027, 1, 8}, no_day = {2027, 2, 29};
  EXPECT(huge.data != NULL);

  // This shows that the counting works.
  bytes_asked = 0;
  cartons_SymbolOrEncodeError fits = cartons_encode(&(cartons_Record){small, small, day, 0}, 33);
  EXPECT(fits.kind == cartons_SymbolOrEncodeError_ok && bytes_asked >= fits.ok.squares.size);
  cartons_drop_Symbol(&fits.ok);

  EXPECT(memory_to_refuse((cartons_Record){huge, small, day, 0}, 33, cartons_EncodeError_too_long) == 0);
  EXPECT(memory_to_refuse((cartons_Record){small, huge, day, 0}, 33, cartons_EncodeError_too_long) == 0);
  EXPECT(memory_to_refuse((cartons_Record){huge, small, day, 20270109}, 33, cartons_EncodeError_too_long) == 0);

  // Every other error comes before too_long.
  EXPECT(memory_to_refuse((cartons_Record){empty, huge, day, 0}, 33, cartons_EncodeError_no_orchard) == 0);
  EXPECT(memory_to_refuse((cartons_Record){huge, empty, day, 0}, 33, cartons_EncodeError_no_grade) == 0);
  EXPECT(memory_to_refuse((cartons_Record){huge, small, no_day, 0}, 33, cartons_EncodeError_bad_date) == 0);
  EXPECT(memory_to_refuse((cartons_Record){huge, small, day, -1}, 33, cartons_EncodeError_bad_number) == 0);
  EXPECT(memory_to_refuse((cartons_Record){huge, small, day, 0}, 20, cartons_EncodeError_side_too_small) == 0);
  huge.data[size - 1] = ':';
  EXPECT(memory_to_refuse((cartons_Record){small, huge, day, 0}, 33, cartons_EncodeError_colon_in_grade) == 0);

  bytes_asked = 0;
  cartons_ScanOrDecodeError read = cartons_decode((cartons_Bytes){huge.data, size}, 33);
  EXPECT(read.kind == cartons_ScanOrDecodeError_failed && read.failed == cartons_DecodeError_bad_size);
  EXPECT(bytes_asked == 0);
  free(huge.data);
}

// The costliest records are those that are just short enough to be spelled in bits.
static void test_memory_is_bounded_at_every_length(int number) {
  uint8_t orchard[2 * MAX_TEXT];
  for (const char *character = "7Kk"; *character != 0; character++) {
    memset(orchard, *character, sizeof orchard);
    for (size_t size = 1; size <= sizeof orchard; size++) {
      bytes_asked = 0;
      cartons_Record carton = {{orchard, size, 0}, {orchard, 1, 0}, {2027, 1, 8}, number};
      cartons_SymbolOrEncodeError written = cartons_encode(&carton, 33);
      EXPECT(bytes_asked <= MAX_BYTES_ASKED);
      if (written.kind == cartons_SymbolOrEncodeError_ok) cartons_drop_Symbol(&written.ok);
    }
  }
}

int main(void) {
  cartons_use_allocator(&counted);
  test_huge_input_takes_no_memory();
  test_memory_is_bounded_at_every_length(0);
  test_memory_is_bounded_at_every_length(999999999);
  test_scuffed_labels(4000, SPECKLED + 1, false);
  test_scuffed_labels(4000, KIND_COUNT, false);
  test_scuffed_labels(4000, KIND_COUNT, true);
  test_labels_never_change();
  test_bad_arguments_fail_without_aborting();
  return 0;
}
