// Tests the library as a C program sees it.
#include <stdio.h>
#include <stdlib.h>
#include <string.h>

#include "dips.h"

#define COUNT(array) (sizeof(array) / sizeof *(array))
#define EXPECT(condition)                                               \
  do {                                                                  \
    if (!(condition)) {                                                 \
      fprintf(stderr, "%s:%d: %s\n", __FILE__, __LINE__, #condition);   \
      exit(1);                                                          \
    }                                                                   \
  } while (0)

// Each track has a pothole, and a drain crosses both at station 7.
static const int32_t left[] = {0, 0, -30, -40, 0, 0, 0, -60, 0, 0};
static const int32_t right[] = {0, -20, 0, 0, 0, 0, 0, -60, 0, 0};
static const dips_Mark drain[] = {{.first = 7, .last = 7}};
static const dips_Survey road = {
    .spacing_mm = 250,
    .left = {left, COUNT(left)},
    .right = {right, COUNT(right)},
    .marks = {drain, COUNT(drain)},
};

static void test_gaps_are_written_to_our_buffer(void) {
  uint32_t gaps[COUNT(left)];
  dips_MutableU32Slice buffer = {gaps, COUNT(gaps)};
  EXPECT(dips_write_gaps(&road, dips_Side_left, 2000, buffer).kind == dips_NothingOrProblem_ok);

  const uint32_t expected[] = {0, 0, 30, 40, 0, 0, 0, 0, 0, 0};
  EXPECT(memcmp(gaps, expected, sizeof gaps) == 0);
}

static void test_a_refusal_leaves_our_buffer_alone(void) {
  dips_Mark marks[] = {drain[0], {.first = 9, .last = 10}};
  dips_Survey mistyped = road;
  mistyped.marks = (dips_MarkSlice){marks, COUNT(marks)};

  uint32_t gaps[COUNT(left)] = {99};
  dips_MutableU32Slice buffer = {gaps, COUNT(gaps)};
  dips_NothingOrProblem result = dips_write_gaps(&mistyped, dips_Side_left, 2000, buffer);
  EXPECT(result.kind == dips_NothingOrProblem_failed);
  EXPECT(result.failed.kind == dips_Problem_bad_mark && result.failed.bad_mark == 1);
  EXPECT(gaps[0] == 99);
}

int main(void) {
  test_gaps_are_written_to_our_buffer();
  test_a_refusal_leaves_our_buffer_alone();
}
