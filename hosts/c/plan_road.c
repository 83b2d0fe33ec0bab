// Reads a survey from standard input, and prints this year's patches. They may be split if the word
// `split` follows the number of bags.
//
// Each line is a station: the left and right heights in millimeters, and then `bump` or `drain` if
// one crosses the road there. The straightedge passes over a bump, but not over a drain. A line is
// skipped if it's empty, has only spaces, or has # alone as its first word. Any other is refused,
// as is one with a carriage return anywhere but at its end.
#include <errno.h>
#include <inttypes.h>
#include <stdio.h>
#include <stdlib.h>
#include <string.h>

#include "dips.h"

enum { SPACING_MM = 250, BAG_ML = 11000 };

static const dips_Rules usual_rules = {
    .straightedge_mm = 3000,
    .tolerance_mm = 3,
    .min_depth_mm = 15,
    .merge_within_mm = 750,
    .patch_width_mm = 600,
};

typedef struct {
  int32_t *left, *right;
  dips_Mark *marks;
  size_t station_count, mark_count, capacity;
} Road;

static void *resize(void *block, size_t bytes) {
  block = realloc(block, bytes);
  if (!block) {
    fputs("out of memory\n", stderr);
    exit(1);
  }
  return block;
}

static bool parse_number(const char *word, int32_t *number) {
  if (!word) return false;
  char *end;
  errno = 0;
  long value = strtol(word, &end, 10);
  if (errno || end == word || *end || value < INT32_MIN || value > INT32_MAX) return false;
  *number = (int32_t)value;
  return true;
}

// Returns false if the line is neither a station nor one to skip.
static bool read_line(Road *road, char *line, size_t size) {
  if (size > 0 && line[size - 1] == '\n') line[--size] = 0;
  if (size > 0 && line[size - 1] == '\r') line[--size] = 0;

  // A zero byte would hide the rest of the line, which may mark a drain. So would a comment that
  // seems to end at a carriage return.
  if (memchr(line, 0, size) || memchr(line, '\r', size)) return false;

  // A spreadsheet's row is a station even if it has only tabs, or begins with #N/A.
  if (strspn(line, " ") == size) return true;
  const char *blanks = " \t";
  const char *first_word = strtok(line, blanks);
  if (first_word && !strcmp(first_word, "#")) return true;

  int32_t left, right;
  if (!parse_number(first_word, &left) || !parse_number(strtok(NULL, blanks), &right)) return false;
  const char *mark = strtok(NULL, blanks);
  if (mark && ((strcmp(mark, "bump") && strcmp(mark, "drain")) || strtok(NULL, blanks))) return false;

  if (road->station_count == road->capacity) {
    road->capacity = 2 * road->capacity + 64;
    road->left = resize(road->left, road->capacity * sizeof *road->left);
    road->right = resize(road->right, road->capacity * sizeof *road->right);
    road->marks = resize(road->marks, road->capacity * sizeof *road->marks);
  }

  int64_t station = (int64_t)road->station_count++;
  road->left[station] = left;
  road->right[station] = right;
  if (mark) {
    road->marks[road->mark_count++] =
        (dips_Mark){.first = station, .last = station, .is_passable = !strcmp(mark, "bump")};
  }
  return true;
}

static bool read_road(Road *road) {
  char *line = NULL;
  size_t capacity = 0;
  ssize_t size;
  bool is_good = true;
  for (long number = 1; is_good && (size = getline(&line, &capacity, stdin)) >= 0; number++) {
    is_good = read_line(road, line, (size_t)size);
    if (!is_good) fprintf(stderr, "line %ld: expected LEFT RIGHT [bump|drain]\n", number);
  }
  free(line);

  if (is_good && !feof(stdin)) {
    perror("can't read the survey");
    return false;
  }
  return is_good;
}

static bool print_plan(const Road *road, int32_t bags, bool may_split) {
  dips_Survey survey = {
      .spacing_mm = SPACING_MM,
      .left = {road->left, road->station_count},
      .right = {road->right, road->station_count},
      .marks = {road->marks, road->mark_count},
  };
  dips_Rules rules = usual_rules;
  rules.may_split = may_split;
  dips_Load load = {.bags = bags, .bag_ml = BAG_ML};
  dips_PlanOrProblem result = dips_plan(&survey, &rules, &load);
  if (result.kind == dips_PlanOrProblem_failed) {
    dips_Str why = dips_Problem_message(&result.failed);
    fprintf(stderr, "%.*s\n", (int)why.size, why.data);
    return false;
  }

  puts("track   from m     to m  depth mm   liters  bags");
  for (size_t i = 0; i < result.ok.patches.size; i++) {
    const dips_Patch *patch = &result.ok.patches.data[i];
    printf("%-5s %8.2f %8.2f %9" PRIu32 " %8.1f %5" PRId64 "  %s%s\n",
           patch->side == dips_Side_left ? "left" : "right", patch->first * SPACING_MM / 1000.0,
           patch->last * SPACING_MM / 1000.0, patch->depth_mm, patch->volume_ml / 1000.0,
           patch->bags, patch->is_chosen ? "fill" : "leave", patch->is_split ? " (split)" : "");
  }
  printf("%" PRId32 " of %" PRId32 " bags used\n", result.ok.bags_used, bags);

  dips_drop_Plan(&result.ok);

  // The flush can succeed after an earlier write has failed.
  if (fflush(stdout) != 0 || ferror(stdout)) {
    fputs("can't write the plan\n", stderr);
    return false;
  }
  return true;
}

int main(int argc, char **argv) {
  int32_t bags;
  bool may_split = argc == 3 && !strcmp(argv[2], "split");
  if ((argc != 2 && !may_split) || !parse_number(argv[1], &bags)) {
    fputs("usage: plan_road BAGS [split] < SURVEY\n", stderr);
    return 2;
  }

  Road road = {0};
  bool is_done = read_road(&road) && print_plan(&road, bags, may_split);
  free(road.left);
  free(road.right);
  free(road.marks);
  return is_done ? 0 : 1;
}
