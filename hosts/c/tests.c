// Tests the library as a C program sees it.
#include <stdio.h>
#include <stdlib.h>
#include <string.h>
#include <time.h>

#include "dips.h"

#define COUNT(array) (sizeof(array) / sizeof *(array))
#define EXPECT(condition)                                               \
  do {                                                                  \
    if (!(condition)) {                                                 \
      fprintf(stderr, "%s:%d: %s\n", __FILE__, __LINE__, #condition);   \
      exit(1);                                                          \
    }                                                                   \
  } while (0)

// Each track has a pothole, and a drain crosses both at station 7.
static const int32_t left[] = {0, 0, -30, -40, 0, 0, 0, -60, 0, 0};
static const int32_t right[] = {0, -20, 0, 0, 0, 0, 0, -60, 0, 0};
static const dips_Mark drain[] = {{.first = 7, .last = 7}};
static const dips_Survey road = {
    .spacing_mm = 250,
    .left = {left, COUNT(left)},
    .right = {right, COUNT(right)},
    .marks = {drain, COUNT(drain)},
};

static const dips_Rules rules = {
    .straightedge_mm = 3000,
    .tolerance_mm = 2,
    .min_depth_mm = 10,
    .merge_within_mm = 500,
    .patch_width_mm = 400,
};

// These are plan_road's rules. They leave may_split and danger_depth_mm at zero.
static const dips_Rules usual_rules = {
    .straightedge_mm = 3000,
    .tolerance_mm = 3,
    .min_depth_mm = 15,
    .merge_within_mm = 750,
    .patch_width_mm = 600,
};

static void test_gaps_are_written_to_our_buffer(void) {
  uint32_t gaps[COUNT(left)];
  dips_MutableU32Slice buffer = {gaps, COUNT(gaps)};
  EXPECT(dips_write_gaps(&road, dips_Side_left, 2000, buffer).kind == dips_NothingOrProblem_ok);

  const uint32_t expected[] = {0, 0, 30, 40, 0, 0, 0, 0, 0, 0};
  EXPECT(memcmp(gaps, expected, sizeof gaps) == 0);
}

static void test_a_mark_can_be_in_one_track(void) {
  dips_Mark right_drain = {.first = 7, .last = 7, .only_in = {true, dips_Side_right}};
  dips_Survey survey = road;
  survey.marks.data = &right_drain;

  uint32_t gaps[COUNT(left)];
  dips_MutableU32Slice buffer = {gaps, COUNT(gaps)};
  EXPECT(dips_write_gaps(&survey, dips_Side_left, 2000, buffer).kind == dips_NothingOrProblem_ok);
  EXPECT(gaps[7] == 60);
  EXPECT(dips_write_gaps(&survey, dips_Side_right, 2000, buffer).kind == dips_NothingOrProblem_ok);
  EXPECT(gaps[1] == 20 && gaps[7] == 0);
}

static void test_a_mark_is_passable_only_if_we_say_so(void) {
  const int32_t heights[] = {0, 0, 0, -80, 90, 90, 0};
  dips_Mark bump = {.first = 4, .last = 5};
  dips_Survey survey = {
      .spacing_mm = 250,
      .left = {heights, COUNT(heights)},
      .right = {heights, COUNT(heights)},
      .marks = {&bump, 1},
  };

  uint32_t gaps[COUNT(heights)];
  dips_MutableU32Slice buffer = {gaps, COUNT(gaps)};
  const uint32_t hidden[COUNT(heights)] = {0}, found[] = {0, 0, 0, 80, 0, 0, 0};
  EXPECT(dips_write_gaps(&survey, dips_Side_left, 3000, buffer).kind == dips_NothingOrProblem_ok);
  EXPECT(memcmp(gaps, hidden, sizeof gaps) == 0);

  bump.is_passable = true;
  EXPECT(dips_write_gaps(&survey, dips_Side_left, 3000, buffer).kind == dips_NothingOrProblem_ok);
  EXPECT(memcmp(gaps, found, sizeof gaps) == 0);
}

// The proofs take these for granted, so they have to be caught as the call is made.
static void test_a_misuse_is_caught(void) {
  uint32_t gaps[COUNT(left)] = {99};
  dips_MutableU32Slice buffer = {gaps, COUNT(gaps)};
  EXPECT(dips_TRY(NULL, dips_write_gaps(&road, 2, 2000, buffer)) == dips_PANICKED);

  // If this mark were taken to be in neither track, its drain would be filled.
  dips_Mark in_no_track = {.first = 7, .last = 7, .only_in = {true, 2}};
  dips_Survey survey = road;
  survey.marks.data = &in_no_track;
  dips_Load load = {.bags = 2, .bag_ml = 5000};
  EXPECT(dips_TRY(NULL, dips_plan(&survey, &rules, &load)) == dips_PANICKED);

  survey = road;
  survey.left.data = (const int32_t *)gaps;
  EXPECT(dips_TRY(NULL, dips_write_gaps(&survey, dips_Side_left, 2000, buffer)) == dips_PANICKED);
  EXPECT(gaps[0] == 99);
}

static void test_a_refusal_leaves_our_buffer_alone(void) {
  dips_Mark marks[] = {drain[0], {.first = 9, .last = 10}};
  dips_Survey mistyped = road;
  mistyped.marks = (dips_MarkSlice){marks, COUNT(marks)};

  uint32_t gaps[COUNT(left)] = {99};
  dips_MutableU32Slice buffer = {gaps, COUNT(gaps)};
  dips_NothingOrProblem result = dips_write_gaps(&mistyped, dips_Side_left, 2000, buffer);
  EXPECT(result.kind == dips_NothingOrProblem_failed);
  EXPECT(result.failed.kind == dips_Problem_bad_mark && result.failed.bad_mark == 1);
  EXPECT(gaps[0] == 99);
}

static bool is_problem(dips_Problem problem, int kind, const char *words) {
  dips_Str why = dips_Problem_message(&problem);
  char message[200];
  snprintf(message, sizeof message, "%.*s", (int)why.size, why.data);
  return problem.kind == kind && strstr(message, words);
}

typedef struct {
  dips_Survey road;
  dips_Rules rules;
  dips_Load load;
} Request;

// Spoils a sound request by one change, and expects this kind of problem, with these words.
#define EXPECT_REFUSAL(change, kind_name, words)                             \
  do {                                                                       \
    Request bad = {road, rules, {.bags = 2, .bag_ml = 5000}};                \
    change;                                                                  \
    dips_PlanOrProblem result = dips_plan(&bad.road, &bad.rules, &bad.load); \
    EXPECT(result.kind == dips_PlanOrProblem_failed);                        \
    EXPECT(is_problem(result.failed, dips_Problem_##kind_name, words));      \
  } while (0)

static void test_each_refusal_says_what_is_wrong(void) {
  const dips_Mark backward = {.first = 3, .last = 2};
  const int32_t abyss[COUNT(left)] = {INT32_MAX, INT32_MIN, INT32_MAX};
  EXPECT_REFUSAL(bad.road.right.size--, uneven_tracks, "numbers of stations");
  EXPECT_REFUSAL(bad.road.spacing_mm = 0, bad_spacing, "the spacing must");
  EXPECT_REFUSAL(bad.road.marks.data = &backward, bad_mark, "a mark");
  EXPECT_REFUSAL(bad.rules.straightedge_mm = 499, straightedge_too_short, "the straightedge");
  EXPECT_REFUSAL(bad.rules.tolerance_mm = 10, bad_depths, "the tolerance");
  EXPECT_REFUSAL(bad.rules.merge_within_mm = -1, bad_merge_distance, "the merging distance");
  EXPECT_REFUSAL(bad.rules.patch_width_mm = 0, bad_patch_width, "the patch width");
  EXPECT_REFUSAL(bad.rules.danger_depth_mm = 9, bad_danger_depth, "the danger depth");
  EXPECT_REFUSAL(bad.load.bags = -1, bad_load, "the number of bags");
  EXPECT_REFUSAL(bad.load.bag_ml = 0, bad_load, "a bag's volume");
  EXPECT_REFUSAL(bad.road.left.data = abyss, too_large, "64 bits");

  uint32_t gaps[COUNT(left) + 1];
  dips_MutableU32Slice too_long = {gaps, COUNT(gaps)};
  dips_NothingOrProblem written = dips_write_gaps(&road, dips_Side_left, 2000, too_long);
  EXPECT(written.kind == dips_NothingOrProblem_failed);
  EXPECT(is_problem(written.failed, dips_Problem_wrong_buffer_size, "the buffer"));
}

static void test_the_deeper_pothole_gets_the_bags(void) {
  dips_Load load = {.bags = 2, .bag_ml = 5000};
  dips_PlanOrProblem result = dips_plan(&road, &rules, &load);
  EXPECT(result.kind == dips_PlanOrProblem_ok);
  EXPECT(result.ok.patches.size == 2 && result.ok.bags_used == 2);

  dips_Patch deep = result.ok.patches.data[0], shallow = result.ok.patches.data[1];
  EXPECT(deep.side == dips_Side_left && deep.first == 2 && deep.last == 3 && deep.is_chosen);
  EXPECT(deep.depth_mm == 40 && deep.volume_ml == 7000 && deep.bags == 2 && deep.usefulness == 2500);
  EXPECT(shallow.side == dips_Side_right && !shallow.is_chosen);

  const int32_t filled[] = {0, 0, 0, 0, 0, 0, 0, -60, 0, 0};
  EXPECT(result.ok.left.size == COUNT(left) && result.ok.right.size == COUNT(right));
  EXPECT(memcmp(result.ok.left.data, filled, sizeof filled) == 0);
  EXPECT(memcmp(result.ok.right.data, right, sizeof right) == 0);
  dips_drop_Plan(&result.ok);
}

// 50 km with a station every 50 mm, a pothole every 2 m, and a drain every 100 m.
enum { LONG_ROAD = 1000000, HOLE_EVERY = 40, DRAIN_EVERY = 2000 };

static void test_a_long_road(int32_t bags) {
  static int32_t heights[LONG_ROAD];
  static dips_Mark drains[LONG_ROAD / DRAIN_EVERY];
  for (int at = 0; at < LONG_ROAD; at++) {
    bool is_in_hole = at % HOLE_EVERY >= 20 && at % HOLE_EVERY < 28;
    heights[at] = 2 * at - (is_in_hole ? 15 + at / HOLE_EVERY % 61 : 0);
    if (at % DRAIN_EVERY == 0) {
      heights[at] -= 90;
      drains[at / DRAIN_EVERY] = (dips_Mark){.first = at, .last = at};
    }
  }

  dips_Survey survey = {
      .spacing_mm = 50,
      .left = {heights, LONG_ROAD},
      .right = {heights, LONG_ROAD},
      .marks = {drains, COUNT(drains)},
  };
  dips_Load load = {.bags = bags, .bag_ml = 5000};
  dips_PlanOrProblem result = dips_plan(&survey, &rules, &load);
  EXPECT(result.kind == dips_PlanOrProblem_ok);
  EXPECT(result.ok.patches.size == 2 * LONG_ROAD / HOLE_EVERY);

  // Many of the holes take one bag, so no bag is spare unless every hole is filled.
  int64_t needed = 0;
  for (size_t i = 0; i < result.ok.patches.size; i++) needed += result.ok.patches.data[i].bags;
  EXPECT(result.ok.bags_used == (needed < bags ? needed : bags));

  int64_t raised_mm = 0;
  for (int at = 0; at < LONG_ROAD; at++) {
    int32_t by_left = result.ok.left.data[at] - heights[at];
    int32_t by_right = result.ok.right.data[at] - heights[at];
    EXPECT(by_left >= 0 && by_right >= 0);
    if (at % DRAIN_EVERY == 0) EXPECT(by_left == 0 && by_right == 0);
    raised_mm += by_left + by_right;
  }
  EXPECT(raised_mm * survey.spacing_mm * rules.patch_width_mm <= (int64_t)bags * load.bag_ml * 1000);
  dips_drop_Plan(&result.ok);
}

// 50 km of slope, with a speed bump every 2 m and a hole at the one station after each.
static void test_a_long_road_of_speed_bumps(void) {
  static int32_t heights[LONG_ROAD];
  static dips_Mark bumps[LONG_ROAD / HOLE_EVERY];
  for (int at = 0; at < LONG_ROAD; at++) heights[at] = 2 * at;
  for (size_t i = 0; i < COUNT(bumps); i++) {
    int64_t first = (int64_t)i * HOLE_EVERY + 10;
    bumps[i] = (dips_Mark){.first = first, .last = first + 9, .is_passable = true};
    for (int64_t at = first; at <= bumps[i].last; at++) heights[at] += 90;
    heights[bumps[i].last + 1] -= 80;
  }

  dips_Survey survey = {
      .spacing_mm = 50,
      .left = {heights, LONG_ROAD},
      .right = {heights, LONG_ROAD},
      .marks = {bumps, COUNT(bumps)},
  };
  dips_Load load = {.bags = INT32_MAX, .bag_ml = 5000};
  dips_PlanOrProblem result = dips_plan(&survey, &rules, &load);
  EXPECT(result.kind == dips_PlanOrProblem_ok && result.ok.patches.size == 2 * COUNT(bumps));
  for (int at = 0; at < LONG_ROAD; at++) {
    int32_t filled = heights[at] + (at % HOLE_EVERY == 20 ? 80 : 0);
    EXPECT(result.ok.left.data[at] == filled && result.ok.right.data[at] == filled);
  }
  dips_drop_Plan(&result.ok);
}

// Returns the usefulness of a plan for a road that's all washboard, with one deep hole on the right.
static int64_t usefulness_on_washboard(int stations, dips_Load load, bool may_split) {
  static int32_t shallow[LONG_ROAD], holed[LONG_ROAD];
  for (int at = 0; at < stations; at++) shallow[at] = holed[at] = at % 2 ? -30 : 0;
  holed[stations / 2 + 1] = -120;

  dips_Survey survey = {.spacing_mm = 250, .left = {shallow, stations}, .right = {holed, stations}};
  dips_Rules how = usual_rules;
  if (may_split) how.may_split = true;
  dips_PlanOrProblem result = dips_plan(&survey, &how, &load);
  EXPECT(result.kind == dips_PlanOrProblem_ok);

  int64_t usefulness = 0;
  for (size_t i = 0; i < result.ok.patches.size; i++) {
    dips_Patch patch = result.ok.patches.data[i];
    EXPECT(patch.is_split == (may_split && patch.side == dips_Side_right));
    if (patch.is_chosen) usefulness += patch.usefulness;
  }
  dips_drop_Plan(&result.ok);
  return usefulness;
}

static void test_a_long_row_is_split_quickly_and_only_if_we_say_so(void) {
  dips_Load load = {.bags = 60, .bag_ml = 11000};
  clock_t start = clock();
  EXPECT(usefulness_on_washboard(4001, load, true) == 142200);
  EXPECT(clock() - start < 10 * CLOCKS_PER_SEC);
  EXPECT(usefulness_on_washboard(4001, load, false) == 0);

  // The same load is spread over 50 km, and then passed as loose material.
  EXPECT(usefulness_on_washboard(200001, load, true) == 142200);
  EXPECT(usefulness_on_washboard(200001, (dips_Load){.bags = 660000, .bag_ml = 1}, true) == 142200);
}

// Expects a plan to have this usefulness, and returns whether it fills the one deep dip on the right.
// The washboard on the left is more useful for its bags.
static bool is_deep_dip_filled(int stations, int32_t danger_depth_mm, int64_t usefulness) {
  static int32_t washboard[LONG_ROAD], holed[LONG_ROAD];
  const int32_t dip[] = {-10, -20, -80, -20, -10};
  for (int at = 0; at < stations; at++) washboard[at] = at % 2 ? -70 : 0;
  memcpy(holed + 2000, dip, sizeof dip);

  dips_Survey survey = {.spacing_mm = 250, .left = {washboard, stations}, .right = {holed, stations}};
  dips_Rules how = usual_rules;
  how.may_split = true;
  if (danger_depth_mm) how.danger_depth_mm = danger_depth_mm;
  dips_Load load = {.bags = 60, .bag_ml = 11000};
  dips_PlanOrProblem result = dips_plan(&survey, &how, &load);
  EXPECT(result.kind == dips_PlanOrProblem_ok && result.ok.bags_used == load.bags);

  for (size_t i = 0; i < result.ok.patches.size; i++) {
    if (result.ok.patches.data[i].is_chosen) usefulness -= result.ok.patches.data[i].usefulness;
  }
  EXPECT(usefulness == 0);
  bool is_filled = result.ok.right.data[2002] == 0;
  dips_drop_Plan(&result.ok);
  return is_filled;
}

static void test_a_dangerous_dip_is_filled_quickly_and_only_if_we_say_so(void) {
  clock_t start = clock();
  EXPECT(is_deep_dip_filled(4001, 80, 294000 + 7400));
  EXPECT(clock() - start < 10 * CLOCKS_PER_SEC);
  EXPECT(!is_deep_dip_filled(4001, 0, 303800));

  // The same load is spread over 50 km, and then all 100,001 dips are dangerous.
  EXPECT(is_deep_dip_filled(200001, 80, 294000 + 7400));
  EXPECT(is_deep_dip_filled(200001, 70, 294000 + 7400));
}

// The left track is washboard that's all dangerous, and its deepest hole is at station 3,001.
static void test_a_short_load_goes_quickly_to_the_deepest_hole(int stations) {
  static int32_t washboard[LONG_ROAD], level[LONG_ROAD];
  for (int at = 0; at < stations; at++) washboard[at] = at % 2 ? -100 : 0;
  washboard[3001] = -130;

  dips_Survey survey = {.spacing_mm = 250, .left = {washboard, stations}, .right = {level, stations}};
  dips_Rules how = usual_rules;
  how.may_split = true;
  how.danger_depth_mm = 90;
  dips_Load load = {.bags = 60, .bag_ml = 11000};
  clock_t start = clock();
  dips_PlanOrProblem result = dips_plan(&survey, &how, &load);
  EXPECT(clock() - start < 10 * CLOCKS_PER_SEC);
  EXPECT(result.kind == dips_PlanOrProblem_ok && result.ok.bags_used == load.bags);

  for (int at = 1; at < stations; at += 2) {
    EXPECT((result.ok.left.data[at] == 0) == (at <= 83 || at == 3001));
  }
  dips_drop_Plan(&result.ok);
}

// Returns the bags that a plan uses, if it can be made in `limit` bytes.
static int32_t bags_used_within(size_t limit, dips_Survey survey, dips_Rules how, dips_Load load) {
  dips_Heap heap = {.limit = limit};
  static dips_PlanOrProblem result;
  EXPECT(dips_TRY(&heap, result = dips_plan(&survey, &how, &load)) == dips_RETURNED);
  EXPECT(result.kind == dips_PlanOrProblem_ok);
  EXPECT(dips_TRY(&heap, dips_drop_Plan(&result.ok)) == dips_RETURNED);
  return result.ok.bags_used;
}

// Bags of a milliliter are accepted. Here they make 5 cubic meters, for 2 km of road with 2,000
// uneven potholes.
static void test_a_loose_load_takes_little_memory(void) {
  enum { STATIONS = 40000 };
  static int32_t heights[STATIONS];
  for (int at = 0; at < STATIONS; at++) {
    int hole = at / HOLE_EVERY;
    if (at % HOLE_EVERY >= 20 && at % HOLE_EVERY < 24 + hole % 9) {
      heights[at] = -(15 + hole % 61 + at % 7);
    }
  }

  dips_Survey survey = {.spacing_mm = 50, .left = {heights, STATIONS}, .right = {heights, STATIONS}};
  dips_Load load = {.bags = 5000000, .bag_ml = 1};
  EXPECT(bags_used_within(64 << 20, survey, rules, load) == load.bags);
}

// Returns a number below `limit`, from the same sequence on every machine.
static int draw(int limit) {
  static uint64_t state = 1;
  state = state * 6364136223846793005u + 1442695040888963407u;
  return (int)((state >> 33) % (uint64_t)limit);
}

// README.md says to pass loose material in tenths of a liter. It takes the heights of both tracks,
// one after the other, of a road that would take far more time and memory in milliliters.
static void expect_quick_in_tenths(const int32_t *heights, int32_t spacing_mm, int32_t width_mm,
                                   bool may_split, int32_t liters) {
  size_t stations = 2000000 / spacing_mm;
  dips_Survey survey = {
      .spacing_mm = spacing_mm, .left = {heights, stations}, .right = {heights + stations, stations}};
  dips_Rules how = usual_rules;
  how.patch_width_mm = width_mm;
  how.may_split = may_split;
  dips_Load load = {.bags = 10 * liters, .bag_ml = 100};
  clock_t start = clock();
  EXPECT(bags_used_within(128 << 20, survey, how, load) == load.bags);
  EXPECT(clock() - start < 30 * CLOCKS_PER_SEC);
}

// 2 km with a pothole every 2 m in each track. They're 200 to 600 mm long, and about 40 mm deep.
static void test_like_potholes_in_tenths(int32_t spacing_mm, int32_t width_mm, int32_t liters) {
  static int32_t heights[LONG_ROAD];
  memset(heights, 0, sizeof heights);
  for (int hole = 0; hole < 2000; hole++) {
    int first = hole * 2000 / spacing_mm + 10, length = (200 + draw(401)) / spacing_mm;
    for (int at = first; at < first + length; at++) heights[at] = -39 - draw(3);
  }
  expect_quick_in_tenths(heights, spacing_mm, width_mm, false, liters);
}

// 2 km of waves that are 650 mm long, and whose depth drifts between 17 and 33 mm.
static void test_washboard_in_tenths(void) {
  static int32_t heights[2 * 40000];
  const int percents[] = {0, 6, 22, 44, 68, 87, 99, 99, 87, 68, 44, 22, 6};
  for (int at = 0; at < (int)COUNT(heights); at++) {
    int depth = 17 + abs(at % 4400 - 2200) * 16 / 2200;
    heights[at] = draw(3) - 1 - depth * percents[at % 13] / 100;
  }
  expect_quick_in_tenths(heights, 50, 457, true, 5000);
}

// The two holes take 1.4 and 0.4 billion bags, and only the deeper one is filled.
static void test_two_patches_take_little_memory_whatever_the_load(void) {
  dips_Rules wide = rules;
  wide.patch_width_mm = 80000000;
  dips_Load load = {.bags = 1500000000, .bag_ml = 1};
  EXPECT(bags_used_within(1 << 20, road, wide, load) == 1400000000);
}

// The proposed profile alone would take 8 MB.
static void test_running_out_of_memory_can_be_survived(void) {
  static int32_t flat[LONG_ROAD];
  dips_Survey survey = {.spacing_mm = 50, .left = {flat, LONG_ROAD}, .right = {flat, LONG_ROAD}};
  dips_Load load = {.bags = 2, .bag_ml = 5000};
  dips_Heap heap = {.limit = 1 << 20};
  EXPECT(dips_TRY(&heap, dips_plan(&survey, &rules, &load)) == dips_OUT_OF_MEMORY);
}

int main(void) {
  test_gaps_are_written_to_our_buffer();
  test_a_mark_can_be_in_one_track();
  test_a_mark_is_passable_only_if_we_say_so();
  test_a_misuse_is_caught();
  test_a_refusal_leaves_our_buffer_alone();
  test_each_refusal_says_what_is_wrong();
  test_the_deeper_pothole_gets_the_bags();
  test_a_loose_load_takes_little_memory();
  test_like_potholes_in_tenths(10, 457, 10000);
  test_like_potholes_in_tenths(50, 305, 5000);
  test_washboard_in_tenths();
  test_two_patches_take_little_memory_whatever_the_load();
  test_running_out_of_memory_can_be_survived();
  test_a_long_road(2000);
  test_a_long_road(INT32_MAX);
  test_a_long_road_of_speed_bumps();
  test_a_long_row_is_split_quickly_and_only_if_we_say_so();
  test_a_dangerous_dip_is_filled_quickly_and_only_if_we_say_so();
  test_a_short_load_goes_quickly_to_the_deepest_hole(4001);
  test_a_short_load_goes_quickly_to_the_deepest_hole(400001);
}
