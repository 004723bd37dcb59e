// Checks what crosses between C and the library.
#include <stdio.h>
#include <stdlib.h>
#include <string.h>
#include "dish.h"

#define EXPECT(is_true) \
  do { \
    if (!(is_true)) { \
      printf("FAILED at line %d: %s\n", __LINE__, #is_true); \
      exit(1); \
    } \
  } while (0)

static dish_Mount station(void) {
  dish_Axis axis = {
    .travel = {.min = -90000, .max = 360000},
    .max_speed = 6000,
    .max_acceleration = 3000,
    .slack = 20,
    .frame = {.frequency = 3000, .damping = 100, .wind_bend = 40, .max_bend = 300},
  };
  dish_Mount mount = {.azimuth = axis, .elevation = axis, .half_beamwidth = 100};
  mount.elevation.travel = (dish_Span){.min = 5000, .max = 90000};
  mount.storm = (dish_Storm){
    .position = {.azimuth = 0, .elevation = 90000},
    .retreat_wind = 25000,
    .calm_wind = 15000,
    .calm_seconds = 30,
  };
  return mount;
}

static const dish_Position start = {.azimuth = 300000, .elevation = 30000};

static dish_Dish new_dish(void) {
  dish_Mount mount = station();
  dish_DishOrBadMount made = dish_Dish_new(&mount, &start);
  EXPECT(made.kind == dish_DishOrBadMount_ok);
  return made.ok;
}

static void test_bad_mounts(void) {
  dish_Mount mount = station();
  mount.elevation.travel.max = 0;
  dish_DishOrBadMount made = dish_Dish_new(&mount, &start);
  EXPECT(made.kind == dish_DishOrBadMount_failed && made.failed == dish_BadMount_no_elevation_travel);

  mount = station();
  mount.may_tip = true;
  made = dish_Dish_new(&mount, &start);
  EXPECT(made.kind == dish_DishOrBadMount_failed && made.failed == dish_BadMount_no_room_to_tip);

  // A number that's out of its range stops the call.
  mount = station();
  mount.azimuth.max_speed = 0;
  EXPECT(dish_try_Dish_new(NULL, &mount, &start, &made) != dish_RETURNED);
}

static void test_plan(void) {
  dish_Dish dish = new_dish();
  EXPECT(dish_Dish_position(&dish).azimuth == 300000 && dish_Dish_cable_twist(&dish) == 165000);

  dish_Direction pass[] = {{359000, 30000}, {360000, 30000}, {1000, 30000}};
  dish_Plan plan = dish_Dish_plan(&dish, (dish_DirectionSlice){pass, 3});
  EXPECT(plan.fits && plan.starting_turn == -1 && plan.azimuths.size == 3);
  EXPECT(plan.azimuths.data[0] == -1000 && plan.azimuths.data[2] == 1000);
  EXPECT(plan.elevations.size == 3 && plan.elevations.data[2] == 30000);
  EXPECT(!plan.starts_tipped && !plan.crossing.is_some);
  dish_drop_Plan(&plan);
}

// A call with a bad prediction, or the wrong number of winds, is stopped before the dish has moved.
static void test_bad_passes(void) {
  dish_Dish dish = new_dish();
  dish_Direction pass[] = {{0, 30000}, {360001, 30000}};
  dish_Wind winds[] = {{30000, 0}, {30000, 0}};
  dish_WindSlice two_winds = {winds, 2};
  dish_DirectionSlice bad = {pass, 2}, too_short = {pass, 1};
  dish_Report report;
  EXPECT(dish_try_Dish_follow(NULL, &dish, two_winds, bad, two_winds, &report) != dish_RETURNED);
  EXPECT(dish_try_Dish_follow(NULL, &dish, two_winds, too_short, two_winds, &report) != dish_RETURNED);
  EXPECT(strstr(dish_stopped(), "winds.size == pass.size"));
  EXPECT(dish_Dish_position(&dish).azimuth == start.azimuth && !dish_Dish_is_sheltering(&dish));
}

// Follows a satellite that stays still for 100 seconds, with this many winds.
static dish_TryStatus follow_still(dish_Heap *heap, dish_Dish *dish, size_t wind_count, dish_Report *report) {
  static dish_Direction pass[100];
  static dish_Wind calm[300];
  for (int at = 0; at < 100; at++) pass[at] = (dish_Direction){100000, 10000};
  return dish_try_Dish_follow(heap, dish, (dish_WindSlice){calm, 300}, (dish_DirectionSlice){pass, 100},
                              (dish_WindSlice){calm, wind_count}, report);
}

static void test_refusal_with_no_heap_keeps_reports(void) {
  dish_Dish dish = new_dish();
  dish_Report kept, later;
  EXPECT(follow_still(NULL, &dish, 100, &kept) == dish_RETURNED && kept.seconds.size == 100);
  dish_Second seconds[100];
  memcpy(seconds, kept.seconds.data, sizeof seconds);

  EXPECT(follow_still(NULL, &dish, 99, &later) == dish_PANICKED);
  EXPECT(follow_still(NULL, &dish, 100, &later) == dish_RETURNED && later.tracked_seconds == 100);
  EXPECT(later.seconds.data != kept.seconds.data && memcmp(seconds, kept.seconds.data, sizeof seconds) == 0);
  dish_drop_Report(&kept);
  dish_drop_Report(&later);
}

static void test_refusal_loses_its_heap(void) {
  dish_Dish dish = new_dish();
  dish_Heap heap = {0}, fresh = {0};
  dish_Report report;
  EXPECT(follow_still(&heap, &dish, 100, &report) == dish_RETURNED && heap.size > 0);
  dish_Position before = dish_Dish_position(&dish);

  EXPECT(follow_still(&heap, &dish, 99, &report) == dish_PANICKED && heap.size == 0);
  EXPECT(follow_still(&heap, &dish, 100, &report) == dish_HEAP_LOST);

  EXPECT(dish_Dish_position(&dish).azimuth == before.azimuth);
  EXPECT(follow_still(&fresh, &dish, 100, &report) == dish_RETURNED && report.tracked_seconds == 100);
  dish_free_heap(&fresh);
}

// The satellite circles the dish once an hour for a whole day, and there's one gust at noon.
static void test_a_whole_day(void) {
  enum { DAY = 86400 };
  static dish_Direction pass[DAY];
  static dish_Wind winds[DAY];
  for (int at = 0; at < DAY; at++) {
    pass[at] = (dish_Direction){(start.azimuth + at * 100) % 360000, start.elevation};
    winds[at] = (dish_Wind){at == DAY / 2 ? 30000 : 5000, 0};
  }

  dish_Dish dish = new_dish();
  dish_Report report = dish_Dish_follow(&dish, (dish_WindSlice){winds, 120}, (dish_DirectionSlice){pass, DAY},
                                        (dish_WindSlice){winds, DAY});
  EXPECT(!report.plan.fits && report.seconds.size == DAY);
  EXPECT(report.retreats.size == 1 && report.retreats.data[0].start == DAY / 2);

  int64_t lost = 0, unwinds = 0;
  for (size_t i = 0; i < report.losses.size; i++) {
    dish_Loss loss = report.losses.data[i];
    lost += loss.end - loss.start;
    unwinds += loss.reason == dish_Reason_unwinding;
  }
  EXPECT(report.tracked_seconds + lost == DAY);

  // It starts at -60 degrees and has to end by 360, which takes 23 unwinds of about a minute each.
  EXPECT(unwinds == 23 && lost < 25 * 62);

  for (int at = 0; at < DAY; at++) {
    dish_Position position = report.seconds.data[at].position;
    EXPECT(-90000 <= position.azimuth && position.azimuth <= 360000);
    EXPECT(5000 <= position.elevation && position.elevation <= 90000);
  }
  dish_drop_Report(&report);
}

// The satellite takes a whole day to go from east to west, straight through the zenith.
static void test_a_whole_day_that_crosses(void) {
  enum { DAY = 86400, NOON = DAY / 2 };
  static dish_Direction pass[DAY];
  static dish_Wind winds[DAY];
  for (int at = 0; at < DAY; at++) pass[at] = (dish_Direction){at < NOON ? 90000 : 270000, 90000 - abs(at - NOON)};

  dish_Mount mount = station();
  mount.azimuth.travel = (dish_Span){.min = 180000, .max = 360000};
  mount.elevation.travel.max = 180000;
  mount.storm.position.azimuth = 180000;
  mount.may_tip = true;
  dish_DishOrBadMount made = dish_Dish_new(&mount, &start);
  EXPECT(made.kind == dish_DishOrBadMount_ok);

  dish_Report report = dish_Dish_follow(&made.ok, (dish_WindSlice){winds, 120}, (dish_DirectionSlice){pass, DAY},
                                        (dish_WindSlice){winds, DAY});
  dish_Plan plan = report.plan;
  EXPECT(plan.fits && plan.starts_tipped && plan.starting_turn == 0 && plan.crossing.is_some);
  EXPECT(plan.crossing.value.start == NOON - 1 && plan.crossing.value.length == 3);
  EXPECT(plan.azimuths.data[0] == 270000 && plan.elevations.data[0] == 90000 + NOON);
  EXPECT(report.tracked_seconds == DAY);
  dish_drop_Report(&report);
}

// The satellite rises in the south and stays there all day, where only a tipped dish can see it.
static void test_a_whole_day_that_tips_without_fitting(void) {
  enum { DAY = 86400 };
  static dish_Direction pass[DAY];
  static dish_Wind winds[DAY];
  for (int at = 0; at < DAY; at++) pass[at] = (dish_Direction){120000 + at, at < 600 ? 100 * at : 60000};

  dish_Mount mount = station();
  mount.azimuth.travel = (dish_Span){.min = -90000, .max = 90000};
  mount.elevation.travel = (dish_Span){.min = 0, .max = 179000};
  mount.may_tip = true;
  dish_DishOrBadMount made = dish_Dish_new(&mount, &mount.storm.position);
  EXPECT(made.kind == dish_DishOrBadMount_ok);

  dish_Report report = dish_Dish_follow(&made.ok, (dish_WindSlice){winds, 120}, (dish_DirectionSlice){pass, DAY},
                                        (dish_WindSlice){winds, DAY});
  EXPECT(!report.plan.fits && report.plan.starts_tipped && !report.plan.crossing.is_some);

  // The elevation's motor stops 1.31 degrees above the far horizon, and the beam reaches 0.1 lower.
  EXPECT(report.losses.size == 1 && report.losses.data[0].reason == dish_Reason_travel_limit);
  EXPECT(report.losses.data[0].start == 0 && report.losses.data[0].end == 13);
  dish_drop_Report(&report);
}

// The park delay is a whole day, and the idle time comes an hour at a time.
static void test_parking_after_a_day(void) {
  enum { HOUR = 3600 };
  static dish_Wind calm[HOUR];
  dish_Mount mount = station();
  mount.park_delay = -1;
  dish_DishOrBadMount made;
  EXPECT(dish_try_Dish_new(NULL, &mount, &start, &made) != dish_RETURNED);

  mount.park_delay = 24 * HOUR;
  made = dish_Dish_new(&mount, &start);
  EXPECT(made.kind == dish_DishOrBadMount_ok);
  for (int hour = 0; hour < 25; hour++) {
    EXPECT(dish_Dish_position(&made.ok).azimuth == start.azimuth);
    dish_Report report = dish_Dish_follow(&made.ok, (dish_WindSlice){calm, HOUR}, (dish_DirectionSlice){NULL, 0},
                                          (dish_WindSlice){NULL, 0});
    EXPECT(report.retreats.size == 0 && !dish_Dish_is_sheltering(&made.ok));
    dish_drop_Report(&report);
  }

  // The elevation's motor stops short of its limit, and each gear trails by half of its slack.
  dish_Position parked = dish_Dish_position(&made.ok);
  EXPECT(parked.azimuth == 10 && parked.elevation == 89680);
}

int main(void) {
  test_bad_mounts();
  test_plan();
  test_bad_passes();
  test_refusal_with_no_heap_keeps_reports();
  test_refusal_loses_its_heap();
  test_a_whole_day();
  test_a_whole_day_that_crosses();
  test_a_whole_day_that_tips_without_fitting();
  test_parking_after_a_day();
}
