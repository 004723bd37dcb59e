// Checks what crosses between C and the library.
#include <stdio.h>
#include <stdlib.h>
#include "dish.h"

#define EXPECT(is_true) \
  do { \
    if (!(is_true)) { \
      printf("FAILED at line %d: %s\n", __LINE__, #is_true); \
      exit(1); \
    } \
  } while (0)

static dish_Mount station(void) {
  dish_Axis axis = {
    .travel = {.min = -90000, .max = 360000},
    .max_speed = 6000,
    .max_acceleration = 3000,
    .slack = 20,
    .frame = {.frequency = 3000, .damping = 100, .wind_bend = 40, .max_bend = 300},
  };
  dish_Mount mount = {.azimuth = axis, .elevation = axis, .half_beamwidth = 100};
  mount.elevation.travel = (dish_Span){.min = 5000, .max = 90000};
  mount.storm = (dish_Storm){
    .position = {.azimuth = 0, .elevation = 90000},
    .retreat_wind = 25000,
    .calm_wind = 15000,
    .calm_seconds = 30,
  };
  return mount;
}

static const dish_Position start = {.azimuth = 300000, .elevation = 30000};

static dish_Dish new_dish(void) {
  dish_Mount mount = station();
  dish_DishOrBadMount made = dish_Dish_new(&mount, &start);
  EXPECT(made.kind == dish_DishOrBadMount_ok);
  return made.ok;
}

static void test_bad_mounts(void) {
  dish_Mount mount = station();
  mount.elevation.travel.max = 0;
  dish_DishOrBadMount made = dish_Dish_new(&mount, &start);
  EXPECT(made.kind == dish_DishOrBadMount_failed && made.failed == dish_BadMount_no_elevation_travel);

  // A number that's out of its range stops the call.
  mount = station();
  mount.azimuth.max_speed = 0;
  EXPECT(dish_TRY(NULL, made = dish_Dish_new(&mount, &start)) != dish_RETURNED);
}

static void test_plan(void) {
  dish_Dish dish = new_dish();
  EXPECT(dish_Dish_position(&dish).azimuth == 300000 && dish_Dish_cable_twist(&dish) == 165000);

  dish_Direction pass[] = {{359000, 30000}, {360000, 30000}, {1000, 30000}};
  dish_Plan plan = dish_Dish_plan(&dish, (dish_DirectionSlice){pass, 3});
  EXPECT(plan.fits && plan.starting_turn == -1 && plan.azimuths.size == 3);
  EXPECT(plan.azimuths.data[0] == -1000 && plan.azimuths.data[2] == 1000);
  dish_drop_Plan(&plan);
}

int main(void) {
  test_bad_mounts();
  test_plan();
}
