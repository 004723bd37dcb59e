// A small scheduler. It predicts five passes of a satellite in low orbit, makes up the wind, and
// prints how the dish copes with each. Then it tries two of them on a dish that may tip.
#include <inttypes.h>
#include <math.h>
#include <stdio.h>
#include "dish.h"

enum { DEGREE = 1000, METER_PER_SECOND = 1000, LEAD_IN = 120, LONGEST_PASS = 900 };

static const dish_Mount mount = {
  .azimuth = {
    .travel = {.min = -190 * DEGREE, .max = 190 * DEGREE},
    .max_speed = 6 * DEGREE,
    .max_acceleration = 3 * DEGREE,
    .slack = 30,
    .frame = {.frequency = 3000, .damping = 50, .wind_bend = 60, .max_bend = 500},
  },
  .elevation = {
    .travel = {.min = 3 * DEGREE, .max = 92 * DEGREE},
    .max_speed = 3 * DEGREE,
    .max_acceleration = 3 * DEGREE,
    .slack = 20,
    .frame = {.frequency = 4000, .damping = 50, .wind_bend = 50, .max_bend = 500},
  },
  .half_beamwidth = 150,
  .storm = {
    .position = {.azimuth = 0, .elevation = 90 * DEGREE},
    .retreat_wind = 22 * METER_PER_SECOND,
    .calm_wind = 18 * METER_PER_SECOND,
    .calm_seconds = 60,
  },
};

typedef struct {
  const char *name;
  double nearest_bearing;  // Which way the satellite is when it's nearest, in degrees.
  double offset;           // How far its ground track then is from the dish, in kilometers.
  double squall;           // The wind's peak, 200 seconds into the pass, in meters a second.
} Booking;

static int64_t millidegrees(double radians) { return llround(radians * 180 / M_PI * DEGREE); }

// Lists where a satellite 550 km up is in each second that it's above 5 degrees, and returns how
// many there are. The orbit is a circle, and the Earth doesn't turn.
static size_t predict(const Booking *booking, dish_Direction *pass) {
  const double earth = 6371, orbit = earth + 550, period = 5730;
  double tilt = booking->offset / earth;
  size_t size = 0;
  for (int second = -LONGEST_PASS / 2; second < LONGEST_PASS / 2; second++) {
    double angle = 2 * M_PI * second / period;
    double along = orbit * sin(angle);
    double across = orbit * cos(angle) * sin(tilt);
    double up = orbit * cos(angle) * cos(tilt) - earth;
    int64_t azimuth = millidegrees(booking->nearest_bearing * M_PI / 180 + atan2(along, across));
    int64_t elevation = millidegrees(atan2(up, hypot(along, across)));
    if (elevation < 5 * DEGREE) continue;
    pass[size++] = (dish_Direction){(azimuth + 360 * DEGREE) % (360 * DEGREE), elevation};
  }
  return size;
}

// A westerly breeze, with a squall on top.
static dish_Wind wind_at(const Booking *booking, int second) {
  double speed = fmax(5, booking->squall * exp(-pow((second - 200) / 60.0, 2)));
  return (dish_Wind){.speed = llround(speed * METER_PER_SECOND), .from = 270 * DEGREE};
}

static const char *const reasons[] = {
  [dish_Reason_storm] = "sheltering from a storm",
  [dish_Reason_travel_limit] = "held at a travel limit",
  [dish_Reason_unwinding] = "unwinding the cables",
  [dish_Reason_slewing] = "slewing to the satellite",
  [dish_Reason_outrun] = "outrun",
  [dish_Reason_gear_slack] = "slack in the gears",
  [dish_Reason_flexing] = "flexing",
  [dish_Reason_crossing] = "crossing the zenith",
};

static void print_report(const char *name, const dish_Report *report) {
  double worst_error = 0, most_twist = 0;
  for (size_t i = 0; i < report->seconds.size; i++) {
    const dish_Second *second = &report->seconds.data[i];
    if (!second->lost.is_some) worst_error = fmax(worst_error, second->pointing_error);
    most_twist = fmax(most_twist, fabs((double)second->cable_twist));
  }

  printf("%s: tracked %" PRId64 " of %zu s\n", name, report->tracked_seconds, report->seconds.size);
  const dish_Plan *plan = &report->plan;
  printf("  starts %son turn %" PRId64 " and %s, with up to %.0f degrees of cable twist\n",
         plan->starts_tipped ? "tipped " : "", plan->starting_turn, plan->fits ? "fits" : "can't fit",
         most_twist / DEGREE);
  if (plan->crossing.is_some) {
    dish_Crossing crossing = plan->crossing.value;
    printf("  crosses the zenith from %" PRId64 " to %" PRId64 " s\n", crossing.start,
           crossing.start + crossing.length);
  }
  printf("  at most %.3f degrees off while tracking\n", worst_error / DEGREE);

  for (size_t i = 0; i < report->losses.size; i++) {
    dish_Loss loss = report->losses.data[i];
    printf("  lost from %" PRId64 " to %" PRId64 " s: %s\n", loss.start, loss.end, reasons[loss.reason]);
  }

  for (size_t i = 0; i < report->retreats.size; i++) {
    dish_Retreat retreat = report->retreats.data[i];
    printf("  retreated from %" PRId64 " to %" PRId64 " s", retreat.start, retreat.end);
    if (retreat.stowed_at.is_some) printf(", and was stowed at %" PRId64 " s", retreat.stowed_at.value);
    printf("\n");
  }
}

static bool run(dish_Dish *dish, const Booking *booking) {
  dish_Direction pass[LONGEST_PASS];
  dish_Wind lead_in[LEAD_IN], winds[LONGEST_PASS];
  size_t size = predict(booking, pass);
  for (int i = 0; i < LEAD_IN; i++) lead_in[i] = wind_at(booking, i - LEAD_IN);
  for (size_t i = 0; i < size; i++) winds[i] = wind_at(booking, (int)i);

  // With dish_Dish_follow, a number that's out of range would end the program.
  dish_Report report;
  if (dish_try_Dish_follow(NULL, dish, (dish_WindSlice){lead_in, LEAD_IN}, (dish_DirectionSlice){pass, size},
                           (dish_WindSlice){winds, size}, &report) != dish_RETURNED) {
    fprintf(stderr, "%s was refused: %s\n", booking->name, dish_stopped());
    return false;
  }

  print_report(booking->name, &report);
  dish_drop_Report(&report);
  return true;
}

static bool run_all(const dish_Mount *chosen, const Booking *bookings, size_t count) {
  dish_DishOrBadMount made = dish_Dish_new(chosen, &chosen->storm.position);
  if (made.kind == dish_DishOrBadMount_failed) {
    fprintf(stderr, "The mount was refused, with dish_BadMount %d.\n", made.failed);
    return false;
  }

  bool is_ok = true;
  for (size_t i = 0; i < count; i++) is_ok &= run(&made.ok, &bookings[i]);
  dish_drop_Dish(&made.ok);
  return is_ok;
}

int main(void) {
  const Booking bookings[] = {
    {"Low in the east", 90, 900, 0},
    {"Across the north", 0, 600, 0},
    {"Nearly overhead", 270, 10, 0},
    {"Across the south", 180, 600, 0},
    {"Through a squall", 20, 900, 25},
  };
  bool is_ok = run_all(&mount, bookings, sizeof bookings / sizeof *bookings);

  dish_Mount tipping = mount;
  tipping.elevation.travel.max = 177 * DEGREE;
  tipping.may_tip = true;
  const Booking again[] = {
    {"Nearly overhead, if it may tip", 270, 10, 0},
    {"Across the south, if it may tip", 180, 600, 0},
  };
  is_ok &= run_all(&tipping, again, sizeof again / sizeof *again);
  return is_ok ? 0 : 1;
}
