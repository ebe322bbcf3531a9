// A small control program. It leaves a van in a siding, turns its train on a reversing loop, and
// picks the van up again with the engine's other end.
//
//                       RAMP -- SIDING --|         .--------.
//                      /                          /          |
//   |-- HEADSHUNT -- WEST ------- MAIN ------- EAST -- LOOP -'

#include "shorthand.h"
#include <inttypes.h>

// Each piece is a section of its own, with the same number.
enum { HEADSHUNT, WEST, RAMP, SIDING, MAIN, EAST, LOOP, PIECE_COUNT };
static const char *const names[] = {"headshunt", "west switch", "ramp", "siding", "main line", "east switch", "loop"};

enum { ENGINE = 60, NEAR_VAN = 1, FAR_VAN = 2 };
enum { CRAWL = 15, LINE_SPEED = 80 };
enum { THROW_TIME = 2000 };

static shunting_Railway railway;

// The control panel, which knows only what the railway has reported.
static struct {
  int64_t now;
  bool occupied[PIECE_COUNT];
  // The setting that each switch last arrived at. They all start out straight.
  shunting_Setting settings[PIECE_COUNT];
  int couplings, impacts;
} panel;

static void show(const shunting_Event *event) {
  const shunting_Report *report = &event->report;
  printf("%7.3f s  ", event->time / 1e3);
  switch (report->kind) {
  case shunting_Report_occupied:
    panel.occupied[report->occupied] = true;
    printf("%s occupied\n", names[report->occupied]);
    break;
  case shunting_Report_cleared:
    panel.occupied[report->cleared] = false;
    printf("%s clear\n", names[report->cleared]);
    break;
  case shunting_Report_switch_arrived:
    panel.settings[report->switch_arrived.piece] = report->switch_arrived.setting;
    printf("%s arrives %s\n", names[report->switch_arrived.piece],
           report->switch_arrived.setting == shunting_Setting_straight ? "straight" : "diverging");
    break;
  case shunting_Report_coupled:
    panel.couplings++;
    printf("car %" PRId64 " couples to car %" PRId64 "\n", report->coupled.car, report->coupled.other);
    break;
  case shunting_Report_uncoupled:
    printf("cars %" PRId64 " and %" PRId64 " uncouple\n", report->uncoupled.car, report->uncoupled.other);
    break;
  case shunting_Report_hard_impact:
    panel.impacts++;
    printf("HARD IMPACT: car %" PRId64 " at %.0f mm/s\n", report->hard_impact.car, report->hard_impact.speed / 1e3);
    break;
  case shunting_Report_derailed:
    printf("DERAILED: car %" PRId64 " at the %s\n", report->derailed.car, names[report->derailed.piece]);
    exit(1);
  }
}

// One cycle of the control program, which takes 20 ms.
static void cycle(void) {
  shunting_EventList events = MUST(shunting_Railway_advance(&railway, 20)).ok;
  for (size_t i = 0; i < events.size; i++) show(&events.data[i]);
  shunting_drop_EventList(&events);

  panel.now += 20;
  if (panel.now > 300000) {
    puts("The job should have been over by now.");
    exit(1);
  }
}

#define UNTIL(condition) while (!(condition)) cycle()

static void drive(int throttle) { MUST(shunting_Railway_set_throttle(&railway, ENGINE, throttle)); }

static bool is_standing(void) {
  shunting_Whereabouts place = MUST(shunting_Railway_whereabouts(&railway, ENGINE)).ok;
  bool result = place.speed == 0;
  shunting_drop_Whereabouts(&place);
  return result;
}

static int64_t piece_under_front(int64_t car) {
  shunting_Whereabouts place = MUST(shunting_Railway_whereabouts(&railway, car)).ok;
  int64_t piece = place.front.piece;
  shunting_drop_Whereabouts(&place);
  return piece;
}

static void halt(void) {
  drive(0);
  UNTIL(is_standing());
}

// A switch is still locked for a moment after its section clears, until the overhang is off it too.
// Once it's thrown, the train stops and waits for its report, since a motor that sticks sends none.
static void throw_and_wait(int piece, shunting_Setting setting) {
  for (;; cycle()) {
    shunting_NothingOrProblem result = shunting_Railway_set_switch(&railway, piece, setting);
    if (result.kind == shunting_NothingOrProblem_ok) break;
    if (result.failed.kind != shunting_Problem_switch_locked) refused("set_switch", &result.failed);
  }

  printf("%7.3f s  %s thrown\n", panel.now / 1e3, names[piece]);
  halt();
  UNTIL(panel.settings[piece] == setting);
}

static void announce(const char *job) {
  shunting_IntList cars = MUST(shunting_Railway_coupled_cars(&railway, ENGINE)).ok;
  printf("\n%s The train, from the engine's front:", job);
  for (size_t i = 0; i < cars.size; i++) printf(" %" PRId64, cars.data[i]);
  putchar('\n');
  shunting_drop_IntList(&cars);
}

static void build(void) {
  shunting_Piece pieces[] = {
    [HEADSHUNT] = PIECE(buffer_stop, 900, HEADSHUNT),
    [WEST] = FORK(points, 188.3, 185.5, WEST),
    [RAMP] = PIECE(ramp, 30, RAMP),
    [SIDING] = PIECE(buffer_stop, 540, SIDING),
    [MAIN] = PIECE(plain, 720, MAIN),
    [EAST] = FORK(points, 188.3, 185.5, EAST),
    [LOOP] = PIECE(plain, 2600, LOOP),
  };
  shunting_Join joins[] = {
    JOIN(HEADSHUNT, a, WEST, a), JOIN(WEST, c, RAMP, a), JOIN(RAMP, b, SIDING, a), JOIN(WEST, b, MAIN, a),
    JOIN(MAIN, b, EAST, a),      JOIN(EAST, b, LOOP, a), JOIN(LOOP, b, EAST, c),
  };
  shunting_Physics physics = shunting_Physics_h0();
  railway = MUST(shunting_Railway_new((shunting_PieceSlice){pieces, COUNT(pieces)},
                                      (shunting_JoinSlice){joins, COUNT(joins)}, &physics)).ok;
  MUST(shunting_Railway_set_throw_time(&railway, WEST, THROW_TIME));
  MUST(shunting_Railway_set_throw_time(&railway, EAST, THROW_TIME));

  shunting_Vehicle cars[] = {engine(ENGINE), van(NEAR_VAN), van(FAR_VAN)};
  shunting_Position start = {.piece = HEADSHUNT, .from = shunting_End_b, .distance = MM(400)};
  MUST(shunting_Railway_place(&railway, &start, (shunting_VehicleSlice){cars, COUNT(cars)}));
}

int main(void) {
  build();

  announce("Leave van 2 in the siding.");
  throw_and_wait(WEST, shunting_Setting_diverging);
  drive(CRAWL);
  UNTIL(piece_under_front(NEAR_VAN) == RAMP);
  MUST(shunting_Railway_set_ramp(&railway, RAMP, true));
  MUST(shunting_Railway_set_ramp(&railway, RAMP, false));
  UNTIL(piece_under_front(ENGINE) == RAMP);
  drive(-LINE_SPEED);
  throw_and_wait(WEST, shunting_Setting_straight);

  announce("Turn on the loop.");
  drive(LINE_SPEED);
  UNTIL(panel.occupied[LOOP]);
  throw_and_wait(EAST, shunting_Setting_diverging);
  drive(LINE_SPEED);
  UNTIL(!panel.occupied[LOOP] && panel.occupied[HEADSHUNT]);
  throw_and_wait(WEST, shunting_Setting_diverging);

  announce("Fetch van 2.");
  drive(-CRAWL);
  UNTIL(panel.couplings > 0);
  halt();

  announce("Go home, and forget to brake.");
  drive(LINE_SPEED);
  UNTIL(panel.impacts > 0);

  shunting_drop_Railway(&railway);
}
