// Tests what only a C caller can see: refusals, who owns memory, and the speed of a large layout.

#include "shorthand.h"
#include <string.h>
#include <time.h>

#define EXPECT(condition) \
  do { \
    if (!(condition)) { \
      fprintf(stderr, "%s:%d: failed: %s\n", __FILE__, __LINE__, #condition); \
      exit(1); \
    } \
  } while (0)

#define EXPECT_REFUSED(call, problem) \
  do { \
    __auto_type result = (call); \
    EXPECT(result.kind != 0 && result.failed.kind == shunting_Problem_##problem); \
  } while (0)

static shunting_RailwayOrProblem build(const shunting_Piece *pieces, size_t piece_count, const shunting_Join *joins,
                                       size_t join_count) {
  shunting_Physics physics = shunting_Physics_h0();
  return shunting_Railway_new((shunting_PieceSlice){pieces, piece_count}, (shunting_JoinSlice){joins, join_count}, &physics);
}

static shunting_NothingOrProblem place(shunting_Railway *railway, int64_t piece, int64_t distance,
                                       const shunting_Vehicle *cars, size_t count) {
  shunting_Position start = {.piece = piece, .from = shunting_End_a, .distance = distance};
  return shunting_Railway_place(railway, &start, (shunting_VehicleSlice){cars, count});
}

static void a_refusal_has_a_message(void) {
  shunting_Piece pieces[] = {PIECE(plain, 100, 1), PIECE(plain, 0, 1)};
  shunting_RailwayOrProblem result = build(pieces, 2, NULL, 0);
  EXPECT(result.kind == shunting_RailwayOrProblem_failed && result.failed.bad_piece == 1);

  const char expected[] = "piece 1 has an impossible length";
  shunting_Text message = shunting_Problem_message(&result.failed);
  EXPECT(message.size == strlen(expected) && memcmp(message.data, expected, message.size) == 0);
  shunting_drop_Text(&message);
}

static void wild_numbers_are_refused_without_a_crash(int64_t wild) {
  shunting_Piece pieces[] = {PIECE(plain, 500, 1), FORK(points, 200, 200, 1)};
  shunting_Join joins[] = {JOIN(0, a, wild, b)};
  EXPECT_REFUSED(build(pieces, 2, joins, 1), bad_join);

  shunting_Railway railway = MUST(build(pieces, 2, NULL, 0)).ok;
  shunting_Vehicle car = engine(1);
  EXPECT_REFUSED(place(&railway, wild, 0, &car, 1), bad_position);
  EXPECT_REFUSED(place(&railway, 0, wild, &car, 1), bad_position);
  MUST(place(&railway, 0, 0, &car, 1));

  int64_t axles[] = {wild, MM(50), wild};
  car = van(2);
  car.car.axles = (shunting_IntList){axles, COUNT(axles), 0};
  EXPECT_REFUSED(place(&railway, 0, MM(200), &car, 1), bad_car);

  EXPECT_REFUSED(shunting_Railway_set_throttle(&railway, 1, wild), bad_throttle);
  EXPECT_REFUSED(shunting_Railway_set_switch(&railway, wild, shunting_Setting_diverging), not_a_switch);
  EXPECT_REFUSED(shunting_Railway_switch_contacts(&railway, wild), not_a_switch);
  EXPECT_REFUSED(shunting_Railway_set_throw_time(&railway, wild, 0), not_a_switch);
  EXPECT_REFUSED(shunting_Railway_set_throw_time(&railway, 1, wild), bad_throw_time);
  EXPECT_REFUSED(shunting_Railway_set_jammed(&railway, wild, true), not_a_switch);
  EXPECT_REFUSED(shunting_Railway_store_switch(&railway, wild, shunting_Setting_diverging), not_a_switch);
  EXPECT_REFUSED(shunting_Railway_stored_setting(&railway, wild), not_a_switch);
  EXPECT_REFUSED(shunting_Railway_set_ramp(&railway, wild, true), not_a_ramp);
  EXPECT_REFUSED(shunting_Railway_is_occupied(&railway, wild), no_such_section);
  EXPECT_REFUSED(shunting_Railway_rerail(&railway, wild), no_such_car);
  EXPECT(!shunting_Railway_is_covered(&railway, wild));
  shunting_drop_Railway(&railway);
}

static void the_railway_keeps_its_own_copy_of_what_it_was_given(void) {
  shunting_Piece pieces[] = {PIECE(plain, 500, 1)};
  shunting_Railway railway = MUST(build(pieces, 1, NULL, 0)).ok;
  int64_t axles[] = {MM(22), MM(100)};
  shunting_Vehicle car = van(1);
  car.car.axles.data = axles;
  MUST(place(&railway, 0, 0, &car, 1));
  memset(pieces, 0, sizeof pieces);
  memset(axles, 0, sizeof axles);

  shunting_Whereabouts van = MUST(shunting_Railway_whereabouts(&railway, 1)).ok;
  EXPECT(van.axles.size == 2 && van.axles.data[0].distance == MM(100) && van.axles.data[1].distance == MM(22));
  EXPECT(MUST(shunting_Railway_is_occupied(&railway, 1)).ok);
  shunting_drop_Whereabouts(&van);
  shunting_drop_Railway(&railway);
}

// 50 trains of 20 cars follow each other for a minute, round 2,000 pieces in 500 sections.
static void a_large_layout_runs(void) {
  enum { PIECES = 2000, TRAINS = 50, CARS = 20 };
  static shunting_Piece pieces[PIECES];
  static shunting_Join joins[PIECES];
  for (int i = 0; i < PIECES; i++) {
    pieces[i] = PIECE(plain, 180, i / 4);
    joins[i] = JOIN(i, b, (i + 1) % PIECES, a);
  }

  shunting_Railway railway = MUST(build(pieces, PIECES, joins, PIECES)).ok;
  for (int train = 0; train < TRAINS; train++) {
    shunting_Vehicle cars[CARS];
    for (int i = 0; i < CARS; i++) cars[i] = i == 0 ? engine(train * CARS) : van(train * CARS + i);
    cars[0].throttle = shunting_full_throttle;
    MUST(place(&railway, train * (PIECES / TRAINS), 0, cars, CARS));
  }

  clock_t start = clock();
  shunting_EventList events = MUST(shunting_Railway_advance(&railway, 60000)).ok;
  printf("A minute of the large layout took %.2f s.\n", (double)(clock() - start) / CLOCKS_PER_SEC);

  // Each train has gone 22,442.049 mm, so its last axle has left 31 sections of 720 mm.
  int cleared = 0;
  for (size_t i = 0; i < events.size; i++) {
    EXPECT(events.data[i].report.kind == shunting_Report_occupied || events.data[i].report.kind == shunting_Report_cleared);
    cleared += events.data[i].report.kind == shunting_Report_cleared;
  }
  EXPECT(cleared == 31 * TRAINS);

  shunting_Whereabouts first = MUST(shunting_Railway_whereabouts(&railway, 0)).ok;
  EXPECT(first.rear.piece * MM(180) + first.rear.distance == MM(22442.049));
  shunting_drop_Whereabouts(&first);
  shunting_drop_EventList(&events);
  shunting_drop_Railway(&railway);
}

// 1,000 vans are placed one at a time, `gap` apart, and each overhangs a short section at both ends.
static void a_yard_of_loose_vans_runs_faster_than_real_time(int64_t gap) {
  enum { VANS = 1000, PIECES = 2 * VANS + 1, SECONDS = 5 };
  static shunting_Piece pieces[PIECES];
  static shunting_Join joins[PIECES - 1];
  for (int i = 0; i < PIECES; i++) {
    pieces[i] = PIECE(plain, i % 2 ? 82 : 40, i);
    if (i % 2 == 0) pieces[i].shape.plain += gap;
    if (i > 0) joins[i - 1] = JOIN(i - 1, b, i, a);
  }

  shunting_Railway railway = MUST(build(pieces, PIECES, joins, COUNT(joins))).ok;
  for (int i = 0; i < VANS; i++) {
    shunting_Vehicle car = van(i);
    MUST(place(&railway, 2 * i, MM(20) + gap, &car, 1));
  }

  clock_t start = clock();
  shunting_EventList events = MUST(shunting_Railway_advance(&railway, SECONDS * 1000)).ok;
  EXPECT(clock() - start < SECONDS * CLOCKS_PER_SEC);
  for (int i = 0; i < PIECES; i++) {
    bool is_between_vans = 0 < i && i < PIECES - 1;
    EXPECT(MUST(shunting_Railway_is_occupied(&railway, i)).ok == (i % 2 || (is_between_vans && gap == 0)));
  }

  shunting_drop_EventList(&events);
  shunting_drop_Railway(&railway);
}

// Of 100,000 switches, 1,000 make the longest throw there is. The rest stand still: they've arrived,
// or they're jammed between settings, or they were never thrown.
static void switches_that_stand_still_cost_no_time(void) {
  enum { PIECES = 100000, MOVING = 1000 };
  static shunting_Piece pieces[PIECES];
  for (int i = 0; i < PIECES; i++) pieces[i] = FORK(points, 200, 200, 0);
  shunting_Railway railway = MUST(build(pieces, PIECES, NULL, 0)).ok;
  for (int i = MOVING; i < PIECES; i++) {
    MUST(shunting_Railway_set_throw_time(&railway, i, 1));
    if (i % 3 != 0) MUST(shunting_Railway_set_switch(&railway, i, shunting_Setting_diverging));
    if (i % 3 == 1) MUST(shunting_Railway_set_jammed(&railway, i, true));
  }

  shunting_EventList events = MUST(shunting_Railway_advance(&railway, 1)).ok;
  EXPECT(events.size == (PIECES - MOVING) / 3);
  shunting_drop_EventList(&events);

  // This takes milliseconds. A look at a third of the switches in each step would take many seconds.
  clock_t start = clock();
  EXPECT(MUST(shunting_Railway_advance(&railway, 600000)).ok.size == 0);
  EXPECT(clock() - start < 2 * CLOCKS_PER_SEC);

  for (int i = MOVING - 1; i >= 0; i--) {
    MUST(shunting_Railway_set_throw_time(&railway, i, shunting_max_throw_time));
    MUST(shunting_Railway_set_switch(&railway, i, shunting_Setting_diverging));
  }

  events = MUST(shunting_Railway_advance(&railway, shunting_max_throw_time)).ok;
  EXPECT(events.size == MOVING);
  for (int i = 0; i < MOVING; i++) {
    shunting_Report report = events.data[i].report;
    EXPECT(events.data[i].time == 660001 && report.kind == shunting_Report_switch_arrived);
    EXPECT(report.switch_arrived.piece == i && report.switch_arrived.setting == shunting_Setting_diverging);
  }

  EXPECT(MUST(shunting_Railway_switch_contacts(&railway, MOVING)).ok == shunting_Contacts_between);
  shunting_drop_EventList(&events);
  shunting_drop_Railway(&railway);
}

// 100,000 switches wait for an engine to leave their section, and one more for a van's overhang.
static void stored_commands_that_wait_cost_no_time(void) {
  enum { WAITING = 100000, YARD = WAITING, EXIT, SIDING, LOCKED, PIECES };
  static shunting_Piece pieces[PIECES];
  for (int i = 0; i < WAITING; i++) pieces[i] = FORK(points, 200, 200, 0);
  pieces[YARD] = PIECE(plain, 200, 0);
  pieces[EXIT] = PIECE(plain, 1000, 1);
  pieces[SIDING] = PIECE(plain, 200, 2);
  pieces[LOCKED] = FORK(points, 200, 200, 3);
  shunting_Join joins[] = {JOIN(YARD, b, EXIT, a), JOIN(SIDING, b, LOCKED, a)};
  shunting_Railway railway = MUST(build(pieces, PIECES, joins, COUNT(joins))).ok;
  shunting_Vehicle cars[] = {engine(1), van(2)};
  MUST(place(&railway, YARD, 0, &cars[0], 1));
  MUST(place(&railway, SIDING, MM(90), &cars[1], 1));
  for (int i = 0; i < WAITING; i++) MUST(shunting_Railway_store_switch(&railway, i, shunting_Setting_diverging));
  MUST(shunting_Railway_store_switch(&railway, LOCKED, shunting_Setting_diverging));

  // This takes a fraction of a second. A look at each stored command in each step would take many.
  clock_t start = clock();
  shunting_EventList events = MUST(shunting_Railway_advance(&railway, 200000)).ok;
  EXPECT(clock() - start < 2 * CLOCKS_PER_SEC);
  shunting_drop_EventList(&events);

  MUST(shunting_Railway_set_throttle(&railway, 1, 40));
  events = MUST(shunting_Railway_advance(&railway, 3000)).ok;
  for (int i = 0; i < WAITING; i++) {
    EXPECT(!MUST(shunting_Railway_stored_setting(&railway, i)).ok.is_some);
    EXPECT(MUST(shunting_Railway_switch_contacts(&railway, i)).ok == shunting_Contacts_diverging);
  }

  shunting_SettingOrNone stored = MUST(shunting_Railway_stored_setting(&railway, LOCKED)).ok;
  EXPECT(stored.is_some && stored.value == shunting_Setting_diverging);
  shunting_drop_EventList(&events);
  shunting_drop_Railway(&railway);
}

// A caller may have stored these numbers, so new cases have to go after the first ones.
_Static_assert(shunting_Report_derailed == 5 && shunting_Cause_sideswipe == 3 && shunting_Problem_negative_time == 15,
               "the cases keep their numbers");
_Static_assert(shunting_Problem_switch_between == 17, "the cases that came with motors keep theirs");

int main(void) {
  a_refusal_has_a_message();
  wild_numbers_are_refused_without_a_crash(INT64_MIN);
  wild_numbers_are_refused_without_a_crash(INT64_MAX);
  the_railway_keeps_its_own_copy_of_what_it_was_given();
  a_large_layout_runs();
  a_yard_of_loose_vans_runs_faster_than_real_time(0);
  a_yard_of_loose_vans_runs_faster_than_real_time(1);
  switches_that_stand_still_cost_no_time();
  stored_commands_that_wait_cost_no_time();
}
