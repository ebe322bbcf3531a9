#include "shorthand.h"

int main(void) {
  // A meter of track in section 1, and a siding in section 2.
  shunting_Piece pieces[] = {PIECE(plain, 1000, 1), PIECE(buffer_stop, 500, 2)};
  shunting_Join joins[] = {JOIN(0, b, 1, a)};
  shunting_Physics physics = shunting_Physics_h0();
  shunting_Railway railway =
    MUST(shunting_Railway_new((shunting_PieceSlice){pieces, 2}, (shunting_JoinSlice){joins, 1}, &physics)).ok;

  // The van's rear is 100 mm along the first piece. At step 40, this engine runs at 120 mm/s.
  shunting_Vehicle cars[] = {van(1), engine(60)};
  shunting_Position start = {.piece = 0, .from = shunting_End_a, .distance = MM(100)};
  MUST(shunting_Railway_place(&railway, &start, (shunting_VehicleSlice){cars, 2}));
  MUST(shunting_Railway_set_throttle(&railway, 60, 40));

  // Let 15 seconds pass, and print what happened.
  shunting_EventList events = MUST(shunting_Railway_advance(&railway, 15000)).ok;
  for (size_t i = 0; i < events.size; i++) {
    shunting_Report report = events.data[i].report;
    printf("%5d ms: ", (int)events.data[i].time);
    if (report.kind == shunting_Report_occupied) printf("section %d occupied\n", (int)report.occupied);
    if (report.kind == shunting_Report_cleared) printf("section %d clear\n", (int)report.cleared);
    if (report.kind == shunting_Report_hard_impact) printf("car %d hit hard\n", (int)report.hard_impact.car);
  }

  shunting_drop_EventList(&events);
  shunting_drop_Railway(&railway);
}
