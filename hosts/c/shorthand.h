// Shorthand for describing a layout, shared by the demo and the tests.
#pragma once

#include "shunting.h"
#include <stdio.h>
#include <stdlib.h>

#define MM(n) ((int64_t)((n) * 1e6 + 0.5))
#define MM_PER_S(n) ((int64_t)((n) * 1e3 + 0.5))
#define COUNT(array) (sizeof(array) / sizeof *(array))

// A plain, buffer_stop or ramp piece, with its length in millimeters.
#define PIECE(KIND, length, number) \
  (shunting_Piece){.shape = {.kind = shunting_Shape_##KIND, .KIND = MM(length)}, .section = {true, number}}

// Points or a crossing, with the lengths of its two routes.
#define FORK(KIND, first, second, number) \
  (shunting_Piece){.shape = {.kind = shunting_Shape_##KIND, .KIND = {MM(first), MM(second)}}, .section = {true, number}}

#define JOIN(piece, end, other_piece, other_end) \
  (shunting_Join){{piece, shunting_End_##end}, {other_piece, shunting_End_##other_end}}

// Gives a call's result, or ends the program if it was refused. Every result has `ok` as its case 0.
#define MUST(call) \
  ({ \
    __auto_type result_ = (call); \
    if (result_.kind != 0) refused(#call, &result_.failed); \
    result_; \
  })

static inline void refused(const char *call, const shunting_Problem *problem) {
  shunting_Text message = shunting_Problem_message(problem);
  fprintf(stderr, "%s: %.*s\n", call, (int)message.size, message.data);
  exit(1);
}

// A V 60 shunting engine, in H0.
static inline shunting_Vehicle engine(int64_t number) {
  static int64_t axles[] = {MM(35), MM(56), MM(85)};
  shunting_Motor motor = {.top_speed = MM_PER_S(378), .acceleration = 300};
  return (shunting_Vehicle){
    .car = {.number = number, .length = MM(120), .axles = {axles, COUNT(axles), 0}, .mass = 180, .motor = {true, motor}}};
}

// A van on two axles.
static inline shunting_Vehicle van(int64_t number) {
  static int64_t axles[] = {MM(26), MM(96)};
  return (shunting_Vehicle){.car = {.number = number, .length = MM(122), .axles = {axles, COUNT(axles), 0}, .mass = 55}};
}
