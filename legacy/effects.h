/* Meadow Dash: status effects, and the turn loop. */
#ifndef EFFECTS_H
#define EFFECTS_H

#include "race.h"

struct runner {
  struct stats st;    /* adjusted in place as effects come and go */
  int n[FX_COUNT];    /* stacks */
  int t[FX_COUNT];    /* turns left */
};

struct game {
  struct race race;
  struct runner runners[MAX_LANES];
};

void game_enter(struct game *g, int lane, int animal);
void game_turn(struct game *g, const int *moves);

#endif
