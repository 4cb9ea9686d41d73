/* These are the rules as they shipped, bugs and all. Players' replays were
 * recorded with them, so nothing here may be mended. */
#include <string.h>
#include "effects.h"

void game_enter(struct game *g, int lane, int animal)
{
  memset(&g->runners[lane], 0, sizeof g->runners[lane]);
  g->runners[lane].st = animal_stats[animal];
}

static void push(struct race *r, struct runner *p, int fx, int turns)
{
  turns += race_rand(r) & 1;
  if (turns > p->t[fx]) p->t[fx] = turns;
  p->n[fx]++;
}

static void pop(struct runner *p, int fx)
{
  switch (fx) {
  case FX_HASTE: p->st.speed -= 4; break;
  case FX_MUD: p->st.speed += 2; p->st.aim += 10; break;
  case FX_FATIGUE: p->st.speed += 1; p->st.grip += 15; break;
  case FX_STUCK: p->st.speed += 4; break;
  }
  if (--p->n[fx] == 0) p->t[fx] = 0;
}

static void wipe(struct runner *p, int fx)
{
  while (p->n[fx]) pop(p, fx);
}

static void give(struct race *r, struct runner *p, int fx)
{
  switch (fx) {
  case FX_HASTE:
    if (p->n[FX_MUD]) { pop(p, FX_MUD); break; }
    if (p->n[FX_HASTE] >= 3) break;
    push(r, p, FX_HASTE, 3);
    p->st.speed += 4;
    break;
  case FX_MUD:
    if (race_rand(r) % 100 < p->st.grip || p->n[FX_IMMUNITY]) break;
    if (p->n[FX_HASTE]) { pop(p, FX_HASTE); break; }
    if (p->n[FX_MUD] >= 3) break;
    push(r, p, FX_MUD, 4);
    p->st.speed -= 2;
    p->st.aim -= 10;
    if (p->n[FX_MUD] == 3 && !p->n[FX_STUCK]) {
      push(r, p, FX_STUCK, 2);
      p->st.speed -= 4;
    }
    break;
  case FX_IMMUNITY:
    if (p->n[FX_IMMUNITY]) break;
    wipe(p, FX_MUD);
    wipe(p, FX_STUCK);
    push(r, p, FX_IMMUNITY, 3);
    break;
  case FX_FATIGUE:
    if (p->n[FX_FATIGUE] >= 2) break;
    push(r, p, FX_FATIGUE, 2);
    p->st.speed -= 1;
    p->st.grip -= 15;
    if (p->st.grip < 0) p->st.grip = 0;  /* v1.1: the HUD showed negative grip */
    break;
  }
}

/* v1.2: boost pads */
static void boost(struct race *r, struct runner *p)
{
  if (p->n[FX_MUD]) { pop(p, FX_MUD); return; }
  if (p->n[FX_HASTE] > 3) return;
  push(r, p, FX_HASTE, 3);
  p->st.speed += 4;
}

static int runs_out(struct runner *p, int fx)
{
  if (!p->n[fx] || --p->t[fx] > 0) return 0;
  wipe(p, fx);
  return 1;
}

/* Order matters: whatever is given here must already have been counted down. */
static void tick(struct race *r, struct runner *p)
{
  runs_out(p, FX_FATIGUE);
  runs_out(p, FX_IMMUNITY);
  runs_out(p, FX_MUD);
  if (runs_out(p, FX_HASTE)) give(r, p, FX_FATIGUE);
  if (runs_out(p, FX_STUCK)) give(r, p, FX_IMMUNITY);
}

void game_turn(struct game *g, const int *moves)
{
  struct race *r = &g->race;
  int i;

  for (i = 0; i < r->lanes; i++) {
    struct pickup got = race_act(r, i, moves[i], g->runners[i].st.aim);
    if (got.lane != NOBODY) give(r, &g->runners[got.lane], got.fx);
  }
  for (i = 0; i < r->lanes; i++) {
    int fx = race_step(r, i, moves[i], g->runners[i].st.speed);
    if (fx == FX_HASTE) boost(r, &g->runners[i]);
    else if (fx != FX_NONE) give(r, &g->runners[i], fx);
  }
  for (i = 0; i < r->lanes; i++) tick(r, &g->runners[i]);
}
