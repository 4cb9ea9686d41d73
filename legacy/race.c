#include <string.h>
#include "race.h"

const struct stats animal_stats[A_COUNT] = {
  /* speed, grip, aim */
  { 15, 25, 50 },  /* hare */
  { 14, 35, 70 },  /* fox */
  { 14, 30, 80 },  /* stoat */
  { 13, 60, 60 },  /* goat */
  { 13, 50, 75 },  /* badger */
  { 12, 80, 90 },  /* toad */
};

void race_start(struct race *r, uint32_t seed, const unsigned char *track, int length, int lanes)
{
  memset(r, 0, sizeof *r);
  memcpy(r->track, track, length);
  r->seed = seed;
  r->length = length;
  r->lanes = lanes;
}

/* The sample rand() from the C standard: 0 to 32767. */
int race_rand(struct race *r)
{
  r->seed = r->seed * 1103515245u + 12345u;
  r->draws++;
  return (r->seed >> 16) & 0x7fff;
}

int race_finished(const struct race *r, int lane)
{
  return r->pos[lane] >= r->length;
}

static int nearest_ahead(const struct race *r, int lane)
{
  int i, best = NOBODY;

  for (i = 0; i < r->lanes; i++) {
    if (race_finished(r, i) || r->pos[i] <= r->pos[lane]) continue;
    if (best == NOBODY || r->pos[i] < r->pos[best]) best = i;
  }
  return best;
}

/* The first half of a turn: what a runner does before anybody moves. */
struct pickup race_act(struct race *r, int lane, int move, int aim)
{
  struct pickup p = { NOBODY, FX_NONE };

  if (race_finished(r, lane)) return p;
  switch (move) {
  case MV_SPRINT:
    if (race_rand(r) % 3 == 0) { p.lane = lane; p.fx = FX_FATIGUE; }
    break;
  case MV_DRINK:
    p.lane = lane; p.fx = FX_HASTE;
    break;
  case MV_THROW:
    if (race_rand(r) % 100 < aim) { p.lane = nearest_ahead(r, lane); p.fx = FX_MUD; }
    break;
  case MV_GUARD:
    p.lane = lane; p.fx = FX_IMMUNITY;
    break;
  }
  return p;
}

/* The second half: moves a runner, and returns the effect of the square it lands on. */
int race_step(struct race *r, int lane, int move, int speed)
{
  int pace;

  if (race_finished(r, lane)) return FX_NONE;
  r->steps[lane]++;
  pace = speed + 1 + race_rand(r) % 6;
  if (move == MV_SPRINT) pace += 4;
  else if (move != MV_RUN) pace -= 6;
  if (pace < 4) return FX_NONE;

  r->pos[lane] += pace / 4;
  if (race_finished(r, lane)) return FX_NONE;
  switch (r->track[r->pos[lane]]) {
  case SQ_PAD: return FX_HASTE;
  case SQ_PUDDLE: return FX_MUD;
  case SQ_CLOVER: return FX_IMMUNITY;
  }
  return FX_NONE;
}

/* 1 for the leader. An earlier finish wins, then distance, then the inside lane. */
int race_place(const struct race *r, int lane)
{
  int i, place = 1;

  for (i = 0; i < r->lanes; i++) {
    if (r->steps[i] != r->steps[lane]) place += r->steps[i] < r->steps[lane];
    else if (r->pos[i] != r->pos[lane]) place += r->pos[i] > r->pos[lane];
    else place += i < lane;
  }
  return place;
}
