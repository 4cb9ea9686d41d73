/* Meadow Dash: the track, movement and random numbers.
 * Saved replays depend on the order of every call to race_rand. */
#ifndef RACE_H
#define RACE_H

#include <stdint.h>

#define MAX_LANES 6
#define MAX_TRACK 250
#define NOBODY (-1)

enum { A_HARE, A_FOX, A_STOAT, A_GOAT, A_BADGER, A_TOAD, A_COUNT };
enum { MV_RUN, MV_SPRINT, MV_DRINK, MV_THROW, MV_GUARD };
enum { SQ_GRASS, SQ_PAD, SQ_PUDDLE, SQ_CLOVER };
enum { FX_NONE = -1, FX_HASTE, FX_MUD, FX_IMMUNITY, FX_FATIGUE, FX_STUCK, FX_COUNT };

struct stats { int speed, grip, aim; };

/* An effect that a runner has picked up. lane is NOBODY if there isn't one. */
struct pickup { int lane, fx; };

struct race {
  uint32_t seed;
  long draws;               /* calls to race_rand so far */
  int length, lanes;
  unsigned char track[MAX_TRACK];
  int pos[MAX_LANES];
  int steps[MAX_LANES];     /* turns spent on the track */
};

extern const struct stats animal_stats[A_COUNT];

void race_start(struct race *r, uint32_t seed, const unsigned char *track, int length, int lanes);
int race_rand(struct race *r);
int race_finished(const struct race *r, int lane);
struct pickup race_act(struct race *r, int lane, int move, int aim);
int race_step(struct race *r, int lane, int move, int speed);
int race_place(const struct race *r, int lane);

#endif
