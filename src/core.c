// The C side of core.stet. It only converts values, and leaves every rule to legacy/.
// files: legacy
// cc: -Ilegacy legacy/race.c legacy/effects.c
#include <stdlib.h>
#include "effects.h"
#include "stet.h"

struct Race { struct race race; };
struct Races { size_t count; struct race each[]; };
struct OldGame { struct game game; };

// Makes a list of zeroed items for a result. That's much quicker than pushing them one by one.
#define make_list(list, count) \
  ((list).size = (count), (list).data = stet_allocate((count) * sizeof *(list).data))

static void *allocate(size_t size) {
  void *memory = malloc(size);
  if (!memory) abort();
  return memory;
}

static Abilities abilities_of(struct stats stats) {
  return (Abilities){.speed = stats.speed, .grip = stats.grip, .aim = stats.aim};
}

// Setup's types keep the track and the lineup within the core's arrays.
static void start_race(struct race *race, Setup setup) {
  unsigned char track[MAX_TRACK];
  for (size_t at = 0; at < setup.track.size; at++) track[at] = setup.track.data[at];
  race_start(race, setup.seed, track, setup.track.size, setup.lineup.size);
}

static Progress progress_of(const struct race *race) {
  Progress progress = {.seed = race->seed, .draws = race->draws};
  make_list(progress.standings, race->lanes);
  for (int lane = 0; lane < race->lanes; lane++) {
    progress.standings.data[lane] = (Standing){
      .position = race->pos[lane],
      .place = race_place(race, lane),
      .has_finished = race_finished(race, lane),
    };
  }
  return progress;
}

static Abilities core_base_abilities(Animal animal) { return abilities_of(animal_stats[animal]); }

static Race *core_Race_start(Setup setup) {
  Race *self = allocate(sizeof *self);
  start_race(&self->race, setup);
  return self;
}

static void core_free_Race(Race *self) { free(self); }

static int64_t core_Race_draw(Race *self) { return race_rand(&self->race); }

static PickupOrNone pickup_of(struct pickup pickup) {
  if (pickup.lane == NOBODY) return (PickupOrNone){.is_some = false};
  return (PickupOrNone){.is_some = true, .value = {.lane = pickup.lane, .effect = pickup.fx}};
}

static PickupOrNone core_Race_act(Race *self, int64_t lane, Move move, uint16_t aim) {
  return pickup_of(race_act(&self->race, lane, move, aim));
}

static EffectOrNone core_Race_step(Race *self, int64_t lane, Move move, uint16_t speed) {
  int effect = race_step(&self->race, lane, move, speed);
  if (effect == FX_NONE) return (EffectOrNone){.is_some = false};
  return (EffectOrNone){.is_some = true, .value = effect};
}

static Progress core_Race_progress(Race *self) { return progress_of(&self->race); }

static int64_t core_Race_turns_run(Race *self, int64_t lane) { return self->race.steps[lane]; }

static void core_Race_set_seed(Race *self, uint32_t seed) { self->race.seed = seed; }

static void core_Race_set_position(Race *self, int64_t lane, int64_t position) {
  self->race.pos[lane] = position;
}

static Races *core_Races_start(SetupList setups) {
  Races *self = allocate(sizeof *self + setups.size * sizeof *self->each);
  self->count = setups.size;
  for (size_t at = 0; at < setups.size; at++) start_race(&self->each[at], setups.data[at]);
  return self;
}

static void core_free_Races(Races *self) { free(self); }

static struct race *caught_up(Races *self, HalfRequest request) {
  if ((size_t)request.race >= self->count) abort();
  struct race *race = &self->each[request.race];
  while (race->draws < request.draws) race_rand(race);
  return race;
}

static struct pickup play_half(struct race *race, Half half, int lane, HalfRequest request) {
  if (half == Half_act) return race_act(race, lane, request.move, request.ability);
  int effect = race_step(race, lane, request.move, request.ability);
  return (struct pickup){effect == FX_NONE ? NOBODY : lane, effect};
}

static HalfReplyList core_Races_play_half(Races *self, Half half, int64_t lane, HalfRequestList requests) {
  HalfReplyList replies;
  make_list(replies, requests.size);
  for (size_t at = 0; at < requests.size; at++) {
    struct race *race = caught_up(self, requests.data[at]);
    struct pickup pickup = play_half(race, half, lane, requests.data[at]);
    replies.data[at] = (HalfReply){.draws = race->draws, .pickup = pickup_of(pickup)};
  }
  return replies;
}

static StandingListList core_Races_standings(Races *self) {
  StandingListList all;
  make_list(all, self->count);
  for (size_t at = 0; at < self->count; at++) all.data[at] = progress_of(&self->each[at]).standings;
  return all;
}

static OldGame *core_OldGame_start(Setup setup) {
  OldGame *self = allocate(sizeof *self);
  start_race(&self->game.race, setup);
  for (size_t lane = 0; lane < setup.lineup.size; lane++) {
    game_enter(&self->game, lane, setup.lineup.data[lane]);
  }
  return self;
}

static void core_free_OldGame(OldGame *self) { free(self); }

static void core_OldGame_play(OldGame *self, MoveList moves) {
  if (moves.size != (size_t)self->game.race.lanes) abort();
  int codes[MAX_LANES];
  for (size_t lane = 0; lane < moves.size; lane++) codes[lane] = moves.data[lane];
  game_turn(&self->game, codes);
}

static Snapshot core_OldGame_snapshot(OldGame *self) {
  Snapshot snapshot = {.progress = progress_of(&self->game.race)};
  make_list(snapshot.conditions, self->game.race.lanes);
  for (int lane = 0; lane < self->game.race.lanes; lane++) {
    const struct runner *runner = &self->game.runners[lane];
    Condition condition = {.abilities = abilities_of(runner->st)};
    for (int effect = 0; effect < FX_COUNT; effect++) {
      condition.statuses.data[effect] = (Status){.stacks = runner->n[effect], .turns_left = runner->t[effect]};
    }
    snapshot.conditions.data[lane] = condition;
  }
  return snapshot;
}

static SnapshotList core_OldGame_play_all(OldGame *self, MoveListList turns) {
  SnapshotList snapshots;
  make_list(snapshots, turns.size);
  for (size_t at = 0; at < turns.size; at++) {
    core_OldGame_play(self, turns.data[at]);
    snapshots.data[at] = core_OldGame_snapshot(self);
  }
  return snapshots;
}
